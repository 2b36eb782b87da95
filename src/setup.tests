import ./samples

fn groups_of(links: List<List<Name>>, amps: Str) -> List<Text> {
  magnets = [samples.magnet("A"), samples.magnet("B"), samples.magnet("C")]
  saved = json.decode<Setup>("\{\"amps\": {amps}\}")
  saved.groups(Machine { power_limit_watts: 0, magnets, links })
    .map(goals => goals.map(goal => "{goal.magnet.name}={goal.target}").join(" "))
}

test "linked magnets form one group, and each other magnet its own" {
  expect groups_of([["C", "A"]], `{"A": 10, "B": 20.5, "C": 30}`)
    == ["C=30.000 A=10.000", "B=20.500"]
}

test "magnets that the setup leaves out are in no group" {
  expect groups_of([["C", "A"], []], `{"B": 20}`) == ["B=20.000"]
}

test "a setup has all of a link or none of it" {
  expect groups_of([["A", "B"]], `{"A": 10}`) fails Mistake.link_left_out("B")
}

test "a target needs room for its approach" {
  expect groups_of([], `{"A": 5, "B": 100}`).size == 2
  expect groups_of([], `{"A": 4.999}`) fails Mistake.out_of_reach("A")
  expect groups_of([], `{"A": 100.001}`) fails Mistake.out_of_reach("A")
}

test "names have to be known and distinct" {
  expect groups_of([], `{}`) fails Mistake.empty
  expect groups_of([], `{"D": 10}`) fails Mistake.unknown("D")
  expect groups_of([["A", "D"]], `{"A": 10}`) fails Mistake.unknown("D")
  expect groups_of([["A", "B"], ["B", "C"]], `{"A": 10}`) fails Mistake.linked_twice("B")

  twins = Machine { power_limit_watts: 0, magnets: [samples.magnet("A"), samples.magnet("A")] }
  expect linked_sets(twins) fails Mistake.listed_twice("A")
}
