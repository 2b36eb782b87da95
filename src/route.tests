import ./machine { Magnet }
import ./samples

fn goal(target: Amps) -> Goal { Goal { magnet: samples.magnet("A"), target } }

// Returns the currents that each magnet is asked for.
fn steps(route: Route) -> List<Text> {
  route.courses.map(path => {
    var currents = List<Text>()
    for step in 1..=route.pace.last_step() {
      currents.push(path.at(route.pace, step).text().without_trailing_zeros())
    }

    currents.join(" ")
  })
}

test "a magnet that's above its target, or just under it, dips first" {
  expect steps(plan([goal(40)], [75], false)) == ["55 35 40"]
  expect steps(plan([goal(40)], [40], false)) == ["35 40"]
  expect steps(plan([goal(40)], [39], false)) == ["35 40"]
}

test "a magnet that's well under its target is confirmed where it is, and then rises" {
  expect steps(plan([goal(40)], [10], false)) == ["10 25 40"]
}

test "a sweep goes to the top and the bottom, even from the top" {
  expect steps(plan([goal(40)], [60], true)) == ["80 100 75 50 25 0 20 40"]
  expect steps(plan([goal(40)], [100], true)) == ["100 75 50 25 0 20 40"]
}

test "linked magnets share the slower one's pace" {
  expect steps(plan([goal(40), goal(70)], [75, 10], false))
    == ["55 35 36.666 38.333 40", "10 10 30 50 70"]
}

test "a negative current is approached from a lower one" {
  bipolar = Magnet { ..samples.magnet("A"), min_amps: -100 }
  expect steps(plan([Goal { magnet: bipolar, target: -20 }], [0], false)) == ["-25 -20"]
}

test "a reading outside the range isn't sent back" {
  expect steps(plan([goal(20)], [-0.02], false)) == ["0 20"]
}

test "the widest range takes the finest steps without overflow" {
  magnet = Magnet { ..samples.magnet("A"), min_amps: -100_000, max_amps: 100_000, step_amps: 0.001 }
  route = plan([Goal { magnet, target: 100_000 }], [-100_000], true)
  expect route.pace.last_step() == 600_000_000
  expect route.courses[0].at(route.pace, 599_999_999) == 99_999.999
}

type Present = Amps where 0 <= it <= 100
type Target = Amps where 5 <= it <= 100
type Longest = Amps where 0.5 <= it <= 200

test "no step is longer than its magnet allows" (
  magnets: [(Present, Target, Longest); 3],
  sweeps: Bool,
) {
  goals = magnets.map(((_, target, step_amps)) => {
    Goal { magnet: Magnet { ..samples.magnet("A"), step_amps }, target }
  })

  present: List<Amps> = magnets.map(magnet => Amps.units(magnet.0.units))
  route = plan(goals, present, sweeps)
  for i, path in route.courses {
    var last = present[i]
    for step in 1..=route.pace.last_step() {
      next = path.at(route.pace, step)
      expect (next - last).abs() <= goals[i].magnet.step_amps
      last = next
    }
  }
}
