// A saved setup, and the groups of magnets that have to move together to get back to it.
import json { Json }
import ./machine { Amps, Machine, Magnet, Name }

// How many changes a magnet had had when it was saved, and how many of those were trips.
pub data Counts { revision: Size, trips: Size }
pub Counts is Json

pub data Setup { amps: Map<Text, Amps>, counts: Map<Text, Counts>? }
pub Setup is Json { null_is_none = false }

// A magnet, the current to return it to, and its saved counts if the setup has any.
pub data Goal { magnet: Magnet, target: Amps, counts: Counts? = none }
  where counts is not none or is_reachable(magnet, target)

pub Goal is Json

// The goals of magnets that are linked, or of one magnet that has no link.
pub type Goals = List<Goal> where it.size > 0

pub type Mistake =
  | listed_twice(Text)
  | linked_twice(Text)
  | unknown(Text)
  | link_left_out(Text)
  | out_of_reach(Text)
  | no_counts(Text)
  | only_counts(Text)
  | empty

pub Mistake is Shown {
  fn text(self) -> LogLine {
    match self {
      :listed_twice(name) => "the machine file lists {name} twice"
      :linked_twice(name) => "the machine file's links name {name} twice"
      :unknown(name) => "{name} isn't one of the machine file's magnets"
      :link_left_out(name) => "the setup leaves out {name}, but has a magnet that's linked to it"
      :out_of_reach(name) =>
        "the saved current of {name} has to be from min_amps + approach_amps to max_amps"
      :no_counts(name) => "the setup's counts leave out {name}"
      :only_counts(name) => "the setup has counts for {name}, but no current"
      :empty => "the setup has no magnets"
    }
  }
}

// Whether the magnet's range has the target in it, and room to come up to it from below.
pub fn is_reachable(magnet: Magnet, target: Amps) -> Bool {
  magnet.min_amps + magnet.approach_amps <= target <= magnet.max_amps
}

pub fn Goal.is_in_reach(self) -> Bool { is_reachable(@magnet, @target) }

spec fn named(magnets: [Magnet], name: Str) -> Int { magnets.count(magnet => magnet.name == name) }
spec fn named_in(sets: [List<Magnet>], name: Str) -> Int { sets.sum(set => named(set, name)) }

spec fn are_from(sets: [List<Magnet>], machine: Machine) -> Bool {
  every set in sets {
    every magnet in set { machine.magnets.has(magnet) }
  }
}

spec fn is_set_of(set: [Magnet], link: [Name]) -> Bool {
  set.size == link.size and every i, name in link { set[i].name == name }
}

fn magnets_by_name(machine: Machine) -> Map<Text, Magnet> {
  claim if succeeds {
    every name, magnet in result { magnet.name == name and machine.magnets.has(magnet) }
  }

  claim if succeeds {
    every name: Text {
      named(machine.magnets, name) == if result.has(name) { 1 } else { 0 }
    }
  }

  var by_name = Map<Text, Magnet>()
  for magnet in machine.magnets {
    if by_name.has(magnet.name) { fail Mistake.listed_twice(magnet.name) }
    by_name[magnet.name] = magnet
  }

  by_name
}

// Whether these are the machine's links, and then a set of one for each other magnet.
pub spec fn are_sets_of(sets: [List<Magnet>], machine: Machine) -> Bool {
  are_from(sets, machine)
    and sets.size >= machine.links.size
    and (every i, link in machine.links { is_set_of(sets[i], link) })
    and (every i in machine.links.size..sets.size { sets[i].size == 1 })
    and every name: Text { named_in(sets, name) == named(machine.magnets, name) <= 1 }
}

spec fn share_no_name(set: [Magnet], other: [Magnet]) -> Bool {
  every magnet in set {
    every stranger in other { stranger.name != magnet.name }
  }
}

pub spec fn are_disjoint(sets: [List<Magnet>]) -> Bool {
  every i, set in sets {
    every j in 0..i { share_no_name(set, sets[j]) }
  }
}

pub proof fn sets_are_disjoint(sets: [List<Magnet>], machine: Machine) {
  require are_sets_of(sets, machine)
  claim are_disjoint(sets)

  prove every i in 0..sets.size {
    every j in 0..i { share_no_name(sets[i], sets[j]) }
  } by {
    prove every magnet in sets[i] { named(sets[j], magnet.name) == 0 }
  }
}

pub fn linked_sets(machine: Machine) -> List<List<Magnet>> {
  claim if succeeds { are_sets_of(result, machine) }

  by_name = magnets_by_name(machine)

  var sets = List<List<Magnet>>(), linked = Set<Text>()
  for done, link in machine.links {
    invariant sets.size == done and are_from(sets, machine)
    invariant every i in 0..done { is_set_of(sets[i], machine.links[i]) }
    invariant every name: Text {
      named_in(sets, name) == if linked.has(name) { 1 } else { 0 }
    }

    invariant every name in linked { by_name.has(name) }

    var set = List<Magnet>()
    for i, name in link {
      invariant is_set_of(set, link[..i]) and every magnet in set { machine.magnets.has(magnet) }
      invariant every other: Text {
        named_in(sets, other) + named(set, other) == if linked.has(other) { 1 } else { 0 }
      }

      invariant every other in linked { by_name.has(other) }

      if linked.has(name) { fail Mistake.linked_twice(name) }
      linked.add(name)
      set.push(by_name.get(name) else fail Mistake.unknown(name))
    }

    sets.push(set)
  }

  for done, magnet in machine.magnets {
    invariant sets.size >= machine.links.size and are_from(sets, machine)
    invariant every i, link in machine.links { is_set_of(sets[i], link) }
    invariant every name: Text {
      named_in(sets, name)
        == if linked.has(name) { 1 } else { named(machine.magnets[..done], name) }
    }

    if not linked.has(magnet.name) { sets.push([magnet]) }
  }

  sets
}

fn Setup.check_counts(self) {
  counts = @counts else return
  for name, _ in @amps {
    if not counts.has(name) { fail Mistake.no_counts(name) }
  }

  for name, _ in counts {
    if not @amps.has(name) { fail Mistake.only_counts(name) }
  }
}

spec fn Setup.has_counts_of(self, goal: Goal) -> Bool {
  match @counts {
    some(counts) => goal.counts == counts.get(goal.magnet.name)
    none => goal.counts is none
  }
}

fn Setup.goal(self, magnet: Magnet) -> Goal {
  claim if succeeds {
    result.magnet == magnet and @amps.get(magnet.name) == result.target
  }

  claim if succeeds { @has_counts_of(result) }

  target = @amps.get(magnet.name) else fail Mistake.link_left_out(magnet.name)
  counts = @counts?.get(magnet.name)

  // Without counts, such a magnet could be neither restored nor found unchanged.
  if counts is none and not is_reachable(magnet, target) { fail Mistake.out_of_reach(magnet.name) }
  Goal { magnet, target, counts }
}

spec fn magnets_of(goals: [Goal]) -> List<Magnet> { goals.map(goal => goal.magnet) }

// Whether it has currents and counts for the same magnets of this machine, and splits no link.
pub spec fn Setup.is_save_of(self, machine: Machine) -> Bool {
  counts = @counts else return false
  not @amps.is_empty()
    and (every name: Text { @amps.has(name) == counts.has(name) })
    and (every name, _ in @amps {
      any magnet in machine.magnets { magnet.name == name }
    })
    and every link in machine.links {
      link.all(name => @amps.has(name)) or not link.any(name => @amps.has(name))
    }
}

// Sorts the setup's magnets into groups. Magnets that the setup leaves out are in none.
pub fn Setup.groups(self, machine: Machine) -> List<Goals> {
  // Each goal is a magnet of the machine's, with its saved current and counts.
  claim if succeeds {
    every goals in result {
      every goal in goals {
        machine.magnets.has(goal.magnet)
          and @amps.get(goal.magnet.name) == goal.target
          and @has_counts_of(goal)
      }
    }
  }

  // A link is never split, and each of the setup's magnets is in just one group.
  claim if succeeds {
    every link in machine.links {
      if link.any(name => @amps.has(name)) {
        any goals in result { is_set_of(magnets_of(goals), link) }
      }
    }
  }

  claim if succeeds {
    every name, _ in @amps { result.sum(goals => named(magnets_of(goals), name)) == 1 }
  }

  // Whatever its currents and counts, a save is refused only for a mistake in the machine file.
  claim if @is_save_of(machine) and fails { linked_sets failed _ }

  if @amps.is_empty() { fail Mistake.empty }
  known = Set.of(machine.magnets.map(magnet => "{magnet.name}"))
  for name, _ in @amps {
    if not known.has(name) { fail Mistake.unknown(name) }
  }

  prove every name, _ in @amps { named(machine.magnets, name) >= 1 }

  @check_counts()
  sets = linked_sets(machine)
  var groups = List<Goals>()
  for done, set in sets {
    invariant every i in 0..done {
      if sets[i].any(magnet => @amps.has(magnet.name)) {
        any goals in groups { magnets_of(goals) == sets[i] }
      }
    }

    invariant every name, _ in @amps {
      groups.sum(goals => named(magnets_of(goals), name)) == named_in(sets[..done], name)
    }

    if set.any(magnet => @amps.has(magnet.name)) {
      goals = set.map(magnet => @goal(magnet))
      prove magnets_of(goals) == set
      groups.push(goals)
    }
  }

  groups
}
