// A saved setup, and the groups of magnets that have to move together to get back to it.
import json { Json }
import ./machine { Amps, Machine, Magnet, Name }

pub data Setup { amps: Map<Text, Amps> }
pub Setup is Json

// A magnet, and the current to return it to.
pub data Goal { magnet: Magnet, target: Amps } where is_reachable(magnet, target)
pub Goal is Json

// The goals of magnets that are linked, or of one magnet that has no link.
pub type Goals = List<Goal> where it.size > 0

pub type Mistake =
  | listed_twice(Text)
  | linked_twice(Text)
  | unknown(Text)
  | link_left_out(Text)
  | out_of_reach(Text)
  | empty

pub Mistake is Shown {
  fn text(self) -> LogLine {
    match self {
      :listed_twice(name) => "the machine file lists {name} twice"
      :linked_twice(name) => "the machine file's links name {name} twice"
      :unknown(name) => "{name} isn't one of the machine file's magnets"
      :link_left_out(name) => "the setup leaves out {name}, but has a magnet that's linked to it"
      :out_of_reach(name) =>
        "the saved current of {name} has to be from min_amps + approach_amps to max_amps"
      :empty => "the setup has no magnets"
    }
  }
}

// Whether the magnet's range has the target in it, and room to come up to it from below.
pub fn is_reachable(magnet: Magnet, target: Amps) -> Bool {
  magnet.min_amps + magnet.approach_amps <= target <= magnet.max_amps
}

// Returns the machine's links, and then a set of one for each other magnet.
fn linked_sets(machine: Machine) -> List<List<Magnet>> {
  var by_name = Map<Text, Magnet>()
  for magnet in machine.magnets {
    if by_name.has(magnet.name) { fail Mistake.listed_twice(magnet.name) }
    by_name[magnet.name] = magnet
  }

  var sets = List<List<Magnet>>(), linked = Set<Text>()
  for link in machine.links {
    var set = List<Magnet>()
    for name in link {
      if linked.has(name) { fail Mistake.linked_twice(name) }
      linked.add(name)
      set.push(by_name.get(name) else fail Mistake.unknown(name))
    }

    sets.push(set)
  }

  for magnet in machine.magnets {
    if not linked.has(magnet.name) { sets.push([magnet]) }
  }

  sets
}

fn Setup.goal(self, magnet: Magnet) -> Goal {
  target = @amps.get(magnet.name) else fail Mistake.link_left_out(magnet.name)
  if not is_reachable(magnet, target) { fail Mistake.out_of_reach(magnet.name) }
  Goal { magnet, target }
}

// Sorts the setup's magnets into groups. Magnets that the setup leaves out are in none.
pub fn Setup.groups(self, machine: Machine) -> List<Goals> {
  if @amps.is_empty() { fail Mistake.empty }
  known = Set.of(machine.magnets.map(magnet => "{magnet.name}"))
  for name, _ in @amps {
    if not known.has(name) { fail Mistake.unknown(name) }
  }

  var groups = List<Goals>()
  for set in linked_sets(machine) {
    if set.any(magnet => @amps.has(magnet.name)) { groups.push(set.map(magnet => @goal(magnet))) }
  }

  groups
}
