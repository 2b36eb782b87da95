// Makes a setup from one poll.
import ./machine { Amps, Machine, Magnet }
import ./readings { Reading, Snapshot }
import ./sequence
import ./setup { Counts, Setup }

// Why a magnet's setpoint can't be taken for its current.
pub table Obstacle | phrase: Str {
  fault            | "has a fault"
  ramping          | "is ramping"
  out_of_tolerance | "isn't at its setpoint"
}

fn obstacle(magnet: Magnet, reading: Reading) -> Obstacle? {
  match reading.state {
    :fault => :fault
    :ramping => :ramping
    :idle if (reading.amps - reading.setpoint).abs() > magnet.tolerance_amps => :out_of_tolerance
    :idle => none
  }
}

// Returns the first magnet that keeps a linked set from being saved, and why.
pub fn first_obstacle(set: [Magnet], snapshot: Snapshot) -> (Text, Obstacle)? {
  claim (result is none) == is_steady(set, snapshot)

  for magnet in set {
    if obstacle(magnet, snapshot.of(magnet)) is some(found) { return (magnet.name, found) }
  }

  none
}

spec fn is_steady(set: [Magnet], snapshot: Snapshot) -> Bool {
  every magnet in set {
    snapshot.by_name.get(magnet.name) is some(reading)
      and sequence.is_resting_at(reading, reading.setpoint, magnet)
  }
}

fn names_left_out(sets: [List<Magnet>], snapshot: Snapshot) -> Set<Text> {
  proved require setup.are_disjoint(sets)
  claim every set in sets {
    every magnet in set { result.has(magnet.name) != is_steady(set, snapshot) }
  }

  var names = Set<Text>()
  for done, set in sets {
    invariant every i, other in sets {
      every magnet in other {
        names.has(magnet.name) == (i < done and not is_steady(other, snapshot))
      }
    }

    if first_obstacle(set, snapshot) is none { continue }
    spec earlier = names
    for i, magnet in set {
      invariant every name: Text {
        names.has(name) == (earlier.has(name) or any j in 0..i { set[j].name == name })
      }

      names.add(magnet.name)
    }
  }

  names
}

// Saves each of the machine's linked sets that has no obstacle. It's none if no magnet is left.
pub fn capture(layout: Machine, sets: [List<Magnet>], snapshot: Snapshot) -> Setup? {
  proved require setup.are_sets_of(sets, layout)
  claim if result is some(saved) { saved.is_save_of(layout) }

  // A magnet is saved just if its whole set is steady, and then with its setpoint and its counts.
  claim every set in sets {
    every magnet in set {
      (result is some(saved) and saved.amps.has(magnet.name)) == is_steady(set, snapshot)
    }
  }

  claim if result is some(saved) {
    every name, target in saved.amps {
      snapshot.by_name.get(name) is some(polled)
        and target == polled.setpoint
        and saved.counts?.get(name) == Counts { revision: polled.revision, trips: polled.trips }
    }
  }

  proof setup.sets_are_disjoint(sets, layout)
  left_out = names_left_out(sets, snapshot)
  var amps = Map<Text, Amps>(), counts = Map<Text, Counts>()
  for done, magnet in layout.magnets {
    invariant every name, _ in amps { not left_out.has(name) }
    invariant every other in layout.magnets[..done] {
      amps.has(other.name) or left_out.has(other.name)
    }

    if left_out.has(magnet.name) { continue }
    reading = snapshot.of(magnet)
    amps[magnet.name] = reading.setpoint
    counts[magnet.name] = Counts { revision: reading.revision, trips: reading.trips }
  }

  prove every set in sets {
    every magnet in set { amps.has(magnet.name) == is_steady(set, snapshot) }
  }

  prove every i, link in layout.links {
    every j, name in link {
      sets[i][j].name == name and amps.has(name) == is_steady(sets[i], snapshot)
    }
  }

  if amps.is_empty() { none } else { Setup { amps, counts } }
}
