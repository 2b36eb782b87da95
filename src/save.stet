// Makes a setup from one poll.
import ./machine { Machine, Magnet }
import ./readings { Reading, Snapshot }
import ./setup { Counts, Setup }

// Why a magnet's setpoint can't be taken for its current.
pub table Obstacle | phrase: Str {
  fault            | "has a fault"
  ramping          | "is ramping"
  off_setpoint     | "isn't at its setpoint"
}

fn obstacle(magnet: Magnet, reading: Reading) -> Obstacle? {
  match reading.state {
    :fault => :fault
    :ramping => :ramping
    :idle if (reading.amps - reading.setpoint).abs() > magnet.tolerance_amps => :off_setpoint
    :idle => none
  }
}

// Returns the first magnet that keeps a linked set from being saved, and why.
pub fn first_obstacle(set: [Magnet], snapshot: Snapshot) -> (Text, Obstacle)? {
  for magnet in set {
    if obstacle(magnet, snapshot.of(magnet)) is some(found) { return (magnet.name, found) }
  }

  none
}

// Saves each of the machine's linked sets that has no obstacle. It's none if no magnet is left.
pub fn capture(layout: Machine, sets: [List<Magnet>], snapshot: Snapshot) -> Setup? {
  var left_out = Set<Text>()
  for set in sets {
    if first_obstacle(set, snapshot) is none { continue }
    for magnet in set { left_out.add(magnet.name) }
  }

  var amps = Map<Text, machine.Amps>(), counts = Map<Text, Counts>()
  for magnet in layout.magnets {
    if left_out.has(magnet.name) { continue }
    reading = snapshot.of(magnet)
    amps[magnet.name] = reading.setpoint
    counts[magnet.name] = Counts { revision: reading.revision, trips: reading.trips }
  }

  if amps.is_empty() { none } else { Setup { amps, counts } }
}
