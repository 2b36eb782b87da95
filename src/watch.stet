// Tells from one poll to the next whether a magnet was ramped, touched or tripped.
import ./machine { Amps }
import ./readings { Reading }

// What we last knew of a magnet. It's saved, so that a later run can tell what happened in between.
pub data Watch {
  revision: Size,
  trips: Size,
  setpoint: Amps,
  // The size of the largest ramp that we may have sent and that could still arrive.
  pending: Amps?,
  // Whether it has had no ramp since a trip, or since counts that don't add up.
  is_setpoint_stale: Bool = false,
}

pub fn Watch.new(reading: Reading, pending: Amps?, is_setpoint_stale: Bool) -> Watch {
  Watch {
    revision: reading.revision,
    trips: reading.trips,
    setpoint: reading.setpoint,
    pending,
    is_setpoint_stale,
  }
}

// How many ramps the server has taken for a magnet since we last looked.
pub spec fn new_ramps(seen: Watch, reading: Reading) -> Int {
  (reading.revision - reading.trips) - (seen.revision - seen.trips)
}

pub fn Watch.ramps_until(self, reading: Reading) -> Int {
  (reading.revision - @revision) - (reading.trips - @trips)
}

// Our ramps name a revision that we've saved, so at most one of them can have been taken since, and
// none after someone else's. Counts that don't add up are no proof that nobody was there.
pub fn Watch.was_touched(self, reading: Reading, us: Str) -> Bool {
  if reading.trips < @trips { return true }
  match @ramps_until(reading) {
    0 => reading.trips == @trips and reading.setpoint != @setpoint
    1 => not (reading.changed_by is some(sender) and sender == us)
    else => true
  }
}

pub fn Watch.has_tripped(self, reading: Reading) -> Bool {
  reading.trips > @trips or reading.state is :fault
}

// Returns what we know after this reading. `has_group_moved_on` is whether a change elsewhere in
// its group has ruled out any ramp that's pending.
pub fn Watch.after(self, reading: Reading, has_group_moved_on: Bool) -> Watch {
  has_changed = reading.revision != @revision
  pending = if has_group_moved_on or has_changed { none } else { @pending }
  Watch(reading, pending, @has_tripped(reading) or (@is_setpoint_stale and not has_changed))
}
