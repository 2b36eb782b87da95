// Compares a poll with what a setup's counts say of the magnets when they were saved.
import ./readings { Reading }
import ./sequence { is_resting_at }
import ./setup { Counts, Goal }
import ./stage { Upset }
import ./watch { Watch }

// Whether a magnet's counts differ from any that were saved only by ramps.
pub spec fn has_only_ramped(goal: Goal, reading: Reading) -> Bool {
  saved = goal.counts else return true
  reading.trips == saved.trips and reading.revision >= saved.revision
}

// Returns what has spoiled a magnet's history since it was saved, as far as its counts can tell.
pub fn upset_since_save(goal: Goal, reading: Reading) -> Upset? {
  saved = try goal.counts
  (changes, trips) = (reading.revision - saved.revision, reading.trips - saved.trips)
  if not (0 <= trips <= changes) { return :miscounted(goal.magnet.name) }
  if trips > 0 { :tripped(goal.magnet.name) } else { none }
}

// Whether a poll shows each magnet at rest, with its saved counts and just its saved setpoint.
pub spec fn match_save(goals: [Goal], readings: [Reading]) -> Bool {
  readings.size == goals.size and every i, goal in goals {
    goal.counts is some(saved)
      and readings[i].revision == saved.revision
      and readings[i].trips == saved.trips
      and readings[i].setpoint == goal.target
      and is_resting_at(readings[i], goal.target, goal.magnet)
  }
}

// Whether nothing shows that a magnet has changed since it was saved. Without counts, we can't say.
fn is_as_saved(goal: Goal, reading: Reading) -> Bool {
  goal.counts == Counts { revision: reading.revision, trips: reading.trips }
    and reading.state is :idle
    and reading.setpoint == goal.target
    and (reading.amps - goal.target).abs() <= goal.magnet.tolerance_amps
}

pub fn find_changed(goals: [Goal], readings: [Reading]) -> Size? {
  for i, goal in goals {
    if not is_as_saved(goal, readings[i]) { return i }
  }

  none
}

// Whether each magnet that has saved counts was last seen with the same number of trips.
pub fn has_saved_trips(goals: [Goal], watches: [Watch]) -> Bool {
  watches.size == goals.size and every i, goal in goals {
    goal.counts is none or goal.counts?.trips == watches[i].trips
  }
}
