// One group's part in a restore: whether it may still be moved, and what it needs next.
import json { Json }
import ./machine { Amps, Magnet }
import ./readings { Reading }
import ./route { Course, Route }
import ./sequence { Sequence, is_resting_at }
import ./setup { Goal, Goals }
import ./since_save { find_changed, has_only_ramped, has_saved_trips, match_save, upset_since_save }
import ./stage { Stage }
import ./watch { Watch, new_ramps }

pub type Group {
  pub readonly goals: Goals,
  pub readonly watches: List<Watch>,
  pub readonly stage: Stage,
}
  claim @watches.size == @goals.size
  claim if @stage is :moving(sequence) { is_route_for(@goals, sequence.route) }
  claim @stage.needs_sweep() or has_saved_trips(@goals, @watches)
  claim every method { @goals == old @goals }
  claim every method {
    if old @stage is :left_alone(_) { @stage == old @stage }
  }
  claim every method except [observe] { gains_nothing(old self, self) }
  claim every method except [observe, withdraw] { keeps_power(old self, self) }

pub Group is Json

spec fn keeps_power(was: Group, now: Group) -> Bool {
  now.watches.size == was.watches.size and every i, seen in was.watches {
    if seen.pending is some(size) { now.watches[i].pending is some(kept) and kept >= size }
  }
}

// Without a poll, no count changes, and no step is accepted or confirmed. A sequence begins at its
// first step, and after a spoiled history it's a sweep.
spec fn gains_nothing(was: Group, now: Group) -> Bool {
  keeps_watches = now.watches.size == was.watches.size and every i, seen in was.watches {
    now.watches[i] == Watch { ..seen, pending: now.watches[i].pending }
  }

  keeps_watches and match now.stage {
    :moving(run) if was.stage is :moving(before) => run.route == before.route
      and run.accepted == before.accepted
      and run.confirmed == before.confirmed
    :moving(run) => run.confirmed == 0
      and (every step in run.accepted { step == 0 })
      and (was.stage is :fresh or run.route.pace.is_sweep())
    :fresh => was.stage is :fresh
    :repeating(_) => was.stage is :halted(_) | :repeating(_)
    :unchanged | :halted(_) | :left_alone(_) => now.stage == was.stage
  }
}

// Whether a route has the sequence that these goals require.
fn is_route_for(goals: [Goal], planned: Route) -> Bool {
  sweeps = planned.pace.is_sweep()
  planned.courses.size == goals.size
    and goals.all(goal => goal.is_in_reach())
    and (sweeps or not goals.any(goal => goal.magnet.always_sweep))
    and every i, goal in goals {
      path = planned.courses[i]
      required = route.course(goal, path.origin else path.start, sweeps)
      path == Course { ..required, origin: path.origin }
        and planned.pace.suits(path, goal.magnet.step_amps)
    }
}

// Whether power is kept for each ramp that's due, as it has to be before one is sent.
pub spec fn Group.are_due_ramps_pending(self) -> Bool {
  :moving(run) = @stage else return true
  @watches.size == run.accepted.size and every i, seen in @watches {
    run.accepted[i] == run.released
      or (seen.pending is some(size) and run.amps(i, run.released).abs() <= size)
  }
}

// Compares a journal's first poll with the save.
fn first_stage(goals: [Goal], readings: [Reading]) -> Stage {
  // We haven't sent anything yet, so a ramp that's under way is someone else's.
  if readings.find_where(reading => reading.state is :ramping) is some(i) {
    return :left_alone(goals[i].magnet.name)
  }

  for i, goal in goals {
    if upset_since_save(goal, readings[i]) is some(upset) { return :repeating(upset) }
  }

  if find_changed(goals, readings) is none { :unchanged } else { :fresh }
}

// Starts to watch a group. Here and below, `readings` has one for each goal, in order.
pub fn Group.new(goals: Goals, readings: [Reading]) -> Group {
  require readings.size == goals.size
  claim result.goals == goals and result.is_up_to_date(readings)
  claim (result.stage is :unchanged) == match_save(goals, readings)
  claim if readings.any(reading => reading.state is :ramping) {
    result.stage is :left_alone(_)
  } else if any i, goal in goals { not has_only_ramped(goal, readings[i]) } {
    result.stage is :repeating(_)
  } else {
    result.stage is :unchanged | :fresh
  }

  claim every i, seen in result.watches {
    if seen.is_setpoint_stale { upset_since_save(goals[i], readings[i]) is not none }
  }

  var watches = List<Watch>()
  for i, goal in goals {
    watches.push(Watch(readings[i], none, upset_since_save(goal, readings[i]) is not none))
  }

  Group { goals, watches, stage: first_stage(goals, readings) }
}

fn Group.find_member(self, readings: [Reading], test: fn(Watch, Reading) -> Bool) -> Size? {
  claim match result {
    some(i) => i < readings.size and test(@watches[i], readings[i])
    none => every i, reading in readings { not test(@watches[i], reading) }
  }

  for i, reading in readings {
    if test(@watches[i], reading) { return i }
  }

  none
}

// Whether a reading is from one current to the other, give or take a tolerance.
spec fn reads_between(reading: Reading, from: Amps, to: Amps, magnet: Magnet) -> Bool {
  slack = magnet.tolerance_amps.units
  min(from.units, to.units) - slack <= reading.amps.units <= max(from.units, to.units) + slack
}

// Whether a magnet reads from what it did when its route began to `to`. Those two readings may each
// be a tolerance out. Only in an older journal does an end of the range stand for all beyond it.
spec fn reads_from_origin(reading: Reading, path: Course, to: Amps, magnet: Magnet) -> Bool {
  origin = path.origin else path.start
  is_past_start = (path.start == magnet.min_amps and reading.amps < path.start)
    or (path.start == magnet.max_amps and reading.amps > path.start)
  (reading.amps.units - origin.units).abs() <= 2 * magnet.tolerance_amps.units
    or reads_between(reading, origin, to, magnet)
    or (path.origin is none and is_past_start)
}

// Whether a magnet is at this step, or is on its way there from the one before and no further.
spec fn is_at_or_nearing(reading: Reading, run: Sequence, member: Size, magnet: Magnet) -> Bool {
  (path, step) = (run.route.courses[member], run.accepted[member])
  to = run.amps(member, step)
  if step == 0 { return reads_from_origin(reading, path, to, magnet) }
  if is_resting_at(reading, to, magnet) { return true }

  reading.state is :ramping
    and step > run.confirmed
    and (reading.setpoint.units - to.units).abs() <= magnet.tolerance_amps.units
    and if step == 1 {
      reads_from_origin(reading, path, to, magnet)
    } else {
      reads_between(reading, run.amps(member, step - 1), to, magnet)
    }
}

// Whether a poll is evidence for all that a sequence has gained, from `was` to `now`.
spec fn Group.bears_out(self, was: Sequence, now: Sequence, readings: [Reading]) -> Bool {
  now.route == was.route
    and now.released == was.released
    and was.confirmed <= now.confirmed <= was.confirmed + 1
    and every i, reading in readings {
      magnet = @goals[i].magnet

      // A magnet accepts a step only by a new ramp, and each new ramp is its next step.
      now.accepted[i] == was.accepted[i] + new_ramps(@watches[i], reading)
        and is_at_or_nearing(reading, now, i, magnet)
        and if now.confirmed > was.confirmed {
          now.accepted[i] == now.confirmed
            and is_resting_at(reading, now.amps(i, now.confirmed), magnet)
        }
    }
}

// Whether a poll shows that every magnet has had the released step from us, and is at rest there.
spec fn Group.has_arrived(self, run: Sequence, readings: [Reading]) -> Bool {
  run.released > 0 and every i, reading in readings {
    run.accepted[i] + new_ramps(@watches[i], reading) == run.released
      and is_resting_at(reading, run.amps(i, run.released), @goals[i].magnet)
  }
}

// Returns the stage after a poll that found no touch and no trip.
fn Group.followed(self, take sequence: Sequence, readings: [Reading]) -> Stage {
  require readings.size == @goals.size, sequence.accepted.size == @goals.size
  proved require every i, reading in readings { 0 <= new_ramps(@watches[i], reading) <= 1 }
  claim result is :moving(_) | :halted(:off_course(_))
  claim if result is :moving(next) { @bears_out(old sequence, next, readings) }
  claim if result is :moving(next) and next.is_complete() {
    every i, reading in readings {
      is_resting_at(reading, next.route.courses[i].target, @goals[i].magnet)
    }
  }

  claim if @has_arrived(old sequence, readings) {
    result is :moving(next) and next.confirmed == next.released
  }

  spec was = sequence
  for i, reading in readings {
    invariant every j in 0..i {
      sequence.accepted[j] == was.accepted[j] + new_ramps(@watches[j], readings[j])
        and is_at_or_nearing(readings[j], sequence, j, @goals[j].magnet)
    }

    magnet = @goals[i].magnet
    is_expected = @watches[i].ramps_until(reading) == 0 or sequence.accept(i)
    if not is_expected or not sequence.is_on_course(i, reading, magnet) {
      return :halted(:off_course(magnet.name))
    }
  }

  sequence.confirm(@goals, readings)
  :moving(sequence)
}

// Whether each magnet's counts and setpoint are explained by its trips and one ramp of ours at
// most.
pub spec fn Group.is_untouched(self, readings: [Reading], us: Str) -> Bool {
  every i, reading in readings {
    seen = @watches[i]
    is_ours = new_ramps(seen, reading) == 1 and reading.changed_by == us
    is_unmoved = new_ramps(seen, reading) == 0
      and (reading.setpoint == seen.setpoint or reading.trips > seen.trips)
    reading.trips >= seen.trips and (is_ours or is_unmoved)
  }
}

pub spec fn Group.is_untripped(self, readings: [Reading]) -> Bool {
  every i, reading in readings {
    reading.trips == @watches[i].trips and reading.state is not :fault
  }
}

// Whether the revisions in a ramp that we sent to this magnet are now stale. It names the magnet's
// own as we last saw it, and allows each of the others one ramp of ours.
spec fn Group.rules_out_ramp(self, member: Size, readings: [Reading], us: Str) -> Bool {
  any i, reading in readings {
    seen = @watches[i]
    is_ours = reading.revision == seen.revision + 1
      and reading.trips == seen.trips
      and reading.changed_by == us
    reading.revision != seen.revision and (i == member or not is_ours)
  }
}

pub spec fn Group.is_up_to_date(self, readings: [Reading]) -> Bool {
  readings.size == @watches.size and every i, seen in @watches {
    seen.revision == readings[i].revision
      and seen.trips == readings[i].trips
      and seen.setpoint == readings[i].setpoint
  }
}

// Whether the group has taken in these readings, and doesn't count as restored or unchanged against
// them.
pub spec fn Group.agrees_with(self, readings: [Reading]) -> Bool {
  @stage is :left_alone(_)
    or (@is_up_to_date(readings)
      and if @stage is :unchanged { match_save(@goals, readings) }
      and if @is_restored() {
        every i, goal in @goals { is_resting_at(readings[i], goal.target, goal.magnet) }
      })
}

// Takes in a poll. `us` is the name under which this restore sends its ramps.
pub fn Group.observe(edit self, readings: [Reading], us: Str) {
  require readings.size == @goals.size

  // Whatever else has happened, a magnet whose last ramp is new and isn't ours is left alone.
  claim every i, reading in readings {
    seen = (old @watches)[i]
    is_new = reading.revision - reading.trips != seen.revision - seen.trips
    if is_new and reading.changed_by != us { @stage is :left_alone(_) }
  }

  // A trip stops the group, and no poll gives it a clean history or a step that wasn't released.
  claim every i, reading in readings {
    if reading.trips > (old @watches)[i].trips { @stage is :halted(_) | :left_alone(_) }
  }

  claim match @stage {
    :unchanged | :fresh | :repeating(_) => @stage == old @stage
    :moving(now) => old @stage is :moving(was) and (old self).bears_out(was, now, readings)
    :halted(_) | :left_alone(_) => true
  }

  // A group goes on, or keeps its clean history, only if nobody else has been near it.
  claim if @stage is not :left_alone(_) { (old self).is_untouched(readings, us) }
  claim if @stage is not :halted(_) | :left_alone(_) { (old self).is_untripped(readings) }

  // A sweep is put down to a trip only if there was one, and no later poll blames the counts.
  claim if @stage != old @stage {
    @stage is not :halted(:miscounted(_))
      and if @stage is :halted(:tripped(_)) { not (old self).is_untripped(readings) }
  }

  // A setpoint is stale only from a trip until its magnet's next ramp.
  claim every i, seen in old @watches {
    if @watches[i].is_setpoint_stale and old @stage is not :left_alone(_) {
      readings[i].trips > seen.trips
        or readings[i].state is :fault
        or (seen.is_setpoint_stale and readings[i].revision == seen.revision)
    }
  }

  // It isn't stopped for nothing, and a step that has arrived is confirmed, however late we look.
  claim if old @stage is not :left_alone(_) and (old self).is_untouched(readings, us) {
    @stage is not :left_alone(_)
  }

  claim if old @stage is :moving(was)
      and (old self).is_untouched(readings, us)
      and (old self).is_untripped(readings)
      and (old self).has_arrived(was, readings) {
    @stage is :moving(now) and now.confirmed == now.released
  }

  // The power that's kept for a ramp is given up only once the server can no longer take it.
  claim every i, seen in old @watches {
    @watches[i].pending == seen.pending or (old self).rules_out_ramp(i, readings, us)
  }

  // The next poll is compared with this one, so no ramp or trip is counted twice or missed.
  claim if old @stage is not :left_alone(_) { @is_up_to_date(readings) }

  // A group never counts as restored against the evidence of the latest poll.
  claim if @is_restored() {
    every i, reading in readings {
      is_resting_at(reading, @goals[i].target, @goals[i].magnet)
        and reading.trips == (old @watches)[i].trips
    }
  }

  // It stays unchanged for just as long as the polls match the save.
  claim if @stage is :unchanged { match_save(@goals, readings) }
  claim if old @stage is :unchanged
      and (old self).is_up_to_date(readings)
      and match_save(@goals, readings) {
    @stage is :unchanged
  }

  if @stage is :left_alone(_) { return }

  if @find_member(readings, (seen, reading) => seen.was_touched(reading, us)) is some(i) {
    @stage = :left_alone(@goals[i].magnet.name)
  } else if @find_member(readings, (seen, reading) => seen.has_tripped(reading)) is some(i) {
    @stage = :halted(:tripped(@goals[i].magnet.name))
  } else if @stage is :moving(sequence) {
    @stage = @followed(copy sequence, readings)
  } else if @stage is :unchanged and find_changed(@goals, readings) is some(i) {
    @stage = :halted(:off_course(@goals[i].magnet.name))
  }

  // A ramp names the revisions of its whole group, so it can't arrive once any of them has moved
  // on. Our own ramps to the other magnets don't count, since it allows for those.
  has_moved_on = @find_member(readings, (seen, reading) => {
    reading.revision != seen.revision
      and (reading.trips > seen.trips or seen.was_touched(reading, us))
  }) is not none

  for i, reading in readings { @watches[i] = @watches[i].after(reading, has_moved_on) }
}

// Gives a halted group another try, unless a fault is still waiting to be cleared.
pub fn Group.resume(edit self, readings: [Reading]) {
  claim @stage == old @stage or (old @stage is :halted(upset) and @stage == :repeating(upset))
  claim if old @stage is :halted(_) {
    (@stage is :halted(_)) == readings.any(reading => reading.state is :fault)
  }

  if @stage is :halted(upset) and not readings.any(reading => reading.state is :fault) {
    @stage = :repeating(upset)
  }
}

pub fn Group.is_restored(self) -> Bool { @stage is :moving(sequence) and sequence.is_complete() }

pub fn Group.is_done(self) -> Bool { @is_restored() or @stage is :unchanged }

// Returns the first goal that has no route. Such a group is watched like any other, but never
// moved.
pub fn Group.out_of_reach(self) -> read Goal? { @goals.first_where(goal => not goal.is_in_reach()) }

// Returns the first magnet that keeps a route from beginning, since it's at rest over a step from
// its setpoint, and we can't tell which is true. A trip may leave the setpoint behind.
pub fn Group.find_far_from_setpoint(self, readings: [Reading]) -> Size? {
  require readings.size == @goals.size

  if @stage is not :fresh | :repeating(:off_course(_)) { return none }
  for i, reading in readings {
    is_far = (reading.amps - reading.setpoint).abs() > @goals[i].magnet.step_amps
    if reading.state is :idle and is_far and not @watches[i].is_setpoint_stale { return i }
  }

  none
}

// Returns the sequence that the group is on, or would start now. It's none if it has nothing to do.
pub fn Group.work_left(self, readings: [Reading]) -> Sequence? {
  require readings.size == @goals.size
  claim if result is some(work) { is_route_for(@goals, work.route) and not work.is_complete() }

  if @out_of_reach() is not none or @find_far_from_setpoint(readings) is not none { return none }

  sweeps = match @stage {
    :fresh => @goals.any(goal => goal.magnet.always_sweep)
    :repeating(_) => true
    :moving(sequence) => return if sequence.is_complete() { none } else { sequence }
    :unchanged | :halted(_) | :left_alone(_) => return none
  }

  Sequence(route.plan(@goals, readings.map(reading => reading.amps), sweeps))
}

// Whether the only new power that's kept, since `was`, is for the next step of its work.
pub spec fn Group.adds_next_step(self, was: Group, readings: [Reading]) -> Bool {
  @goals == was.goals and readings.size == @goals.size and every i, seen in was.watches {
    if @watches[i] != seen {
      was.work_left(readings) is some(work)
        and @watches[i].pending == max(work.amps(i, work.confirmed + 1).abs(), seen.pending else 0)
    }
  }
}

// Releases the group's next step if it's ready for one, and keeps power for the ramps that are due.
// The group has to have been given power.
pub fn Group.advance(edit self, readings: [Reading]) {
  require readings.size == @goals.size
  claim if old @stage is :unchanged | :left_alone(_) | :halted(_) { @stage == old @stage }
  claim if @is_restored() { (old self).is_restored() }

  claim @adds_next_step(old self, readings)
  claim @are_due_ramps_pending()

  // A route starts from where its magnets are, at rest.
  claim if old @stage is not :moving(_) and @stage is :moving(begun) {
    every i, reading in readings {
      magnet = @goals[i].magnet
      reading.state is :idle
        and begun.route.courses[i].origin == reading.amps
        and if magnet.min_amps <= reading.amps <= magnet.max_amps {
          begun.amps(i, 0) == reading.amps
        }
    }
  }

  // It doesn't start from a reading that's over a step from its setpoint, unless a trip or the
  // counts call for a sweep.
  claim if old @stage is not :moving(_) and @stage is :moving(_) {
    old @stage is :repeating(:tripped(_) | :miscounted(_)) or every i, reading in readings {
      (reading.amps.units - reading.setpoint.units).abs() <= @goals[i].magnet.step_amps.units
        or @watches[i].is_setpoint_stale
    }
  }

  // A spoiled history is only ever followed by a sweep, from its first step.
  claim if old @stage is :repeating(_) and @stage != old @stage {
    @stage is :moving(begun) and begun.route.pace.is_sweep() and begun.confirmed == 0
  }

  var sequence = @work_left(readings) else return
  if readings.all(reading => reading.state is :idle) { _ = sequence.release() }
  if sequence.released == sequence.confirmed { return }

  for i, edit seen in @watches {
    if sequence.accepted[i] == sequence.released { continue }
    size: Amps = sequence.amps(i, sequence.released).abs()
    seen.pending = max(size, seen.pending else 0)
  }

  @stage = :moving(sequence)
}

// Gives up the power that's kept for ramps that can't arrive. `could_arrive` has the size of the
// largest that could, for a magnet at a revision.
pub fn Group.withdraw(edit self, could_arrive: fn(Str, Size) -> Amps?) {
  claim @stage == old @stage
  claim every i, seen in old @watches {
    if seen.pending is some(size)
        and could_arrive(@goals[i].magnet.name, seen.revision) is some(open) {
      @watches[i].pending == min(size, open)
    } else {
      @watches[i].pending is none
    }
  }

  for i, edit seen in @watches {
    size = seen.pending else continue
    seen.pending = could_arrive(@goals[i].magnet.name, seen.revision).map(open => min(size, open))
  }
}

pub data Move { magnet: Magnet, to: Amps }

// Whether this is the released step of a magnet that has accepted only the steps before it.
pub spec fn Group.is_due(self, move: Move) -> Bool {
  @stage is :moving(run) and any i, goal in @goals {
    goal.magnet == move.magnet
      and run.accepted[i] == run.confirmed
      and run.released == run.confirmed + 1
      and move.to == run.amps(i, run.released)
  }
}

// Returns the ramps of the released step that the server hasn't been seen to take.
pub fn Group.moves_due(self) -> List<Move> {
  claim if @stage is :unchanged | :left_alone(_) | :halted(_) { result.is_empty() }
  claim if not @goals.all(goal => goal.is_in_reach()) { result.is_empty() }
  claim every move in result { move.magnet.min_amps <= move.to <= move.magnet.max_amps }

  // It returns the ramps that are due, and no others.
  claim every move in result { @is_due(move) }
  claim if @stage is :moving(sequence) {
    result.size == sequence.accepted.count(step => step < sequence.released)
  }

  // Each is at most one step from where its magnet was last confirmed, or from where it started.
  claim every move in result {
    @stage is :moving(sequence) and any i, goal in @goals {
      goal.magnet == move.magnet
        and (move.to.units - sequence.amps(i, sequence.confirmed).units).abs()
          <= move.magnet.step_amps.units
    }
  }

  :moving(sequence) = @stage else return []

  var moves = List<Move>()
  for i, goal in @goals {
    if sequence.accepted[i] < sequence.released {
      proof route.no_step_is_too_long(
        sequence.route.courses[i],
        sequence.route.pace,
        goal.magnet.step_amps,
        sequence.confirmed,
      )
      moves.push(Move { magnet: goal.magnet, to: sequence.amps(i, sequence.released) })
    }
  }

  moves
}
