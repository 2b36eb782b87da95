// How far a group has got along its route. Each step is released to all of its magnets, accepted by
// the server for one magnet after another, and then confirmed by one poll that finds them all
// there.
import json { Json }
import ./machine { Amps, Magnet, Span }
import ./readings { Reading }
import ./route { Course, Route }
import ./setup { Goal }

pub type Sequence {
  pub readonly route: Route,
  pub readonly released: Size,
  pub readonly accepted: List<Size>,  // for each magnet
  pub readonly confirmed: Size,
}
  claim @accepted.size == @route.courses.size
  claim @confirmed <= @released <= @route.pace.last_step()
  // No step is released until the one before it is confirmed, so linked magnets stay in step.
  claim @released <= @confirmed + 1
  claim every step in @accepted { @confirmed <= step <= @released }

pub Sequence is Json

pub fn Sequence.new(take route: Route) -> Sequence {
  claim result.route == old route and result.released == 0

  accepted = List<Size>.filled(route.courses.size, 0)
  Sequence { route, released: 0, accepted, confirmed: 0 }
}

pub fn Sequence.is_complete(self) -> Bool { @confirmed == @route.pace.last_step() }

// Returns the current that a step asks of a magnet.
pub fn Sequence.amps(self, member: Size, step: Size) -> Amps {
  @route.courses[member].at(@route.pace, step)
}

// Releases the next step, and returns true, if there is one and the last has been confirmed.
pub fn Sequence.release(edit self) -> Bool {
  claim @route == old @route and @accepted == old @accepted and @confirmed == old @confirmed
  claim result == (@released != old @released)
  claim if not @is_complete() { @released == @confirmed + 1 }

  if @released > @confirmed or @is_complete() { return false }
  @released += 1
  true
}

// Counts a ramp that the server has taken from us. Returns false if none was due.
pub fn Sequence.accept(edit self, member: Size) -> Bool {
  require member < @accepted.size
  claim @route == old @route and @released == old @released and @confirmed == old @confirmed
  claim result == ((old @accepted)[member] < @released)
  claim every i, was in old @accepted {
    @accepted[i] == if result and i == member { was + 1 } else { was }
  }

  if @accepted[member] == @released { return false }
  @accepted[member] += 1
  true
}

fn is_between(amps: Amps, one_end: Amps, other_end: Amps, tolerance: Span) -> Bool {
  min(one_end, other_end) - tolerance <= amps <= max(one_end, other_end) + tolerance
}

// Whether a magnet is where its route found it, or between there and `to`. The route began from a
// reading, which may itself be a tolerance out.
fn is_setting_out(amps: Amps, path: Course, to: Amps, magnet: Magnet) -> Bool {
  // In an older journal, a start at an end of the range stands for any current beyond it.
  if path.origin is none and min(max(amps, magnet.min_amps), magnet.max_amps) == path.start {
    return true
  }

  origin = path.origin else path.start
  (amps - origin).abs() <= magnet.tolerance_amps * 2
    or is_between(amps, origin, to, magnet.tolerance_amps)
}

// Whether a magnet is at the last step that it accepted, or on its way there without overshooting.
pub fn Sequence.is_on_course(self, member: Size, reading: Reading, magnet: Magnet) -> Bool {
  (path, step) = (@route.courses[member], @accepted[member])
  (to, tolerance) = (@amps(member, step), magnet.tolerance_amps)
  if step == 0 { return is_setting_out(reading.amps, path, to, magnet) }

  if not is_between(reading.setpoint, to, to, tolerance) { return false }
  match reading.state {
    :idle => is_between(reading.amps, to, to, tolerance)
    // It had come to rest, and we've sent it nothing since.
    :ramping if step == @confirmed => false
    :ramping if step == 1 => is_setting_out(reading.amps, path, to, magnet)
    :ramping => is_between(reading.amps, @amps(member, step - 1), to, tolerance)
    :fault => false
  }
}

pub spec fn is_resting_at(reading: Reading, amps: Amps, magnet: Magnet) -> Bool {
  reading.state is :idle
    and (reading.amps.units - amps.units).abs() <= magnet.tolerance_amps.units
    and (reading.setpoint.units - amps.units).abs() <= magnet.tolerance_amps.units
}

// Confirms the released step, if every magnet has accepted it and is at rest there.
pub fn Sequence.confirm(edit self, goals: [Goal], readings: [Reading]) {
  require goals.size == @accepted.size, readings.size == @accepted.size
  claim @route == old @route and @released == old @released and @accepted == old @accepted
  claim @confirmed == old @confirmed or @confirmed == old @confirmed + 1
  claim if old @confirmed < @released {
    (@confirmed == @released) == every i, reading in readings {
      @accepted[i] == @released and is_resting_at(reading, @amps(i, @released), goals[i].magnet)
    }
  }

  for i, reading in readings {
    has_arrived = @accepted[i] == @released
      and reading.state is :idle
      and @is_on_course(i, reading, goals[i].magnet)
    if not has_arrived { return }
  }

  @confirmed = @released
}
