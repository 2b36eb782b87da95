// Shares the power limit among groups.
//
// A group may move only while there's room for the most that it will draw on the rest of its route.
// Those that have begun come first, so a sweep keeps its room unless an operator takes some of it.
// Then what's left is kept for it.
//
// Power is kept when it's reserved for a group or a ramp. A group gains what it takes for good, by
// ending up drawing more than it does now.
//
// A group is paused if it has begun, and this run leaves it for later. It gives no power back.
// Others may use its room for a while, but none starts that would gain it.
import ./machine { Magnet, Milliamps }

// The size of a current, which may be a tolerance past the largest that can be asked for.
pub type Magnitude = Milliamps where 0 <= it <= 200_000

// I²R, rounded up to a whole watt, plus the extra for a ramp.
pub spec fn watts(magnet: Magnet, milliamps: Int, is_ramping: Bool) -> Int {
  heat = (milliamps * milliamps * magnet.ohms.units).ceil_div(1000 * 1000 * 1_000_000)
  if is_ramping { heat + magnet.ramp_watts } else { heat }
}

pub proof fn more_current_draws_more(magnet: Magnet, less: Int, more: Int) {
  require 0 <= less <= more
  claim 0 <= watts(magnet, less, false) <= watts(magnet, more, false)
}

// Returns the watts that a magnet draws, rounded up.
pub fn draw(magnet: Magnet, amps: Magnitude, is_ramping: Bool) -> Size {
  claim result == watts(magnet, amps.units, is_ramping)

  // A square milliamp in a microohm makes a picowatt.
  picowatts = i128(amps.units * amps.units) * magnet.ohms.units
  heat = Int((picowatts + 999_999_999_999) / 1_000_000_000_000)
  if is_ramping { heat + magnet.ramp_watts } else { heat }
}

// The watts of several magnets together, which may be too many for a Size.
pub type Load = Int where it >= 0

// The watts that a group draws now, at most on the rest of its route, and once it's restored.
pub data Demand {
  group_index: Size,
  now: Load,
  peak: Load,
  end: Load,
  pending_watts: Load,  // the part of `now` that's kept for ramps that could still arrive
  has_begun: Bool,
} where now <= peak

pub fn Demand.extra(self) -> Load { @peak - @now }

fn Demand.gains_power(self) -> Bool { @end > @now }

// The power that it takes for good.
pub fn Demand.gain(self) -> Load { max(@end - @now, 0) }

pub spec fn gained_by(demands: [Demand]) -> Int {
  demands.sum(demand => max(demand.end - demand.now, 0))
}

// Whether each of these groups has room for its peak, even if all the others finish first.
pub spec fn can_each_finish(paused: [Demand], room: Int) -> Bool {
  every last in paused {
    last.peak - last.now <= room - (gained_by(paused) - max(last.end - last.now, 0))
  }
}

// Returns the room in which these groups can finish one at a time, in any order.
fn room_to_finish(paused: [Demand]) -> Int {
  claim can_each_finish(paused, result)

  var gains = 0, highest_climb = 0
  for demand in paused {
    gains += demand.gain()
    highest_climb = max(highest_climb, demand.extra() - demand.gain())
  }

  gains + highest_climb
}

// Whether it would start, and gain more than this.
fn Demand.would_gain_over(self, watts: Int) -> Bool {
  not @has_begun and @gains_power() and @gain() > watts
}

pub spec fn asks(demands: [Demand], index: Int) -> Int {
  demands.count(demand => demand.group_index == index)
}

// Whether it has begun, and can take its next step with no room at all.
pub fn Demand.can_coast(self) -> Bool { @has_begun and @extra() == 0 and @pending_watts == 0 }

// When others have gone over the limit, a group that has begun may still come down. No new one may
// start, since it might have no power to rise from its dip. Nor may one use the power that was kept
// for it, since that's no longer there.
pub fn Demand.fits(self, room: Int) -> Bool { @extra() <= room or @can_coast() }

// Groups that have begun come first. Next come those that will give power back, the cheapest first.
// The rest go by how far their peak is above their end, since each leaves less room for the next.
// If any order can restore all the groups that haven't begun, one at a time, this one can.
fn Demand.rank(self) -> (Bool, Bool, Int, Int) {
  (
    not @has_begun,
    @gains_power(),
    if @gains_power() { @end - @peak } else { @extra() },
    @pending_watts,
  )
}

pub fn by_rank(demands: [Demand]) -> List<Demand> { demands.sorted_by(demand => demand.rank()) }

// Whether a group that would start, and end up drawing more, comes after all that have begun.
pub spec fn yields_to_begun(demand: Demand, ahead: [Demand], demands: [Demand]) -> Bool {
  demand.has_begun or demand.end <= demand.now or every other in demands {
    if other.has_begun { ahead.has(other) }
  }
}

pub spec fn starts_to_gain(demand: Demand) -> Bool {
  not demand.has_begun and demand.end > demand.now
}

// All that decides which groups get power.
pub data Budget {
  demands: List<Demand>,      // of the groups that this run may move
  spare: Int,                 // the limit less all that's drawn, so it's negative in an overload
  paused: List<Demand> = [],  // in the list's order
}

pub fn Budget.by_group(self) -> Map<Size, Demand> {
  Map.of(@demands, demand => (demand.group_index, demand))
}

pub fn Budget.drawn(self) -> Int { @demands.sum(demand => demand.now) }

// What the groups stop drawing becomes spare.
pub fn Budget.changed_by(self, change: fn(Demand) -> Demand) -> Budget {
  demands = @demands.map(change)
  Budget { demands, spare: @spare + @drawn() - demands.sum(demand => demand.now), paused: @paused }
}

// Leaves out the demands of some groups, so that no power is kept for those.
pub fn Budget.without(take self, is_left_out: fn(Size) -> Bool) -> Budget {
  Budget { ..self, demands: @demands.filter(demand => not is_left_out(demand.group_index)) }
}

// Returns the groups in the order that they get power, without those that won't fit in their turn.
// If one of those has begun, it also leaves out all that would start and end up drawing more.
pub fn Budget.queue(self) -> List<Demand> {
  claim every demand in result { @demands.has(demand) }
  claim every index: Size { asks(result, index) <= asks(@demands, index) }
  claim every i, demand in result { yields_to_begun(demand, result[..i], @demands) }
  claim every i, earlier in result {
    every j in i..result.size { starts_to_gain(result[j]) or not starts_to_gain(earlier) }
  }

  var queued = List<Demand>(), room = @spare, is_keeping_power = false
  reserved = room_to_finish(@paused)
  ranked = by_rank(@demands)

  // All that have begun are judged before any that hasn't.
  prove every i, earlier in ranked {
    every j in i..ranked.size { earlier.has_begun or not ranked[j].has_begun }
  }

  for turn, demand in ranked {
    invariant is_keeping_power or every other in ranked[..turn] {
      if other.has_begun { queued.has(other) }
    }

    invariant every index: Size { asks(queued, index) <= asks(ranked[..turn], index) }

    if is_keeping_power and not demand.has_begun and demand.gains_power() { continue }
    if demand.would_gain_over(room - reserved) { continue }
    if not demand.fits(room) {
      if demand.has_begun { is_keeping_power = true }
      continue
    }

    room += demand.now - demand.end
    queued.push(demand)
  }

  queued
}

// Returns the groups that may move now. None overtakes one that's waiting, whose room it could take
// for good.
pub fn Budget.admit(self) -> List<Demand> {
  claim every demand in result { @demands.has(demand) }
  claim every index: Size { asks(result, index) <= asks(@demands, index) }

  // They fit even if all of them peak at once. With nothing to spare, none draws more than it does.
  claim result.sum(demand => demand.peak - demand.now) <= max(@spare, 0)
  claim if @spare < 0 {
    every demand in result {
      demand.has_begun and demand.extra() == 0 and demand.pending_watts == 0
    }
  }

  // While a group that has begun goes without, none starts that would leave it with less.
  claim every demand in result { yields_to_begun(demand, result, @demands) }

  // Nor does one start that would leave a paused group unable to finish.
  claim if any demand in result { starts_to_gain(demand) } {
    can_each_finish(@paused, @spare - gained_by(result))
  }

  var admitted = List<Demand>(), room = @spare
  queued = @queue()

  // Unlike the queue, this doesn't count on power that a group has yet to give back.
  var unreserved = @spare - room_to_finish(@paused)
  for turn, demand in queued {
    invariant admitted == queued[..turn]

    if not demand.fits(room) or demand.would_gain_over(unreserved) { break }
    room -= demand.extra()
    unreserved -= demand.gain()
    admitted.push(demand)
  }

  admitted
}

// Why a group can't move now. Power is kept for the first group that has begun and lacks it.
pub type Shortage = not_enough | kept_for(group_index: Size)

// Of groups that can't all finish in this room, returns the first that can't even by itself, or
// else the first that needs any of it.
fn first_short(paused: [Demand], room: Int) -> Size? {
  paused.first_where(other => other.extra() > room)?.group_index
    else paused.first_where(other => other.extra() > 0)?.group_index
}

// Returns the reason for each group that isn't admitted.
pub fn Budget.shortages(self) -> Map<Int, Shortage> {
  granted = @admit()
  admitted = Set.of(granted.map(demand => demand.group_index))
  waiting = @demands.filter(demand => not admitted.has(demand.group_index))
  first_begun = waiting.filter(demand => demand.has_begun).map(demand => demand.group_index).min()

  // Even a group that gives power back doesn't overtake one that's waiting in the queue.
  is_begun_next = @queue().get(admitted.size) is some(next) and next.has_begun
  (left, reserved) = (@spare - granted.sum(demand => demand.gain()), room_to_finish(@paused))

  var reasons = Map<Int, Shortage>()
  for demand in waiting {
    var owed = List<Size>()
    is_held_back = not demand.has_begun and (demand.gains_power() or is_begun_next)
    if is_held_back and first_begun is some(index) { owed.push(index) }
    if demand.would_gain_over(left - reserved)
        and first_short(@paused, left - demand.gain()) is some(index) {
      owed.push(index)
    }

    reasons[demand.group_index] = match owed.min() {
      some(index) if demand.fits(@spare) => :kept_for(index)
      else => :not_enough
    }
  }

  reasons
}
