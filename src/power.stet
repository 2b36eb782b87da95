// Shares the power limit among groups.
//
// A group may move only while there's room for the most that it will draw on the rest of its route.
// Those that have begun come first, so a sweep keeps its room unless others take some of it.
import ./machine { Magnet, Milliamps }

// The size of a current, which may be a tolerance past the largest that can be asked for.
pub type Magnitude = Milliamps where 0 <= it <= 200_000

// I²R, rounded up to a whole watt, plus the extra for a ramp.
pub spec fn watts(magnet: Magnet, milliamps: Int, is_ramping: Bool) -> Int {
  heat = (milliamps * milliamps * magnet.ohms.units).ceil_div(1000 * 1000 * 1_000_000)
  if is_ramping { heat + magnet.ramp_watts } else { heat }
}

pub proof fn more_current_draws_more(magnet: Magnet, less: Int, more: Int) {
  require 0 <= less <= more
  claim 0 <= watts(magnet, less, false) <= watts(magnet, more, false)
}

// Returns the watts that a magnet draws, rounded up.
pub fn draw(magnet: Magnet, amps: Magnitude, is_ramping: Bool) -> Size {
  claim result == watts(magnet, amps.units, is_ramping)

  // A square milliamp in a microohm makes a picowatt.
  picowatts = i128(amps.units * amps.units) * magnet.ohms.units
  heat = Int((picowatts + 999_999_999_999) / 1_000_000_000_000)
  if is_ramping { heat + magnet.ramp_watts } else { heat }
}

// The watts of several magnets together, which may be too many for a Size.
pub type Load = Int where it >= 0

// The watts that a group draws now, at most on the rest of its route, and once it's restored.
pub data Demand {
  group: Size,
  now: Load,
  peak: Load,
  end: Load,
  pending: Load,  // the part of `now` that's kept for ramps that the server hasn't taken
  has_begun: Bool,
} where now <= peak

pub fn Demand.extra(self) -> Load { @peak - @now }

pub spec fn asks(demands: [Demand], group: Int) -> Int {
  demands.count(demand => demand.group == group)
}

// When others have gone over the limit, a group that has begun may still come down. No new one may
// start, since it might have no power to rise from its dip. Nor may one use the power that was kept
// for it, since that's no longer there.
fn Demand.fits(self, room: Int) -> Bool {
  @extra() <= room or (@has_begun and @extra() == 0 and @pending == 0)
}

// Groups that have begun come first. Next come those that will give power back, the cheapest first.
// The rest go by how far their peak is above their end, since each leaves less room for the next.
// If any order can restore all the groups that haven't begun, one at a time, this one can.
fn Demand.rank(self) -> (Bool, Bool, Int, Int) {
  takes_power = @end > @now
  (not @has_begun, takes_power, if takes_power { @end - @peak } else { @extra() }, @pending)
}

// Returns the groups in the order that they get power, without those that won't fit in their turn.
// `spare` is the limit less all that's drawn now, and is negative if others have gone over it.
pub fn queue(demands: [Demand], spare: Int) -> List<Demand> {
  claim every demand in result { demands.has(demand) }
  claim every group: Size { asks(result, group) <= asks(demands, group) }

  var queued = List<Demand>(), room = spare
  ranked = demands.sorted_by(demand => demand.rank())
  for turn, demand in ranked {
    invariant every group: Size { asks(queued, group) <= asks(ranked[..turn], group) }

    if not demand.fits(room) { continue }
    room += demand.now - demand.end
    queued.push(demand)
  }

  queued
}

// Returns the groups that may move now. None overtakes one that's waiting, whose room it could take
// for good.
pub fn admit(demands: [Demand], spare: Int) -> List<Demand> {
  claim every demand in result { demands.has(demand) }
  claim every group: Size { asks(result, group) <= asks(demands, group) }

  // They fit even if all of them peak at once. With nothing to spare, none draws more than it does.
  claim result.sum(demand => demand.peak - demand.now) <= max(spare, 0)
  claim if spare < 0 {
    every demand in result {
      demand.has_begun and demand.extra() == 0 and demand.pending == 0
    }
  }

  // While a group that has begun goes without, none starts that would leave it with less.
  claim every demand in result {
    demand.has_begun or demand.end <= demand.now or every other in demands {
      if other.has_begun { result.has(other) }
    }
  }

  var admitted = List<Demand>(), room = spare
  for demand in queue(demands, spare) {
    if not demand.fits(room) { break }
    room -= demand.extra()
    admitted.push(demand)
  }

  admitted
}
