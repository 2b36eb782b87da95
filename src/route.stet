// The required sequence of currents for a group.
//
// Every magnet takes three legs: up to its top, down to its bottom, and up to its target. Without a
// sweep, the first leg is empty, and the bottom is only as low as the approach needs. Linked
// magnets cut each leg into the same number of steps, so they turn together and arrive together.
import json { Json }
import ./machine { Amps, Span }
import ./setup { Goal }

// The longest leg there can be is 200,000 A, in steps of 1 mA.
pub type LegSteps = Int where 1 <= it <= 200_000_000
type StepCount = Int where 0 <= it <= 200_000_000

// The currents at which one magnet starts, turns and ends.
pub data Course {
  // What it really read, which may be outside its range. Older journals don't have this.
  origin: Amps?,
  start: Amps,
  top: Amps,
  bottom: Amps,
  target: Amps,
}

pub Course is Json

// The number of steps in each leg. Only a sweep has the first.
pub data Pace { up: LegSteps?, down: LegSteps, approach: LegSteps }
pub Pace is Json

pub data Route { courses: List<Course>, pace: Pace }
pub Route is Json

// Claims use this too, so `sweeps_the_whole_range` proves what it stands for.
pub fn Pace.is_sweep(self) -> Bool {
  claim result == (@top_step() > 0)

  @up is not none
}

// The steps are numbered from 1. These are the ones that end each leg.
pub fn Pace.top_step(self) -> Size { @up else 0 }
pub fn Pace.bottom_step(self) -> Size { @top_step() + @down }
pub fn Pace.last_step(self) -> Size { @bottom_step() + @approach }

pub fn course(goal: Goal, present: Amps, sweeps: Bool) -> Course {
  require goal.is_in_reach()
  claim result.origin == present and result.target == goal.target
  claim if goal.magnet.min_amps <= present <= goal.magnet.max_amps { result.start == present }
  claim result.bottom <= goal.target - goal.magnet.approach_amps
  claim if sweeps {
    result.top == goal.magnet.max_amps and result.bottom == goal.magnet.min_amps
  }

  magnet = goal.magnet

  // A magnet can read outside its range, as when its supply is off, but is never sent there.
  start: Amps = min(max(present, magnet.min_amps), magnet.max_amps)
  if sweeps {
    Course {
      origin: present,
      start,
      top: magnet.max_amps,
      bottom: magnet.min_amps,
      target: goal.target,
    }
  } else {
    bottom = min(start.units, goal.target.units - magnet.approach_amps.units)
    Course { origin: present, start, top: start, bottom: Amps.units(bottom), target: goal.target }
  }
}

fn can_cover(steps: StepCount, from: Amps, to: Amps, longest: Span) -> Bool {
  (to.units - from.units).abs() <= steps * longest.units
}

// Whether each leg of a course has enough steps that none is longer than `longest`.
pub fn Pace.suits(self, path: Course, longest: Span) -> Bool {
  can_cover(@up else 0, path.start, path.top, longest)
    and can_cover(@down, path.top, path.bottom, longest)
    and can_cover(@approach, path.bottom, path.target, longest)
}

fn steps_needed(from: Amps, to: Amps, longest: Span) -> LegSteps {
  max((to.units - from.units).abs().ceil_div(longest.units), 1)
}

// Plans a group's route from its magnets' present currents. In each leg, the magnet that needs the
// most steps sets the pace.
pub fn plan(goals: [Goal], present: [Amps], sweeps: Bool) -> Route {
  require present.size == goals.size, goals.all(goal => goal.is_in_reach())
  claim result.courses.size == goals.size
  claim every i, goal in goals { result.courses[i] == course(goal, present[i], sweeps) }
  claim result.pace.is_sweep() == sweeps
  claim every i, goal in goals { result.pace.suits(result.courses[i], goal.magnet.step_amps) }

  var courses = List<Course>(), up: LegSteps = 1, down: LegSteps = 1, approach: LegSteps = 1
  for i, goal in goals {
    next = course(goal, present[i], sweeps)
    longest = goal.magnet.step_amps
    up = max(up, steps_needed(next.start, next.top, longest))
    down = max(down, steps_needed(next.top, next.bottom, longest))
    approach = max(approach, steps_needed(next.bottom, next.target, longest))
    courses.push(next)
  }

  Route { courses, pace: Pace { up: if sweeps { up } else { none }, down, approach } }
}

fn part_way(from: Amps, to: Amps, step: Size, steps: LegSteps) -> Amps {
  require step <= steps
  claim min(from, to) <= result <= max(from, to)
  claim if step == 0 { result == from }
  claim if step == steps { result == to }

  Amps.units(from.units + (to.units - from.units) * step / steps)
}

// Returns the current that a step asks for. Step 0 is the start.
pub fn Course.at(self, pace: Pace, step: Size) -> Amps {
  require step <= pace.last_step()
  claim if step == 0 and (pace.is_sweep() or @top == @start) { result == @start }
  claim if step == pace.bottom_step() { result == @bottom }
  claim if step == pace.last_step() { result == @target }

  if pace.up is some(up) and step <= up { return part_way(@start, @top, step, up) }
  if step <= pace.bottom_step() {
    return part_way(@top, @bottom, step - pace.top_step(), pace.down)
  }

  part_way(@bottom, @target, step - pace.bottom_step(), pace.approach)
}

// Returns the largest current, of either sign, from this step to the end.
pub fn Course.largest_from(self, pace: Pace, step: Size) -> Amps {
  require step <= pace.last_step()

  var largest: Amps = max(@at(pace, step).abs(), @target.abs())
  if step < pace.top_step() { largest = max(largest, @top.abs()) }
  if step < pace.bottom_step() { largest = max(largest, @bottom.abs()) }
  largest
}

pub proof fn stays_in_range(goal: Goal, present: Amps, sweeps: Bool, pace: Pace, step: Size) {
  require goal.is_in_reach(), step <= pace.last_step()
  claim goal.magnet.min_amps <= course(goal, present, sweeps).at(pace, step) <= goal.magnet.max_amps
}

proof fn leg_steps_are_short(from: Amps, to: Amps, step: Size, steps: LegSteps, longest: Span) {
  require step < steps, can_cover(steps, from, to, longest)
  claim (part_way(from, to, step + 1, steps).units - part_way(from, to, step, steps).units).abs()
    <= longest.units
}

pub proof fn no_step_is_too_long(path: Course, pace: Pace, longest: Span, step: Size) {
  require pace.suits(path, longest), step < pace.last_step()
  claim (path.at(pace, step + 1).units - path.at(pace, step).units).abs() <= longest.units

  if pace.up is some(up) and step < up {
    leg_steps_are_short(path.start, path.top, step, up, longest)
  } else if step < pace.bottom_step() {
    leg_steps_are_short(path.top, path.bottom, step - pace.top_step(), pace.down, longest)
  } else {
    leg_steps_are_short(path.bottom, path.target, step - pace.bottom_step(), pace.approach, longest)
  }
}

// After the bottom, the current never falls and never passes the target.
pub proof fn ends_from_below(goal: Goal, present: Amps, sweeps: Bool, pace: Pace, step: Size) {
  require goal.is_in_reach(), pace.bottom_step() <= step < pace.last_step()

  spec path = course(goal, present, sweeps)
  claim path.at(pace, step) <= path.at(pace, step + 1) <= goal.target
}

pub proof fn sweeps_the_whole_range(goal: Goal, present: Amps, pace: Pace) {
  require goal.is_in_reach(), pace.is_sweep()

  spec path = course(goal, present, true)
  claim 0 < pace.top_step() < pace.bottom_step() < pace.last_step()
  claim path.at(pace, pace.top_step()) == goal.magnet.max_amps
  claim path.at(pace, pace.bottom_step()) == goal.magnet.min_amps
}

// The power that's set aside for a group comes from `largest_from`.
pub proof fn no_later_step_is_larger(path: Course, pace: Pace, step: Size, later: Size) {
  require step <= later <= pace.last_step()
  claim path.at(pace, later).abs() <= path.largest_from(pace, step)
}
