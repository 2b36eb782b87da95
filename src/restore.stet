// A whole restore: its groups, and which of them move in each round. It uses no ports.
part proofs/restore

import json { Json }
import ./group { Group, Move }
import ./machine { Amps, Machine, Magnet }
import ./power { Budget, Demand, Magnitude }
import ./readings { Reading, Snapshot }
import ./route
import ./selection { Selection }
import ./sequence { Sequence }
import ./setup { Goal, Goals }
import ./since_save { match_save }

// `id` is the name under which it sends ramps, which no operator and no other restore has.
pub type Restore { pub readonly id: Text, pub readonly groups: List<Group> }
  claim every method { continues(old self, self) }

pub Restore is Json { is_saved = true }

// A restore keeps its name and its groups. It never takes back one that it has left alone, never
// lets one off a sweep, and never finds one unchanged that once wasn't.
pub spec fn continues(was: Restore, now: Restore) -> Bool {
  now.id == was.id and now.groups.size == was.groups.size and every i, before in was.groups {
    now.groups[i].goals == before.goals
      and if before.stage is :left_alone(_) { now.groups[i].stage == before.stage }
      and if before.stage.needs_sweep() { now.groups[i].stage.needs_sweep() }
      and if now.groups[i].stage is :unchanged { before.stage is :unchanged }
  }
}

pub fn readings_for(goals: [Goal], snapshot: Snapshot) -> List<Reading> {
  claim result.size == goals.size
  claim every i, goal in goals { snapshot.by_name.get(goal.magnet.name) == result[i] }

  goals.map(goal => snapshot.of(goal.magnet))
}

// Whether every group has taken in this poll.
pub spec fn Restore.has_seen(self, snapshot: Snapshot) -> Bool {
  every group in @groups { group.agrees_with(readings_for(group.goals, snapshot)) }
}

// Whether this poll shows each group that counts as unchanged to be as it was saved.
pub spec fn Restore.overlooks_nothing_in(self, snapshot: Snapshot) -> Bool {
  every group in @groups {
    if group.stage is :unchanged { match_save(group.goals, readings_for(group.goals, snapshot)) }
  }
}

pub proof fn nothing_is_overlooked_later(was: Restore, now: Restore) {
  require continues(was, now)
  claim every polled: Snapshot {
    if was.overlooks_nothing_in(polled) { now.overlooks_nothing_in(polled) }
  }
}

pub fn Restore.new(id: Text, groups: [Goals], snapshot: Snapshot) -> Restore {
  claim result.groups.size == groups.size
  claim every i, goals in groups { result.groups[i].goals == goals }
  claim every i, goals in groups {
    result.groups[i] == Group(goals, readings_for(goals, snapshot))
  }

  Restore { id, groups: groups.map(goals => Group(goals, readings_for(goals, snapshot))) }
}

// Whether each touch that a poll shows has left its group alone, and each trip called for a sweep.
pub spec fn heeds(was: Restore, now: Restore, snapshot: Snapshot) -> Bool {
  continues(was, now) and every i, before in was.groups {
    readings = readings_for(before.goals, snapshot)
    (now.groups[i].stage is :left_alone(_) or before.is_untouched(readings, was.id))
      and (now.groups[i].stage.needs_sweep() or before.is_untripped(readings))
  }
}

pub fn Restore.observe(edit self, snapshot: Snapshot) {
  claim @has_seen(snapshot)
  claim heeds(old self, self, snapshot)

  for edit group in @groups { group.observe(readings_for(group.goals, snapshot), @id) }
}

// Begins a run: catches up with what has happened, and decides which groups have to sweep again.
pub fn Restore.resume(edit self, snapshot: Snapshot) {
  claim @has_seen(snapshot)
  claim heeds(old self, self, snapshot)

  @observe(snapshot)
  for edit group in @groups { group.resume(readings_for(group.goals, snapshot)) }
}

// In each group that's stopped, and so will be sent no more in this run, gives up the power that's
// kept for ramps that can't arrive.
pub fn Restore.withdraw(
  edit self,
  is_stopped: fn(Size) -> Bool,
  could_arrive: fn(Str, Size) -> Amps?,
) {
  claim every polled: Snapshot {
    if (old self).has_seen(polled) { @has_seen(polled) }
  }

  for index, edit group in @groups {
    if is_stopped(index) { group.withdraw(could_arrive) }
  }
}

// The most milliamps that a magnet may carry if nothing more is sent to it: where it is, where it's
// heading, or where a ramp of this size that's still on its way would take it.
spec fn worst_milliamps(magnet: Magnet, reading: Reading, pending: Amps?) -> Int {
  slack = magnet.tolerance_amps.units
  heading = max(reading.amps.units.abs(), reading.setpoint.units.abs() + slack)
  if pending is some(size) { max(heading, size.units + slack) } else { heading }
}

spec fn worst_watts(magnet: Magnet, snapshot: Snapshot, pending: Amps?) -> Int {
  reading = snapshot.by_name.get(magnet.name) else return 0
  may_ramp = reading.state is :ramping or pending is not none
  power.watts(magnet, worst_milliamps(magnet, reading, pending), may_ramp)
}

// What a magnet would add if the largest ramp that may have been sent to it were to arrive.
spec fn late_watts(group: Group, member: Int, snapshot: Snapshot) -> Int {
  if not (0 <= member < group.goals.size) { return 0 }

  (magnet, pending) = (group.goals[member].magnet, group.watches[member].pending)
  worst_watts(magnet, snapshot, pending) - worst_watts(magnet, snapshot, none)
}

spec fn pending_watts(group: Group, snapshot: Snapshot) -> Int {
  range_list(0, group.goals.size).sum(i => late_watts(group, i, snapshot))
}

// The most that the whole machine may draw, until someone sends another ramp.
pub spec fn Restore.worst_total(self, layout: Machine, snapshot: Snapshot) -> Int {
  layout.magnets.sum(magnet => worst_watts(magnet, snapshot, none))
    + @groups.sum(group => pending_watts(group, snapshot))
}

// The most that a magnet may carry once it has been sent to this current.
pub fn with_tolerance(magnet: Magnet, amps: Amps) -> Magnitude {
  amps.abs() + magnet.tolerance_amps
}

// The most that a magnet may carry if nothing more is sent to it.
fn largest_amps(magnet: Magnet, reading: Reading, pending: Amps?) -> Magnitude {
  claim result.units == worst_milliamps(magnet, reading, pending)

  sent: Amps = max(reading.setpoint.abs(), pending else 0)
  max(reading.amps.abs(), with_tolerance(magnet, sent))
}

fn present_draw(magnet: Magnet, snapshot: Snapshot, pending: Amps?) -> Size {
  claim result == worst_watts(magnet, snapshot, pending)

  reading = snapshot.of(magnet)
  may_ramp = reading.state is :ramping or pending is not none
  power.draw(magnet, largest_amps(magnet, reading, pending), may_ramp)
}

fn pending_draw(group: Group, snapshot: Snapshot) -> Int {
  claim result == pending_watts(group, snapshot)

  var extra = 0
  for i, goal in group.goals {
    if group.watches[i].pending is some(size) {
      extra += present_draw(goal.magnet, snapshot, size) - present_draw(goal.magnet, snapshot, none)
    }
  }

  extra
}

// Returns the limit, less what all of the machine's magnets may draw if nothing more is sent.
fn Restore.spare_watts(self, layout: Machine, snapshot: Snapshot) -> Int {
  claim result == layout.power_limit_watts - @worst_total(layout, snapshot)

  var spare: Int = layout.power_limit_watts
  for magnet in layout.magnets { spare -= present_draw(magnet, snapshot, none) }
  for group in @groups { spare -= pending_draw(group, snapshot) }
  spare
}

// The most that a magnet may draw on the rest of its route, on top of what it may draw already.
spec fn extra_watts(group: Group, work: Sequence, member: Int, snapshot: Snapshot) -> Int {
  if not (0 <= member < group.goals.size and member < work.route.courses.size) { return 0 }

  (magnet, pending) = (group.goals[member].magnet, group.watches[member].pending)
  ahead = work.route.courses[member].largest_from(work.route.pace, work.confirmed)
  worst_watts(magnet, snapshot, max(ahead, pending else 0)) - worst_watts(magnet, snapshot, pending)
}

// What a group would add if all of its magnets were at their peaks at once.
spec fn wanted_watts(group: Group, snapshot: Snapshot) -> Int {
  work = group.work_left(readings_for(group.goals, snapshot)) else return 0
  range_list(0, group.goals.size).sum(i => extra_watts(group, work, i, snapshot))
}

// What a group may draw if nothing more is sent to it.
spec fn present_watts(group: Group, snapshot: Snapshot) -> Int {
  range_list(0, group.goals.size).sum(i => {
    if not (0 <= i < group.goals.size) { return 0 }
    worst_watts(group.goals[i].magnet, snapshot, group.watches[i].pending)
  })
}

// What a group may draw at rest at its saved currents.
spec fn final_watts(group: Group) -> Int {
  group.goals.sum(goal => {
    power.watts(goal.magnet, goal.target.units.abs() + goal.magnet.tolerance_amps.units, false)
  })
}

spec fn is_demand_of(demand: Demand, group: Group, snapshot: Snapshot) -> Bool {
  group.work_left(readings_for(group.goals, snapshot)) is not none
    and demand.has_begun == (group.stage is :moving(_))
    and demand.peak - demand.now == wanted_watts(group, snapshot)
    and demand.pending_watts == pending_watts(group, snapshot)
}

spec fn has_ends_of(demand: Demand, group: Group, snapshot: Snapshot) -> Bool {
  demand.now == present_watts(group, snapshot) and demand.end == final_watts(group)
}

spec fn is_under_way(group: Group) -> Bool { group.stage is :moving(_) and not group.is_restored() }

fn Restore.demand(self, index: Size, snapshot: Snapshot) -> Demand? {
  require index < @groups.size
  claim if is_under_way(@groups[index]) { result is not none }
  claim if result is some(asked) { has_ends_of(asked, @groups[index], snapshot) }
  claim if result is some(asked) {
    asked.group_index == index and is_demand_of(asked, @groups[index], snapshot)
  }

  group = @groups[index]
  present = readings_for(group.goals, snapshot)
  sequence = try group.work_left(present)

  var now = 0, peak = 0, end = 0
  for i, goal in group.goals {
    invariant peak - now == range_list(0, i).sum(j => extra_watts(group, sequence, j, snapshot))

    (magnet, pending) = (goal.magnet, group.watches[i].pending)
    ahead = sequence.route.courses[i].largest_from(sequence.route.pace, sequence.confirmed)
    largest = max(largest_amps(magnet, present[i], pending), with_tolerance(magnet, ahead))
    now += present_draw(magnet, snapshot, pending)
    peak += power.draw(magnet, largest, is_ramping: true)
    end += power.draw(magnet, with_tolerance(magnet, goal.target), is_ramping: false)
  }

  Demand {
    group_index: index,
    now,
    peak,
    end,
    pending_watts: pending_draw(group, snapshot),
    has_begun: group.stage is :moving(_),
  }
}

// Returns the power that each chosen group with work left asks for.
pub fn Restore.demands(self, snapshot: Snapshot, chosen: Selection) -> List<Demand> {
  claim every asked in result {
    asked.group_index < @groups.size and is_demand_of(asked, @groups[asked.group_index], snapshot)
  }

  claim every asked in result { has_ends_of(asked, @groups[asked.group_index], snapshot) }
  claim every asked in result { chosen.has(@groups[asked.group_index].goals) }
  claim every index: Size { power.asks(result, index) <= 1 }
  claim every index, group in @groups {
    if is_under_way(group) and chosen.has(group.goals) {
      any asked in result { asked.group_index == index }
    }
  }

  var demands = List<Demand>()
  for index in 0..@groups.size {
    invariant every other: Size {
      power.asks(demands, other) <= if other < index { 1 } else { 0 }
    }

    if not chosen.has(@groups[index].goals) { continue }
    if @demand(index, snapshot) is some(demand) { demands.push(demand) }
  }

  demands
}

// Returns the power that will be needed by each group that has begun and is left for later.
fn Restore.paused(self, snapshot: Snapshot, chosen: Selection) -> List<Demand> {
  claim every group in @groups {
    if is_under_way(group) and not chosen.has(group.goals) {
      any asked in result { asked.peak - asked.now == wanted_watts(group, snapshot) }
    }
  }

  var paused = List<Demand>()
  for index, group in @groups {
    if group.stage is not :moving(_) or chosen.has(group.goals) { continue }
    if @demand(index, snapshot) is some(demand) { paused.push(demand) }
  }

  paused
}

pub fn Restore.budget(self, layout: Machine, snapshot: Snapshot, chosen: Selection) -> Budget {
  Budget {
    demands: @demands(snapshot, chosen),
    spare: @spare_watts(layout, snapshot),
    paused: @paused(snapshot, chosen),
  }
}

// The ramps to send to one group, in order, and the revisions that the first of them depends on.
pub data Batch { group_index: Size, moves: List<Move>, revisions: Map<Text, Int> }

// Whether a batch has just the ramps that its group has due, with power kept for them, and depends
// on every magnet of that group being at the revision that this poll showed.
pub spec fn Restore.calls_for(self, batch: Batch, snapshot: Snapshot) -> Bool {
  group = @groups.get(batch.group_index) else return false
  group.stage is not :unchanged | :left_alone(_) | :halted(_)
    and batch.moves == group.moves_due()
    and group.are_due_ramps_pending()
    and every goal in group.goals {
      snapshot.by_name.get(goal.magnet.name) is some(reading)
        and batch.revisions.get(goal.magnet.name) == reading.revision
    }
}

fn revisions_of(group: Group) -> Map<Text, Int> {
  claim every goal in group.goals {
    any i, other in group.goals {
      other.magnet.name == goal.magnet.name
        and result.get(goal.magnet.name) == group.watches[i].revision
    }
  }

  var revisions = Map<Text, Int>()
  for i, goal in group.goals { revisions[goal.magnet.name] = group.watches[i].revision }
  revisions
}

spec fn wanted_by(batches: [Batch], groups: [Group], snapshot: Snapshot) -> Int {
  batches.sum(batch => {
    if batch.group_index < groups.size {
      wanted_watts(groups[batch.group_index], snapshot)
    } else {
      0
    }
  })
}

// What a group will add for good. One that gives power back counts for nothing.
spec fn gained_watts(group: Group, snapshot: Snapshot) -> Int {
  max(final_watts(group) - present_watts(group, snapshot), 0)
}

spec fn gained_by(batches: [Batch], groups: [Group], snapshot: Snapshot) -> Int {
  batches.sum(batch => {
    if batch.group_index < groups.size {
      gained_watts(groups[batch.group_index], snapshot)
    } else {
      0
    }
  })
}

// Whether a ramp would have its magnet draw no more than the poll shows that it may already.
spec fn draws_no_more(move: Move, snapshot: Snapshot) -> Bool {
  worst_watts(move.magnet, snapshot, move.to.abs()) <= worst_watts(move.magnet, snapshot, none)
}

// Releases the next steps that there's power for, and returns a batch for each chosen group that
// has power. A batch is empty while its group's ramps are under way. A group that's stopped will be
// sent no more in this run, so it's passed over, with no room kept for its route.
pub fn Restore.advance(
  edit self,
  layout: Machine,
  snapshot: Snapshot,
  is_stopped: fn(Size) -> Bool,
  chosen: Selection = Selection {},
) -> List<Batch> {
  proved require @has_seen(snapshot)
  claim @has_seen(snapshot)
  claim every batch in result { @calls_for(batch, snapshot) }
  claim every batch in result {
    batch.group_index < @groups.size and chosen.has(@groups[batch.group_index].goals)
  }

  // A round never takes the machine over its limit, nor further over it than others have.
  claim @worst_total(layout, snapshot)
    <= max(layout.power_limit_watts, (old self).worst_total(layout, snapshot))

  // A ramp that adds power is sent only if the machine has room, even if it was sent before.
  claim @worst_total(layout, snapshot) <= layout.power_limit_watts or every batch in result {
    every move in batch.moves { draws_no_more(move, snapshot) }
  }

  // The groups that get a batch fit even if they all peak at once, and none starts over the limit.
  spec spare = layout.power_limit_watts - (old self).worst_total(layout, snapshot)
  claim wanted_by(result, old @groups, snapshot) <= max(spare, 0)
  claim every batch in result {
    batch.group_index < @groups.size
      and (spare >= 0 or (old @groups)[batch.group_index].stage is :moving(_))
  }

  // While a chosen group that has begun is left waiting, none starts that would end up drawing
  // more.
  claim every index, other in old @groups {
    if is_under_way(other)
        and chosen.has(other.goals)
        and not is_stopped(index)
        and every batch in result { batch.group_index != index } {
      every batch in result {
        was = (old @groups)[batch.group_index]
        was.stage is :moving(_) or final_watts(was) <= present_watts(was, snapshot)
      }
    }
  }

  // If such a group starts, each one that has begun and is left for later will still have its room.
  claim every other in old @groups {
    if is_under_way(other) and not chosen.has(other.goals) {
      wanted_watts(other, snapshot) + gained_by(result, old @groups, snapshot) <= spare
        or every batch in result {
          was = (old @groups)[batch.group_index]
          was.stage is :moving(_) or final_watts(was) <= present_watts(was, snapshot)
        }
    }
  }

  budget = @budget(layout, snapshot, chosen).without(is_stopped)
  granted = budget.admit()
  prove every index: Size {
    power.asks(granted, index) <= power.asks(budget.demands, index) <= 1
  }

  prove every index, other in @groups {
    if is_under_way(other) and chosen.has(other.goals) and not is_stopped(index) {
      any asked in budget.demands { asked.group_index == index and asked.has_begun }
    }
  }

  prove every index, other in @groups {
    if is_under_way(other)
        and chosen.has(other.goals)
        and not is_stopped(index)
        and every given in granted { given.group_index != index } {
      every demand in granted { demand.has_begun or demand.end <= demand.now }
    }
  }

  prove every other in @groups {
    if is_under_way(other) and not chosen.has(other.goals) {
      wanted_watts(other, snapshot) + power.gained_by(granted) <= spare
        or every demand in granted { demand.has_begun or demand.end <= demand.now }
    }
  }

  var batches = List<Batch>()
  for turn, demand in granted {
    invariant continues(old self, self) and @has_seen(snapshot)
    invariant batches.size == turn
      and every i, batch in batches { batch.group_index == granted[i].group_index }
    invariant every batch in batches {
      @calls_for(batch, snapshot) and power.asks(granted[..turn], batch.group_index) > 0
    }

    invariant every index, was in old @groups {
      power.asks(granted[..turn], index) > 0 or @groups[index] == was
    }

    invariant @worst_total(layout, snapshot) - (old self).worst_total(layout, snapshot)
      <= granted[..turn].sum(each => each.peak - each.now)

    invariant wanted_by(batches, old @groups, snapshot)
      == granted[..turn].sum(each => each.peak - each.now)

    invariant gained_by(batches, old @groups, snapshot) == power.gained_by(granted[..turn])
    invariant spare >= 0 or every batch in batches {
      every move in batch.moves { draws_no_more(move, snapshot) }
    }

    prove power.asks(granted, demand.group_index) <= 1
    prove power.asks(granted[..turn], demand.group_index) == 0
    edit admitted = @groups[demand.group_index]
    spec earlier = admitted
    admitted.advance(readings_for(admitted.goals, snapshot))
    proof step_fits_demand(earlier, admitted, demand, snapshot)
    proof due_ramps_are_counted(admitted, snapshot)

    revisions = revisions_of(admitted)
    batches.push(Batch { group_index: demand.group_index, moves: admitted.moves_due(), revisions })
  }

  prove every demand in granted {
    any batch in batches { batch.group_index == demand.group_index }
  }

  prove if every demand in granted { demand.has_begun or demand.end <= demand.now } {
    every batch in batches {
      was = (old @groups)[batch.group_index]
      was.stage is :moving(_) or final_watts(was) <= present_watts(was, snapshot)
    }
  }

  batches
}
