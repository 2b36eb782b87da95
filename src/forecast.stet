// Which groups a run would finish, if the supplies did just as asked and nothing else changed.
//
// The power queue takes it that a group which may move can go on to its end. That's so within the
// limit, where its peak is kept for it. Over the limit, it can only coast down.
import ./group { Group }
import ./machine { Machine }
import ./power { Budget, Demand, Shortage }
import ./readings { Reading, Snapshot }
import ./restore { Restore, with_tolerance }
import ./selection { Selection }

pub type Fate = moves_at_once | waits_for_power | lacks_power(Shortage)

// What would become of a group that has work left.
pub data Prospect { demand: Demand, fate: Fate }

pub data Forecast {
  spare: Int,
  finishing: List<Prospect>,   // in the order of their turns
  unfinished: List<Prospect>,  // in the list's order
}

// How things will stand once the ramps under way have ended.
data AtRest { job: Restore, budget: Budget }

fn AtRest.new(
  take job: Restore,
  layout: Machine,
  take snapshot: Snapshot,
  chosen: Selection,
) -> AtRest {
  for _, edit reading in snapshot.by_name {
    if reading.state is :ramping {
      reading = Reading { ..reading, amps: reading.setpoint, state: :idle }
    }
  }

  job.observe(snapshot)
  budget = job.budget(layout, snapshot, chosen)
  AtRest { job, budget }
}

fn finished(demand: Demand) -> Demand {
  Demand { ..demand, now: demand.end, peak: demand.end, pending_watts: 0 }
}

// Returns what a group that's at rest will ask for, once it has gone as far as it can with no room.
fn after_coasting(demand: Demand, group: Group) -> Demand {
  :moving(run) = group.stage else return demand
  if not demand.can_coast() { return demand }

  for step in run.confirmed + 1..run.route.pace.last_step() {
    var now = 0, peak = 0
    for i, goal in group.goals {
      ahead = run.route.courses[i].largest_from(run.route.pace, step)
      now += power.draw(
        goal.magnet,
        with_tolerance(goal.magnet, run.amps(i, step)),
        is_ramping: false,
      )
      peak += power.draw(goal.magnet, with_tolerance(goal.magnet, ahead), is_ramping: true)
    }

    if peak > now { return Demand { ..demand, now, peak } }
  }

  finished(demand)
}

// Returns what the budget will be once each group that has begun has coasted as far as it can.
fn coast(budget: Budget, at_rest: AtRest) -> Budget {
  demands_at_rest = at_rest.budget.by_group()
  budget.changed_by(demand => {
    if not demand.has_begun { return demand }
    settled = demands_at_rest.get(demand.group_index) else return finished(demand)
    after_coasting(settled, at_rest.job.groups[demand.group_index])
  })
}

// Returns the groups that would finish once all that can have coasted. Room comes bit by bit as
// they do, so with some speeds of the supplies, one that has begun gets power out of its turn. Any
// that this could strand is left out.
fn sure_to_finish(budget: Budget, at_rest: AtRest, coasted: Budget) -> Set<Size> {
  queued = coasted.queue()
  present = budget.by_group()
  most_room = at_rest.budget.spare + at_rest.budget.drawn()

  // These have their turns still to come, and the next is last.
  var rivals = queued.filter(demand => demand.has_begun and demand.gain() > 0).reversed()
  var sure = Set<Size>(), room = coasted.spare
  for demand in queued {
    if rivals.last() == demand { _ = rivals.pop() }

    // A rival has to fit beside it, and if it stays where it is, to ask for less than it does.
    stays = present.get(demand.group_index) == demand
    taken = rivals.sum(rival => {
      can_overtake =
        rival.peak + demand.now <= most_room and (not stays or rival.extra() < demand.extra())
      if can_overtake { rival.gain() } else { 0 }
    })

    if demand.has_begun and not demand.fits(room - taken) { continue }
    room += demand.now - demand.end
    sure.add(demand.group_index)
  }

  sure
}

fn groups_of(demands: [Demand]) -> Set<Size> { Set.of(demands.map(demand => demand.group_index)) }

// A group starts only from rest, and may by then be one that would gain a paused group's room.
// Returns the reason for each one whose demand will have changed, and won't be met.
fn unable_to_start(budget: Budget, at_rest: AtRest) -> Map<Size, Shortage> {
  demands_at_rest = at_rest.budget.by_group()
  later = budget.changed_by(demand => {
    if demand.has_begun { return demand }
    demands_at_rest.get(demand.group_index) else panic("it still has work")
  })

  (queued, reasons) = (groups_of(later.queue()), later.shortages())
  var unable = Map<Size, Shortage>()
  for i, demand in later.demands {
    if demand == budget.demands[i] or queued.has(demand.group_index) { continue }
    unable[demand.group_index] = reasons.get(demand.group_index) else :not_enough
  }

  unable
}

// A group finishes if it's one of those that get power, unless it's unable to start.
fn Forecast.new(budget: Budget, powered: Set<Size>, unable: Map<Size, Shortage>) -> Forecast {
  (admitted, reasons) = (groups_of(budget.admit()), budget.shortages())
  var met = List<Demand>(), unfinished = List<Prospect>()
  for demand in budget.demands {
    index = demand.group_index
    if not powered.has(index) {
      unfinished.push(Prospect { demand, fate: :lacks_power(reasons.get(index) else :not_enough) })
    } else if unable.get(index) is some(shortage) {
      unfinished.push(Prospect { demand, fate: :lacks_power(shortage) })
    } else {
      met.push(demand)
    }
  }

  finishing = power.by_rank(met).map(demand => Prospect {
    demand,
    fate: if admitted.has(demand.group_index) { :moves_at_once } else { :waits_for_power },
  })

  Forecast { spare: budget.spare, finishing, unfinished }
}

pub fn make(job: Restore, chosen: Selection, layout: Machine, snapshot: Snapshot) -> Forecast {
  budget = job.budget(layout, snapshot, chosen)
  at_rest = AtRest(job, layout, snapshot, chosen)
  if budget.spare >= 0 {
    return Forecast(budget, groups_of(budget.queue()), unable_to_start(budget, at_rest))
  }

  coasted = coast(budget, at_rest)
  Forecast(budget, sure_to_finish(budget, at_rest, coasted), unable_to_start(coasted, at_rest))
}
