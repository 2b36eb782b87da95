// Which groups a run would finish, if the supplies did just as asked and nothing else changed.
//
// The power queue takes it that a group which may move can go on to its end. That's so within the
// limit, where its peak is kept for it. Over the limit, it can only coast down.
import ./group { Group }
import ./machine { Machine }
import ./power { Budget, Demand, Shortage }
import ./readings { Reading, Snapshot }
import ./restore { Restore, with_tolerance }
import ./selection { Selection }

// The groups that would finish, in the order of their turns, and why each of the others wouldn't.
pub data Forecast { now: Budget, turns: List<Size>, shortages: Map<Int, Shortage> }

// Returns the restore and the poll that there will be once the ramps under way have ended.
fn at_rest(take job: Restore, take snapshot: Snapshot) -> (Restore, Snapshot) {
  for _, edit reading in snapshot.by_name {
    if reading.state is :ramping {
      reading = Reading { ..reading, amps: reading.setpoint, state: :idle }
    }
  }

  job.observe(snapshot)
  (job, snapshot)
}

fn finished(demand: Demand) -> Demand {
  Demand { ..demand, now: demand.end, peak: demand.end, pending_watts: 0 }
}

// Returns what a group that's at rest will ask for, once it has gone as far as it can with no room.
fn after_coasting(demand: Demand, group: Group) -> Demand {
  :moving(run) = group.stage else return demand
  if not demand.can_coast() { return demand }

  for step in run.confirmed + 1..run.route.pace.last_step() {
    var now = 0, peak = 0
    for i, goal in group.goals {
      ahead = run.route.courses[i].largest_from(run.route.pace, step)
      now += power.draw(
        goal.magnet,
        with_tolerance(goal.magnet, run.amps(i, step)),
        is_ramping: false,
      )
      peak += power.draw(goal.magnet, with_tolerance(goal.magnet, ahead), is_ramping: true)
    }

    if peak > now { return Demand { ..demand, now, peak } }
  }

  finished(demand)
}

fn groups_of(demands: [Demand]) -> Set<Size> { Set.of(demands.map(demand => demand.group_index)) }

// Returns the groups that would finish once all that can have coasted. Room comes bit by bit as
// they do, so with some speeds of the supplies, one that has begun gets power out of its turn. Any
// that this could strand is left out.
fn sure_to_finish(now: Budget, rested: Budget, coasted: Budget) -> Set<Size> {
  queued = coasted.queue()
  present = now.by_group()
  most_room = rested.spare + rested.drawn()

  // These have their turns still to come, and the next is last.
  var rivals = queued.filter(demand => demand.has_begun and demand.gain() > 0).reversed()
  var sure = Set<Size>(), room = coasted.spare
  for demand in queued {
    if rivals.last() == demand { _ = rivals.pop() }

    // A rival has to fit beside it, and if it stays where it is, to ask for less than it does.
    stays = present.get(demand.group_index) == demand
    taken = rivals.sum(rival => {
      can_overtake =
        rival.peak + demand.now <= most_room and (not stays or rival.extra() < demand.extra())
      if can_overtake { rival.gain() } else { 0 }
    })

    if demand.has_begun and not demand.fits(room - taken) { continue }
    room += demand.now - demand.end
    sure.add(demand.group_index)
  }

  sure
}

pub fn make(job: Restore, chosen: Selection, layout: Machine, snapshot: Snapshot) -> Forecast {
  now = job.budget(layout, snapshot, chosen)
  (rested_job, rested_poll) = at_rest(job, snapshot)
  rested = rested_job.budget(layout, rested_poll, chosen)
  resting = rested.by_group()

  is_over_limit = now.spare < 0
  ahead = now.changed_by(demand => {
    if not is_over_limit or not demand.has_begun { return demand }
    settled = resting.get(demand.group_index) else return finished(demand)
    after_coasting(settled, rested_job.groups[demand.group_index])
  })

  finishing = if is_over_limit {
    sure_to_finish(now, rested, ahead)
  } else {
    groups_of(now.queue())
  }

  // A group starts only from rest, and may by then be one that would gain a paused group's room.
  starting = ahead.changed_by(demand => {
    if demand.has_begun {
      demand
    } else {
      resting.get(demand.group_index) else panic("it still has work")
    }
  })

  can_start = groups_of(starting.queue())

  (reasons, later_reasons) = (now.shortages(), starting.shortages())
  var shortages = Map<Int, Shortage>()
  for i, demand in ahead.demands {
    if not finishing.has(demand.group_index) {
      shortages[demand.group_index] = reasons.get(demand.group_index) else :not_enough
    } else if starting.demands[i] != demand and not can_start.has(demand.group_index) {
      shortages[demand.group_index] = later_reasons.get(demand.group_index) else :not_enough
    }
  }

  turns = power.by_rank(now.demands).map(demand => demand.group_index)
  Forecast { now, turns: turns.filter(index => not shortages.has(index)), shortages }
}
