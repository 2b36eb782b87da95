// Lemmas for the claims about power in restore.stet.
part of restore

// A group that takes its next step adds no more to the machine's worst case than it asked for.
proof fn step_fits_demand(was: Group, now: Group, demand: Demand, snapshot: Snapshot) {
  require is_demand_of(demand, was, snapshot)
  require now.adds_next_step(was, readings_for(was.goals, snapshot))
  claim pending_watts(now, snapshot) - pending_watts(was, snapshot) <= demand.peak - demand.now

  work = was.work_left(readings_for(was.goals, snapshot)) else return
  prove every i in 0..was.goals.size {
    late_watts(now, i, snapshot) - late_watts(was, i, snapshot)
      <= extra_watts(was, work, i, snapshot)
  } by {
    (magnet, pending) = (was.goals[i].magnet, was.watches[i].pending)
    path = work.route.courses[i]
    peak: Amps = max(path.largest_from(work.route.pace, work.confirmed), pending else 0)
    route.no_later_step_is_larger(path, work.route.pace, work.confirmed, work.confirmed + 1)
    larger_ramp_draws_more(magnet, snapshot, now.watches[i].pending, peak)
  }
}

// If no power is kept for a group, none of the ramps that it has due needs any.
proof fn due_ramps_are_counted(group: Group, snapshot: Snapshot) {
  require group.are_due_ramps_pending()
  claim pending_watts(group, snapshot) > 0 or every move: Move {
    if group.is_due(move) { draws_no_more(move, snapshot) }
  }

  :moving(run) = group.stage else return

  // No magnet's share is negative, so they add up to nothing only if each is nothing.
  prove every i in 0..group.goals.size { late_watts(group, i, snapshot) >= 0 } by {
    if group.watches[i].pending is some(size) {
      larger_ramp_draws_more(group.goals[i].magnet, snapshot, none, size)
    }
  }

  if pending_watts(group, snapshot) > 0 { return }
  prove every i in 0..group.goals.size { late_watts(group, i, snapshot) == 0 }
  prove every i, goal in group.goals {
    run.accepted[i] == run.released
      or draws_no_more(Move { magnet: goal.magnet, to: run.amps(i, run.released) }, snapshot)
  } by {
    if run.accepted[i] < run.released and group.watches[i].pending is some(size) {
      larger_ramp_draws_more(goal.magnet, snapshot, run.amps(i, run.released).abs(), size)
    }
  }
}

proof fn larger_ramp_draws_more(magnet: Magnet, snapshot: Snapshot, less: Amps?, more: Amps) {
  require if less is some(size) { size <= more }
  claim worst_watts(magnet, snapshot, less) <= worst_watts(magnet, snapshot, more)

  reading = snapshot.by_name.get(magnet.name) else return
  power.more_current_draws_more(
    magnet,
    worst_milliamps(magnet, reading, less),
    worst_milliamps(magnet, reading, more),
  )
}
