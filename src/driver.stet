// Runs a restore against the control server: poll, decide, save, send, and again.
import tasks
import ./calls { Calls }
import ./control { Answer, Ramp, Server }
import ./group { Group }
import ./journal { Journal }
import ./machine { Machine }
import ./power { Shortage }
import ./readings { Snapshot }
import ./restore { Batch, Restore }
import ./selection { Selection }

// Readings older than this say too little about the power in use to send a ramp on.
const max_reading_age = 5s
const max_calls_at_once = 8

pub data Timing { poll_every: Duration, patience: Duration }

// How a run ended. `shortages` has each group that was waiting for power.
pub data Ending { snapshot: Snapshot, calls: Calls, shortages: Map<Int, Shortage> }

// Whether a ramp is the batch's next after `sent` of them. It has to name every magnet of the
// group, at the revision that the poll showed plus our own ramps since, so that any other change
// stops it.
spec fn is_ramp_for(ramp: Ramp, sent: Int, job: Restore, batch: Batch, snapshot: Snapshot) -> Bool {
  move = batch.moves.get(sent) else return false
  group = job.groups.get(batch.group_index) else return false
  ramp.magnet == move.magnet.name
    and ramp.to == move.to
    and ramp.by == job.id
    and every goal in group.goals {
      name = goal.magnet.name
      ours = batch.moves[..sent].count(earlier => earlier.magnet.name == name)
      snapshot.by_name.get(name) is some(reading)
        and ramp.if_revisions.get(name) is some(revision)
        and revision == reading.revision + ours
    }
}

// Sends a group's ramps in order. Each depends on the one before, so any doubt ends the batch.
// So does the poll growing too old. Returns the answer to each ramp that was sent.
fn send(server: Server, job: Restore, batch: Batch, snapshot: Snapshot) -> List<Answer> {
  proved require job.calls_for(batch, snapshot)
  claim before Server.start(_, ramp) {
    is_ramp_for(ramp, Server.start.calls.size, job, batch, snapshot)
  }

  claim before Server.start(_, _) {
    every Server.start returned answer { answer is :started }
  }

  claim result.size == Server.start.calls.size <= batch.moves.size
  claim before Server.start(_, _) { last Snapshot.age returned age and age <= 5s }

  var revisions = batch.revisions, answers = List<Answer>()
  for sent, move in batch.moves {
    invariant every goal in job.groups[batch.group_index].goals {
      ours = batch.moves[..sent].count(earlier => earlier.magnet.name == goal.magnet.name)
      batch.revisions.get(goal.magnet.name) is some(polled)
        and revisions.get(goal.magnet.name) is some(revision)
        and revision == polled + ours
    }

    if snapshot.age() > max_reading_age { break }

    name = move.magnet.name
    ramp = Ramp { magnet: name, to: move.to, by: job.id, if_revisions: copy revisions }
    answer = server.start(ramp)
    answers.push(answer)
    if answer is not :started { break }
    revisions.increment(name)
  }

  answers
}

// Sends a round's batches, several at once, and records how their calls went. Returns the groups
// that were refused a ramp.
fn send_all(
  server: Server,
  job: Restore,
  batches: [Batch],
  snapshot: Snapshot,
  edit calls: Calls,
  on_failure: fn(Group, u16?),
) -> Set<Size> {
  proved require every batch in batches { job.calls_for(batch, snapshot) }

  turns = batches.sorted_by(batch => calls.place(batch.group_index))
  answers = tasks.map(turns, max_calls_at_once, batch => send(server, job, batch, snapshot))
  var refused = Set<Size>()
  for i, batch in turns {
    index = batch.group_index
    match answers[i].last() {
      some(:unsettled(status)) => if not calls.has_failed(index) {
        on_failure(job.groups[index], status)
      }
      some(:refused(_)) => refused.add(index)
      some(:started) | none => {}
    }

    calls.record(batch, answers[i], snapshot)
  }

  refused
}

// Gives up the power that's kept for these groups' ramps that can't arrive, and saves that.
fn withdraw(edit job: Restore, edit record: Journal, calls: Calls, is_stopped: fn(Size) -> Bool) {
  job.withdraw(is_stopped, (name, revision) => calls.could_arrive(name, revision))
  _ = record.keep(job)
}

// A ramp that's under way, even someone else's, may yet make room for a group that's waiting.
fn may_get_power(job: Restore, chosen: Selection, calls: Calls, snapshot: Snapshot) -> Bool {
  snapshot.by_name.any((_, reading) => reading.state is :ramping)
    and job.demands(snapshot, chosen).any(demand => not calls.is_stopped(demand.group_index))
}

fn end_run(
  edit job: Restore,
  edit record: Journal,
  layout: Machine,
  chosen: Selection,
  take calls: Calls,
  take snapshot: Snapshot,
) -> Ending {
  budget = job.budget(layout, snapshot, chosen).without(index => calls.is_stopped(index))

  // A ramp that has had no call yet can't arrive either, and the next run should know that.
  withdraw(edit job, edit record, calls, _ => true)
  Ending { snapshot, calls, shortages: budget.shortages() }
}

// Waits, and then polls until the server answers. Fails if it hasn't by the deadline.
fn next_poll(server: Server, layout: Machine, timing: Timing, deadline: MonotonicTime) -> Snapshot {
  claim if succeeds {
    every Server.poll returned polled { identical(polled, result) }
  }

  var has_warned = false
  loop {
    _ = tasks.sleep(timing.poll_every)
    return server.poll(layout.magnets) catch e {
      if Clock.monotonic() >= deadline or tasks.is_canceled() { fail e }
      if not has_warned {
        Log.line("can't read the control server, and will keep trying: {e.reason}")
      }

      has_warned = true
      continue
    }
  }
}

// Moves the chosen groups, and watches them all, until nothing more can be done, or nothing has
// changed for `timing.patience`. `first` is the poll that the restore has just resumed from.
// `on_failure` gets each group's first call that failed and may be tried again, with its status if
// it was answered.
pub fn drive(
  edit job: Restore,
  edit record: Journal,
  server: Server,
  layout: Machine,
  chosen: Selection,
  timing: Timing,
  take first: Snapshot,
  on_progress: fn(Restore, Snapshot),
  on_failure: fn(Group, u16?),
) -> Ending {
  proved require job.has_seen(first)
  claim restore.continues(old job, job)
  claim if succeeds { job.has_seen(result.snapshot) }

  // A group ends up unchanged only if all of the run's polls found it so.
  claim if succeeds {
    job.overlooks_nothing_in(old first)
      and every Server.poll returned polled { job.overlooks_nothing_in(polled) }
  }

  // No ramp goes to a magnet that's left for later.
  claim before Server.start(_, ramp) {
    chosen.lists((old job).groups.map(group => group.goals), ramp.magnet)
  }

  // No ramp is sent until the round that decided on it has been kept.
  claim before Server.start(_, _) {
    Restore.advance called and after Restore.advance(_) returned _ { Journal.keep returned _ }
  }

  claim before send(job: sending) { last Journal.keep(job: kept) returned _ and kept == sending }

  // The same goes for the list.
  claim if succeeds { last Journal.keep(job: kept) returned _ and kept == job }

  var snapshot = first, calls = Calls(job.groups)
  var deadline = Clock.monotonic() + timing.patience
  loop {
    // Every round decides on a poll that all the groups have taken in.
    invariant job.has_seen(snapshot)
    invariant job.overlooks_nothing_in(old first)
    invariant every Server.poll returned polled { job.overlooks_nothing_in(polled) }

    spec earlier = job
    now = Clock.monotonic()
    batches = job.advance(layout, snapshot, index => calls.is_stopped(index), chosen)

    // This comes before the ramps and the list, so that a later run knows all that either rested
    // on.
    has_progressed = record.keep(job)
    if has_progressed {
      deadline = now + timing.patience
      on_progress(job, snapshot)
    }

    is_over = batches.is_empty() and not may_get_power(job, chosen, calls, snapshot)
    if is_over or now >= deadline {
      return end_run(edit job, edit record, layout, chosen, calls, snapshot)
    }

    // A refusal is saved at once, since the next poll may be a long time coming.
    refused = send_all(server, job, batches, snapshot, edit calls, on_failure)
    if not refused.is_empty() {
      withdraw(edit job, edit record, calls, index => refused.has(index))
    }

    snapshot = next_poll(server, layout, timing, deadline)
    job.observe(snapshot)
    prove job.overlooks_nothing_in(snapshot)
    proof restore.nothing_is_overlooked_later(earlier, job)
  }
}
