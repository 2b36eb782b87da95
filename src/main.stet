// magnet-restore MACHINE SETUP JOURNAL [--only NAME]...
// magnet-restore save MACHINE
//
// Returns accelerator magnets to a saved setup, or saves one. CONTROL_URL says where the control
// server is, and CONTROL_TOKEN is its token, if it wants one.
import cli
import client
import io
import json { Json }
import uuid
import ./control { Server }
import ./driver { Timing }
import ./journal
import ./machine { Machine }
import ./readings { Snapshot }
import ./report
import ./restore { Restore }
import ./save
import ./selection { Selection }
import ./setup { Goals, Setup }

// Every ramp goes through `send`, whose claims say what it may be.
claim never uses Server.start except [driver.send]

// Nothing is written by its path, which may have come to name another run's folder.
claim never uses files except [files.read, io.Folder.open_or_create, io.Folder.lock, io.Folder.save]

// Returns magnets to a saved setup, through the control server at CONTROL_URL.
data Options {
  machine: cli.File?,  // the magnets, their links and the power limit, as JSON
  setup: cli.File?,  // the saved currents, as JSON
  journal: cli.File?,  // a folder for this restore. Name it again to carry on after an interruption
  only: List<Text>,  // restore this magnet and any linked to it, and leave the rest for later
  dry_run: Bool,  // print the plan, and change nothing
  poll: Wait = 1s,  // the time between polls
  patience: Wait = 10m,  // stop once no step has begun or ended for this long
  command: Command?,
}

type Command =
  | save(machine: cli.File)  // print the magnets' present setup, as JSON

type Wait = Duration where it > 0s, "has to be more than 0"

Options is cli.Cli {
  machine as "MACHINE",
  setup as "SETUP",
  journal as "JOURNAL",
  only as "--only NAME",
  command as "COMMAND"
}

// The ways that a run can fail. Each one holds the message for the user.
type Failure = bad_input(LogLine) | stopped(LogLine)

fn read_json<T: Json + Owned>(file: cli.File, what: LogLine) -> T {
  json.decode_strict<T>(io.read(file.path())) catch e { fail Failure.bad_input("{what}: {e}") }
}

fn print(text: Str, what: LogLine) {
  io.write_stdout(text) catch e { fail Failure.stopped("{what} is incomplete: {e}") }
}

fn select(names: [Text], saved: Setup) -> Selection {
  claim succeeds == every name in names { saved.amps.has(name) }
  claim if succeeds {
    every name: Text { result.names.has(name) == names.has(name) }
  }

  unknown = names.filter(name => not saved.amps.has(name))
  if unknown.min() is some(name) {
    fail Failure.bad_input("--only names {name}, which isn't one of the setup's magnets")
  }

  Selection { names: Set.of(names) }
}

// Takes up the journal's restore, or begins one if there's none, as of a new poll.
fn take_up(
  folder: read io.Folder?,
  server: Server,
  layout: Machine,
  groups: [Goals],
) -> (Restore, Snapshot) {
  claim if succeeds { result.0.has_seen(result.1) }
  claim if succeeds { result.0.groups.map(group => group.goals) == groups }

  // Nothing that an earlier run knew of is forgotten, and nothing since then is missed.
  claim if succeeds {
    last journal.load returned loaded
      and if loaded is some(saved) { restore.heeds(saved, result.0, result.1) }
  }

  earlier = journal.load(folder, groups)
  snapshot = server.poll(layout.magnets)
  var job = earlier else Restore("restore-{uuid.v4(Random.bytes(16))}", groups, snapshot)
  job.resume(snapshot)
  (job, snapshot)
}

// Returns whether every magnet that it lists is restored or unchanged, or in a dry run, whether
// every one would be.
fn run(machine_file: cli.File, setup_file: cli.File, folder: Path, options: Options) -> Bool {
  claim if options.dry_run { Server.start never called and io.Folder.save never called }
  claim io.Folder.open_or_create.calls.size <= if options.dry_run { 0 } else { 1 }
  claim before report.results(job, _, _) {
    last Setup.groups returned groups and job.groups.map(group => group.goals) == groups
  }

  claim if succeeds and not options.dry_run {
    last report.results(job, chosen, _) returned _
      and result == every group in job.groups {
        if chosen.has(group.goals) { group.is_restored() or group.stage is :unchanged }
      }
  }

  // The ramps and the list go by the same groups, which are those of the command line's names.
  claim select.calls.size <= 1 and Setup.groups.calls.size <= 1
  claim before select(names, _) { names == options.only }
  claim before report.results(_, shown, _) { last select returned chosen and shown == chosen }
  claim before Server.start(_, ramp) {
    last Setup.groups returned groups
      and last select returned chosen
      and chosen.lists(groups, ramp.magnet)
  }

  // A run never succeeds without a magnet that was asked for.
  claim if succeeds and result and not options.dry_run {
    last report.results(job, _, _) returned _ and every name in options.only {
      any group in job.groups {
        (group.is_restored() or group.stage is :unchanged)
          and any goal in group.goals { goal.magnet.name == name }
      }
    }
  }

  layout = read_json<Machine>(machine_file, "the machine file")
  saved = read_json<Setup>(setup_file, "the setup")
  groups = saved.groups(layout) catch e { fail Failure.bad_input("{e}") }
  chosen = select(options.only, saved)
  server = control.from_env() catch e { fail Failure.bad_input("{e}") }

  if options.dry_run {
    found = journal.find(folder)
    (job, snapshot) = take_up(found, server, layout, groups)
    plan = report.plan(job, chosen, layout, snapshot)
    print(plan.text, "the list")
    return plan.restores_all
  }

  var record = journal.open(folder)
  (resumed, snapshot) = take_up(record.folder, server, layout, groups)
  var job = resumed, commentary = report.Commentary {}
  commentary.update(job, chosen, snapshot)

  timing = Timing { poll_every: options.poll, patience: options.patience }
  ending = driver.drive(
    edit job,
    edit record,
    server,
    layout,
    chosen,
    timing,
    snapshot,
    (now, polled) => commentary.update(now, chosen, polled),
    report.warn_of_failure,
  )
  print(report.results(job, chosen, ending), "the list")
  job.groups.all(group => group.is_done() or not chosen.has(group.goals))
}

// Prints the present setup, and returns whether it has every magnet.
fn run_save(machine_file: cli.File) -> Bool {
  claim Server.start never called and io.Folder.save never called and Server.poll.calls.size <= 1

  layout = read_json<Machine>(machine_file, "the machine file")
  sets = setup.linked_sets(layout) catch e { fail Failure.bad_input("{e}") }
  server = control.from_env() catch e { fail Failure.bad_input("{e}") }
  snapshot = server.poll(layout.magnets)

  report.warn_of_unsaved(sets, snapshot)
  saved = save.capture(layout, sets, snapshot) else return false
  print("{json.pretty(json.encode(saved))}\n", "the setup")
  saved.amps.size == layout.magnets.size
}

fn dispatch(options: Options) -> Bool {
  if options.command is some(:save(machine_file)) {
    if not options.only.is_empty() { fail Failure.bad_input("save doesn't take --only") }
    return run_save(machine_file)
  }

  operands = (options.machine, options.setup, options.journal)
  (some(machine_file), some(setup_file), some(folder)) = operands
    else fail Failure.bad_input("expected MACHINE SETUP JOURNAL, or save MACHINE (see --help)")
  run(machine_file, setup_file, folder.path(), options)
}

fn main() -> u8 {
  options = cli.read<Options>("magnet-restore") catch e { return cli.report(e) }

  // The driver reports an outage once, where the pool would log every call.
  with Http = client.new_pool(quiet: true) {
    is_all_done = dispatch(options) catch failure {
      return match failure {
        Failure(:bad_input(message)) => io.report(2, "magnet-restore: {message}")
        Failure(:stopped(message)) => io.report(3, "magnet-restore: {message}")
        journal.JournalError(e) => io.report(3, "magnet-restore: {e}")
        control.PollError(e) =>
          io.report(3, "magnet-restore: can't read the control server: {e.reason}")
      }
    }

    if is_all_done { 0 } else { 1 }
  }
}
