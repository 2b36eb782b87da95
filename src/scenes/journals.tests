// The journal's folder and its file.
import file_details
import io
import sim
import tasks
import server/scenarios { Peers, read_file, run_command, start_command, wait, write_file }
import ../lab { Lab, Supply }
import ../machine { Machine, Magnet }
import ../main { with_lab }
import ./helpers {
  expect_each_sequence_once, history, install, install_alike, kill_after, place, plain,
  read_machine, refused_with_403, run_restore, sweeping, verdict, write_machine, write_setup,
}

with scenarios
with Peers = Lab {}

fn move(from: Path, to: Path) {
  scenarios.main_host().run_function(() => {
    io.rename(from, to) catch _ { panic("there's nothing to move") }
  })
}

fn make_symlink(target: Path, at: Path) {
  scenarios.main_host().run_function(() => {
    file_details.make_symlink(target, at) catch _ { panic("the name is taken") }
  })
}

test "of two runs with one journal, one is turned away" {
  with_lab(() => {
    runs = simulate(only: [], () => tasks.map_index(2, _ => run_restore()))
    expect runs.map(run => run.exit_code).sorted() == [0, 3]
    expect runs.any(run => run.stderr.contains("another run is using the journal"))
    expect_each_sequence_once()
  })
}

test "a journal that's damaged, or is for another setup, is refused and kept" {
  with_lab(() => {
    kill_after(3s)
    calls = Peers.calls
    write_setup(`{"D": 31, "Q1": 40, "Q2": 50}`)
    expect run_restore().stderr.contains("the journal is for other magnets or another setup")

    write_file("journal/restore.json", "\{")
    run = run_restore()
    expect run.exit_code == 3 and run.stderr.contains("the journal is damaged")
    expect read_file("journal/restore.json") == "\{" and Peers.calls == calls
  })
}

test "a journal is refused if its own magnets have changed or been reordered, but not others" {
  with_lab(() => {
    (a, b, x) = (plain("A"), plain("B"), plain("X"))
    install([(a, 50), (b, 50), (x, 50)], `{"A": 40, "B": 40}`)
    expect run_restore().exit_code == 0

    refused: List<List<Magnet>> = [[Magnet { ..a, step_amps: 20 }, b, x], [b, a, x]]
    for magnets in refused {
      write_machine(Machine { ..read_machine(), magnets })
      run = run_restore()
      expect run.exit_code == 3
      expect run.stderr.contains("the journal is for other magnets or another setup")
    }

    write_machine(Machine { ..read_machine(), magnets: [Magnet { ..x, ohms: 2 }, a, b] })
    run = run_restore()
    expect run.exit_code == 0 and run.stdout.ends_with("\nRestored: 2 of 2\n")
    expect history("A") == [30, 40] and history("B") == [30, 40] and history("X").is_empty()
  })
}

test "a journal's folder may be a symbolic link, but its file may not" {
  with_lab(() => {
    install([(plain("A"), 50)], `{"A": 40}`)
    scenarios.main_host().edit_disk(disk => disk.folders["real"] = true)
    make_symlink("real", "journal")
    expect verdict(run_restore(), "A") == "restored"
    contents = read_file("real/restore.json") else panic("it was saved elsewhere")

    move("real/restore.json", "real/moved.json")
    make_symlink("moved.json", "real/restore.json")
    for options in ["", "--dry-run"] {
      run = run_restore(options)
      expect run.exit_code == 3 and run.stderr.contains("can't use the journal")
    }

    expect read_file("real/moved.json") == contents
    scenarios.main_host().run_function(() => {
      target = file_details.link_target("real/restore.json") catch _ { panic("the link is gone") }
      expect target == "moved.json".bytes
    })
  })
}

// ## Older journals

// A release that didn't keep a route's origin wrote this, and was killed in A's first step.
const older_journal = `{"id":"restore-1","groups":[{"goals":[{"magnet":{"name":"A",`
  + `"min_amps":0.000,"max_amps":100.000,"step_amps":25.000,"approach_amps":10.000,`
  + `"tolerance_amps":0.100,"ohms":1.000000,"ramp_watts":0,"always_sweep":false},"target":40.000}],`
  + `"watches":[{"revision":0,"trips":0,"setpoint":100.000,"pending":76.667}],`
  + `"stage":{"moving":{"route":{"courses":[{"start":100.000,"top":100.000,"bottom":30.000,`
  + `"target":40.000}],"pace":{"down":3,"approach":1}},"released":1,"accepted":[0],"confirmed":0}}}]}`

test "an older journal is carried on, though it doesn't say how far out its magnet began" {
  with_lab(() => {
    install([(plain("A"), 100)], `{"A": 40}`)
    write_file("journal/restore.json", older_journal)
    Peers.supplies["A"] = Supply {
      link: "A",
      from: each(100.0, 130.0),
      setpoint: 76.667,
      started: Clock.now(),
      revision: 1,
      changed_by: "restore-1",
    }

    wait(each(0s, 2s))
    expect run_restore().exit_code == 0 and history("A") == [53.334, 30, 40]
  })
}

test "an older journal is carried on with a name" {
  with_lab(() => {
    install([(plain("A"), 100)], `{"A": 40}`)
    write_file("journal/restore.json", older_journal)
    place("A", 76.667, 1, 0)
    Peers.supplies["A"].changed_by = "restore-1"
    expect run_restore("--only A").exit_code == 0 and history("A") == [53.334, 30, 40]
  })
}

test "an older journal's ramp keeps its power, though this run's call for it is refused" {
  with_lab(() => {
    install([(plain("A"), 100)], `{"A": 40}`)
    write_file("journal/restore.json", older_journal)
    Peers.forbidden = "A"
    expect verdict(run_restore(), "A") == refused_with_403
    expect read_file("journal/restore.json")?.contains(`"pending":76.667`) == true
  })
}

// ## A journal that's moved while it's in use

test "a run whose folder is moved aside doesn't overwrite the journal that takes its name" {
  with_lab(() => {
    install_alike([sweeping("A"), sweeping("B")], 500ms)
    write_file("a.json", `{"amps": {"A": 40}}`)
    write_file("b.json", `{"amps": {"B": 40}}`)
    first = start_command("machine.json a.json j")
    wait(1500ms)
    move("j", "j.old")
    kill_after(1500ms, "machine.json b.json j")
    expect history("B") == [75, 100] and first.wait_for_exit(1m) == 0

    expect run_command("machine.json b.json j").exit_code == 0
    again = run_command("machine.json a.json j.old")
    expect again.exit_code == 0 and verdict(again, "A") == "restored"
    for name in ["A", "B"] { expect history(name) == [75, 100, 75, 50, 25, 0, 20, 40] }
  })
}

test "at whichever file operation its folder is moved, a run keeps to the one that it has" {
  set_time_limit(120s)
  with_lab(() => {
    install_alike([plain("A"), plain("B")], 500ms)
    write_file("a.json", `{"amps": {"A": 40}}`)
    write_file("b.json", `{"amps": {"B": 40}}`)
    expect run_command("machine.json b.json other").exit_code == 0
    theirs = read_file("other/restore.json")
    write_file("j/note", "")

    operation = each(1..=100)
    (run, swap) = sim.pause_at_file_operation(
      operation,
      1m,
      () => run_command("machine.json a.json j"),
      _ => {
        move("j", "j.old")
        move("other", "j")
      },
    )
    if operation == 100 { expect swap is none }  // So no operation was left out.
    if swap is none { return }

    // If it had yet to open the folder, it finds the other's journal, and does nothing.
    expect read_file("j/restore.json") == theirs
    if run.stderr.contains("another setup") {
      expect run.exit_code == 3 and history("A").is_empty()
    } else {
      expect run.exit_code == 0
    }

    expect run_command("machine.json a.json j.old").exit_code == 0 and history("A") == [30, 40]
  })
}
