// These tests run the real main against the fake control server in lab.tests, which checks the
// range, the links, the operators' magnets and the power at every ramp.
import json
import tasks
import server/scenarios {
  checkpoint, CommandResult, Peers, peer_address, read_file, run_command, set_peer, start_command,
  wait, write_file,
}
import ./lab { Lab, Supply }
import ./machine { Magnet }
import ./samples

with scenarios
with Peers = Lab {}

// The dipole D always sweeps, Q1 and Q2 are linked, and X isn't in the setup.
fn write_machine(power_limit_watts: machine.Watts) {
  dipole = Magnet { ..samples.magnet("D"), always_sweep: true }
  magnets = [dipole, samples.magnet("Q1"), samples.magnet("Q2"), samples.magnet("X")]
  write_file("machine.json", json.encode(Machine {
    power_limit_watts,
    magnets,
    links: [["Q1", "Q2"]],
  }))

  Peers.power_limit = F64(power_limit_watts)
}

fn with_lab(story: fn()) {
  for (name, link, amps) in [
    ("D", "D", 50.0),
    ("Q1", "Q", 75.0),
    ("Q2", "Q", 10.0),
    ("X", "X", 20.0),
  ] {
    Peers.supplies[name] = Supply { link, from: amps, setpoint: amps }
  }

  settings: [Str] = ["CONTROL_URL={peer_address("control")}"]
  scenarios.run(main, autostart: false, settings: settings, () => {
    write_machine(40_000)
    write_file("setup.json", `{"amps": {"D": 30, "Q1": 40, "Q2": 50}}`)
    story()
  })
}

fn run_restore(options: Str = "") -> CommandResult {
  run_command("machine.json setup.json journal {options}")
}

fn history(name: Str) -> List<F64> {
  (Peers.supplies.get(name) else panic("no such magnet")).history
}

// Returns what the list says of a magnet.
fn verdict(run: CommandResult, name: Str) -> Text {
  row = run.stdout.lines().first_where(line => line.starts_with("{name} ")) else return "not listed"
  row.words().list()[3..].join(" ")
}

// Each magnet went through its whole sequence, and through no step twice.
fn expect_each_sequence_once() {
  expect history("D") == [75, 100, 75, 50, 25, 0, 15, 30]
  expect history("Q1") == [55, 35, 37.5, 40] and history("Q2") == [10, 10, 30, 50]
  expect history("X").is_empty()
}

test "it restores a setup and lists the magnets" {
  with_lab(() => {
    run = run_restore()
    expect run.exit_code == 0
    expect run.stdout == """
      MAGNET   SAVED     NOW  RESULT
      Q1      40.000  40.000  restored
      Q2      50.000  50.000  restored
      D       30.000  30.000  restored
      Restored: 3 of 3

      """
    expect_each_sequence_once()
  })
}

test "a sweep waits for the power that it needs" {
  with_lab(() => {
    write_machine(14_600)  // D's top fits only once Q1 has come down.
    expect run_restore().exit_code == 0 and Peers.most_power == 14_500
    expect_each_sequence_once()
  })
}

test "a group that can't fit isn't started" {
  with_lab(() => {
    write_machine(12_000)
    run = run_restore()
    expect run.exit_code == 1 and verdict(run, "Q1") == "restored"
    expect verdict(run, "D") == "unfinished: not enough power" and history("D").is_empty()
  })
}

test "a magnet doesn't dip if it would have no power to come back up" {
  with_lab(() => {
    write_file("setup.json", `{"amps": {"X": 20}}`)
    write_machine(8_625)  // This is just what the magnets draw, with nothing for their tolerances.
    expect verdict(run_restore(), "X") == "unfinished: not enough power" and history("X").is_empty()
  })
}

test "a touch between any two calls stops that group, and no other" {
  with_lab(() => {
    Peers.events[each(2..=28)] = :touch("Q2")
    run = run_restore()
    expect run.exit_code == 1 and verdict(run, "D") == "restored"
    expect verdict(run, "Q1") == "left alone: someone else changed Q2"
    expect run.stdout.ends_with("Restored: 1 of 3\n")
  })
}

test "a ramp that the server refuses stops only its group" {
  with_lab(() => {
    Peers.forbidden = "Q2"
    run = run_restore()
    expect verdict(run, "Q1") == "unfinished: the server refused a ramp with 403"
    expect verdict(run, "D") == "restored" and history("Q1") == [55]
  })
}

test "a slow server gets no ramp on readings that are over five seconds old" {
  with_lab(() => {
    // Q2's turn comes two replies after the poll. If that's too late, it waits for the next poll.
    (delay, oldest) = each((2_400, 4_800ms), (2_600, 2_600ms), (4_900, 4_900ms))
    Peers.reply_delay_ms = delay
    expect run_restore().exit_code == 0
    expect oldest <= Peers.oldest_poll_used < oldest + 100ms
    expect_each_sequence_once()
  })
}

test "a server that can't be read gets no list" {
  with_lab(() => {
    set_peer("control", each(:down, :status(401), :stall))
    run = run_restore()
    expect run.exit_code == 3 and run.stdout == ""
    expect run.stderr.starts_with("magnet-restore: can't read the control server: ")
  })
}

test "a mistake in a file is named" {
  with_lab(() => {
    write_file("setup.json", `{"amps": {"Z": 40}}`)
    expect run_restore() == CommandResult {
      exit_code: 2,
      stderr: "magnet-restore: \"Z\" isn't one of the machine file's magnets\n",
    }

    write_file("machine.json", `{"power_limit_watts": 1, "magnets": [], "link": []}`)
    run = run_restore()
    expect run.exit_code == 2 and run.stderr.contains("link") and Peers.calls == 0
  })
}

// ## Interruptions

fn kill_after(time: Duration) {
  process = start_command("machine.json setup.json journal")
  wait(time)
  process.signal(:kill)
  expect process.wait_for_exit(1s) is not none
}

test "a run that's killed is carried on, with no step repeated" {
  with_lab(() => {
    kill_after(700ms * each(0..23))
    expect run_restore().exit_code == 0
    expect_each_sequence_once()
  })
}

test "whatever fails, each magnet goes through its sequence once" {
  set_time_limit(120s)
  with_lab(() => {
    write_machine(14_600)
    _ = simulate(() => run_restore())
    expect run_restore().exit_code == 0
    expect_each_sequence_once()
  })
}

test "a server that loses and delays calls gets each step once" {
  with_lab(() => {
    write_machine(14_600)
    set_peer("control", :flaky(each(10, 30, 50)))
    for _ in 0..3 { _ = run_restore() }

    set_peer("control", :ok)
    expect run_restore().exit_code == 0
    expect_each_sequence_once()
  })
}

test "after a trip between any two calls, the next run sweeps that group alone" {
  with_lab(() => {
    Peers.events[each(1..=28)] = :trip("Q2")
    run = run_restore()
    expect verdict(run, "Q1") == "needs a sweep: Q2 tripped" and verdict(run, "D") == "restored"
    expect verdict(run_restore(), "Q1") == "needs a sweep: Q2 tripped" and history("Q1").is_empty()

    Peers.clear_faults()
    expect run_restore().exit_code == 0
    expect history("Q1").last_items(7) == [100, 75, 50, 25, 0, 20, 40]
    expect history("Q2").last_items(7) == [100, 75, 50, 25, 0, 25, 50]
    expect history("D").size == 8
  })
}

test "a magnet that's touched between runs is left alone with its group" {
  with_lab(() => {
    kill_after(each(1s, 5s, 12s))
    before = history("Q2")
    Peers.happen(:touch("Q1"), Clock.now())
    run = run_restore()
    expect verdict(run, "Q2") == "left alone: someone else changed Q1" and history("Q2") == before
    expect verdict(run, "D") == "restored"
  })
}

test "a finished restore is checked again, and sweeps a magnet that has drifted" {
  with_lab(() => {
    first = run_restore()
    expect run_restore().stdout == first.stdout
    expect_each_sequence_once()

    Peers.happen(:drift("Q1"), Clock.now())
    expect run_restore().exit_code == 0
    expect history("Q1")[4..].last_items(7) == [100, 75, 50, 25, 0, 20, 40]
  })
}

test "an outage is waited out, but not for ever" {
  with_lab(() => {
    process = start_command("machine.json setup.json journal --patience 1m")
    wait(3s)
    set_peer("control", :down)
    wait(30s)
    set_peer("control", :ok)
    wait(3s)
    set_peer("control", :down)
    wait(50s)
    expect process.exit_code() is none
    expect process.wait_for_exit(20s) == 3 and process.stdout() == ""

    set_peer("control", :ok)
    expect run_restore().exit_code == 0
    expect_each_sequence_once()
  })
}

test "a ramp that never ends is given up on" {
  with_lab(() => {
    process = start_command("machine.json setup.json journal --patience 1m")
    wait(500ms)
    Peers.happen(:stick("D"), Clock.now())
    expect process.wait_for_exit(2m) == 1
    run = CommandResult { stdout: process.stdout() }
    expect verdict(run, "D") == "unfinished: gave up waiting" and verdict(run, "Q1") == "restored"
  })
}

test "of two runs with one journal, one is turned away" {
  with_lab(() => {
    runs = simulate(only: [], () => tasks.map_index(2, _ => run_restore()))
    expect runs.map(run => run.exit_code).sorted() == [0, 3]
    expect runs.any(run => run.stderr.contains("another run is using the journal"))
    expect_each_sequence_once()
  })
}

test "a journal that's damaged, or is for another setup, is refused and kept" {
  with_lab(() => {
    kill_after(3s)
    calls = Peers.calls
    write_file("setup.json", `{"amps": {"D": 31, "Q1": 40, "Q2": 50}}`)
    expect run_restore().stderr.contains("the journal is for other magnets or another setup")

    write_file("journal/restore.json", "\{")
    run = run_restore()
    expect run.exit_code == 3 and run.stderr.contains("the journal is damaged")
    expect read_file("journal/restore.json") == "\{" and Peers.calls == calls
  })
}

test "it says what each group is doing, and why a sweep is repeated" {
  with_lab(() => {
    Peers.events[5] = :trip("Q2")
    expect run_restore().stderr.lines() == [
      "Q1, Q2: going below the saved current",
      "D: sweeping up",
      "Q1, Q2: needs a sweep: Q2 tripped",
      "D: sweeping down",
      "D: rising to the saved current",
      "D: restored",
    ]

    Peers.clear_faults()
    expect run_restore().stderr
      .starts_with("Q1, Q2: will start again with a sweep, since Q2 tripped\n")
  })
}

// ## Dry runs

test "a dry run prints the plan, and changes nothing" {
  with_lab(() => {
    write_machine(14_600)
    run = run_restore("--dry-run")
    expect run.exit_code == 0 and Peers.calls == 1 and read_file("journal/restore.json") is none
    expect run.stdout == """
      MAGNET     NOW                     ROUTE  STEPS  GROUP PEAK  PLAN
      Q1      75.000           35.000 > 40.000      4      8152 W  moves at once
      Q2      10.000           10.000 > 50.000      4      8152 W  moves at once
      D       50.000  100.000 > 0.000 > 30.000      8     10021 W  waits for power
      Drawn now: 8660 of 14600 W

      """

    write_machine(12_000)
    tight = run_restore("--dry-run")
    expect tight.exit_code == 1 and verdict(tight, "D").ends_with("W not enough power")
  })
}

test "a dry run says which sweeps would be repeated" {
  with_lab(() => {
    Peers.events[5] = :trip("Q2")
    _ = run_restore()
    Peers.clear_faults()
    saved = read_file("journal/restore.json")
    run = run_restore("--dry-run")
    expect verdict(run, "Q1").ends_with("moves at once, and sweeps since Q2 tripped")
    expect run.stdout.lines()[3].ends_with(" restored")
      and read_file("journal/restore.json") == saved
  })
}

// ## Mixtures

type Present = Int where 0 <= it <= 100
type Target = Int where 5 <= it <= 100
type Headroom = Int where 0 <= it <= 25_000

test "any setup under any limit goes as its dry run says, and comes from below" (
  currents: [(Present, Target); 4],
  headroom: Headroom,
) {
  set_time_limit(120s)
  names = ["D", "Q1", "Q2", "X"]
  with_lab(() => {
    var saved = List<Text>()
    for i, (present, target) in currents {
      edit supply = Peers.supplies.get(names[i]) else panic("no such magnet")
      supply.setpoint = F64(present)
      saved.push("\"{names[i]}\": {target}")
    }

    write_file("setup.json", "\{\"amps\": \{{saved.join(", ")}\}\}")
    write_machine(currents.sum(((present, _)) => present * present) + headroom)
    planned = run_restore("--dry-run")
    run = run_restore()
    if planned.exit_code == 0 { expect run.exit_code == 0 }

    for i, (_, target) in currents {
      sent = history(names[i])
      if verdict(run, names[i]) != "restored" {
        expect verdict(run, names[i]) == "unfinished: not enough power" and sent.is_empty()
        continue
      }

      dip = sent.find_last_where(amps => amps <= F64(target - 5)) else panic("it never went below")
      for step in dip + 1..sent.size { expect sent[step - 1] <= sent[step] }
      expect sent.last() == F64(target)
    }
  })
}

test "whatever fails, a touched group gets no ramp and isn't listed as restored" {
  set_time_limit(120s)
  with_lab(() => {
    call = each(4, 11)
    Peers.events[call] = :touch("Q1")
    kill_after(100ms)
    first = simulate(() => run_restore())
    last = run_restore()
    expect verdict(first, "Q2") != "restored" and verdict(last, "D") == "restored"
    expect verdict(last, "Q2") == "left alone: someone else changed Q1"
  })
}

test "whatever fails, a trip is followed by a whole sweep" {
  set_time_limit(120s)
  with_lab(() => {
    kill_after(3s)
    Peers.happen(:trip("Q2"), Clock.now())
    Peers.clear_faults()
    _ = simulate(() => run_restore())
    expect run_restore().exit_code == 0
    expect history("Q2") == [25, 50, 75, 100, 75, 50, 25, 0, 25, 50]
  })
}

test "two restores with their own journals take each other for operators" {
  with_lab(() => {
    runs = simulate(only: [], () => {
      tasks.map(["one", "two"], folder => run_command("machine.json setup.json {folder}"))
    })

    for name in ["D", "Q1"] {
      expect runs.count(run => verdict(run, name) == "restored") == 1
    }

    expect_each_sequence_once()
  })
}

test "a token goes with every call, and isn't printed" {
  with_lab(() => {
    since = checkpoint()
    run = run_command("CONTROL_TOKEN=placeholder-token machine.json setup.json journal")
    expect run.exit_code == 0 and not (run.stdout + run.stderr).contains("placeholder-token")
    expect since.outgoing_calls("")
      .all(call => call.header("authorization") == "Bearer placeholder-token")
  })
}
