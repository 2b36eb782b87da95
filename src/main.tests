// These tests run the real main against the fake control server in lab.tests, which checks the
// range, the links, the operators' magnets and the power at every ramp.
import json
import server/scenarios { CommandResult, Peers, peer_address, run_command, set_peer, write_file }
import ./lab { Lab, Supply }
import ./machine { Magnet }
import ./samples

with scenarios
with Peers = Lab {}

// The dipole D always sweeps, Q1 and Q2 are linked, and X isn't in the setup.
fn write_machine(power_limit_watts: machine.Watts) {
  dipole = Magnet { ..samples.magnet("D"), always_sweep: true }
  magnets = [dipole, samples.magnet("Q1"), samples.magnet("Q2"), samples.magnet("X")]
  write_file("machine.json", json.encode(Machine {
    power_limit_watts,
    magnets,
    links: [["Q1", "Q2"]],
  }))

  Peers.power_limit = F64(power_limit_watts)
}

fn with_lab(story: fn()) {
  for (name, link, amps) in [
    ("D", "D", 50.0),
    ("Q1", "Q", 75.0),
    ("Q2", "Q", 10.0),
    ("X", "X", 20.0),
  ] {
    Peers.supplies[name] = Supply { link, from: amps, setpoint: amps }
  }

  settings: [Str] = ["CONTROL_URL={peer_address("control")}"]
  scenarios.run(main, autostart: false, settings: settings, () => {
    write_machine(40_000)
    write_file("setup.json", `{"amps": {"D": 30, "Q1": 40, "Q2": 50}}`)
    story()
  })
}

fn run_restore(options: Str = "") -> CommandResult {
  run_command("machine.json setup.json {options}")
}

fn history(name: Str) -> List<F64> {
  (Peers.supplies.get(name) else panic("no such magnet")).history
}

// Returns what the list says of a magnet.
fn verdict(run: CommandResult, name: Str) -> Text {
  row = run.stdout.lines().first_where(line => line.starts_with("{name} ")) else return "not listed"
  row.words().list()[3..].join(" ")
}

// Each magnet went through its whole sequence, and through no step twice.
fn expect_each_sequence_once() {
  expect history("D") == [75, 100, 75, 50, 25, 0, 15, 30]
  expect history("Q1") == [55, 35, 37.5, 40] and history("Q2") == [10, 10, 30, 50]
  expect history("X").is_empty()
}

test "it restores a setup and lists the magnets" {
  with_lab(() => {
    run = run_restore()
    expect run.exit_code == 0
    expect run.stdout == """
      MAGNET   SAVED     NOW  RESULT
      Q1      40.000  40.000  restored
      Q2      50.000  50.000  restored
      D       30.000  30.000  restored
      Restored: 3 of 3

      """
    expect_each_sequence_once()
  })
}

test "a sweep waits for the power that it needs" {
  with_lab(() => {
    write_machine(14_600)  // D's top fits only once Q1 has come down.
    expect run_restore().exit_code == 0 and Peers.most_power == 14_500
    expect_each_sequence_once()
  })
}

test "a group that can't fit isn't started" {
  with_lab(() => {
    write_machine(12_000)
    run = run_restore()
    expect run.exit_code == 1 and verdict(run, "Q1") == "restored"
    expect verdict(run, "D") == "unfinished: not enough power" and history("D").is_empty()
  })
}

test "a touch between any two calls stops that group, and no other" {
  with_lab(() => {
    Peers.events[each(2..=28)] = :touch("Q2")
    run = run_restore()
    expect run.exit_code == 1 and verdict(run, "D") == "restored"
    expect verdict(run, "Q1") == "left alone: someone else changed Q2"
    expect run.stdout.ends_with("Restored: 1 of 3\n")
  })
}

test "a ramp that the server refuses stops only its group" {
  with_lab(() => {
    Peers.forbidden = "Q2"
    run = run_restore()
    expect verdict(run, "Q1") == "unfinished: the server refused a ramp with 403"
    expect verdict(run, "D") == "restored" and history("Q1") == [55]
  })
}

test "a server that can't be read gets no list" {
  with_lab(() => {
    set_peer("control", each(:down, :status(401), :stall))
    run = run_restore()
    expect run.exit_code == 3 and run.stdout == ""
    expect run.stderr.starts_with("magnet-restore: can't read the control server: ")
  })
}

test "a mistake in a file is named" {
  with_lab(() => {
    write_file("setup.json", `{"amps": {"Z": 40}}`)
    expect run_restore() == CommandResult {
      exit_code: 2,
      stderr: "magnet-restore: \"Z\" isn't one of the machine file's magnets\n",
    }

    write_file("machine.json", `{"power_limit_watts": 1, "magnets": [], "link": []}`)
    run = run_restore()
    expect run.exit_code == 2 and run.stderr.contains("link") and Peers.calls == 0
  })
}
