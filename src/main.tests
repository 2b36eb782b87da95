// These tests run the real main against the fake control server in lab.tests, which checks the
// range, the links, the operators' magnets and the power at every ramp. The scenes for each topic
// are in scenes/, along with the helpers that they share.
import io
import server/scenarios {
  checkpoint, CommandResult, peer_address, Peers, read_file, run_command, write_file,
}
import ./lab { Lab }
import ./machine { Magnet }
import ./samples
import ./scenes/helpers {
  expect_each_sequence_once, history, install, plain, run_restore, write_setup,
}

with scenarios
with Peers = Lab {}

// Plays a story that can run the command. Until it installs other magnets, the dipole D always
// sweeps, Q1 and Q2 are linked, and X isn't in the setup.
pub fn with_lab(story: fn()) {
  magnets = [
    (Magnet { ..samples.magnet("D"), always_sweep: true }, 50.0),
    (samples.magnet("Q1"), 75.0),
    (samples.magnet("Q2"), 10.0),
    (samples.magnet("X"), 20.0),
  ]

  settings: [Str] = ["CONTROL_URL={peer_address("control")}"]
  scenarios.run(main, autostart: false, settings: settings, () => {
    install(magnets, `{"D": 30, "Q1": 40, "Q2": 50}`, 40_000, links: [["Q1", "Q2"]])
    story()
  })
}

test "it restores a setup and lists the magnets" {
  with_lab(() => {
    run = run_restore()
    expect run.exit_code == 0
    expect run.stdout == """
      MAGNET   SAVED     NOW  RESULT
      Q1      40.000  40.000  restored
      Q2      50.000  50.000  restored
      D       30.000  30.000  restored
      Restored: 3 of 3

      """
    expect_each_sequence_once()
  })
}

test "it says what each group is doing, and why a sweep is repeated" {
  with_lab(() => {
    Peers.events[5] = :trip("Q2")
    expect run_restore().stderr.lines() == [
      "Q1, Q2: going below the saved current",
      "D: sweeping up",
      "Q1, Q2: needs a sweep: Q2 tripped",
      "D: sweeping down",
      "D: rising to the saved current",
      "D: restored",
    ]

    Peers.clear_faults()
    expect run_restore().stderr
      .starts_with("Q1, Q2: will start again with a sweep, since Q2 tripped\n")
  })
}

// ## The command line, the settings and the files

test "a command line has three operands, or save and one" {
  with_lab(() => {
    run = run_command(each("", "machine.json setup.json", "save", "save machine.json setup.json"))
    expect run.exit_code == 2 and run.stdout == "" and run.stderr.ends_with("(see --help)\n")
  })
}

test "a machine file that's named save is restored from as ./save" {
  with_lab(() => {
    install([(plain("A"), 50)], `{"A": 40}`)
    write_file("save", read_file("machine.json") else panic("it was just written"))
    expect run_command("./save setup.json journal").exit_code == 0 and history("A") == [30, 40]
  })
}

test "a wait of nothing, or no address, is refused before any call or folder is made" {
  scenarios.run(main, autostart: false, () => {
    install([(plain("A"), 50)], `{"A": 40}`)
    address = "CONTROL_URL={peer_address("control")}"
    (command, complaint) = each(
      ("{address} machine.json setup.json journal --poll 0s", "has to be more than 0"),
      ("{address} machine.json setup.json journal --patience 0s", "has to be more than 0"),
      ("machine.json setup.json journal", "CONTROL_URL isn't set"),
    )
    run = run_command(command)
    expect run.exit_code == 2 and run.stderr.contains(complaint) and Peers.calls == 0
    scenarios.main_host().run_function(() => {
      expect not (io.exists("journal") catch _ { panic("the disk failed") })
    })
  })
}

test "a token goes with every call, and isn't printed" {
  with_lab(() => {
    since = checkpoint()
    run = run_command("CONTROL_TOKEN=placeholder-token machine.json setup.json journal")
    expect run.exit_code == 0 and not (run.stdout + run.stderr).contains("placeholder-token")
    expect since.outgoing_calls("")
      .all(call => call.header("authorization") == "Bearer placeholder-token")
  })
}

test "a mistake in a file is named" {
  with_lab(() => {
    write_setup(`{"Z": 40}`)
    expect run_restore() == CommandResult {
      exit_code: 2,
      stderr: "magnet-restore: \"Z\" isn't one of the machine file's magnets\n",
    }

    write_file("machine.json", `{"power_limit_watts": 1, "magnets": [], "link": []}`)
    run = run_restore()
    expect run.exit_code == 2 and run.stderr.contains("link") and Peers.calls == 0
  })
}
