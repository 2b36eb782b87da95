// These tests run the real main against the fake control server in lab.tests, which checks the
// range, the links, the operators' magnets and the power at every ramp.
import json
import server/scenarios {
  checkpoint, CommandResult, peer_address, Peers, read_file, run_command, set_peer, wait,
  write_file,
}
import ./lab { Lab }
import ./machine { Magnet }
import ./samples
import ./scenes/helpers {
  expect_each_sequence_once, Headroom, history, install, kill_after, listed, moved_magnets,
  OneOfThree, place, plain, Present, run_restore, save_machine, save_three, set_limit, Target,
  Tenths, verdict, write_machine, write_saved_setup, write_setup,
}

with scenarios
with Peers = Lab {}

// Plays a story that can run the command. Until it installs other magnets, the dipole D always
// sweeps, Q1 and Q2 are linked, and X isn't in the setup.
pub fn with_lab(story: fn()) {
  magnets = [
    (Magnet { ..samples.magnet("D"), always_sweep: true }, 50.0),
    (samples.magnet("Q1"), 75.0),
    (samples.magnet("Q2"), 10.0),
    (samples.magnet("X"), 20.0),
  ]

  settings: [Str] = ["CONTROL_URL={peer_address("control")}"]
  scenarios.run(main, autostart: false, settings: settings, () => {
    install(magnets, `{"D": 30, "Q1": 40, "Q2": 50}`, 40_000, links: [["Q1", "Q2"]])
    story()
  })
}

test "it restores a setup and lists the magnets" {
  with_lab(() => {
    run = run_restore()
    expect run.exit_code == 0
    expect run.stdout == """
      MAGNET   SAVED     NOW  RESULT
      Q1      40.000  40.000  restored
      Q2      50.000  50.000  restored
      D       30.000  30.000  restored
      Restored: 3 of 3

      """
    expect_each_sequence_once()
  })
}

test "a mistake in a file is named" {
  with_lab(() => {
    write_setup(`{"Z": 40}`)
    expect run_restore() == CommandResult {
      exit_code: 2,
      stderr: "magnet-restore: \"Z\" isn't one of the machine file's magnets\n",
    }

    write_file("machine.json", `{"power_limit_watts": 1, "magnets": [], "link": []}`)
    run = run_restore()
    expect run.exit_code == 2 and run.stderr.contains("link") and Peers.calls == 0
  })
}

// ## Interruptions

test "it says what each group is doing, and why a sweep is repeated" {
  with_lab(() => {
    Peers.events[5] = :trip("Q2")
    expect run_restore().stderr.lines() == [
      "Q1, Q2: going below the saved current",
      "D: sweeping up",
      "Q1, Q2: needs a sweep: Q2 tripped",
      "D: sweeping down",
      "D: rising to the saved current",
      "D: restored",
    ]

    Peers.clear_faults()
    expect run_restore().stderr
      .starts_with("Q1, Q2: will start again with a sweep, since Q2 tripped\n")
  })
}

// ## Mixtures

test "a token goes with every call, and isn't printed" {
  with_lab(() => {
    since = checkpoint()
    run = run_command("CONTROL_TOKEN=placeholder-token machine.json setup.json journal")
    expect run.exit_code == 0 and not (run.stdout + run.stderr).contains("placeholder-token")
    expect since.outgoing_calls("")
      .all(call => call.header("authorization") == "Bearer placeholder-token")
  })
}

// ## Saving

fn without_spaces(text: Str) -> Text { text.words().list().join("") }

test "a save prints the setpoints and counts, from which a restore finds nothing changed" {
  with_lab(() => {
    save_three()
    saved = save_machine()
    expect saved.exit_code == 0 and saved.stderr == "" and Peers.calls == 1
    expect without_spaces(saved.stdout)
      == `{"amps":{"A":40.000,"B":50.000,"C":0.000},"counts":{`
        + `"A":{"revision":17,"trips":1},"B":{"revision":9,"trips":0},"C":{"revision":0,"trips":0}}}`

    write_file("setup.json", saved.stdout)
    run = run_restore()
    expect run.exit_code == 0 and run.stdout.ends_with("\nRestored: 0 of 3, unchanged: 3\n")
    expect Peers.calls == 2
  })
}

test "a save is in the machine file's order, whatever the links, and has currents out of range" {
  with_lab(() => {
    magnets = [(plain("Z"), -5.0), (plain("A"), 120.0), (plain("M"), 30.0)]
    install(magnets, `{}`, links: [["M", "A"], []])
    expect without_spaces(save_machine().stdout).replace(`{"revision":0,"trips":0}`, "0")
      == `{"amps":{"Z":-5.000,"A":120.000,"M":30.000},"counts":{"Z":0,"A":0,"M":0}}`
  })
}

test "a save leaves out each group that isn't at rest at its setpoints, and says why" {
  with_lab(() => {
    magnets = ["A", "B", "C", "D", "E"].map(name => (plain(name), 30.0))
    install(magnets, `{}`, links: [["A", "B"]])
    place("E", 60, 4, 0)
    events: List<lab.Event> = [:stick("B"), :trip("C"), :stray("D", each(0.101, -0.101))]
    for event in events { Peers.happen(event, Clock.now()) }

    saved = save_machine()
    expect saved.exit_code == 1
    expect without_spaces(saved.stdout)
      == `{"amps":{"E":60.000},"counts":{"E":{"revision":4,"trips":0}}}`
    expect saved.stderr.lines() == [
      "A, B: not saved, since B is ramping",
      "C: not saved, since C has a fault",
      "D: not saved, since D isn't at its setpoint",
    ]

    Peers.happen(:trip("E"), Clock.now())
    stderr = saved.stderr + "E: not saved, since E has a fault\n"
    expect save_machine() == CommandResult { exit_code: 1, stderr }

    Peers.happen(:drift("A"), Clock.now())
    expect save_machine().stderr.starts_with("A, B: not saved, since A isn't at its setpoint\n")
  })
}

test "a save that can't read the server prints nothing, and doesn't poll again" {
  with_lab(() => {
    set_peer("control", each(:status(503), :stall))
    since = checkpoint()
    saved = save_machine()
    expect saved.exit_code == 3 and saved.stdout == "" and since.outgoing_calls("").size == 1
  })
}

test "a save prints nothing if a reading is beyond 100,000 A" {
  with_lab(() => {
    place("X", 99_999.801, 0, 0)
    Peers.happen(:drift("X"), Clock.now())
    saved = save_machine()
    expect saved.exit_code == 3 and saved.stdout == ""
  })
}

test "a save prints nothing for a machine file that no restore could use" {
  with_lab(() => {
    pair = Machine { power_limit_watts: 0, magnets: [plain("D"), plain("X")] }
    (layout, exit_code) = each(
      (Machine { ..pair, links: [["D", "Z"]] }, 2),
      (Machine { ..pair, links: [["D", "X"], ["X"]] }, 2),
      (Machine { ..pair, magnets: [plain("D"), plain("D")] }, 2),
      (Machine { ..pair, magnets: [] }, 1),
    )
    write_machine(layout)
    saved = save_machine()
    expect saved.exit_code == exit_code and saved.stdout == ""
  })
}

test "a command line has three operands, or save and one" {
  with_lab(() => {
    run = run_command(each("", "machine.json setup.json", "save", "save machine.json setup.json"))
    expect run.exit_code == 2 and run.stdout == "" and run.stderr.ends_with("(see --help)\n")
  })
}

// A magnet of any name, in any state that the server could report.
data Specimen {
  name: Text,
  link: OneOfThree?,
  setpoint: machine.Amps,
  revision: Size,
  trips: Size,
  trouble: OneOfThree?,
}

test "a restore accepts whatever a save prints, and finds it unchanged" (specimens: [Specimen; 5]) {
  with_lab(() => {
    var magnets = List<(Magnet, F64)>(), links = List<List<machine.Name>>.filled(3, [])
    for i, specimen in specimens {
      magnets.push((plain("{specimen.name}{i}"), 0))
      if specimen.link is some(link) { links[link].push(magnets[i].0.name) }
    }

    install(magnets, `{}`, links: links)
    for i, specimen in specimens {
      name = magnets[i].0.name
      inward = if specimen.setpoint > 0 { -0.2 } else { 0.2 }
      troubles: List<lab.Event> = [:stick(name), :trip(name), :stray(name, inward)]
      if specimen.trouble is some(kind) { Peers.happen(troubles[kind], Clock.now()) }
      place(name, F64(specimen.setpoint.units) / 1000, specimen.revision, specimen.trips)
    }

    troubled_links = specimens.filter(one => one.trouble is not none).filter_map(one => one.link)
    kept = specimens.count(one => {
      one.trouble is none and not (one.link is some(link) and troubled_links.has(link))
    })

    saved = save_machine()
    expect saved.exit_code == if kept == 5 { 0 } else { 1 }
    expect saved.stdout.is_empty() == (kept == 0)
    if kept == 0 { return }

    write_file("setup.json", saved.stdout)
    run = run_restore()
    expect run.stdout.ends_with("Restored: 0 of {kept}, unchanged: {kept}\n")
    expect run.exit_code == 0 and Peers.calls == 2
  })
}

// ## Restoring only the magnets that are named

fn install_three(power_limit_watts: machine.Watts = 1_000_000) {
  magnets = ["A", "B", "C"].map(name => (plain(name), 50.0))
  install(magnets, `{"A": 40, "B": 40, "C": 40}`, power_limit_watts)
}

test "one journal restores the named magnet, then others, and then the rest" {
  with_lab(() => {
    install_three()
    first = run_restore("--only B")
    expect first.exit_code == 0 and moved_magnets() == ["B"] and history("B") == [30, 40]
    expect first.stdout == """
      MAGNET   SAVED     NOW  RESULT
      B       40.000  40.000  restored
      Restored: 1 of 1

      """

    second = run_restore("--only C --only B --only C")
    expect second.exit_code == 0 and moved_magnets() == ["B", "C"]
    expect listed(second) == ["B", "C"] and second.stdout.ends_with("\nRestored: 2 of 2\n")

    third = run_restore()
    expect third.exit_code == 0 and third.stdout.ends_with("\nRestored: 3 of 3\n")
    for name in ["A", "B", "C"] { expect history(name) == [30, 40] }
  })
}

test "a plan has only the named magnet, and the whole machine's power" {
  with_lab(() => {
    install_three(20_000)
    planned = run_restore("--only B --dry-run")
    expect planned.exit_code == 0 and Peers.calls == 1
    expect planned.stdout == """
      MAGNET     NOW            ROUTE  STEPS  GROUP PEAK  PLAN
      B       50.000  30.000 > 40.000      2      2511 W  moves at once
      Drawn now: 7533 of 20000 W

      """
  })
}

test "a named magnet may be unchanged, and nothing is said of the others" {
  with_lab(() => {
    names: List<machine.Name> = ["A", "B", "C", "D"]
    install(names.map(name => (plain(name), 50.0)), `{}`)
    for name in names { place(name, 50, 9, 0) }
    write_saved_setup()
    for name in ["A", "B"] { place(name, 55, 10, 0) }

    run = run_restore("--only B --only C")
    expect moved_magnets() == ["B"] and history("B") == [40, 50]
    expect verdict(run, "B") == "restored" and verdict(run, "C") == "unchanged"
    expect run.exit_code == 0 and run.stdout.ends_with("\nRestored: 1 of 2, unchanged: 1\n")
    expect run.stderr.lines().all(line => line.starts_with("B: ") or line.starts_with("C: "))
  })
}

test "a fault counts against a run only if its magnet is named" {
  with_lab(() => {
    install([(plain("A"), 50), (plain("B"), 50)], `{"A": 40, "B": 40}`)
    Peers.happen(:trip("A"), Clock.now())
    if each(true, false) {
      expect run_restore("--only B --dry-run").exit_code == 0
      run = run_restore("--only B")
      expect run.exit_code == 0 and run.stdout.ends_with("\nRestored: 1 of 1\n")
      expect history("B") == [30, 40] and not run.stderr.contains("A")
    } else {
      expect run_restore("--only A --dry-run").exit_code == 1
      run = run_restore("--only A")
      expect run.exit_code == 1 and run.stdout.ends_with("\nRestored: 0 of 1\n")
      expect verdict(run, "A") == "needs a sweep: A tripped" and Peers.calls == 2
    }
  })
}

test "a name that isn't the setup's is refused before anything is done, as is a bad setup" {
  with_lab(() => {
    install_three()
    (a_amps, options, complaint) = each(
      (40, "--only C", "--only names C, which"),
      (40, "--only b", "--only names b, which"),
      (40, "--only A --only Z", "--only names Z, which"),
      (40, "--only A,B", `--only names "A,B", which`),
      (40, "--only=", `--only names "", which`),
      (0, "--only B", "the saved current of A has to be"),
    )
    write_setup("\{\"A\": {a_amps}, \"B\": 40\}")
    run = run_restore("{options} {each("", "--dry-run")}")
    expect run.exit_code == 2 and run.stdout == "" and run.stderr.contains(complaint)
    expect Peers.calls == 0 and read_file("journal/restore.json") is none
  })
}

test "a save refuses names" {
  with_lab(() => {
    run = run_command(each("save machine.json --only D", "--only D save machine.json"))
    expect run.exit_code == 2 and run.stdout == "" and Peers.calls == 0
    expect run.stderr == "magnet-restore: save doesn't take --only\n"
  })
}

test "a named magnet brings those that are linked to it, in step and in the list" {
  with_lab(() => {
    expect listed(run_restore("--only Q2 --dry-run")) == ["Q1", "Q2"]
    run = run_restore("--only Q2")
    expect listed(run) == ["Q1", "Q2"] and moved_magnets() == ["Q1", "Q2"]
    expect run.exit_code == 0 and run.stdout.ends_with("\nRestored: 2 of 2\n")
    expect history("Q1") == [55, 35, 37.5, 40] and history("Q2") == [10, 10, 30, 50]
  })
}

// ## Groups that are left for later

test "a group that's left for later is watched, and what happens to it counts in a later run" {
  with_lab(() => {
    save_three()
    place("B", 55, 10, 0)
    event = each(lab.Event.touch("A"), lab.Event.trip("A"), lab.Event.drift("A"))
    Peers.events[3] = event
    Peers.events[4] = :stray("A", 0)
    first = run_restore("--only B")
    expect first.exit_code == 0 and moved_magnets() == ["B"] and not first.stderr.contains("A")

    Peers.clear_faults()
    later = run_restore(each("", "--only A"))
    if event is :touch(_) {
      expect verdict(later, "A") == "left alone: someone else changed A"
    } else {
      expect verdict(later, "A") == "restored"
      expect history("A").last_items(7) == [100, 75, 50, 25, 0, 20, 40]
    }
  })
}

test "a ramp that's due isn't sent while its group is left for later" {
  with_lab(() => {
    Peers.forbidden = "Q2"
    expect run_restore("--only Q1").exit_code == 1

    Peers.forbidden = none
    expect run_restore("--only D").exit_code == 0
    expect history("Q1") == [55] and history("Q2").is_empty()
    expect run_restore().exit_code == 0
    expect_each_sequence_once()
  })
}

// A run with some of the four names, or with none, that may be killed.
data Errand { is_named: [Bool; 4], killed_after: Tenths? }

test "whatever is named in turn, only listed magnets move, and none repeats a step" (
  currents: [(Present, Target); 4],
  headroom: Headroom,
  errands: [Errand; 3],
) {
  set_time_limit(120s)
  names: List<Text> = ["Q1", "Q2", "D", "X"]
  with_lab(() => {
    var targets = Map<Text, Int>()
    for i, (present, target) in currents {
      place(names[i], F64(present))
      targets[names[i]] = target
    }

    write_setup(json.encode(targets))

    // One whole run, with ample power, shows the steps that each magnet needs.
    set_limit(50_000)
    at_first = copy Peers.supplies
    expect run_command("machine.json setup.json whole").exit_code == 0
    needed = names.map(name => history(name))
    Peers.supplies = at_first

    set_limit(currents.sum(((present, _)) => present * present) + headroom)
    for errand in errands {
      var options = "", links = Set<Text>()
      for i, name in names {
        if not errand.is_named[i] { continue }
        options = "--only {name} {options}"
        links.add(Peers.supplies[name].link)
      }

      shown = names.filter(name => links.is_empty() or links.has(Peers.supplies[name].link))
      before = names.map(name => history(name))
      if errand.killed_after is some(tenths) {
        kill_after(100ms * tenths, "machine.json setup.json journal {options}")
        wait(100ms)  // A ramp that it sent may still be on its way.
      } else {
        planned = run_restore("{options} --dry-run")
        run = run_restore(options)
        expect listed(run) == shown and listed(planned).sorted() == shown.sorted()
        if planned.exit_code == 0 { expect run.exit_code == 0 }
        for i, name in names {
          if run.exit_code == 0 and shown.has(name) { expect history(name) == needed[i] }
        }
      }

      for i, name in names { expect shown.has(name) or history(name) == before[i] }
    }

    set_limit(50_000)
    expect run_restore().exit_code == 0 and names.map(name => history(name)) == needed
  })
}

test "whatever fails, a sweep that's left for later gets no ramp, and loses no step" {
  set_time_limit(120s)
  with_lab(() => {
    kill_after(500ms)
    _ = simulate(() => run_restore("--only Q1"))
    expect history("D") == [75]
    expect run_restore().exit_code == 0
    expect_each_sequence_once()
  })
}
