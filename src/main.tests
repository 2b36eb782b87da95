// These tests run the real main against the fake control server in lab.tests, which checks the
// range, the links, the operators' magnets and the power at every ramp.
import json
import server/scenarios {
  checkpoint, CommandResult, peer_address, Peers, read_file, run_command, set_peer, wait,
  write_file,
}
import ./lab { Lab }
import ./machine { Magnet }
import ./samples
import ./scenes/helpers {
  expect_each_sequence_once, Headroom, history, install, kill_after, listed, moved_magnets,
  OneOfThree, place, plain, Present, run_restore, save_machine, save_three, set_limit, Target,
  Tenths, verdict, write_machine, write_saved_setup, write_setup,
}

with scenarios
with Peers = Lab {}

// Plays a story that can run the command. Until it installs other magnets, the dipole D always
// sweeps, Q1 and Q2 are linked, and X isn't in the setup.
pub fn with_lab(story: fn()) {
  magnets = [
    (Magnet { ..samples.magnet("D"), always_sweep: true }, 50.0),
    (samples.magnet("Q1"), 75.0),
    (samples.magnet("Q2"), 10.0),
    (samples.magnet("X"), 20.0),
  ]

  settings: [Str] = ["CONTROL_URL={peer_address("control")}"]
  scenarios.run(main, autostart: false, settings: settings, () => {
    install(magnets, `{"D": 30, "Q1": 40, "Q2": 50}`, 40_000, links: [["Q1", "Q2"]])
    story()
  })
}

test "it restores a setup and lists the magnets" {
  with_lab(() => {
    run = run_restore()
    expect run.exit_code == 0
    expect run.stdout == """
      MAGNET   SAVED     NOW  RESULT
      Q1      40.000  40.000  restored
      Q2      50.000  50.000  restored
      D       30.000  30.000  restored
      Restored: 3 of 3

      """
    expect_each_sequence_once()
  })
}

test "a mistake in a file is named" {
  with_lab(() => {
    write_setup(`{"Z": 40}`)
    expect run_restore() == CommandResult {
      exit_code: 2,
      stderr: "magnet-restore: \"Z\" isn't one of the machine file's magnets\n",
    }

    write_file("machine.json", `{"power_limit_watts": 1, "magnets": [], "link": []}`)
    run = run_restore()
    expect run.exit_code == 2 and run.stderr.contains("link") and Peers.calls == 0
  })
}

// ## Interruptions

test "it says what each group is doing, and why a sweep is repeated" {
  with_lab(() => {
    Peers.events[5] = :trip("Q2")
    expect run_restore().stderr.lines() == [
      "Q1, Q2: going below the saved current",
      "D: sweeping up",
      "Q1, Q2: needs a sweep: Q2 tripped",
      "D: sweeping down",
      "D: rising to the saved current",
      "D: restored",
    ]

    Peers.clear_faults()
    expect run_restore().stderr
      .starts_with("Q1, Q2: will start again with a sweep, since Q2 tripped\n")
  })
}

// ## Mixtures

test "a token goes with every call, and isn't printed" {
  with_lab(() => {
    since = checkpoint()
    run = run_command("CONTROL_TOKEN=placeholder-token machine.json setup.json journal")
    expect run.exit_code == 0 and not (run.stdout + run.stderr).contains("placeholder-token")
    expect since.outgoing_calls("")
      .all(call => call.header("authorization") == "Bearer placeholder-token")
  })
}

// ## Setups with counts

// Writes a setup that has A at 40 A and B at 50 A, with these counts.
fn write_counts(counts: Str?) {
  more = counts.map(text => ", \"counts\": {text}") else ""
  write_file("setup.json", "\{\"amps\": \{\"A\": 40, \"B\": 50\}{more}\}")
}

const a_counts = `"A": {"revision": 0, "trips": 0}`
const b_counts = `"B": {"revision": 0, "trips": 0}`

test "counts have to name just the magnets that have currents" {
  with_lab(() => {
    install([(plain("A"), 40), (plain("B"), 50), (plain("C"), 0)], `{}`)
    (counts, complaint) = each(
      ("\{{a_counts}\}", "counts leave out B"),
      ("\{{a_counts}, {b_counts}, {b_counts.replace("B", "C")}\}", "counts for C, but no current"),
      ("\{{a_counts}, {b_counts.replace("0", "-1")}\}", "revision"),
      ("\{\}", "counts leave out A"),
      ("null", "counts"),
    )
    write_counts(counts)
    run = run_restore()
    expect run.exit_code == 2 and run.stderr.contains(complaint) and Peers.calls == 0
  })
}

test "a journal is refused if counts have been changed, added or removed" {
  with_lab(() => {
    install([(plain("A"), 30), (plain("B"), 30)], `{}`)
    choices: List<Text?> = [
      none,
      "\{{a_counts}, {b_counts}\}",
      "\{{a_counts}, {b_counts.replace("0,", "1,")}\}",
      "\{{a_counts}, {b_counts.replace("0\}", "1\}")}\}",
    ]
    (first, second) = (each(0..4), each(0..4))
    write_counts(choices[first])
    expect run_restore().exit_code == 0

    write_counts(choices[second])
    expect run_restore().exit_code == if first == second { 0 } else { 3 }
  })
}

// ## Trips since the save

// Saves the linked A and B, and then has A trip and be cleared.
fn trip_after_save() {
  install([(plain("A"), 40), (plain("B"), 50)], `{}`, links: [["A", "B"]])
  place("A", 40, 17, 1)
  place("B", 50, 9, 0)
  write_saved_setup()
  place("A", 0, 18, 2)
}

test "a group that has tripped since the save is swept by the first run" {
  with_lab(() => {
    trip_after_save()
    planned = run_restore("--dry-run")
    expect planned.exit_code == 0
    expect verdict(planned, each("A", "B"))
      .ends_with(" W moves at once, and sweeps since A tripped")

    for _ in 0..2 {
      run = run_restore()
      expect run.exit_code == 0 and run.stdout.ends_with("\nRestored: 2 of 2\n")
      expect history("A") == [25, 50, 75, 100, 75, 50, 25, 0, 20, 40]
      expect history("B") == [62.5, 75, 87.5, 100, 75, 50, 25, 0, 25, 50]
    }
  })
}

test "a new journal doesn't let a group off the sweep that an old one began" {
  with_lab(() => {
    trip_after_save()
    kill_after(500ms)
    wait(2s)
    expect history("A") == [25] and history("B") == [62.5]

    expect run_command("machine.json setup.json other").exit_code == 0
    expect history("A").last_items(7) == [100, 75, 50, 25, 0, 20, 40]
    expect history("B").last_items(7) == [100, 75, 50, 25, 0, 25, 50]
  })
}

test "a magnet whose counts don't add up is swept" {
  with_lab(() => {
    install([(plain("A"), 40)], `{}`)
    place("A", 40, 17, 1)
    write_saved_setup()
    (revision, trips) = each((0, 0), (18, 3), (16, 1), (20, 0), (17, 2))
    place("A", 40, revision, trips)
    expect verdict(run_restore("--dry-run"), "A")
      .ends_with(" W moves at once, and sweeps since A's counts don't add up")
    expect run_restore().exit_code == 0 and history("A") == [60, 80, 100, 75, 50, 25, 0, 20, 40]
  })
}

test "a sweep is put down to the group's first magnet that calls for one" {
  with_lab(() => {
    trip_after_save()
    (revision, trips, cause) = each((18, 2, "A tripped"), (18, 1, "B's counts don't add up"))
    place("A", 0, revision, trips)
    place("B", 50, 0, 0)
    expect verdict(run_restore("--dry-run"), "A").ends_with(", and sweeps since {cause}")
  })
}

test "a fault that's still there, or a touch, stops a group that has to sweep" {
  with_lab(() => {
    trip_after_save()
    (event, expected) = each(
      (lab.Event.trip("B"), "needs a sweep: B tripped"),
      (lab.Event.touch("B"), "left alone: someone else changed B"),
    )
    Peers.happen(event, Clock.now())
    run = run_restore()
    expect run.exit_code == 1 and verdict(run, "A") == expected and Peers.calls == 1
  })
}

// ## Unchanged groups

test "magnets that are as they were saved get no command" {
  with_lab(() => {
    save_three()
    planned = run_restore("--dry-run")
    expect planned.exit_code == 0
    expect planned.stdout.lines()[1..4].all(row => row.ends_with("  unchanged"))

    for _ in 0..2 {
      run = run_restore()
      expect run.exit_code == 0 and moved_magnets().is_empty()
      expect run.stdout == """
        MAGNET   SAVED     NOW  RESULT
        A       40.000  40.100  unchanged
        B       50.000  50.000  unchanged
        C        0.000   0.000  unchanged
        Restored: 0 of 3, unchanged: 3

        """
    }
  })
}

test "a magnet that was ramped since the save is restored, even if it was put back" {
  with_lab(() => {
    save_three()
    (amps, revision) = each((55.0, 10), (50.0, 11))
    place("B", amps, revision, 0)
    run = run_restore()
    expect run.exit_code == 0 and run.stdout.ends_with("\nRestored: 1 of 3, unchanged: 2\n")
    expect moved_magnets() == ["B"] and history("B") == [40, 50]
  })
}

test "a saved current that was edited by less than the tolerance is restored" {
  with_lab(() => {
    save_three()
    saved = read_file("setup.json") else panic("it was just written")
    write_file("setup.json", saved.replace(`"B":50`, `"B":50.05`))
    expect run_restore().exit_code == 0
    expect moved_magnets() == ["B"] and history("B") == [40.05, 50.05]
  })
}

test "a later run leaves a touched group alone, and sweeps one that has drifted" {
  with_lab(() => {
    save_three()
    _ = run_restore()
    Peers.happen(:stray("A", 0.101), Clock.now())
    Peers.happen(:send("B", 55), Clock.now())
    wait(2s)

    run = run_restore()
    expect verdict(run, "B") == "left alone: someone else changed B"
    expect verdict(run, "A") == "restored" and moved_magnets() == ["A"]
    expect history("A").last_items(7) == [100, 75, 50, 25, 0, 20, 40]
    expect run.exit_code == 1 and run.stdout.ends_with("\nRestored: 1 of 3, unchanged: 1\n")
  })
}

test "an unchanged magnet that drifts for one poll needs a sweep" {
  with_lab(() => {
    save_three()
    place("B", 55, 10, 0)
    Peers.events[3] = :stray("A", 0.101)
    Peers.events[4] = :stray("A", 0)
    run = run_restore()
    expect verdict(run, "A") == "needs a sweep: A wasn't where it had been sent"
    expect run.exit_code == 1 and moved_magnets() == ["B"]

    expect verdict(run_restore(), "A") == "restored"
    expect history("A") == [60, 80, 100, 75, 50, 25, 0, 20, 40]
  })
}

test "an unchanged magnet that trips needs a sweep" {
  with_lab(() => {
    save_three()
    place("A", 45, 18, 1)
    Peers.events[each(2..=10)] = :trip("B")
    expect verdict(run_restore(), "B") == "needs a sweep: B tripped" and moved_magnets() == ["A"]

    Peers.clear_faults()
    expect run_restore().exit_code == 0
    expect history("B") == [25, 50, 75, 100, 75, 50, 25, 0, 25, 50]
  })
}

// ## Currents that are out of reach

const c_not_moved = "not moved: the saved current of C is out of reach"

test "a magnet that was saved switched off isn't moved back, and the others go on" {
  with_lab(() => {
    save_three()
    place("B", 55, 10, 0)
    place("C", 20, 1, 0)
    run = run_restore()
    expect verdict(run, "B") == "restored" and history("B") == [40, 50]
    expect verdict(run, "C") == c_not_moved and moved_magnets() == ["B"]
    expect run.exit_code == 1 and run.stdout.ends_with("\nRestored: 1 of 3, unchanged: 1\n")

    write_setup(`{"A": 40, "B": 50, "C": 0}`)
    expect run_restore().exit_code == 2
  })
}

test "whatever changes a group that's out of reach, and whenever, it's said not to be moved" {
  with_lab(() => {
    magnets = [(plain("D"), 0.0), (plain("B"), 50.0), (plain("C"), each(-5.0, 9.999, 100.001))]
    install(magnets, `{}`, links: [["B", "C", "D"]])
    write_saved_setup()
    if each(false, true) { expect run_restore().exit_code == 0 }

    match each(0..5) {
      0 => Peers.happen(:touch("B"), Clock.now())
      1 => Peers.happen(:drift("B"), Clock.now())
      2 => Peers.happen(:trip("B"), Clock.now())
      3 => place("B", 50, 2, 1)
      else => place("B", 50, 0, 1)
    }

    planned = run_restore("--dry-run")
    expect planned.exit_code == 1
    expect planned.stdout.lines()[1..4].all(row => row.ends_with("  {c_not_moved}"))
    for _ in 0..2 {
      run = run_restore()
      expect run.exit_code == 1 and verdict(run, "B") == c_not_moved and moved_magnets().is_empty()
      expect run.stderr == "B, C, D: {c_not_moved}\n"
      Peers.happen(:stray("B", 0), Clock.now())
      Peers.clear_faults()
    }
  })
}

// ## Saving

fn without_spaces(text: Str) -> Text { text.words().list().join("") }

test "a save prints the setpoints and counts, from which a restore finds nothing changed" {
  with_lab(() => {
    save_three()
    saved = save_machine()
    expect saved.exit_code == 0 and saved.stderr == "" and Peers.calls == 1
    expect without_spaces(saved.stdout)
      == `{"amps":{"A":40.000,"B":50.000,"C":0.000},"counts":{`
        + `"A":{"revision":17,"trips":1},"B":{"revision":9,"trips":0},"C":{"revision":0,"trips":0}}}`

    write_file("setup.json", saved.stdout)
    run = run_restore()
    expect run.exit_code == 0 and run.stdout.ends_with("\nRestored: 0 of 3, unchanged: 3\n")
    expect Peers.calls == 2
  })
}

test "a save is in the machine file's order, whatever the links, and has currents out of range" {
  with_lab(() => {
    magnets = [(plain("Z"), -5.0), (plain("A"), 120.0), (plain("M"), 30.0)]
    install(magnets, `{}`, links: [["M", "A"], []])
    expect without_spaces(save_machine().stdout).replace(`{"revision":0,"trips":0}`, "0")
      == `{"amps":{"Z":-5.000,"A":120.000,"M":30.000},"counts":{"Z":0,"A":0,"M":0}}`
  })
}

test "a save leaves out each group that isn't at rest at its setpoints, and says why" {
  with_lab(() => {
    magnets = ["A", "B", "C", "D", "E"].map(name => (plain(name), 30.0))
    install(magnets, `{}`, links: [["A", "B"]])
    place("E", 60, 4, 0)
    events: List<lab.Event> = [:stick("B"), :trip("C"), :stray("D", each(0.101, -0.101))]
    for event in events { Peers.happen(event, Clock.now()) }

    saved = save_machine()
    expect saved.exit_code == 1
    expect without_spaces(saved.stdout)
      == `{"amps":{"E":60.000},"counts":{"E":{"revision":4,"trips":0}}}`
    expect saved.stderr.lines() == [
      "A, B: not saved, since B is ramping",
      "C: not saved, since C has a fault",
      "D: not saved, since D isn't at its setpoint",
    ]

    Peers.happen(:trip("E"), Clock.now())
    stderr = saved.stderr + "E: not saved, since E has a fault\n"
    expect save_machine() == CommandResult { exit_code: 1, stderr }

    Peers.happen(:drift("A"), Clock.now())
    expect save_machine().stderr.starts_with("A, B: not saved, since A isn't at its setpoint\n")
  })
}

test "a save that can't read the server prints nothing, and doesn't poll again" {
  with_lab(() => {
    set_peer("control", each(:status(503), :stall))
    since = checkpoint()
    saved = save_machine()
    expect saved.exit_code == 3 and saved.stdout == "" and since.outgoing_calls("").size == 1
  })
}

test "a save prints nothing if a reading is beyond 100,000 A" {
  with_lab(() => {
    place("X", 99_999.801, 0, 0)
    Peers.happen(:drift("X"), Clock.now())
    saved = save_machine()
    expect saved.exit_code == 3 and saved.stdout == ""
  })
}

test "a save prints nothing for a machine file that no restore could use" {
  with_lab(() => {
    pair = Machine { power_limit_watts: 0, magnets: [plain("D"), plain("X")] }
    (layout, exit_code) = each(
      (Machine { ..pair, links: [["D", "Z"]] }, 2),
      (Machine { ..pair, links: [["D", "X"], ["X"]] }, 2),
      (Machine { ..pair, magnets: [plain("D"), plain("D")] }, 2),
      (Machine { ..pair, magnets: [] }, 1),
    )
    write_machine(layout)
    saved = save_machine()
    expect saved.exit_code == exit_code and saved.stdout == ""
  })
}

test "a command line has three operands, or save and one" {
  with_lab(() => {
    run = run_command(each("", "machine.json setup.json", "save", "save machine.json setup.json"))
    expect run.exit_code == 2 and run.stdout == "" and run.stderr.ends_with("(see --help)\n")
  })
}

// A magnet of any name, in any state that the server could report.
data Specimen {
  name: Text,
  link: OneOfThree?,
  setpoint: machine.Amps,
  revision: Size,
  trips: Size,
  trouble: OneOfThree?,
}

test "a restore accepts whatever a save prints, and finds it unchanged" (specimens: [Specimen; 5]) {
  with_lab(() => {
    var magnets = List<(Magnet, F64)>(), links = List<List<machine.Name>>.filled(3, [])
    for i, specimen in specimens {
      magnets.push((plain("{specimen.name}{i}"), 0))
      if specimen.link is some(link) { links[link].push(magnets[i].0.name) }
    }

    install(magnets, `{}`, links: links)
    for i, specimen in specimens {
      name = magnets[i].0.name
      inward = if specimen.setpoint > 0 { -0.2 } else { 0.2 }
      troubles: List<lab.Event> = [:stick(name), :trip(name), :stray(name, inward)]
      if specimen.trouble is some(kind) { Peers.happen(troubles[kind], Clock.now()) }
      place(name, F64(specimen.setpoint.units) / 1000, specimen.revision, specimen.trips)
    }

    troubled_links = specimens.filter(one => one.trouble is not none).filter_map(one => one.link)
    kept = specimens.count(one => {
      one.trouble is none and not (one.link is some(link) and troubled_links.has(link))
    })

    saved = save_machine()
    expect saved.exit_code == if kept == 5 { 0 } else { 1 }
    expect saved.stdout.is_empty() == (kept == 0)
    if kept == 0 { return }

    write_file("setup.json", saved.stdout)
    run = run_restore()
    expect run.stdout.ends_with("Restored: 0 of {kept}, unchanged: {kept}\n")
    expect run.exit_code == 0 and Peers.calls == 2
  })
}

// ## Mixtures after a save

type Happening =
  | trips(OneOfThree)
  | is_put_back(OneOfThree)  // An operator sends it to its saved current.
  | drifts(OneOfThree)
  | all_settle
  | run_is_killed(Tenths)
  | run_ends
  | new_journal

test "whatever follows a save, no trip goes unswept and no change is overlooked" (
  happenings: [Happening; 8],
) {
  set_time_limit(120s)
  (names, targets, links) = (["D", "Q1", "Q2"], [50.0, 75.0, 10.0], ["D", "Q", "Q"])
  with_lab(() => {
    write_file("setup.json", save_machine().stdout)

    // These hold links. `strayed` has those that a whole run has seen adrift.
    var tripped = Set<Text>(), ramped = Set<Text>(), strayed = Set<Text>(), journals = 0
    for happening in (copy happenings[..]) + [:all_settle, :run_ends] {
      command = "machine.json setup.json journal{journals}"
      match happening {
        :trips(i) => {
          Peers.happen(:trip(names[i]), Clock.now())
          Peers.clear_faults()
          tripped.add(links[i])
        }
        :is_put_back(i) => {
          Peers.happen(:send(names[i], targets[i]), Clock.now())
          has_begun = read_file("journal{journals}/restore.json") is not none
          Peers.supplies[names[i]].is_touched = has_begun
          ramped.add(links[i])
        }
        :drifts(i) => Peers.happen(:drift(names[i]), Clock.now())
        :all_settle => for name in names { Peers.happen(:stray(name, 0), Clock.now()) }
        :run_is_killed(tenths) => kill_after(100ms * tenths, command)
        :new_journal => {
          journals += 1
          for name in names { Peers.supplies[name].is_touched = false }
        }
        :run_ends => {
          for i, name in names {
            if Peers.supplies[name].offset != 0 { strayed.add(links[i]) }
          }

          run = run_command(command)
          expect verdict(run, "X") == "unchanged" and history("X").is_empty()
          for i, name in names {
            if verdict(run, name) == "unchanged" {
              expect not tripped.union(ramped).union(strayed).has(links[i])
              expect history(name).is_empty()
            } else if verdict(run, name) == "restored" and tripped.has(links[i]) {
              top = history(name).find_last_where(amps => amps == 100) else panic("it wasn't swept")
              expect history(name)[top..].first_items(5) == [100, 75, 50, 25, 0]
            }
          }

          if names.all(
            name => Peers.supplies[name].offset == 0 and not Peers.supplies[name].is_touched
          ) {
            expect run.exit_code == 0
          }
        }
      }

      wait(2s)
    }
  })
}

test "whatever fails, a trip since the save gets one sweep, and an unchanged group no ramp" {
  set_time_limit(120s)
  with_lab(() => {
    save_three()
    place("B", 0, 10, 1)
    _ = simulate(() => run_restore())
    expect run_restore().stdout.ends_with("\nRestored: 1 of 3, unchanged: 2\n")
    expect moved_magnets() == ["B"] and history("B") == [25, 50, 75, 100, 75, 50, 25, 0, 25, 50]
  })
}

// ## Restoring only the magnets that are named

fn install_three(power_limit_watts: machine.Watts = 1_000_000) {
  magnets = ["A", "B", "C"].map(name => (plain(name), 50.0))
  install(magnets, `{"A": 40, "B": 40, "C": 40}`, power_limit_watts)
}

test "one journal restores the named magnet, then others, and then the rest" {
  with_lab(() => {
    install_three()
    first = run_restore("--only B")
    expect first.exit_code == 0 and moved_magnets() == ["B"] and history("B") == [30, 40]
    expect first.stdout == """
      MAGNET   SAVED     NOW  RESULT
      B       40.000  40.000  restored
      Restored: 1 of 1

      """

    second = run_restore("--only C --only B --only C")
    expect second.exit_code == 0 and moved_magnets() == ["B", "C"]
    expect listed(second) == ["B", "C"] and second.stdout.ends_with("\nRestored: 2 of 2\n")

    third = run_restore()
    expect third.exit_code == 0 and third.stdout.ends_with("\nRestored: 3 of 3\n")
    for name in ["A", "B", "C"] { expect history(name) == [30, 40] }
  })
}

test "a plan has only the named magnet, and the whole machine's power" {
  with_lab(() => {
    install_three(20_000)
    planned = run_restore("--only B --dry-run")
    expect planned.exit_code == 0 and Peers.calls == 1
    expect planned.stdout == """
      MAGNET     NOW            ROUTE  STEPS  GROUP PEAK  PLAN
      B       50.000  30.000 > 40.000      2      2511 W  moves at once
      Drawn now: 7533 of 20000 W

      """
  })
}

test "a named magnet may be unchanged, and nothing is said of the others" {
  with_lab(() => {
    names: List<machine.Name> = ["A", "B", "C", "D"]
    install(names.map(name => (plain(name), 50.0)), `{}`)
    for name in names { place(name, 50, 9, 0) }
    write_saved_setup()
    for name in ["A", "B"] { place(name, 55, 10, 0) }

    run = run_restore("--only B --only C")
    expect moved_magnets() == ["B"] and history("B") == [40, 50]
    expect verdict(run, "B") == "restored" and verdict(run, "C") == "unchanged"
    expect run.exit_code == 0 and run.stdout.ends_with("\nRestored: 1 of 2, unchanged: 1\n")
    expect run.stderr.lines().all(line => line.starts_with("B: ") or line.starts_with("C: "))
  })
}

test "a fault counts against a run only if its magnet is named" {
  with_lab(() => {
    install([(plain("A"), 50), (plain("B"), 50)], `{"A": 40, "B": 40}`)
    Peers.happen(:trip("A"), Clock.now())
    if each(true, false) {
      expect run_restore("--only B --dry-run").exit_code == 0
      run = run_restore("--only B")
      expect run.exit_code == 0 and run.stdout.ends_with("\nRestored: 1 of 1\n")
      expect history("B") == [30, 40] and not run.stderr.contains("A")
    } else {
      expect run_restore("--only A --dry-run").exit_code == 1
      run = run_restore("--only A")
      expect run.exit_code == 1 and run.stdout.ends_with("\nRestored: 0 of 1\n")
      expect verdict(run, "A") == "needs a sweep: A tripped" and Peers.calls == 2
    }
  })
}

test "a name that isn't the setup's is refused before anything is done, as is a bad setup" {
  with_lab(() => {
    install_three()
    (a_amps, options, complaint) = each(
      (40, "--only C", "--only names C, which"),
      (40, "--only b", "--only names b, which"),
      (40, "--only A --only Z", "--only names Z, which"),
      (40, "--only A,B", `--only names "A,B", which`),
      (40, "--only=", `--only names "", which`),
      (0, "--only B", "the saved current of A has to be"),
    )
    write_setup("\{\"A\": {a_amps}, \"B\": 40\}")
    run = run_restore("{options} {each("", "--dry-run")}")
    expect run.exit_code == 2 and run.stdout == "" and run.stderr.contains(complaint)
    expect Peers.calls == 0 and read_file("journal/restore.json") is none
  })
}

test "a save refuses names" {
  with_lab(() => {
    run = run_command(each("save machine.json --only D", "--only D save machine.json"))
    expect run.exit_code == 2 and run.stdout == "" and Peers.calls == 0
    expect run.stderr == "magnet-restore: save doesn't take --only\n"
  })
}

test "a named magnet brings those that are linked to it, in step and in the list" {
  with_lab(() => {
    expect listed(run_restore("--only Q2 --dry-run")) == ["Q1", "Q2"]
    run = run_restore("--only Q2")
    expect listed(run) == ["Q1", "Q2"] and moved_magnets() == ["Q1", "Q2"]
    expect run.exit_code == 0 and run.stdout.ends_with("\nRestored: 2 of 2\n")
    expect history("Q1") == [55, 35, 37.5, 40] and history("Q2") == [10, 10, 30, 50]
  })
}

// ## Groups that are left for later

test "a group that's left for later is watched, and what happens to it counts in a later run" {
  with_lab(() => {
    save_three()
    place("B", 55, 10, 0)
    event = each(lab.Event.touch("A"), lab.Event.trip("A"), lab.Event.drift("A"))
    Peers.events[3] = event
    Peers.events[4] = :stray("A", 0)
    first = run_restore("--only B")
    expect first.exit_code == 0 and moved_magnets() == ["B"] and not first.stderr.contains("A")

    Peers.clear_faults()
    later = run_restore(each("", "--only A"))
    if event is :touch(_) {
      expect verdict(later, "A") == "left alone: someone else changed A"
    } else {
      expect verdict(later, "A") == "restored"
      expect history("A").last_items(7) == [100, 75, 50, 25, 0, 20, 40]
    }
  })
}

test "a ramp that's due isn't sent while its group is left for later" {
  with_lab(() => {
    Peers.forbidden = "Q2"
    expect run_restore("--only Q1").exit_code == 1

    Peers.forbidden = none
    expect run_restore("--only D").exit_code == 0
    expect history("Q1") == [55] and history("Q2").is_empty()
    expect run_restore().exit_code == 0
    expect_each_sequence_once()
  })
}

// A run with some of the four names, or with none, that may be killed.
data Errand { is_named: [Bool; 4], killed_after: Tenths? }

test "whatever is named in turn, only listed magnets move, and none repeats a step" (
  currents: [(Present, Target); 4],
  headroom: Headroom,
  errands: [Errand; 3],
) {
  set_time_limit(120s)
  names: List<Text> = ["Q1", "Q2", "D", "X"]
  with_lab(() => {
    var targets = Map<Text, Int>()
    for i, (present, target) in currents {
      place(names[i], F64(present))
      targets[names[i]] = target
    }

    write_setup(json.encode(targets))

    // One whole run, with ample power, shows the steps that each magnet needs.
    set_limit(50_000)
    at_first = copy Peers.supplies
    expect run_command("machine.json setup.json whole").exit_code == 0
    needed = names.map(name => history(name))
    Peers.supplies = at_first

    set_limit(currents.sum(((present, _)) => present * present) + headroom)
    for errand in errands {
      var options = "", links = Set<Text>()
      for i, name in names {
        if not errand.is_named[i] { continue }
        options = "--only {name} {options}"
        links.add(Peers.supplies[name].link)
      }

      shown = names.filter(name => links.is_empty() or links.has(Peers.supplies[name].link))
      before = names.map(name => history(name))
      if errand.killed_after is some(tenths) {
        kill_after(100ms * tenths, "machine.json setup.json journal {options}")
        wait(100ms)  // A ramp that it sent may still be on its way.
      } else {
        planned = run_restore("{options} --dry-run")
        run = run_restore(options)
        expect listed(run) == shown and listed(planned).sorted() == shown.sorted()
        if planned.exit_code == 0 { expect run.exit_code == 0 }
        for i, name in names {
          if run.exit_code == 0 and shown.has(name) { expect history(name) == needed[i] }
        }
      }

      for i, name in names { expect shown.has(name) or history(name) == before[i] }
    }

    set_limit(50_000)
    expect run_restore().exit_code == 0 and names.map(name => history(name)) == needed
  })
}

test "whatever fails, a sweep that's left for later gets no ramp, and loses no step" {
  set_time_limit(120s)
  with_lab(() => {
    kill_after(500ms)
    _ = simulate(() => run_restore("--only Q1"))
    expect history("D") == [75]
    expect run_restore().exit_code == 0
    expect_each_sequence_once()
  })
}
