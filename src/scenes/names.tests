// Restoring only the magnets that are named.
import json
import server/scenarios { Peers, read_file, run_command, wait }
import ../lab { Lab }
import ../machine
import ../main { with_lab }
import ./helpers {
  expect_each_sequence_once, Headroom, history, install, kill_after, listed, moved_magnets, place,
  plain, Present, run_restore, save_three, set_limit, Target, Tenths, verdict, write_saved_setup,
  write_setup,
}

with scenarios
with Peers = Lab {}

fn install_three(power_limit_watts: machine.Watts = 1_000_000) {
  magnets = ["A", "B", "C"].map(name => (plain(name), 50.0))
  install(magnets, `{"A": 40, "B": 40, "C": 40}`, power_limit_watts)
}

test "one journal restores the named magnet, then others, and then the rest" {
  with_lab(() => {
    install_three()
    first = run_restore("--only B")
    expect first.exit_code == 0 and moved_magnets() == ["B"] and history("B") == [30, 40]
    expect first.stdout == """
      MAGNET   SAVED     NOW  RESULT
      B       40.000  40.000  restored
      Restored: 1 of 1

      """

    second = run_restore("--only C --only B --only C")
    expect second.exit_code == 0 and moved_magnets() == ["B", "C"]
    expect listed(second) == ["B", "C"] and second.stdout.ends_with("\nRestored: 2 of 2\n")

    third = run_restore()
    expect third.exit_code == 0 and third.stdout.ends_with("\nRestored: 3 of 3\n")
    for name in ["A", "B", "C"] { expect history(name) == [30, 40] }
  })
}

test "a plan has only the named magnet, and the whole machine's power" {
  with_lab(() => {
    install_three(20_000)
    planned = run_restore("--only B --dry-run")
    expect planned.exit_code == 0 and Peers.calls == 1
    expect planned.stdout == """
      MAGNET     NOW            ROUTE  STEPS  GROUP PEAK  PLAN
      B       50.000  30.000 > 40.000      2      2511 W  moves at once
      Drawn now: 7533 of 20000 W

      """
  })
}

test "a named magnet may be unchanged, and nothing is said of the others" {
  with_lab(() => {
    names: List<machine.Name> = ["A", "B", "C", "D"]
    install(names.map(name => (plain(name), 50.0)), `{}`)
    for name in names { place(name, 50, 9, 0) }
    write_saved_setup()
    for name in ["A", "B"] { place(name, 55, 10, 0) }

    run = run_restore("--only B --only C")
    expect moved_magnets() == ["B"] and history("B") == [40, 50]
    expect verdict(run, "B") == "restored" and verdict(run, "C") == "unchanged"
    expect run.exit_code == 0 and run.stdout.ends_with("\nRestored: 1 of 2, unchanged: 1\n")
    expect run.stderr.lines().all(line => line.starts_with("B: ") or line.starts_with("C: "))
  })
}

test "a fault counts against a run only if its magnet is named" {
  with_lab(() => {
    install([(plain("A"), 50), (plain("B"), 50)], `{"A": 40, "B": 40}`)
    Peers.happen(:trip("A"), Clock.now())
    if each(true, false) {
      expect run_restore("--only B --dry-run").exit_code == 0
      run = run_restore("--only B")
      expect run.exit_code == 0 and run.stdout.ends_with("\nRestored: 1 of 1\n")
      expect history("B") == [30, 40] and not run.stderr.contains("A")
    } else {
      expect run_restore("--only A --dry-run").exit_code == 1
      run = run_restore("--only A")
      expect run.exit_code == 1 and run.stdout.ends_with("\nRestored: 0 of 1\n")
      expect verdict(run, "A") == "needs a sweep: A tripped" and Peers.calls == 2
    }
  })
}

test "a name that isn't the setup's is refused before anything is done, as is a bad setup" {
  with_lab(() => {
    install_three()
    (a_amps, options, complaint) = each(
      (40, "--only C", "--only names C, which"),
      (40, "--only b", "--only names b, which"),
      (40, "--only A --only Z", "--only names Z, which"),
      (40, "--only A,B", `--only names "A,B", which`),
      (40, "--only=", `--only names "", which`),
      (0, "--only B", "the saved current of A has to be"),
    )
    write_setup("\{\"A\": {a_amps}, \"B\": 40\}")
    run = run_restore("{options} {each("", "--dry-run")}")
    expect run.exit_code == 2 and run.stdout == "" and run.stderr.contains(complaint)
    expect Peers.calls == 0 and read_file("journal/restore.json") is none
  })
}

test "a named magnet brings those that are linked to it, in step and in the list" {
  with_lab(() => {
    expect listed(run_restore("--only Q2 --dry-run")) == ["Q1", "Q2"]
    run = run_restore("--only Q2")
    expect listed(run) == ["Q1", "Q2"] and moved_magnets() == ["Q1", "Q2"]
    expect run.exit_code == 0 and run.stdout.ends_with("\nRestored: 2 of 2\n")
    expect history("Q1") == [55, 35, 37.5, 40] and history("Q2") == [10, 10, 30, 50]
  })
}

// ## Groups that are left for later

test "a group that's left for later is watched, and what happens to it counts in a later run" {
  with_lab(() => {
    save_three()
    place("B", 55, 10, 0)
    event = each(lab.Event.touch("A"), lab.Event.trip("A"), lab.Event.drift("A"))
    Peers.events[3] = event
    Peers.events[4] = :stray("A", 0)
    first = run_restore("--only B")
    expect first.exit_code == 0 and moved_magnets() == ["B"] and not first.stderr.contains("A")

    Peers.clear_faults()
    later = run_restore(each("", "--only A"))
    if event is :touch(_) {
      expect verdict(later, "A") == "left alone: someone else changed A"
    } else {
      expect verdict(later, "A") == "restored"
      expect history("A").last_items(7) == [100, 75, 50, 25, 0, 20, 40]
    }
  })
}

test "a ramp that's due isn't sent while its group is left for later" {
  with_lab(() => {
    Peers.forbidden = "Q2"
    expect run_restore("--only Q1").exit_code == 1

    Peers.forbidden = none
    expect run_restore("--only D").exit_code == 0
    expect history("Q1") == [55] and history("Q2").is_empty()
    expect run_restore().exit_code == 0
    expect_each_sequence_once()
  })
}

// A run with some of the four names, or with none, that may be killed.
data Errand { is_named: [Bool; 4], killed_after: Tenths? }

test "whatever is named in turn, only listed magnets move, and none repeats a step" (
  currents: [(Present, Target); 4],
  headroom: Headroom,
  errands: [Errand; 3],
) {
  set_time_limit(120s)
  names: List<Text> = ["Q1", "Q2", "D", "X"]
  with_lab(() => {
    var targets = Map<Text, Int>()
    for i, (present, target) in currents {
      place(names[i], F64(present))
      targets[names[i]] = target
    }

    write_setup(json.encode(targets))

    // One whole run, with ample power, shows the steps that each magnet needs.
    set_limit(50_000)
    at_first = copy Peers.supplies
    expect run_command("machine.json setup.json whole").exit_code == 0
    needed = names.map(name => history(name))
    Peers.supplies = at_first

    set_limit(currents.sum(((present, _)) => present * present) + headroom)
    for errand in errands {
      var options = "", links = Set<Text>()
      for i, name in names {
        if not errand.is_named[i] { continue }
        options = "--only {name} {options}"
        links.add(Peers.supplies[name].link)
      }

      shown = names.filter(name => links.is_empty() or links.has(Peers.supplies[name].link))
      before = names.map(name => history(name))
      if errand.killed_after is some(tenths) {
        kill_after(100ms * tenths, "machine.json setup.json journal {options}")
        wait(100ms)  // A ramp that it sent may still be on its way.
      } else {
        planned = run_restore("{options} --dry-run")
        run = run_restore(options)
        expect listed(run) == shown and listed(planned).sorted() == shown.sorted()
        if planned.exit_code == 0 { expect run.exit_code == 0 }
        for i, name in names {
          if run.exit_code == 0 and shown.has(name) { expect history(name) == needed[i] }
        }
      }

      for i, name in names { expect shown.has(name) or history(name) == before[i] }
    }

    set_limit(50_000)
    expect run_restore().exit_code == 0 and names.map(name => history(name)) == needed
  })
}

test "whatever fails, a sweep that's left for later gets no ramp, and loses no step" {
  set_time_limit(120s)
  with_lab(() => {
    kill_after(500ms)
    _ = simulate(() => run_restore("--only Q1"))
    expect history("D") == [75]
    expect run_restore().exit_code == 0
    expect_each_sequence_once()
  })
}
