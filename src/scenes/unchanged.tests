// Groups that get no command, since they're as they were saved or out of reach.
import server/scenarios { Peers, read_file, wait, write_file }
import ../lab { Lab }
import ../main { with_lab }
import ./helpers {
  history, install, moved_magnets, place, plain, run_restore, save_three, verdict,
  write_saved_setup, write_setup,
}

with scenarios
with Peers = Lab {}

test "magnets that are as they were saved get no command" {
  with_lab(() => {
    save_three()
    planned = run_restore("--dry-run")
    expect planned.exit_code == 0
    expect planned.stdout.lines()[1..4].all(row => row.ends_with("  unchanged"))

    for _ in 0..2 {
      run = run_restore()
      expect run.exit_code == 0 and moved_magnets().is_empty()
      expect run.stdout == """
        MAGNET   SAVED     NOW  RESULT
        A       40.000  40.100  unchanged
        B       50.000  50.000  unchanged
        C        0.000   0.000  unchanged
        Restored: 0 of 3, unchanged: 3

        """
    }
  })
}

test "a magnet that was ramped since the save is restored, even if it was put back" {
  with_lab(() => {
    save_three()
    (amps, revision) = each((55.0, 10), (50.0, 11))
    place("B", amps, revision, 0)
    run = run_restore()
    expect run.exit_code == 0 and run.stdout.ends_with("\nRestored: 1 of 3, unchanged: 2\n")
    expect moved_magnets() == ["B"] and history("B") == [40, 50]
  })
}

test "a saved current that was edited by less than the tolerance is restored" {
  with_lab(() => {
    save_three()
    saved = read_file("setup.json") else panic("it was just written")
    write_file("setup.json", saved.replace(`"B":50`, `"B":50.05`))
    expect run_restore().exit_code == 0
    expect moved_magnets() == ["B"] and history("B") == [40.05, 50.05]
  })
}

test "a later run leaves a touched group alone, and sweeps one that has drifted" {
  with_lab(() => {
    save_three()
    _ = run_restore()
    Peers.happen(:stray("A", 0.101), Clock.now())
    Peers.happen(:send("B", 55), Clock.now())
    wait(2s)

    run = run_restore()
    expect verdict(run, "B") == "left alone: someone else changed B"
    expect verdict(run, "A") == "restored" and moved_magnets() == ["A"]
    expect history("A").last_items(7) == [100, 75, 50, 25, 0, 20, 40]
    expect run.exit_code == 1 and run.stdout.ends_with("\nRestored: 1 of 3, unchanged: 1\n")
  })
}

test "an unchanged magnet that drifts for one poll needs a sweep" {
  with_lab(() => {
    save_three()
    place("B", 55, 10, 0)
    Peers.events[3] = :stray("A", 0.101)
    Peers.events[4] = :stray("A", 0)
    run = run_restore()
    expect verdict(run, "A") == "needs a sweep: A wasn't where it had been sent"
    expect run.exit_code == 1 and moved_magnets() == ["B"]

    expect verdict(run_restore(), "A") == "restored"
    expect history("A") == [60, 80, 100, 75, 50, 25, 0, 20, 40]
  })
}

test "an unchanged magnet that trips needs a sweep" {
  with_lab(() => {
    save_three()
    place("A", 45, 18, 1)
    Peers.events[each(2..=10)] = :trip("B")
    expect verdict(run_restore(), "B") == "needs a sweep: B tripped" and moved_magnets() == ["A"]

    Peers.clear_faults()
    expect run_restore().exit_code == 0
    expect history("B") == [25, 50, 75, 100, 75, 50, 25, 0, 25, 50]
  })
}

// ## Currents that are out of reach

const c_not_moved = "not moved: the saved current of C is out of reach"

test "a magnet that was saved switched off isn't moved back, and the others go on" {
  with_lab(() => {
    save_three()
    place("B", 55, 10, 0)
    place("C", 20, 1, 0)
    run = run_restore()
    expect verdict(run, "B") == "restored" and history("B") == [40, 50]
    expect verdict(run, "C") == c_not_moved and moved_magnets() == ["B"]
    expect run.exit_code == 1 and run.stdout.ends_with("\nRestored: 1 of 3, unchanged: 1\n")

    write_setup(`{"A": 40, "B": 50, "C": 0}`)
    expect run_restore().exit_code == 2
  })
}

test "whatever changes a group that's out of reach, and whenever, it's said not to be moved" {
  with_lab(() => {
    magnets = [(plain("D"), 0.0), (plain("B"), 50.0), (plain("C"), each(-5.0, 9.999, 100.001))]
    install(magnets, `{}`, links: [["B", "C", "D"]])
    write_saved_setup()
    if each(false, true) { expect run_restore().exit_code == 0 }

    match each(0..5) {
      0 => Peers.happen(:touch("B"), Clock.now())
      1 => Peers.happen(:drift("B"), Clock.now())
      2 => Peers.happen(:trip("B"), Clock.now())
      3 => place("B", 50, 2, 1)
      else => place("B", 50, 0, 1)
    }

    planned = run_restore("--dry-run")
    expect planned.exit_code == 1
    expect planned.stdout.lines()[1..4].all(row => row.ends_with("  {c_not_moved}"))
    for _ in 0..2 {
      run = run_restore()
      expect run.exit_code == 1 and verdict(run, "B") == c_not_moved and moved_magnets().is_empty()
      expect run.stderr == "B, C, D: {c_not_moved}\n"
      Peers.happen(:stray("B", 0), Clock.now())
      Peers.clear_faults()
    }
  })
}
