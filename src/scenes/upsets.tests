// Trips and wrong readings.
import server/scenarios { Peers, run_command, start_command, wait }
import ../lab { Lab }
import ../machine { Magnet }
import ../main { with_lab }
import ./helpers {
  borrow_during_sweep, expect_each_sequence_once, history, install, kill_after, moved_magnets,
  place, plain, run_restore, sweeping, swing, verdict, wait_for_ramp, write_saved_setup,
  write_setup,
}

with scenarios
with Peers = Lab {}

// ## Trips

test "after a trip between any two calls, the next run sweeps that group alone" {
  with_lab(() => {
    Peers.events[each(1..=28)] = :trip("Q2")
    run = run_restore()
    expect verdict(run, "Q1") == "needs a sweep: Q2 tripped" and verdict(run, "D") == "restored"
    expect verdict(run_restore(), "Q1") == "needs a sweep: Q2 tripped" and history("Q1").is_empty()

    Peers.clear_faults()
    expect run_restore().exit_code == 0
    expect history("Q1").last_items(7) == [100, 75, 50, 25, 0, 20, 40]
    expect history("Q2").last_items(7) == [100, 75, 50, 25, 0, 25, 50]
    expect history("D").size == 8
  })
}

test "whatever fails, a trip is followed by a whole sweep" {
  set_time_limit(120s)
  with_lab(() => {
    kill_after(3s)
    Peers.happen(:trip("Q2"), Clock.now())
    Peers.clear_faults()
    _ = simulate(() => run_restore())
    expect run_restore().exit_code == 0
    expect history("Q2") == [25, 50, 75, 100, 75, 50, 25, 0, 25, 50]
  })
}

// ## Wrong currents

test "a magnet that strays before its first step is taken starts again from where it is" {
  with_lab(() => {
    Peers.forbidden = "Q1"
    _ = run_restore()

    // Its first step was to be from 75 A to 55 A, and it now reads 5 A.
    Peers.forbidden = none
    Peers.supplies["Q1"].offset = -70
    expect verdict(run_restore(), "Q1") == "not moved: Q1 isn't at its setpoint"

    Peers.supplies["Q1"].offset = -25
    expect run_restore().exit_code == 0
    expect history("Q1") == [62.5, 75, 87.5, 100, 75, 50, 25, 0, 20, 40]
  })
}

test "a finished restore is checked again, and sweeps a magnet that has drifted" {
  with_lab(() => {
    first = run_restore()
    expect run_restore().stdout == first.stdout
    expect_each_sequence_once()

    Peers.happen(:drift("Q1"), Clock.now())
    expect run_restore().exit_code == 0
    expect history("Q1")[4..].last_items(7) == [100, 75, 50, 25, 0, 20, 40]
  })
}

test "a magnet that swings past the end of its range, where it started, needs a sweep" {
  with_lab(() => {
    install([(plain("A"), 100)], `{"A": 40}`)
    swing("A", 160)
    run = run_restore()
    expect verdict(run, "A") == "needs a sweep: A wasn't where it had been sent"
    expect run.exit_code == 1 and history("A") == [76.667]

    wait(1s)
    expect run_restore().exit_code == 0 and history("A")[1..] == [100, 75, 50, 25, 0, 20, 40]
  })
}

test "a magnet that starts outside its range may come toward it, and not go further out" {
  with_lab(() => {
    install([(Magnet { ..plain("A"), min_amps: 50, step_amps: 5 }, 0)], `{"A": 70}`)
    amps = each(25.0, -5.0)
    swing("A", amps)
    run = run_restore()
    if amps == 25 {
      expect verdict(run, "A") == "restored" and history("A") == [50, 55, 60, 65, 70]
    } else {
      expect verdict(run, "A") == "needs a sweep: A wasn't where it had been sent"
      expect history("A") == [50]
    }
  })
}

// ## Readings that are far from their setpoints

const a_not_moved = "not moved: A isn't at its setpoint"

test "a magnet with a dead meter isn't moved, and the same journal takes it once that's mended" {
  with_lab(() => {
    install([(plain("A"), 90), (plain("B"), 50)], `{"A": 40, "B": 40}`)
    Peers.supplies["A"].meter = 0
    planned = run_restore("--dry-run")
    run = run_restore()
    expect planned.exit_code == 1 and planned.stdout.lines()[2].ends_with("  {a_not_moved}")
    expect run.exit_code == 1 and verdict(run, "A") == a_not_moved
    expect moved_magnets() == ["B"] and history("B") == [30, 40]
    expect run.stdout.ends_with("\nRestored: 1 of 2\n")

    Peers.supplies["A"].meter = none
    expect run_restore().exit_code == 0 and history("A") == [70, 50, 30, 40]
  })
}

test "a magnet whose meter comes right while others move starts in that same run" {
  with_lab(() => {
    install([(plain("A"), 90), (plain("B"), 50)], `{"A": 40, "B": 40}`)
    Peers.supplies["A"].meter = 0
    process = start_command("machine.json setup.json journal")
    wait_for_ramp("B", 30)
    Peers.supplies["A"].meter = none
    expect process.wait_for_exit(1m) == 0 and history("A") == [70, 50, 30, 40]
    expect process.stderr().starts_with("A: {a_not_moved}\n")
    expect process.stdout().ends_with("\nRestored: 2 of 2\n")
  })
}

test "a setpoint that an unknown trip left behind takes a ramp by hand, and then a new journal" {
  with_lab(() => {
    install([(sweeping("A"), 90)], `{"A": 40}`)
    place("A", 90, 1, 1)
    Peers.supplies["A"].offset = -90
    run = run_restore()
    expect run.exit_code == 1 and verdict(run, "A") == a_not_moved and Peers.calls == 1

    Peers.happen(:send("A", 0), Clock.now())
    wait(2s)
    expect verdict(run_restore(), "A") == "left alone: someone else changed A"

    Peers.supplies["A"].is_touched = false  // That was before the new journal began.
    expect run_command("machine.json setup.json other").exit_code == 0
    expect history("A") == [25, 50, 75, 100, 75, 50, 25, 0, 20, 40]
  })
}

test "a link is refused if a magnet reads over a step from its setpoint, and not at just a step" {
  with_lab(() => {
    install([(plain("A"), 50), (plain("B"), 75)], `{"A": 40, "B": 40}`, links: [["A", "B"]])
    offset = each(-25.001, -25.0)
    Peers.supplies["B"].offset = offset
    run = run_restore()
    if offset == -25 {
      expect run.exit_code == 0 and history("A") == [30, 40] and history("B") == [30, 40]
    } else {
      expect run.exit_code == 1 and Peers.calls == 1
      expect verdict(run, each("A", "B")) == "not moved: B isn't at its setpoint"
    }
  })
}

// Saves A at 90 A, and has it trip and be cleared with its setpoint still there.
fn leave_setpoint_behind() {
  install([(plain("A"), 90)], `{}`)
  write_saved_setup()
  place("A", 90, 1, 1)
  Peers.supplies["A"].offset = -90
}

test "a magnet whose trip left its setpoint behind is swept from where it reads" {
  with_lab(() => {
    leave_setpoint_behind()
    expect verdict(run_restore(), "A") == "restored"
    expect history("A") == [25, 50, 75, 100, 75, 50, 25, 0, 22.5, 45, 67.5, 90]
  })
}

test "a meter that dies during a route stops it, and no sweep begins from what it reads" {
  with_lab(() => {
    leave_setpoint_behind()
    process = start_command("machine.json setup.json journal")
    wait(5s)
    Peers.supplies["A"].meter = 0
    expect process.wait_for_exit(1m) == 1 and history("A") == [25, 50, 75]

    wait(2s)
    run = run_restore()
    expect verdict(run, "A") == a_not_moved and run.stderr == "A: {a_not_moved}\n"
    expect history("A") == [25, 50, 75]
  })
}

test "a touch, a fault and a current that's out of reach are reported before a dead meter" {
  with_lab(() => {
    (b_amps, event, expected) = each(
      (50.0, lab.Event.touch("B"), "left alone: someone else changed B"),
      (50.0, lab.Event.trip("B"), "needs a sweep: B tripped"),
      (0.0, lab.Event.drift("B"), "not moved: the saved current of B is out of reach"),
    )
    install([(plain("A"), 90), (plain("B"), b_amps)], `{}`, links: [["A", "B"]])
    write_saved_setup()
    Peers.supplies["A"].meter = 0
    Peers.happen(event, Clock.now())
    expect verdict(run_restore(), "A") == expected and moved_magnets().is_empty()
  })
}

test "a group that's refused for its reading isn't waited for, and is kept no power" {
  with_lab(() => {
    borrow_during_sweep(1)
    Peers.supplies["X"].rating.ramp_time = 1h
    amps = each(0.0, 80.0)
    Peers.supplies["A"].meter = amps
    process = start_command("machine.json setup.json journal")
    expect process.wait_for_exit(10s) == 1 and history("B") == [10, 35, 60]
    expect moved_magnets() == ["B"] and process.stdout().contains(a_not_moved)
  })
}

test "a setpoint that a trip left behind is still excused if the sweep is spoiled before any ramp" {
  with_lab(() => {
    leave_setpoint_behind()
    if each(false, true) {
      write_setup(`{"A": 90}`)
      Peers.supplies["A"].is_faulted = true
      expect verdict(run_restore(), "A") == "needs a sweep: A tripped"
      Peers.clear_faults()
    }

    // The last of its current dies away while it's locked out.
    Peers.supplies["A"].offset = -89
    Peers.forbidden = "A"
    expect verdict(run_restore(), "A") == "unfinished: the server refused a ramp with 403"

    Peers.supplies["A"].offset = -90
    Peers.forbidden = none
    expect run_restore().exit_code == 0
    expect history("A") == [25, 50, 75, 100, 75, 50, 25, 0, 22.5, 45, 67.5, 90]
  })
}
