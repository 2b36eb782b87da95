// Magnets that an operator or another restore touches.
import sim
import tasks
import server/scenarios { CommandResult, Peers, run_command, start_command, wait }
import ../lab { Lab }
import ../main { with_lab }
import ./helpers {
  expect_each_sequence_once, expect_rise_to, history, kill_after, run_restore, verdict,
}

with scenarios
with Peers = Lab {}

test "a touch between any two calls stops that group, and no other" {
  with_lab(() => {
    Peers.events[each(2..=28)] = :touch("Q2")
    run = run_restore()
    expect run.exit_code == 1 and verdict(run, "D") == "restored"
    expect verdict(run, "Q1") == "left alone: someone else changed Q2"
    expect run.stdout.ends_with("Restored: 1 of 3\n")
  })
}

test "a magnet that's touched between runs is left alone with its group" {
  with_lab(() => {
    kill_after(each(1s, 5s, 12s))
    before = history("Q2")
    Peers.happen(:touch("Q1"), Clock.now())
    run = run_restore()
    expect verdict(run, "Q2") == "left alone: someone else changed Q1" and history("Q2") == before
    expect verdict(run, "D") == "restored"
  })
}

test "whatever fails, a touched group gets no ramp and isn't listed as restored" {
  set_time_limit(120s)
  with_lab(() => {
    call = each(4, 11)
    Peers.events[call] = :touch("Q1")
    kill_after(100ms)
    first = simulate(() => run_restore())
    last = run_restore()
    expect verdict(first, "Q2") != "restored" and verdict(last, "D") == "restored"
    expect verdict(last, "Q2") == "left alone: someone else changed Q1"
  })
}

test "two restores with their own journals take each other for operators" {
  with_lab(() => {
    sim.set_max_delay(50ms)  // Both begin before a step has ended. The next test has later starts.
    runs = simulate(only: [], () => {
      tasks.map(["one", "two"], folder => run_command("machine.json setup.json {folder}"))
    })

    for name in ["D", "Q1"] {
      expect runs.count(run => verdict(run, name) == "restored") == 1
    }

    expect_each_sequence_once()
  })
}

test "a second restore that begins between two steps takes over, with a whole sequence" {
  with_lab(() => {
    process = start_command("machine.json setup.json one")
    head_start = 200ms * each(0..30)
    wait(head_start)
    second = run_command("machine.json setup.json two")
    expect process.wait_for_exit(1m) is not none

    runs = [CommandResult { stdout: process.stdout() }, second]
    for (name, target) in [("D", 30), ("Q1", 40), ("Q2", 50)] {
      expect runs.count(run => verdict(run, name) == "restored") == 1
      expect_rise_to(target, history(name))
    }

    expect history("D").last_items(7) == [100, 75, 50, 25, 0, 15, 30]
    if head_start == 3800ms { expect history("D") == [75, 100, 100, 75, 50, 25, 0, 15, 30] }
  })
}
