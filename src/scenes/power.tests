// Sharing the power limit.
import server/scenarios { Peers, read_file, start_command, wait }
import ../lab { Lab }
import ../machine { Magnet }
import ../main { with_lab }
import ./helpers {
  borrow_during_sweep, expect_each_sequence_once, expect_rise_to, Headroom, history, install,
  kill_after, listed, moved_magnets, OneOfThree, place, plain, refused_with_403, run_restore,
  set_limit, sweeping, Tenths, verdict, wait_for_ramp, write_saved_setup, write_setup,
}

with scenarios
with Peers = Lab {}

test "a sweep waits for the power that it needs" {
  with_lab(() => {
    set_limit(14_600)  // D's top fits only once Q1 has come down.
    expect run_restore().exit_code == 0 and Peers.most_power == 14_500
    expect_each_sequence_once()
  })
}

test "a group that can't fit isn't started" {
  with_lab(() => {
    set_limit(12_000)
    run = run_restore()
    expect run.exit_code == 1 and verdict(run, "Q1") == "restored"
    expect verdict(run, "D") == "unfinished: not enough power" and history("D").is_empty()
  })
}

test "a magnet doesn't dip if it would have no power to come back up" {
  with_lab(() => {
    write_setup(`{"X": 20}`)
    set_limit(8_625)  // This is just what the magnets draw, with nothing for their tolerances.
    expect verdict(run_restore(), "X") == "unfinished: not enough power" and history("X").is_empty()
  })
}

test "an unchanged magnet counts toward the power" {
  with_lab(() => {
    magnets = [(plain("A"), 80.0), (plain("B"), 40.0)]
    install(magnets, `{}`, 15_000)
    write_saved_setup()
    place("B", 0, 1, 1)
    run = run_restore()
    expect verdict(run, "A") == "unchanged" and verdict(run, "B") == "unfinished: not enough power"
    expect run.exit_code == 1 and moved_magnets().is_empty()

    install(magnets, `{}`, 17_000)
    write_saved_setup()
    place("B", 0, 1, 1)
    expect run_restore().exit_code == 0 and moved_magnets() == ["B"]
    expect history("B") == [25, 50, 75, 100, 75, 50, 25, 0, 20, 40]

    write_saved_setup()  // This differs only in B's counts.
    expect run_restore().exit_code == 3
  })
}

// A run that's killed, with a magnet whose ramps are refused in it, and one that trips after it.
data Attempt { headroom: Headroom, tenths: Tenths, refused: OneOfThree?, tripped: OneOfThree? }

test "runs that are cut short keep to a limit that changes between them" (attempts: [Attempt; 4]) {
  set_time_limit(120s)
  names = ["D", "Q1", "Q2"]
  with_lab(() => {
    var has_to_sweep = List<Text>()
    for attempt in attempts {
      drawn = Peers.supplies.values().sum(supply => supply.setpoint.powi(2))
      set_limit((drawn.ceil().to_int() else panic("it's a whole number")) + attempt.headroom)
      Peers.forbidden = attempt.refused.map(i => "{names[i]}")
      kill_after(100ms * attempt.tenths)

      wait(2s)
      if attempt.tripped is some(i) {
        Peers.happen(:trip(names[i]), Clock.now())

        // Until a run has saved, the restore hasn't begun, and this is like any older trip.
        if read_file("journal/restore.json") is not none { has_to_sweep.push(names[i]) }
      }

      Peers.clear_faults()
    }

    Peers.forbidden = none
    set_limit(40_000)
    expect run_restore().exit_code == 0
    for i, target in [30, 40, 50] { expect_rise_to(target, history(names[i])) }
    for name in has_to_sweep {
      expect history(name).last_items(7)[..5] == [100, 75, 50, 25, 0]
    }
  })
}

// ## Power that an operator borrows

test "a ramp that wasn't taken isn't sent again once an operator has used its power" {
  with_lab(() => {
    write_setup(`{"D": 30}`)
    set_limit(16_500)
    place("D", 75)
    Peers.forbidden = "D"
    if each(false, true) { Peers.supplies["D"].replies = [503] }  // Then its power is still kept.
    expect verdict(run_restore(), "D") == "unfinished: the server refused a ramp with 403"

    // The machine now draws 14,950 W, and D's step to 100 A would add 4,375 W.
    Peers.forbidden = none
    place("X", 60)
    expect verdict(run_restore(), "D") == "unfinished: not enough power" and history("D").is_empty()

    place("X", 20)
    expect run_restore().exit_code == 0 and history("D") == [100, 75, 50, 25, 0, 15, 30]
  })
}

test "power is kept for a sweep that has lost some, until the operator gives it back" {
  with_lab(() => {
    borrow_during_sweep(35)
    for _ in 0..2 {
      run = run_restore()
      expect run.exit_code == 1 and history("A") == [75] and history("B").is_empty()
      expect verdict(run, "A") == "unfinished: not enough power"
      expect verdict(run, "B") == "unfinished: power is kept for A"
    }

    planned = run_restore("--dry-run")
    expect planned.exit_code == 1 and verdict(planned, "A").ends_with(" W not enough power")
    expect verdict(planned, "B").ends_with(" W power is kept for A")

    Peers.happen(:send("X", 0), Clock.now())
    expect run_restore().exit_code == 0
    expect history("A") == [75, 100, 75, 50, 25, 0, 20] and history("B") == [10, 35, 60]
  })
}

test "a group that wouldn't fit anyway isn't said to be held back" {
  with_lab(() => {
    borrow_during_sweep(45)
    run = run_restore()
    expect verdict(run, each("A", "B")) == "unfinished: not enough power"
    expect history("B").is_empty()
  })
}

type Borrowed = Int where 0 <= it <= 50
type Modest = Int where 10 <= it <= 70

test "whatever was borrowed from a sweep, all are restored once it's given back" (
  borrowed: Borrowed,
  targets: (Modest, Modest),
) {
  set_time_limit(120s)
  with_lab(() => {
    borrow_during_sweep(F64(borrowed))
    write_setup("\{\"A\": {targets.0}, \"B\": {targets.1}\}")
    _ = run_restore()
    Peers.happen(:send("X", 0), Clock.now())
    expect run_restore().exit_code == 0
  })
}

test "a group that gives power back may start, and frees a sweep and the group behind it" {
  with_lab(() => {
    small = Magnet { ..plain("G"), max_amps: 50 }
    magnets = [(sweeping("A"), 50.0), (plain("B"), 10.0), (small, 40.0), (plain("X"), 0.0)]
    install(magnets, `{"A": 20, "B": 60, "G": 10}`, 12_500)
    Peers.supplies["G"].is_faulted = true
    Peers.events[3] = :send("X", 35)
    expect verdict(run_restore(), "B") == "unfinished: power is kept for A"

    Peers.clear_faults()
    expect run_restore().exit_code == 0 and history("A") == [75, 100, 75, 50, 25, 0, 20]
  })
}

test "no power is kept for a group that's stopped for another reason" {
  with_lab(() => {
    borrow_during_sweep(35)
    match each(0..3) {
      0 => Peers.forbidden = "A"
      1 => Peers.events[4] = :trip("A")
      else => Peers.events[4] = :touch("A")
    }

    expect verdict(run_restore(), "B") == "restored"
  })
}

test "power is still said to be kept for a sweep when the patience runs out" {
  with_lab(() => {
    borrow_during_sweep(35)
    Peers.supplies["X"].rating.ramp_time = 1h
    run = run_restore("--patience 1m")
    expect verdict(run, "A") == "unfinished: not enough power"
    expect verdict(run, "B") == "unfinished: power is kept for A"
  })
}

test "in an overload, a sweep with ramp_watts stays at its top until the power is given back" {
  with_lab(() => {
    magnets = [(Magnet { ..sweeping("A"), ramp_watts: 500 }, 50.0), (plain("X"), 0.0)]
    install(magnets, `{"A": 40}`, 11_000)
    process = start_command("machine.json setup.json journal")
    wait_for_ramp("A", 100)
    Peers.happen(:send("X", 40), Clock.now())
    expect process.wait_for_exit(1m) == 1 and history("A") == [75, 100]
    expect process.stdout().contains("  unfinished: not enough power\n")

    Peers.happen(:send("X", 0), Clock.now())
    wait(2s)
    expect run_restore().exit_code == 0 and history("A")[2..] == [75, 50, 25, 0, 20, 40]
  })
}

// ## Power for ramps that were refused

// B fits beside A at 75 A, and not beside A's first step, which is to 100 A.
fn lock_out_a() {
  install([(sweeping("A"), 75), (plain("B"), 10)], `{"A": 40, "B": 40}`, 11_000)
  Peers.forbidden = "A"
}

test "a magnet that's locked out takes no power from another" {
  with_lab(() => {
    lock_out_a()
    if each(false, true) {
      expect verdict(run_restore("--only A"), "A") == refused_with_403
    }

    run = run_restore()
    expect verdict(run, "B") == "restored" and history("B") == [10, 25, 40]
    expect verdict(run, "A") == refused_with_403 and run.exit_code == 1
  })
}

test "a ramp keeps its power if a call for it got no answer, or none that was saved" {
  with_lab(() => {
    lock_out_a()
    if each(false, true) {
      Peers.supplies["A"].hangs = 1
    } else {
      Peers.reply_delay_ms = 1000
      kill_after(1500ms)
      expect Peers.calls == 2
    }

    for _ in 0..2 {
      run = run_restore()
      expect verdict(run, "A") == refused_with_403 and history("B").is_empty()
      expect verdict(run, "B") == "unfinished: not enough power"
    }
  })
}

table Reply | status: Int? {
  taken     | none
  forbidden | 403
  malformed | 400
  conflict  | 409
  broken    | 503
  dropped   | 0
}

test "whatever the answers, power is counted for just the ramps that could still arrive" (
  replies: [[Reply; 8]; 2],
) {
  set_time_limit(120s)
  with_lab(() => {
    // With its ramp_watts, even a step down shows in the sum.
    magnets = ["A", "B"].map(name => (Magnet { ..sweeping(name), ramp_watts: 500 }, 50.0))
    install(magnets, `{"A": 40, "B": 40}`, links: [["A", "B"]])
    for i, name in ["A", "B"] {
      Peers.supplies[name].replies = replies[i].map(reply => reply.status)
    }

    for _ in 0..4 {
      _ = run_restore("--patience 2500ms")
      wait(2s)
      watts = Peers.supplies.values().sum(supply => {
        amps = max(supply.setpoint, supply.in_doubt else 0) + 0.1
        (amps * amps).ceil() + if supply.in_doubt is none { 0 } else { 500 }
      })

      expect run_restore("--dry-run").stdout.lines().last() == "Drawn now: {watts} of 1000000 W"
    }
  })
}

test "a refusal is saved at once, and a later run keeps power again before it sends that ramp" {
  with_lab(() => {
    lock_out_a()
    kill_after(500ms)
    expect run_restore("--dry-run").stdout.ends_with("Drawn now: 5744 of 11000 W\n")

    Peers.supplies["A"].hangs = 1
    kill_after(500ms)
    expect run_restore("--dry-run").stdout.ends_with("Drawn now: 10124 of 11000 W\n")

    Peers.forbidden = none
    expect run_restore().exit_code == 0 and history("A") == [100, 75, 50, 25, 0, 20, 40]
  })
}

// ## Power and groups that are left for later

test "neither a run nor its plan counts on power from a group that's left for later" {
  with_lab(() => {
    set_limit(14_600)  // D's top fits only once Q1 has come down.
    planned = run_restore("--only D --dry-run")
    expect planned.exit_code == 1 and verdict(planned, "D").ends_with(" W not enough power")

    run = run_restore("--only D")
    expect run.exit_code == 1 and verdict(run, "D") == "unfinished: not enough power"
    expect Peers.calls == 2
  })
}

test "a named magnet doesn't wait for a group that hasn't begun, or for others' ramps to end" {
  with_lab(() => {
    borrow_during_sweep(1)
    Peers.supplies["X"].rating.ramp_time = 1h
    expect verdict(run_restore("--only B --dry-run"), "B").ends_with(" W moves at once")

    process = start_command("machine.json setup.json journal --only B")
    expect process.wait_for_exit(10s) == 0 and moved_magnets() == ["B"]
  })
}

test "a named magnet doesn't take for good the room of a sweep that's left for later" {
  with_lab(() => {
    borrow_during_sweep(each(0.0, 35.0))
    kill_after(1500ms)
    wait(2s)

    planned = run_restore("--only B --dry-run")
    expect planned.exit_code == 1 and listed(planned) == ["B"]
    expect verdict(planned, "B").ends_with(" W power is kept for A")

    run = run_restore("--only B")
    expect run.exit_code == 1 and verdict(run, "B") == "unfinished: power is kept for A"
    expect run.stderr == "" and history("A") == [75] and history("B").is_empty()

    Peers.happen(:send("X", 0), Clock.now())
    expect run_restore("--only B --only A").exit_code == 0
    expect history("A") == [75, 100, 75, 50, 25, 0, 20] and history("B") == [10, 35, 60]
  })
}

test "a named magnet may sweep in the room of one that's left for later, if it gives enough back" {
  with_lab(() => {
    // A's top takes 10,021 W, and B ends at 907 W.
    limit = each(10_927, 10_928)
    install([(sweeping("A"), 0), (sweeping("B"), 10)], `{"A": 20, "B": 30}`, limit)
    kill_after(500ms, "machine.json setup.json journal --only A")

    planned = run_restore("--only B --dry-run")
    run = run_restore("--only B")
    expected = if limit == 10_928 { "restored" } else { "unfinished: power is kept for A" }
    expect verdict(run, "B") == expected and planned.exit_code == run.exit_code
    expect history("A") == [25]

    expect run_restore().exit_code == 0 and history("A") == [25, 50, 75, 100, 75, 50, 25, 0, 20]
  })
}
