// Dry runs.
import server/scenarios { Peers, read_file, wait }
import ../lab { Lab }
import ../machine { Magnet }
import ../main { with_lab }
import ./helpers {
  expect_rise_to, Headroom, history, install, kill_after, listed, place, plain, Present,
  run_restore, set_limit, sweeping, swing, Target, verdict, write_setup,
}

with scenarios
with Peers = Lab {}

test "a dry run prints the plan, and changes nothing" {
  with_lab(() => {
    set_limit(14_600)
    run = run_restore("--dry-run")
    expect run.exit_code == 0 and Peers.calls == 1 and read_file("journal/restore.json") is none
    expect run.stdout == """
      MAGNET     NOW                     ROUTE  STEPS  GROUP PEAK  PLAN
      Q1      75.000           35.000 > 40.000      4      8152 W  moves at once
      Q2      10.000           10.000 > 50.000      4      8152 W  moves at once
      D       50.000  100.000 > 0.000 > 30.000      8     10021 W  waits for power
      Drawn now: 8660 of 14600 W

      """

    set_limit(12_000)
    tight = run_restore("--dry-run")
    expect tight.exit_code == 1 and verdict(tight, "D").ends_with("W not enough power")
  })
}

test "a plan lists the groups by their turns, then those that lack power, and then the rest" {
  with_lab(() => {
    magnets = [
      (plain("A"), 10.0),
      (Magnet { ..sweeping("B"), ohms: 5 }, 10.0),
      (Magnet { ..sweeping("C"), ohms: 6 }, 10.0),
      (plain("D"), 10.0),
      (plain("E"), 50.0),
    ]
    install(magnets, `{"A": 40, "B": 40, "C": 40, "D": 40, "E": 40}`, 20_000)
    Peers.happen(:trip("A"), Clock.now())
    expect listed(run_restore("--dry-run")) == ["E", "D", "B", "C", "A"]
  })
}

test "a dry run says which sweeps would be repeated" {
  with_lab(() => {
    Peers.events[5] = :trip("Q2")
    _ = run_restore()
    Peers.clear_faults()
    saved = read_file("journal/restore.json")
    run = run_restore("--dry-run")
    expect verdict(run, "Q1").ends_with("moves at once, and sweeps since Q2 tripped")
    expect run.stdout.lines()[3].ends_with(" restored")
      and read_file("journal/restore.json") == saved
  })
}

test "any setup under any limit goes as its dry run says, and comes from below" (
  currents: [(Present, Target); 4],
  headroom: Headroom,
) {
  set_time_limit(120s)
  names = ["D", "Q1", "Q2", "X"]
  with_lab(() => {
    var saved = List<Text>()
    for i, (present, target) in currents {
      place(names[i], F64(present))
      saved.push("\"{names[i]}\": {target}")
    }

    write_setup("\{{saved.join(", ")}\}")
    set_limit(currents.sum(((present, _)) => present * present) + headroom)
    planned = run_restore("--dry-run")
    run = run_restore()
    if planned.exit_code == 0 { expect run.exit_code == 0 }

    for i, (_, target) in currents {
      sent = history(names[i])
      if verdict(run, names[i]) != "restored" {
        expect verdict(run, names[i]) == "unfinished: not enough power" and sent.is_empty()
        continue
      }

      expect_rise_to(target, sent)
    }
  })
}

test "a plan judges a magnet that's still ramping by where its sweep will begin" {
  with_lab(() => {
    magnets = [(Magnet { ..sweeping("A"), ohms: 2 }, 50.0), (plain("B"), 50.0)]
    install(magnets, `{"A": 40, "B": 40}`)
    Peers.supplies["B"].rating.ramp_time = 20s
    swing("B", 60)
    kill_after(1500ms)

    // B will come to rest at 30 A. Its sweep then fits, but at 40 A it would leave A short.
    set_limit(21_400)
    planned = run_restore("--only B --dry-run")
    expect planned.exit_code == 1 and verdict(planned, "B").contains(" W power is kept for A,")
    expect verdict(run_restore("--only B"), "B") == "unfinished: power is kept for A"
  })
}

// ## Over the limit

test "over the limit, a dry run succeeds only if a magnet will have the power to come back up" {
  with_lab(() => {
    install([(plain("A"), 100), (plain("C"), 0)], `{"A": 40}`, 11_000)
    kill_after(500ms)
    amps = each(100.0, 90.0)
    Peers.happen(:send("C", amps), Clock.now())
    Peers.power_limit = 20_000  // It's the operator who has taken the lab over the limit.
    wait(each(2s, 0s))

    planned = run_restore("--dry-run {each("", "--only A")}")
    run = run_restore()
    if amps == 100 {
      expect planned.exit_code == 1 and verdict(planned, "A").ends_with(" W not enough power")
      expect verdict(run, "A") == "unfinished: not enough power"
      expect history("A") == [76.667, 53.334, 30]
    } else {
      expect planned.exit_code == 0 and run.exit_code == 0
      expect history("A") == [76.667, 53.334, 30, 40]
    }
  })
}

test "over the limit, a plan still counts on the room that one sweep makes for another" {
  with_lab(() => {
    magnets = [(sweeping("A"), 100.0), (sweeping("B"), 50.0), (plain("C"), 0.0)]
    install(magnets, `{"A": 40, "B": 40}`)
    kill_after(500ms)
    wait(2s)

    // A is at 100 A and B at 75 A. B's top takes 10,021 W, A ends at 1,609 W, and C draws 2,511 W.
    set_limit(14_141)
    place("C", 50, 1, 0)
    Peers.power_limit = 18_125  // The lab already draws this, and is taken no further over.
    planned = run_restore("--dry-run")
    expect verdict(planned, "A").ends_with(" W moves at once")
    expect verdict(planned, "B").ends_with(" W waits for power")
    expect planned.exit_code == 0 and run_restore().exit_code == 0
  })
}
