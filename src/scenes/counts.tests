// Restoring from a setup that has counts.
import server/scenarios { Peers, read_file, run_command, wait, write_file }
import ../lab { Lab }
import ../main { with_lab }
import ./helpers {
  history, install, kill_after, moved_magnets, OneOfThree, place, plain, run_restore, save_machine,
  save_three, Tenths, verdict, write_saved_setup,
}

with scenarios
with Peers = Lab {}

// Writes a setup that has A at 40 A and B at 50 A, with these counts.
fn write_counts(counts: Str?) {
  more = counts.map(text => ", \"counts\": {text}") else ""
  write_file("setup.json", "\{\"amps\": \{\"A\": 40, \"B\": 50\}{more}\}")
}

const a_counts = `"A": {"revision": 0, "trips": 0}`
const b_counts = `"B": {"revision": 0, "trips": 0}`

test "counts have to name just the magnets that have currents" {
  with_lab(() => {
    install([(plain("A"), 40), (plain("B"), 50), (plain("C"), 0)], `{}`)
    (counts, complaint) = each(
      ("\{{a_counts}\}", "counts leave out B"),
      ("\{{a_counts}, {b_counts}, {b_counts.replace("B", "C")}\}", "counts for C, but no current"),
      ("\{{a_counts}, {b_counts.replace("0", "-1")}\}", "revision"),
      ("\{\}", "counts leave out A"),
      ("null", "counts"),
    )
    write_counts(counts)
    run = run_restore()
    expect run.exit_code == 2 and run.stderr.contains(complaint) and Peers.calls == 0
  })
}

test "a journal is refused if counts have been changed, added or removed" {
  with_lab(() => {
    install([(plain("A"), 30), (plain("B"), 30)], `{}`)
    choices: List<Text?> = [
      none,
      "\{{a_counts}, {b_counts}\}",
      "\{{a_counts}, {b_counts.replace("0,", "1,")}\}",
      "\{{a_counts}, {b_counts.replace("0\}", "1\}")}\}",
    ]
    (first, second) = (each(0..4), each(0..4))
    write_counts(choices[first])
    expect run_restore().exit_code == 0

    write_counts(choices[second])
    expect run_restore().exit_code == if first == second { 0 } else { 3 }
  })
}

// ## Trips since the save

// Saves the linked A and B, and then has A trip and be cleared.
fn trip_after_save() {
  install([(plain("A"), 40), (plain("B"), 50)], `{}`, links: [["A", "B"]])
  place("A", 40, 17, 1)
  place("B", 50, 9, 0)
  write_saved_setup()
  place("A", 0, 18, 2)
}

test "a group that has tripped since the save is swept by the first run" {
  with_lab(() => {
    trip_after_save()
    planned = run_restore("--dry-run")
    expect planned.exit_code == 0
    expect verdict(planned, each("A", "B"))
      .ends_with(" W moves at once, and sweeps since A tripped")

    for _ in 0..2 {
      run = run_restore()
      expect run.exit_code == 0 and run.stdout.ends_with("\nRestored: 2 of 2\n")
      expect history("A") == [25, 50, 75, 100, 75, 50, 25, 0, 20, 40]
      expect history("B") == [62.5, 75, 87.5, 100, 75, 50, 25, 0, 25, 50]
    }
  })
}

test "a new journal doesn't let a group off the sweep that an old one began" {
  with_lab(() => {
    trip_after_save()
    kill_after(500ms)
    wait(2s)
    expect history("A") == [25] and history("B") == [62.5]

    expect run_command("machine.json setup.json other").exit_code == 0
    expect history("A").last_items(7) == [100, 75, 50, 25, 0, 20, 40]
    expect history("B").last_items(7) == [100, 75, 50, 25, 0, 25, 50]
  })
}

test "a magnet whose counts don't add up is swept" {
  with_lab(() => {
    install([(plain("A"), 40)], `{}`)
    place("A", 40, 17, 1)
    write_saved_setup()
    (revision, trips) = each((0, 0), (18, 3), (16, 1), (20, 0), (17, 2))
    place("A", 40, revision, trips)
    expect verdict(run_restore("--dry-run"), "A")
      .ends_with(" W moves at once, and sweeps since A's counts don't add up")
    expect run_restore().exit_code == 0 and history("A") == [60, 80, 100, 75, 50, 25, 0, 20, 40]
  })
}

test "a sweep is put down to the group's first magnet that calls for one" {
  with_lab(() => {
    trip_after_save()
    (revision, trips, cause) = each((18, 2, "A tripped"), (18, 1, "B's counts don't add up"))
    place("A", 0, revision, trips)
    place("B", 50, 0, 0)
    expect verdict(run_restore("--dry-run"), "A").ends_with(", and sweeps since {cause}")
  })
}

test "a fault that's still there, or a touch, stops a group that has to sweep" {
  with_lab(() => {
    trip_after_save()
    (event, expected) = each(
      (lab.Event.trip("B"), "needs a sweep: B tripped"),
      (lab.Event.touch("B"), "left alone: someone else changed B"),
    )
    Peers.happen(event, Clock.now())
    run = run_restore()
    expect run.exit_code == 1 and verdict(run, "A") == expected and Peers.calls == 1
  })
}

// ## Mixtures after a save

type Happening =
  | trips(OneOfThree)
  | is_put_back(OneOfThree)  // An operator sends it to its saved current.
  | drifts(OneOfThree)
  | all_settle
  | run_is_killed(Tenths)
  | run_ends
  | new_journal

test "whatever follows a save, no trip goes unswept and no change is overlooked" (
  happenings: [Happening; 8],
) {
  set_time_limit(120s)
  (names, targets, links) = (["D", "Q1", "Q2"], [50.0, 75.0, 10.0], ["D", "Q", "Q"])
  with_lab(() => {
    write_file("setup.json", save_machine().stdout)

    // These hold links. `strayed` has those that a whole run has seen adrift.
    var tripped = Set<Text>(), ramped = Set<Text>(), strayed = Set<Text>(), journals = 0
    for happening in (copy happenings[..]) + [:all_settle, :run_ends] {
      command = "machine.json setup.json journal{journals}"
      match happening {
        :trips(i) => {
          Peers.happen(:trip(names[i]), Clock.now())
          Peers.clear_faults()
          tripped.add(links[i])
        }
        :is_put_back(i) => {
          Peers.happen(:send(names[i], targets[i]), Clock.now())
          has_begun = read_file("journal{journals}/restore.json") is not none
          Peers.supplies[names[i]].is_touched = has_begun
          ramped.add(links[i])
        }
        :drifts(i) => Peers.happen(:drift(names[i]), Clock.now())
        :all_settle => for name in names { Peers.happen(:stray(name, 0), Clock.now()) }
        :run_is_killed(tenths) => kill_after(100ms * tenths, command)
        :new_journal => {
          journals += 1
          for name in names { Peers.supplies[name].is_touched = false }
        }
        :run_ends => {
          for i, name in names {
            if Peers.supplies[name].offset != 0 { strayed.add(links[i]) }
          }

          run = run_command(command)
          expect verdict(run, "X") == "unchanged" and history("X").is_empty()
          for i, name in names {
            if verdict(run, name) == "unchanged" {
              expect not tripped.union(ramped).union(strayed).has(links[i])
              expect history(name).is_empty()
            } else if verdict(run, name) == "restored" and tripped.has(links[i]) {
              top = history(name).find_last_where(amps => amps == 100) else panic("it wasn't swept")
              expect history(name)[top..].first_items(5) == [100, 75, 50, 25, 0]
            }
          }

          if names.all(
            name => Peers.supplies[name].offset == 0 and not Peers.supplies[name].is_touched
          ) {
            expect run.exit_code == 0
          }
        }
      }

      wait(2s)
    }
  })
}

test "whatever fails, a trip since the save gets one sweep, and an unchanged group no ramp" {
  set_time_limit(120s)
  with_lab(() => {
    save_three()
    place("B", 0, 10, 1)
    _ = simulate(() => run_restore())
    expect run_restore().stdout.ends_with("\nRestored: 1 of 3, unchanged: 2\n")
    expect moved_magnets() == ["B"] and history("B") == [25, 50, 75, 100, 75, 50, 25, 0, 25, 50]
  })
}
