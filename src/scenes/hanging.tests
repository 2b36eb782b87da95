// Supplies whose ramp calls hang.
import server/scenarios { CommandResult, Peers, start_command, wait }
import ../lab { Lab }
import ../machine { Magnet }
import ../main { with_lab }
import ./helpers { history, install_alike, OneOfThree, plain, run_restore, sweeping, verdict }

with scenarios
with Peers = Lab {}

// ## From the start

// Puts this many magnets in the lab, with no links and with power for all of them.
fn install_unlinked(count: Size) {
  magnets = List.filled_by(count, i => plain("M{i}"))
  install_alike(magnets, 700ms)
  Peers.reply_delay_ms = 20  // A real poll takes some time, which counts toward its age.
}

test "eight magnets whose ramps hang don't hold up a ninth" {
  with_lab(() => {
    install_unlinked(9)
    for i in 0..8 { Peers.hang("M{i}") }
    run = run_restore("--patience 1m")
    expect verdict(run, "M0") == "unfinished: the server didn't answer a ramp"
    expect verdict(run, "M8") == "restored"
  })
}

test "whichever magnets hang, all the others are restored" (is_answering: [Bool; 24]) {
  set_time_limit(120s)
  with_lab(() => {
    install_unlinked(24)
    for i, answers in is_answering {
      if not answers { Peers.hang("M{i}") }
    }

    run = run_restore("--patience 30s")
    for i, answers in is_answering { expect (verdict(run, "M{i}") == "restored") == answers }
  })
}

test "a ramp that was held back by its poll's age is put down to a slow server" {
  with_lab(() => {
    install_unlinked(9)
    for i in 0..8 { Peers.hang("M{i}") }
    run = run_restore("--patience 3s")
    expect verdict(run, "M7") == "unfinished: the server didn't answer a ramp"
    expect verdict(run, "M8") == "unfinished: the server is too slow"
  })
}

// ## From the middle of a run

// Runs a restore in which all the magnets but one hang, from when `is_time` is first true.
fn run_until_others_hang(healthy: Str, patience: Str, is_time: fn() -> Bool) -> CommandResult {
  Peers.reply_delay_ms = 20  // A real poll takes some time, which counts toward its age.
  process = start_command("machine.json setup.json journal --patience {patience}")
  while not is_time() {
    expect process.exit_code() is none
    wait(500ms)
  }

  for name in Peers.supplies.keys() {
    if name != healthy { Peers.hang(name) }
  }

  exit_code = process.wait_for_exit(1h) else panic("it never ended")
  CommandResult { exit_code, stdout: process.stdout() }
}

test "eight magnets that hang don't stop one whose calls failed earlier" {
  with_lab(() => {
    install_alike(List.filled_by(8, i => sweeping("M{i}")) + [sweeping("H")], 3500ms)
    Peers.supplies["H"].replies = List<Int?>.filled(15, 503)
    run = run_until_others_hang("H", "1m", () => history("H").has(100))
    expect verdict(run, "H") == "restored" and history("H") == [75, 100, 75, 50, 25, 0, 20, 40]
    expect run.exit_code == 1 and run.stdout.ends_with("\nRestored: 1 of 9\n")
  })
}

type Mishaps = Int where 0 <= it <= 20
type Crowd = Int where 8 <= it <= 24

// How H's calls go before the others hang: some hang, some fail at once, and then some work.
data Past { hangs: OneOfThree, failures: Mishaps, is_answered: Bool, steps: OneOfThree }

test "however a magnet's calls went earlier, it's restored when all the others hang" (
  past: Past,
  others: Crowd,
  position: u8,
) {
  set_time_limit(120s)
  with_lab(() => {
    // The others have steps of 5 A, so they're still on their way when they begin to hang.
    var magnets = List.filled_by(others, i => Magnet { ..sweeping("M{i}"), step_amps: 5 })
    magnets.insert(Int(position) % (others + 1), sweeping("H"))
    install_alike(magnets, 1500ms)
    Peers.supplies["H"].hangs = past.hangs
    Peers.supplies["H"].replies =
      List<Int?>.filled(past.failures, if past.is_answered { 503 } else { 0 })

    run = run_until_others_hang("H", "30s", () => {
      Peers.supplies["H"].hangs == 0
        and Peers.supplies["H"].replies.is_empty()
        and history("H").size >= past.steps
    })

    expect verdict(run, "H") == "restored" and history("H") == [75, 100, 75, 50, 25, 0, 20, 40]
    expect run.stdout.ends_with("\nRestored: 1 of {others + 1}\n")
  })
}

test "a magnet that hangs along with the others gets its turns for as long as the patience lasts" {
  with_lab(() => {
    // With twenty that hang, eight at a time, H's third call is due after just over 30 s.
    install_alike([sweeping("H")] + List.filled_by(19, i => sweeping("M{i}")), 1500ms)
    Peers.supplies["H"].hangs = 2
    (patience, expected) =
      each(("30s", "unfinished: the server didn't answer a ramp"), ("35s", "restored"))
    expect verdict(run_until_others_hang("H", patience, () => true), "H") == expected
  })
}
