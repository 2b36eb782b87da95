// A server that's slow, or fails or refuses calls, and the reasons that the list then gives.
import json
import server/scenarios { CommandResult, Peers, set_peer, start_command, wait }
import ../lab { Lab }
import ../machine { Magnet }
import ../main { with_lab }
import ./helpers {
  expect_each_sequence_once, history, install, plain, run_restore, sweeping, verdict,
}

with scenarios
with Peers = Lab {}

test "a ramp that the server refuses stops only its group" {
  with_lab(() => {
    Peers.forbidden = "Q2"
    run = run_restore()
    expect verdict(run, "Q1") == "unfinished: the server refused a ramp with 403"
    expect verdict(run, "D") == "restored" and history("Q1") == [55]
  })
}

test "a slow server gets no ramp on readings that are over five seconds old" {
  with_lab(() => {
    // Q2's turn comes two replies after the poll. If that's too late, it waits for the next poll.
    (delay, oldest) = each((2_400, 4_800ms), (2_600, 2_600ms), (4_900, 4_900ms))
    Peers.reply_delay_ms = delay
    expect run_restore().exit_code == 0
    expect oldest <= Peers.oldest_poll_used < oldest + 100ms
    expect_each_sequence_once()
  })
}

test "a server that can't be read gets no list" {
  with_lab(() => {
    set_peer("control", each(:down, :status(401), :stall))
    run = run_restore()
    expect run.exit_code == 3 and run.stdout == ""
    expect run.stderr.starts_with("magnet-restore: can't read the control server: ")
  })
}

test "a ramp that never ends is given up on" {
  with_lab(() => {
    process = start_command("machine.json setup.json journal --patience 1m")
    wait(500ms)
    Peers.happen(:stick("D"), Clock.now())
    expect process.wait_for_exit(2m) == 1
    run = CommandResult { stdout: process.stdout() }
    expect verdict(run, "D") == "unfinished: D is still ramping"
    expect verdict(run, "Q1") == "restored"
  })
}

// Answers all of a magnet's ramps with this status, once it has taken some.
fn answer_with(name: Str, status: Int, after: Size = 0) {
  Peers.supplies[name].replies = List<Int?>.filled(after, none) + List<Int?>.filled(1000, status)
}

test "a ramp that keeps failing is reported once, and is told apart from a lack of power" {
  with_lab(() => {
    magnets = [(plain("A"), 50.0), (plain("B"), 50.0), (Magnet { ..plain("C"), ohms: 5 }, 0.0)]
    install(magnets, `{"A": 40, "B": 40, "C": 100}`, 20_000)
    is_answered = each(true, false)
    how = if is_answered {
      answer_with("A", 503)
      "the server answered a ramp with 503"
    } else {
      Peers.hang("A")
      "the server didn't answer a ramp"
    }

    process = start_command("machine.json setup.json journal --patience 1m")
    wait(if is_answered { 500ms } else { 5500ms })
    warning = "A: {how}, and it will be tried again if it's still due"
    expect process.stderr().lines().last() == warning

    expect process.wait_for_exit(2m) == 1
    run = CommandResult { stdout: process.stdout() }
    expect verdict(run, "A") == "unfinished: {how}" and verdict(run, "B") == "restored"
    expect verdict(run, "C") == "unfinished: not enough power"
    expect process.stderr().lines().filter(line => line.contains("the server")) == [warning]
  })
}

test "a ramp that's answered with 408 is tried again, with one warning" {
  with_lab(() => {
    install([(plain("A"), 50)], `{"A": 40}`)
    Peers.supplies["A"].replies = [408, 408]
    run = run_restore()
    expect run.exit_code == 0 and history("A") == [30, 40]
    expect run.stderr.lines().filter(line => line.contains("the server"))
      == ["A: the server answered a ramp with 408, and it will be tried again if it's still due"]
  })
}

test "a call that failed isn't blamed once its ramp has been taken" {
  with_lab(() => {
    install([(plain("A"), 50), (plain("B"), 50)], `{"A": 40, "B": 40}`, links: [["A", "B"]])
    Peers.supplies["A"].replies = [503]
    Peers.supplies["B"].rating.ramp_time = 1h
    run = run_restore("--patience 1m")
    expect history("A") == [30] and history("B") == [30]
    expect verdict(run, each("A", "B")) == "unfinished: B is still ramping"
  })
}

type Trouble = healthy | too_large | refused | busy | broken | dropped | ignored | stuck

// A linked pair. Its second magnet has the trouble, and its first may have one call fail before.
data Ailing { trouble: Trouble, is_in_last_step: Bool, has_hiccup: Bool }

test "whatever troubles the groups have, each is given its own reason" (pairs: [Ailing; 4]) {
  set_time_limit(120s)
  with_lab(() => {
    var magnets = List<(Magnet, F64)>(), links = List<List<machine.Name>>()
    for i, pair in pairs {
      second = if pair.trouble is :too_large {
        Magnet { ..sweeping("B{i}"), max_amps: 2000 }
      } else {
        plain("B{i}")
      }

      magnets.append([(plain("A{i}"), 50), (second, 50)])
      links.push(["A{i}", "B{i}"])
    }

    saved = Map.of(magnets, ((magnet, _)) => ("{magnet.name}", 40))
    install(magnets, json.encode(saved), links: links)
    for i, pair in pairs {
      if pair.has_hiccup { Peers.supplies["A{i}"].replies = [502] }
      (name, after) = ("B{i}", if pair.is_in_last_step { 1 } else { 0 })
      match pair.trouble {
        :healthy | :too_large => {}
        :refused => answer_with(name, 403, after)
        :busy => answer_with(name, 429, after)
        :broken => answer_with(name, 500, after)
        :dropped => answer_with(name, 0, after)
        :ignored => answer_with(name, 202, after)
        :stuck => Peers.supplies[name].rating.ramp_time = 1h
      }
    }

    run = run_restore("--patience 10s")
    for i, pair in pairs {
      expected = match pair.trouble {
        :healthy => "restored"
        :too_large => "unfinished: not enough power"
        :refused => "unfinished: the server refused a ramp with 403"
        :busy => "unfinished: the server answered a ramp with 429"
        :broken => "unfinished: the server answered a ramp with 500"
        :dropped => "unfinished: the server didn't answer a ramp"
        :ignored => "unfinished: gave up waiting"
        :stuck => "unfinished: B{i} is still ramping"
      }

      expect verdict(run, "A{i}") == expected and verdict(run, "B{i}") == expected

      warnings = run.stderr.lines().filter(line => line.starts_with("A{i}, B{i}: the server"))
      if pair.has_hiccup and pair.trouble is not :too_large {
        expect warnings.size == 1 and warnings[0].contains("with 502")
      } else if pair.trouble is :busy | :broken | :dropped {
        expect warnings.size == 1 and warnings[0].contains(expected.trim_prefix("unfinished: "))
      } else {
        expect warnings.is_empty()
      }
    }
  })
}
