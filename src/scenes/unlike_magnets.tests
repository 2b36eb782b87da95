// Magnets with different ranges, signs, resistances and speeds, under the tightest limit.
import json
import server/scenarios { Peers, set_peer }
import ../lab { Lab, Supply }
import ../machine { Magnet }
import ../main { with_lab }
import ../samples
import ./helpers {
  expect_rise_to, Headroom, history, install, kill_after, run_restore, set_limit, write_setup,
}

with scenarios
with Peers = Lab {}

type Whole = Int where -1000 <= it <= 1000

// A magnet, where it is and where it has to go. Those with the same `link` are linked.
data Part {
  link: u8,
  min_amps: Whole,
  max_amps: Whole,
  present: Whole,
  target: Whole,
  step_amps: Whole,
  milliohms: Whole,
  ramp_watts: Whole,
  ramp_time: Duration,
  always_sweep: Bool,
}

fn Part.magnet(self, name: machine.Name) -> Magnet {
  Magnet {
    ..samples.magnet(name),
    min_amps: machine.Amps.units(@min_amps * 1000),
    max_amps: machine.Amps.units(@max_amps * 1000),
    step_amps: machine.Span.units(@step_amps * 1000),
    ohms: machine.Ohms.units(@milliohms * 1000),
    ramp_watts: @ramp_watts,
    always_sweep: @always_sweep,
  }
}

// Puts these magnets in the lab and the setup, as M0, M1 and so on.
fn install_parts(parts: [Part], power_limit_watts: machine.Watts) {
  var magnets = List<(Magnet, F64)>(), saved = Map<Text, Int>()
  var links = Map<u8, List<machine.Name>>()
  for i, part in parts {
    magnets.push((part.magnet("M{i}"), F64(part.present)))
    links.get_or_insert(part.link, []).push("M{i}")
    saved["M{i}"] = part.target
  }

  install(magnets, json.encode(saved), power_limit_watts, links.values())
  for i, part in parts { Peers.supplies["M{i}"].rating.ramp_time = part.ramp_time }
}

// Puts these magnets in the lab, under the lowest limit that a dry run accepts plus `slack`. At
// that edge, any watts that the program leaves out of its sums take the lab over the limit.
fn install_tightly(parts: [Part], slack: Int) {
  install_parts(parts, 0)

  // There's room here for all of them to ramp at once, past the ends of their ranges.
  var too_low = -1
  var enough = parts.sum(part => {
    (max(-part.min_amps, part.max_amps) + 1).pow(2) * part.milliohms / 1000 + 1 + part.ramp_watts
  })

  while too_low + 1 < enough {
    limit = (too_low + enough) / 2
    set_limit(limit)
    if run_restore("--dry-run").exit_code == 0 { enough = limit } else { too_low = limit }
  }

  set_limit(enough + slack)
}

fn expect_required_sequences(parts: [Part]) {
  for i, part in parts {
    sent = history("M{i}")
    expect_rise_to(part.target, sent)

    linked = parts.filter(other => other.link == part.link)
    if linked.any(other => other.always_sweep) {
      top = sent.find(F64(part.max_amps)) else panic("it never reached its top")
      expect sent[top..].has(F64(part.min_amps))
    }

    for j, other in parts {
      if other.link == part.link { expect history("M{j}").size == sent.size }
    }
  }
}

// The numbers from which a Part is made. Its range may be above zero, below it or across it.
type Choices = [u8; 10]

fn part_from(choices: Choices) -> Part {
  [link, low, width, present, target, step, ohms, watts, time, sweep] =
    choices.map(n => Int(n)) else panic("there are ten")
  (min_amps, span) = (100 - low, 5 + width)
  Part {
    link: u8(link % 3),
    min_amps,
    max_amps: min_amps + span,
    present: min_amps + present % (span + 1),
    target: min_amps + 5 + target % (span - 4),
    step_amps: 30 + step % 100,
    milliohms: 1000 - 3 * ohms,
    ramp_watts: 3 * watts,
    ramp_time: 500ms + 10ms * time,
    always_sweep: sweep % 3 == 1,
  }
}

test "any magnets, linked in any way, are restored within the tightest limit" (
  choices: [Choices; 4],
  slack: Headroom,
) {
  set_time_limit(120s)
  parts = choices.map(part_from)
  with_lab(() => {
    install_tightly(parts, slack)
    expect run_restore().exit_code == 0
    expect_required_sequences(parts)
  })
}

// A two-way magnet that sweeps, linked to a small, slow one-way one, and a third that's negative.
fn unlike_parts() -> List<Part> {
  two_way = Part {
    link: 0,
    min_amps: -120,
    max_amps: 60,
    present: -30,
    target: -50,
    step_amps: 70,
    milliohms: 500,
    ramp_watts: 900,
    ramp_time: 700ms,
    always_sweep: true,
  }

  small = Part { ..two_way, min_amps: 2, max_amps: 12, present: 9, target: 8, step_amps: 4 }
  [
    two_way,
    Part { ..small, ramp_watts: 50, ramp_time: 2500ms, always_sweep: false },
    Part { ..two_way, link: 1, max_amps: -10, present: -90, target: -100, always_sweep: false },
  ]
}

test "unlike magnets keep to the tightest limit through kills and lost calls" {
  set_time_limit(120s)
  with_lab(() => {
    install_tightly(unlike_parts(), slack: 0)
    set_peer("control", each(:ok, :flaky(30)))
    kill_after(2300ms * each(0..12))
    _ = run_restore()

    set_peer("control", :ok)
    expect run_restore().exit_code == 0
    expect history("M0") == [15, 60, 0, -60, -120, -85, -50]
    expect history("M1") == [10.5, 12, 8.667, 5.334, 2, 5, 8]
    expect history("M2") == [-105, -100]

    // The limit was a tight one: only the tolerances were left over.
    expect Peers.power_limit - Peers.most_power < 100
  })
}

test "a sweep leaves room for an operator's ramp to a negative current, and its extra power" {
  with_lab(() => {
    parts = unlike_parts()
    install_tightly(parts[..2], slack: 0)
    needed = Peers.power_limit.to_int() else panic("it's a whole number")

    // M2 will draw 5,011 W at -100.1 A, and 900 W more until it's there.
    shortfall = each(0, 1)
    install_parts(parts, needed + 5_011 - shortfall)
    write_setup(`{"M0": -50, "M1": 8}`)
    var moving = Supply { ..Peers.supplies["M2"], from: -10, setpoint: -100, started: Clock.now() }
    moving.rating.ramp_time = 1m
    Peers.supplies["M2"] = moving

    expect run_restore().exit_code == shortfall and history("M0").is_empty() == (shortfall == 1)
  })
}
