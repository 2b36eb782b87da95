import ./samples { resting }
import ./setup { Setup }

// A and B have to sweep to 100 A, and C isn't in the setup. All three are at 10 A.
fn layout(power_limit_watts: machine.Watts) -> Machine {
  magnets = ["A", "B", "C"].map(name => Magnet { ..samples.magnet(name), always_sweep: true })
  Machine { power_limit_watts, magnets }
}

fn at_rest() -> Snapshot {
  by_name = Map.of(layout(0).magnets, magnet => ("{magnet.name}", resting(10)))
  Snapshot { by_name, asked_at: Clock.monotonic() }
}

fn begun() -> Restore {
  saved = json.decode<Setup>(`{"amps": {"A": 40, "B": 40}}`)
  Restore("us", saved.groups(layout(0)) catch _ { panic("the setup is valid") }, at_rest())
}

fn moved(batches: [Batch]) -> Text {
  batches.flat_map(batch => batch.moves).map(move => "{move.magnet.name}").join(" ")
}

test "a sweep is given room for its top, with the tolerance" {
  // A magnet draws 103 W at 10.1 A, and 10,021 W at 100.1 A.
  (limit, expected) = each((10_226, ""), (10_227, "A"), (20_144, "A"), (20_145, "A B"))
  var restore = begun()
  expect moved(restore.advance(layout(limit), at_rest(), _ => false)) == expected
}

test "a magnet outside the setup counts for where it's heading" {
  var snapshot = at_rest(), restore = begun()
  snapshot.by_name["C"] = Reading { ..resting(10), setpoint: 90, state: :ramping }
  expect moved(restore.advance(layout(20_145), snapshot, _ => false)) == "A"
}

test "a ramp that could still arrive keeps its power, even if its group is stopped" {
  var restore = begun()
  expect moved(restore.advance(layout(10_227), at_rest(), _ => false)) == "A"
  expect moved(restore.advance(layout(10_227), at_rest(), index => index == 0)) == ""
  expect moved(restore.advance(layout(11_187), at_rest(), index => index == 0)) == "B"
}

test "a sweep is given room for its ramp's extra power, and for a negative bottom" {
  magnet = Magnet { ..samples.magnet("A"), min_amps: -200, ramp_watts: 500, always_sweep: true }
  var restore = Restore("us", [[Goal { magnet, target: 40 }]], at_rest())
  (power_limit_watts, expected) = each((40_540, ""), (40_541, "A"))
  alone = Machine { power_limit_watts, magnets: [magnet] }
  expect moved(restore.advance(alone, at_rest(), _ => false)) == expected
}

// Returns what's left of 20 kW when C, which can go either way and takes 500 W to ramp, reads so.
fn spare_beside(reading: Reading) -> Int {
  var tight = layout(20_000), snapshot = at_rest()
  tight.magnets[2] = Magnet { ..samples.magnet("C"), min_amps: -100, ramp_watts: 500 }
  snapshot.by_name["C"] = reading
  begun().spare_watts(tight, snapshot)
}

test "a magnet counts for the larger of where it is and where it's heading, of either sign" {
  // A and B draw 206 W. C draws 8,100 W at 90 A, and 8,119 W at 90.1 A.
  expect spare_beside(Reading { ..resting(10), setpoint: each(90, -90) }) == 20_000 - 206 - 8_119
  expect spare_beside(Reading { ..resting(10), amps: each(90, -90) }) == 20_000 - 206 - 8_100
}

test "a magnet that someone else is ramping counts for its ramp's extra power" {
  expect spare_beside(resting(10)) == 20_000 - 309
  expect spare_beside(Reading { ..resting(10), state: :ramping }) == 20_000 - 309 - 500
}

test "a ramp that could still arrive counts for its extra power and its size, of either sign" {
  magnet = Magnet { ..samples.magnet("A"), min_amps: -100, step_amps: 100, ramp_watts: 500 }
  alone = Machine { power_limit_watts: 20_000, magnets: [magnet] }
  var restore = Restore("us", [[Goal { magnet, target: -85 }]], at_rest())
  expect restore.advance(alone, at_rest(), _ => false)[0].moves == [Move { magnet, to: -90 }]
  expect restore.spare_watts(alone, at_rest()) == 20_000 - 8_119 - 500
}

test "the largest link that a poll can hold is found to need too much power" {
  magnet = Magnet {
    ..samples.magnet("A"),
    max_amps: 100_000,
    ohms: 100,
    ramp_watts: 1_000_000_000_000,
    always_sweep: true,
  }

  // A reply has at most 16 MiB, and over 64 bytes for each magnet.
  count = (16 << 20) / 64
  var restore = Restore("us", [List.filled(count, Goal { magnet, target: 40 })], at_rest())
  huge = Machine { power_limit_watts: 1_000_000_000_000, magnets: List.filled(count, magnet) }
  expect restore.advance(huge, at_rest(), _ => false).is_empty()
}
