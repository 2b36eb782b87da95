import ./samples { resting }
import ./setup { Setup }

// A and B have to sweep to 100 A, and C isn't in the setup. All three are at 10 A.
fn layout(power_limit_watts: machine.Watts) -> Machine {
  magnets = ["A", "B", "C"].map(name => Magnet { ..samples.magnet(name), always_sweep: true })
  Machine { power_limit_watts, magnets }
}

fn at_rest() -> Snapshot {
  Snapshot { by_name: Map.of(layout(0).magnets, magnet => ("{magnet.name}", resting(10))) }
}

fn begun() -> Restore {
  saved = json.decode<Setup>(`{"amps": {"A": 40, "B": 40}}`)
  Restore("us", saved.groups(layout(0)) catch _ { panic("the setup is valid") }, at_rest())
}

fn moved(batches: [Batch]) -> Text {
  batches.flat_map(batch => batch.moves).map(move => "{move.magnet.name}").join(" ")
}

test "a sweep is given room for its top, with the tolerance" {
  // A magnet draws 103 W at 10.1 A, and 10,021 W at 100.1 A.
  (limit, expected) = each((10_226, ""), (10_227, "A"), (20_144, "A"), (20_145, "A B"))
  var restore = begun()
  expect moved(restore.advance(layout(limit), at_rest(), _ => false)) == expected
}

test "a magnet outside the setup counts for where it's heading" {
  var snapshot = at_rest(), restore = begun()
  snapshot.by_name["C"] = Reading { ..resting(10), setpoint: 90, state: :ramping }
  expect moved(restore.advance(layout(20_145), snapshot, _ => false)) == "A"
}

test "a ramp that could still arrive keeps its power, even if its group is held" {
  var restore = begun()
  expect moved(restore.advance(layout(10_227), at_rest(), _ => false)) == "A"
  expect moved(restore.advance(layout(10_227), at_rest(), index => index == 0)) == ""
  expect moved(restore.advance(layout(11_187), at_rest(), index => index == 0)) == "B"
}

test "a sweep is given room for its ramp's extra power, and for a negative bottom" {
  magnet = Magnet { ..samples.magnet("A"), min_amps: -200, ramp_watts: 500, always_sweep: true }
  var restore = Restore("us", [[Goal { magnet, target: 40 }]], at_rest())
  (power_limit_watts, expected) = each((40_540, ""), (40_541, "A"))
  alone = Machine { power_limit_watts, magnets: [magnet] }
  expect moved(restore.advance(alone, at_rest(), _ => false)) == expected
}
