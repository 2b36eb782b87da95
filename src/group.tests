import ./samples { resting }

// A linked pair, and what the server would say of it. A's route is 35 and 40, and B's 15 and 20.
type Bench { group: Group, readings: List<Reading> }

fn bench() -> Bench {
  goals: Goals = [
    Goal { magnet: samples.magnet("A"), target: 40 },
    Goal { magnet: samples.magnet("B"), target: 20 },
  ]
  readings: List<Reading> = [resting(40), resting(20)]
  Bench { group: Group(goals, readings), readings }
}

fn Bench.poll(edit self) { @group.observe(@readings, "us") }

fn Bench.ramp(edit self, member: Size, to: Amps, by: Str) {
  edit reading = @readings[member]
  reading = Reading {
    ..reading,
    amps: to,
    setpoint: to,
    revision: reading.revision + 1,
    changed_by: by,
  }
}

fn Bench.trip(edit self, member: Size) {
  edit reading = @readings[member]
  reading = Reading {
    ..reading,
    amps: 0,
    state: :fault,
    revision: reading.revision + 1,
    trips: reading.trips + 1,
  }
}

// Carries out up to this many steps, and returns the currents that A was sent to.
fn Bench.step(edit self, count: Int) -> List<Amps> {
  var sent = List<Amps>()
  for _ in 0..count {
    @group.advance(@readings)
    for move in @group.moves_due() {
      if move.magnet.name == "A" { sent.push(move.to) }
      @ramp(if move.magnet.name == "A" { 0 } else { 1 }, move.to, "us")
    }

    @poll()
  }

  sent
}

fn Bench.restart(edit self) {
  @group = json.decode<Group>(json.encode(@group))
  @poll()
  @group.resume(@readings)
}

test "an interruption alone repeats nothing" {
  var pair = bench()
  expect pair.step(1) == [35] and not pair.group.is_restored()
  pair.restart()
  expect pair.step(9) == [40] and pair.group.is_restored()
}

test "a step that was cut off goes only to the magnets that lack it" {
  var pair = bench()
  pair.group.advance(pair.readings)
  pair.ramp(0, 35, "us")
  pair.restart()
  expect pair.group.moves_due() == [Move { magnet: samples.magnet("B"), to: 15 }]
  expect pair.group.watches.map(seen => seen.pending) == [none, 15]
}

test "a trip halts the group, which sweeps once the fault is cleared" {
  var pair = bench()
  _ = pair.step(each(0, 1, 2))
  pair.trip(1)
  pair.restart()
  expect pair.group.stage == :halted(:tripped("B")) and pair.step(9).is_empty()

  pair.readings[1].state = :idle
  pair.restart()
  expect pair.step(20).last_items(7) == [100, 75, 50, 25, 0, 20, 40] and pair.group.is_restored()
}

test "a trip that was cleared unseen still calls for a sweep" {
  var pair = bench()
  _ = pair.step(1)
  pair.trip(1)
  pair.readings[1].state = :idle
  pair.readings[1].amps = 15
  pair.restart()
  expect pair.group.stage == :repeating(:tripped("B"))
}

test "a magnet that drifts isn't restored, even if it drifts back" {
  var pair = bench()
  _ = pair.step(2)
  pair.readings[0].amps = 40.2
  pair.poll()
  pair.readings[0].amps = 40
  pair.poll()
  expect pair.group.stage == :halted(:off_course("A"))
}

test "an overshoot of the first step halts the group" {
  var pair = bench()
  pair.group.advance(pair.readings)
  pair.ramp(0, 35, "us")
  pair.readings[0].state = :ramping
  pair.readings[0].amps = each(0, 34.899, 40.201, 120)
  pair.poll()
  expect pair.group.stage == :halted(:off_course("A"))
}

test "a touch at any point leaves the group alone for good" {
  var pair = bench()
  _ = pair.step(each(0, 1, 2))
  match each(0..5) {
    0 => pair.ramp(1, pair.readings[1].amps, "ann")  // It needn't change the current.
    1 => {
      pair.ramp(1, 15, "ann")
      pair.trip(1)
    }
    2 => {
      pair.ramp(1, 15, "ann")
      pair.ramp(1, 15, "us")
    }
    3 => pair.readings[1].setpoint = 77  // A knob on the supply may bypass the server's count.
    else => pair.readings[1].trips += 1  // These counts don't add up.
  }

  pair.restart()
  expect pair.step(9).is_empty() and pair.group.stage == :left_alone("B")
}

test "a magnet that's ramping at the start is someone else's" {
  pair = bench()
  readings = [resting(40), Reading { ..resting(20), state: :ramping }]
  expect Group(pair.group.goals, readings).stage == :left_alone("B")
}

test "a late ramp from a spoiled sequence isn't taken for an operator's, or for a step" {
  var pair = bench()
  _ = pair.step(1)
  pair.group.advance(pair.readings)  // The ramp of A to 40 is held up on its way.
  pair.readings[1].amps = 16
  pair.restart()
  pair.group.advance(pair.readings)
  pair.ramp(0, 40, "us")
  pair.poll()
  expect pair.group.stage == :halted(:off_course("A"))
}

test "a late ramp from a spoiled sequence keeps its power when a smaller one is released" {
  var pair = bench()
  pair.group.advance(pair.readings)  // The ramp of A to 35 is held up on its way.
  pair.readings[0].amps = 0
  pair.group.stage = :repeating(:tripped("B"))
  pair.group.advance(pair.readings)
  expect pair.group.moves_due().map(move => move.to) == [25, 40]
  expect pair.group.watches.map(seen => seen.pending) == [35, 40]
}

test "a saved group whose steps are too long isn't read" {
  var pair = bench()
  pair.readings[0] = resting(75)
  pair.group.advance(pair.readings)
  saved = json.encode(pair.group)
  expect json.try_decode<Group>(saved) is not none
  expect json.try_decode<Group>(saved.replace(`"down":2`, `"down":1`)) is none
}

test "a ramp keeps its power until a revision in its group rules it out" {
  var pair = bench()
  pair.group.advance(pair.readings)  // Both ramps are held up on their way.
  pending: List<Amps?> = match each(0..4) {
    0 => {
      pair.ramp(0, 35, "us")
      [none, 15]
    }
    1 => {
      pair.ramp(0, 35, "ann")
      [none, none]
    }
    2 => {
      pair.trip(0)
      [none, none]
    }
    else => {
      pair.readings[0].setpoint = 77  // This is a touch, but the server would still take the ramps.
      [35, 15]
    }
  }

  pair.poll()
  expect pair.group.watches.map(seen => seen.pending) == pending
}

type NearRange = Amps where -60 <= it <= 160

// A begins a route at `origin`, and then reads `amps`, before or after its first step is taken.
fn expect_first_step_watched(origin: Amps, amps: Amps) {
  var pair = bench()
  pair.readings[0] = resting(origin)
  pair.group = Group(pair.group.goals, pair.readings)
  if each(false, true) { pair.group.stage = :repeating(:tripped("B")) }
  pair.group.advance(pair.readings)
  to = pair.group.moves_due()[0].to
  is_taken = each(false, true)
  if is_taken {
    pair.ramp(0, to, "us")
    pair.readings[0].state = :ramping
  }

  pair.readings[0].amps = amps
  pair.restart()

  is_unmoved = (amps - origin).abs() <= 0.2
  is_on_the_way = min(origin, to) - 0.1 <= amps <= max(origin, to) + 0.1
  if not is_unmoved and not is_on_the_way {
    expect pair.group.stage == :repeating(:off_course("A"))
  } else if is_unmoved or is_taken {
    expect pair.group.stage is :moving(_)
  }
}

test "wherever a route begins, a magnet may read only from there to its first step" (
  origin: NearRange,
  amps: NearRange,
) {
  expect_first_step_watched(origin, amps)
}

test "the first step's allowances are the same at and beyond the ends of the range" {
  origin: Amps = each(-20, -0.05, 0, 0.05, 50, 99, 100, 100.05, 120)
  near: Amps = each(origin, 0, 100)
  expect_first_step_watched(origin, near + each(-60, -0.201, -0.2, -0.101, 0.1, 0.2, 0.201, 60))
}

test "a saved group with a route to a current that's out of reach isn't read" {
  var pair = bench()
  pair.group.advance(pair.readings)
  counts = `"counts":{"revision":0,"trips":0},`
  saved = json.encode(pair.group).replace(`"magnet":`, counts + `"magnet":`)
  expect json.try_decode<Group>(saved) is not none
  expect json.try_decode<Group>(saved.replace(`"min_amps":0.000`, `"min_amps":16`)) is none
}

test "a ramp that's withdrawn leaves the power for a smaller one that could still arrive" {
  var pair = bench()
  pair.group.advance(pair.readings)
  pair.group.withdraw((name, _) => if name == "A" { 20 } else { none })
  expect pair.group.watches.map(seen => seen.pending) == [20, none]

  // It's kept again even while a partner is ramping, since it's then sent again.
  pair.ramp(0, 35, "us")
  pair.readings[0].state = :ramping
  pair.restart()
  pair.group.advance(pair.readings)
  expect pair.group.watches.map(seen => seen.pending) == [none, 15]
}
