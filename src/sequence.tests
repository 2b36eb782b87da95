import ./samples { resting }

fn goals() -> List<Goal> {
  [
    Goal { magnet: samples.magnet("A"), target: 40 },
    Goal { magnet: samples.magnet("B"), target: 20 },
  ]
}

// A goes to 35 and then 40, and B to 15 and then 20.
fn dip() -> Sequence { Sequence(route.plan(goals(), [40, 20], false)) }

fn Sequence.send_step(edit self) { expect @release() and @accept(0) and @accept(1) }

test "a sequence is complete once each step is confirmed" {
  var sequence = dip()
  sequence.send_step()
  sequence.confirm(goals(), [resting(35), resting(15)])
  expect not sequence.is_complete()

  sequence.send_step()
  sequence.confirm(goals(), [Reading { ..resting(40), amps: 40.1 }, resting(20)])
  expect sequence.is_complete() and not sequence.release()
}

test "being at the target already confirms nothing" {
  var sequence = dip()
  sequence.send_step()
  sequence.confirm(goals(), [resting(40), resting(20)])
  expect sequence.confirmed == 0
}

test "nobody gets the next step while one magnet lags" {
  var sequence = dip()
  expect sequence.release() and sequence.accept(0)
  sequence.confirm(goals(), [resting(35), resting(15)])
  expect not sequence.release() and not sequence.accept(0)

  expect sequence.accept(1)
  sequence.confirm(goals(), [resting(35), Reading { ..resting(15), state: :ramping }])
  expect not sequence.release()
}

test "a wrong current, a wrong setpoint and an overshoot are off course" {
  var sequence = dip()
  sequence.send_step()
  sequence.confirm(goals(), [resting(35), resting(15)])
  sequence.send_step()

  expect sequence.is_on_course(
    0,
    Reading { ..resting(40), amps: 37, state: :ramping },
    samples.magnet("A"),
  )
  wrong = each(
    Reading { ..resting(40), amps: 39.899 },
    Reading { ..resting(40), setpoint: 45 },
    Reading { ..resting(40), amps: 40.101, state: :ramping },
    Reading { ..resting(40), state: :fault },
  )
  expect not sequence.is_on_course(0, wrong, samples.magnet("A"))
}

test "a route may begin with a noisy reading, or outside the range" {
  (first, later): (Amps, Amps) = each((39.9, 40.1), (40.1, 39.9), (120, 110), (-9, -5))
  var sequence = Sequence(route.plan(goals(), [first, 20], false))
  expect sequence.is_on_course(0, resting(later), samples.magnet("A"))

  sequence.send_step()
  leaving = Reading { ..resting(sequence.amps(0, 1)), amps: later, state: :ramping }
  expect sequence.is_on_course(0, leaving, samples.magnet("A"))
}

test "a magnet that moves again after its step was confirmed is off course" {
  var sequence = dip()
  sequence.send_step()
  sequence.confirm(goals(), [resting(35), resting(15)])
  expect not sequence.is_on_course(
    0,
    Reading { ..resting(35), state: :ramping },
    samples.magnet("A"),
  )
}

test "a saved sequence that's out of step isn't read" {
  saved = json.encode(dip())
  expect json.try_decode<Sequence>(saved) is not none
  expect json.try_decode<Sequence>(saved.replace(`"released":0`, `"released":2`)) is none
}
