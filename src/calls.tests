import ./readings { Reading }
import ./samples { resting }

fn moves() -> List<Move> {
  ["A", "B"].map(name => Move { magnet: samples.magnet(name), to: 10 })
}

// A poll in which A has had this many ramps, and B none.
fn poll(revision: Size = 0) -> Snapshot {
  var by_name = Map<Text, Reading>()
  by_name["A"] = Reading { ..resting(10), revision }
  by_name["B"] = resting(10)
  Snapshot { by_name, asked_at: Clock.monotonic() }
}

// The same two ramps were due in each of these rounds.
fn after(rounds: [List<Answer>]) -> Calls {
  var calls = Calls()
  batch = Batch { group_index: 0, moves: moves(), revisions: Map() }
  for answers in rounds { calls.record(batch, answers, poll()) }
  calls
}

test "a ramp's setback is how its last call went" {
  expect after([[:unsettled(503)], [:unsettled(none)]]).setback(moves(), poll()) == :failed(none)
  expect after([[:unsettled(503)], [:started, :started]]).setback(moves(), poll()) is none
}

test "a call that failed counts before a poll's age, whichever came first" {
  expect after([[]]).setback(moves(), poll()) == :poll_too_old
  rounds: List<List<Answer>> =
    each([[], [:unsettled(503)]], [[:unsettled(503)], []], [[:started, :unsettled(503)], []])
  expect after(rounds).setback(moves(), poll()) == :failed(503)
}

test "an unanswered call that was taken after all isn't held against the next ramp" {
  var calls = after([[:unsettled(none)]])
  expect calls.setback(moves(), poll(1)) is none

  calls.record(Batch { group_index: 0, moves: moves(), revisions: Map() }, [], poll(1))
  expect calls.setback(moves(), poll(1)) == :poll_too_old
}

test "a group that fails goes behind all the others, and one that works again is as good as new" {
  var calls = Calls()
  for index in [2, 2, 2, 1, 0] {
    calls.record(
      Batch { group_index: index, moves: moves(), revisions: Map() },
      [:unsettled(503)],
      poll(),
    )
  }

  expect [0, 1, 2, 3].sorted_by(index => calls.place(index)) == [3, 2, 1, 0]

  calls.record(Batch { group_index: 0, moves: moves(), revisions: Map() }, [:started], poll())
  expect calls.place(0) == calls.place(3) and calls.has_failed(0)
}
