import ./samples

fn server() -> Server {
  Server { api: web.Client { site: web.site("https://control.example") } }
}

fn status(name: Str, amps: Str) -> Text {
  rest =
    `"setpoint": 12, "state": "idle", "revision": 7, "trips": 1, "changed_by": "ann", "kind": 4`
  "\{\"name\": \"{name}\", \"amps\": {amps}, {rest}\}"
}

fn poll_of(statuses: [Text]) -> Snapshot {
  var http = web.FakeHttp { replies: [web.reply(200, "\{\"magnets\": [{statuses.join(",")}]\}")] }
  with Http = edit http { server().poll([samples.magnet("A")]) }
}

test "a poll rounds to the milliamp, and ignores other magnets and fields" {
  snapshot = poll_of([status("other", "1e30"), status("A", "11.99874321")])
  expect snapshot.of(samples.magnet("A")) == Reading {
    amps: 11.999,
    setpoint: 12,
    state: :idle,
    revision: 7,
    trips: 1,
    changed_by: "ann",
  }
}

test "a poll that can't be trusted is refused" {
  expect poll_of([]) fails PollError { .. }
  expect poll_of([status("A", "1"), status("A", "2")]) fails PollError { .. }
  expect poll_of([status("A", each("1e30", "100000.001", "null"))]) fails PollError { .. }
}

test "a ramp is sent once, with its conditions" {
  (code, answer) = each(
    (u16(202), Answer.started),
    (u16(409), Answer.unsettled(409)),
    (u16(503), Answer.unsettled(503)),
    (u16(403), Answer.refused(403)),
  )
  var http = web.FakeHttp { replies: [web.reply(code)] }
  ramp = Ramp { magnet: "A", to: 12.5, by: "us", if_revisions: Map.of_pairs([("A", 7), ("B", 3)]) }
  with Http = edit http { expect server().start(ramp) == answer }

  expect http.sent.size == 1
  expect http.sent[0].body == `{"magnet":"A","to":12.500,"by":"us","if_revisions":{"A":7,"B":3}}`
}
