// The control server's HTTP API, which README.md describes.
import error
import json { Json }
import settings
import web
import ./machine { Amps, Magnet, Milliamps }
import ./readings { Reading, Snapshot, State }

pub type Server { api: web.Client }

// The client doesn't retry. The restore polls again, and decides afresh what's still safe to send.
pub fn from_env() -> Server {
  url = settings.url("CONTROL_URL") else fail error.bad_request("CONTROL_URL isn't set")
  auth = if settings.has("CONTROL_TOKEN") {
    web.bearer_from_env("CONTROL_TOKEN", url)
  } else {
    none
  }

  Server { api: web.Client { site: web.site(url), auth, timeout: 5s } }
}

// The currents are floats, since a meter may give any number of digits.
data Status is Json {
  name: Text,
  amps: F64,
  setpoint: F64,
  state: State,
  revision: Size,
  trips: Size,
  changed_by: Text?,
}

data Statuses is Json { magnets: List<Status> }

// Why a poll gave nothing to act on.
pub data PollError { reason: LogLine }

fn nearest_milliamp(amps: F64, name: Text) -> Amps {
  rounded = Milliamps.from_float(amps, :half_even)
  if rounded is some(current) and Amps.of(current) is some(in_range) { return in_range }
  fail PollError { reason: "it gave an impossible current for {name}" }
}

// Reads these magnets, and ignores any others that the server has.
pub fn Server.poll(self, magnets: [Magnet]) -> Snapshot {
  asked_at = Clock.monotonic()
  reply = @api.get_json<Statuses>("/magnets") catch e { fail PollError { reason: "{e}" } }
  statuses = reply.magnets.group_by(status => status.name)

  var by_name = Map<Text, Reading>()
  for magnet in magnets {
    some([status]) = statuses.get(magnet.name)
      else fail PollError { reason: "it didn't list {magnet.name} exactly once" }
    by_name[magnet.name] = Reading {
      amps: nearest_milliamp(status.amps, status.name),
      setpoint: nearest_milliamp(status.setpoint, status.name),
      state: status.state,
      revision: status.revision,
      trips: status.trips,
      changed_by: status.changed_by,
    }
  }

  Snapshot { by_name, asked_at }
}

// A command to ramp one magnet. The server takes it only if each magnet in `if_revisions` is still
// at that revision. Taking it raises the magnet's own, so a repeat or a late copy does nothing.
pub data Ramp { magnet: Text, to: Amps, by: Text, if_revisions: Map<Text, Int> }
pub Ramp is Json

// After `unsettled`, only a poll can tell what happened. It has no status if no answer came.
pub type Answer = started | unsettled(status: u16?) | refused(status: u16)

pub fn Server.start(self, ramp: Ramp) -> Answer {
  claim before web.Client.send(_, _, request) { request.body == :json(json.encode(ramp)) }
  claim web.Client.send.calls.size <= 1

  // The group's next ramp allows for one more revision, which mustn't be an operator's.
  claim if result is :started {
    last web.Client.send returned :response(reply) and 200 <= reply.status <= 299
  }

  call = web.Request { method: "POST", body: :json(json.encode(ramp)) }
  :response(response) = @api.send("/ramps", call) else return :unsettled(none)
  match response.status {
    200..=299 => :started
    408 | 409 | 429 | 500..=599 => :unsettled(response.status)
    else => :refused(response.status)
  }
}
