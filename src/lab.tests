// A fake control server, written from README.md. It checks the rules at every ramp that it takes,
// and shares no code with the program.
import json { Json }
import server/scenarios { FakeResponse, PeerRequest, Peers }

// What a magnet is really like. The defaults are those of `samples.magnet`.
pub data Rating {
  min_amps: F64 = 0,
  max_amps: F64 = 100,
  step_amps: F64 = 25,
  ohms: F64 = 1,
  ramp_watts: F64 = 0,
  ramp_time: Duration = 1500ms,  // for a ramp of any length
}

pub data Supply {
  link: Text,  // Magnets with the same link are linked.
  rating: Rating = Rating {},
  from: F64,
  setpoint: F64,
  started: Moment = Moment.epoch(),
  offset: F64 = 0,     // how far it has drifted from its setpoint
  swing: F64? = none,  // what it reads at the next poll that finds it ramping
  meter: F64? = none,  // what its meter is stuck at, whatever the current is
  hangs: Int = 0,      // how many of its next ramps hang, and are never taken
  // How its ramps are answered after that. One with a status isn't taken, and a 0 gets no response.
  replies: List<Int?> = [],
  // Where a call since its last ramp would send it, if that call's answer left the matter open.
  in_doubt: F64? = none,
  is_faulted: Bool = false,
  is_touched: Bool = false,
  revision: Int = 0,
  trips: Int = 0,
  changed_by: Text? = none,
  // The currents that the restore has sent it to, since its group last tripped.
  history: List<F64> = [],
}

fn Supply.is_ramping(self, now: Moment) -> Bool {
  not @is_faulted and now < @started + @rating.ramp_time
}

fn Supply.amps(self, now: Moment) -> F64 {
  if not @is_ramping(now) { return @setpoint + @offset }
  elapsed = max((now - @started).float_seconds(), 0)
  @from + (@setpoint - @from) * elapsed / @rating.ramp_time.float_seconds()
}

// The most that it will draw from now until its ramp has ended.
fn Supply.watts(self, now: Moment) -> F64 {
  heat = max(@amps(now).abs(), @setpoint.abs()).powi(2) * @rating.ohms
  if @is_ramping(now) { heat + @rating.ramp_watts } else { heat }
}

fn Supply.ramp(edit self, to: F64, by: Str, now: Moment) {
  self = Supply { ..self, from: @amps(now), setpoint: to, started: now, offset: 0, changed_by: by }
  @revision += 1
  @in_doubt = none
}

pub type Event =
  | touch(Text)
  | send(Text, F64)
  | trip(Text)
  | drift(Text)
  | stray(Text, F64)
  | stick(Text)

pub shared type Lab {
  pub supplies: Map<Text, Supply> = Map(),
  pub power_limit: F64 = 0,
  pub most_power: F64 = 0,
  pub calls: Int = 0,
  pub events: Map<Int, Event> = Map(),  // Each happens just before the call with that number.
  pub forbidden: Text? = none,          // a magnet that the restore has no right to move
  pub reply_delay_ms: Int = 0,
  pub last_poll: Moment = Moment.epoch(),
  pub oldest_poll_used: Duration = 0s,  // the longest time from a poll to a ramp
}

data Status is Json {
  name: Text,
  amps: F64,
  setpoint: F64,
  state: Text,
  revision: Int,
  trips: Int,
  changed_by: Text?,
}

data Command is Json { magnet: Text, to: F64, by: Text, if_revisions: Map<Text, Int> }

fn statuses(supplies: Map<Text, Supply>, now: Moment) -> List<Status> {
  supplies.map((name, supply) => Status {
    name,
    amps: if supply.is_ramping(now) and supply.swing is some(amps) {
      amps
    } else {
      supply.meter else supply.amps(now)
    },
    setpoint: supply.setpoint,
    state: if supply.is_faulted {
      "fault"
    } else if supply.is_ramping(now) {
      "ramping"
    } else {
      "idle"
    },
    revision: supply.revision,
    trips: supply.trips,
    changed_by: supply.changed_by,
  })
}

pub fn Lab.happen(edit self, event: Event, now: Moment) {
  match event {
    :touch(name) => @happen(:send(name, 7), now)
    :send(name, amps) => {
      edit supply = @supplies.get(name) else panic("no such magnet")
      supply.ramp(amps, "ann", now)
      supply.is_touched = true
    }
    :drift(name) => @happen(:stray(name, 0.2), now)
    :stray(name, offset) => {
      edit supply = @supplies.get(name) else panic("no such magnet")
      supply.offset = offset
    }
    :stick(name) => {
      edit supply = @supplies.get(name) else panic("no such magnet")
      supply.started = now + 1h
    }
    :trip(name) => {
      edit supply = @supplies.get(name) else panic("no such magnet")
      supply = Supply { ..supply, setpoint: 0, started: Moment.epoch(), is_faulted: true }
      supply.revision += 1
      supply.trips += 1
      link = copy supply.link
      for _, edit other in @supplies {
        if other.link == link { other.history.clear() }
      }
    }
  }
}

// Has all of a magnet's ramps hang from now on.
pub fn Lab.hang(edit self, name: Str) {
  edit supply = @supplies.get(name) else panic("no such magnet")
  supply.hangs = Int.max_value()
}

pub fn Lab.clear_faults(edit self) {
  for _, edit supply in @supplies { supply.is_faulted = false }
}

// Returns the status to respond with.
fn Lab.take_ramp(edit self, command: Command, now: Moment) -> Int {
  if @forbidden == command.magnet { return 403 }
  moved = @supplies.get(command.magnet) else return 404
  is_stale = command.if_revisions.any((name, revision) => @supplies.get(name)?.revision != revision)
  if is_stale or moved.is_faulted { return 409 }

  expect moved.rating.min_amps <= command.to <= moved.rating.max_amps

  // A small drift can add to a step, and so can rounding a reading to the milliamp. From outside
  // the range, a step is measured from its nearer end.
  drift = min(moved.offset.abs(), 0.2)
  from = moved.amps(now).clamp(moved.rating.min_amps, moved.rating.max_amps)
  expect (command.to - from).abs() <= moved.rating.step_amps + drift + 0.0005
  for _, other in @supplies {
    if other.link != moved.link { continue }
    expect not other.is_touched

    // Each linked magnet has either finished the step before, or is on this one.
    lead = other.history.size - moved.history.size
    expect lead == 1 or (lead == 0 and not other.is_ramping(now))
  }

  edit supply = @supplies.get(command.magnet) else panic("it was there above")
  supply.ramp(command.to, command.by, now)
  supply.history.push(command.to)

  watts = @supplies.values().sum(each => each.watts(now))
  expect watts <= @power_limit
  @most_power = max(@most_power, watts)
  202
}

pub Lab is Peers {
  fn respond(edit self, request: PeerRequest) -> FakeResponse {
    @calls += 1
    if @events.get(@calls) is some(event) { @happen(event, request.at) }

    match request.route {
      ["GET", "magnets"] => {
        @last_poll = request.at
        body = "\{\"magnets\": {json.encode(statuses(@supplies, request.at))}\}"
        for _, edit supply in @supplies {
          if supply.is_ramping(request.at) { supply.swing = none }
        }

        FakeResponse { body, delay_ms: @reply_delay_ms }
      }
      ["POST", "ramps"] => {
        command = json.try_decode<Command>(request.body) else panic("a ramp is malformed")
        if edit @supplies.get(command.magnet) is some(supply) and supply.hangs > 0 {
          supply.hangs -= 1
          return FakeResponse { status: 504, delay_ms: 30_000 }
        }

        if edit @supplies.get(command.magnet) is some(supply) and not supply.replies.is_empty() {
          if supply.replies.remove(0) is some(status) {
            if status is 0 | 408 | 409 | 429 | 500..=599 { supply.in_doubt = command.to }
            return FakeResponse { status }
          }
        }

        @oldest_poll_used = max(@oldest_poll_used, request.at - @last_poll)
        FakeResponse { status: @take_ramp(command, request.at), delay_ms: @reply_delay_ms }
      }
      else => FakeResponse { status: 404 }
    }
  }
}
