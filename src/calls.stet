// How one run's calls to start ramps have gone.
import ./control { Answer }
import ./group { Group, Move }
import ./machine { Amps }
import ./readings { Snapshot }
import ./restore { Batch }

// Why a ramp is still due. A call that failed has no status if it wasn't answered.
pub type Setback = failed(status: u16?) | poll_too_old

// The largest ramp that the server may yet take, for a magnet that's still at this revision.
data Doubt { revision: Size, size: Amps }

pub type Calls {
  // For each group, the status of a ramp that the server wouldn't take.
  pub readonly refusals: Map<Int, u16>,
  // For each group that has had any other call fail, its place in line. It's 0 once one has worked.
  places: Map<Int, Int>,
  last_place: Int,
  setbacks: Map<(Text, Size), Setback>,
  doubts: Map<Text, Doubt>,
}

// Any ramp that an earlier run left power for stays in doubt, whatever this run's calls are told.
pub fn Calls.new(groups: [Group] = []) -> Calls {
  var doubts = Map<Text, Doubt>()
  for group in groups {
    for i, seen in group.watches {
      size = seen.pending else continue
      doubts[group.goals[i].magnet.name] = Doubt { revision: seen.revision, size }
    }
  }

  Calls { refusals: Map(), places: Map(), last_place: 0, setbacks: Map(), doubts }
}

// Returns the size of the largest ramp that has had a call that wasn't refused.
pub fn Calls.could_arrive(self, name: Str, revision: Size) -> Amps? {
  doubt = try @doubts.get(name)
  if doubt.revision == revision { doubt.size } else { none }
}

pub fn Calls.has_failed(self, index: Size) -> Bool { @places.has(index) }

// Calls that hang can use up all of a poll's time, so a group whose call fails goes to the back of
// the line. Any that then gets no call is ahead of it in the next round.
pub fn Calls.place(self, index: Size) -> Int { @places.get(index) else 0 }

// A ramp is known by its magnet's revision, so one that was taken after all isn't mistaken for the
// next, even if that's to the same current.
fn ramp_key(move: Move, snapshot: Snapshot) -> (Text, Size) {
  (move.magnet.name, snapshot.of(move.magnet).revision)
}

// Whether a ramp of this size is counted as one that could arrive, as of this poll.
spec fn Calls.allows_for(self, name: Str, size: Amps, snapshot: Snapshot) -> Bool {
  reading = snapshot.by_name.get(name) else return true
  @could_arrive(name, reading.revision) is some(largest) and largest >= size
}

// Takes in the answers to a batch's ramps, as far as they were sent.
pub fn Calls.record(edit self, batch: Batch, answers: [Answer], snapshot: Snapshot) {
  // Any call that wasn't refused may yet take effect, and no later answer undoes that.
  claim every i, move in batch.moves {
    if answers.get(i) is some(:started | :unsettled(_))
        and every j in 0..i { answers[j] is :started } {
      @allows_for(move.magnet.name, move.to.abs(), snapshot)
    }
  }

  claim every name: Text, size: Amps {
    if (old self).allows_for(name, size, snapshot) { @allows_for(name, size, snapshot) }
  }

  for i, move in batch.moves {
    key = ramp_key(move, snapshot)
    if answers.get(i) is some(:started | :unsettled(_)) {
      (name, revision) = key
      size: Amps = max(move.to.abs(), @could_arrive(name, revision) else 0)
      @doubts[name] = Doubt { revision, size }
    }

    match answers.get(i) {
      some(:started) => {
        if edit @places.get(batch.group_index) is some(place) { place = 0 }
        _ = @setbacks.swap_remove(key)
      }
      some(:refused(status)) => {
        @refusals[batch.group_index] = status
        return
      }
      some(:unsettled(status)) => {
        @last_place += 1
        @places[batch.group_index] = @last_place
        @setbacks[key] = :failed(status)
        return
      }
      none => _ = @setbacks.get_or_insert(key, :poll_too_old)
    }
  }
}

// Returns what kept these ramps from being taken. A call that failed counts before a poll's age.
pub fn Calls.setback(self, due: [Move], snapshot: Snapshot) -> Setback? {
  found = due.filter_map(move => copy @setbacks.get(ramp_key(move, snapshot)))
  found.first_where(setback => setback is :failed(_)) else found.first()
}
