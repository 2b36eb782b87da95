// How one run's calls to start ramps have gone.
import ./control { Answer }
import ./group { Move }
import ./readings { Snapshot }
import ./restore { Batch }

// Why a ramp is still due. A call that failed has no status if it wasn't answered.
pub type Setback = failed(status: u16?) | poll_too_old

pub type Calls {
  // For each group, the status of a ramp that the server wouldn't take.
  pub readonly refusals: Map<Int, u16>,
  // For each group that has had any other call fail, its place in line. It's 0 once one has worked.
  places: Map<Int, Int>,
  last_place: Int,
  setbacks: Map<(Text, Size), Setback>,
}

pub fn Calls.new() -> Calls {
  Calls { refusals: Map(), places: Map(), last_place: 0, setbacks: Map() }
}

pub fn Calls.has_failed(self, group: Size) -> Bool { @places.has(group) }

// Calls that hang can use up all of a poll's time, so a group whose call fails goes to the back of
// the line. Any that then gets no call is ahead of it in the next round.
pub fn Calls.place(self, group: Size) -> Int { @places.get(group) else 0 }

// A ramp is known by its magnet's revision, so one that was taken after all isn't mistaken for the
// next, even if that's to the same current.
fn ramp_key(move: Move, snapshot: Snapshot) -> (Text, Size) {
  (move.magnet.name, snapshot.of(move.magnet).revision)
}

// Takes in the answers to a batch's ramps, as far as they were sent.
pub fn Calls.record(edit self, batch: Batch, answers: [Answer], snapshot: Snapshot) {
  for i, move in batch.moves {
    key = ramp_key(move, snapshot)
    match answers.get(i) {
      some(:started) => {
        if edit @places.get(batch.group) is some(place) { place = 0 }
        _ = @setbacks.swap_remove(key)
      }
      some(:refused(status)) => {
        @refusals[batch.group] = status
        return
      }
      some(:unsettled(status)) => {
        @last_place += 1
        @places[batch.group] = @last_place
        @setbacks[key] = :failed(status)
        return
      }
      none => _ = @setbacks.get_or_insert(key, :poll_too_old)
    }
  }
}

// Returns what kept these ramps from being taken. A call that failed counts before a poll's age.
pub fn Calls.setback(self, due: [Move], snapshot: Snapshot) -> Setback? {
  found = due.filter_map(move => copy @setbacks.get(ramp_key(move, snapshot)))
  found.first_where(setback => setback is :failed(_)) else found.first()
}
