// How one run's calls to start ramps have gone.
import ./control { Answer }
import ./group { Group, Move }
import ./machine { Amps }
import ./readings { Snapshot }
import ./restore { Batch }

// Why a ramp is still due. A call that failed has no status if it wasn't answered.
pub type Setback = failed(status: u16?) | poll_too_old

// How the calls for one ramp have gone. A ramp is known by its magnet's revision, so one that was
// taken after all isn't mistaken for the next, even if that's to the same current.
data Attempt {
  revision: Size,
  in_doubt: Amps? = none,  // the size of its largest call that wasn't refused
  setback: Setback? = none,
}

// Takes in the answer to a call, which is none if the call wasn't made.
fn Attempt.after(self, move: Move, answer: Answer?) -> Attempt {
  in_doubt: Amps = max(move.to.abs(), @in_doubt else 0)
  match answer {
    some(:started) => Attempt { ..self, in_doubt, setback: none }
    some(:unsettled(status)) => Attempt { ..self, in_doubt, setback: :failed(status) }
    some(:refused(_)) => self
    none => Attempt { ..self, setback: @setback else :poll_too_old }
  }
}

pub type Calls {
  // For each magnet, its latest ramp.
  attempts: Map<Text, Attempt>,
  // For each group, the status of a ramp that the server wouldn't take.
  refusals: Map<Size, u16> = Map(),
  // The groups that have had any other call fail.
  ever_failed: Set<Size> = Set(),
  // The place in line of each group whose last call failed.
  places: Map<Size, Int> = Map(),
  last_place: Int = 0,
}

// Any ramp that an earlier run left power for stays in doubt, whatever this run's calls are told.
pub fn Calls.new(groups: [Group] = []) -> Calls {
  var attempts = Map<Text, Attempt>()
  for group in groups {
    for i, seen in group.watches {
      in_doubt = seen.pending else continue
      attempts[group.goals[i].magnet.name] = Attempt { revision: seen.revision, in_doubt }
    }
  }

  Calls { attempts }
}

fn Calls.attempt(self, name: Str, revision: Size) -> Attempt {
  if @attempts.get(name) is some(latest) and latest.revision == revision { return latest }
  Attempt { revision }
}

// Returns the size of the largest ramp that the server may yet take, for a magnet at this revision.
pub fn Calls.could_arrive(self, name: Str, revision: Size) -> Amps? {
  @attempt(name, revision).in_doubt
}

pub fn Calls.refusal(self, index: Size) -> u16? { @refusals.get(index) }

// A group that was refused a ramp is sent no more in this run.
pub fn Calls.is_stopped(self, index: Size) -> Bool { @refusals.has(index) }

pub fn Calls.has_failed(self, index: Size) -> Bool { @ever_failed.has(index) }

// Calls that hang can use up all of a poll's time, so a group whose call fails goes to the back of
// the line. Any that then gets no call is ahead of it in the next round.
pub fn Calls.place(self, index: Size) -> Int { @places.get(index) else 0 }

// Whether a ramp of this size is counted as one that could arrive, as of this poll.
spec fn Calls.allows_for(self, name: Str, size: Amps, snapshot: Snapshot) -> Bool {
  reading = snapshot.by_name.get(name) else return true
  @could_arrive(name, reading.revision) is some(largest) and largest >= size
}

// Takes in the answers to a batch's ramps, as far as they were sent.
pub fn Calls.record(edit self, batch: Batch, answers: [Answer], snapshot: Snapshot) {
  // Any call that wasn't refused may yet take effect, and no later answer undoes that.
  claim every i, move in batch.moves {
    if answers.get(i) is some(:started | :unsettled(_))
        and every j in 0..i { answers[j] is :started } {
      @allows_for(move.magnet.name, move.to.abs(), snapshot)
    }
  }

  claim every name: Text, size: Amps {
    if (old self).allows_for(name, size, snapshot) { @allows_for(name, size, snapshot) }
  }

  index = batch.group_index
  for i, move in batch.moves {
    attempt = @attempt(move.magnet.name, snapshot.of(move.magnet).revision)
    @attempts[move.magnet.name] = attempt.after(move, answers.get(i))

    answer = answers.get(i) else continue
    match answer {
      :started => _ = @places.swap_remove(index)
      :refused(status) => {
        @refusals[index] = status
        return
      }
      :unsettled(_) => {
        @ever_failed.add(index)
        @last_place += 1
        @places[index] = @last_place
        return
      }
    }
  }
}

// Returns what kept these ramps from being taken. A call that failed counts before a poll's age.
pub fn Calls.setback(self, due: [Move], snapshot: Snapshot) -> Setback? {
  found =
    due.filter_map(move => @attempt(move.magnet.name, snapshot.of(move.magnet).revision).setback)
  found.first_where(setback => setback is :failed(_)) else found.first()
}
