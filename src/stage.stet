// The stages that a group goes through. group.stet takes it from one to the next.
import ./sequence { Sequence }

// What spoiled a group's history, and on which magnet.
pub type Upset = tripped(Text) | off_course(Text) | miscounted(Text)

pub type Stage =
  | unchanged         // every poll has found it as it was saved
  | fresh             // it hasn't been moved yet
  | repeating(Upset)  // it will start again, with a sweep
  | moving(Sequence)  // it's on its route, or at the end of it
  | halted(Upset)     // it's stopped until the next run
  | left_alone(Text)  // someone else changed this magnet

// Whether the group can only be restored by a sweep, if at all.
pub fn Stage.needs_sweep(self) -> Bool {
  match self {
    :unchanged | :fresh => false
    :moving(run) => run.route.pace.is_sweep()
    :repeating(_) | :halted(_) | :left_alone(_) => true
  }
}
