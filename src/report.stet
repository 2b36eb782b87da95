// What the operator is told.
import io
import unicode
import ./driver { Ending }
import ./group { Group, Upset }
import ./restore { Restore }

fn cause(upset: Upset) -> Text {
  match upset {
    :tripped(name) => "{name} tripped"
    :off_course(name) => "{name} wasn't where it had been sent"
  }
}

fn outcome(each_group: Group, refusal: u16?, has_given_up: Bool) -> Text {
  if each_group.is_restored() { return "restored" }

  match each_group.stage {
    :left_alone(name) => "left alone: someone else changed {name}"
    :halted(upset) => "needs a sweep: {cause(upset)}"
    :fresh | :repeating(_) | :moving(_) => {
      if refusal is some(status) { return "unfinished: the server refused a ramp with {status}" }
      if has_given_up { "unfinished: gave up waiting" } else { "unfinished: not enough power" }
    }
  }
}

// Lists each magnet of the setup, and whether it's restored.
pub fn results(job: Restore, ending: Ending) -> Text {
  var rows: List<List<Text>> = [["MAGNET", "SAVED", "NOW", "RESULT"]]
  var restored = 0
  for index, each_group in job.groups {
    verdict = outcome(each_group, ending.refusals.get(index), ending.has_given_up)
    if each_group.is_restored() { restored += each_group.goals.size }
    for goal in each_group.goals {
      now = ending.snapshot.of(goal.magnet).amps
      rows.push([goal.magnet.name, "{goal.target}", "{now}", verdict])
    }
  }

  unicode.format_table(rows, [:left, :right, :right]) + "Restored: {restored} of {rows.size - 1}\n"
}

// Returns what a group is doing, or none if it has yet to begin.
fn activity(each_group: Group) -> Text? {
  match each_group.stage {
    :fresh => none
    :repeating(upset) => "will start again with a sweep, since {cause(upset)}"
    :moving(sequence) if not sequence.is_complete() => {
      pace = sequence.route.pace
      if sequence.confirmed < pace.top_step() { return "sweeping up" }
      if sequence.confirmed >= pace.bottom_step() { return "rising to the saved current" }
      if pace.up is none { "going below the saved current" } else { "sweeping down" }
    }
    :moving(_) | :halted(_) | :left_alone(_) => outcome(each_group, none, has_given_up: false)
  }
}

// What each group was last said to be doing.
pub data Commentary { said: Map<Int, Text> = Map() }

// Prints a line on standard error for each group that has gone on to something else.
pub fn Commentary.update(edit self, job: Restore) {
  for index, each_group in job.groups {
    doing = activity(each_group) else continue
    if @said.get(index) == doing { continue }

    names = each_group.goals.map(goal => "{goal.magnet.name}").join(", ")
    io.print_error("{names}: {doing}")
    @said[index] = doing
  }
}
