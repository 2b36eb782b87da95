// What the operator is told.
import unicode
import ./driver { Ending }
import ./group { Group, Upset }
import ./restore { Restore }

fn cause(upset: Upset) -> Text {
  match upset {
    :tripped(name) => "{name} tripped"
    :off_course(name) => "{name} wasn't where it had been sent"
  }
}

fn outcome(each_group: Group, refusal: u16?, has_given_up: Bool) -> Text {
  if each_group.is_restored() { return "restored" }

  match each_group.stage {
    :left_alone(name) => "left alone: someone else changed {name}"
    :halted(upset) => "needs a sweep: {cause(upset)}"
    :fresh | :repeating(_) | :moving(_) => {
      if refusal is some(status) { return "unfinished: the server refused a ramp with {status}" }
      if has_given_up { "unfinished: gave up waiting" } else { "unfinished: not enough power" }
    }
  }
}

// Lists each magnet of the setup, and whether it's restored.
pub fn results(job: Restore, ending: Ending) -> Text {
  var rows: List<List<Text>> = [["MAGNET", "SAVED", "NOW", "RESULT"]]
  var restored = 0
  for index, each_group in job.groups {
    verdict = outcome(each_group, ending.refusals.get(index), ending.has_given_up)
    if each_group.is_restored() { restored += each_group.goals.size }
    for goal in each_group.goals {
      now = ending.snapshot.of(goal.magnet).amps
      rows.push([goal.magnet.name, "{goal.target}", "{now}", verdict])
    }
  }

  unicode.format_table(rows, [:left, :right, :right]) + "Restored: {restored} of {rows.size - 1}\n"
}
