// What the operator is told.
import io
import unicode
import ./driver { Ending }
import ./forecast { Prospect }
import ./group { Group }
import ./machine { Machine, Magnet }
import ./power { Shortage }
import ./readings { Snapshot }
import ./restore { Restore }
import ./save
import ./selection { Selection }
import ./sequence { Sequence }
import ./setup { Goal }
import ./since_save { match_save }
import ./stage { Upset }

fn cause(upset: Upset) -> Text {
  match upset {
    :tripped(name) => "{name} tripped"
    :off_course(name) => "{name} wasn't where it had been sent"
    :miscounted(name) => "{name}'s counts don't add up"
  }
}

// Returns what has become of a group, or none if it has work left.
fn outcome(group: Group, snapshot: Snapshot) -> Text? {
  claim (result == "restored") == group.is_restored()
  claim (result == "unchanged") == (group.stage is :unchanged)

  if group.is_restored() { return "restored" }
  if group.stage is not :unchanged and group.out_of_reach() is some(goal) {
    return "not moved: the saved current of {goal.magnet.name} is out of reach"
  }

  if group.find_far_from_setpoint(restore.readings_for(group.goals, snapshot)) is some(i) {
    return "not moved: {group.goals[i].magnet.name} isn't at its setpoint"
  }

  match group.stage {
    :unchanged => "unchanged"
    :left_alone(name) => "left alone: someone else changed {name}"
    :halted(upset) => "needs a sweep: {cause(upset)}"
    :fresh | :repeating(_) | :moving(_) => none
  }
}

fn lack_of_power(shortage: Shortage, job: Restore) -> Text {
  match shortage {
    :not_enough => "not enough power"
    :kept_for(index) => "power is kept for {job.groups[index].goals[0].magnet.name}"
  }
}

fn failed_call(status: u16?) -> Text {
  match status {
    some(code) => "the server answered a ramp with {code}"
    none => "the server didn't answer a ramp"
  }
}

// Says why a run ended with work left for a group. Of the reasons that are true, it's the first.
fn why_unfinished(index: Size, job: Restore, ending: Ending) -> Text {
  if ending.calls.refusal(index) is some(status) {
    return "the server refused a ramp with {status}"
  }

  group = job.groups[index]
  ramping = group.goals.first_where(goal => ending.snapshot.of(goal.magnet).state is :ramping)
  if ramping is none and ending.shortages.get(index) is some(shortage) {
    return lack_of_power(shortage, job)
  }

  match ending.calls.setback(group.moves_due(), ending.snapshot) {
    some(:failed(status)) => failed_call(status)
    some(:poll_too_old) => "the server is too slow"
    none if ramping is some(goal) => "{goal.magnet.name} is still ramping"
    none => "gave up waiting"
  }
}

// Whether a row of the list is this goal's, and says "restored" or "unchanged" just if its group
// is.
spec fn is_row_for(row: [Text], goal: Goal, group: Group) -> Bool {
  row.size == 4
    and row[0] == goal.magnet.name
    and (row[3] == "restored") == group.is_restored()
    and (row[3] == "unchanged") == (group.stage is :unchanged)
}

fn result_rows(job: Restore, chosen: Selection, ending: Ending) -> List<List<Text>> {
  claim result.size
    == job.groups.sum(group => if chosen.has(group.goals) { group.goals.size } else { 0 })
  claim every group in job.groups {
    if chosen.has(group.goals) {
      every goal in group.goals {
        any row in result { is_row_for(row, goal, group) }
      }
    }
  }

  claim every row in result {
    any group in job.groups {
      chosen.has(group.goals) and any goal in group.goals { is_row_for(row, goal, group) }
    }
  }

  var rows = List<List<Text>>()
  for index, group in job.groups {
    if not chosen.has(group.goals) { continue }

    verdict =
      outcome(group, ending.snapshot) else "unfinished: {why_unfinished(index, job, ending)}"
    for goal in group.goals {
      now = ending.snapshot.of(goal.magnet).amps
      rows.push([goal.magnet.name, "{goal.target}", "{now}", verdict])
    }
  }

  rows
}

// Whether a magnet has had its whole sequence confirmed, and this poll shows it at its saved
// current. That was a sweep, unless the poll shows its whole group with the trips that were saved.
spec fn is_truly_restored(name: Str, job: Restore, snapshot: Snapshot) -> Bool {
  reading = snapshot.by_name.get(name) else return false
  any group in job.groups {
    group.stage is :moving(run)
      and run.confirmed == run.route.pace.last_step()
      and (run.route.pace.is_sweep() or every goal in group.goals {
        if goal.counts is some(saved) {
          snapshot.by_name.get(goal.magnet.name) is some(now) and now.trips == saved.trips
        }
      })
      and any goal in group.goals {
        goal.magnet.name == name and sequence.is_resting_at(reading, goal.target, goal.magnet)
      }
  }
}

// Whether a magnet's group has always been unchanged, and this poll shows it so.
spec fn is_truly_unchanged(name: Str, job: Restore, snapshot: Snapshot) -> Bool {
  any group in job.groups {
    group.stage is :unchanged
      and match_save(group.goals, restore.readings_for(group.goals, snapshot))
      and any goal in group.goals { goal.magnet.name == name }
  }
}

// Lists each magnet of the chosen groups, and whether it's restored.
pub fn results(job: Restore, chosen: Selection, ending: Ending) -> Text {
  proved require job.has_seen(ending.snapshot)
  claim before unicode.format_table(rows, _) {
    rows.size > 0 and rows[1..] == result_rows(job, chosen, ending)
  }

  claim before unicode.format_table(rows, _) {
    every row in rows {
      row.size == 4 and if row[3] == "restored" { is_truly_restored(row[0], job, ending.snapshot) }
    }
  }

  claim before unicode.format_table(rows, _) {
    every row in rows {
      row.size == 4
        and if row[3] == "unchanged" { is_truly_unchanged(row[0], job, ending.snapshot) }
    }
  }

  heading: List<List<Text>> = [["MAGNET", "SAVED", "NOW", "RESULT"]]
  rows = result_rows(job, chosen, ending)
  restored = rows.count(row => row[3] == "restored")
  unchanged = rows.count(row => row[3] == "unchanged")
  note = if unchanged > 0 { ", unchanged: {unchanged}" } else { "" }
  listing = unicode.format_table(heading + rows, [:left, :right, :right])
  "{listing}Restored: {restored} of {rows.size}{note}\n"
}

// Returns the currents at which a magnet has yet to turn, and then its target.
fn turns_left(work: Sequence, member: Size) -> Text {
  pace = work.route.pace
  ends = [pace.top_step(), pace.bottom_step(), pace.last_step()]
  ends.filter(step => step > work.confirmed).map(step => "{work.amps(member, step)}").join(" > ")
}

// Returns a plan's rows for a group that has work left.
fn prospect_rows(prospect: Prospect, job: Restore, snapshot: Snapshot) -> List<List<Text>> {
  group = job.groups[prospect.demand.group_index]
  var verdict: Text = match prospect.fate {
    :moves_at_once => "moves at once"
    :waits_for_power => "waits for power"
    :lacks_power(shortage) => lack_of_power(shortage, job)
  }

  if group.stage is :repeating(upset) { verdict.add(", and sweeps since {cause(upset)}") }

  present = restore.readings_for(group.goals, snapshot)
  work = group.work_left(present) else panic("only a group with work left asks for power")
  List.filled_by(group.goals.size, member => [
    group.goals[member].magnet.name,
    "{present[member].amps}",
    turns_left(work, member),
    "{work.route.pace.last_step() - work.confirmed}",
    "{prospect.demand.peak} W",
    verdict,
  ])
}

pub data Plan { text: Text, restores_all: Bool }

// Says what a run would do now. The groups that would finish come first, then those that lack
// power, and then those that have no work left.
pub fn plan(job: Restore, chosen: Selection, layout: Machine, snapshot: Snapshot) -> Plan {
  foreseen = forecast.make(job, chosen, layout, snapshot)
  var rows: List<List<Text>> = [["MAGNET", "NOW", "ROUTE", "STEPS", "GROUP PEAK", "PLAN"]]
  for prospect in foreseen.finishing { rows.append(prospect_rows(prospect, job, snapshot)) }
  for prospect in foreseen.unfinished { rows.append(prospect_rows(prospect, job, snapshot)) }
  for group in job.groups {
    if not chosen.has(group.goals) { continue }
    verdict = outcome(group, snapshot) else continue
    for goal in group.goals {
      rows.push([goal.magnet.name, "{snapshot.of(goal.magnet).amps}", "", "", "", verdict])
    }
  }

  listing = unicode.format_table(rows, [:left, :right, :right, :right, :right])
  limit = layout.power_limit_watts
  Plan {
    text: "{listing}Drawn now: {limit - foreseen.spare} of {limit} W\n",
    restores_all: foreseen.finishing.size
      == job.groups.count(group => chosen.has(group.goals) and not group.is_done()),
  }
}

// Returns what a group is doing, or none if it has yet to begin.
fn activity(group: Group, snapshot: Snapshot) -> Text? {
  if outcome(group, snapshot) is some(verdict) { return verdict }

  match group.stage {
    :repeating(upset) => "will start again with a sweep, since {cause(upset)}"
    :moving(sequence) => {
      pace = sequence.route.pace
      if sequence.confirmed < pace.top_step() { return "sweeping up" }
      if sequence.confirmed >= pace.bottom_step() { return "rising to the saved current" }
      if pace.is_sweep() { "sweeping down" } else { "going below the saved current" }
    }
    :unchanged | :fresh | :halted(_) | :left_alone(_) => none
  }
}

// Prints a line about a group on standard error.
fn say(group: Group, news: Str) {
  names = group.goals.map(goal => "{goal.magnet.name}").join(", ")
  io.print_error("{names}: {news}")
}

pub fn warn_of_failure(group: Group, status: u16?) {
  say(group, "{failed_call(status)}, and it will be tried again if it's still due")
}

// Prints a line on standard error for each linked set that a save leaves out.
pub fn warn_of_unsaved(sets: [List<Magnet>], snapshot: Snapshot) {
  for set in sets {
    (name, obstacle) = save.first_obstacle(set, snapshot) else continue
    names = set.map(magnet => "{magnet.name}").join(", ")
    io.print_error("{names}: not saved, since {name} {obstacle.phrase}")
  }
}

// What each group was last said to be doing.
pub data Commentary { said: Map<Int, Text> = Map() }

// Prints a line on standard error for each chosen group that has gone on to something else.
pub fn Commentary.update(edit self, job: Restore, chosen: Selection, snapshot: Snapshot) {
  for index, group in job.groups {
    if not chosen.has(group.goals) { continue }
    doing = activity(group, snapshot) else continue
    if @said.get(index) == doing { continue }

    say(group, doing)
    @said[index] = doing
  }
}
