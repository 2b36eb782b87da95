// Compares a plan with the run that follows it, on supplies that do just as they're asked. There's
// no server or journal here, so that thousands of machines can be tried.
import random
import ./machine { Amps }
import ./readings { Reading }
import ./samples
import ./setup { Goals }

// A supply that goes evenly from one current to the next, in so many polls.
data Ideal { from: Amps, to: Amps, polls: Int, polls_left: Int = 0, revision: Size = 0 }

fn Ideal.reading(self) -> Reading {
  Reading {
    amps: Amps.units(@to.units + (@from.units - @to.units) * @polls_left / @polls),
    setpoint: @to,
    state: if @polls_left > 0 { :ramping } else { :idle },
    revision: @revision,
    trips: 0,
    changed_by: "us",
  }
}

data Trial { layout: Machine, supplies: Map<Text, Ideal>, job: Restore }

fn poll(supplies: Map<Text, Ideal>) -> Snapshot {
  by_name = Map.of_pairs(supplies.map((name, supply) => (copy name, supply.reading())))
  Snapshot { by_name, asked_at: Clock.monotonic() }
}

// Runs one round, and returns whether there's any point in another.
fn Trial.round(edit self, chosen: Selection, refused: Text? = none) -> Bool {
  snapshot = poll(@supplies)
  @job.observe(snapshot)
  batches = @job.advance(@layout, snapshot, _ => false, chosen)
  for batch in batches {
    for move in batch.moves {
      if refused == move.magnet.name { break }
      edit supply = @supplies.get(move.magnet.name) else panic("no such magnet")
      supply = Ideal { ..supply, from: supply.to, to: move.to, polls_left: supply.polls }
      supply.revision += 1
    }
  }

  for _, edit supply in @supplies { supply.polls_left = max(supply.polls_left - 1, 0) }
  not batches.is_empty() or snapshot.by_name.any((_, reading) => reading.state is :ramping)
}

fn Trial.is_promised(self, chosen: Selection) -> Bool {
  plan(@job, chosen, @layout, poll(@supplies)).restores_all
}

fn Trial.finishes(take self, chosen: Selection) -> Bool {
  var trial = self
  while trial.round(chosen) {}
  trial.job.groups.all(group => group.is_done() or not chosen.has(group.goals))
}

fn whole_amps(amps: Int) -> Amps { Amps.units(amps * 1000) }

// One-way and two-way magnets, some of them linked, with ample power.
fn any_trial(edit rng: random.Rng, group_count: Int) -> Trial {
  var layout = Machine { power_limit_watts: 1_000_000, magnets: [] }
  var supplies = Map<Text, Ideal>(), groups = List<Goals>()
  for index in 0..group_count {
    var goals = List<Goal>()
    for member in 0..if rng.below(4) == 0 { 2 } else { 1 } {
      low = if rng.below(2) == 0 { 0 } else { -rng.below(101) }
      magnet = Magnet {
        ..samples.magnet("M{index}.{member}"),
        min_amps: whole_amps(low),
        step_amps: whole_amps(15 + rng.below(50)),
        approach_amps: whole_amps(5 + rng.below(16)),
        ramp_watts: if rng.below(4) == 0 { rng.below(1000) } else { 0 },
        always_sweep: rng.below(2) == 0,
      }

      present = whole_amps(low + rng.below(101 - low))
      supplies[magnet.name] = Ideal { from: present, to: present, polls: 1 + rng.below(6) }
      goals.push(Goal { magnet, target: whole_amps(low + 20 + rng.below(81 - low)) })
      layout.magnets.push(magnet)
    }

    groups.push(goals)
  }

  Trial { layout, job: Restore("us", groups, poll(supplies)), supplies }
}

fn Trial.any_name(self, edit rng: random.Rng) -> Text {
  @layout.magnets[rng.below(@layout.magnets.size)].name
}

fn Trial.any_names(self, edit rng: random.Rng) -> Selection {
  Selection { names: Set.of(List.filled_by(rng.below(2) * 3, _ => @any_name(edit rng))) }
}

// Leaves it as some run might that was cut off, perhaps just after a wrong reading.
fn Trial.interrupt(edit self, edit rng: random.Rng) {
  chosen = @any_names(edit rng)
  for _ in 0..rng.below(16) { _ = @round(chosen) }
  if rng.below(4) == 0 { _ = @round(chosen, refused: @any_name(edit rng)) }
  if rng.below(2) == 0 { @job.withdraw(_ => true, (_, _) => none) }

  if rng.below(3) == 0 {
    var wrong = poll(@supplies)
    wrong.by_name[@any_name(edit rng)].amps = 500
    @job.observe(wrong)
  }

  if rng.below(2) == 0 {
    for _, edit supply in @supplies { supply.polls_left = 0 }
  }

  @job.resume(poll(@supplies))
}

// Finds a limit at which the plan succeeds, and with a watt less doesn't.
fn Trial.tighten(edit self, chosen: Selection) {
  var too_low = -1, enough = 1_000_000
  while too_low + 1 < enough {
    limit = (too_low + enough) / 2
    @layout.power_limit_watts = limit
    if @is_promised(chosen) { enough = limit } else { too_low = limit }
  }

  @layout.power_limit_watts = enough
}

test "from wherever a run was cut off, and under any limit, a plan that succeeds comes true" (
  seed: u32,
) {
  set_time_limit(120s)
  var rng = random.new(seed)
  for _ in 0..20 {
    var trial = any_trial(edit rng, 1 + rng.below(5))
    trial.interrupt(edit rng)
    chosen = trial.any_names(edit rng)
    expect trial.is_promised(chosen)

    trial.tighten(chosen)
    expect trial.finishes(chosen)

    trial.layout.power_limit_watts += rng.below(3000)
    if trial.is_promised(chosen) { expect trial.finishes(chosen) }
  }
}

test "the plan for one group that's at rest asks for no more power than its run does" (seed: u32) {
  var rng = random.new(seed)
  for _ in 0..10 {
    var trial = any_trial(edit rng, 1)
    trial.interrupt(edit rng)
    if trial.supplies.any((_, supply) => supply.polls_left > 0) { continue }

    trial.tighten(Selection {})
    if trial.layout.power_limit_watts == 0 { continue }
    trial.layout.power_limit_watts -= 1
    expect not trial.finishes(Selection {})
  }
}
