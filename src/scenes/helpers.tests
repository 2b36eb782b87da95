// What the scenes share. A scene runs the real main against the fake control server in lab.tests,
// by `with_lab` in main.tests.
import json
import server/scenarios {
  becomes_true, CommandResult, Peers, read_file, run_command, start_command, wait, write_file,
}
import ../lab { Lab, Rating, Supply }
import ../machine { Machine, Magnet }
import ../samples

with scenarios
with Peers = Lab {}

// ## Magnets and their files

// A magnet whose last rise is 10 A.
pub fn plain(name: machine.Name) -> Magnet { Magnet { ..samples.magnet(name), approach_amps: 10 } }

pub fn sweeping(name: machine.Name) -> Magnet { Magnet { ..plain(name), always_sweep: true } }

// Writes the machine file, and holds the lab to its limit.
pub fn write_machine(layout: Machine) {
  write_file("machine.json", json.encode(layout))
  Peers.power_limit = F64(layout.power_limit_watts)
}

pub fn read_machine() -> Machine {
  written = read_file("machine.json") else panic("no machine is installed")
  json.try_decode<Machine>(written) else panic("the machine file is malformed")
}

pub fn set_limit(power_limit_watts: machine.Watts) {
  write_machine(Machine { ..read_machine(), power_limit_watts })
}

// Writes a setup without counts. `amps` is a JSON object.
pub fn write_setup(amps: Str) { write_file("setup.json", "\{\"amps\": {amps}\}") }

// Writes a setup that has each magnet of the lab as it is now.
pub fn write_saved_setup() {
  var amps = json.object(), counts = json.object()
  for name, supply in Peers.supplies {
    amps = amps.put(name, supply.setpoint)
    counts =
      counts.put(name, Map.of_pairs([("revision", supply.revision), ("trips", supply.trips)]))
  }

  write_file("setup.json", "\{\"amps\": {amps.finish()}, \"counts\": {counts.finish()}\}")
}

// Leaves just these magnets in the lab, at these currents, and writes the two files.
pub fn install(
  magnets: [(Magnet, F64)],
  saved_amps: Str,
  power_limit_watts: machine.Watts = 1_000_000,
  links: List<List<machine.Name>> = [],
) {
  Peers.supplies.clear()
  for (magnet, amps) in magnets {
    rating = Rating {
      min_amps: F64(magnet.min_amps.units) / 1000,
      max_amps: F64(magnet.max_amps.units) / 1000,
      step_amps: F64(magnet.step_amps.units) / 1000,
      ohms: F64(magnet.ohms.units) / 1_000_000,
      ramp_watts: F64(magnet.ramp_watts),
    }

    link = links.first_where(names => names.has(magnet.name))?.first() else magnet.name
    Peers.supplies[magnet.name] = Supply { link, rating, from: amps, setpoint: amps }
  }

  write_machine(Machine { power_limit_watts, magnets: magnets.map(pair => pair.0), links })
  write_setup(saved_amps)
}

pub fn install_alike(magnets: [Magnet], ramp_time: Duration) {
  saved = Map.of(magnets, magnet => ("{magnet.name}", 40))
  install(magnets.map(magnet => (magnet, 50.0)), json.encode(saved))
  for _, edit supply in Peers.supplies { supply.rating.ramp_time = ramp_time }
}

// ## Changing the lab

// Puts a magnet at rest at this current, with these counts.
pub fn place(name: Str, amps: F64, revision: Int = 0, trips: Int = 0) {
  edit supply = Peers.supplies.get(name) else panic("no such magnet")
  supply = Supply { ..supply, from: amps, setpoint: amps, revision, trips }
}

// Has a magnet read this at the next poll that finds it ramping.
pub fn swing(name: Str, amps: F64) {
  edit supply = Peers.supplies.get(name) else panic("no such magnet")
  supply.swing = amps
}

// ## Beginnings that several topics use

// A's sweep and B's rise fit only in turn. In A's first step, an operator sends X to this current.
pub fn borrow_during_sweep(amps: F64) {
  install([(sweeping("A"), 50), (plain("B"), 10), (plain("X"), 0)], `{"A": 20, "B": 60}`, 11_000)
  Peers.events[3] = :send("X", amps)
}

// Saves A, which always sweeps and reads a whole tolerance high, B, and C, which is off.
pub fn save_three() {
  install([(sweeping("A"), 40), (plain("B"), 50), (plain("C"), 0)], `{}`)
  place("A", 40, 17, 1)
  place("B", 50, 9, 0)
  Peers.supplies["A"].offset = 0.1
  write_saved_setup()
}

// ## Running the command

pub fn run_restore(options: Str = "") -> CommandResult {
  run_command("machine.json setup.json journal {options}")
}

pub fn save_machine() -> CommandResult { run_command("save machine.json") }

pub fn kill_after(time: Duration, command: Str = "machine.json setup.json journal") {
  process = start_command(command)
  wait(time)
  process.signal(:kill)
  expect process.wait_for_exit(1s) is not none
}

pub fn wait_for_ramp(name: Str, to: F64) { expect becomes_true(1m, () => history(name).has(to)) }

// ## What a run did and said

pub fn history(name: Str) -> List<F64> {
  (Peers.supplies.get(name) else panic("no such magnet")).history
}

pub fn moved_magnets() -> List<Text> {
  Peers.supplies.keys().filter(name => not history(name).is_empty())
}

// Returns what the list says of a magnet.
pub fn verdict(run: CommandResult, name: Str) -> Text {
  row = run.stdout.lines().first_where(line => line.starts_with("{name} ")) else return "not listed"
  row.words().list()[3..].join(" ")
}

// Returns the name in each row of a list or a plan.
pub fn listed(run: CommandResult) -> List<Text> {
  lines = run.stdout.lines()
  lines[1..lines.size - 1].map(row => "{row.cut(' ').0}")
}

pub const refused_with_403 = "unfinished: the server refused a ramp with 403"

// Each magnet went through its whole sequence, and through no step twice.
pub fn expect_each_sequence_once() {
  expect history("D") == [75, 100, 75, 50, 25, 0, 15, 30]
  expect history("Q1") == [55, 35, 37.5, 40] and history("Q2") == [10, 10, 30, 50]
  expect history("X").is_empty()
}

// The currents end with a rise to the target, from at least 5 A below it.
pub fn expect_rise_to(target: Int, sent: [F64]) {
  dip = sent.find_last_where(amps => amps <= F64(target - 5)) else panic("it never went below")
  for step in dip + 1..sent.size { expect sent[step - 1] <= sent[step] }
  expect sent.last() == F64(target)
}

// ## Values to draw

pub type Present = Int where 0 <= it <= 100
pub type Target = Int where 5 <= it <= 100
pub type Headroom = Int where 0 <= it <= 25_000
pub type OneOfThree = Int where 0 <= it <= 2
pub type Tenths = Int where 0 <= it <= 100
