// magnet-restore MACHINE SETUP
//
// Returns accelerator magnets to a saved setup.
import cli
import io
import json { Json }
import ./machine { Machine }
import ./setup { Setup }

// Returns magnets to a saved setup.
data Options {
  machine: cli.File,  // the magnets, their links and the power limit, as JSON
  setup: cli.File,    // the saved currents, as JSON
}

Options is cli.Cli { machine as "MACHINE", setup as "SETUP" }

// The ways that a run can fail. Each one holds the message for the user.
type Failure = bad_input(LogLine)

fn read_json<T: Json + Owned>(file: cli.File, what: LogLine) -> T {
  json.decode_strict<T>(io.read(file.path())) catch e { fail Failure.bad_input("{what}: {e}") }
}

fn run(options: Options) -> u8 {
  layout = read_json<Machine>(options.machine, "the machine file")
  saved = read_json<Setup>(options.setup, "the setup")
  groups = saved.groups(layout) catch e { fail Failure.bad_input("{e}") }
  for goals in groups {
    Console.print(goals.map(goal => "{goal.magnet.name}").join(" "))
  }

  0
}

fn main() -> u8 {
  options = cli.read<Options>("magnet-restore") catch e { return cli.report(e) }
  run(options) catch failure {
    match failure {
      :bad_input(message) => io.report(2, "magnet-restore: {message}")
    }
  }
}
