// These tests run the real main on a simulated machine.
import json
import server/scenarios { CommandResult, run_command, write_file }
import ./samples

with scenarios

fn with_files(story: fn()) {
  layout = Machine { power_limit_watts: 50_000, magnets: [samples.magnet("A")] }
  scenarios.run(main, autostart: false, () => {
    write_file("machine.json", json.encode(layout))
    write_file("setup.json", `{"amps": {"A": 40}}`)
    story()
  })
}

test "a mistake in a file is named" {
  with_files(() => {
    expect run_command("machine.json setup.json") == CommandResult { stdout: "A\n" }

    write_file("setup.json", `{"amps": {"Z": 40}}`)
    expect run_command("machine.json setup.json") == CommandResult {
      exit_code: 2,
      stderr: "magnet-restore: \"Z\" isn't one of the machine file's magnets\n",
    }

    write_file("machine.json", `{"power_limit_watts": 1, "magnets": [], "link": []}`)
    run = run_command("machine.json setup.json")
    expect run.exit_code == 2 and run.stderr.contains("link")
  })
}
