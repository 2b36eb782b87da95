// The save command.
import server/scenarios { checkpoint, CommandResult, Peers, run_command, set_peer, write_file }
import ../lab { Lab }
import ../machine { Machine, Magnet }
import ../main { with_lab }
import ./helpers {
  install, OneOfThree, place, plain, run_restore, save_machine, save_three, write_machine,
}

with scenarios
with Peers = Lab {}

fn without_spaces(text: Str) -> Text { text.words().list().join("") }

test "a save prints the setpoints and counts, from which a restore finds nothing changed" {
  with_lab(() => {
    save_three()
    saved = save_machine()
    expect saved.exit_code == 0 and saved.stderr == "" and Peers.calls == 1
    expect without_spaces(saved.stdout)
      == `{"amps":{"A":40.000,"B":50.000,"C":0.000},"counts":{`
        + `"A":{"revision":17,"trips":1},"B":{"revision":9,"trips":0},"C":{"revision":0,"trips":0}}}`

    write_file("setup.json", saved.stdout)
    run = run_restore()
    expect run.exit_code == 0 and run.stdout.ends_with("\nRestored: 0 of 3, unchanged: 3\n")
    expect Peers.calls == 2
  })
}

test "a save is in the machine file's order, whatever the links, and has currents out of range" {
  with_lab(() => {
    magnets = [(plain("Z"), -5.0), (plain("A"), 120.0), (plain("M"), 30.0)]
    install(magnets, `{}`, links: [["M", "A"], []])
    expect without_spaces(save_machine().stdout).replace(`{"revision":0,"trips":0}`, "0")
      == `{"amps":{"Z":-5.000,"A":120.000,"M":30.000},"counts":{"Z":0,"A":0,"M":0}}`
  })
}

test "a save leaves out each group that isn't at rest at its setpoints, and says why" {
  with_lab(() => {
    magnets = ["A", "B", "C", "D", "E"].map(name => (plain(name), 30.0))
    install(magnets, `{}`, links: [["A", "B"]])
    place("E", 60, 4, 0)
    events: List<lab.Event> = [:stick("B"), :trip("C"), :stray("D", each(0.101, -0.101))]
    for event in events { Peers.happen(event, Clock.now()) }

    saved = save_machine()
    expect saved.exit_code == 1
    expect without_spaces(saved.stdout)
      == `{"amps":{"E":60.000},"counts":{"E":{"revision":4,"trips":0}}}`
    expect saved.stderr.lines() == [
      "A, B: not saved, since B is ramping",
      "C: not saved, since C has a fault",
      "D: not saved, since D isn't at its setpoint",
    ]

    Peers.happen(:trip("E"), Clock.now())
    stderr = saved.stderr + "E: not saved, since E has a fault\n"
    expect save_machine() == CommandResult { exit_code: 1, stderr }

    Peers.happen(:drift("A"), Clock.now())
    expect save_machine().stderr.starts_with("A, B: not saved, since A isn't at its setpoint\n")
  })
}

test "a save that can't read the server prints nothing, and doesn't poll again" {
  with_lab(() => {
    set_peer("control", each(:status(503), :stall))
    since = checkpoint()
    saved = save_machine()
    expect saved.exit_code == 3 and saved.stdout == "" and since.outgoing_calls("").size == 1
  })
}

test "a save prints nothing if a reading is beyond 100,000 A" {
  with_lab(() => {
    place("X", 99_999.801, 0, 0)
    Peers.happen(:drift("X"), Clock.now())
    saved = save_machine()
    expect saved.exit_code == 3 and saved.stdout == ""
  })
}

test "a save prints nothing for a machine file that no restore could use" {
  with_lab(() => {
    pair = Machine { power_limit_watts: 0, magnets: [plain("D"), plain("X")] }
    (layout, exit_code) = each(
      (Machine { ..pair, links: [["D", "Z"]] }, 2),
      (Machine { ..pair, links: [["D", "X"], ["X"]] }, 2),
      (Machine { ..pair, magnets: [plain("D"), plain("D")] }, 2),
      (Machine { ..pair, magnets: [] }, 1),
    )
    write_machine(layout)
    saved = save_machine()
    expect saved.exit_code == exit_code and saved.stdout == ""
  })
}

test "a restore's other options make no difference to a save" {
  with_lab(() => {
    install([(plain("A"), 50)], `{}`)
    usual = save_machine()
    option = each("--dry-run", "--poll 5s", "--patience 1s")
    expect usual.exit_code == 0 and run_command("save machine.json {option}") == usual
  })
}

test "a save refuses names" {
  with_lab(() => {
    run = run_command(each("save machine.json --only D", "--only D save machine.json"))
    expect run.exit_code == 2 and run.stdout == "" and Peers.calls == 0
    expect run.stderr == "magnet-restore: save doesn't take --only\n"
  })
}

// A magnet of any name, in any state that the server could report.
data Specimen {
  name: Text,
  link: OneOfThree?,
  setpoint: machine.Amps,
  revision: Size,
  trips: Size,
  trouble: OneOfThree?,
}

test "a restore accepts whatever a save prints, and finds it unchanged" (specimens: [Specimen; 5]) {
  with_lab(() => {
    var magnets = List<(Magnet, F64)>(), links = List<List<machine.Name>>.filled(3, [])
    for i, specimen in specimens {
      magnets.push((plain("{specimen.name}{i}"), 0))
      if specimen.link is some(link) { links[link].push(magnets[i].0.name) }
    }

    install(magnets, `{}`, links: links)
    for i, specimen in specimens {
      name = magnets[i].0.name
      inward = if specimen.setpoint > 0 { -0.2 } else { 0.2 }
      troubles: List<lab.Event> = [:stick(name), :trip(name), :stray(name, inward)]
      if specimen.trouble is some(kind) { Peers.happen(troubles[kind], Clock.now()) }
      place(name, F64(specimen.setpoint.units) / 1000, specimen.revision, specimen.trips)
    }

    troubled_links = specimens.filter(one => one.trouble is not none).filter_map(one => one.link)
    kept = specimens.count(one => {
      one.trouble is none and not (one.link is some(link) and troubled_links.has(link))
    })

    saved = save_machine()
    expect saved.exit_code == if kept == 5 { 0 } else { 1 }
    expect saved.stdout.is_empty() == (kept == 0)
    if kept == 0 { return }

    write_file("setup.json", saved.stdout)
    run = run_restore()
    expect run.stdout.ends_with("Restored: 0 of {kept}, unchanged: {kept}\n")
    expect run.exit_code == 0 and Peers.calls == 2
  })
}
