#!/usr/bin/env python3
# Runs the built program over a real socket, against the example's control server.
import json
import os
import pathlib
import shutil
import signal
import subprocess
import sys
import time

example = pathlib.Path(__file__).resolve().parent.parent / "example"
sys.dont_write_bytecode = True
sys.path.insert(0, str(example))
import control_server

port = int(os.environ["PORT"])


def start(server, *arguments):
    command = [os.environ["PROGRAM"], *arguments, "--poll", "20ms", "--patience", "1m"]
    settings = {**os.environ, "CONTROL_URL": f"http://127.0.0.1:{server.server_port}"}
    return subprocess.Popen(command, env=settings, stdout=subprocess.PIPE, stderr=subprocess.DEVNULL, text=True)


def finish(process):
    output, _ = process.communicate(timeout=300)
    return process.returncode, output


def the_example_survives_a_kill_and_an_operator():
    server = control_server.start(json.loads((example / "machine.json").read_text()), port, ramp_seconds=0.1)
    arguments = [example / "machine.json", example / "setup.json", "journal"]
    process = start(server, *arguments)
    while not (server.supplies["QD"].history and server.supplies["BEND1"].history):
        assert process.poll() is None
        time.sleep(0.005)
    process.kill()
    process.wait()

    with server.lock:
        server.supplies["QF"].ramp(33, "ann")
        before = list(server.supplies["QD"].history)

    code, output = finish(start(server, *arguments))
    assert code == 1 and output.endswith("Restored: 3 of 5\n"), output
    assert output.count("left alone: someone else changed QF") == 2, output
    assert server.supplies["QF"].setpoint == 33 and server.supplies["QD"].history == before
    assert server.supplies["BEND1"].history == [300, 400, 300, 200, 100, 0, 91.25, 182.5]


def a_name_is_checked_and_brings_its_link():
    server = control_server.start(json.loads((example / "machine.json").read_text()), port + 3, ramp_seconds=0.01)
    arguments = [example / "machine.json", example / "setup.json", "named"]
    assert finish(start(server, *arguments, "--only", "qd")) == (2, "")
    assert not os.path.exists("named")

    code, output = finish(start(server, "--only", "QD", *arguments))
    assert code == 0 and output.endswith("Restored: 2 of 2\n"), output
    assert [name for name, supply in server.supplies.items() if supply.history] == ["QF", "QD"]


def a_run_keeps_to_a_folder_that_is_moved_and_stops_if_it_is_removed():
    kind = {"min_amps": 0, "max_amps": 100, "step_amps": 25, "approach_amps": 10, "tolerance_amps": 0.1, "ohms": 1}
    machine = {"power_limit_watts": 50_000, "magnets": [{"name": name, "always_sweep": True, **kind} for name in "ABC"]}
    pathlib.Path("machine.json").write_text(json.dumps(machine))
    for name in "ABC":
        pathlib.Path(f"{name}.json").write_text(json.dumps({"amps": {name: 40}}))
    server = control_server.start(machine, port + 4, ramp_seconds=0.5)

    def start_until(name, folder, amps):
        process = start(server, "machine.json", f"{name}.json", folder)
        while amps not in server.supplies[name].history:
            assert process.poll() is None
            time.sleep(0.005)
        return process

    first = start_until("A", "j", 75)
    os.rename("j", "j.old")
    second = start_until("B", "j", 100)
    second.kill()
    second.wait()
    assert finish(first)[0] == 0
    assert finish(start(server, "machine.json", "B.json", "j"))[0] == 0
    assert finish(start(server, "machine.json", "A.json", "j.old"))[0] == 0
    assert all(server.supplies[name].history == [75, 100, 75, 50, 25, 0, 20, 40] for name in "AB")

    # It's stopped meanwhile, so that it can't save into a folder that's half removed.
    third = start_until("C", "gone", 75)
    third.send_signal(signal.SIGSTOP)
    os.waitpid(third.pid, os.WUNTRACED)
    shutil.rmtree("gone")
    os.mkdir("gone")
    third.send_signal(signal.SIGCONT)
    assert finish(third) == (3, "") and os.listdir("gone") == []


# As many magnets as a large ring has, in linked fours, with power for about half to sweep at once.
def write_large_machine(count):
    names = [f"M{i}" for i in range(count)]
    kind = {"min_amps": 0, "max_amps": 100, "step_amps": 100, "approach_amps": 5, "tolerance_amps": 0.1, "ohms": 1}
    machine = {
        "power_limit_watts": 6300 * count,
        "magnets": [{"name": name, "always_sweep": True, **kind} for name in names],
        "links": [names[i:i + 4] for i in range(0, count, 4)],
    }
    pathlib.Path("machine.json").write_text(json.dumps(machine))
    return machine


def save_setup(server):
    code, output = finish(start(server, "save", "machine.json"))
    assert code == 0
    pathlib.Path("setup.json").write_text(output)


def a_large_machine_is_restored(count):
    machine = write_large_machine(count)
    names = [magnet["name"] for magnet in machine["magnets"]]
    pathlib.Path("setup.json").write_text(json.dumps({"amps": {name: 40 for name in names}}))

    server = control_server.start(machine, port + 1, ramp_seconds=0.01)
    code, output = finish(start(server, "machine.json", "setup.json", "large"))
    assert code == 0 and output.endswith(f"Restored: {count} of {count}\n"), output[-500:]
    assert all(supply.history == [100, 0, 40] for supply in server.supplies.values())

    # After a save, only the group that has changed is moved.
    save_setup(server)
    with server.lock:
        server.supplies["M0"].ramp(33, "ann")
    time.sleep(0.02)
    code, output = finish(start(server, "machine.json", "setup.json", "again"))
    assert code == 0 and output.endswith(f"Restored: 4 of {count}, unchanged: {count - 4}\n"), output[-500:]
    assert [name for name in names if len(server.supplies[name].history) > 3] == names[:4]


# A poll of this many nearly fills the 16 MiB that a reply may have.
def the_largest_save_is_accepted(count=135_000):
    server = control_server.start(write_large_machine(count), port + 2)
    save_setup(server)
    code, output = finish(start(server, "machine.json", "setup.json", "largest", "--dry-run"))
    assert code == 0 and output.count(" unchanged\n") == count, output[-500:]
    code, output = finish(start(server, "machine.json", "setup.json", "largest"))
    assert code == 0 and output.endswith(f"Restored: 0 of {count}, unchanged: {count}\n"), output[-500:]

    # Of two groups that have changed, only the one that's among 5,000 names is moved.
    with server.lock:
        for name in ["M0", "M4"]:
            server.supplies[name].ramp(33, "ann")
    time.sleep(0.5)
    names = [f"--only=M{i}" for i in range(1, 40_000, 8)]
    code, output = finish(start(server, "machine.json", "setup.json", "some", *names))
    assert code == 0 and output.endswith("Restored: 4 of 20000, unchanged: 19996\n"), output[-500:]
    assert server.supplies["M0"].history == [33, 100, 0, 50] and server.supplies["M4"].history == [33]


the_example_survives_a_kill_and_an_operator()
a_name_is_checked_and_brings_its_link()
a_run_keeps_to_a_folder_that_is_moved_and_stops_if_it_is_removed()
a_large_machine_is_restored(int(os.environ.get("MAGNETS", 4000)))
the_largest_save_is_accepted()
