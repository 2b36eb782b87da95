# Magnet Settings Restore

`magnet-restore` returns accelerator magnets to a saved setup. It brings each current up from below, after a full sweep where one is required, moves linked magnets in step, and stays within a shared power limit. Then it lists the magnets that are truly restored.

    magnet-restore MACHINE SETUP JOURNAL [--dry-run] [--poll 1s] [--patience 10m]

`CONTROL_URL` is the control server's address, and `CONTROL_TOKEN` is its bearer token, if it wants one. JOURNAL is a folder for this one restore. **After any interruption, run the same command again.** It carries on from the last confirmed step, and repeats a sweep only for a group that has tripped or strayed. For a new restore, name a new folder.

`--dry-run` prints the plan and changes nothing. `--patience` is how long a run waits, with nothing making progress, before it stops.

| Exit code | Meaning |
|-|-|
| 0 | Every magnet is restored, or in a dry run, would be |
| 1 | Some aren't, and the list says why |
| 2 | A mistake in the command line, the settings or the two files |
| 3 | The server or the journal couldn't be used, so there's no list |

## Try it
Build it with `stet build`, which writes tmp/main. The example has a pretend server, which stops after ten minutes.

    python3 example/control_server.py example/machine.json 8750 &
    sleep 1
    export CONTROL_URL=http://127.0.0.1:8750
    tmp/main example/machine.json example/setup.json tmp/journal --dry-run
    tmp/main example/machine.json example/setup.json tmp/journal

## The two files
SETUP has the saved currents, as in `{"amps": {"QF": 61.25, "QD": 88}}`. MACHINE, such as example/machine.json, has `power_limit_watts`, `links` (lists of names that move together) and `magnets`, with these fields:

| Field | Meaning |
|-|-|
| `name` | Its name on the control server |
| `min_amps`, `max_amps` | Its range. A sweep goes up to the maximum and then down to the minimum |
| `step_amps` | The most that one command may move it |
| `approach_amps` | The last rise starts at least this far below the saved current |
| `tolerance_amps` | How far a reading may be from what was asked for. It's under half of `approach_amps` |
| `ohms` | Its resistance, for the I²R that counts toward the limit |
| `ramp_watts` | What it draws on top of that while it ramps. The default is 0 |
| `always_sweep` | Whether it has to sweep on every restore. The default is false |

Currents have up to three decimal places and are within ±100,000 A. A resistance has up to six, and is at most 100 Ω.

## The control server
`GET /magnets` returns all of them as of one moment:

    {"magnets": [{"name": "QF", "amps": 61.2487, "setpoint": 61.25, "state": "idle",
                  "revision": 17, "trips": 1, "changed_by": "ann"}]}

- `state` is `ramping` from when a ramp is taken until the current has settled, `fault` from a trip until it's cleared, and otherwise `idle`.
- `revision` goes up by one for each ramp and each trip, and `trips` for each trip. Both survive a restart of the server. Only a ramp or a trip changes `setpoint`.
- `changed_by` is the `by` of the last ramp, or null.

`POST /ramps` starts one:

    {"magnet": "QF", "to": 51.25, "by": "restore-…", "if_revisions": {"QF": 17, "QD": 9}}

The server answers 2xx if it has taken the ramp. It has to refuse with 409 if the magnet has a fault, or if any magnet in `if_revisions` is at another revision. That's what makes a repeated or late ramp harmless, and keeps the restore off a group that an operator touched a moment ago.

## What's proved, and what's only tested
Proved:
- Every route ends at the saved current. It first goes at least `approach_amps` below, and from there never falls or overshoots. A sweep reaches the maximum and then the minimum. No ramp that's due is outside its magnet's range.
- A group's steps are confirmed one at a time, each by a poll that finds all of its magnets at rest and in tolerance. No step is released before the last is confirmed, so the steps that linked magnets are known to have accepted differ by at most one.
- A group counts as restored after a poll only if that poll shows it at rest at its saved currents, with no new trip. A group that starts again after a trip or a drift starts with a sweep.
- A group is left alone once a poll shows that a magnet's last ramp is new and someone else's. It then stays that way, and has no ramps due. Keeping the counts that tell a new ramp or trip from an old one is only tested.
- The groups that are given power fit in what's spare, even if they all peak at once. Working out what's spare, and each group's peak, is only tested.
- No ramp is sent until the call that saves its round has succeeded, and a dry run neither sends a ramp nor saves.

Only tested, mostly by running the whole command against a fake server that checks the range, the step size, the links, the touched magnets and the power at every ramp:
- Reading the files and the server's replies, sending just the ramps that are due, and printing the list.
- That the rules hold through kills, power cuts, disk failures, lost and late calls, touches and trips, and that an interruption alone repeats no step.
- That no step is longer than `step_amps`, and that the groups are given an order in which their peaks fit the limit whenever one exists.

A journal is checked at run time, as it's read, against the rules for routes and steps. Everything rests on the server keeping to the API above, and on the machine file being right. It has never been run against real magnets.
