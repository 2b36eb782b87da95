# Magnet Settings Restore

`magnet-restore` returns accelerator magnets to a saved setup. It brings each current up from below, after a full sweep where one is required, moves linked magnets in step, and stays within a shared power limit. Then it lists the magnets that are truly restored.

    magnet-restore MACHINE SETUP JOURNAL [--dry-run] [--poll 1s] [--patience 10m]

`CONTROL_URL` is the control server's address, and `CONTROL_TOKEN` is its bearer token, if it wants one. JOURNAL is a folder for this one restore. **After any interruption, run the same command again.** It carries on from the last confirmed step, and repeats a sweep only for a group that has tripped or strayed. For a new restore, name a new folder.

`--dry-run` prints the plan and changes nothing. `--patience` is how long a run waits, with no step beginning or ending, before it stops. Make it longer than your slowest step.

| Exit code | Meaning |
|-|-|
| 0 | Every magnet is restored, or in a dry run, would be |
| 1 | Some aren't, and the list says why |
| 2 | A mistake in the command line, the settings or the two files |
| 3 | The server or the journal couldn't be used, so there's no list |

A group that the run ends without finishing is listed as `unfinished: `, with the first of these that's true of it:

| Reason | When |
|-|-|
| `the server refused a ramp with 403` | The status was one that isn't worth trying again |
| `not enough power`, or `power is kept for A` | None of its magnets is ramping, and it's waiting for power. The second means that it would fit now, but A's group has begun and lacks the power to finish |
| `the server answered a ramp with 503`, or `the server didn't answer a ramp` | A ramp is still due, and that's how the last call for it went |
| `the server is too slow` | A ramp is still due, and was held back because its poll was over 5 s old |
| `B is still ramping` | B is its first magnet that is |
| `gave up waiting` | The patience ran out, and none of those is true |

## Two limits
- **An operator's ramp just after a poll, or a second restore, can take the machine over its power limit.** The restore keeps to the limit as of its last poll, and the server doesn't enforce it.
- **A trip that was cleared before a journal began gets no sweep.** The magnet is listed as restored without one, unless its group has to sweep for another reason, such as `always_sweep`.

## Try it
Build it with `stet build`, which writes tmp/main. The example has a pretend server, which stops after ten minutes.

    python3 example/control_server.py example/machine.json 8750 &
    sleep 1
    export CONTROL_URL=http://127.0.0.1:8750
    tmp/main example/machine.json example/setup.json tmp/journal --dry-run
    tmp/main example/machine.json example/setup.json tmp/journal

## The two files
SETUP has the saved currents, as in `{"amps": {"QF": 61.25, "QD": 88}}`. MACHINE, such as example/machine.json, has `power_limit_watts`, `links` (lists of names that move together) and `magnets`, with these fields:

| Field | Meaning |
|-|-|
| `name` | Its name on the control server |
| `min_amps`, `max_amps` | Its range. A sweep goes up to the maximum and then down to the minimum |
| `step_amps` | The most that one command may move it. A magnet that reads outside its range gets a longer first step |
| `approach_amps` | The last rise starts at least this far below the saved current |
| `tolerance_amps` | How far a reading may be from what was asked for. It's under half of `approach_amps` |
| `ohms` | Its resistance, for the I²R that counts toward the limit |
| `ramp_watts` | What it draws on top of that while it ramps. The default is 0 |
| `always_sweep` | Whether it has to sweep on every restore. The default is false |

Currents have up to three decimal places and are within ±100,000 A. A resistance has up to six, and is at most 100 Ω.

## The control server
`GET /magnets` returns all of them as of one moment:

    {"magnets": [{"name": "QF", "amps": 61.2487, "setpoint": 61.25, "state": "idle",
                  "revision": 17, "trips": 1, "changed_by": "ann"}]}

- `state` is `ramping` from when a ramp is taken until the current has settled, `fault` from a trip until it's cleared, and otherwise `idle`.
- `revision` goes up by one for each ramp and each trip, and `trips` for each trip. Both survive a restart of the server. Only a ramp or a trip changes `setpoint`.
- `changed_by` is the `by` of the last ramp, or null.

`POST /ramps` starts one:

    {"magnet": "QF", "to": 51.25, "by": "restore-…", "if_revisions": {"QF": 17, "QD": 9}}

The server answers 2xx if it has taken the ramp. It has to refuse with 409 if the magnet has a fault, or if any magnet in `if_revisions` is at another revision. That's what makes a repeated or late ramp harmless, and keeps the restore off a group that an operator touched a moment ago.

## What's proved, and what's only tested
The proofs run from the two files and the polls, once they've been read, to the body of each ramp and the rows of the list. They don't cover a call that panics.

Proved:
- **Groups.** Each magnet of the setup is in just one group, with its saved current and its description from the machine file. A link is never split.
- **Routes.** Every route ends at the saved current. It first goes at least `approach_amps` below, and from there never falls or overshoots. A sweep reaches the maximum and then the minimum. No step is outside its magnet's range, or more than `step_amps` from the one before. The first step is measured from the magnet's reading when the route began, if that was in range.
- **Order.** A sequence starts with nothing confirmed, and only a poll moves it on. A magnet accepts its next step only by one new ramp of ours. A step is confirmed only when all of the group's magnets have accepted it, and one poll finds them at rest there, in tolerance. No step is released before the last is confirmed, so the steps that linked magnets are known to have accepted differ by at most one.
- **Interruptions.** A poll that shows a trip, a drift from an accepted step, or an overshoot ends the sequence, and the group's next one is a sweep. So does a reading, before the first step has ended, that isn't between what the magnet really read when its route began and that step. NOTES.md gives the allowances, for tolerance and for older journals. No later round, and no run that has read the journal, lets the group off that sweep. A poll that finds the released step arrived, with no touch or trip, confirms it, however late it comes.
- **Operators.** A group is left alone once a poll shows a change in a magnet's counts or setpoint that its trips and one ramp of ours don't explain. It then stays that way, in any run that has read the journal too, and gets no ramps.
- **Ramps.** Each ramp that's sent is the released step of a magnet that hasn't been seen to accept it. Its `if_revisions` has every magnet of the group, at the revision in the poll that the group last took in, plus our own ramps to it in that round, each of which the server answered with 2xx. No ramp is sent until the state that calls for it has been saved, and a dry run neither sends a ramp nor saves.
- **Power.** The machine's worst case counts each magnet at the largest of its reading, its setpoint and any ramp of ours that could still arrive, the last two with its tolerance, and adds `ramp_watts` if it is or may be ramping. A round never takes that over the limit, nor further over it than others have. While it's over, no ramp that would add to its magnet's power is sent, or sent again. The groups that move fit even if they all peak at once. In a round in which a group that has begun gets no power, and hasn't been refused a ramp, no group starts that would end up counting for more than it does now. Every ramp that's due is counted, and stays so until a revision has changed that makes it stale. This is as of the poll: it can't allow for what an operator does afterward.
- **The list.** It has one row for each magnet of the setup. A row says `restored` just if its group's whole sequence is confirmed, and then the poll that the list shows has that magnet at rest at its saved current.

Only tested, mostly by running the whole command against a fake server. Its magnets have different ranges, signs, resistances, speeds and `ramp_watts`, and it checks the range, the step size, the links, the touched magnets and the power at every ramp:
- Reading the files, the server's replies and the journal, passing on the machine file's limit, and turning the list and the plan into text and an exit code.
- That a valid setup is accepted and does get restored, and that the groups are given an order in which their peaks fit the limit whenever one exists.
- That magnets whose ramps hang don't stop the others.
- The reason that's given for an unfinished group, whose power is said to be kept, and the warning of a failed call.
- That the parts work together through kills, power cuts, disk failures, lost and late calls, touches and trips, and that an interruption alone repeats no step.
- Measuring a poll's age. That no ramp is sent once the measure is over 5 s is proved.

A journal is checked at run time, as it's read, against the rules for routes, steps and pending ramps. Everything rests on the server keeping to the API above, and on the machine file being right. It has never been run against real magnets.
