# Magnet Settings Restore

`magnet-restore` returns accelerator magnets to a saved setup. It brings each current up from below, after a full sweep where one is required, moves linked magnets in step, and stays within a shared power limit. Then it lists the magnets that are truly restored.

    magnet-restore MACHINE SETUP JOURNAL [--only NAME]... [--dry-run] [--poll 1s] [--patience 10m]
    magnet-restore save MACHINE > SETUP

`CONTROL_URL` is the control server's address, and `CONTROL_TOKEN` is its bearer token, if it wants one. JOURNAL is a folder for this one restore. **After any interruption, run the same command again.** It carries on from the last confirmed step, and repeats a sweep only for a group that has tripped or strayed. For a new restore, name a new folder.

`--dry-run` prints the plan and changes nothing. `--patience` is how long a run waits, with no step beginning or ending, before it stops. Make it longer than your slowest step.

| Exit code | Meaning |
|-|-|
| 0 | Every magnet in the list is restored or unchanged, or in a dry run, would be. For `save`, every one is saved |
| 1 | Some aren't, and the list says why. For `save`, standard error does |
| 2 | A mistake in the command line, the settings or the two files |
| 3 | The server or the journal couldn't be used, so there's no list or setup |

A group that the run ends without finishing is listed as `unfinished: `, with the first of these that's true of it:

| Reason | When |
|-|-|
| `the server refused a ramp with 403` | The status was one that isn't worth trying again |
| `not enough power`, or `power is kept for A` | None of its magnets is ramping, and it's waiting for power. The second means that it would fit now, but A's group has begun and lacks the power to finish, or is left for later and would then lack it |
| `the server answered a ramp with 503`, or `the server didn't answer a ramp` | A ramp is still due, and that's how the last call for it went |
| `the server is too slow` | A ramp is still due, and was held back because its poll was over 5 s old |
| `B is still ramping` | B is its first magnet that is |
| `gave up waiting` | The patience ran out, and none of those is true |

## Restoring only some magnets
`--only NAME` restores that magnet **and any that are linked to it**, and leaves the rest of the setup for later. Give it once for each name, which has to be exactly that of a magnet in the setup. `save` refuses it.

What's left for later gets no command, no row and no line on standard error, and doesn't count in the `Restored:` line or the exit code. It does count toward the power, and is still watched, so if an operator touches it, a later run with that journal leaves it alone.

The names belong to the run. One journal may be used with some names, then with others or with none, and that repeats no step. To take back a magnet that was retuned since a journal began, name a new folder.

If a group has begun and is left for later, it keeps the power that it needs to finish. A named magnet that would use that up isn't started, and its row says `unfinished: power is kept for A`. Name A too, to let it go first.

## Saving, and restoring from a save
`save` polls once, sends no ramp, and prints a setup that has each magnet's setpoint and its counts of changes and trips. It leaves out a whole group if one of its magnets has a fault, is ramping or isn't at its setpoint, and says so on standard error, as in `A, B: not saved, since B is ramping`. If no group is left, it prints no setup.

When a setup has counts, a journal's first poll is compared with them:

| A group | What happens |
|-|-|
| whose magnets are all idle, with their saved counts, exactly their saved setpoints, and readings in tolerance | It's listed as `unchanged`, and gets no command, even with `always_sweep`. It's still watched, in later runs too. A touch leaves it alone, and after a trip or a wrong reading it needs a sweep |
| that has tripped since the save, or whose counts don't add up: one has fallen, or trips rose by more than revision | That run sweeps it, unless a fault or a touch stops it |
| that has changed in any other way | It's restored as it would be without counts |

A save may have currents that can't be approached from below, such as 0 A on a one-way supply, or that are out of range. Their groups never get a command. Unless it's unchanged, such a group is listed as `not moved: the saved current of A is out of reach`. A setup without counts is refused for such a current.

## Limits
- **An operator's ramp just after a poll, or a second restore, can take the machine over its power limit.** The restore keeps to the limit as of its last poll, and the server doesn't enforce it.
- **A trip that was cleared before the save gets no sweep.** If the setup has no counts, nor does one that was cleared before the journal began. The magnet can be listed as restored without one, unless its group has to sweep for another reason, such as `always_sweep`.
- **A dry run doesn't foresee that a group will make room for one that has begun.** It says `not enough power` for the one that has begun and exits 1, though a run may then restore them all.
- **Names can force an order that a whole run would have avoided.** No power is kept for a group that's left for later and hasn't begun, and a named group that has begun doesn't wait for one that's left. Under a tight limit, what's left may then lack the room for its sweep.
- **A wrong reading is remembered only by a journal that saved it.** If only a dry run, another journal's run, or a run that was cut off before it could save has seen it, and the magnet then reads right again, its group can be listed as unchanged.

## Try it
Build it with `stet build`, which writes tmp/main. The example has a pretend server, which stops after ten minutes.

    python3 example/control_server.py example/machine.json 8750 &
    sleep 1
    export CONTROL_URL=http://127.0.0.1:8750
    tmp/main example/machine.json example/setup.json tmp/journal --dry-run
    tmp/main example/machine.json example/setup.json tmp/journal
    tmp/main save example/machine.json > tmp/saved.json
    tmp/main example/machine.json tmp/saved.json tmp/second-journal

## The two files
SETUP has the saved currents, as in `{"amps": {"QF": 61.25, "QD": 88}}`. It may also have `counts`, for just the same magnets, as in `{"amps": {"A": 40}, "counts": {"A": {"revision": 17, "trips": 1}}}`.

MACHINE, such as example/machine.json, has `power_limit_watts`, `links` (lists of names that move together) and `magnets`, with these fields:

| Field | Meaning |
|-|-|
| `name` | Its name on the control server |
| `min_amps`, `max_amps` | Its range. A sweep goes up to the maximum and then down to the minimum |
| `step_amps` | The most that one command may move it. A magnet that reads outside its range gets a longer first step |
| `approach_amps` | The last rise starts at least this far below the saved current |
| `tolerance_amps` | How far a reading may be from what was asked for. It's under half of `approach_amps` |
| `ohms` | Its resistance, for the I²R that counts toward the limit |
| `ramp_watts` | What it draws on top of that while it ramps. The default is 0 |
| `always_sweep` | Whether it has to sweep on every restore. The default is false |

Currents have up to three decimal places and are within ±100,000 A. A resistance has up to six, and is at most 100 Ω.

## The control server
`GET /magnets` returns all of them as of one moment:

    {"magnets": [{"name": "QF", "amps": 61.2487, "setpoint": 61.25, "state": "idle",
                  "revision": 17, "trips": 1, "changed_by": "ann"}]}

- `state` is `ramping` from when a ramp is taken until the current has settled, `fault` from a trip until it's cleared, and otherwise `idle`.
- `revision` goes up by one for each ramp and each trip, and `trips` for each trip. Both survive a restart of the server. Only a ramp or a trip changes `setpoint`.
- `changed_by` is the `by` of the last ramp, or null.

`POST /ramps` starts one:

    {"magnet": "QF", "to": 51.25, "by": "restore-…", "if_revisions": {"QF": 17, "QD": 9}}

The server answers 2xx if it has taken the ramp. It has to refuse with 409 if the magnet has a fault, or if any magnet in `if_revisions` is at another revision. That's what makes a repeated or late ramp harmless, and keeps the restore off a group that an operator touched a moment ago.

## What's proved, and what's only tested
The proofs run from the two files and the polls, once they've been read, to the body of each ramp, the rows of the list and the setup that a save makes. They don't cover a call that panics.

Proved:
- **Groups.** Each magnet of the setup is in just one group, with its saved current, any saved counts and its description from the machine file. A link is never split.
- **Routes.** A group with a saved current that's out of reach has no route, and gets no ramps. Every route ends at the saved current. It first goes at least `approach_amps` below, and from there never falls or overshoots. A sweep reaches the maximum and then the minimum. No step is outside its magnet's range, or more than `step_amps` from the one before. The first step is measured from the magnet's reading when the route began, if that was in range.
- **Order.** A sequence starts with nothing confirmed, and only a poll moves it on. A magnet accepts its next step only by one new ramp of ours. A step is confirmed only when all of the group's magnets have accepted it, and one poll finds them at rest there, in tolerance. No step is released before the last is confirmed, so the steps that linked magnets are known to have accepted differ by at most one.
- **Interruptions.** A poll that shows a trip, a drift from an accepted step, or an overshoot ends the sequence, and the group's next one is a sweep. So does a reading, before the first step has ended, that isn't between what the magnet really read when its route began and that step. NOTES.md gives the allowances, for tolerance and for older journals. No later round, and no run that has read the journal, lets the group off that sweep. A poll that finds the released step arrived, with no touch or trip, confirms it, however late it comes.
- **Saving.** A magnet is saved just if its whole group is idle and within tolerance of its setpoints, and then with the poll's setpoint and counts. A restore refuses such a setup only for a mistake in the machine file's names or links. A save sends no ramp, and polls at most once.
- **Trips since the save.** A row says `restored` only if its group's sequence was a sweep, or the poll that the list shows has each magnet of the group with the number of trips that was saved, if any was. That holds for any journal. A group whose counts don't add up in a journal's first poll has to sweep too.
- **Unchanged groups.** A group starts out unchanged just if a journal's first poll matches the save. It ends a run so only if every poll of that run did too. It gets no ramps, and once it isn't unchanged, no later round or run that has read the journal makes it so.
- **Operators.** A group is left alone once a poll shows a change in a magnet's counts or setpoint that its trips and one ramp of ours don't explain. It then stays that way, in any run that has read the journal too, and gets no ramps.
- **Ramps.** Each ramp that's sent is the released step of a magnet that hasn't been seen to accept it. Its `if_revisions` has every magnet of the group, at the revision in the poll that the group last took in, plus our own ramps to it in that round, each of which the server answered with 2xx. No ramp is sent until the state that calls for it has been saved, and a dry run neither sends a ramp nor saves.
- **Power.** The machine's worst case counts each magnet at the largest of its reading, its setpoint and any ramp of ours that could still arrive, the last two with its tolerance, and adds `ramp_watts` if it is or may be ramping. A round never takes that over the limit, nor further over it than others have. While it's over, no ramp that would add to its magnet's power is sent, or sent again. The groups that move fit even if they all peak at once. In a round in which a group that has begun gets no power, and has been neither refused a ramp nor left for later, no group starts that would end up counting for more than it does now. If one does start, each group that has begun and is left for later has room for its peak, beside all that the round's groups will add for good. Every ramp that's due is counted, and stays so until a revision has changed that makes it stale. This is as of the poll: it can't allow for what an operator does afterward.
- **Names.** With `--only`, a ramp goes only to a magnet whose group has one of the names, and the list has just those groups. A run that isn't a dry run succeeds only if every named magnet is restored or unchanged.
- **The list.** It has one row for each magnet of the setup that isn't left for later. A row says `restored` just if its group's whole sequence is confirmed, and then the poll that the list shows has that magnet at rest at its saved current. It says `unchanged` just if its group is, and then that poll matches the save for the whole group.

Only tested, mostly by running the whole command against a fake server. Its magnets have different ranges, signs, resistances, speeds and `ramp_watts`, and it checks the range, the step size, the links, the touched magnets and the power at every ramp:
- Reading the files, the server's replies and the journal, passing on the machine file's limit, and turning the list and the plan into text and an exit code.
- That `save` checks the machine file, prints its setup in order as JSON that reads back, and names the groups that it leaves out.
- The cause that the plan gives for a sweep, and the `not moved` rows.
- That a valid setup without counts is accepted, that a valid setup does get restored, and that the groups are given an order in which their peaks fit the limit whenever one exists.
- That a dry run exits 0 only if a run would, that the plan and standard error leave out what's left for later, and that a change of names repeats no step.
- That magnets whose ramps hang don't stop the others.
- The reason that's given for an unfinished group, whose power is said to be kept, and the warning of a failed call.
- That the parts work together through kills, power cuts, disk failures, lost and late calls, touches and trips, and that an interruption alone repeats no step.
- Measuring a poll's age. That no ramp is sent once the measure is over 5 s is proved.

A journal is checked at run time, as it's read, against the rules for routes, steps and pending ramps. Everything rests on the server keeping to the API above, and on the machine file being right. It has never been run against real magnets.
