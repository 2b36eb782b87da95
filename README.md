# Magnet Settings Restore

`magnet-restore` is for accelerator operators who want earlier beam settings back. A magnet's field depends on its recent history, so it isn't enough to set the old current. This command brings each current up from below, after a full sweep where one is required. It sends the ramps to an HTTP control server, moves linked magnets in step, stays within a shared power limit, and leaves alone any magnet that an operator touches meanwhile. Then it lists the magnets that are truly restored.

## Try it
The example has five magnets, and a pretend control server that needs Python 3 and stops after ten minutes. Run these commands from this folder. They build `magnet-restore` as tmp/main, start the server, print a plan and carry it out.

    stet build
    python3 example/control_server.py example/machine.json 8750 &
    sleep 1
    export CONTROL_URL=http://127.0.0.1:8750
    journal=$(mktemp -d)
    tmp/main example/machine.json example/setup.json "$journal" --dry-run
    tmp/main example/machine.json example/setup.json "$journal"

The restore takes about 15 seconds. It reports its progress on standard error, and then prints this list:

    MAGNET    SAVED      NOW  RESULT
    QF       61.250   61.250  restored
    QD       88.000   88.000  restored
    BEND1   182.500  182.500  restored
    BEND2   140.000  140.000  restored
    STEER    -2.400   -2.400  restored
    Restored: 5 of 5

You can now save the present settings. A restore from that save finds all five magnets unchanged, and moves none.

    tmp/main save example/machine.json > tmp/saved.json
    tmp/main example/machine.json tmp/saved.json "$(mktemp -d)"

## How a restore works
Magnets that have to move together form a *link*. A *group* is a link, or one magnet that has none. A group is restored, stopped or left alone as a whole.

A group's *route* is the steps that it has to take. The route goes below the saved currents, and then rises to them. If it's a *sweep*, it first goes up to each magnet's maximum and down to its minimum. At each step, every magnet of the group is sent one *ramp*, which is a command to go to a current. The program *polls* the server for its readings, and sends the next step only when all of those magnets have arrived.

A group sweeps if the machine file says so for any of its magnets, or if an *upset* has spoiled its history. An upset is a trip of a power supply, a wrong reading, or counts of changes and trips that don't add up. A *touch* is a change that someone else makes, and the restore then leaves that group alone.

A group starts only when there's power for the largest currents of its route, so groups may have to take turns. None overtakes one that's waiting its turn, even to give power back. A group that can't get the power at all isn't moved, and the rest go on.

## Running a restore

    magnet-restore MACHINE SETUP JOURNAL [--only NAME]... [--dry-run] [--poll 1s] [--patience 10m]
    magnet-restore save MACHINE > SETUP

MACHINE is a file that describes the magnets, and SETUP is a file of saved currents. `CONTROL_URL` is the control server's address, and `CONTROL_TOKEN` is its bearer token, if it wants one.

JOURNAL is a folder in which this one restore keeps its progress. **After any interruption, run the same command again.** It carries on from the last confirmed step, and repeats a sweep only for a group that has tripped or strayed. For a new restore, name a new folder. A run keeps to its folder even if you move it, so carry that restore on by the new name.

`--dry-run` prints the plan and changes nothing. `--poll` is the time between polls. `--patience` is how long a run waits, with no step beginning or ending, before it stops. Make it longer than your slowest step.

### Reading the list
Each magnet gets one of these results:

| Result | Meaning |
|-|-|
| `restored` | Its whole route was confirmed, and it's at its saved current |
| `unchanged` | Its group is just as `save` found it, so it needed no ramp |
| `needs a sweep` | An upset stopped its group for this run. Clear any fault, and the next run sweeps it |
| `left alone` | Its group was touched. Only a new journal takes it back |
| `not moved` | A saved current in its group is out of reach, or a reading is far from its setpoint |
| `unfinished` | The run ended first, and the next one carries on |

A group that the run ends without finishing is listed as `unfinished: `, with the first of these that's true of it:

| Reason | When |
|-|-|
| `the server refused a ramp with 403` | The status was one that isn't worth trying again |
| `not enough power`, or `power is kept for A` | None of its magnets is ramping, and it's waiting for power. The second means that it would fit now, but A's group has begun and lacks the power to finish, or is left for later and would then lack it |
| `the server answered a ramp with 503`, or `the server didn't answer a ramp` | A ramp is still due, and that's how the last call for it went |
| `the server is too slow` | A ramp is still due, and was held back because its poll was over 5 s old |
| `B is still ramping` | B is its first magnet that is |
| `gave up waiting` | The patience ran out, and none of those is true |

The exit code sums up the run:

| Exit code | Meaning |
|-|-|
| 0 | Every magnet in the list is restored or unchanged, or in a dry run, would be. For `save`, every one is saved |
| 1 | Some aren't, and the list says why. For `save`, standard error does |
| 2 | A mistake in the command line, the settings or the two files |
| 3 | The server or the journal couldn't be used, so there's no list or setup |

## The two files
SETUP has the saved currents, as in `{"amps": {"QF": 61.25, "QD": 88}}`. It may also have `counts`, for just the same magnets, as in `{"amps": {"A": 40}, "counts": {"A": {"revision": 17, "trips": 1}}}`.

MACHINE, such as example/machine.json, has `power_limit_watts`, `links` (lists of names that move together) and `magnets`, with these fields:

| Field | Meaning |
|-|-|
| `name` | Its name on the control server |
| `min_amps`, `max_amps` | Its range. A sweep goes up to the maximum and then down to the minimum |
| `step_amps` | The most that one command may move it. A magnet that reads outside its range gets a longer first step |
| `approach_amps` | The last rise starts at least this far below the saved current |
| `tolerance_amps` | How far a reading may be from what was asked for. It's under half of `approach_amps` |
| `ohms` | Its resistance, for the I²R that counts toward the limit |
| `ramp_watts` | What it draws on top of that while it ramps. The default is 0 |
| `always_sweep` | Whether it has to sweep on every restore. The default is false |

Currents have up to three decimal places and are within ±100,000 A. A resistance has up to six, and is at most 100 Ω.

## Restoring only some magnets
`--only NAME` restores that magnet **and any that are linked to it**, and leaves the rest of the setup for later. Give it once for each name, which has to be exactly that of a magnet in the setup. `save` refuses it.

What's left for later gets no command, no row and no line on standard error, and doesn't count in the `Restored:` line or the exit code. It does count toward the power, and is still watched. A touch or an upset counts against it as usual, and the next run that lists it says so.

The names belong to the run. One journal may be used with some names, then with others or with none, and that repeats no step. To take back a magnet that was retuned since a journal began, name a new folder.

If a group has begun and is left for later, it keeps the power that it needs to finish. A named magnet that would use that up isn't started, and its row says `unfinished: power is kept for A`. Name A too, to let it go first.

## Saving, and restoring from a save
`save` polls once, sends no ramp, and prints a setup that has each magnet's setpoint and its counts of changes and trips. It leaves out a whole group if one of its magnets has a fault, is ramping or isn't at its setpoint, and says so on standard error, as in `A, B: not saved, since B is ramping`. If no group is left, it prints no setup.

When a setup has counts, a journal's first poll is compared with them:

| A group | What happens |
|-|-|
| whose magnets are all idle, with their saved counts, exactly their saved setpoints, and readings in tolerance | It's listed as `unchanged`, and gets no command, even with `always_sweep`. It's still watched, in later runs too. A touch leaves it alone, and after a trip or a wrong reading it needs a sweep |
| that has tripped since the save, or whose counts don't add up: one has fallen, or trips rose by more than revision | That run sweeps it, unless a fault or a touch stops it |
| that has changed in any other way | It's restored as it would be without counts |

A save may have currents that can't be approached from below, such as 0 A on a one-way supply, or that are out of range. Those are *out of reach*, and their groups never get a command. Unless it's unchanged, such a group is listed as `not moved: the saved current of A is out of reach`. A setup without counts is refused for such a current.

## A reading that's far from its setpoint
If a magnet is idle and reads more than its `step_amps` from its setpoint, nobody can tell which is true, so its group doesn't begin a route. The list and the plan say `not moved: A isn't at its setpoint`, unless there's a touch, a fault or a current that's out of reach to report. The run doesn't wait for that group, and keeps no power for it. A trip may leave the setpoint behind, so a group that has to sweep for a trip, or for counts that don't add up, starts from what it reads.

Find out which number is wrong:
- If it's the meter, have it mended, and run the same command again. The refusal spoils nothing.
- If it's the setpoint, ramp the magnet by hand to the current that it really has. That's a touch, so then name a new folder. If a trip may have been the cause, first set `always_sweep` for it, since the restore doesn't know of that trip.

## Limits
These are the known ways in which the program can let you down, and what you can do about each.

### Sweeps and readings
- **A new journal forgets a sweep that's owed,** unless the setup's counts show the trip. A wrong reading in its first poll calls for no sweep. Keep to one journal until its sweeps are done, or set `always_sweep` before you begin another.
- **A trip that was cleared before the save gets no sweep.** If the setup has no counts, nor does one that was cleared before the journal began. Set `always_sweep` for a magnet whose history is in doubt.
- **A trip that the restore doesn't know of looks like a dead meter,** if it left the setpoint behind. The group isn't moved until you [ramp that magnet by hand](#a-reading-thats-far-from-its-setpoint).
- **A wrong reading is remembered only by a journal that saved it.** If only a dry run, another journal's run, or a run that was cut off before it could save has seen it, and the magnet then reads right again, its group can be listed as unchanged. To make it sweep, set `always_sweep` and begin a new journal with a setup that has no counts.
- **A meter that's wrong by `step_amps` or less goes unnoticed when a route begins,** so the first step can really be up to twice as long. So does any error in a group that has to sweep for a trip or its counts. If a meter is in doubt, check it before you restore.
- **Retries after repeated trips move a link further apart.** A magnet stays where it is when its partner trips, and each sweep counts its steps afresh from there. Have the supply mended before you try again.
- **`save` doesn't warn of a current that's out of reach, or of an interrupted sweep.** Finish any restore before you save, and check that each saved current is from `min_amps` plus `approach_amps` to `max_amps`.

### Power
- **An operator's ramp just after a poll, or a second restore, can take the machine over its power limit.** The restore keeps to the limit as of its last poll, and the server doesn't enforce it. Run one restore at a time, and leave a margin for operators.
- **In an overload no group starts, and a sweep with `ramp_watts` stays at full current,** even if coming down would end the overload. Lower a magnet that isn't being restored, and run the command again.
- **In an overload, a step may add under a watt,** since watts are rounded up for each magnet. Set the limit a little below the true one.
- **Names can force an order that a whole run would have avoided.** No power is kept for a group that's left for later and hasn't begun, and a named group that has begun doesn't wait for one that's left. What's left may then lack the room for its sweep, so under a tight limit, restore the whole setup at once.
- **A named run says nothing of a sweep that's parked at full current,** and may wait for a magnet whose only ramp was refused. A dry run without `--only` shows every group, and a run without it passes over one that's refused.

### Waiting
- **A magnet that keeps tripping renews the patience,** even if it's left for later, so the run may not end. Stop the command, or leave the fault uncleared.
- **While any magnet ramps, a run may wait in silence for power that can't come,** until its patience runs out. A dry run says at once which groups lack power.
- **Supplies that hang slow a run down.** Each eight that begin to hang can hold up another magnet's next call by 5 s and a poll, and again after any call of its own that fails. Make the patience long enough for that wait. The default is enough for several hundred.
- **A hanging supply can hold up groups that are queued for power,** since it keeps its share. Mend it, or name the others with `--only`.

### Dry runs
- **A dry run only reads the journal,** and doesn't know how long a step takes. The run can still stop because it can't lock or write the folder, or because the patience is too short. Put that right, and run it again.
- **A dry run beside a live run can report a false upset,** such as a magnet that wasn't where it had been sent. Go by the live run's list.
- **A plan can say `not enough power` where power is kept** for a group that's left for later. Plan without `--only` to see that group.
- **A plan can say `not enough power` for a group that has begun, and that a run would restore.** It doesn't foresee that a group which has yet to start will make room. It also errs that way when several have begun in an overload, since the supplies' speeds then decide which gets power first. You can still try the run, which keeps to the limit either way.

### Polls
- **One malformed magnet spoils a poll,** even if it isn't in the machine file. So does a reply of over 16 MiB, as with 150,000 magnets. Have the server mend that entry, or list fewer magnets.

## The control server
`GET /magnets` returns all of them as of one moment:

    {"magnets": [{"name": "QF", "amps": 61.2487, "setpoint": 61.25, "state": "idle",
                  "revision": 17, "trips": 1, "changed_by": "ann"}]}

- `state` is `ramping` from when a ramp is taken until the current has settled, `fault` from a trip until it's cleared, and otherwise `idle`.
- `revision` goes up by one for each ramp and each trip, and `trips` for each trip. Both survive a restart of the server. Only a ramp or a trip changes `setpoint`.
- `changed_by` is the `by` of the last ramp, or null.

`POST /ramps` starts one:

    {"magnet": "QF", "to": 51.25, "by": "restore-…", "if_revisions": {"QF": 17, "QD": 9}}

The server answers 2xx if it has taken the ramp. It has to refuse with 409 if the magnet has a fault, or if any magnet in `if_revisions` is at another revision. That's what makes a repeated or late ramp harmless, and keeps the restore off a group that an operator touched a moment ago.

## What's proved, and what's only tested
`stet prove --thorough` checks the proofs, and `stet test --thorough --scripts` runs the tests.

The proofs begin once the two files, the journal and the server's replies have been read. They end at the ramps that are sent, the rows of the list and the setup that a save makes. They don't cover a crash from a bug.

### Proved
The compiler proves these rules for every input. A *round* is one poll and the ramps that are chosen from it.
- **Groups.** Each magnet of the setup is in just one group, with its saved current, any saved counts and its description from the machine file. A link is never split.
- **Routes.** A route goes at least `approach_amps` below the saved current, and then rises to it without falling or overshooting. A sweep, which `always_sweep` requires, first reaches the maximum and then the minimum. A group with a saved current that's out of reach gets no ramps.
- **Steps.** No magnet is sent outside its range. No step is longer than `step_amps`, except the first step of a magnet that starts out of range. A first step is measured from the reading, and no route begins from one that's more than `step_amps` from its setpoint, unless a trip or the counts call for a sweep.
- **Order.** A step is confirmed only when the server has taken our ramp for each of the group's magnets, and one poll finds them all at rest there, in tolerance. No step is sent before the last is confirmed, so along a route, linked magnets differ by at most one step. If nothing has spoiled the route, a step that has arrived is confirmed, however late the poll comes.
- **Trips and wrong readings.** A trip ends a group's route, and its next one is a sweep. So does a drift or an overshoot, in any poll that's checked against the route. That every poll is checked for those two is only tested. NOTES.md says what a magnet may read during its first step. No later round, and no run that has read the journal, lets the group off that sweep.
- **Saving.** A magnet is saved if and only if its whole group is idle and within tolerance of its setpoints. It's saved with the poll's setpoint and counts. A restore refuses such a setup only for a mistake in the machine file's names or links. A save sends no ramp, and polls at most once.
- **Trips since the save.** If a magnet's count of trips differs from the saved one, its group is listed as `restored` only after a sweep, whichever journal is used. A group whose counts don't add up in a journal's first poll has to sweep too.
- **Unchanged groups.** A group starts out unchanged if and only if a journal's first poll matches the save. It ends a run so only if every poll of that run did too. It gets no ramps. Once it has changed, no later round or run that has read the journal calls it unchanged.
- **Operators.** A group is left alone once a poll shows a change in a magnet's counts or setpoint that its trips and one ramp of ours don't explain. It then gets no ramps, in that run or any that has read the journal.
- **Ramps.** A ramp is always its magnet's next step. It tells the server to refuse it if anything in the group has changed since the poll, apart from our own ramps that the server has just taken. No ramp is sent until its step and its power are in the journal, and a dry run neither sends a ramp nor writes the journal.
- **The power limit.** The ramps that a round chooses never take the machine over the limit, nor further over it than others have. The groups that move fit even if they all peak at once. Each magnet counts at the largest of its reading, its setpoint and any ramp of ours that could still arrive, with its tolerance added to the last two. `ramp_watts` is added if it may be ramping. This is as of the poll, so it can't allow for what an operator or another restore does afterward. A call that wasn't refused is recorded as one that could still arrive. That a run gives up power only for the other ramps is only tested.
- **Power for groups that have begun.** A group that would end up drawing more than it does now doesn't start while one that has begun is waiting for power, unless the server refused that one a ramp. Nor does it start if it would leave too little for one that has begun and is left for later. This only limits which groups start. It doesn't prove that one that has begun will finish.
- **The journal's folder.** A run opens at most one folder to write in, and writes no file by its path. That the open folder stays the same one when it's moved is only tested.
- **Names.** With `--only`, a ramp goes only to a magnet whose group has one of the names, and the list has just those groups. A real run succeeds only if every named magnet is restored or unchanged.
- **The list.** A real run's list has one row for each magnet of the setup that isn't left for later. A row says `restored` if and only if its group's whole route is confirmed, and then the last poll has that magnet at rest within tolerance of its saved current. It says `unchanged` if and only if its group is, and then the last poll matches the save for the whole group.

### Only tested
The rest is only tested, mostly by the scenes in src/scenes/, which run the whole command against a fake server. Its magnets have different ranges, signs, resistances, speeds and `ramp_watts`, and it checks the range, the step size, the links, the touched magnets and the power at every ramp. The tests check that:
- The files, the server's replies and the journal are read rightly, the machine file's limit is passed on, and the list and the plan become the right text and exit code.
- `save` checks the machine file, prints its setup in order as JSON that reads back, and names the groups that it leaves out.
- A dry run's plan and its exit code are right. That it exits 0 only if the run would is tried on thousands of machines, cut off anywhere, at the lowest limit that the plan accepts. **It can give a wrong reason,** as the limits above say.
- A valid setup without counts is accepted, a valid setup does get restored, and groups that haven't begun are given an order in which their peaks fit the limit whenever one exists.
- A ramp takes no power if every call for it was refused, and any other keeps its power, in later runs too.
- Standard error leaves out what's left for later, and a change of names repeats no step.
- Given enough power, magnets whose ramps hang don't stop the others, however those others' calls went earlier.
- A row that isn't `restored` or `unchanged` has the right reason, and a failed call gets its warning.
- A run stops when its patience runs out. **It doesn't while a magnet of the setup keeps tripping.**
- The parts work together through kills, power cuts, disk failures, lost and late calls, touches and trips, and an interruption alone repeats no step.
- A poll's age is measured rightly. That no ramp is sent once the measure is over 5 s is proved.

A journal is checked at run time, as it's read, against the rules for routes and steps. Everything rests on the server keeping to the API above, and on the machine file being right. It has never been run against real magnets.
