# Notes

## Rules that must always hold
1. A magnet is listed as restored only if every step of its required sequence was confirmed in order, and nothing has disturbed it since. Once a poll has shown it off its route, that takes a new sweep.
2. Every magnet that's restored has reached its saved current from below, after a full sweep if one is required.
3. Linked magnets never differ by more than one commanded step.
4. A magnet that an operator has touched meanwhile gets no more commands, and nor does its group.
5. The restore never takes the magnets over the shared power limit, as of its latest poll.
6. No magnet is sent outside its range.
7. These hold wherever a run is cut off, and the next run repeats a sweep only if it can't vouch for a group's history.
8. While a group that has begun lacks power, no group starts that would leave it with less.
9. The reason in each row is true of that row's group.
10. A group that has tripped since its counts were saved is never listed as restored without a full sweep after that trip, whichever journal is used.
11. A magnet is listed as unchanged only if no poll of this restore has shown anything in its group differing from the save. A poll that no journal saved doesn't count as a poll of the restore.
12. A restore with the same machine file accepts every setup that `save` prints.
13. A group gets no command while it's unchanged, nor ever if one of its saved currents is out of reach.
14. A run sends no command to a magnet that its list leaves out.
15. A run exits 0 only if every magnet that was named is restored or unchanged, or in a dry run, would be.
16. No route begins from a reading that's more than a step from its setpoint, unless a trip or its counts call for a sweep.
17. A dry run exits 0 only if the run would, given a usable journal, enough patience, supplies that do just as asked and nothing else changing.
18. A run never writes over a journal that another run began under its folder's old name.

## Other rules
- The control server has the API in README.md. It counts the changes to each magnet, and takes a ramp only if those counts are still as we saw them.
- "Meanwhile" begins at the first poll that's saved in a journal, and lasts through every later run with it. Changes from before then are what the restore is meant to undo.
- A sweep is required when the machine file says so for any magnet of a group, or when a trip, a wrong current or counts that don't add up have spoiled the group's history. A pause alone, however long, spoils nothing.
- "Below" means the lower number, so -5 A is approached from -7 A.
- A saved current is out of reach if it's outside its magnet's range, or too near the bottom to be approached from below. A setup without counts is refused for that. With counts, its group is listed as unchanged while it is so, and otherwise as not moved, even if it was touched or has a fault.
- A `counts` that's empty or null is refused, like any other that doesn't name just the magnets of `amps`.
- Only a journal's first poll can find a group unchanged, or find that it has to sweep for what happened since the save. Counts that stop adding up after that poll are a touch.
- A group's first magnet is the first in its link. The plan names the first that has tripped or whose counts don't add up, and blames the counts if both are true of it.
- An unchanged group is watched like a restored one, so it also needs a sweep if a magnet is found ramping with no new ramp counted. With that journal, it's never unchanged again.
- A setup has all of a link's magnets or none. Magnets that it leaves out aren't moved, but count toward the power.
- Unless its group is unchanged, a magnet that's already at its saved current still goes through its sequence, since its history is unknown.
- If one magnet of a group sweeps, they all do. Each gets a command at every step, even one that doesn't move it.
- A magnet that's outside its range gets a first step that's longer than `step_amps` by that distance. With a range from 50 A and steps of 5 A, it may go from 0 A to 55 A at once.
- A magnet that's ramping when a restore begins counts as touched. So does one whose counts or setpoint have changed in a way that our ramps and its trips don't explain. Clearing a fault isn't a touch.
- A touch counts even after the group was restored or found unchanged. A group that's left alone stays wherever it had got to, and only a new journal takes it back.
- A trip, an overshoot or a reading out of tolerance stops the group for the rest of the run. The next run sweeps it, once its faults are cleared. That goes for a fault that was there at the start too.
- A linked magnet stays where it is when its partner trips. Their sweep then starts from wherever each one is, and counts its steps afresh.
- A step that ended during an interruption is confirmed by where it came to rest. An overshoot that no poll saw doesn't count.
- Until its first step has ended, a magnet may read only from what it really read when its route began to that step's current, give or take its tolerance, or up to twice its tolerance from that first reading. Until the server has taken the step, it has to stay where it was, or if that's outside its range, between there and the range.
- A route in an older journal, which lacks that first reading, may read anywhere beyond an end of the range that it started at, until its first step has ended.
- A wrong current before a group's route has begun spoils nothing, unless the group had been found unchanged.
- A group that's refused for a reading far from its setpoint is judged afresh at every poll, so it starts in the same run if the numbers come to agree while others are moving. A route that has begun isn't refused: a wrong reading stops it, and its next sweep may be.
- If a wrong reading spoils the sweep after a trip, only a magnet that has had no ramp since its trip may still be far from its setpoint when the next sweep begins. Older journals don't say which those are.
- A new journal inherits nothing from an old one. It knows of earlier trips only by the setup's counts, so it sweeps for a trip since the save even if another journal already has.
- A journal is refused if the setup's currents or counts, or the description or order of its magnets or links in the machine file, have changed. Adding or removing `counts` is a change. The power limit and other magnets may change between runs.
- A run keeps to the folder that it opened, wherever that's moved. If it's removed, the run stops with exit code 3 at its next save, and sends no step that it hasn't saved. The folder may be a link, but the restore.json in it may not.
- Only one run may use a journal at a time. Restores with different journals treat each other as operators.
- The power limit covers the heat in the coils (I²R) of every magnet in the machine file, moving or not, plus a fixed extra for each one that's ramping. Only the restore enforces it, as of its last poll.
- A group starts only when there's room for each of its magnets to be at its own largest current at once, plus its tolerance. One that can't get that isn't moved, and the rest go on.
- A group has begun once its first step has been released, even if the server hasn't taken it. While it can't get the power to finish, no other group starts unless it will end up drawing no more than it does now. That holds in later runs and dry runs too. No power is kept for a group that's left alone, is waiting to sweep again, or was refused a ramp in this run.
- A group that's held back for those that have begun, and whose peak would fit now, is told "power is kept for A", where A is their first magnet in the list's order. Any other that lacks power is told "not enough power".
- A dry run needn't foresee that a group that has yet to start will make room for one that has begun. Its plan says "not enough power" for the one that has begun, keeps power for it and exits 1.
- A name in `--only` brings its whole link, and the list has them all.
- A named magnet waits for a paused group whose room it would keep. Its row then says "power is kept for A", though A has no row. Naming A too lets A go first.
- Over the limit, a plan follows each group that has begun down to where it would next need room, and judges it from there. If the supplies' speeds could let another take that room first, it says "not enough power".
- A group that has begun and is left for later is paused, and gets no ramp, even one that's due. A group that will end up drawing more starts only if the paused ones could still finish afterward, one at a time and in any order. It may use their room on the way. If it's held back, "power is kept for A" names the first that it would leave short, or if they're short only together, the first that needs any power.
- A named group that has itself begun doesn't wait for a paused one. No power is kept for a group that's left for later and hasn't begun.
- A group that's left for later is still watched, from the journal's first poll. A touch, a trip or a wrong current counts against it as usual, and is reported by the next run that lists it.
- No group overtakes one that's waiting its turn for power, even to give some back.
- A ramp can't arrive if every call for it got a status that isn't worth trying again, or if it has had no call, like that of a refused magnet's partner. Its power is given up when its group is refused or the run ends, and is kept again before it's next sent. Any other may still arrive, and so may one whose answer no journal saved, which includes all in older journals.
- A group whose ramp was refused has still begun, so a later run that leaves it for later keeps its room.
- A ramp that may still reach the server counts toward the power until a revision in its group has changed, in this run and later ones. It never expires, so if others use that room, the groups wait until it's back, even if the magnets really draw less than the limit.
- If others take the machine over the limit, no group starts, and one that has begun goes on only if it will draw no more than it does. That goes for sending a ramp again too, if others have used the power that was kept for it.
- No ramp is sent more than 5 s after the poll that it rests on was asked for. It waits for the next poll, so a server so slow that a poll and a save take longer gets no ramps.
- Up to eight groups are sent their ramps at once. Those whose last call worked, or that have had none, go first, and then the rest in the order that theirs failed. So supplies that hang slow the others down but don't stop them. They do keep their share of the power.
- If the server refuses a ramp with a status other than 408, 409, 429 or 5xx, that group stops for this run.
- The first time in a run that a group's ramp call gets one of those statuses, or no answer, a line on standard error says so. It doesn't wait for the next poll, which may show that the ramp is no longer due.
- A first poll that fails ends the run at once. Later ones are tried again until the patience runs out.
- Stopping the command doesn't stop the steps that the server has already taken.
- `save` checks the machine file as a restore does, before it polls. If that has no magnets, it prints no setup and exits 1.
- `save` names the groups that it leaves out in the list's order: the links, and then the other magnets.
- `--dry-run`, `--poll` and `--patience` make no difference to `save`. To restore with a machine file that's named `save`, write `./save`.
