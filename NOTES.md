# Notes

## Rules that must always hold
1. A magnet is listed as restored only if every step of its required sequence was confirmed in order, and nothing has disturbed it since. Once a poll has shown it off its route, that takes a new sweep.
2. Every magnet that's restored has reached its saved current from below, after a full sweep if one is required.
3. Linked magnets never differ by more than one commanded step.
4. A magnet that an operator has touched meanwhile gets no more commands, and nor does its group.
5. The restore never takes the magnets over the shared power limit, as of its latest poll.
6. No magnet is sent outside its range.
7. These hold wherever a run is cut off, and the next run repeats a sweep only if it can't vouch for a group's history.
8. While a group that has begun lacks power, no group starts that would leave it with less.
9. The reason in each row is true of that row's group.
10. A group that has tripped since its counts were saved is never listed as restored without a full sweep after that trip, whichever journal is used.
11. A magnet is listed as unchanged only if no poll of this restore has shown anything in its group differing from the save. A poll that no journal saved doesn't count as a poll of the restore.
12. A restore with the same machine file accepts every setup that `save` prints.
13. A group gets no command while it's unchanged, nor ever if one of its saved currents is out of reach.
14. A run sends no command to a magnet that its list leaves out.
15. A run exits 0 only if every magnet that was named is restored or unchanged, or in a dry run, would be.
16. No route begins from a reading that's more than a step from its setpoint, unless a trip or its counts call for a sweep.
17. A dry run exits 0 only if the run would, given a usable journal, enough patience, supplies that do just as asked and nothing else changing.
18. A run never writes over a journal that another run began under its folder's old name.

## Other rules

### Routes and readings
- "Below" means the lower number, so -5 A is approached from -7 A.
- Unless its group is unchanged, a magnet that's already at its saved current still takes its route. It gets a ramp even at a step that doesn't move it.
- A magnet that's outside its range gets a first step that's longer than `step_amps` by that distance. With a range from 50 A and steps of 5 A, it may go from 0 A to 55 A at once.
- Until its first step has ended, a magnet may read only from what it really read when its route began to that step's current, give or take its tolerance, or up to twice its tolerance from that first reading. Until the server has taken the step, it has to stay where it was, or if that's outside its range, between there and the range. A route in an older journal, which lacks that first reading, may read anywhere beyond an end of the range that it started at.
- A fault that's there at the start counts as a trip. A wrong current before a group's route has begun spoils nothing, unless the group had been found unchanged.
- Stopping the command doesn't stop the steps that the server has taken. They're confirmed by where they came to rest, however long the pause, and an overshoot that no poll saw doesn't count.
- A group that's refused for a reading far from its setpoint is judged afresh at every poll, so it may start later in the same run. If a wrong reading spoils the sweep after a trip, only a magnet that has had no ramp since its trip may still be far from its setpoint when the next sweep begins. Older journals don't say which those are.

### Touches
- "Meanwhile" begins at the first poll that's saved in a journal, and lasts through every later run with it, even once a group is restored or unchanged.
- A magnet that's ramping when a restore begins counts as touched, and restores with different journals treat each other as operators. Clearing a fault isn't a touch.

### Saves and counts
- If the machine file has no magnets, `save` prints no setup and exits 1. It checks that file before it polls, and names the groups that it leaves out in the list's order: the links, and then the other magnets.
- `--dry-run`, `--poll` and `--patience` make no difference to `save`. To restore with a machine file that's named `save`, write `./save`.
- A `counts` that's empty or null is refused.
- Counts that stop adding up after a journal's first poll are a touch. An unchanged group needs a sweep if a magnet is found ramping with no new ramp counted.
- A group's first magnet is the first in its link. The plan names the first that has tripped or whose counts don't add up, and blames the counts if both are true of it.
- A group that's out of reach and has changed is listed as not moved, even if it was touched or has a fault.

### Journals
- A journal is refused if the setup's currents or counts, or the description or order of its magnets or links in the machine file, have changed. Adding or removing `counts` is a change. The power limit and other magnets may change between runs.
- A new journal sweeps for a trip since the save even if another journal already has.
- Only one run may use a journal at a time. If its folder is removed, the run stops with exit code 3 at its next save. The folder may be a symbolic link, but the restore.json in it may not.

### Power
- A setup has all of a link's magnets or none. Every magnet in the machine file counts toward the power, even one that the setup leaves out, which is never moved.
- A group has begun once its first step has been released, even if the server hasn't taken it, or refused it. Room is kept for it in later runs and dry runs too, unless it's left alone, is waiting to sweep again, or was refused a ramp in this run.
- A group that has begun and is left for later is paused. One that will end up drawing more starts only if the paused ones could still finish afterward, one at a time and in any order. It may use their room on the way.
- In "power is kept for A", A is the first magnet, in the list's order, of the groups that the row's group is held back for. Of the paused ones, that's the first that it would leave short, or if they're short only together, the first that needs any power.
- A ramp can't arrive if every call for it was refused, or if it has had none. Its power is given up when its group is refused or the run ends, and is kept again before it's next sent. Any other ramp, including one whose answer no journal saved, as in older journals, counts toward the power until a revision in its group has changed. That never expires, so groups may wait though the magnets really draw less than the limit.
- In an overload, a group that has begun goes on only if it will draw no more than it does. That goes for sending a ramp again too, if others have used the power that was kept for it. A plan follows such a group down to where it would next need room, and judges it from there.

### Calls to the server
- A first poll that fails ends the run at once. Later ones are tried again until the patience runs out.
- A poll's age is counted from when it was asked for, so if a poll and a save take over 5 s, no ramp is sent.
- Up to eight groups are sent their ramps at once. Those whose last call worked, or that have had none, go first, and then the rest in the order that theirs failed.
- A ramp call that gets 408, 409, 429, 5xx or no answer is tried again if it's still due. The first time in a run that this happens to a group, standard error says so at once. Any other failing status is a refusal, which stops the group for this run.
