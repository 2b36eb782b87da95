# Reviews

## 2027-01-08, at 0aaaca1
I found four bugs. None sends a wrong ramp, or lists a magnet as restored that isn't.

I ran the built program against a pretend server of my own, and tried:
- About 16,000 random runs, each after its dry run, mixing names, links, saves, kills, trips, touches and tight limits. I checked the power, the routes, the rows and the exit codes.
- Odd, empty and unknown names; odd JSON; `save` piped into a restore; and SIGINT and SIGTERM.
- A journal that's cut short, reached through a link, used twice at once, or deleted in use.
- A kill and a restart with 120,000 magnets, one link of 1,232, and the largest currents.

Below, a magnet has a range of 0 to 100 A, steps of 25 A, an approach of 10 A, a tolerance of 0.1 A, 1 Ω and no `ramp_watts`. Power is ample and the setup has no counts, unless a case says otherwise.

### Bugs, worst first
1. **Over the limit, a dry run exits 0 for a magnet that the run then strands below its saved current.**
   - Input: the limit is 11,000 W, A is at 100 A, C is at 0 A, and the setup has just A, at 40 A. Kill the run once the server has taken A's first ramp, to 76.667 A. An operator takes C to 100 A. With the same journal, run `--dry-run`, with or without `--only A`, and then the real run, with nothing changing in between.
   - Right: the dry run exits 1, since A wouldn't be restored (rule 15, and README.md's exit codes).
   - Seen: the plan has `30.000 > 40.000` and `moves at once`, and exits 0. The run sends 53.334 and 30, leaves A at 30 A as `unfinished: not enough power`, and exits 1.
2. **A magnet that keeps tripping keeps the patience from running out, even if it's left for later.**
   - Input: A and B are at 50 A, and the setup has both at 40 A. The server answers every ramp with 503. A trips and is cleared every 2 s. Run `--only B --patience 3s`.
   - Right: no step begins or ends after B's first is released, so README.md has the run stop after about 3 s, with its list and exit code 1. It does so if A doesn't trip.
   - Seen: it was still running, with no list and no word about A, when I killed it after 45 s. Without `--only`, it was still running after 130 s.
3. **A dry run beside a live run falsely says that a magnet has strayed and will sweep again.**
   - Input: A has `always_sweep` and steps of 10 A, is at 50 A, and is saved at 40 A. A ramp takes 1.5 s, and the server takes its readings 0.1 s after it's asked. Start a run, and repeat `--dry-run` with the same journal while it goes on.
   - Right: a true plan (rule 9), or exit code 3, since "only one run may use a journal at a time".
   - Seen: 17 of 404 plans reported an upset that never happened, as in `moves at once, and sweeps since A wasn't where it had been sent`. The live run restored A with one sweep.
4. **A plan says `not enough power` where power is kept for a group that's left for later.**
   - Input: the limit is 14,000 W. A, B, C and D are at 10 A, and saved at 40 A. All but D have `always_sweep`. Kill `--only A` once the server has taken its first ramp, to 32.5 A. With that journal, run `--only B --only C --only D --dry-run`.
   - Right: D's row says `power is kept for A`, which NOTES.md gives to a group "that's held back for those that have begun, and whose peak would fit now". D's peak is 1,609 W, and over 9,000 W are free even once B and C are restored.
   - Seen: `not enough power`, above `Drawn now: 1372 of 14000 W`. A has no row, so nothing points to the cause. The real run does say `power is kept for A`, and `--only A --only D` then restores both.

### Known gaps, for the owner to decide
README.md or NOTES.md allows each of these. I saw them all, and each could hurt a user.
- **Two restores at once break the power limit, and both exit 0.** With 10,000 W, steps of 100 A, and A and B going from 10 A to 90 A, I started `--only A` and `--only B` together, each with its own journal. They ended at 16,200 W, with no warning. Names make this an easy thing for two operators to do.
- **A new journal forgets a sweep that's owed.** After `needs a sweep: A tripped`, I cleared the fault, and a new journal listed A as `restored` with no sweep. Counts prevent that for a trip, but not for an overshoot: A read 70 A when sent to 50 A, and was then restored with no sweep. README.md tells users to name a new folder for a retuned magnet.
- **A named run can exit 0 while an earlier run's sweep is parked at full current.** I killed `--only A` at 100 A. `--only B` then said `Restored: 1 of 1`, and nothing of A.
- **Names can use up the room for a later sweep.** With 11,000 W, A has `always_sweep` and goes from 10 A to 20 A, and B goes from 10 A to 80 A. The whole plan fits. After `--only B`, a whole run leaves A with `not enough power`.
- **A magnet that never moved can hold up a named one.** On that same machine, the server refused A's first ramp with 403. `--only B` then says `power is kept for A`, though a whole run restores B.
- **A first step can be far longer than `step_amps`.** With a range from 50 A and steps of 5 A, a magnet at 0 A was sent straight to 55 A.
