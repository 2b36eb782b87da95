# Reviews

Bugs 1, 5, 6 and 7 below have since been fixed, and a first reading that's over a step from its setpoint is now refused. The rest still stands.

## 2027-01-08, at 0aaaca1
I found four bugs. None sends a wrong ramp, or lists a magnet as restored that isn't.

I ran the built program against a pretend server of my own, and tried:
- About 16,000 random runs, each after its dry run, mixing names, links, saves, kills, trips, touches and tight limits. I checked the power, the routes, the rows and the exit codes.
- Odd, empty and unknown names; odd JSON; `save` piped into a restore; and SIGINT and SIGTERM.
- A journal that's cut short, reached through a link, used twice at once, or deleted in use.
- A kill and a restart with 120,000 magnets, one link of 1,232, and the largest currents.

Below, a magnet has a range of 0 to 100 A, steps of 25 A, an approach of 10 A, a tolerance of 0.1 A, 1 Ω and no `ramp_watts`. Power is ample and the setup has no counts, unless a case says otherwise.

### Bugs, worst first
1. **Over the limit, a dry run exits 0 for a magnet that the run then strands below its saved current.**
   - Input: the limit is 11,000 W, A is at 100 A, C is at 0 A, and the setup has just A, at 40 A. Kill the run once the server has taken A's first ramp, to 76.667 A. An operator takes C to 100 A. With the same journal, run `--dry-run`, with or without `--only A`, and then the real run, with nothing changing in between.
   - Right: the dry run exits 1, since A wouldn't be restored (rule 15, and README.md's exit codes).
   - Seen: the plan has `30.000 > 40.000` and `moves at once`, and exits 0. The run sends 53.334 and 30, leaves A at 30 A as `unfinished: not enough power`, and exits 1.
2. **A magnet that keeps tripping keeps the patience from running out, even if it's left for later.**
   - Input: A and B are at 50 A, and the setup has both at 40 A. The server answers every ramp with 503. A trips and is cleared every 2 s. Run `--only B --patience 3s`.
   - Right: no step begins or ends after B's first is released, so README.md has the run stop after about 3 s, with its list and exit code 1. It does so if A doesn't trip.
   - Seen: it was still running, with no list and no word about A, when I killed it after 45 s. Without `--only`, it was still running after 130 s.
3. **A dry run beside a live run falsely says that a magnet has strayed and will sweep again.**
   - Input: A has `always_sweep` and steps of 10 A, is at 50 A, and is saved at 40 A. A ramp takes 1.5 s, and the server takes its readings 0.1 s after it's asked. Start a run, and repeat `--dry-run` with the same journal while it goes on.
   - Right: a true plan (rule 9), or exit code 3, since "only one run may use a journal at a time".
   - Seen: 17 of 404 plans reported an upset that never happened, as in `moves at once, and sweeps since A wasn't where it had been sent`. The live run restored A with one sweep.
4. **A plan says `not enough power` where power is kept for a group that's left for later.**
   - Input: the limit is 14,000 W. A, B, C and D are at 10 A, and saved at 40 A. All but D have `always_sweep`. Kill `--only A` once the server has taken its first ramp, to 32.5 A. With that journal, run `--only B --only C --only D --dry-run`.
   - Right: D's row says `power is kept for A`, which NOTES.md gives to a group "that's held back for those that have begun, and whose peak would fit now". D's peak is 1,609 W, and over 9,000 W are free even once B and C are restored.
   - Seen: `not enough power`, above `Drawn now: 1372 of 14000 W`. A has no row, so nothing points to the cause. The real run does say `power is kept for A`, and `--only A --only D` then restores both.

### Known gaps, for the owner to decide
README.md or NOTES.md allows each of these. I saw them all, and each could hurt a user.
- **Two restores at once break the power limit, and both exit 0.** With 10,000 W, steps of 100 A, and A and B going from 10 A to 90 A, I started `--only A` and `--only B` together, each with its own journal. They ended at 16,200 W, with no warning. Names make this an easy thing for two operators to do.
- **A new journal forgets a sweep that's owed.** After `needs a sweep: A tripped`, I cleared the fault, and a new journal listed A as `restored` with no sweep. Counts prevent that for a trip, but not for an overshoot: A read 70 A when sent to 50 A, and was then restored with no sweep. README.md tells users to name a new folder for a retuned magnet.
- **A named run can exit 0 while an earlier run's sweep is parked at full current.** I killed `--only A` at 100 A. `--only B` then said `Restored: 1 of 1`, and nothing of A.
- **Names can use up the room for a later sweep.** With 11,000 W, A has `always_sweep` and goes from 10 A to 20 A, and B goes from 10 A to 80 A. The whole plan fits. After `--only B`, a whole run leaves A with `not enough power`.
- **A magnet that never moved can hold up a named one.** On that same machine, the server refused A's first ramp with 403. `--only B` then says `power is kept for A`, though a whole run restores B.
- **A first step can be far longer than `step_amps`.** With a range from 50 A and steps of 5 A, a magnet at 0 A was sent straight to 55 A.

## 2027-01-08, again, at a5e6e0a
I found four more bugs, numbered on from those above, which are still open. None of these sends a wrong ramp either.

I looked where the last review didn't, with the built program and a pretend server of my own:
- 3,000 random machines, each with a dry run and three runs, with kills in the first two. Ramps were lost, late, repeated or taken without an answer, polls failed, readings were noisy and setpoints were rounded. Half of the journals were begun by one of five older builds. No rule for the range, the steps, the links, the power or the routes was broken. One dry run exited 1 where rounded setpoints then left just enough power.
- HTTP: paths and queries in the address, tokens, redirects, gzip, HTTP/1.0, closed connections, replies that are cut short or aren't JSON, and very large revisions.
- Hanging, failing and refused supplies among good ones, with the default poll and patience too.
- Odd durations and operands, full and closed output streams, a journal that can't be written or is replaced in use, SIGSTOP, and a route of 9,500 steps, which stayed at 4 MB.

The cases use the same usual magnet as above.

### Bugs, worst first
5. **Eight supplies that hang stop a healthy magnet whose calls failed earlier, and can leave it at full current.**
   - Input: M0 to M7 and H have `always_sweep`, are at 50 A, and are saved at 40 A. A ramp takes 3.5 s. The server answers H's first 15 ramp calls with 503, and takes all of its later ones. Once it has taken H's ramp to 100 A, the ramp calls for M0 to M7 hang. Polls are always answered at once. Run with `--patience 1m`.
   - Right: H is restored, since "supplies that hang slow the others down but don't stop them" (NOTES.md). Without the early 503s, it is.
   - Seen: H got no call after 19 s. At 86 s the run exited 1, with H at 100 A and `unfinished: the server is too slow`. It ended the same way with the default patience, 110 early 503s and ramps of 24.5 s.
6. **A run whose journal folder was moved aside overwrites the next restore's journal, without a word.**
   - Input: A and B have `always_sweep` and are at 50 A. One setup has just A at 40 A, and another just B. A's ramps take 0.5 s. Start A's restore with the journal `j`. While it's going, `mv j j.old`, and start B's with `j`. Kill B's run once the server has taken its ramp to 100 A. Let A's finish, and then run B's command again.
   - Right: B carries on (rule 7), since "only one run may use a journal at a time". A's run keeps to the folder that it began with, or stops with exit code 3.
   - Seen: A's run exits 0, and B's journal is gone. B's command exits 3 with `the journal is for other magnets or another setup`, and B stays at 100 A. A run with `j.old` says `left alone: someone else changed A`, though nobody did.
7. **Power is kept for a ramp that the server has refused, so one locked-out magnet blocks another in every run.**
   - Input: the limit is 11,000 W. A has `always_sweep` and is at 75 A, B is at 10 A, and both are saved at 40 A. The server answers A's ramps with 403.
   - Right: B is restored. NOTES.md keeps no power for a group that "was refused a ramp in this run", and counts only a ramp "that may still reach the server". The one call that was made had been refused. The machine draws about 5,750 W, and B's peak is 1,609 W.
   - Seen: B gets no ramp, and says `unfinished: not enough power`. So it does in a second run, and with `--only B`. With a new journal, `--only B` restores it. This goes beyond the gap above, in which a whole run does restore B.
8. **A run waits ten minutes, in silence, for power that can never come.**
   - Input: the limit is 5,000 W. A has `always_sweep`, is at 10 A, and is saved at 40 A. X isn't in the setup, and an operator is ramping it from 1 A to 2 A over an hour. Run with no options.
   - Right: `not enough power` at once, as the dry run says. A's peak of 10,021 W is twice the whole limit, so no ramp can make room.
   - Seen: no output at all for 600 s, and then that row.

### Known gaps, for the owner to decide
README.md or NOTES.md allows each of these. I saw them all, and each could hurt a user.
- **A sweep stays at full current when coming down would end an overload.** With 11,000 W and `ramp_watts` of 500, an operator took X to 40 A as A was sent to 100 A. That run and the next left A there with `not enough power`, and the machine at 11,600 W. Nor does a restore start to bring a lone magnet from 100 A to 40 A under a limit of 9,000 W.
- **A wrong reading in the first poll is trusted.** A's setpoint was 90 A, and its dead meter read 0 A. The first ramp went to 0 A, a drop of 90 A with steps of 25 A. And a magnet that was saved at 50 A, and read 70 A with the same counts, was listed as `restored` with no sweep.
- **Each retry moves a link further apart.** A and B were linked, and B tripped to 0 A at every ramp. Three runs, with the fault cleared between them, left A at 30, 47.5 and 60.625 A. SPEC.md's one step is counted afresh each time.
- **`save` gives no warning of a setup that it can't bring back.** It exited 0 for A at 60 A, linked to B at 5 A. Once A had been retuned, both were `not moved`, since B's current is out of reach. It also saved 100 A for a magnet that a killed run had left at the top of its sweep.
- **One supply that hangs can block a magnet that has ample power.** With 15,000 W, A, B and C go from 10 A to 20 A, and A and B have `always_sweep`. A's calls hang, B waits for A, and C waits behind B. C ends with `not enough power`, though it needs 405 W and over 13,000 W are free.
- **One odd magnet on the server stops everything, even if it isn't in the machine file.** With a `state` of `off` or an `amps` of null, which the API doesn't allow, the run exits 3.
