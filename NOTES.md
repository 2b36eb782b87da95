# Notes

## Open questions
- **What is the control server's API?** SPEC.md gives none, so README.md defines one. It has to count the changes to each magnet, and take a ramp only if those counts are still as we saw them. Without that, no client can keep off a magnet that an operator has just touched.
- **When does "meanwhile" begin?** Here it begins at the first run with a journal, and lasts through every later run with it. Changes from before then are what the restore is meant to undo.
- **When is a sweep required?** Here it's when the machine file says so for any magnet of a group, or when a trip or a wrong current has spoiled the group's history. A pause alone, however long, spoils nothing.
- **What is "below" for a negative current?** Here it's the lower number, so -5 A is approached from -7 A.
- **What about a saved current at the very bottom of a magnet's range,** such as 0 A on a one-way supply? It can't be approached from below, so the setup is refused.
- **What does the power limit cover?** Here it's the heat in the coils (I²R) of every magnet in the machine file, moving or not, plus a fixed extra for each one that's ramping.

## Rules that must always hold
1. A magnet is listed as restored only if every step of its required sequence was confirmed in order, and nothing has disturbed it since.
2. Every saved current is reached from below, after a full sweep if one is required.
3. Linked magnets never differ by more than one commanded step.
4. A magnet that an operator has touched meanwhile gets no more commands, and nor does its group.
5. The restore never takes the magnets over the shared power limit.
6. No magnet is sent outside its range.
7. These hold wherever a run is cut off, and the next run repeats a sweep only if it can't vouch for a group's history.
