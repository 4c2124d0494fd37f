# Notes

## Rules that must always hold
1. A diversion never has a train on a section while that section is closed.
2. A diversion never sends an electric train onto unwired track.
3. A diversion can be driven: it joins up, doesn't leave early, and arrives within the allowed delay.
4. Each blocking set really strands its train: no route at all is left. Take any one request out of it,
   and the rest let the train through.
5. No train whose plan runs into a closure is left off the list. Each belongs to exactly one night, so
   the lists that `--night` gives leave out none between them, and repeat none.
6. A window means what the crew wrote: a date that doesn't exist is refused, and a window that
   crosses midnight ends the next morning.
7. With `--headway`, no diversion clashes with another diversion, or with a train that runs to plan.
8. A crowded-out train has a route past the closures, but no free one at its turn. The trains under
   "Track taken by" hold track at that turn, and their runs alone, with all the closures, leave no free
   route. Leave out any one of them, and there is one.
9. Every line below a header, unless blank, is read as a row of its own, or the run is refused.
10. No train leaves its planned route when waiting on it would keep every stop and arrive as soon.

## Other rules
These are the ones that neither SPEC.md nor README.md gives.

### Input
- The first mistake stops the run, and no list is printed. The date after `--night` is read before the
  files, and just as one of their cells is.
- Headers ignore case, and extra columns are ignored, but two columns may not share a name.
- A CR with no LF after it is refused, even in a quoted cell, where it counts as the end of a line.
- Names have to match exactly, apart from spaces around them and what can't be seen: the kind of space,
  a soft hyphen, a direction mark or the like, and how an accent is encoded.
- A station is refused if its name has a control character, or a line or paragraph separator, once the
  spaces and tabs around it are trimmed. In any other name, the list shows one as U+FFFD.
- These are refused as doubtful: a year of under four digits, a time such as `22:3`, and a window with
  equal ends. So `--night` can't list a train that departs before 12:00 on 1.1.1000.
- A plan is refused if it doesn't join up, puts an electric train on unwired track, ends where it
  starts, or could run past 29.12.9999.
- If a clock change skips or repeats the time at either end of a window, the window covers both readings.
- A departure in the skipped hour is refused. One in the repeated hour is written `02:30 CEST` or `02:30 CET`.

### Routes
- Closures cover sections, and never stations. A section takes every train the same time, and a train
  may wait or reverse at any station.
- There's no margin. A train may leave a section in the minute that it closes, and enter in the minute
  that it opens or that an oncoming train leaves it.
- A diversion is planned from the train's origin, and may arrive early.
- If a diversion may not run through its last station, it takes a slower way to a stop to avoid that.
  If it may, it can do so to reach any of its stops, and may make a stop at that station after it arrives.
- A train holds nothing of a plan that it doesn't keep, and no track at all if it gets no route.

### The list
- If a wait or a section takes 12 hours or more, every time in that diversion's rows has its date.
- A stop counts as made only in its turn. One wait serves for two stops at a station only if it's long
  enough for both.
- "Track taken by" shows each train's planned departure, in order of that and then of the file. Two
  rows are two trains, even if they share a name. If several sets of trains qualify, any one is named.
