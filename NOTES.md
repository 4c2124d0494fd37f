# Notes

## Rules that must always hold
1. A diversion never has a train on a section while that section is closed.
2. A diversion never sends an electric train onto unwired track.
3. A diversion can be driven: it joins up, doesn't leave early, and arrives within the allowed delay.
4. Each blocking set really strands its train: no route at all is left.
5. Nobody is blamed needlessly: take any one request out of a blocking set, and the rest let the train through.
6. No train whose plan runs into a closure is left off the list.
7. A window means what the crew wrote: a date that doesn't exist is refused, and a window that
   crosses midnight ends the next morning.
8. With `--headway`, no diversion clashes with another diversion, or with a train that runs to plan.
9. A crowded-out train has a route past the closures, and really has no free one at its turn.
10. The trains under "Track taken by" hold track at that turn, and their runs alone, with all the
    closures, leave no free route. Leave out any one of them, and there is one.
11. Each train belongs to exactly one night, so the lists that `--night` gives leave out no disrupted
    train between them, and repeat none.
12. Every line below a header, unless blank, is read as a row of its own, or the run is refused.
13. No train leaves its planned route when waiting on it would keep every stop and arrive as soon.

## Other rules
- A blocking set is judged with only its own requests in force. "Freed by" is judged with all the others.
- A diversion doesn't have to make the planned stops. A train is stranded only if the closures alone
  keep it from reaching its last station in time.
- A train may wait or reverse at any station, and a station holds any number of trains.
- A train may leave a section in the minute that it closes, and enter in the minute that it opens. There's no margin.
- Closures cover sections, and never stations. A section takes every train the same time.
- If a clock change skips or repeats the time at either end of a window, the window covers both readings.
- A departure in the skipped hour is refused. One in the repeated hour is written `02:30 CEST` or `02:30 CET`.
- These are refused as doubtful: a year of under four digits, a time such as `22:3`, and a window with equal ends.
- A plan is refused if it doesn't join up, puts an electric train on unwired track, ends where it
  starts, or could run past 29.12.9999.
- A CR with no LF after it is refused, even in a quoted cell, where it counts as the end of a line.
- The first mistake in any file stops the run, whichever night its row is for, and no list is printed.
- Names have to match exactly, apart from spaces around them and what can't be seen: the kind of space,
  a soft hyphen, a direction mark or the like, and how an accent is encoded.
- A station is refused if its name has a control character, or a line or paragraph separator, once the
  spaces and tabs around it are trimmed. In any other name, the list shows one as U+FFFD.
- Headers ignore case, and extra columns are ignored, but two columns may not share a name.
- A train whose plan is open keeps it. One that only has to wait is listed as diverted.
- A diversion is planned from the train's origin. It keeps each stop in turn, in full and without
  leaving it early, if the train can still arrive in time, and takes the fastest way between them. It doesn't
  pass its destination to reach a stop, and takes a slower way if that avoids it. It may arrive early.
- If a train's own plan runs through its last station, its diversion may too, to reach any of its stops.
  It arrives when its last section ends. A stop at that station may still be made after that.
- Turning back isn't a stop, so an out-and-back plan with no stop at its far end may be cut short.
- If waiting on its whole plan, with every stop, arrives no later than that diversion, the train does
  that instead. It enters each section as early as its stops, the closures and any headway allow.
- If a wait or a section takes 12 hours or more, every time in that diversion's rows has its date.
- Each planned stop that a diversion doesn't make in turn is listed, in the plan's order. One wait
  serves for two stops at a station only if it's long enough for both.
- "Planned route closed by" names all the requests in the plan's way, and no other.
- A train's blocking sets share no request, and the requests outside them can't strand it among
  themselves. Sets that overlap those aren't listed.
- Stranded trains come first, then crowded-out ones, then diverted ones, each in order of departure.
- Trains compete for track only with `--headway N`, where N is a whole number of minutes from 1 to 60.
  The first line then always counts the crowded-out trains, and any that's listed makes the exit code 1.
- Two trains clash on a section if they're on it at once in opposite directions, or enter it in the
  same direction less than N minutes apart. One may enter in the minute that an oncoming one leaves.
- A plan that meets no closure holds its track ahead of every diversion. Clashes between two such
  plans aren't reported.
- The other trains take turns in order of departure, and of the file on a tie. Each one's diversion is
  chosen by the rules above among the free routes, holds its track, and isn't moved for a later train.
- A train holds nothing of a plan that it doesn't keep, and no track at all if it gets no route.
- "Track taken by" shows each train's planned departure, in order of that and then of the file. Two
  rows are two trains, even if they share a name. If several sets of trains qualify, any one is named.
- A date's night runs from 12:00 on Czech clocks up to, but not including, 12:00 on the next day. A
  train belongs to the night of its planned departure, however late it then leaves or arrives.
- `--night DATE` lists that night's trains alone, and only they decide the exit code. The first line
  counts them, and each request that closes any section for a minute or more of the night.
- `--night` changes no train's verdict. Other nights' closures and trains are still in its way, so its
  lines may name a request or a train that the first line doesn't count.
- The date after `--night` is read as a cell of the files is, and a mistake in it is reported before any in them.
- A train that departs before 12:00 on 1.1.1000 belongs to the night of 31.12.999. `--night` refuses
  that date, so only a run without the option lists such a train.
