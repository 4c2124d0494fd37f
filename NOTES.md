# Notes

## Open questions
- **Does "removing any one closure frees it" count the requests outside the set?** It can't always: a
  train may be blocked twice over, and then no set would qualify. So a blocking set is judged with
  only its own requests in force, and a separate line says which withdrawals free the train outright.
- **Does a diversion have to make the planned stops?** The spec names only electrification and delay,
  so it doesn't. A train is stranded only if it can't reach its last station in time.
- **Which date does a window of 01:00 to 04:00 carry?** The date on which it starts, and not that of
  the evening before.
- **May a train wait, or reverse?** Yes, at any station. Trains don't compete for track or platforms.
- **Should blocking sets that overlap all be listed?** They aren't, since there can be exponentially
  many. If V1 strands a train with either V2 or V3, only one pair is named, and "Freed by" has just V1.
  The alternative is to list them up to some limit.
- **May a train end where it starts?** It's refused, and has to be listed as two trains. The
  alternative is to make its stops compulsory, or else its diversion would be to stay at home.
- **Should the stations be listed somewhere?** Any name in the track file is one, so `Kolin` beside
  `Kolín` cuts a line with no complaint, and a train that could be diverted over it is called stranded.
  The alternatives are a list of stations, or refusing names that differ only in case or accents.

## Rules that must always hold
1. A diversion never has a train on a section while that section is closed.
2. A diversion never sends an electric train onto unwired track.
3. A diversion can be driven: it joins up, doesn't leave early, and arrives within the allowed delay.
4. Each blocking set really strands its train: no route at all is left.
5. Nobody is blamed needlessly: take any one request out of a blocking set, and the rest let the train through.
6. No train whose plan runs into a closure is left off the list.
7. A window means what the crew wrote: a date that doesn't exist is refused, and a window that
   crosses midnight ends the next morning.

## Other rules
- A train may leave a section in the minute that it closes, and enter in the minute that it opens. There's no margin.
- Closures cover sections, and never stations. A section takes every train the same time.
- If a clock change skips or repeats the time at either end of a window, the window covers both readings.
- A departure in the skipped hour is refused. One in the repeated hour is written `02:30 CEST` or `02:30 CET`.
- These are refused as doubtful: a year of under four digits, a time such as `22:3`, and a window with equal ends.
- A plan is refused if it doesn't join up, puts an electric train on unwired track, ends where it
  starts, or could run past 29.12.9999.
- A quoted cell may have several lines. If two of them could be whole rows, as between two ditto marks, it's refused.
- The first mistake in any file stops the run, and no list is printed.
- Names have to match exactly, apart from spaces around them and what can't be seen: the kind of space,
  a soft hyphen or the like, and how an accent is encoded.
- Headers ignore case, and extra columns are ignored, but two columns may not share a name.
- A train whose plan is open keeps it. One that only has to wait is listed as diverted.
- A diversion is planned from the train's origin. It keeps each stop in turn, in full and without
  leaving it early, if the train can still arrive in time, and takes the fastest way between them. It doesn't
  pass its destination to reach a stop, and takes a slower way if that avoids it. It may arrive early.
- If a wait or a section takes 12 hours or more, every time in that diversion's rows has its date.
- Each planned stop that a diversion doesn't make in turn is listed, in the plan's order. One wait
  serves for two stops at a station only if it's long enough for both.
- "Planned route closed by" names all the requests in the plan's way, and no other.
- A train's blocking sets share no request, and the requests outside them can't strand it among
  themselves.
- Stranded trains come first and then diverted ones, each in order of departure.
