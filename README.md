# Overlapping Track Closure Check

This command is for a dispatch room that gets requests to close track overnight, from work crews who
don't see one another's plans. Closures that are harmless alone can together leave a train with no route.
The command checks the requests against the track and the timetable, proposes a diversion where there is
one, and otherwise names the requests responsible. It only advises, and changes nothing.

## Running it
It needs Linux with glibc, and a C compiler to build. If you move the program, keep the folder
main.foreign beside it. These commands build it, and run it on the example's three files:

    stet build
    tmp/main example/track.csv example/trains.csv example/closures.csv

That prints [example/advisory.txt](example/advisory.txt), which begins:

    Advisory for 4 trains and 4 requests: 1 stranded, 2 diverted, 1 as planned.

    STRANDED Nex 60104 (electric), 8.1.2027 00:10 from Praha to Česká Třebová
      No route arrives by 8.1.2027 04:25, 150 min late
      Blocked together by: V-101 (TO Kolín), V-207 (OTV Pardubice), V-315 (TO Chlumec)
      Freed by withdrawing any one of: V-101 (TO Kolín), V-207 (OTV Pardubice), V-315 (TO Chlumec)

    DIVERTED EN 443 (electric), 7.1.2027 22:00 from Praha to Česká Třebová
      Planned route closed by: V-101 (TO Kolín)
      Arrives 7.1.2027 23:50, on time
        22:00  22:40  PHA-KO    Praha to Kolín
        22:40  22:42  (wait)    Kolín
        22:42  23:07  KO-PCE/2  Kolín to Pardubice
        23:07  23:10  (wait)    Pardubice
        23:10  23:50  PCE-CT    Pardubice to Česká Třebová

A train whose plan meets no closure keeps it, and is only counted. The stranded trains are listed first,
and then the diverted ones, each in order of departure.

A train is *stranded* if the closures leave it no way to reach its last station in time, even without its
stops. Each "Blocked" line is a *blocking set*: its requests alone strand the train, and wouldn't with any
one of them left out. Another request may block the train all the same, so "Freed by" lists the
withdrawals that work even if everything else goes ahead.

A diversion keeps each stop in turn if the train can still arrive in time. If waiting on the planned
route would make every stop and arrive as soon, the train does that, and is still listed as diverted.
A diversion runs through its last station only if the plan does, and arrives when its last section ends.

The exit code is 0 if every train can run, and 1 if one is stranded, as in the example, or is crowded out
under `--headway`. It's 2 for bad input, and 3 if the list couldn't be written.

## The three files
Each file is CSV in UTF-8, with a header. Its cells may be separated by commas, semicolons, tabs or bars.
Dates are written as `7.1.2027` or `2027-01-07`, and times are those on Czech clocks.

Each line that isn't blank is one row. **A quoted cell must end on the line where it starts,** in every
file and column, and in headers too, since a note of several lines can't be told from rows between two
ditto marks. Otherwise the run stops with exit code 2, and gives that line's number.

### The track
    section,from,to,minutes,wired
    KO-PCE/1,Kolín,Pardubice,25,yes

Each row is a *section*, which is one track that can be run either way, so a double line has two rows.
- `section` is its name, which can't have spaces.
- `from` and `to` are the stations at its ends.
- `minutes` is its running time.
- `wired` is `yes` if electric trains can use it, and otherwise `no`.

### The trains
    train,traction,date,departs,from,route,max_delay
    EN 443,electric,7.1.2027,22:00,Praha,PHA-KO +2 KO-PCE/1 +3 PCE-CT,30

Each row is one train's *plan*.
- `train` is its name, and `traction` is `electric` or `diesel`.
- `date`, `departs` and `from` say when and where it starts.
- `route` lists its sections in order, with `+2` for a stop of two minutes.
- `max_delay` is how many minutes late it may reach its last station.

### The closures
    request,crew,section,first_date,last_date,from,until
    V-101,TO Kolín,KO-PCE/1,4.1.2027,8.1.2027,22:00,04:30

Each row closes one `section` for the same *window* of time on each of its dates.
- Rows that share both `request` and `crew` are one request.
- A window *starts* on each date from `first_date` to `last_date`. Leave `last_date` empty for one window.
- `from` and `until` are the window's ends. If `until` is the earlier, it's on the next day. A whole day
  is `00:00` to `24:00`.

### Mistakes that get no complaint
Any name in the track file is a station, so **a misspelt station there makes a new one.** `Kolin` beside
`Kolín` cuts the line, and a train that could be diverted over it may be called stranded.

Three other mistakes give a misleading list with exit code 0.

**A closure from Friday night right through to Monday morning is read as four nights if it's one row.**
With `8.1.2027,11.1.2027,22:00,04:00`, the section is open by day, so a Saturday train runs "as planned".
Write rows for the first evening, the whole days and the last morning:

    V-1,TO Choceň,PCE-CT,8.1.2027,,22:00,24:00
    V-1,TO Choceň,PCE-CT,9.1.2027,10.1.2027,00:00,24:00
    V-1,TO Choceň,PCE-CT,11.1.2027,,00:00,04:00

**A single line that's listed once for each direction is read as a double line.** If the track has both
`PCE-CT` and `CT-PCE`, and a crew closes the first, a train is diverted over the second, which is the very
track that's closed. Write one row, and use its name in both directions:

    PCE-CT,Pardubice,Česká Třebová,40,yes

**An out-and-back plan with no stop at its far end may be cut short.** The route `KO-PCE/1 HK-PCE HK-PCE`
runs through Pardubice to Hradec Králové and back, but its diversion may end on first reaching Pardubice.
Write `+1` at the far end, which makes the turn a stop:

    Mn 2,electric,7.1.2027,22:10,Kolín,KO-PCE/1 HK-PCE +1 HK-PCE,120

## Keeping clear of other trains
By itself, the list sends each diverted train down the track as if that were empty. With `--headway N`,
where N is a whole number of minutes from 1 to 60, a diversion never *clashes* with another train. Two
trains clash on a section if they're on it at once in opposite directions, or enter it in the same
direction less than N minutes apart. A station holds any number of trains.

A train whose plan meets no closure keeps its track, and clashes between two such plans aren't
reported. The others take turns in order of departure, and of the file on a tie. Each is diverted by
a route that's still *free*, so it may wait, go round or drop a stop, and it isn't moved for a later train.
If the closures leave it a route, but no free one, it's listed after the stranded trains:

    CROWDED OUT Os 5001 (electric), 7.1.2027 22:00 from Kolín to Pardubice
      Planned route closed by: V-101 (TO Kolín)
      No free route arrives by 7.1.2027 22:55, 30 min late
      Track taken by: R 890 (7.1.2027 21:50), R 892 (7.1.2027 22:30)

With the closures, those trains alone leave it no free route, and wouldn't with any one of them left
out. Other trains may be in its way all the same. With a headway, the first line counts the crowded-out
trains, even if there are none.

"Stranded" still means that the closures alone leave no route. So **a withdrawal under "Freed by" gives
the train a route, but perhaps not a free one.** Run the check again without that request to see.

## One night at a time
`--night DATE` lists only the trains that are planned to depart from 12:00 on that date up to, but not
including, 12:00 on the next, by Czech clocks. The date is written as in the files.

    tmp/main --night 7.1.2027 example/track.csv example/trains.csv example/closures.csv

The first line then counts that night's trains, and the requests that close a section for at least a
minute of it:

    Advisory for the night of 7.1.2027, 4 trains and 3 requests: 1 stranded, 2 diverted, 1 as planned.

The exit code is 1 only if one of that night's trains is stranded or crowded out. A night with no
trains gets the first line alone. A mistake in any row still stops the run.

Each train is listed just as it is without the option. Other nights' closures are still in its way,
and with `--headway` so are their trains, so its lines may name one that the first line doesn't count.
Without a headway, other nights' trains are only read. With one they're all judged, so a run takes
about as long as one for the whole list.

## What's proved
These rules hold for any track, trains and closures, as the program has read them. Reading the files
and printing the list are only tested, so **the proofs don't protect a closure whose row is lost or misread.**

**Verdicts** (src/advice.stet, src/judging.stet, src/blocking.stet), with or without a headway
- A train that's diverted, or runs to plan, is never on a section while it's closed, and an electric
  one is never on unwired track.
- A diversion joins up from origin to destination, doesn't start early, and arrives within the allowed
  delay. It doesn't run through its destination unless the train's plan does.
- A train runs to plan if its plan meets no closure, and is stranded only if no route exists.
- "Planned route closed by" has all the requests in the plan's way, and no other.
- A stranded train has at least one blocking set. Each set strands it, and no smaller part of the set does.
- A train's blocking sets share no request, and the requests outside them can't strand it.
- "Freed by" has exactly the requests whose withdrawal alone gives the train a route.

**Other trains** (src/turns.stet, src/traffic.stet)
- With a headway, no diversion clashes with another, or with a train that runs to plan. So a diverted
  train never meets another head-on.
- A train is crowded out only if there's a headway, its plan is closed, and the closures leave it a route.
- Each train under "Track taken by" runs to plan, or was diverted at an earlier turn. Every route that
  the closures leave clashes with one of them, so the train has no free route at its turn.
- Leave out any one of those trains, and some route clashes with none of the rest.

**Waiting** (src/diversions.stet, src/waiting.stet)
- If a train could follow its whole plan, with every stop, and arrive no later than its diversion does,
  then the diversion follows the plan, and enters each section as early as it can. With a headway, that
  goes by the track that the search is told is held. That it's told of the right trains is only tested.

**Stops** (src/stops.stet)
- "Stops dropped or cut short" has exactly the stops that the diversion doesn't make, in the planned
  order. To make a stop, the train has to stand there for the full time, and not leave early.

**Trains** (src/timetable.stet)
- An accepted plan joins up, takes each section's running time, and keeps an electric train on wired track.
- A train is judged by the traction, origin and departure that were read from its row. It has to reach
  its plan's last station by the planned arrival plus `max_delay`.

**Closures** (src/closures.stet, src/windows.stet)
- A row closes its section for one window on each date from `first_date` to `last_date`, and at no other time.
- A window starts when Czech clocks first show `from` on its date, and ends when they last show
  `until`, on the next day unless `until` is the later time. That isn't proved of a time that the
  clocks skip in spring, or of the years from 9998 on. The built-in time zone data is taken on trust.

**One night's list** (src/nights.stet, src/closures.stet)
- Each train is picked for exactly one night, and only once. That's the night of the date that Czech
  clocks show as it departs, or of the day before if they show a time before 12:00.
- A night's requests are exactly those that close a section between its start and its end. That both
  are at noon is only tested.

## What's only tested
- Reading the files is only tested: that each line is a row, and what its cells mean. That includes a
  section's ends, running time and wires, a closure's section, dates and hours, a departure's time on Czech
  clocks, the sections and stops in a `route`, which names match, and which rows make up one request.
- Tests check that good input is accepted, and bad input refused, and that `--headway` is read as minutes,
  and `--night` as a date.
- They check that a window is widened if it starts or ends in the hour that the clocks skip.
- They check which of the safe diversions is chosen when the train leaves its plan. It keeps each stop that
  it can, even beyond its last station, is the fastest that does, and takes a planned track where one would
  serve at the same times. With a headway, it gives way only to trains that hold track at its turn.
- With `--night`, they check that the list and the exit code go by that night's trains and requests.
- They check the wording and order of the printed list, that it shows every verdict, and the exit codes.
- It isn't proved that a run finishes without a crash. Indexes and arithmetic are checked as it runs.

A minute-by-minute model (src/week.tests) draws files with up to six trains, ranges of dates and both
clock changes, or with a headway and up to 39 trains, most of them on one night. The command is run on
them, and each line that it prints is checked (src/audit.tests). So is each night's list, with trains
around midnight or around noon, and that those lists add up to the whole one. The tests that run the whole
command are in src/main.tests and src/command/, and the scripts in test/ run the built program.

## How long it takes
These times are rough. The large tests have a national track of 3,000 stations.

| A year of | No headway | With a headway |
|-|-|-|
| 10,000 trains with six stops each, half of them disrupted, and 950 nightly requests | 1 or 2 s, or 3 to 6 with a row for each night | 3 s, even if 2,500 are crowded out |
| 18,250 trains with 58 stops each, half of them diverted | 5 to 10 s | 8 to 15 s |
| The same, with `--night` | under 1 s | 8 to 15 s |

Stops that can't be reached cost more. With ten of them on each diverted train, that year took about 20 seconds.

Gridlock is slower too, since a train waits for those in its way one by one, and each one that might be
to blame costs a search. 10,000 long runs in three nights, with 3,300 crowded out by about 14 trains each,
took 30 seconds. 13,000 trains with no limit on their delay, all queuing for a line that's full for
a year, took two minutes.

**One train with a huge `max_delay` can take minutes, if closures that never end keep it from its last
station or from a stop.** A search that fails tries each night until the deadline, and there are more
searches for each request to blame and each stop. With a `max_delay` of 999999999, a train that's blocked
for good by one request took a second or two. One that's blocked by twenty took two minutes, and so did
one with ten stops cut off for good. More requests or stops take longer still.
