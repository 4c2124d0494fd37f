# Reviews

## 8.1.2027, at f4e3550

### Bugs, worst first
**1. Two ditto marks can still swallow a closure, and trains are diverted onto the closed track.** Use
the example's track and trains, with these closures. V-207's row has no note, and no comma for one.

    request,crew,section,first_date,last_date,from,until,note
    V-101,TO Kolín,KO-PCE/1,4.1.2027,8.1.2027,22:00,04:30,rails
    V-207,",KO-PCE/2,7.1.2027,,23:30,04:00
    V-315,",VO-HK,7.1.2027,10.1.2027,23:00,05:00,sleepers

- Right: a complaint about line 3, and exit code 2. That's the answer to the ditto marks alone, and to
  the missing comma alone. SPEC.md says that a diversion never occupies a closed section.
- Seen: `4 trains and 2 requests: 0 stranded, 3 diverted, 1 as planned`, and exit code 0. Nex 60104 is
  sent over KO-PCE/2 at 00:50, and Pn 62011 at 00:40, while V-207 has it closed.

**2. A character that can't be seen makes a second station, and strands a train that has a route.** In
the example's track.csv, put U+200E, a left-to-right mark that comes with pasted text, after `Kolín` in
the row of KO-PCE/2. U+200F, U+202A and U+202C do the same, and so does a line break at the end of the
quoted cell.

- Right: example/advisory.txt, in which EN 443 arrives on time, or else a complaint. NOTES.md says that
  names match "apart from spaces around them and what can't be seen".
- Seen: EN 443 is `STRANDED`, and `Blocked outright by: V-101`. Nex 60104's blocking set loses V-207, and
  Pn 62011 is sent round by Havlíčkův Brod. Nothing in the list shows the odd name.

**3. `--night` spends minutes on trains that can't change its answer.** README.md says that all trains
are judged, but without `--headway` no train affects another, and it gives 5 seconds for a national year.
Neither run below has a headway.

- Take the track of test/national.sh. On each of its 50 lines, run one diesel from end to end at 22:00 on
  every date of 2027, with `+1` at each station and a `max_delay` of 30. On each even line, one request
  closes sections 10 to 20 from 22:00 to 04:00 all year. `--night 2.2.2027` took **2 min 15 s**. It should
  take seconds: with just that night's 50 rows in the file, the same bytes came in 0.4 s.
- Take the example's track, the closure `V-1,TO,PCE-CT,1.2.2027,31.12.9999,00:00,24:00`, and the train
  `Pn 1,diesel,DATE,22:00,Pardubice,PCE-CT,999999999` on every date of 2027. `--night 7.1.2027` took
  **6 min** to say `1 train and 0 requests: 0 stranded, 0 diverted, 1 as planned`.

### For the owner to decide
Each of these was seen, and breaks no written rule.
- A train that departs on 7.1. at 11:50 and is stranded by that evening's closures is listed under 6.1.
  So `--night 7.1.2027` gives exit code 0, on the night that the crews are in its way.
- Keeping a stop outranks any delay that's allowed. One train ran from Praha to Kolín, stopped, and went back
  through Praha. One with a `max_delay` of 999999999 waited 358 days to reach a stop, with the main line open.
- Two plans that meet head-on on one track are both "as planned", even with `--headway`.
- A train's row that's pasted twice is two trains, so with `--headway` it can be crowded out by itself.
- `Velký  Osek`, with two spaces, in one row of the track file is a new station, and can strand a train.
- A closure dated 2026 for 2027 passes with no warning, as does a file that's cut short at a line's end,
  or inside its last `max_delay`. The first two turned the example's exit code from 1 to 0.
- If `--night` is given twice, only the last one is listed, and decides the exit code.
- The national year took 37 s, and not 12, when each of its 319,200 nightly rows was a request of its own.

### Tried, with nothing wrong
- 4,000 random sets of files against a separate minute-by-minute model, with and without a headway,
  around noon, midnight, both clock changes, a leap day and New Year, in years up to 2100. It agreed on
  every verdict, blocking set, withdrawal, named train, diversion, dropped stop, order and exit code, and
  on four nights' lists and counts for each set.
- Each separator, CRLF, CR, a byte order mark, other encodings, blank rows, empty and swapped files, a
  file pasted twice, pipes, a link to the program, a missing main.foreign, and a full or closed output.
- Huge, signed and fractional numbers, dates that don't exist, the calendar's two ends, a zero byte and
  5 MB of spaces in a date, and a window that starts in the skipped hour.
