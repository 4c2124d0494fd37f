# Reviews

## 8.1.2027, at f4e3550

### Bugs, worst first
**1. Two ditto marks can still swallow a closure, and trains are diverted onto the closed track.** Use
the example's track and trains, with these closures. V-207's row has no note, and no comma for one.

    request,crew,section,first_date,last_date,from,until,note
    V-101,TO Kolín,KO-PCE/1,4.1.2027,8.1.2027,22:00,04:30,rails
    V-207,",KO-PCE/2,7.1.2027,,23:30,04:00
    V-315,",VO-HK,7.1.2027,10.1.2027,23:00,05:00,sleepers

- Right: a complaint about line 3, and exit code 2. That's the answer to the ditto marks alone, and to
  the missing comma alone. SPEC.md says that a diversion never occupies a closed section.
- Seen: `4 trains and 2 requests: 0 stranded, 3 diverted, 1 as planned`, and exit code 0. Nex 60104 is
  sent over KO-PCE/2 at 00:50, and Pn 62011 at 00:40, while V-207 has it closed.

**2. A character that can't be seen makes a second station, and strands a train that has a route.** In
the example's track.csv, put U+200E, a left-to-right mark that comes with pasted text, after `Kolín` in
the row of KO-PCE/2. U+200F, U+202A and U+202C do the same, and so does a line break at the end of the
quoted cell.

- Right: example/advisory.txt, in which EN 443 arrives on time, or else a complaint. NOTES.md says that
  names match "apart from spaces around them and what can't be seen".
- Seen: EN 443 is `STRANDED`, and `Blocked outright by: V-101`. Nex 60104's blocking set loses V-207, and
  Pn 62011 is sent round by Havlíčkův Brod. Nothing in the list shows the odd name.

**3. `--night` spends minutes on trains that can't change its answer.** README.md says that all trains
are judged, but without `--headway` no train affects another, and it gives 5 seconds for a national year.
Neither run below has a headway.

- Take the track of test/national.sh. On each of its 50 lines, run one diesel from end to end at 22:00 on
  every date of 2027, with `+1` at each station and a `max_delay` of 30. On each even line, one request
  closes sections 10 to 20 from 22:00 to 04:00 all year. `--night 2.2.2027` took **2 min 15 s**. It should
  take seconds: with just that night's 50 rows in the file, the same bytes came in 0.4 s.
- Take the example's track, the closure `V-1,TO,PCE-CT,1.2.2027,31.12.9999,00:00,24:00`, and the train
  `Pn 1,diesel,DATE,22:00,Pardubice,PCE-CT,999999999` on every date of 2027. `--night 7.1.2027` took
  **6 min** to say `1 train and 0 requests: 0 stranded, 0 diverted, 1 as planned`.

### For the owner to decide
Each of these was seen, and breaks no written rule.
- A train that departs on 7.1. at 11:50 and is stranded by that evening's closures is listed under 6.1.
  So `--night 7.1.2027` gives exit code 0, on the night that the crews are in its way.
- Keeping a stop outranks any delay that's allowed. One train ran from Praha to Kolín, stopped, and went back
  through Praha. One with a `max_delay` of 999999999 waited 358 days to reach a stop, with the main line open.
- Two plans that meet head-on on one track are both "as planned", even with `--headway`.
- A train's row that's pasted twice is two trains, so with `--headway` it can be crowded out by itself.
- `Velký  Osek`, with two spaces, in one row of the track file is a new station, and can strand a train.
- A closure dated 2026 for 2027 passes with no warning, as does a file that's cut short at a line's end,
  or inside its last `max_delay`. The first two turned the example's exit code from 1 to 0.
- If `--night` is given twice, only the last one is listed, and decides the exit code.
- The national year took 37 s, and not 12, when each of its 319,200 nightly rows was a request of its own.

### Tried, with nothing wrong
- 4,000 random sets of files against a separate minute-by-minute model, with and without a headway,
  around noon, midnight, both clock changes, a leap day and New Year, in years up to 2100. It agreed on
  every verdict, blocking set, withdrawal, named train, diversion, dropped stop, order and exit code, and
  on four nights' lists and counts for each set.
- Each separator, CRLF, CR, a byte order mark, other encodings, blank rows, empty and swapped files, a
  file pasted twice, pipes, a link to the program, a missing main.foreign, and a full or closed output.
- Huge, signed and fractional numbers, dates that don't exist, the calendar's two ends, a zero byte and
  5 MB of spaces in a date, and a window that starts in the skipped hour.

## 8.1.2027, a second review, at c7bdd1c
The code is the same as above, so bugs 1 to 3 are still open, and the numbers go on from there.

### Bugs, worst first
**4. A train that only has to wait is sent off its open plan for no gain, and crowds out another.** Use the
example's track and `--headway 5`, with these rows under the usual headers.

    Nex 1,electric,9.1.2027,00:30,Praha,PHA-VO VO-HK HK-PCE PCE-CT,150
    Os 2,electric,9.1.2027,00:35,Pardubice,KO-PCE/1 PHA-KO,5

    V-1,TO,PCE-CT,9.1.2027,,01:00,04:00
    V-2,TO,KO-PCE/1,8.1.2027,,22:00,04:00

- Right: Nex 1 follows its plan, waits at Pardubice, and arrives at 04:40. Os 2 is on time over KO-PCE/2,
  and the exit code is 0. README.md says that the diversion chosen is the fastest that keeps its stops,
  "and stays on the planned tracks". No route arrives before 04:40.
- Seen: Nex 1 is sent through Kolín, only to wait longer at Pardubice, and arrives at 04:40 all the same.
  Os 2 is `CROWDED OUT` by it, and the exit code is 1. Nex 1 leaves its plan without a headway too.
- NOTES.md's "fastest way" could be read to allow that, but the plan loses even an exact tie. Take the
  sections A-X, X-B, A-Y, Y-B and B-C, in that order, each of 10 minutes, and close B-C from 22:00 to 22:30.
  A train at 22:00 with the route `A-Y Y-B B-C` and a `max_delay` of 60 is sent through X.

**5. One train with no limit on its delay takes two minutes, even if it arrives on time.** README.md gives
"a second or two for a `max_delay` of 999999999", and that only for a train with no way round. In both
cases the train is a diesel on 7.1.2027 at 22:00, and each closure is `1.1.2027,31.12.9999,00:00,24:00`.

- Take the track of test/national.sh. The train runs all of line 25, with `+1` at each station. One
  request closes line25.10 to line25.20, and both links at each of the stations 25.11 to 25.20. It took
  **119 s** to say `on time`, with ten stops dropped. A `max_delay` of 30 gave the same diversion at once.
- Take one line of 20 sections of 5 minutes, each closed by a request of its own. The train runs its length
  with no stops. It took **106 s** to say `STRANDED`, against 0.9 s if the 20 rows are one request.

**6. A national year of stopping trains takes minutes with `--headway` too.** The ticket for that option
(5734a25) says that such a year "should still take seconds". README.md gives about 4, and more only for gridlock.

- Take bug 3's first set of files, with 18,250 trains. `--headway 5` took **101 s** with no `--night`, though
  no train is crowded out. With `--night 2.2.2027` as well, it took 112 s. So skipping the other nights
  when there's no headway would mend bug 3, and leave this.
- test/national.sh's own 10,000 trains took 42 s with no option at all, and not 5, once they had `+1` at
  each station.

**7. Good CSV files are refused, for mistakes that they don't have.** NOTES.md says that extra columns are
ignored, and that a quoted cell may have several lines. Each file below should be read, and gets exit code 2.

- These closures get `the header has no column "request"`. They're read if the last column is named `note`,
  or if the note is on one line.

      request;crew;section;first_date;last_date;from;until;note, contact
      V-101;TO Kolín;KO-PCE/1;4.1.2027;8.1.2027;22:00;04:30;"rails, sleepers
      Novák, 602111222"

- Give the example's track this header, whose sixth name is wrapped as in a spreadsheet, and five more empty
  cells in each row. It gets `line 1: a quote on this line hides the row below it`, though neither line
  could be a row of ten cells. It's read if the column `note` is left out.

      section,from,to,minutes,wired,"length
      (km)",speed,line,owner,note

### For the owner to decide
Each of these was seen, and breaks no written rule. The first two send a train onto closed track, with
exit code 0.
- A closure from Friday night right through to Monday morning, written `8.1.2027,11.1.2027,22:00,04:00`,
  is read as four nights. A train on that section on Saturday at 10:00 is "as planned". Likewise, one night
  written with its morning's date, `7.1.2027,8.1.2027,22:00,04:00`, is two, and strands a train on the second.
- A single line that's listed once for each direction, as PCE-CT and CT-PCE, is a double line. When PCE-CT
  is closed, a train is diverted over CT-PCE, "on time".
- A train whose plan runs through its last station, and comes back to it, ends its diversion the first time
  it gets there. One for Hradec Králové and back to Pardubice was "40 min early", and dropped Hradec
  Králové, with that line open and two hours in hand.
- `Praha-Libeň` with a no-break hyphen (U+2011) looks the same, but is a new station, and stranded a train.
- If a crew writes `-||-` for "ditto" under `request` and `crew`, those rows are a separate request of that name.
- These are refused: `Yes` and `Electric`, a row of empty cells as a spreadsheet leaves, a first line of
  `sep=,`, and a tab after each comma. The last gets `the header has no column "request"`.

### Tried, with nothing wrong
- 300 random networks of 40 stations, each with up to 60 trains, in years from 1916 to 9990. No verdict,
  arrival, dropped stop or withdrawal changed when the rows were shuffled, or a range was written night by
  night, and twice. A headway stranded the same trains. Running again without a request agreed with "Freed by".
- 3,000 copies of the example's files from another CSV writer, with each separator, shuffled columns, and
  extra ones full of quotes, separators and line breaks. Each gave the example's list, apart from 90 that were
  refused as in bug 7.
- Two weeks of short mixed trains on the national track, 112,000 in all, took under 3 s, with or without
  a headway. So did a train that's blocked by 1,000 daily requests, and 91,250 closure rows on one core.
- The largest numbers as a running time, with a headway too, and as a stop or a delay. The example in 1890
  and in 9999, misspelt options, a folder for a file, and closed standard input and error.
