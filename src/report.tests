import ./samples { closed, requested, train }

fn advisory_for(railway: Railway, rows: [Str], headway: Duration? = none) -> Text {
  trains = rows.map(row => train(row))
  findings = advice.advise(railway, trains, nights.trains_of(none, trains), headway)
  advisory(railway, trains, findings, headway, night: none)
}

test "trains are listed by departure, with each blocking set and each wait" {
  railway = closed(["ab 21:00 23:00", "ab 21:30 22:30"])
  rows = [
    "1,diesel,7.1.2027,22:55,B,ab,5", "2,diesel,7.1.2027,22:00,A,ab,5",
    "3,diesel,7.1.2027,21:00,A,ab,0",
  ]
  expect advisory_for(railway, rows) == """
    Advisory for 3 trains and 2 requests: 2 stranded, 1 diverted, 0 as planned.

    STRANDED 3 (diesel), 7.1.2027 21:00 from A to B
      No route arrives by 7.1.2027 21:10, on time
      Blocked outright by: V0 (crew)
      Freed by withdrawing any one of: V0 (crew)

    STRANDED 2 (diesel), 7.1.2027 22:00 from A to B
      No route arrives by 7.1.2027 22:15, 5 min late
      Blocked outright by: V1 (crew)
      Blocked outright by: V0 (crew)
      No single withdrawal frees it

    DIVERTED 1 (diesel), 7.1.2027 22:55 from B to A
      Planned route closed by: V0 (crew)
      Arrives 7.1.2027 23:10, 5 min late
        22:55  23:00  (wait)  B
        23:00  23:10  ab      B to A

    """
}

test "a diversion is put down to every request in the plan's way, and to no other" {
  // V0 closes a possible detour, and V2 is over before the train reaches its section.
  railway = closed([
    "ad 21:00 04:00", "bc 21:00 04:00", "bc 21:00 22:10", "ab 22:09 22:30", "ab 21:00 22:01",
  ])

  text = advisory_for(railway, ["1,diesel,7.1.2027,22:00,A,ab bc,30"])
  expect text.contains("\n  Planned route closed by: V1 (crew), V3 (crew), V4 (crew)\n")
}

test "a crew's name can't forge a line" {
  row = "V0,\"x{each("\u{b}", "\u{85}", "\u{2028}")}DIVERTED\u{1b}[2J\",ab,7.1.2027,,21:00,23:00"
  text = advisory_for(requested(row), ["1,diesel,7.1.2027,22:00,A,ab,0"])
  expect text.contains("(x\u{fffd}DIVERTED\u{fffd}[2J)")
}

test "no name can move the cursor or turn the text around" {
  control = each("\t", "\u{8}", "\u{9b}", "\u{202e}")
  shown = if control == "\u{202e}" { "" } else { "\u{fffd}" }
  railway = requested("\"V{control}0\",\"c{control}w\",ab,7.1.2027,,21:00,23:00")
  text = advisory_for(railway, ["\"R{control}1\",diesel,7.1.2027,22:00,A,ab,{each(0, 90)}"])
  expect text.contains("V{shown}0 (c{shown}w)") and not text.contains(control)
}

test "a stop that's lost is named" {
  text = advisory_for(closed(["ab 21:00 04:00"]), ["1,diesel,7.1.2027,22:00,A,ab +5 bc,0"])
  expect text.contains("  Arrives 7.1.2027 22:24, 1 min early\n  Stops dropped or cut short: B\n")
}

test "a wait of more than a day doesn't read as a wait until tonight" {
  rows = ["bc", "wc"].map(section => "V,x,{section},7.1.2027,8.1.2027,00:00,24:00\n").join("")
  text = advisory_for(requested(rows), ["1,electric,7.1.2027,22:00,A,ab bc,1550"])
  expect text.lines().last_items(3) == [
    "    7.1.2027 22:00  7.1.2027 22:10  ab      A to B",
    "    7.1.2027 22:10  9.1.2027 00:00  (wait)  B",
    "    9.1.2027 00:00  9.1.2027 00:10  bc      B to C",
  ]
}

test "the trains that take the track are listed by departure and then by row, whatever their names" {
  rows = [
    "X,electric,7.1.2027,22:20,B,ab,0",
    "Z,electric,7.1.2027,22:05,B,ab,0",
    "X,electric,7.1.2027,22:05,W,aw,0",
    "1,electric,7.1.2027,22:00,A,ab bc,25",
  ]

  railway = closed(["ab 21:00 22:05"])
  expect advisory_for(railway, rows, 3m) == """
    Advisory for 4 trains and 1 request: 0 stranded, 1 crowded out, 0 diverted, 3 as planned.

    CROWDED OUT 1 (electric), 7.1.2027 22:00 from A to C
      Planned route closed by: V0 (crew)
      No free route arrives by 7.1.2027 22:45, 25 min late
      Track taken by: Z (7.1.2027 22:05), X (7.1.2027 22:05), X (7.1.2027 22:20)

    """
}
