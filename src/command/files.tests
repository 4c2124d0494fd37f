// How the command reads its files, and which ones it refuses.
import random
import unicode
import server/scenarios { CommandResult, write_file }
import ../samples { trains_header }
import ./example {
  advisory, closures_file, example_requests, run_check, run_rows, track_file, trains_file,
  with_example,
}

const noted_header = "request,crew,section,first_date,last_date,from,until,note\n"

fn open_quote_complaint(line: Int) -> CommandResult {
  rule = "a quoted cell must end on the line where it starts"
  CommandResult { exit_code: 2, stderr: "closure-check: closures: line {line}: {rule}\n" }
}

// Puts in characters that make no difference to the eye.
fn disguised(text: Str, edit rng: random.Rng) -> Text {
  var out = ""
  for c in text.chars {
    if rng.below(8) > 0 or c == '\n' {
      out.push_char(c)
      continue
    }

    forms: List<Text> = match c {
      ' ' => ["\u{a0}", "\u{202f}", "\u{2009}"]
      ',' => [",\u{a0}", "\u{a0},", "\u{a0} , \u{202f}"]
      else => [unicode.nfd("{c}"), "{c}\u{ad}", "\u{200b}{c}", "{c}\u{2060}", "\u{feff}{c}"]
    }

    out.add(forms[rng.below(forms.size)])
  }

  out
}

test "two ditto marks don't hide the request between them" with scenarios {
  with_example(() => {
    write_file("closures", closures_file.replace("OTV Pardubice", "\"").replace("TO Chlumec", "\""))
    expect run_check() == open_quote_complaint(3)
  })
}

test "two ditto marks don't hide a request whose row is a cell short" with scenarios {
  rows = """
    V-101,TO Kolín,KO-PCE/1,4.1.2027,8.1.2027,22:00,04:30,rails
    V-207,",KO-PCE/2,7.1.2027,,23:30,04:00
    V-315,",VO-HK,7.1.2027,10.1.2027,23:00,05:00,sleepers
    """

  with_example(() => {
    write_file("closures", noted_header + rows)
    expect run_check() == open_quote_complaint(3)
  })
}

test "a note may have quotes and commas, but not a second line" with scenarios {
  rows = [
    `V-101,"TO Kolín",KO-PCE/1,4.1.2027,8.1.2027,22:00,04:30,"rails, ""UIC 60"""`,
    `V-207,OTV Pardubice,KO-PCE/2,7.1.2027,,23:30,04:00,"wires`,
    `and masts"`,
  ]

  with_example(() => {
    write_file("closures", noted_header + rows.join("\n"))
    expect run_check() == open_quote_complaint(3)
  })
}

test "a quote in the header doesn't hide the requests below it" with scenarios {
  notes = [`"note`, "", "", `gauge 56"`, ""]
  rows = closures_file.lines()
  with_example(() => {
    write_file("closures", List.filled_by(rows.size, i => "{rows[i]},{notes[i]}\n").join(""))
    expect run_check() == open_quote_complaint(1)
  })
}

test "a station is the same one, whatever can't be seen in its name" with scenarios {
  (plain, pasted) = each(
    ("Kolín", "Kolín\u{a0}"),
    ("Kolín", "Koli\u{301}n"),
    ("Havlíčkův Brod", "Havlíčkův\u{a0}Brod"),
    ("Havlíčkův Brod", "Havlíč\u{ad}kův Brod"),
  )

  row = "KO-HB,Kolín,Havlíčkův Brod"
  with_example(() => {
    write_file("track", track_file.replace(row, row.replace(plain, pasted)))
    expect run_check() == CommandResult { exit_code: 1, stdout: advisory }
  })
}

test "a direction mark doesn't make a second station, or show in the list" with scenarios {
  marked = track_file
    .replace("KO-PCE/2,Kolín", "KO-PCE/2,Kolín\u{200e}")
    .replace("VO-HK,Velký Osek", "VO-HK,\u{202a}Velký Osek\u{202c}")
    .replace("HB-PCE,Havlíčkův", "HB-PCE,\u{2066}Havlíčkův\u{2069}")

  with_example(() => {
    write_file("track", marked)
    write_file("closures", closures_file.replace("V-207", "V-207\u{200f}"))
    expect run_check() == CommandResult { exit_code: 1, stdout: advisory }
  })
}

test "files that look the same give the same list" (seed: u32) with scenarios {
  with_example(() => {
    var rng = random.new(seed)
    write_file("track", disguised(track_file, edit rng))
    write_file("trains", disguised(trains_file, edit rng))
    write_file("closures", disguised(closures_file, edit rng))
    expect run_check() == CommandResult { exit_code: 1, stdout: advisory }
  })
}

// Changes one byte of a file, or cuts the file off there.
test "a damaged file gives either advice or a complaint" (position: u16, new_byte: u8?)
    with scenarios {
  (name, text) = each(("track", track_file), ("trains", trains_file), ("closures", closures_file))
  var damaged = copy text.bytes
  index = damaged.size - 1 - Int(position) % damaged.size
  if new_byte is some(byte) { damaged[index] = byte } else { damaged.truncate(index) }
  with_example(() => {
    write_file(name, damaged)
    outcome = run_check()
    if outcome.stdout.is_empty() {
      expect outcome.exit_code == 2 and outcome.stderr.starts_with("closure-check: ")
    } else {
      expect outcome.exit_code == if outcome.stdout.contains("\nSTRANDED") { 1 } else { 0 }
    }
  })
}

test "a spreadsheet's export is read, with its own order of columns and its notes" with scenarios {
  rows = [
    "\u{feff}Crew;Request;Section;First_date;Last_date;From;Until;Note",
    "TO Kolín;V-101;KO-PCE/1;4.1.2027;8.1.2027;22:00;04:30;rails, sleepers",
    `OTV Pardubice;V-207;KO-PCE/2;7.1.2027;;23:30;04:00;"wires; masts"`,
    "TO Chlumec;V-315;VO-HK;7.1.2027;10.1.2027;23:00;05:00;",
    "TO Choceň;V-420;PCE-CT;9.1.2027;;01:00;04:00;",
  ]

  with_example(() => {
    write_file("closures", rows.join("\r\n") + "\r\n")
    expect run_check() == CommandResult { exit_code: 1, stdout: advisory }
  })
}

test "a station with a control character stops the run" with scenarios {
  rule = "a station's name can't have a control character or a line separator"
  with_example(() => {
    write_file("track", track_file.replace("KO-PCE/2,Kolín", "KO-PCE/2,Kolín\u{1}"))
    expect run_check()
      == CommandResult { exit_code: 2, stderr: "closure-check: track: line 6: {rule}\n" }
  })
}

test "a departure in the hour that the clocks skip stops the run" with scenarios {
  stderr = "closure-check: trains: line 2: Czech clocks never show 02:30 on 2027-03-28\n"
  with_example(() => {
    write_file("trains", "{trains_header}Os 1,electric,28.3.2027,02:30,Pardubice,PCE-CT,30\n")
    expect run_check() == CommandResult { exit_code: 2, stderr }
  })
}

test "two crews' requests of one name are blamed separately" with scenarios {
  trains = "Os 1,electric,7.1.2027,23:00,Pardubice,PCE-CT,30"
  requests = """
    V-1,TO Choceň,PCE-CT,7.1.2027,,22:00,04:00
    V-1,OTV Pardubice,PCE-CT,7.1.2027,,23:00,02:00
    """

  stdout = """
    Advisory for 1 train and 2 requests: 1 stranded, 0 diverted, 0 as planned.

    STRANDED Os 1 (electric), 7.1.2027 23:00 from Pardubice to Česká Třebová
      No route arrives by 8.1.2027 00:10, 30 min late
      Blocked outright by: V-1 (OTV Pardubice)
      Blocked outright by: V-1 (TO Choceň)
      No single withdrawal frees it

    """

  with_example(() => {
    expect run_rows("", trains, requests) == CommandResult { exit_code: 1, stdout }
  })
}

test "a weekend in one row closes only its nights" with scenarios {
  trains = """
    Os 1,electric,9.1.2027,10:00,Pardubice,PCE-CT,30
    Pn 2,diesel,10.1.2027,15:00,Kolín,KO-PCE/1 PCE-CT,900
    """

  requests = "V-1,TO Choceň,PCE-CT,8.1.2027,11.1.2027,22:00,04:00"
  stdout = "Advisory for 2 trains and 1 request: 0 stranded, 0 diverted, 2 as planned.\n"
  with_example(() => {
    expect run_rows("", trains, requests) == CommandResult { stdout }
  })
}

test "a weekend with rows for its evening, days and morning is closed throughout" with scenarios {
  trains = """
    Os 1,electric,9.1.2027,10:00,Pardubice,PCE-CT,30
    Pn 2,diesel,10.1.2027,15:00,Kolín,KO-PCE/1 PCE-CT,900
    """

  requests = """
    V-1,TO Choceň,PCE-CT,8.1.2027,,22:00,24:00
    V-1,TO Choceň,PCE-CT,9.1.2027,10.1.2027,00:00,24:00
    V-1,TO Choceň,PCE-CT,11.1.2027,,00:00,04:00
    """

  stdout = """
    Advisory for 2 trains and 1 request: 1 stranded, 1 diverted, 0 as planned.

    STRANDED Os 1 (electric), 9.1.2027 10:00 from Pardubice to Česká Třebová
      No route arrives by 9.1.2027 11:10, 30 min late
      Blocked outright by: V-1 (TO Choceň)
      Freed by withdrawing any one of: V-1 (TO Choceň)

    DIVERTED Pn 2 (diesel), 10.1.2027 15:00 from Kolín to Česká Třebová
      Planned route closed by: V-1 (TO Choceň)
      Arrives 11.1.2027 04:40, 755 min late
        10.1.2027 15:00  10.1.2027 15:25  KO-PCE/1  Kolín to Pardubice
        10.1.2027 15:25  11.1.2027 04:00  (wait)    Pardubice
        11.1.2027 04:00  11.1.2027 04:40  PCE-CT    Pardubice to Česká Třebová

    """

  with_example(() => {
    expect run_rows("", trains, requests) == CommandResult { exit_code: 1, stdout }
  })
}

test "a line that's listed once for each direction is a double line" with scenarios {
  trains = "Os 1,electric,9.1.2027,02:00,Pardubice,PCE-CT,0"
  stdout = """
    Advisory for 1 train and 1 request: 0 stranded, 1 diverted, 0 as planned.

    DIVERTED Os 1 (electric), 9.1.2027 02:00 from Pardubice to Česká Třebová
      Planned route closed by: V-420 (TO Choceň)
      Arrives 9.1.2027 02:40, on time
        02:00  02:40  CT-PCE  Pardubice to Česká Třebová

    """

  with_example(() => {
    expect run_rows("", trains, example_requests("V-420")).exit_code == 1
    write_file("track", track_file + "CT-PCE,Česká Třebová,Pardubice,40,yes\n")
    expect run_check() == CommandResult { stdout }
  })
}
