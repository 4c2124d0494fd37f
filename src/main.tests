// These tests run the real main, with the real glibc, on a simulated machine.
import random
import unicode
import server/scenarios { CommandResult, run_command, start_command, write_file }
import ./audit
import ./samples { closures_header, trains_header }
import ./week { Week }

const track_file: Str = embed "../example/track.csv"
const trains_file: Str = embed "../example/trains.csv"
const closures_file: Str = embed "../example/closures.csv"
const advisory: Str = embed "../example/advisory.txt"

fn with_example(scene: fn()) {
  scenarios.run(
    main,
    autostart: false,
    files: [("track", track_file), ("trains", trains_file), ("closures", closures_file)],
    scene,
  )
}

fn run_check() -> CommandResult { run_command("track trains closures") }

test "the example strands one train and diverts two" with scenarios {
  with_example(() => {
    expect run_check() == CommandResult { exit_code: 1, stdout: advisory }
  })
}

test "without any one request of the example's blocking set, nothing is stranded" with scenarios {
  withdrawn = each("V-101", "V-207", "V-315")
  with_example(() => {
    write_file(
      "closures",
      closures_file.lines().filter(line => not line.starts_with(withdrawn)).join("\n"),
    )
    outcome = run_check()
    expect outcome.exit_code == 0 and outcome.stdout.contains(" 0 stranded")
  })
}

test "a train is still stranded if the file's last train is over before its closures start"
    with scenarios {
  rows = trains_file.lines()
  with_example(() => {
    write_file("trains", "{trains_header}{rows[3]}\n{rows[1]}\n")
    outcome = run_check()
    expect outcome.exit_code == 1 and outcome.stdout.contains("\nSTRANDED Nex 60104 ")
  })
}

test "there may be no requests, or no trains" with scenarios {
  with_example(() => {
    write_file("closures", closures_header)
    expect run_check() == CommandResult {
      stdout: "Advisory for 4 trains and 0 requests: 0 stranded, 0 diverted, 4 as planned.\n",
    }

    write_file("trains", trains_header)
    expect run_check() == CommandResult {
      stdout: "Advisory for 0 trains and 0 requests: 0 stranded, 0 diverted, 0 as planned.\n",
    }
  })
}

test "bad input gives no advice, and says where the mistake is" with scenarios {
  with_example(() => {
    expect run_command("track trains x")
      == CommandResult { exit_code: 2, stderr: "closure-check: x: no such file or folder\n" }
    expect run_command("track closures trains") == CommandResult {
      exit_code: 2,
      stderr: "closure-check: closures: the header has no column \"train\"\n",
    }

    write_file("closures", closures_file.replace("10.1.2027", "29.2.2027"))
    expect run_check() == CommandResult {
      exit_code: 2,
      stderr: "closure-check: closures: line 4: there's no such day as 29.2.2027\n",
    }
  })
}

test "two ditto marks don't hide the request between them" with scenarios {
  with_example(() => {
    write_file("closures", closures_file.replace("OTV Pardubice", "\"").replace("TO Chlumec", "\""))
    expect run_check() == CommandResult {
      exit_code: 2,
      stderr: "closure-check: closures: line 3: a quote on this line hides the row below it\n",
    }
  })
}

test "a quote in the header doesn't hide the requests below it" with scenarios {
  notes = [`"note`, "", "", `gauge 56"`, ""]
  rows = closures_file.lines()
  with_example(() => {
    write_file("closures", List.filled_by(rows.size, i => "{rows[i]},{notes[i]}\n").join(""))
    expect run_check() == CommandResult {
      exit_code: 2,
      stderr: "closure-check: closures: line 1: a quote on this line hides the row below it\n",
    }
  })
}

test "a station is the same one, whatever can't be seen in its name" with scenarios {
  (plain, pasted) = each(
    ("Kolín", "Kolín\u{a0}"),
    ("Kolín", "Koli\u{301}n"),
    ("Havlíčkův Brod", "Havlíčkův\u{a0}Brod"),
    ("Havlíčkův Brod", "Havlíč\u{ad}kův Brod"),
  )

  row = "KO-HB,Kolín,Havlíčkův Brod"
  with_example(() => {
    write_file("track", track_file.replace(row, row.replace(plain, pasted)))
    expect run_check() == CommandResult { exit_code: 1, stdout: advisory }
  })
}

// Puts in characters that make no difference to the eye.
fn disguised(text: Str, edit rng: random.Rng) -> Text {
  var out = ""
  for c in text.chars {
    if rng.below(8) > 0 or c == '\n' {
      out.push_char(c)
      continue
    }

    forms: List<Text> = match c {
      ' ' => ["\u{a0}", "\u{202f}", "\u{2009}"]
      ',' => [",\u{a0}", "\u{a0},", "\u{a0} , \u{202f}"]
      else => [unicode.nfd("{c}"), "{c}\u{ad}", "\u{200b}{c}", "{c}\u{2060}", "\u{feff}{c}"]
    }

    out.add(forms[rng.below(forms.size)])
  }

  out
}

test "files that look the same give the same list" (seed: u32) with scenarios {
  with_example(() => {
    var rng = random.new(seed)
    write_file("track", disguised(track_file, edit rng))
    write_file("trains", disguised(trains_file, edit rng))
    write_file("closures", disguised(closures_file, edit rng))
    expect run_check() == CommandResult { exit_code: 1, stdout: advisory }
  })
}

test "output that's lost has its own exit code" with scenarios {
  with_example(() => {
    process = start_command("track trains closures")
    process.close_output()
    expect process.wait_for_exit(1m) == 3
  })
}

// Runs the command on a drawn week, checks all that it prints, and returns that.
fn audited_list(seed: u32) -> Text {
  week = Week.from_seed(seed)
  write_file("track", week.track_csv())
  write_file("trains", week.trains_csv())
  write_file("closures", week.closures_csv)
  outcome = run_check()
  expect outcome.stderr == ""
  expect outcome.exit_code == audit.check(week, outcome.stdout)
  outcome.stdout
}

test "the printed list is the model's" (seed: u32) with scenarios {
  with_example(() => { _ = audited_list(seed) })
}

type Year = Int where 2029 <= it <= 7999
type Digits = Int where 2 <= it <= 9

// The far train's line is shut for good, in one of several ways, and the other takes 10 minutes
// more. Any work that's done for each night up to its deadline makes this run out of time.
test "a train in any year, with any delay, is judged quickly and leaves the others alone" (
  seed: u32,
  year: Year,
  digits: Digits,
) with scenarios {
  shifts = each("00:00,24:00", "00:00,23:59", "06:00,18:00 18:05,06:00")
  with_example(() => {
    others = audited_list(seed).split_text("\n\n").map(part => part.trim())[1..]
    week = Week.from_seed(seed)
    train = "far,diesel,1.1.{year},23:00,X,shut,{"9".repeat(digits)}\n"
    rows = shifts.words().map(hours => "W,x,shut,1.1.2020,31.12.9999,{hours}\n")
    write_file("track", week.track_csv() + "shut,X,Y,10,no\nspare,X,Y,20,no\n")
    write_file("trains", week.trains_csv() + train)
    write_file("closures", week.closures_csv + rows.join(""))

    printed = run_check().stdout.split_text("\n\n").map(part => part.trim())
    expect printed[1..printed.size - 1] == others
    expect printed.last() == """
      DIVERTED far (diesel), 1.1.{year} 23:00 from X to Y
        Planned route closed by: W (x)
        Arrives 1.1.{year} 23:20, 10 min late
          23:00  23:20  spare  X to Y
      """
  })
}

test "it's the model's on 400 fixed weeks, which have every kind of line" with scenarios {
  set_time_limit(120s)
  with_example(() => {
    var printed = ""
    for seed in 0..400 { printed.add(audited_list(u32(seed))) }
    for part in [
      "Blocked outright", "Blocked together", "No single", "Freed by", "Stops dropped", "(wait)",
      "min early", "min late", "on time", " CET", " CEST", "28.3.2027", "29.2.2028", "1.1.2027",
    ] {
      expect printed.count(part) >= 10
    }
  })
}

// Changes one byte of a file, or cuts the file off there.
test "a damaged file gives either advice or a complaint" (position: u16, new_byte: u8?)
    with scenarios {
  (name, text) = each(("track", track_file), ("trains", trains_file), ("closures", closures_file))
  var damaged = copy text.bytes
  index = damaged.size - 1 - Int(position) % damaged.size
  if new_byte is some(byte) { damaged[index] = byte } else { damaged.truncate(index) }
  with_example(() => {
    write_file(name, damaged)
    outcome = run_check()
    if outcome.stdout.is_empty() {
      expect outcome.exit_code == 2 and outcome.stderr.starts_with("closure-check: ")
    } else {
      expect outcome.exit_code == if outcome.stdout.contains("\nSTRANDED") { 1 } else { 0 }
    }
  })
}
