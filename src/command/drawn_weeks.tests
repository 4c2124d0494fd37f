// Runs the command on weeks that are drawn at random, and audits its lists against the slow model.
import server/scenarios { write_file }
import ../audit
import ../week { Week, night_count, noon }
import ./example { run_check, with_example }

type Year = Int where 2029 <= it <= 7999
type Digits = Int where 2 <= it <= 9

fn headway_option(week: Week) -> Text {
  if week.headway is some(minutes) { "--headway {minutes}" } else { "" }
}

// Runs the command on a drawn week, checks all that it prints, and returns that.
fn audited_list(week: Week) -> Text {
  write_file("track", week.track_csv())
  write_file("trains", week.trains_csv())
  write_file("closures", week.closures_csv)
  outcome = run_check(headway_option(week))
  expect outcome.stderr == ""
  expect outcome.exit_code == audit.check(week, outcome.stdout)
  outcome.stdout
}

// Checks each night's list, and that together they have each entry of the week's list once.
fn audit_nights(week: Week) {
  whole = audited_list(week)
  var entries = List<Text>()
  for night in 0..night_count {
    outcome = run_check("{headway_option(week)} --night {week.season.date(night)}")
    expect outcome.stderr == ""
    expect outcome.exit_code == audit.check_night(week, whole, night, outcome.stdout)
    entries.append(audit.entries(outcome.stdout))
  }

  expect entries.sorted() == audit.entries(whole).sorted()
}

test "the printed list is the model's" (seed: u32) with scenarios {
  with_example(() => { _ = audited_list(Week.from_seed(seed)) })
}

// The far train's line is shut for good, in one of several ways, and the other takes 10 minutes
// more. Any work that's done for each night up to its deadline makes this run out of time.
test "a train in any year, with any delay, is judged quickly and leaves the others alone" (
  seed: u32,
  year: Year,
  digits: Digits,
) with scenarios {
  shifts = each("00:00,24:00", "00:00,23:59", "06:00,18:00 18:05,06:00")
  with_example(() => {
    week = Week.from_seed(seed)
    others = audit.entries(audited_list(week))
    train = "far,diesel,1.1.{year},23:00,X,shut,{"9".repeat(digits)}\n"
    rows = shifts.words().map(hours => "W,x,shut,1.1.2020,31.12.9999,{hours}\n")
    write_file("track", week.track_csv() + "shut,X,Y,10,no\nspare,X,Y,20,no\n")
    write_file("trains", week.trains_csv() + train)
    write_file("closures", week.closures_csv + rows.join(""))

    entries = audit.entries(run_check().stdout)
    expect entries[..entries.size - 1] == others
    expect entries.last() == """
      DIVERTED far (diesel), 1.1.{year} 23:00 from X to Y
        Planned route closed by: W (x)
        Arrives 1.1.{year} 23:20, 10 min late
          23:00  23:20  spare  X to Y
      """
  })
}

test "it's the model's on 400 fixed weeks, which have every kind of line" with scenarios {
  set_time_limit(120s)
  with_example(() => {
    var printed = ""
    for seed in 0..400 { printed.add(audited_list(Week.from_seed(u32(seed)))) }
    for part in [
      "Blocked outright", "Blocked together", "No single", "Freed by", "Stops dropped", "(wait)",
      "min early", "min late", "on time", " CET", " CEST", "28.3.2027", "29.2.2028", "1.1.2027",
    ] {
      expect printed.count(part) >= 10
    }
  })
}

test "with a headway, the printed list is the model's" (seed: u32) with scenarios {
  set_time_limit(120s)
  with_example(() => { _ = audited_list(Week.busy_from_seed(seed)) })
}

test "it's the model's on 100 busy weeks, where trains are crowded out by one or by several"
    with scenarios {
  set_time_limit(120s)
  with_example(() => {
    var printed = ""
    for seed in 0..100 { printed.add(audited_list(Week.busy_from_seed(u32(seed)))) }
    lists = printed.lines().filter(line => line.starts_with("  Track taken by"))
    for size in 1..=3 { expect lists.count(line => line.count("(") == size) >= 10 }
  })
}

test "each night's list is the model's, with trains around midnight or around noon" (seed: u32)
    with scenarios {
  set_time_limit(120s)
  peak = each(0, noon)
  with_example(() => audit_nights(Week.from_seed(seed, peak)))
}

test "with a headway, each night's list is the model's, though trains compete across noon" (
  seed: u32,
) with scenarios {
  set_time_limit(120s)
  with_example(() => audit_nights(Week.busy_from_seed(seed, noon)))
}
