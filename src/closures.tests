import ./czech_time
import ./input { Mistake }
import ./samples { at, closures_header, small_track }

fn read_rows(rows: Str) -> Closures { Closures.read("{closures_header}{rows}", small_track()) }

// From the start of 7.1.2027 to the end of the next day.
fn closures_of(closures: Closures, section: Str) -> List<Closure> {
  period = Window { start: at("00:00"), end: at("00:00") + 48h }
  closures.during(closures.all_requests(), small_track().section_named(section), period)
}

fn starts(row: Str) -> List<Text> {
  closures_of(read_rows(row), "ab").map(closure => czech_time.show(closure.window.start))
}

test "a window starts on each date from the first to the last" {
  expect starts("V,x,ab,7.1.2027,,22:00,04:00") == ["7.1.2027 22:00"]
  expect starts("V,x,ab,7.1.2027,8.1.2027,22:00,04:00") == ["7.1.2027 22:00", "8.1.2027 22:00"]
  expect starts("V,x,bc,7.1.2027,,22:00,04:00").is_empty()
}

test "an endless request gives the closures in a period, including the one that starts before it" {
  expect starts("V,x,ab,1.1.1000,31.12.9999,22:00,04:00")
    == ["6.1.2027 22:00", "7.1.2027 22:00", "8.1.2027 22:00"]
}

test "rows are one request only if they have the same name and the same crew" {
  when = "7.1.2027,,22:00,04:00\n"
  closures = read_rows("V,x,ab,{when}V,y,ab,{when}V,x,bc,{when}")
  expect closures.requests == [Request { name: "V", crew: "x" }, Request { name: "V", crew: "y" }]
  expect ["ab", "bc"].map(
    section => closures_of(closures, section).map(found => Int(found.request))
  ) == [[0, 1], [0]]
}

// From 12:00 on 7.1.2027 to 12:00 on the next day.
fn requests_at_work(rows: Str) -> List<Int> {
  period = Window { start: at("12:00"), end: at("12:00") + 24h }
  read_rows(rows).requests_during(period).map(request => Int(request)).sorted()
}

test "a request is at work in a period if they share a minute, and not if they only touch" {
  sharing = each("7.1.2027,,08:00,12:01", "8.1.2027,,11:59,15:00", "6.1.2027,,13:00,12:01")
  touching = each("7.1.2027,,08:00,12:00", "8.1.2027,,12:00,15:00", "6.1.2027,,13:00,12:00")
  expect requests_at_work("V0,x,ab,{touching}\nV1,x,ab,{sharing}\n") == [1]
}

test "a request is found once, however many of its rows and windows are in the period" {
  endless = "1.1.1000,31.12.9999,00:00,24:00\n"
  expect requests_at_work("V,x,ab,{endless}V,x,bc,{endless}V,y,dc,{endless}") == [0, 1]
}

test "a bad row is refused even if no train runs" {
  row = each(
    "V,x,zz,7.1.2027,,22:00,04:00",
    "V,x,ab,29.2.2027,,22:00,04:00",
    "V,x,ab,7.1.2027,31.4.2027,22:00,04:00",
    "V,x,ab,7.1.2027,6.1.2027,22:00,04:00",
    "V,x,ab,7.1.2027,,22:00,28:00",
    ",x,ab,7.1.2027,,22:00,04:00",
  )

  expect read_rows(row) fails Mistake { .. }
}
