import ./input { Mistake }

fn moment_on(date: Str, clock: Str) -> Moment { read_moment(calendar.read_date(date), clock) }

test "Czech clocks are an hour ahead of UTC in winter, and two in summer" {
  expect moment_on("7.1.2027", "0:30") == time.parse("2027-01-06T23:30:00Z")
  expect moment_on("7.7.2027", "0:30") == time.parse("2027-07-06T22:30:00Z")
  expect show(moment_on("7.7.2027", "0:30")) == "7.7.2027 00:30"
}

test "a time in the repeated hour has to say which one it is" {
  expect moment_on("31.10.2027", "02:30") fails Mistake {
    message: "02:30 comes twice on 2027-10-31, so write 02:30 CEST or 02:30 CET",
  }

  expect moment_on("31.10.2027", "02:30 CET") - moment_on("31.10.2027", "02:30 CEST") == 1h
  clock = each("01:59", "02:00 CEST", "02:59 CET", "03:00")
  expect show_time(moment_on("31.10.2027", clock)) == clock
}

test "a time that the clocks never show is refused" {
  expect moment_on("28.3.2027", each("02:00", "02:59", "01:30 CEST", "04:00 UTC")) fails Mistake {
    ..,
  }
}

test "the readings of a skipped time are by the clocks before and after, at every change" {
  var change = Date { year: 1000, month: 1, day: 1 }.start_of_day()
  while prague.zone.next_change(change) is some(next) {
    before = prague.zone.offset_at(change).seconds * 1s
    after = prague.zone.offset_at(next).seconds * 1s
    change = next
    if after <= before { continue }

    wall = change + before
    expect readings(time.date(wall), time.time_of_day(wall)) == (wall - after, wall - before)
  }
}

test "no change of the clocks skips or repeats noon" {
  noon = calendar.read_time("12:00")
  var change = Date { year: 1000, month: 1, day: 1 }.start_of_day()
  while prague.zone.next_change(change) is some(next) {
    change = next
    for date in time.date(change - 24h).through(time.date(change + 24h)) {
      expect prague.zone.to_moment(LocalTime { date, time: noon }) is :unique(_)
    }
  }
}
