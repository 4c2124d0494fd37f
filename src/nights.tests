import ./samples { train }

fn shown(date: Str) -> Text {
  period = Night.read(date).period()
  hours = (period.end - period.start) / 1h
  "{czech_time.show(period.start)} to {czech_time.show(period.end)}, {hours} hours"
}

test "a night runs from noon to noon" {
  expect shown("7.1.2027") == "7.1.2027 12:00 to 8.1.2027 12:00, 24 hours"
  expect shown("7.7.2027") == "7.7.2027 12:00 to 8.7.2027 12:00, 24 hours"
  expect shown("31.12.2027") == "31.12.2027 12:00 to 1.1.2028 12:00, 24 hours"
  expect shown("28.2.2028") == "28.2.2028 12:00 to 29.2.2028 12:00, 24 hours"
}

test "it's an hour shorter or longer when the clocks change" {
  expect shown("27.3.2027") == "27.3.2027 12:00 to 28.3.2027 12:00, 23 hours"
  expect shown("30.10.2027") == "30.10.2027 12:00 to 31.10.2027 12:00, 25 hours"
}

test "the calendar's last night follows the one before it, and is no shorter" {
  last = Night.read("31.12.9999").period()
  expect last.start == Night.read("30.12.9999").period().end and last.end - last.start >= 24h
}

test "a night's period has just the moments that are in that night" {
  first = Night.read(each("1.1.1000", "1.1.1891", "1.1.1916", "1.1.2027", "1.1.9998")).date
  for date in first.through(Date { ..first, month: 12, day: 31 }) {
    night = Night { date }
    period = night.period()
    expect Night.at(period.start) == night and Night.at(period.end - 1s) == night
    expect Night.at(period.start - 1s) != night and Night.at(period.end) != night
  }
}

test "a train belongs to the night in which it departs, in whatever order the file is" {
  trains = [
    "8.1.2027,12:00", "8.1.2027,11:59", "7.1.2027,11:59", "7.1.2027,12:00", "8.1.2027,11:59",
  ].map(departs => train("T,diesel,{departs},A,ab,0"))

  expect trains_of(Night.read("6.1.2027"), trains) == [2]
  expect trains_of(Night.read("7.1.2027"), trains) == [3, 1, 4]
  expect trains_of(Night.read("8.1.2027"), trains) == [0]
  expect trains_of(Night.read("9.1.2027"), trains).is_empty()
  expect trains_of(none, trains) == [2, 3, 1, 4, 0]
}
