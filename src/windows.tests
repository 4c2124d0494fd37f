import ./calendar { read_date }
import ./input { Mistake }

fn shown(date: Str, from: Str, until: Str) -> Text {
  window = Hours.read(from, until).starting_on(read_date(date))
  "{czech_time.show(window.start)} to {czech_time.show(window.end)}, {(window.end - window.start) / 1m}"
}

test "a window that crosses midnight ends on the next day" {
  expect shown("7.1.2027", "22:00", "04:30") == "7.1.2027 22:00 to 8.1.2027 04:30, 390"
  expect shown("31.12.2027", "23:59", "00:00") == "31.12.2027 23:59 to 1.1.2028 00:00, 1"
  expect shown("28.2.2028", "23:00", "01:00") == "28.2.2028 23:00 to 29.2.2028 01:00, 120"
}

test "any other ends on the day that it starts" {
  expect shown("7.1.2027", "01:00", "04:00") == "7.1.2027 01:00 to 7.1.2027 04:00, 180"
}

test "24:00 ends a day" {
  expect shown("7.1.2027", "22:00", "24:00") == "7.1.2027 22:00 to 8.1.2027 00:00, 120"
  expect shown("7.1.2027", "00:00", "24:00") == "7.1.2027 00:00 to 8.1.2027 00:00, 1440"
}

test "a window that could be empty or a whole day is refused" {
  expect Hours.read("4:00", "04:00") fails Mistake { .. }
}

test "a window is an hour shorter in spring, and an hour longer in autumn" {
  expect shown("27.3.2027", "22:00", "04:00") == "27.3.2027 22:00 to 28.3.2027 04:00, 300"
  expect shown("30.10.2027", "22:00", "04:00") == "30.10.2027 22:00 to 31.10.2027 04:00, 420"
}

test "a time in doubt widens the window" {
  expect shown("31.10.2027", "02:10", "02:40")
    == "31.10.2027 02:10 CEST to 31.10.2027 02:40 CET, 90"
  expect shown("28.3.2027", "02:10", "02:40") == "28.3.2027 01:10 to 28.3.2027 03:40, 90"
}

test "no window that overlaps the period is skipped, even as the clocks change" {
  first = read_date(each("26.3.2027", "29.10.2027"))
  last = first.plus_days(3) else panic("that's a date")
  hours = Hours.read(each("00:00", "02:30", "23:59"), each("00:01", "02:29", "23:58", "24:00"))
  all_windows = first.through(last).map(date => hours.starting_on(date))
  for hour in -30..150 {
    start = first.start_of_day() + hour * 1h
    for end in [start + 1m, start + 30h] {
      expect hours.windows_in(Window { start, end }, first, last)
        == all_windows.filter(window => max(window.start, start) < min(window.end, end))
    }
  }
}

test "a window is kept even if a clock change carries its end into a third day" {
  // On 30.4.1916 the clocks went from 23:00 to 00:00.
  date = read_date("29.4.1916")
  hours = Hours.read("23:45", "23:30")
  start = czech_time.read_moment(read_date("1.5.1916"), "00:10")
  expect hours.windows_in(Window { start, end: start + 10m }, date, date).size == 1
}

test "a request may run to the calendar's last date" {
  start = czech_time.read_moment(read_date("29.12.9999"), "23:00")
  period = Window { start, end: start + 10m }
  windows =
    Hours.read("22:00", "04:00").windows_in(period, read_date("1.1.1000"), read_date("31.12.9999"))
  expect windows == [Window { start: start - 1h, end: start + 5h }]
}
