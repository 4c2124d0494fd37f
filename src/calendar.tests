// These tests call the real glibc.
import ./input { Mistake }

test "a date is read in Czech and in ISO form" {
  expect read_date(each("7.1.2027", "07.01.2027", "7. 1. 2027", "2027-01-07"))
    == Date { year: 2027, month: 1, day: 7 }
}

test "glibc accepts exactly the days that Stet's own calendar has" {
  for year in [1000, 1900, 1969, 2000, 2027, 2028, 2038, 2100, 9999] {
    for month in 0..=13 {
      for day in 0..=32 {
        text = "{day}.{month}.{year}"
        if Date.of(year, month, day) is some(date) {
          expect read_date(text) == date
        } else {
          expect read_date(text) fails Mistake { .. }
        }
      }
    }
  }
}

test "a date that's cut short, or has more after it, is refused" {
  text = each("", "7.1.", "7.1.27", "27-01-07", "7.1.20277", "7.1.2027 x", "7.1.2027\0", "1/7/2027")
  expect read_date(text) fails Mistake { .. }
}

test "every minute of the day is read" {
  for hour in 0..24 {
    for minute in 0..60 {
      expect read_time("{hour}:{minute.zero_pad(2)}") == TimeOfDay.of(hour, minute, 0)
    }
  }
}

test "a doubtful time is refused" {
  text = each("", "22", "22:3", "22: 3", "22:60", "24:00", "22.30", "22:30:00", "-1:30", "22:3\0")
  expect read_time(text) fails Mistake { .. }
}
