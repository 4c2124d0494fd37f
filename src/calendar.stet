// Reads dates and times of day with glibc.
import time { Date, TimeOfDay }
import ./input { mistake }
import ./libc_time { LibcTime }

// Reads 7.1.2027, 07. 01. 2027 or 2027-01-07.
pub fn read_date(text: Str) -> Date {
  format = if text.has('.') { "%d.%m.%Y" } else { "%Y-%m-%d" }
  fields = LibcTime.strptime(text, format)
    else fail mistake("\"{text}\" isn't a date such as 7.1.2027 or 2027-01-07")

  // strptime takes 27 for the year 27, in which a closure would meet no train.
  if fields.year < 1000 { fail mistake("\"{text}\" needs a year of four digits") }

  // strptime allows 31 days in any month. timegm moves a day too many into the next one.
  normalized = LibcTime.timegm(fields)
  if normalized.fields != fields { fail mistake("there's no such day as {text}") }

  time.date(Moment.from_seconds(normalized.seconds))
}

// Reads 4:05 or 04:05.
pub fn read_time(text: Str) -> TimeOfDay {
  // strptime takes 22:3 for 22:03, but its author may as well have meant 22:30.
  has_two_minute_digits = text.get(text.size - 3) == ':' and not text.bytes.any(b => b.is_space())
  if has_two_minute_digits and LibcTime.strptime(text, "%H:%M") is some(fields) {
    return TimeOfDay.of(fields.hour, fields.minute, 0) else panic("strptime checks the ranges")
  }

  fail mistake("\"{text}\" isn't a time such as 22:30")
}
