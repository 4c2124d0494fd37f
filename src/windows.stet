// Turns a request's nightly hours into stretches of real time.
import time { Date, TimeOfDay }
import ./calendar
import ./czech_time
import ./input { mistake }

// Includes its start, and not its end.
pub data Window { start: Moment, end: Moment }

// The same hours every night, such as 22:00 to 04:30.
pub type Hours { from: TimeOfDay, until: TimeOfDay }

pub fn Hours.read(from: Str, until: Str) -> Hours {
  is_end_of_day = until == "24:00"
  hours = Hours {
    from: calendar.read_time(from),
    until: calendar.read_time(if is_end_of_day { "00:00" } else { until }),
  }

  if hours.from == hours.until and not is_end_of_day {
    fail mistake("the window starts and ends at {from}; for a whole day, write 00:00 to 24:00")
  }

  hours
}

fn Hours.ends_next_day(self) -> Bool { @until.ms_since_midnight() <= @from.ms_since_midnight() }

// The window that starts on this date. If a clock change leaves either end in doubt, it covers both
// readings, since the crew may be on the track in either.
pub fn Hours.starting_on(self, date: Date) -> Window {
  end_date = date.plus_days(if @ends_next_day() { 1 } else { 0 })
    else panic("timetables end before the calendar's last day")
  (start, _) = czech_time.readings(date, @from)
  (_, end) = czech_time.readings(end_date, @until)
  Window { start, end }
}

// The windows that start on the dates from first to last, and overlap the period. The others are
// never worked out, so a request may run until the year 9999.
pub fn Hours.windows_in(self, period: Window, first: Date, last: Date) -> List<Window> {
  earliest = czech_time.date_of(period.start).plus_days(-1) else panic("years have four digits")
  latest = czech_time.date_of(period.end)
  dates = max(first, earliest).through(min(last, latest))
  dates
    .map(date => @starting_on(date))
    .filter(window => window.start < period.end and period.start < window.end)
}
