// Turns a request's nightly hours into stretches of real time.
import time { Date, TimeOfDay }
import ./calendar
import ./czech_time { max_lead, shows }
import ./input { mistake }

// Includes its start, and not its end.
pub data Window { start: Moment, end: Moment }

// A train may leave a section just as it closes, or enter just as it opens.
pub fn Window.overlaps(self, other: Window) -> Bool { @start < other.end and other.start < @end }

// The same hours on each date, such as 22:00 to 04:30.
pub type Hours { from: TimeOfDay, until: TimeOfDay }

pub fn Hours.read(from: Str, until: Str) -> Hours {
  is_end_of_day = until == "24:00"
  hours = Hours {
    from: calendar.read_time(from),
    until: calendar.read_time(if is_end_of_day { "00:00" } else { until }),
  }

  if hours.from == hours.until and not is_end_of_day {
    fail mistake("the window starts and ends at {from}; for a whole day, write 00:00 to 24:00")
  }

  hours
}

pub fn Hours.whole_day_from(start: TimeOfDay) -> Hours { Hours { from: start, until: start } }

fn Hours.ends_next_day(self) -> Bool { @until.ms_since_midnight() <= @from.ms_since_midnight() }

// Whatever the clocks do, a window lies between these two, counted from its date's start in UTC.
fn Hours.earliest_start(self) -> Duration { @from.ms_since_midnight() * 1ms - max_lead }

fn Hours.latest_end(self) -> Duration {
  @until.ms_since_midnight() * 1ms + if @ends_next_day() { 24h } else { 0h }
}

// The window that starts on this date. If a clock change leaves either end in doubt, it covers both
// readings, since the crew may be on the track in either.
pub fn Hours.starting_on(self, date: Date) -> Window {
  claim never panics
  claim terminates
  claim date.start_of_day() + @earliest_start() <= result.start
  claim result.end <= date.start_of_day() + @latest_end()

  // It starts when the clocks first show `from`, and ends when they last show `until`. That's on
  // the next day unless `until` is the later time.
  claim if 0 < date.year < 9998 {
    days = if @from.ms_since_midnight() < @until.ms_since_midnight() { 0 } else { 1 }
    date.plus_days(days) is some(end_date) and every moment: Moment {
      (if shows(moment, date, @from) {
        result.start <= moment and shows(result.start, date, @from)
      })
        and (if shows(moment, end_date, @until) {
          moment <= result.end and shows(result.end, end_date, @until)
        })
    }
  }

  (start, _) = czech_time.readings(date, @from)

  // The calendar's last date has no day after it. Every train has arrived by then.
  end_date = date.plus_days(if @ends_next_day() { 1 } else { 0 })
    else return Window { start, end: date.start_of_day() + @latest_end() }
  (_, end) = czech_time.readings(end_date, @until)
  Window { start, end }
}

// The window is the one that starts on some date from first to last.
pub spec fn Hours.gives(self, window: Window, first: Date, last: Date) -> Bool {
  any date: Date { first <= date <= last and @starting_on(date) == window }
}

// Holds all the windows that start on the dates from first to last.
pub fn Hours.span(self, first: Date, last: Date) -> Window {
  claim every window: Window {
    if @gives(window, first, last) { result.start <= window.start and window.end <= result.end }
  }

  Window {
    start: first.start_of_day() + @earliest_start(),
    end: last.start_of_day() + @latest_end(),
  }
}

// The windows that start on the dates from first to last, and overlap the period. Those far from it
// are never worked out, so a request may run until the year 9999.
pub fn Hours.windows_in(self, period: Window, first: Date, last: Date) -> List<Window> {
  claim every window: Window {
    result.has(window)
      == (@gives(window, first, last) and window.start < period.end and period.start < window.end)
  }

  earliest = time.date(period.start - @latest_end())
  latest = time.date(period.end - @earliest_start())
  dates = max(first, earliest).through(min(last, latest))
  windows = dates.map(date => @starting_on(date))
  prove every date: Date {
    window = @starting_on(date)
    if first <= date <= last and window.overlaps(period) { dates.has(date) and windows.has(window) }
  }

  windows.filter(window => window.overlaps(period))
}
