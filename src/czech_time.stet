// Converts between Czech clocks and real time. timegm knows no summer time, and the clocks change
// between 02:00 and 03:00, in the middle of most closures.
import time { Date, TimeOfDay }
import tzdata
import zone { LocalTime, Zone }
import ./calendar
import ./input { mistake }

const prague: Zone = tzdata.load("Europe/Prague") else panic("the tz database has Prague")

pub spec fn shows(moment: Moment, date: Date, clock: TimeOfDay) -> Bool {
  prague.shows(moment, LocalTime { date, time: clock })
}

// No time on a date is further than this from the date's start in UTC. A day or two would do for
// Prague, but the zone library only promises that an offset is under eight days.
pub const max_shift = 9 * 24h

pub spec fn is_near(moment: Moment, date: Date) -> Bool {
  date.start_of_day() - max_shift <= moment <= date.start_of_day() + max_shift
}

// The earliest and the latest moment that a clock time may mean. They differ only in the hour
// that's repeated in autumn, or skipped in spring.
pub fn readings(date: Date, clock: TimeOfDay) -> (Moment, Moment) {
  claim is_near(result.0, date) and is_near(result.1, date)

  // Every moment at which the clocks show this time lies between the two.
  claim if 0 < date.year < 9999 {
    every moment: Moment {
      if shows(moment, date, clock) {
        result.0 <= moment <= result.1
          and shows(result.0, date, clock)
          and shows(result.1, date, clock)
      }
    }
  }

  match prague.to_moment(LocalTime { date, time: clock }) {
    :unique(moment) => (moment, moment)
    :ambiguous(earliest, latest) | :skipped(earliest, latest) => (earliest, latest)
  }
}

// Reads a time that has to mean one moment, such as 23:10, or 02:30 CEST in the repeated hour.
pub fn read_moment(date: Date, text: Str) -> Moment {
  (clock_text, zone_name) = text.cut(' ')
  clock = calendar.read_time(clock_text)
  candidates: List<Moment> = match prague.to_moment(LocalTime { date, time: clock }) {
    :unique(moment) => [moment]
    :ambiguous(first, second) => [first, second]
    :skipped(_, _) => []
  }

  match candidates.filter(
    moment => zone_name is none or zone_name == prague.offset_at(moment).name
  ) {
    [moment] => moment
    [] => fail mistake("Czech clocks never show {text} on {date}")
    else => fail mistake("{text} comes twice on {date}, so write {text} CEST or {text} CET")
  }
}

// As in 23:10. A time in the repeated hour gets CEST or CET.
pub fn show_time(moment: Moment) -> Text {
  is_repeated = prague.to_moment(prague.to_local(moment)) is :ambiguous(_, _)
  prague.format(if is_repeated { "%H:%M %Z" } else { "%H:%M" }, moment)
}

// As in 7.1.2027 23:10.
pub fn show(moment: Moment) -> Text { "{prague.format("%-d.%-m.%Y", moment)} {show_time(moment)}" }
