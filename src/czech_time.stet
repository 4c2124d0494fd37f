// Converts between Czech clocks and real time. timegm knows no summer time, and the clocks change
// between 02:00 and 03:00, in the middle of most closures.
import time { Date, TimeOfDay }
import tzdata
import zone { LocalTime, Zone }
import ./calendar
import ./input { mistake }

// Czech clocks are never behind UTC, nor further ahead of it than this.
pub const max_lead = 2h

const start_of_calendar = Date { year: 0, month: 1, day: 1 }.start_of_day()

// The zone library only promises that an offset is under eight days.
type Clocks { zone: Zone }
  claim every moment: Moment {
    if start_of_calendar <= moment { is_near_utc(@zone, moment) }
  }

fn is_near_utc(clocks: Zone, moment: Moment) -> Bool {
  0s <= clocks.offset_at(moment).seconds * 1s <= max_lead
}

fn Clocks.new(take clocks: Zone) -> Clocks {
  var since = start_of_calendar
  while is_near_utc(clocks, since) {
    invariant every moment: Moment {
      if start_of_calendar <= moment < since { is_near_utc(clocks, moment) }
    }

    since = clocks.next_change(since) else return Clocks { zone: clocks }
  }

  panic("Czech clocks are within max_lead of UTC")
}

// Every clock change is checked as the program is built.
const prague = Clocks(tzdata.load("Europe/Prague") else panic("the tz database has Prague"))

pub spec fn shows(moment: Moment, date: Date, clock: TimeOfDay) -> Bool {
  prague.zone.shows(moment, LocalTime { date, time: clock })
}

// The moment at which UTC shows what Czech clocks show at this one.
pub fn wall_time(moment: Moment) -> Moment { moment + prague.zone.offset_at(moment).seconds * 1s }

// The earliest and the latest moment that a clock time may mean. They differ only in the hour
// that's repeated in autumn, or skipped in spring.
pub fn readings(date: Date, clock: TimeOfDay) -> (Moment, Moment) {
  claim date.at(clock) - max_lead <= result.0 and result.1 <= date.at(clock)

  // Every moment at which the clocks show this time lies between the two.
  claim if 0 < date.year < 9999 {
    every moment: Moment {
      if shows(moment, date, clock) {
        result.0 <= moment <= result.1
          and shows(result.0, date, clock)
          and shows(result.1, date, clock)
      }
    }
  }

  (earliest, latest) = match prague.zone.to_moment(LocalTime { date, time: clock }) {
    :unique(moment) => (moment, moment)
    :ambiguous(first, second) | :skipped(first, second) => (first, second)
  }

  // These bounds change nothing, but the library's claims don't show that of a skipped time.
  (max(earliest, date.at(clock) - max_lead), min(latest, date.at(clock)))
}

// Reads a time that has to mean one moment, such as 23:10, or 02:30 CEST in the repeated hour.
pub fn read_moment(date: Date, text: Str) -> Moment {
  (clock_text, zone_name) = text.cut(' ')
  clock = calendar.read_time(clock_text)
  candidates: List<Moment> = match prague.zone.to_moment(LocalTime { date, time: clock }) {
    :unique(moment) => [moment]
    :ambiguous(first, second) => [first, second]
    :skipped(_, _) => []
  }

  match candidates.filter(
    moment => zone_name is none or zone_name == prague.zone.offset_at(moment).name
  ) {
    [moment] => moment
    [] => fail mistake("Czech clocks never show {text} on {date}")
    else => fail mistake("{text} comes twice on {date}, so write {text} CEST or {text} CET")
  }
}

// As in 23:10. A time in the repeated hour gets CEST or CET.
pub fn show_time(moment: Moment) -> Text {
  is_repeated = prague.zone.to_moment(prague.zone.to_local(moment)) is :ambiguous(_, _)
  prague.zone.format(if is_repeated { "%H:%M %Z" } else { "%H:%M" }, moment)
}

// As in 7.1.2027.
pub fn show_date(moment: Moment) -> Text { prague.zone.format("%-d.%-m.%Y", moment) }

// As in 7.1.2027 23:10.
pub fn show(moment: Moment) -> Text { "{show_date(moment)} {show_time(moment)}" }
