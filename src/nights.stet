// A dispatcher's night, which runs from noon to noon on Czech clocks, and the trains that belong to
// it.
import time { Date, TimeOfDay }
import ./calendar
import ./czech_time
import ./input
import ./timetable { Train }
import ./traffic { TrainId }
import ./windows { Window }

const noon = TimeOfDay.of(12, 0, 0) else panic("that's a time of day")

// Goes by the date on which it starts.
pub data Night { date: Date }

// The date is written as in the files, and may have been pasted from one.
pub fn Night.read(text: Str) -> Night { Night { date: calendar.read_date(input.as_cell(text)) } }

// The clocks never skip or repeat noon, so its two readings are the same.
fn noon_on(date: Date) -> Moment { czech_time.readings(date, noon).0 }

pub fn Night.period(self) -> Window {
  start = noon_on(@date)

  // The calendar's last night has no morning.
  next = @date.plus_days(1) else return Window { start, end: start + 24h }
  Window { start, end: noon_on(next) }
}

// The night's trains in order of departure, or all the trains if there's no night.
pub fn trains_of(night: Night?, trains: [Train]) -> List<TrainId> {
  all = timetable.by_departure(trains)
  period = night?.period() else return all
  all.filter(id => period.start <= trains[id].trip.departs < period.end)
}
