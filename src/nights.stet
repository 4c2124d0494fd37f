// A dispatcher's night, which runs from noon to noon on Czech clocks, and the trains that belong to
// it.
import time { Date, TimeOfDay }
import ./calendar
import ./czech_time { shows }
import ./input
import ./timetable { Train, TrainId, goes_first }
import ./windows { Hours, Window }

const noon = TimeOfDay.of(12, 0, 0) else panic("that's a time of day")

// Goes by the date on which it starts.
pub data Night { date: Date }

// The date is written as in the files, and may have been pasted from one.
pub fn Night.read(text: Str) -> Night { Night { date: calendar.read_date(input.as_cell(text)) } }

// The one night that a moment is in.
fn Night.at(moment: Moment) -> Night {
  // From noon on, it's the night of the date that the clocks show. Until then, it's the one before.
  claim every date: Date, clock: TimeOfDay {
    if shows(moment, date, clock) and date.year > 0 {
      result.date.day_number() == date.day_number() - if clock.hour < 12 { 1 } else { 0 }
    }
  }

  Night { date: time.date(czech_time.wall_time(moment) - 12h) }
}

pub fn Night.period(self) -> Window { Hours.whole_day_from(noon).starting_on(@date) }

// The night's trains in order of departure, or all the trains if there's no night.
pub fn trains_of(night: Night?, trains: [Train]) -> List<TrainId> {
  // Each train is in the list of exactly one night, and only once.
  claim every id: TrainId {
    result.has(id)
      == (trains.get(id) is some(train)
        and (night is none or night == Night.at(train.trip.departs)))
  }

  claim every turn, id in result {
    every earlier in 0..turn { goes_first(trains, result[earlier], id) }
  }

  timetable.by_departure(trains)
    .filter(id => night is none or night == Night.at(trains[id].trip.departs))
}
