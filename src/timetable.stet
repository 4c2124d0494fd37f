// The planned trains.
import csv
import time { Date }
import ./calendar
import ./czech_time
import ./input { Name, mistake }
import ./routes { Leg, Traction, Trip, fits_track, makes_trip }
import ./track { StationId, Track }

// A train's position in its file, since two trains may share a name.
pub type TrainId = Int

pub type Train {
  pub readonly name: Text,
  pub readonly trip: Trip,
  pub readonly plan: List<Leg>,
  pub readonly max_delay: Duration,
} where not plan.is_empty()
  // Verdicts are about the trip, so it has to be the one that the plan makes.
  claim makes_trip(@trip, @plan) and @trip.origin != @trip.destination
  claim @trip.departs == @plan[0].enters and @trip.avoids is none
  claim @trip.deadline == @plan[@plan.size - 1].leaves + @max_delay
  claim @trip.deadline < end_of_calendar

// The train could follow its plan if nothing were closed.
pub spec fn Train.fits(self, track: Track) -> Bool {
  every leg in @plan { fits_track(track, @trip.traction, leg) }
}

pub data Stop { station: StationId, length: Duration, departs: Moment } where length > 0s

// The stop that the plan makes before this leg, if any.
pub fn Train.stop_before(self, leg: Int) -> Stop? {
  length = @plan[leg].enters - @plan[leg - 1].leaves
  if length <= 0s { return none }
  Stop { station: @plan[leg].from, length, departs: @plan[leg].enters }
}

pub fn Train.has_stops(self) -> Bool {
  for leg in 1..@plan.size {
    if @stop_before(leg) is not none { return true }
  }

  false
}

// The one train departs before the other, or at the same time and from an earlier row.
pub spec fn goes_first(trains: [Train], one: TrainId, other: TrainId) -> Bool {
  trains.get(one) is some(a)
    and trains.get(other) is some(b)
    and (a.trip.departs < b.trip.departs or (a.trip.departs == b.trip.departs and one < other))
}

// All the trains in order of departure, and of the file on a tie.
pub fn by_departure(trains: [Train]) -> List<TrainId> {
  claim every id: TrainId { result.has(id) == (0 <= id < trains.size) }
  claim every turn, id in result {
    every earlier in 0..turn { goes_first(trains, result[earlier], id) }
  }

  List.filled_by(trains.size, id => id).sorted_by(id => departure_key(trains, id))
}

// Sorting any of the trains by this puts them in that same order.
pub fn departure_key(trains: [Train], id: TrainId) -> (Moment, TrainId) {
  (trains[id].trip.departs, id)
}

type Minutes = Int where it >= 0

data Row {
  train: Name,
  traction: Traction,
  date: Text,
  departs: Text,
  from: Name,
  route: Text,
  max_delay: Minutes,
}

Row is csv.Csv

// Every train arrives before this, so that any window that it meets ends on a date that exists.
pub const end_of_calendar = Date { year: 9999, month: 12, day: 30 }.start_of_day()

pub fn read(text: Str, track: Track) -> List<Train> {
  claim if succeeds {
    every train in result { train.fits(track) }
  }

  var trains = List<Train>()
  input.each_row<Row>(text, row => trains.push(read_train(row, track)))
  trains
}

fn read_train(row: Row, track: Track) -> Train {
  claim if succeeds {
    result.fits(track)
      and result.name == row.train
      and result.trip.traction == row.traction
      and result.trip.origin == track.station_named(row.from)
      and result.max_delay == row.max_delay * 1m
  }

  claim if succeeds {
    any calendar.read_date(date_text) returned date {
      any czech_time.read_moment(day, time_text) returned departs {
        (date_text, day, time_text) == (row.date, date, row.departs)
          and result.trip.departs == departs
      }
    }
  }

  origin = track.station_named(row.from)
  departs = czech_time.read_moment(calendar.read_date(row.date), row.departs)
  plan = read_plan(row.route, track, row.traction, origin, departs)
  last = plan.last() else fail mistake("the route has no sections")

  // The fastest diversion for a round trip would be to stay at home.
  if last.to == origin {
    fail mistake("the route ends where it starts, so list it as two trains")
  }

  max_delay = row.max_delay * 1m
  deadline = last.leaves + max_delay
  if deadline >= end_of_calendar { fail mistake("the train could run past 29.12.9999") }

  trip = Trip { traction: row.traction, origin, destination: last.to, departs, deadline }
  Train { name: row.train, trip, plan, max_delay }
}

// Reads a route such as "a b +5 c", which stops for five minutes between sections b and c.
fn read_plan(
  route: Str,
  track: Track,
  traction: Traction,
  origin: StationId,
  departs: Moment,
) -> List<Leg> {
  claim if succeeds {
    every leg in result { fits_track(track, traction, leg) }
  }

  claim if succeeds and result.last() is some(last) {
    result[0].enters == departs
      and makes_trip(
        Trip { traction, origin, destination: last.to, departs, deadline: last.leaves },
        result,
      )
  }

  var plan = List<Leg>(), station = origin, ready = departs
  for word in route.words() {
    invariant departs <= ready
    invariant makes_trip(
      Trip { traction, origin, destination: station, departs, deadline: ready },
      plan,
    )

    if word.starts_with("+") {
      ready += read_stop(word)
      continue
    }

    id = track.section_named(word)
    section = track.sections[id]
    to = section.far_end(station)
      else fail mistake("section {word} doesn't lead from {track.stations[station].name}")
    if not traction.can_use(section) {
      fail mistake("an electric train can't run on section {word}, which isn't wired")
    }

    leg = Leg {
      section: id,
      from: station,
      to,
      enters: ready,
      leaves: ready + section.running_time,
    }

    plan.push(leg)
    station = to
    ready = leg.leaves
  }

  if not plan.is_empty() and (plan[0].enters != departs or plan[plan.size - 1].leaves != ready) {
    fail mistake("a stop has to be between two sections")
  }

  plan
}

fn read_stop(word: Str) -> Duration {
  if word.to_int() is some(minutes) and minutes >= 1 { return minutes * 1m }
  fail mistake("\"{word}\" isn't a stop of one or more minutes, such as +5")
}
