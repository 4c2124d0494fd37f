// Where a train can be, and until when, if it's still to arrive in time on an empty railway. That's
// a narrow strip of a large network, so it saves work when one trip is searched many times over.
import ./routes { Leg, Trip, fits_track }
import ./timetable { end_of_calendar }
import ./track { StationId, Track }

pub type Corridor {
  latest: Map<StationId, Moment> = Map(),
  // Until this time the train may be anywhere, so distant stations needn't be worked out.
  narrows_after: Moment?,
}

pub const everywhere = Corridor { narrows_after: none }

pub fn Corridor.has(self, station: StationId, time: Moment) -> Bool {
  start = @narrows_after else return true
  time <= start or (@latest.get(station) is some(latest) and time <= latest)
}

// It has the end of the trip, and the start of every leg whose end it has.
pub spec fn Corridor.covers(self, track: Track, trip: Trip) -> Bool {
  @has(trip.destination, trip.deadline) and every leg: Leg {
    if fits_track(track, trip.traction, leg) and @has(leg.to, leg.leaves) {
      @has(leg.from, leg.enters)
    }
  }
}

// Works back from the destination, by Dijkstra's algorithm, until it comes to the origin.
pub fn Corridor.of(track: Track, trip: Trip) -> Corridor {
  proved require trip.deadline < end_of_calendar
  claim result.covers(track, trip)

  var latest = Map<StationId, Moment>(), queue = Heap<(Moment, StationId)>()
  latest[trip.destination] = trip.deadline
  queue.push((trip.deadline, trip.destination), is_later)
  while queue.pop(is_later) is some((time, station)) {
    if station == trip.origin { return Corridor { latest, narrows_after: time } }
    for id in track.stations[station].sections {
      section = track.sections[id]
      from = section.far_end(station) else continue
      enters = time - section.running_time
      is_known = latest.get(from) is some(known) and enters <= known
      if trip.traction.can_use(section) and not is_known {
        latest[from] = enters
        queue.push((enters, from), is_later)
      }
    }
  }

  panic("a train's plan joins its origin to its destination")
}

fn is_later(a: (Moment, StationId), b: (Moment, StationId)) -> Bool { a > b }
