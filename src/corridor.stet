// Where a train can be, and until when, if it's still to arrive in time on an empty railway. That's
// a narrow strip of a large network, so it saves work when one trip is searched many times over.
import ./closures { RequestId }
import ./routes { Leg, Railway, Trip, fits_track, is_route }
import ./timetable { end_of_calendar }
import ./track { StationId, Track }

pub type Corridor {
  latest: List<Moment?> = [],  // by station
  // Until this time the train may be anywhere, so distant stations needn't be worked out.
  narrows_after: Moment?,
}

pub const everywhere = Corridor { narrows_after: none }

pub fn Corridor.has(self, station: StationId, time: Moment) -> Bool {
  start = @narrows_after else return true
  time <= start or reaches(@latest, station, time)
}

// The last time, up to the deadline, at which it has this station.
pub fn Corridor.last_time_at(self, station: StationId, deadline: Moment) -> Moment {
  claim result <= deadline and every time: Moment {
    if time <= deadline { @has(station, time) == (time <= result) }
  }

  start = @narrows_after else return deadline
  min(max(start, @latest[Int(station)] else start), deadline)
}

// It has the end of the trip, and the start of every leg whose end it has.
pub spec fn Corridor.covers(self, track: Track, trip: Trip) -> Bool {
  @has(trip.destination, trip.deadline) and every leg: Leg {
    if fits_track(track, trip.traction, leg) and @has(leg.to, leg.leaves) {
      @has(leg.from, leg.enters)
    }
  }
}

// No route leaves a corridor that covers its trip.
pub proof fn has_route(
  corridor: Corridor,
  railway: Railway,
  in_force: Set<RequestId>,
  trip: Trip,
  legs: [Leg],
  first: Int,
) {
  require corridor.covers(railway.track, trip) and is_route(railway, in_force, trip, legs)
  require 0 <= first <= legs.size
  claim every i in first..legs.size {
    corridor.has(legs[i].from, legs[i].enters) and corridor.has(legs[i].to, legs[i].leaves)
  }

  if first < legs.size {
    has_route(corridor, railway, in_force, trip, legs, first + 1)
  }
}

// Works back from the destination, by Dijkstra's algorithm, until it comes to the origin.
pub fn Corridor.of(track: Track, trip: Trip) -> Corridor {
  proved require trip.deadline < end_of_calendar
  claim result.covers(track, trip)

  var latest: List<Moment?> = List.filled(track.stations.size, none)
  var queue = Heap<(Moment, StationId)>()
  latest[Int(trip.destination)] = trip.deadline
  queue.push((trip.deadline, trip.destination), is_later)
  while queue.pop(is_later) is some((time, station)) {
    invariant is_heap(queue.items(), is_later) and reaches(latest, trip.destination, trip.deadline)
    invariant every visit in queue.items() { visit.0 <= trip.deadline }
    invariant every leg: Leg {
      if fits_track(track, trip.traction, leg) and reaches(latest, leg.to, leg.leaves) {
        accounts_for(latest, queue, leg)
      }
    }

    if station == trip.origin { return Corridor { latest, narrows_after: time } }
    sections = track.stations[station].sections
    for tried, id in sections {
      invariant is_heap(queue.items(), is_later)
        and reaches(latest, trip.destination, trip.deadline)
      invariant every leg: Leg {
        if fits_track(track, trip.traction, leg) and reaches(latest, leg.to, leg.leaves) {
          accounts_for(latest, queue, leg)
            or (leg.to == station and leg.leaves <= time and sections[tried..].has(leg.section))
        }
      }

      section = track.sections[id]
      from = section.far_end(station) else continue
      enters = time - section.running_time
      if trip.traction.can_use(section) and not reaches(latest, from, enters) {
        latest[Int(from)] = enters
        queue.push((enters, from), is_later)
      }
    }
  }

  panic("a train's plan joins its origin to its destination")
}

// A train that's at this station at this time is known to be able to reach the destination.
fn reaches(latest: [Moment?], station: StationId, time: Moment) -> Bool {
  latest.get(Int(station)) is some(some(last)) and time <= last
}

// The leg's start is known, or else there's a visit to come that will find it.
spec fn accounts_for(latest: [Moment?], queue: Heap<(Moment, StationId)>, leg: Leg) -> Bool {
  reaches(latest, leg.from, leg.enters)
    or any visit in queue.items() { visit.1 == leg.to and leg.leaves <= visit.0 }
}

fn is_later(a: (Moment, StationId), b: (Moment, StationId)) -> Bool { a > b }
