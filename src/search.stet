// Finds the route that arrives first, by Dijkstra's algorithm. A train may wait at any station, so
// reaching one earlier never hurts, and one time for each station is enough.
import ./closures { Closure, RequestId }
import ./routes { Leg, Railway, Trip, fits_track, is_open, is_route }
import ./track { SectionId, StationId }

pub fn fastest_route(railway: Railway, in_force: Set<RequestId>, trip: Trip) -> List<Leg>? {
  claim if result is some(legs) { is_route(railway, in_force, trip, legs) }

  if trip.departs > trip.deadline { return none }
  var arrivals = Arrivals(), queue = Queue()
  queue.push((trip.departs, trip.origin), is_earlier)
  loop {
    invariant are_real(railway, in_force, trip, arrivals)

    (time, station) = try queue.pop(is_earlier)
    if time_at(trip, arrivals, station) != time { continue }  // It has since been reached sooner.
    if station == trip.destination { return trace_back(railway, in_force, trip, arrivals) }

    for section in railway.track.stations[station].sections {
      invariant are_real(railway, in_force, trip, arrivals)
      invariant is_reached(trip, arrivals, station, time)

      leg = earliest_leg(railway, in_force, trip, section, station, time) else continue
      if time_at(trip, arrivals, leg.to) is some(best) and best <= leg.leaves { continue }
      arrivals[leg.to] = leg
      queue.push((leg.leaves, leg.to), is_earlier)
    }
  }
}

// The leg that reaches each station soonest, of those found so far.
type Arrivals = Map<StationId, Leg>

// The stations whose sections are still to be tried.
type Queue = Heap<(Moment, StationId)>

fn is_earlier(a: (Moment, StationId), b: (Moment, StationId)) -> Bool { a < b }

fn time_at(trip: Trip, arrivals: Arrivals, station: StationId) -> Moment? {
  if station == trip.origin { trip.departs } else { arrivals.get(station)?.leaves }
}

spec fn is_reached(trip: Trip, arrivals: Arrivals, station: StationId, latest: Moment) -> Bool {
  time_at(trip, arrivals, station) is some(time) and time <= latest
}

spec fn is_usable(railway: Railway, in_force: Set<RequestId>, trip: Trip, leg: Leg) -> Bool {
  fits_track(railway.track, trip.traction, leg)
    and is_open(railway.closures, in_force, leg)
    and leg.leaves <= trip.deadline
}

// Each arrival is by a usable leg, from a station that's reached in time for it.
spec fn are_real(
  railway: Railway,
  in_force: Set<RequestId>,
  trip: Trip,
  arrivals: Arrivals,
) -> Bool {
  every station: StationId {
    if arrivals.get(station) is some(leg) {
      leg.to == station
        and is_usable(railway, in_force, trip, leg)
        and is_reached(trip, arrivals, leg.from, leg.enters)
    }
  }
}

// The first run over a section for a train that's ready at one of its ends.
fn earliest_leg(
  railway: Railway,
  in_force: Set<RequestId>,
  trip: Trip,
  id: SectionId,
  from: StationId,
  ready: Moment,
) -> Leg? {
  claim if result is some(leg) {
    is_usable(railway, in_force, trip, leg) and leg.from == from and ready <= leg.enters
  }

  section = railway.track.sections[id]
  if trip.traction is :electric and not section.is_wired { return none }
  to = try section.far_end(from)
  enters = first_gap(railway.closures.on(id), in_force, ready, section.running_time)
  leaves = enters + section.running_time
  if leaves > trip.deadline { return none }
  Leg { section: id, from, to, enters, leaves }
}

spec fn is_gap(
  closures: [Closure],
  in_force: Set<RequestId>,
  start: Moment,
  length: Duration,
) -> Bool {
  every closure in closures {
    if in_force.has(closure.request) {
      start + length <= closure.window.start or closure.window.end <= start
    }
  }
}

// The start of the first gap of this length between the closures, which may be in any order.
fn first_gap(
  closures: [Closure],
  in_force: Set<RequestId>,
  ready: Moment,
  length: Duration,
) -> Moment {
  claim ready <= result and is_gap(closures, in_force, result, length)

  var start = ready
  loop {
    invariant ready <= start

    closure = closures.first_where(closure => closure.blocks(in_force, start, start + length))
      else return start
    start = closure.window.end
  }
}

fn trace_back(
  railway: Railway,
  in_force: Set<RequestId>,
  trip: Trip,
  arrivals: Arrivals,
) -> List<Leg> {
  proved require are_real(railway, in_force, trip, arrivals)
  proved require is_reached(trip, arrivals, trip.destination, trip.deadline)
  claim is_route(railway, in_force, trip, result)

  var legs = List<Leg>(), station = trip.destination
  spec var latest = trip.deadline
  while station != trip.origin {
    invariant is_reached(trip, arrivals, station, latest)
    invariant is_route(railway, in_force, Trip { ..trip, origin: station, departs: latest }, legs)

    leg = arrivals[station]
    legs.insert(0, leg)
    station = leg.from
    spec latest = leg.enters
  }

  legs
}
