// Finds the route that arrives first, by Dijkstra's algorithm. A train may wait at any station, so
// reaching one earlier never hurts, and one time for each station is enough.
import ./closures { Closure, RequestId }
import ./routes { Leg, Railway, Trip, fits_track, is_open, is_route, never_leaves, strands }
import ./track { SectionId, StationId }

pub fn fastest_route(railway: Railway, in_force: Set<RequestId>, trip: Trip) -> List<Leg>? {
  claim if result is some(legs) { is_route(railway, in_force, trip, legs) }
  claim if result is some(legs) { never_leaves(legs, trip.destination) }
  claim (result is none) == strands(railway, in_force, trip)

  if trip.departs > trip.deadline { return none }
  var search = Search { trip }
  search.queue.push((trip.departs, trip.origin), is_earlier)
  while search.next_station() is some((time, station)) {
    // The first makes any route that's found safe, and the second makes "no route" true.
    invariant search.trip == trip and search.is_sound(railway, in_force)
    invariant search.misses_nothing(railway, in_force)

    if station == trip.destination { return search.trace_back(railway, in_force) }
    search.explore(railway, in_force, station, time)
  }

  prove every legs: List<Leg> { not is_route(railway, in_force, trip, legs) } by {
    no_route_is_left(railway, in_force, search, legs)
  }

  none
}

type Search {
  trip: Trip,
  // The leg that reaches each station soonest, of those found so far.
  arrivals: Map<StationId, Leg> = Map(),
  // The stations that are still to be explored. An entry is stale once a sooner arrival is found.
  queue: Heap<(Moment, StationId)> = Heap(),
}

fn is_earlier(a: (Moment, StationId), b: (Moment, StationId)) -> Bool { a < b }

fn Search.time_at(self, station: StationId) -> Moment? {
  if station == @trip.origin { @trip.departs } else { @arrivals.get(station)?.leaves }
}

spec fn Search.reaches(self, station: StationId, latest: Moment) -> Bool {
  @time_at(station) is some(time) and time <= latest
}

spec fn Search.is_queued(self, station: StationId) -> Bool {
  @time_at(station) is some(time) and @queue.items().has((time, station))
}

spec fn is_usable(railway: Railway, in_force: Set<RequestId>, trip: Trip, leg: Leg) -> Bool {
  fits_track(railway.track, trip.traction, leg)
    and is_open(railway.closures, in_force, leg)
    and leg.leaves <= trip.deadline
    and leg.from != trip.avoids
}

// Each arrival is by a usable leg, from a station that's reached in time for it.
spec fn Search.is_sound(self, railway: Railway, in_force: Set<RequestId>) -> Bool {
  every station: StationId {
    if @arrivals.get(station) is some(leg) {
      leg.to == station
        and leg.from != @trip.destination
        and is_usable(railway, in_force, @trip, leg)
        and @reaches(leg.from, leg.enters)
        and @trip.departs <= leg.leaves
    }
  }
}

// Only a queued station can be the destination, or have a leg that improves on an arrival.
spec fn Search.misses_nothing(self, railway: Railway, in_force: Set<RequestId>) -> Bool {
  (@time_at(@trip.destination) is none or @is_queued(@trip.destination)) and every leg: Leg {
    if is_usable(railway, in_force, @trip, leg) and @reaches(leg.from, leg.enters) {
      @is_queued(leg.from) or @reaches(leg.to, leg.leaves)
    }
  }
}

// No station is reached later than before or has left the queue, and each that's sooner is queued.
spec fn Search.improves_on(self, before: Search) -> Bool {
  @trip == before.trip and every station: StationId {
    (if before.time_at(station) is some(time) { @reaches(station, time) })
      and (@is_queued(station)
        or (@time_at(station) == before.time_at(station) and not before.is_queued(station)))
  }
}

fn Search.next_station(edit self) -> (Moment, StationId)? {
  claim if result is some((time, station)) { @time_at(station) == time } else { @queue.is_empty() }
  claim every station: StationId {
    if (old self).is_queued(station) {
      result is some((_, next)) and (next == station or @is_queued(station))
    }
  }

  loop {
    invariant every station: StationId {
      if (old self).is_queued(station) { @is_queued(station) }
    }

    (time, station) = try @queue.pop(is_earlier)
    if @time_at(station) == time { return (time, station) }
  }
}

fn Search.explore(
  edit self,
  railway: Railway,
  in_force: Set<RequestId>,
  station: StationId,
  time: Moment,
) {
  proved require @is_sound(railway, in_force) and @reaches(station, time)
  proved require station != @trip.destination
  claim @is_sound(railway, in_force) and @improves_on(old self)
  claim every leg: Leg {
    if is_usable(railway, in_force, @trip, leg) and leg.from == station and time <= leg.enters {
      @reaches(leg.to, leg.leaves)
    }
  }

  sections = railway.track.stations[station].sections
  for tried, section in sections {
    invariant @is_sound(railway, in_force) and @improves_on(old self)
    invariant every leg: Leg {
      if is_usable(railway, in_force, @trip, leg) and leg.from == station and time <= leg.enters {
        @reaches(leg.to, leg.leaves) or sections[tried..].has(leg.section)
      }
    }

    if earliest_leg(railway, in_force, @trip, section, station, time) is some(leg) { @offer(leg) }
  }
}

fn Search.offer(edit self, leg: Leg) {
  proved require @trip.departs <= leg.leaves
  claim @improves_on(old self) and @reaches(leg.to, leg.leaves)
  claim every station: StationId {
    @arrivals.get(station) == (old @arrivals).get(station)
      or (station == leg.to and @arrivals.get(station) == leg)
  }

  if @time_at(leg.to) is some(best) and best <= leg.leaves { return }
  @arrivals[leg.to] = leg
  @queue.push((leg.leaves, leg.to), is_earlier)
}

fn Search.trace_back(self, railway: Railway, in_force: Set<RequestId>) -> List<Leg> {
  proved require @is_sound(railway, in_force) and @reaches(@trip.destination, @trip.deadline)
  claim is_route(railway, in_force, @trip, result) and never_leaves(result, @trip.destination)

  var legs = List<Leg>(), station = @trip.destination
  spec var latest = @trip.deadline
  while station != @trip.origin {
    invariant @reaches(station, latest) and never_leaves(legs, @trip.destination)
    invariant is_route(railway, in_force, Trip { ..@trip, origin: station, departs: latest }, legs)

    leg = @arrivals[station]
    legs.insert(0, leg)
    station = leg.from
    spec latest = leg.enters
  }

  legs
}

// The first run over a section for a train that's ready at one of its ends.
fn earliest_leg(
  railway: Railway,
  in_force: Set<RequestId>,
  trip: Trip,
  id: SectionId,
  from: StationId,
  ready: Moment,
) -> Leg? {
  claim if result is some(leg) {
    is_usable(railway, in_force, trip, leg) and leg.from == from and ready <= leg.enters
  }

  claim every other: Leg {
    if is_usable(railway, in_force, trip, other)
        and other.section == id
        and other.from == from
        and ready <= other.enters {
      result is some(leg) and leg.to == other.to and leg.leaves <= other.leaves
    }
  }

  section = railway.track.sections[id]
  if from == trip.avoids or not trip.traction.can_use(section) { return none }
  to = try section.far_end(from)
  closures = railway.closures.on(id)
  enters = try first_gap(closures, in_force, ready, section.running_time, trip.deadline)
  Leg { section: id, from, to, enters, leaves: enters + section.running_time }
}

spec fn is_gap(
  closures: [Closure],
  in_force: Set<RequestId>,
  start: Moment,
  length: Duration,
) -> Bool {
  every closure in closures {
    if in_force.has(closure.request) {
      start + length <= closure.window.start or closure.window.end <= start
    }
  }
}

// The start of the first gap of this length between the closures, which may be in any order.
// Stopping at the deadline matters, since a closure around the clock has no gap for months.
fn first_gap(
  closures: [Closure],
  in_force: Set<RequestId>,
  ready: Moment,
  length: Duration,
  deadline: Moment,
) -> Moment? {
  claim if result is some(start) {
    ready <= start and start + length <= deadline and is_gap(closures, in_force, start, length)
  }

  claim every other: Moment {
    if ready <= other and other + length <= deadline and is_gap(closures, in_force, other, length) {
      result is some(start) and start <= other
    }
  }

  var start = ready
  while start + length <= deadline {
    // Waiting for a closure to end skips no gap, since any start before then would run into it too.
    invariant every other: Moment {
      if ready <= other < start { not is_gap(closures, in_force, other, length) }
    }

    closure = closures.first_where(closure => closure.blocks(in_force, start, start + length))
      else return start
    start = closure.window.end
  }

  none
}

// Once nothing is queued, the search has kept up with any route, so it would have met the
// destination.
proof fn no_route_is_left(railway: Railway, in_force: Set<RequestId>, search: Search, legs: [Leg]) {
  require search.misses_nothing(railway, in_force)
  require every station: StationId { not search.is_queued(station) }
  claim not is_route(railway, in_force, search.trip, legs)

  if is_route(railway, in_force, search.trip, legs) {
    prove every i in 0..legs.size { search.reaches(legs[i].to, legs[i].leaves) }
  }
}
