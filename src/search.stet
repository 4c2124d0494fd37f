// Finds the route that arrives first, by an A* search that a corridor steers toward the end of the
// train's trip. With `everywhere` for a corridor, it spreads out evenly in order of time.
//
// A train may wait at any station, so reaching one earlier never hurts, and one time for each
// station is enough. A station is visited again when a closure beside it ends or another train
// clears the track, so no closure after the train's arrival is ever waited out.
import ./closures { RequestId }
import ./corridor { Corridor, everywhere, has_route }
import ./routes { Leg, Railway, Trip, fits_track, is_open, never_leaves }
import ./timetable { end_of_calendar }
import ./track { SectionId, StationId, Track }
import ./traffic { Traffic, blocked_until, is_free_route, shuts_out }

// A corridor only saves work, since no route leaves it.
pub fn fastest_route(
  railway: Railway,
  in_force: Set<RequestId>,
  traffic: Traffic,
  trip: Trip,
  corridor: Corridor = everywhere,
) -> List<Leg>? {
  proved require corridor.covers(railway.track, trip)
  claim if result is some(legs) { is_free_route(railway, in_force, traffic, trip, legs) }
  claim if result is some(legs) { never_leaves(legs, trip.destination) }
  claim (result is none) == shuts_out(railway, in_force, traffic, trip)

  if trip.departs > trip.deadline { return none }
  var search = Search { trip }
  search.queue.push(Visit(corridor, trip.departs, trip.origin), comes_first)
  while search.next_visit() is some(Visit { time, station, .. }) {
    // The first makes any route that's found safe, and the second makes "no route" true.
    invariant search.trip == trip and search.is_sound(railway, in_force, traffic)
    invariant search.misses_nothing(railway, in_force, traffic, corridor)

    if station == trip.destination { return search.trace_back(railway, in_force, traffic) }
    search.explore(railway, in_force, traffic, corridor, station, time)
  }

  prove every legs: List<Leg> { not is_free_route(railway, in_force, traffic, trip, legs) } by {
    no_route_is_left(railway, in_force, traffic, corridor, search, legs)
  }

  none
}

type Search {
  trip: Trip,
  // The leg that reaches each station soonest, of those found so far.
  arrivals: Map<StationId, Leg> = Map(),
  // When to try the sections at a station: on arriving there, and after waiting for one to open.
  queue: Heap<Visit> = Heap(),
}

// `spare` is how long the train could stay at the station, and still be in the corridor.
data Visit { time: Moment, station: StationId, spare: Duration }

// Spare times are only compared with one another, so they need no real deadline. The calendar's end
// is after every train's, so it leaves a corridor's own times as they are. In `everywhere`, which
// has none, it's the same for each station, so the earliest visit has the most to spare.
fn Visit.new(corridor: Corridor, time: Moment, station: StationId) -> Visit {
  Visit { time, station, spare: corridor.last_time_at(station, end_of_calendar) - time }
}

// The visit with the most time to spare comes first, which leads the search straight down a
// corridor, as in A*. No leg or wait adds to that time, so the first arrival is still the soonest.
fn comes_first(a: Visit, b: Visit) -> Bool {
  (b.spare, a.time, a.station) < (a.spare, b.time, b.station)
}

fn Search.time_at(self, station: StationId) -> Moment? {
  if station == @trip.origin { @trip.departs } else { @arrivals.get(station)?.leaves }
}

fn Search.reaches(self, station: StationId, latest: Moment) -> Bool {
  @time_at(station) is some(time) and time <= latest
}

spec fn Search.is_queued(self, station: StationId, latest: Moment) -> Bool {
  any visit in @queue.items() { visit.station == station and visit.time <= latest }
}

spec fn is_usable(
  railway: Railway,
  in_force: Set<RequestId>,
  traffic: Traffic,
  trip: Trip,
  leg: Leg,
) -> Bool {
  fits_track(railway.track, trip.traction, leg)
    and is_open(railway.closures, in_force, leg)
    and traffic.is_free(leg)
    and leg.leaves <= trip.deadline
    and leg.from != trip.avoids
}

// Each arrival is by a usable leg, from a station that's reached in time for it. So is each visit.
spec fn Search.is_sound(
  self,
  railway: Railway,
  in_force: Set<RequestId>,
  traffic: Traffic,
) -> Bool {
  (every visit in @queue.items() { @reaches(visit.station, visit.time) })
    and every station: StationId {
      if @arrivals.get(station) is some(leg) {
        leg.to == station
          and leg.from != @trip.destination
          and is_usable(railway, in_force, traffic, @trip, leg)
          and @reaches(leg.from, leg.enters)
          and @trip.departs <= leg.leaves
      }
    }
}

// The leg would improve on no arrival, or else there's a visit to come that's in time for it.
spec fn Search.accounts_for(self, leg: Leg) -> Bool {
  @reaches(leg.to, leg.leaves) or @is_queued(leg.from, leg.enters)
}

// Neither the destination, nor any leg that the train could be in time for, has been passed over.
spec fn Search.misses_nothing(
  self,
  railway: Railway,
  in_force: Set<RequestId>,
  traffic: Traffic,
  corridor: Corridor,
) -> Bool {
  (if @time_at(@trip.destination) is some(time) { @is_queued(@trip.destination, time) })
    and every leg: Leg {
      if is_usable(railway, in_force, traffic, @trip, leg)
          and @reaches(leg.from, leg.enters)
          and corridor.has(leg.to, leg.leaves) {
        @accounts_for(leg)
      }
    }
}

// No visit has left the queue, no station is reached later, and each that's sooner is queued.
spec fn Search.improves_on(self, before: Search) -> Bool {
  @trip == before.trip
    and (every visit in before.queue.items() { @queue.items().has(visit) })
    and every station: StationId {
      @time_at(station) == before.time_at(station)
        or (@time_at(station) is some(time)
          and not before.reaches(station, time)
          and @is_queued(station, time))
    }
}

// Closures that end together queue the same visit, and its copies would multiply day by day.
fn Search.next_visit(edit self) -> Visit? {
  claim if result is none { @queue.is_empty() }
  claim every visit: Visit {
    (old @queue).items().has(visit) == (result == visit or @queue.items().has(visit))
  }

  next = try @queue.pop(comes_first)
  while @queue.peek() == next { @queue.pop(comes_first) }

  next
}

fn Search.explore(
  edit self,
  railway: Railway,
  in_force: Set<RequestId>,
  traffic: Traffic,
  corridor: Corridor,
  station: StationId,
  time: Moment,
) {
  proved require @is_sound(railway, in_force, traffic) and @reaches(station, time)
  proved require station != @trip.destination
  claim @is_sound(railway, in_force, traffic) and @improves_on(old self)
  claim every leg: Leg {
    if is_usable(railway, in_force, traffic, @trip, leg)
        and leg.from == station
        and time <= leg.enters
        and corridor.has(leg.to, leg.leaves) {
      @accounts_for(leg)
    }
  }

  sections = railway.track.stations[station].sections
  for tried, id in sections {
    invariant @is_sound(railway, in_force, traffic) and @improves_on(old self)
    invariant every leg: Leg {
      if is_usable(railway, in_force, traffic, @trip, leg)
          and leg.from == station
          and time <= leg.enters
          and corridor.has(leg.to, leg.leaves) {
        @accounts_for(leg) or sections[tried..].has(leg.section)
      }
    }

    leg = leg_over(railway.track, @trip, id, station, time) else continue
    if corridor.has(leg.to, leg.leaves) { @offer(railway, in_force, traffic, corridor, leg) }
  }
}

// The run over a section that starts at this time, if the trip allows it when nothing is closed.
fn leg_over(track: Track, trip: Trip, id: SectionId, from: StationId, enters: Moment) -> Leg? {
  section = track.sections[id]
  leaves = enters + section.running_time
  if leaves > trip.deadline or from == trip.avoids or not trip.traction.can_use(section) {
    return none
  }

  Leg { section: id, from, to: try section.far_end(from), enters, leaves }
}

// Takes the leg if it's the soonest so far, or waits if its section is closed or taken.
fn Search.offer(
  edit self,
  railway: Railway,
  in_force: Set<RequestId>,
  traffic: Traffic,
  corridor: Corridor,
  leg: Leg,
) {
  proved require @is_sound(railway, in_force, traffic) and @reaches(leg.from, leg.enters)
  proved require fits_track(railway.track, @trip.traction, leg) and leg.leaves <= @trip.deadline
  proved require leg.from != @trip.avoids and leg.from != @trip.destination
  claim @is_sound(railway, in_force, traffic) and @improves_on(old self)

  // No later run over the section is passed over.
  claim every later: Leg {
    if later == Leg { ..leg, enters: later.enters, leaves: later.leaves }
        and leg.enters <= later.enters
        and leg.leaves <= later.leaves
        and is_open(railway.closures, in_force, later)
        and traffic.is_free(later) {
      @accounts_for(later)
    }
  }

  if @reaches(leg.to, leg.leaves) and not @wins_tie(leg) { return }
  if blocked_until(railway, in_force, traffic, leg) is some(clear) {
    @queue.push(Visit(corridor, clear, leg.from), comes_first)
  } else {
    @arrivals[leg.to] = leg
    @queue.push(Visit(corridor, leg.leaves, leg.to), comes_first)
  }
}

// Of two legs that reach a station together, the one that sets out first is kept, in whatever order
// they're found. So a corridor doesn't change the route.
fn Search.wins_tie(self, leg: Leg) -> Bool {
  @arrivals.get(leg.to) is some(known)
    and leg.leaves == known.leaves
    and (leg.enters, leg.from) < (known.enters, known.from)
}

fn Search.trace_back(
  self,
  railway: Railway,
  in_force: Set<RequestId>,
  traffic: Traffic,
) -> List<Leg> {
  proved require @is_sound(railway, in_force, traffic)
    and @reaches(@trip.destination, @trip.deadline)
  claim is_free_route(railway, in_force, traffic, @trip, result)
    and never_leaves(result, @trip.destination)

  var legs = List<Leg>(), station = @trip.destination
  spec var latest = @trip.deadline
  while station != @trip.origin {
    invariant @reaches(station, latest) and never_leaves(legs, @trip.destination)
    invariant is_free_route(
      railway,
      in_force,
      traffic,
      Trip { ..@trip, origin: station, departs: latest },
      legs,
    )

    leg = @arrivals[station]
    legs.insert(0, leg)
    station = leg.from
    spec latest = leg.enters
  }

  legs
}

// Once nothing is queued, the search has kept up with any route, so it would have met the
// destination.
proof fn no_route_is_left(
  railway: Railway,
  in_force: Set<RequestId>,
  traffic: Traffic,
  corridor: Corridor,
  search: Search,
  legs: [Leg],
) {
  require search.misses_nothing(railway, in_force, traffic, corridor)
  require search.queue.is_empty() and corridor.covers(railway.track, search.trip)
  claim not is_free_route(railway, in_force, traffic, search.trip, legs)

  if is_free_route(railway, in_force, traffic, search.trip, legs) {
    has_route(corridor, railway, in_force, search.trip, legs, 0)
    prove every i in 0..legs.size { search.reaches(legs[i].to, legs[i].leaves) }
  }
}
