// What a route is, and the rules that every route has to keep.
import ./closures { Closure, Closures, RequestId }
import ./track { Section, SectionId, StationId, Track }
import ./windows { Window }

pub data Railway { track: Track, closures: Closures }

pub type Traction = electric | diesel

pub fn Traction.can_use(self, section: Section) -> Bool { self is :diesel or section.is_wired }

// What any route for a train has to achieve.
pub data Trip {
  traction: Traction,
  origin: StationId,
  destination: StationId,
  departs: Moment,
  deadline: Moment,
  avoids: StationId? = none,  // a station that the train may not run through
}

// One run over one section. A route is a list of these, and the train waits at a station between
// two.
pub data Leg { section: SectionId, from: StationId, to: StationId, enters: Moment, leaves: Moment }

pub fn arrival(legs: [Leg]) -> Moment {
  legs.last()?.leaves else panic("no trip ends where it starts")
}

// The closures of the leg's section, by the requests in force, while the train is on it.
pub fn Leg.runs_into(self, closures: Closures, in_force: Set<RequestId>) -> List<Closure> {
  claim result.is_empty() == is_open(closures, in_force, self)

  closures.during(in_force, @section, Window { start: @enters, end: @leaves })
}

// No request in force closes the leg's section while the train is on it.
pub spec fn is_open(closures: Closures, in_force: Set<RequestId>, leg: Leg) -> Bool {
  every closure: Closure {
    if closures.is_booked(leg.section, closure) and in_force.has(closure.request) {
      leg.leaves <= closure.window.start or closure.window.end <= leg.enters
    }
  }
}

// The request closes a section while one of these legs is on it.
pub spec fn is_in_the_way(closures: Closures, request: RequestId, legs: [Leg]) -> Bool {
  any leg in legs {
    any closure: Closure {
      closures.is_booked(leg.section, closure)
        and closure.request == request
        and closure.window.start < leg.leaves
        and leg.enters < closure.window.end
    }
  }
}

// The leg runs from one end of a section to the other, in its running time, and has wires if it
// needs them.
pub spec fn fits_track(track: Track, traction: Traction, leg: Leg) -> Bool {
  track.sections.get(Int(leg.section)) is some(section)
    and ((leg.from == section.from and leg.to == section.to)
      or (leg.from == section.to and leg.to == section.from))
    and leg.leaves == leg.enters + section.running_time
    and (traction is :diesel or section.is_wired)
}

pub spec fn never_leaves(legs: [Leg], station: StationId) -> Bool {
  every leg in legs { leg.from != station }
}

// The legs lead from the origin to the destination, one after another, in the time allowed.
pub spec fn makes_trip(trip: Trip, legs: [Leg]) -> Bool {
  if legs.size == 0 {
    return trip.origin == trip.destination and trip.departs <= trip.deadline
  }

  legs[0].from == trip.origin
    and legs[legs.size - 1].to == trip.destination
    and (every leg in legs { trip.departs <= leg.enters and leg.leaves <= trip.deadline })
    and (if trip.avoids is some(station) { never_leaves(legs, station) })
    and every i in 1..legs.size {
      legs[i - 1].to == legs[i].from and legs[i - 1].leaves <= legs[i].enters
    }
}

pub spec fn is_route(railway: Railway, in_force: Set<RequestId>, trip: Trip, legs: [Leg]) -> Bool {
  makes_trip(trip, legs) and every leg in legs {
    fits_track(railway.track, trip.traction, leg) and is_open(railway.closures, in_force, leg)
  }
}

// With just these requests in force, the train has no route at all.
pub spec fn strands(railway: Railway, in_force: Set<RequestId>, trip: Trip) -> Bool {
  every legs: List<Leg> { not is_route(railway, in_force, trip, legs) }
}

// The requests in force that close a section while one of these legs is on it.
pub fn obstacles(closures: Closures, in_force: Set<RequestId>, legs: [Leg]) -> Set<RequestId> {
  claim result.is_empty() == every leg in legs { is_open(closures, in_force, leg) }
  claim every request: RequestId {
    result.has(request) == (in_force.has(request) and is_in_the_way(closures, request, legs))
  }

  var found = Set<RequestId>()
  for done, leg in legs {
    invariant every request: RequestId {
      found.has(request)
        == (in_force.has(request) and is_in_the_way(closures, request, legs[..done]))
    }

    found.extend(leg.runs_into(closures, in_force).map(closure => closure.request))
  }

  found
}

pub proof fn more_closures_never_help(
  railway: Railway,
  fewer: Set<RequestId>,
  more: Set<RequestId>,
  trip: Trip,
) {
  about strands(railway, fewer, trip), strands(railway, more, trip)
  claim if more.has_all(fewer) and strands(railway, fewer, trip) { strands(railway, more, trip) }
}
