// Chooses a diversion that stays close to the plan. The fastest route alone would run through every
// stop, and could swap tracks on a double line for no reason.
import ./closures { RequestId }
import ./corridor { Corridor, everywhere }
import ./routes { Leg, Railway, Trip, arrival, fits_track, is_open, never_leaves }
import ./search { fastest_route }
import ./stops { lists_missed_stops }
import ./timetable { Stop, Train }
import ./track { StationId }
import ./traffic { Traffic, is_free_route, shuts_out }
import ./waiting { leaves_plan_only_for_gain, wait_on_plan }

pub data Diversion { legs: List<Leg>, missed_stops: List<StationId> }

// The legs run through the train's last station only if its own plan does.
pub spec fn never_overruns(train: Train, legs: [Leg]) -> Bool {
  if never_leaves(train.plan, train.trip.destination) { never_leaves(legs, train.trip.destination) }
}

// The train waits on its plan if that arrives no later than a detour would.
pub fn find(
  railway: Railway,
  in_force: Set<RequestId>,
  traffic: Traffic,
  train: Train,
  corridor: Corridor = everywhere,
) -> Diversion? {
  proved require train.fits(railway.track) and corridor.covers(railway.track, train.trip)
  claim if result is some(diversion) {
    is_free_route(railway, in_force, traffic, train.trip, diversion.legs)
  }

  claim if result is some(diversion) { never_overruns(train, diversion.legs) }
  claim if result is some(diversion) {
    lists_missed_stops(train, diversion.legs, diversion.missed_stops)
  }

  claim if result is some(diversion) {
    leaves_plan_only_for_gain(railway, in_force, traffic, train, diversion.legs)
  }

  claim (result is none) == shuts_out(railway, in_force, traffic, train.trip)

  detour = try route_by_stops(railway, in_force, traffic, train, corridor)
  legs = wait_on_plan(railway, in_force, traffic, train, latest: arrival(detour))
    else swap_parallel_tracks(railway, in_force, traffic, train, detour)
  Diversion { legs, missed_stops: stops.missed(train, legs) }
}

// Keeps each stop in turn if the train can still arrive in time, by the fastest way between them.
fn route_by_stops(
  railway: Railway,
  in_force: Set<RequestId>,
  traffic: Traffic,
  train: Train,
  corridor: Corridor,
) -> List<Leg>? {
  proved require corridor.covers(railway.track, train.trip)
  claim if result is some(legs) {
    is_free_route(railway, in_force, traffic, train.trip, legs) and never_overruns(train, legs)
  }

  claim (result is none) == shuts_out(railway, in_force, traffic, train.trip)

  spec destination = train.trip.destination
  avoids = station_to_avoid(train)

  // The train gets to its latest stop by `done`, and can finish the rest of its trip by `onward`.
  var done = List<Leg>(), rest = train.trip
  var onward = try fastest_route(railway, in_force, traffic, rest, corridor)
  for planned in 1..train.plan.size {
    invariant leads_to(railway, in_force, traffic, train.trip, done, rest)
    invariant is_free_route(railway, in_force, traffic, rest, onward)
    invariant (avoids is none or never_leaves(done, destination))
      and never_leaves(onward, destination)

    stop = train.stop_before(planned) else continue
    call = call_at(railway, in_force, traffic, rest, corridor, stop, avoids) else continue
    done.extend(call.approach)
    rest = call.rest
    onward = call.onward
  }

  done + onward
}

// A train doesn't go on from its last station to reach a stop, unless its plan does.
fn station_to_avoid(train: Train) -> StationId? {
  destination = train.trip.destination
  if train.plan.any(leg => leg.from == destination) { none } else { destination }
}

// How a train gets to a stop, what's then left of its trip, and a route for that.
data Call { approach: List<Leg>, rest: Trip, onward: List<Leg> }

// Returns none if the train can't make the stop and still finish its trip.
fn call_at(
  railway: Railway,
  in_force: Set<RequestId>,
  traffic: Traffic,
  trip: Trip,
  corridor: Corridor,
  stop: Stop,
  avoids: StationId?,
) -> Call? {
  proved require trip.avoids is none and corridor.covers(railway.track, trip)
  claim if result is some(call) {
    (if avoids is some(station) { never_leaves(call.approach, station) })
      and never_leaves(call.onward, trip.destination)
  }

  claim if result is some(call) {
    leads_to(railway, in_force, traffic, trip, call.approach, call.rest)
      and is_free_route(railway, in_force, traffic, call.rest, call.onward)
  }

  // There's no point in reaching the stop too late to make it and still finish.
  deadline = corridor.last_time_at(stop.station, trip.deadline) - stop.length
  to_stop = Trip { ..trip, destination: stop.station, deadline, avoids }
  approach = try fastest_route(railway, in_force, traffic, to_stop, corridor)
  arrives = approach.map(leg => leg.leaves).max() else trip.departs
  rest = Trip { ..trip, origin: stop.station, departs: max(arrives + stop.length, stop.departs) }
  Call { approach, rest, onward: try fastest_route(railway, in_force, traffic, rest, corridor) }
}

// A search takes either track of a double line. This puts each leg back on the planned one where it
// can, and changes no station or time.
fn swap_parallel_tracks(
  railway: Railway,
  in_force: Set<RequestId>,
  traffic: Traffic,
  train: Train,
  legs: [Leg],
) -> List<Leg> {
  proved require is_free_route(railway, in_force, traffic, train.trip, legs)
  claim is_free_route(railway, in_force, traffic, train.trip, result)

  legs.map(leg => on_planned_section(railway, in_force, traffic, train, leg))
}

// Moves a leg to a section of the plan, if one would serve at the very same times.
fn on_planned_section(
  railway: Railway,
  in_force: Set<RequestId>,
  traffic: Traffic,
  train: Train,
  leg: Leg,
) -> Leg {
  claim result == Leg { ..leg, section: result.section }
  claim result == leg
    or (fits_track(railway.track, train.trip.traction, result)
      and is_open(railway.closures, in_force, result)
      and traffic.is_free(result))

  for planned in train.plan {
    section = railway.track.sections[planned.section]
    moved = Leg { ..leg, section: planned.section }
    serves = section.far_end(leg.from) == leg.to
      and leg.enters + section.running_time == leg.leaves
      and train.trip.traction.can_use(section)
      and moved.runs_into(railway.closures, in_force).is_empty()
      and traffic.in_the_way(moved).is_empty()
    if serves { return moved }
  }

  leg
}

// The part of a trip that comes before the rest.
spec fn up_to(trip: Trip, rest: Trip) -> Trip {
  Trip { ..trip, destination: rest.origin, deadline: rest.departs }
}

// After these legs, `rest` is what remains of the trip.
spec fn leads_to(
  railway: Railway,
  in_force: Set<RequestId>,
  traffic: Traffic,
  trip: Trip,
  legs: [Leg],
  rest: Trip,
) -> Bool {
  rest == Trip { ..trip, origin: rest.origin, departs: rest.departs }
    and trip.departs <= rest.departs <= trip.deadline
    and is_free_route(railway, in_force, traffic, up_to(trip, rest), legs)
}
