// Decides what becomes of each train if every request goes ahead.
import ./blocking { blocking_sets, is_blocking_set, is_needed, runs_without }
import ./closures { Closure, RequestId }
import ./corridor { Corridor, everywhere }
import ./crowding
import ./diversions { Diversion }
import ./routes {
  Leg, Railway, Trip, is_in_the_way, is_open, is_route, never_leaves, obstacles, strands,
}
import ./search { fastest_route }
import ./stops { lists_missed_stops }
import ./timetable { Train }
import ./traffic { Traffic, TrainId, no_traffic }

pub type Verdict =
  | as_planned
  | diverted(Diversion, causes: Set<RequestId>)  // with the requests that are in the plan's way
  | crowded_out(taken_by: Set<TrainId>, causes: Set<RequestId>)
  | stranded(Blockage)

pub data Blockage {
  sets: List<Set<RequestId>>,
  remedies: Set<RequestId>,  // the train runs if any one of these is withdrawn, and nothing else is
}

// Returns a verdict for each train, in the same order. Trains compete for track only if there's a
// headway.
pub fn advise(railway: Railway, trains: [Train], headway: Duration? = none) -> List<Verdict> {
  proved require every train in trains { train.fits(railway.track) }

  claim result.size == trains.size
  claim every i, verdict in result {
    is_right(railway, railway.closures.all_requests(), trains[i], verdict)
  }

  // A lost plan is put down to all the requests in the plan's way, and to no other.
  claim every i, verdict in result {
    if verdict is :diverted(_, causes) | :crowded_out(_, causes) {
      every request: RequestId {
        causes.has(request) == is_in_the_way(railway.closures, request, trains[i].plan)
      }
    }
  }

  claim every i, verdict in result {
    every leg in legs_to_run(trains[i], verdict) { not is_dangerous(railway, trains[i], leg) }
  }

  in_force = railway.closures.all_requests()
  causes = trains.map(train => obstacles(railway.closures, in_force, train.plan))
  order = timetable.by_departure(trains)

  // A plan that's kept holds its track ahead of every diversion, even one that departs earlier.
  var traffic = Traffic(headway else 0s)
  for id in order {
    if headway is not none and causes[id].is_empty() { traffic.hold(id, trains[id].plan) }
  }

  var verdicts = List.filled(trains.size, Verdict.as_planned)
  for id in order {
    if causes[id].is_empty() { continue }
    verdicts[id] = judge(railway, in_force, traffic, trains[id], causes[id])
    if headway is not none and verdicts[id] is :diverted(diversion, _) {
      traffic.hold(id, diversion.legs)
    }
  }

  verdicts
}

spec fn legs_to_run(train: Train, verdict: Verdict) -> [Leg] {
  match verdict {
    :as_planned => train.plan
    :diverted(diversion, _) => diversion.legs
    :crowded_out(_, _) | :stranded(_) => []
  }
}

// At some moment the train shares the section with a crew, or it's electric and has no wire.
spec fn is_dangerous(railway: Railway, train: Train, leg: Leg) -> Bool {
  meets_crew = any closure: Closure, moment: Moment {
    railway.closures.is_booked(leg.section, closure)
      and leg.enters <= moment < leg.leaves
      and closure.window.start <= moment < closure.window.end
  }

  has_wire = railway.track.sections.get(Int(leg.section)) is some(section) and section.is_wired
  meets_crew or (train.trip.traction is :electric and not has_wire)
}

spec fn is_right(
  railway: Railway,
  in_force: Set<RequestId>,
  train: Train,
  verdict: Verdict,
) -> Bool {
  is_plan_open = every leg in train.plan { is_open(railway.closures, in_force, leg) }
  match verdict {
    :as_planned => is_route(railway, in_force, train.trip, train.plan)
    :diverted(diversion, _) => not is_plan_open
      and is_route(railway, in_force, train.trip, diversion.legs)
      and never_leaves(diversion.legs, train.trip.destination)
      and lists_missed_stops(train, diversion.legs, diversion.missed_stops)
    :crowded_out(_, _) => not is_plan_open and not strands(railway, in_force, train.trip)
    :stranded(blockage) =>
      strands(railway, in_force, train.trip) and explains(railway, in_force, train.trip, blockage)
  }
}

spec fn explains(
  railway: Railway,
  in_force: Set<RequestId>,
  trip: Trip,
  blockage: Blockage,
) -> Bool {
  blockage.sets.size > 0
    and (every set in blockage.sets {
      is_blocking_set(railway, set, trip) and in_force.has_all(set)
    })
    and blocking.share_no_request(blockage.sets)
    and blocking.leave_nothing_out(railway, in_force, trip, blockage.sets)
    and every request: RequestId {
      blockage.remedies.has(request) == is_needed(railway, in_force, trip, request)
    }
}

// Decides for a train whose plan is closed by these causes.
fn judge(
  railway: Railway,
  in_force: Set<RequestId>,
  traffic: Traffic,
  train: Train,
  causes: Set<RequestId>,
) -> Verdict {
  proved require any leg in train.plan { not is_open(railway.closures, in_force, leg) }
  claim is_right(railway, in_force, train, result)
  claim if result is :diverted(_, given) | :crowded_out(_, given) { given == causes }

  // Traffic makes searches both slower and more numerous, so only then does a corridor pay.
  trip = train.trip
  is_alone = traffic.runs.is_empty()
  corridor = if is_alone { everywhere } else { Corridor.of(railway.track, trip) }
  if diversions.find(railway, in_force, traffic, train, corridor) is some(diversion) {
    return :diverted(diversion, causes)
  }

  if is_alone or fastest_route(railway, in_force, no_traffic, trip, corridor) is none {
    return :stranded(explain(railway, in_force, trip))
  }

  :crowded_out(crowding.culprits(railway, in_force, traffic, trip, corridor), causes)
}

fn explain(railway: Railway, in_force: Set<RequestId>, trip: Trip) -> Blockage {
  proved require strands(railway, in_force, trip)
  claim explains(railway, in_force, trip, result)

  // A remedy has to be in every blocking set, so it's enough to try those in the first.
  sets = blocking_sets(railway, in_force, trip)
  candidates = sets[0]
  var remedies = Set<RequestId>()
  for request in candidates {
    invariant every other: RequestId {
      remedies.has(other) == (is_needed(railway, in_force, trip, other) and not _rest.has(other))
    }

    if runs_without(railway, in_force, trip, request) { remedies.add(request) }
  }

  Blockage { sets, remedies }
}
