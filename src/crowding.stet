// Finds the trains that are to blame for crowding another one out.
import ./closures { RequestId }
import ./corridor { Corridor }
import ./routes { Leg, Railway, Trip, is_route }
import ./search { fastest_route }
import ./traffic { Traffic, TrainId, shuts_out }

// Every route that the closures leave clashes with one of these trains.
pub spec fn take_track(
  railway: Railway,
  in_force: Set<RequestId>,
  traffic: Traffic,
  trip: Trip,
  trains: Set<TrainId>,
) -> Bool {
  every legs: List<Leg> {
    if is_route(railway, in_force, trip, legs) {
      any train in trains { traffic.blocks(train, legs) }
    }
  }
}

// The closures leave a route that clashes with none of these trains, apart from this one.
pub spec fn is_needed(
  railway: Railway,
  in_force: Set<RequestId>,
  traffic: Traffic,
  trip: Trip,
  trains: Set<TrainId>,
  train: TrainId,
) -> Bool {
  any legs: List<Leg> {
    is_route(railway, in_force, trip, legs)
      and every other in trains { other == train or not traffic.blocks(other, legs) }
  }
}

// Returns trains whose runs leave no free route, and wouldn't with any one of them left out.
pub fn culprits(
  railway: Railway,
  in_force: Set<RequestId>,
  traffic: Traffic,
  trip: Trip,
  corridor: Corridor,
) -> Set<TrainId> {
  proved require corridor.covers(railway.track, trip)
  proved require shuts_out(railway, in_force, traffic, trip)
  claim take_track(railway, in_force, traffic, trip, result)
  claim every train in result {
    traffic.runs.has(train) and is_needed(railway, in_force, traffic, trip, result, train)
  }

  // Only the trains in the way of the best route so far are added, so one elsewhere costs no
  // search.
  var suspects = Traffic(traffic.headway)
  while fastest_route(railway, in_force, suspects, trip, corridor) is some(legs) {
    for hold in legs.flat_map(leg => traffic.in_the_way(leg)) {
      if not suspects.runs.has(hold.train) { suspects.hold(hold.train, traffic.runs[hold.train]) }
    }
  }

  for train in suspects.runs.keys() {
    suspects.release(train)
    if fastest_route(railway, in_force, suspects, trip, corridor) is not none {
      suspects.hold(train, traffic.runs[train])
    }
  }

  Set.of(suspects.runs.keys())
}
