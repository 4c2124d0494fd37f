// Finds the trains that are to blame for crowding another one out.
import ./closures { RequestId }
import ./corridor { Corridor }
import ./routes { Leg, Railway, Trip, is_route }
import ./search { fastest_route }
import ./timetable { TrainId }
import ./traffic { Traffic, shuts_out }

// Every route that the closures leave clashes with one of these trains. But for each of them,
// there's one that clashes with none of the rest.
pub spec fn take_track(
  railway: Railway,
  in_force: Set<RequestId>,
  traffic: Traffic,
  trip: Trip,
  trains: Set<TrainId>,
) -> Bool {
  (every legs: List<Leg> {
    if is_route(railway, in_force, trip, legs) {
      any train in trains { traffic.blocks(train, legs) }
    }
  })
    and every train in trains {
      traffic.runs.has(train) and any legs: List<Leg> {
        is_route(railway, in_force, trip, legs)
          and every other in trains { other == train or not traffic.blocks(other, legs) }
      }
    }
}

// Trains that are given track later make no difference to who's to blame.
pub proof fn blame_stands(
  railway: Railway,
  in_force: Set<RequestId>,
  earlier: Traffic,
  later: Traffic,
  trip: Trip,
  trains: Set<TrainId>,
) {
  about take_track(railway, in_force, earlier, trip, trains), earlier.is_part_of(later)
  claim if earlier.is_part_of(later) and take_track(railway, in_force, earlier, trip, trains) {
    take_track(railway, in_force, later, trip, trains)
  }
}

// The closures leave a route that clashes with no train but this one.
spec fn is_needed(
  railway: Railway,
  in_force: Set<RequestId>,
  traffic: Traffic,
  trip: Trip,
  train: TrainId,
) -> Bool {
  any legs: List<Leg> {
    is_route(railway, in_force, trip, legs)
      and every other: TrainId { other == train or not traffic.blocks(other, legs) }
  }
}

// Returns trains whose runs leave no free route, and wouldn't with any one of them left out.
pub fn culprits(
  railway: Railway,
  in_force: Set<RequestId>,
  traffic: Traffic,
  trip: Trip,
  corridor: Corridor,
) -> Set<TrainId> {
  proved require corridor.covers(railway.track, trip)
  proved require shuts_out(railway, in_force, traffic, trip)
  claim take_track(railway, in_force, traffic, trip, result)

  // Only the trains in the way of the best route so far are added, so one elsewhere costs no
  // search.
  var suspects = Traffic(traffic.headway)
  while fastest_route(railway, in_force, suspects, trip, corridor) is some(legs) {
    invariant suspects.is_part_of(traffic)

    for hold in legs.flat_map(leg => traffic.in_the_way(leg)) {
      invariant suspects.is_part_of(traffic)

      if not suspects.runs.has(hold.train) { suspects.hold(hold.train, traffic.runs[hold.train]) }
    }
  }

  candidates = suspects.runs.keys()
  for tried, train in candidates {
    invariant suspects.is_part_of(traffic) and shuts_out(railway, in_force, suspects, trip)
    invariant every kept, _ in suspects.runs {
      candidates[tried..].has(kept) or is_needed(railway, in_force, suspects, trip, kept)
    }

    suspects.release(train)
    if fastest_route(railway, in_force, suspects, trip, corridor) is not none {
      suspects.hold(train, traffic.runs[train])
    }
  }

  trains = Set.of(suspects.runs.keys())
  prove every train: TrainId { trains.has(train) == suspects.runs.has(train) }
  prove every train in trains { is_needed(railway, in_force, suspects, trip, train) }
  prove take_track(railway, in_force, suspects, trip, trains)
  proof blame_stands(railway, in_force, suspects, traffic, trip, trains)
  trains
}
