// Finds the requests that are to blame for stranding a train.
import ./closures { RequestId }
import ./routes { Leg, Railway, Trip, is_route, obstacles, strands }
import ./search { fastest_route }
import ./traffic { no_traffic }

pub data Blockage {
  sets: List<Set<RequestId>>,
  remedies: Set<RequestId>,  // the train runs if any one of these is withdrawn, and nothing else is
}

// Says why a train is stranded, and what would free it.
pub fn explain(railway: Railway, in_force: Set<RequestId>, trip: Trip) -> Blockage {
  proved require strands(railway, in_force, trip)
  claim explains(railway, in_force, trip, result)

  // A remedy has to be in every blocking set, so it's enough to try those in the first.
  sets = blocking_sets(railway, in_force, trip)
  candidates = sets[0]
  var remedies = Set<RequestId>()
  for request in candidates {
    invariant every other: RequestId {
      remedies.has(other) == (is_needed(railway, in_force, trip, other) and not _rest.has(other))
    }

    if runs_without(railway, in_force, trip, request) { remedies.add(request) }
  }

  Blockage { sets, remedies }
}

// Returns blocking sets that share no request. Sets that overlap these are left out, since there
// can be exponentially many.
fn blocking_sets(railway: Railway, in_force: Set<RequestId>, trip: Trip) -> List<Set<RequestId>> {
  claim every set in result {
    is_blocking_set(railway, set, trip) and in_force.has_all(set)
  }

  claim share_no_request(result) and leave_nothing_out(railway, in_force, trip, result)

  var sets = List<Set<RequestId>>(), unnamed = copy in_force
  while find_suspects(railway, unnamed, trip) is some(suspects) {
    invariant in_force.has_all(unnamed)
    invariant every set in sets {
      is_blocking_set(railway, set, trip) and in_force.has_all(set)
    }

    invariant every request in in_force {
      unnamed.has(request) or any set in sets { set.has(request) }
    }

    invariant share_no_request(sets)
    invariant every set in sets {
      every request in set { not unnamed.has(request) }
    }

    set = drop_needless(railway, suspects, trip)
    if set.is_empty() { panic("a train can follow its plan when nothing is closed") }
    unnamed = unnamed.difference(set)
    sets.push(set)
  }

  sets
}

// Returns a few candidates that strand the train, or none if even all of them don't. It only adds
// those that are in the way of the best route so far, so a request elsewhere costs no search.
fn find_suspects(railway: Railway, candidates: Set<RequestId>, trip: Trip) -> Set<RequestId>? {
  claim if result is some(suspects) {
    candidates.has_all(suspects) and strands(railway, suspects, trip)
  } else {
    not strands(railway, candidates, trip)
  }

  var suspects = Set<RequestId>()
  while fastest_route(railway, suspects, no_traffic, trip) is some(legs) {
    in_the_way = obstacles(railway.closures, candidates, legs)
    if in_the_way.is_empty() { return none }

    suspects.add_all(in_the_way)
  }

  suspects
}

fn drop_needless(railway: Railway, suspects: Set<RequestId>, trip: Trip) -> Set<RequestId> {
  proved require strands(railway, suspects, trip)
  claim is_blocking_set(railway, result, trip) and suspects.has_all(result)

  var set = suspects
  for request in suspects {
    invariant strands(railway, set, trip) and suspects.has_all(set)
    invariant every kept in set { _rest.has(kept) or is_needed(railway, set, trip, kept) }

    if not runs_without(railway, set, trip, request) { set = without(set, request) }
  }

  set
}

// Whether the train has a route once this request is withdrawn, and the others stay in force.
fn runs_without(
  railway: Railway,
  in_force: Set<RequestId>,
  trip: Trip,
  request: RequestId,
) -> Bool {
  claim result == is_needed(railway, in_force, trip, request)

  fastest_route(railway, without(in_force, request), no_traffic, trip) is not none
}

fn without(take set: Set<RequestId>, request: RequestId) -> Set<RequestId> {
  _ = set.swap_remove(request)
  set
}

// The sets account for the stranding, and the remedies are exactly the withdrawals that end it.
pub spec fn explains(
  railway: Railway,
  in_force: Set<RequestId>,
  trip: Trip,
  blockage: Blockage,
) -> Bool {
  blockage.sets.size > 0
    and (every set in blockage.sets {
      is_blocking_set(railway, set, trip) and in_force.has_all(set)
    })
    and share_no_request(blockage.sets)
    and leave_nothing_out(railway, in_force, trip, blockage.sets)
    and every request: RequestId {
      blockage.remedies.has(request) == is_needed(railway, in_force, trip, request)
    }
}

// These requests strand the train, and they don't if any of them is left out.
spec fn is_blocking_set(railway: Railway, set: Set<RequestId>, trip: Trip) -> Bool {
  strands(railway, set, trip) and every request in set { is_needed(railway, set, trip, request) }
}

// No choice from the set strands the train, unless it includes this request.
spec fn is_needed(railway: Railway, set: Set<RequestId>, trip: Trip, request: RequestId) -> Bool {
  every rest: Set<RequestId> {
    if set.has_all(rest) and not rest.has(request) { not strands(railway, rest, trip) }
  }
}

spec fn share_no_request(sets: [Set<RequestId>]) -> Bool {
  every i, set in sets {
    every j in 0..i {
      every request in set { not sets[j].has(request) }
    }
  }
}

// The requests that aren't named in these sets can't strand the train among themselves.
spec fn leave_nothing_out(
  railway: Railway,
  in_force: Set<RequestId>,
  trip: Trip,
  sets: [Set<RequestId>],
) -> Bool {
  every others: Set<RequestId> {
    if in_force.has_all(others) and strands(railway, others, trip) {
      any set in sets { set.has_any(others) }
    }
  }
}
