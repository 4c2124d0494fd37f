// Shares out the track among trains that have to keep a headway, by having them take turns.
import ./closures { RequestId }
import ./crowding { take_track }
import ./judging { Verdict, is_right, judge, legs_to_run, names_causes }
import ./routes { Leg, Railway, Trip, is_route, obstacles }
import ./timetable { Train, TrainId, goes_first }
import ./traffic { Traffic, runs_clash }

// Returns a verdict for each train, in the same order. Those whose plans are closed take turns in
// order of departure, and each diversion then holds its track.
pub fn take_turns(railway: Railway, trains: [Train], headway: Duration) -> List<Verdict> {
  proved require every train in trains { train.fits(railway.track) }

  claim result.size == trains.size
  claim every i, verdict in result {
    is_right(railway, railway.closures.all_requests(), trains[i], verdict)
  }

  claim every i, verdict in result { names_causes(railway, trains[i], verdict) }
  claim keep_apart(trains, result, headway) and never_meet_head_on(trains, result)

  // The trains that crowd one out hold track at its turn, and each of them is needed for that.
  claim every id, verdict in result {
    if verdict is :crowded_out(taken_by, _) {
      (every other in taken_by { has_priority(trains, result, other, id) })
        and crowd_out(
          railway,
          railway.closures.all_requests(),
          trains,
          result,
          headway,
          trains[id].trip,
          taken_by,
        )
    }
  }

  in_force = railway.closures.all_requests()
  causes = trains.map(train => obstacles(railway.closures, in_force, train.plan))
  order = timetable.by_departure(trains)
  var traffic = kept_plans(trains, causes, order, headway)
  var verdicts = List.filled(trains.size, Verdict.as_planned)
  for turn, id in order {
    invariant verdicts.size == trains.size and traffic.headway == headway

    // A train whose turn hasn't come is down as running to plan, but holds no track.
    invariant every other, verdict in verdicts {
      if verdict is :as_planned {
        causes[other].is_empty() or order[turn..].has(other)
      } else {
        order[..turn].has(other)
          and not causes[other].is_empty()
          and is_right(railway, in_force, trains[other], verdict)
      }
    }

    invariant every other, verdict in verdicts {
      if verdict is :diverted(_, given) | :crowded_out(_, given) { given == causes[other] }
    }

    invariant every other: TrainId {
      traffic.runs.has(other)
        == (0 <= other < trains.size
          and (causes[other].is_empty() or verdicts[other] is :diverted(_, _)))
    }

    invariant every other, run in traffic.runs {
      run == legs_to_run(trains[other], verdicts[other])
    }

    invariant every one, run in traffic.runs {
      every other, theirs in traffic.runs {
        other == one or causes[one].is_empty() or not runs_clash(run, theirs, headway)
      }
    }

    invariant every one, verdict in verdicts {
      if verdict is :crowded_out(taken_by, _) {
        take_track(railway, in_force, traffic, trains[one].trip, taken_by)
          and every other in taken_by { causes[other].is_empty() or goes_first(trains, other, one) }
      }
    }

    if causes[id].is_empty() { continue }
    judged = judge(railway, in_force, traffic, trains[id], causes[id])
    if judged is :diverted(diversion, _) {
      spec before = traffic
      prove every other, theirs in traffic.runs {
        not traffic.blocks(other, diversion.legs)
          and not runs_clash(theirs, diversion.legs, headway)
      }

      traffic.hold(id, diversion.legs)
      prove before.is_part_of(traffic)
    }

    verdicts[id] = judged
  }

  proof traffic_is_as_listed(railway, in_force, traffic, trains, verdicts, headway)
  verdicts
}

// A plan that's kept holds its track ahead of every diversion, even one that departs earlier.
fn kept_plans(
  trains: [Train],
  causes: [Set<RequestId>],
  order: [TrainId],
  headway: Duration,
) -> Traffic {
  proved require causes.size == trains.size and every id in order { 0 <= id < trains.size }
  proved require every turn, id in order { not order[..turn].has(id) }
  claim result.headway == headway
  claim every id: TrainId {
    result.runs.has(id) == (order.has(id) and causes[id].is_empty())
  }

  claim every id, run in result.runs { run == trains[id].plan }

  var traffic = Traffic(headway)
  for id in order {
    if causes[id].is_empty() { traffic.hold(id, trains[id].plan) }
  }

  traffic
}

// These legs clash with the run that the verdicts give this train.
spec fn runs_into(
  trains: [Train],
  verdicts: [Verdict],
  headway: Duration,
  legs: [Leg],
  id: TrainId,
) -> Bool {
  trains.get(id) is some(train)
    and verdicts.get(id) is some(verdict)
    and runs_clash(legs, legs_to_run(train, verdict), headway)
}

// No diversion clashes with another, or with a train that runs to plan.
spec fn keep_apart(trains: [Train], verdicts: [Verdict], headway: Duration) -> Bool {
  every id, verdict in verdicts {
    if verdict is :diverted(diversion, _) {
      every other: TrainId {
        other == id or not runs_into(trains, verdicts, headway, diversion.legs, other)
      }
    }
  }
}

// At no moment does a diverted train share a section with one that came in at the other end.
spec fn never_meet_head_on(trains: [Train], verdicts: [Verdict]) -> Bool {
  every id, verdict in verdicts {
    every other, train in trains {
      if verdict is :diverted(diversion, _)
          and other != id
          and verdicts.get(other) is some(theirs) {
        every a in diversion.legs {
          every b in legs_to_run(train, theirs) {
            a.section != b.section or a.from == b.from or every moment: Moment {
              not (a.enters <= moment < a.leaves and b.enters <= moment < b.leaves)
            }
          }
        }
      }
    }
  }
}

// The one train holds track when the other's turn comes.
spec fn has_priority(trains: [Train], verdicts: [Verdict], one: TrainId, other: TrainId) -> Bool {
  verdicts.get(one) is some(verdict)
    and (verdict is :as_planned or (verdict is :diverted(_, _) and goes_first(trains, one, other)))
}

// The runs of the trains that are named leave no free route, and would without any one of them.
spec fn crowd_out(
  railway: Railway,
  in_force: Set<RequestId>,
  trains: [Train],
  verdicts: [Verdict],
  headway: Duration,
  trip: Trip,
  named: Set<TrainId>,
) -> Bool {
  (every legs: List<Leg> {
    if is_route(railway, in_force, trip, legs) {
      any id in named { runs_into(trains, verdicts, headway, legs, id) }
    }
  })
    and every left_out in named {
      any legs: List<Leg> {
        is_route(railway, in_force, trip, legs) and every id in named {
          id == left_out or not runs_into(trains, verdicts, headway, legs, id)
        }
      }
    }
}

// Once every train has had its turn, what's known of the traffic is true of the verdicts.
proof fn traffic_is_as_listed(
  railway: Railway,
  in_force: Set<RequestId>,
  traffic: Traffic,
  trains: [Train],
  verdicts: [Verdict],
  headway: Duration,
) {
  require verdicts.size == trains.size and traffic.headway == headway
  require every id, run in traffic.runs {
    0 <= id < trains.size and run == legs_to_run(trains[id], verdicts[id])
  }

  require every id, verdict in verdicts {
    traffic.runs.has(id) == (verdict is :as_planned | :diverted(_, _))
  }

  require every id, verdict in verdicts {
    if verdict is :diverted(diversion, _) {
      every other, theirs in traffic.runs {
        other == id or not runs_clash(diversion.legs, theirs, headway)
      }
    }
  }

  claim keep_apart(trains, verdicts, headway) and never_meet_head_on(trains, verdicts)
  claim every trip: Trip, named: Set<TrainId> {
    if take_track(railway, in_force, traffic, trip, named) {
      crowd_out(railway, in_force, trains, verdicts, headway, trip, named)
    }
  }
}
