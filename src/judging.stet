// Decides what becomes of one train, and says what it takes for that verdict to be right.
import ./blocking { Blockage, explain, explains }
import ./closures { Closure, RequestId }
import ./corridor { Corridor, everywhere }
import ./crowding { take_track }
import ./diversions { Diversion, never_overruns }
import ./routes { Leg, Railway, is_in_the_way, is_open, is_route, obstacles, strands }
import ./search { fastest_route }
import ./stops { lists_missed_stops }
import ./timetable { Train, TrainId }
import ./track { SectionId }
import ./traffic { Traffic, no_traffic }

pub type Verdict =
  | as_planned
  | diverted(Diversion, causes: Set<RequestId>)  // with the requests that are in the plan's way
  | crowded_out(taken_by: Set<TrainId>, causes: Set<RequestId>)
  | stranded(Blockage)

// Decides for a train that has only the closures to avoid.
pub fn judge_alone(railway: Railway, in_force: Set<RequestId>, train: Train) -> Verdict {
  proved require train.fits(railway.track)

  causes = obstacles(railway.closures, in_force, train.plan)
  if causes.is_empty() { :as_planned } else { judge(railway, in_force, no_traffic, train, causes) }
}

// Decides for a train whose plan is closed by these causes.
pub fn judge(
  railway: Railway,
  in_force: Set<RequestId>,
  traffic: Traffic,
  train: Train,
  causes: Set<RequestId>,
) -> Verdict {
  proved require train.fits(railway.track)
  proved require any leg in train.plan { not is_open(railway.closures, in_force, leg) }
  claim is_right(railway, in_force, train, result)
  claim if result is :diverted(_, given) | :crowded_out(_, given) { given == causes }
  claim if result is :diverted(diversion, _) {
    every other: TrainId { not traffic.blocks(other, diversion.legs) }
  }

  claim if result is :crowded_out(taken_by, _) {
    not traffic.runs.is_empty() and take_track(railway, in_force, traffic, train.trip, taken_by)
  }

  // A corridor costs about one search, so it only pays if traffic or stops call for several.
  trip = train.trip
  is_alone = traffic.runs.is_empty()
  corridor = if is_alone and not train.has_stops() {
    everywhere
  } else {
    Corridor.of(railway.track, trip)
  }

  if diversions.find(railway, in_force, traffic, train, corridor) is some(diversion) {
    return :diverted(diversion, causes)
  }

  if is_alone or fastest_route(railway, in_force, no_traffic, trip, corridor) is none {
    return :stranded(explain(railway, in_force, trip))
  }

  :crowded_out(crowding.culprits(railway, in_force, traffic, trip, corridor), causes)
}

pub spec fn is_right(
  railway: Railway,
  in_force: Set<RequestId>,
  train: Train,
  verdict: Verdict,
) -> Bool {
  is_plan_open = every leg in train.plan { is_open(railway.closures, in_force, leg) }
  match verdict {
    :as_planned => is_route(railway, in_force, train.trip, train.plan)
    :diverted(diversion, _) => not is_plan_open
      and is_route(railway, in_force, train.trip, diversion.legs)
      and never_overruns(train, diversion.legs)
      and lists_missed_stops(train, diversion.legs, diversion.missed_stops)
    :crowded_out(_, _) => not is_plan_open and not strands(railway, in_force, train.trip)
    :stranded(blockage) =>
      strands(railway, in_force, train.trip) and explains(railway, in_force, train.trip, blockage)
  }
}

// A lost plan is put down to all the requests in the plan's way, and to no other.
pub spec fn names_causes(railway: Railway, train: Train, verdict: Verdict) -> Bool {
  if verdict is :diverted(_, causes) | :crowded_out(_, causes) {
    every request: RequestId {
      causes.has(request) == is_in_the_way(railway.closures, request, train.plan)
    }
  }
}

pub spec fn legs_to_run(train: Train, verdict: Verdict) -> [Leg] {
  match verdict {
    :as_planned => train.plan
    :diverted(diversion, _) => diversion.legs
    :crowded_out(_, _) | :stranded(_) => []
  }
}

// At some moment the train shares the section with a crew, or it's electric and has no wire.
pub spec fn is_dangerous(railway: Railway, train: Train, leg: Leg) -> Bool {
  meets_crew = any closure: Closure, moment: Moment {
    railway.closures.is_booked(leg.section, closure)
      and leg.enters <= moment < leg.leaves
      and closure.window.start <= moment < closure.window.end
  }

  has_wire = railway.track.sections.get(Int(leg.section)) is some(section) and section.is_wired
  meets_crew or (train.trip.traction is :electric and not has_wire)
}

// With every request in force, a verdict that's right puts no train in danger.
pub proof fn right_is_safe(
  railway: Railway,
  in_force: Set<RequestId>,
  train: Train,
  verdict: Verdict,
) {
  require is_right(railway, in_force, train, verdict)
  require every section: SectionId, closure: Closure {
    if railway.closures.is_booked(section, closure) { in_force.has(closure.request) }
  }

  claim every leg in legs_to_run(train, verdict) { not is_dangerous(railway, train, leg) }
}
