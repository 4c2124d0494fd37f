// Keeps a train on its planned route, by having it wait wherever that's closed or taken.
import ./closures { RequestId }
import ./routes { Leg, Railway, Trip, fits_track, is_open }
import ./timetable { Train, end_of_calendar }
import ./traffic { Traffic, blocked_until, is_free_route }

pub spec fn follows_plan(train: Train, legs: [Leg]) -> Bool {
  legs.size == train.plan.size and follows_so_far(train, legs)
}

// The legs take the planned sections in order, with each stop in full, and none of them early.
spec fn follows_so_far(train: Train, legs: [Leg]) -> Bool {
  legs.size <= train.plan.size
    and (every i, leg in legs {
      leg == Leg { ..train.plan[i], enters: leg.enters, leaves: leg.leaves }
        and train.plan[i].enters <= leg.enters
    })
    and every i in 1..legs.size {
      legs[i].enters - legs[i - 1].leaves >= train.plan[i].enters - train.plan[i - 1].leaves
    }
}

// The chosen legs follow the plan, and enter no section later than the others do.
pub spec fn follows_as_soon(train: Train, chosen: [Leg], others: [Leg]) -> Bool {
  follows_plan(train, chosen)
    and every i, leg in chosen { others.get(i) is some(other) and leg.enters <= other.enters }
}

// If the train could arrive as soon by waiting on its plan, then that's what it does.
pub spec fn leaves_plan_only_for_gain(
  railway: Railway,
  in_force: Set<RequestId>,
  traffic: Traffic,
  train: Train,
  chosen: [Leg],
) -> Bool {
  chosen.last() is some(last) and every legs: List<Leg> {
    if follows_plan(train, legs)
        and is_free_route(
          railway,
          in_force,
          traffic,
          Trip { ..train.trip, deadline: last.leaves },
          legs,
        ) {
      follows_as_soon(train, chosen, legs)
    }
  }
}

// Returns the plan with the least waiting that makes it free, or none if that arrives after
// `latest`.
pub fn wait_on_plan(
  railway: Railway,
  in_force: Set<RequestId>,
  traffic: Traffic,
  train: Train,
  latest: Moment,
) -> List<Leg>? {
  proved require train.fits(railway.track) and latest <= train.trip.deadline
  spec trip = Trip { ..train.trip, deadline: latest }
  claim if result is some(found) {
    follows_plan(train, found) and is_free_route(railway, in_force, traffic, trip, found)
  }

  claim every others: List<Leg> {
    if follows_plan(train, others) and is_free_route(railway, in_force, traffic, trip, others) {
      result is some(found) and follows_as_soon(train, found, others)
    }
  }

  var legs = List<Leg>(), delay = 0s
  for done, planned in train.plan {
    invariant legs.size == done and delay >= 0s
    invariant delay
      == if done == 0 { 0s } else { legs[done - 1].leaves - train.plan[done - 1].leaves }
    invariant follows_so_far(train, legs)
    invariant every leg in legs {
      fits_track(railway.track, trip.traction, leg)
        and is_clear(railway, in_force, traffic, leg, latest)
    }

    invariant every others: List<Leg> {
      if follows_plan(train, others) and is_free_route(railway, in_force, traffic, trip, others) {
        every i, leg in legs { leg.enters <= others[i].enters }
      }
    }

    leg = try first_free(railway, in_force, traffic, later_by(planned, delay), latest)
    delay = leg.enters - planned.enters
    legs.push(leg)
  }

  legs
}

// Puts a leg off until its section is open and free, unless it would then end after `latest`.
fn first_free(
  railway: Railway,
  in_force: Set<RequestId>,
  traffic: Traffic,
  wanted: Leg,
  latest: Moment,
) -> Leg? {
  proved require wanted.enters <= wanted.leaves and latest < end_of_calendar
  claim if result is some(found) {
    is_put_off(wanted, found) and is_clear(railway, in_force, traffic, found, latest)
  }

  claim every other: Leg {
    if is_put_off(wanted, other) and is_clear(railway, in_force, traffic, other, latest) {
      result is some(found) and found.enters <= other.enters
    }
  }

  var leg = wanted
  while leg.leaves <= latest {
    invariant leg.leaves > latest or is_put_off(wanted, leg)

    // No time at which the section was clear has been passed over.
    invariant every other: Leg {
      if is_put_off(wanted, other) and is_clear(railway, in_force, traffic, other, latest) {
        leg.leaves <= other.leaves
      }
    }

    clear = blocked_until(railway, in_force, traffic, leg) else return leg
    leg = later_by(wanted, clear - wanted.enters)
  }

  none
}

spec fn is_clear(
  railway: Railway,
  in_force: Set<RequestId>,
  traffic: Traffic,
  leg: Leg,
  latest: Moment,
) -> Bool {
  is_open(railway.closures, in_force, leg) and traffic.is_free(leg) and leg.leaves <= latest
}

// It's the same run as the one that's wanted, at that time or a later one.
spec fn is_put_off(wanted: Leg, leg: Leg) -> Bool {
  leg == Leg { ..wanted, enters: leg.enters, leaves: leg.leaves }
    and wanted.enters <= leg.enters
    and leg.leaves - leg.enters == wanted.leaves - wanted.enters
}

fn later_by(leg: Leg, delay: Duration) -> Leg {
  Leg { ..leg, enters: leg.enters + delay, leaves: leg.leaves + delay }
}
