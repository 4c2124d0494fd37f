// The track that trains hold, and what it takes for another train to keep clear of them.
import ./closures { RequestId }
import ./routes { Leg, Railway, Trip, is_open, is_route }
import ./timetable { TrainId }
import ./track { SectionId }

// One train may enter a section just as an oncoming one leaves it.
pub spec fn clash(a: Leg, b: Leg, headway: Duration) -> Bool {
  keep_apart = if a.from == b.from {
    a.enters - b.enters >= headway or b.enters - a.enters >= headway
  } else {
    a.leaves <= b.enters or b.leaves <= a.enters
  }

  a.section == b.section and not keep_apart
}

pub spec fn runs_clash(a: [Leg], b: [Leg], headway: Duration) -> Bool {
  any leg in a {
    any other in b { clash(leg, other, headway) }
  }
}

pub data Hold { train: TrainId, leg: Leg }

fn Hold.bars(self, leg: Leg, headway: Duration) -> Bool {
  claim result == clash(leg, @leg, headway)

  if leg.section != @leg.section { return false }
  if leg.from != @leg.from { return leg.enters < @leg.leaves and @leg.enters < leg.leaves }
  max(leg.enters, @leg.enters) - min(leg.enters, @leg.enters) < headway
}

// When a leg that clashes with this hold could start instead.
fn Hold.clears_for(self, leg: Leg, headway: Duration) -> Moment {
  if leg.from == @leg.from { @leg.enters + headway } else { @leg.leaves }
}

// The holds on one section. A busy one has tens of thousands in a year, so they're searched by
// time.
type Schedule { holds: List<Hold> = [], longest: Duration = 0s }
  claim every i, hold in @holds {
    every j in 0..i { @holds[j].leg.enters <= hold.leg.enters }
  }

  claim every hold in @holds { hold.leg.leaves - hold.leg.enters <= @longest }

fn Schedule.add(edit self, hold: Hold) {
  claim every other: Hold {
    @holds.has(other) == (other == hold or (old @holds).has(other))
  }

  @longest = max(@longest, hold.leg.leaves - hold.leg.enters)
  @holds.insert(@holds.partition_point(other => other.leg.enters <= hold.leg.enters), hold)
}

fn Schedule.remove(edit self, train: TrainId) {
  claim every hold: Hold {
    @holds.has(hold) == (hold.train != train and (old @holds).has(hold))
  }

  @holds.retain(hold => hold.train != train)
}

fn Schedule.in_the_way(self, leg: Leg, headway: Duration) -> List<Hold> {
  claim every hold: Hold {
    result.has(hold) == (@holds.has(hold) and clash(leg, hold.leg, headway))
  }

  reach = max(max(@longest, leg.leaves - leg.enters), headway)
  first = @holds.partition_point(hold => leg.enters - hold.leg.enters >= reach)
  var found = List<Hold>()
  for tried, hold in @holds[first..] {
    invariant every other: Hold {
      found.has(other) == (@holds[..first + tried].has(other) and clash(leg, other.leg, headway))
    }

    if hold.leg.enters - leg.enters >= reach { break }
    if hold.bars(leg, headway) { found.push(hold) }
  }

  found
}

pub type Traffic {
  pub readonly headway: Duration?,  // without one, no train is in the way of another
  pub readonly runs: Map<TrainId, List<Leg>> = Map(),
  by_section: Map<SectionId, Schedule> = Map(),
}
  // The schedules have every leg of every run, and nothing else.
  claim every hold: Hold, section: SectionId {
    lists(@by_section, section, hold)
      == (hold.leg.section == section and @runs.get(hold.train) is some(run) and run.has(hold.leg))
  }

spec fn lists(by_section: Map<SectionId, Schedule>, section: SectionId, hold: Hold) -> Bool {
  by_section.get(section) is some(schedule) and schedule.holds.has(hold)
}

// No train holds any track yet.
pub fn Traffic.new(headway: Duration?) -> Traffic { Traffic { headway } }

// The track as it is for a train that has only the closures to avoid.
pub const no_traffic = Traffic(none)

pub fn Traffic.hold(edit self, train: TrainId, run: [Leg]) {
  proved require not @runs.has(train)
  claim @headway == old @headway and @runs.get(train) == run
  claim every other: TrainId { other == train or @runs.get(other) == (old @runs).get(other) }

  for done, leg in run {
    invariant every hold: Hold, section: SectionId {
      lists(@by_section, section, hold)
        == (lists(old @by_section, section, hold)
          or (hold.train == train and hold.leg.section == section and run[..done].has(hold.leg)))
    }

    @by_section.get_or_insert(leg.section, Schedule {}).add(Hold { train, leg })
  }

  @runs[train] = run
}

pub fn Traffic.release(edit self, train: TrainId) {
  claim @headway == old @headway and not @runs.has(train)
  claim every other: TrainId { other == train or @runs.get(other) == (old @runs).get(other) }

  run = @runs.swap_remove(train) else return
  for done, leg in run {
    invariant every hold: Hold, section: SectionId {
      lists(@by_section, section, hold)
        == (lists(old @by_section, section, hold)
          and not (hold.train == train
            and any cleared in run[..done] { cleared.section == section }))
    }

    @by_section[leg.section].remove(train)
  }
}

// The holds that a train would clash with if it ran this leg.
pub fn Traffic.in_the_way(self, leg: Leg) -> List<Hold> {
  claim every hold: Hold {
    result.has(hold)
      == (@headway is some(headway)
        and @runs.get(hold.train) is some(run)
        and run.has(hold.leg)
        and clash(leg, hold.leg, headway))
  }

  claim result.is_empty() == @is_free(leg)

  prove every train, run in @runs {
    every held in run { lists(@by_section, held.section, Hold { train, leg: held }) }
  }

  headway = @headway else return []
  schedule = @by_section.get(leg.section) else return []
  schedule.in_the_way(leg, headway)
}

pub spec fn Traffic.is_free(self, leg: Leg) -> Bool {
  headway = @headway else return true
  every _, run in @runs {
    every held in run { not clash(leg, held, headway) }
  }
}

pub spec fn Traffic.is_part_of(self, whole: Traffic) -> Bool {
  @headway == whole.headway and every train, run in @runs { whole.runs.get(train) == run }
}

// One of these legs clashes with the run that this train holds.
pub spec fn Traffic.blocks(self, train: TrainId, legs: [Leg]) -> Bool {
  @headway is some(headway) and @runs.get(train) is some(run) and runs_clash(legs, run, headway)
}

// When to try again, if the leg runs into a closure or a train. Others may be in its way by then.
pub fn blocked_until(
  railway: Railway,
  in_force: Set<RequestId>,
  traffic: Traffic,
  leg: Leg,
) -> Moment? {
  claim (result is none) == (is_open(railway.closures, in_force, leg) and traffic.is_free(leg))

  // Waiting until then skips no gap, since any earlier start would run into the same thing.
  claim if result is some(clear) {
    leg.enters <= clear and every later: Leg {
      if later == Leg { ..leg, enters: later.enters, leaves: later.leaves }
          and leg.enters <= later.enters < clear
          and leg.leaves <= later.leaves {
        not (is_open(railway.closures, in_force, later) and traffic.is_free(later))
      }
    }
  }

  reopens = leg.runs_into(railway.closures, in_force).map(closure => closure.window.end).max()
  if reopens is not none { return reopens }

  headway = try traffic.headway
  traffic.in_the_way(leg).map(hold => hold.clears_for(leg, headway)).max()
}

pub spec fn is_free_route(
  railway: Railway,
  in_force: Set<RequestId>,
  traffic: Traffic,
  trip: Trip,
  legs: [Leg],
) -> Bool {
  is_route(railway, in_force, trip, legs) and every leg in legs { traffic.is_free(leg) }
}

// Between them, these requests and these trains leave no route at all.
pub spec fn shuts_out(
  railway: Railway,
  in_force: Set<RequestId>,
  traffic: Traffic,
  trip: Trip,
) -> Bool {
  every legs: List<Leg> { not is_free_route(railway, in_force, traffic, trip, legs) }
}
