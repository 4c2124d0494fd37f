// Works out which planned stops a diversion loses, from the very legs that are printed.
import ./routes { Leg, Trip }
import ./timetable { Stop, Train }
import ./track { StationId }

// The stations of the planned stops that these legs don't make in turn, in the plan's order.
pub fn missed(train: Train, legs: [Leg]) -> List<StationId> {
  claim lists_missed_stops(train, legs, result)

  waits = waits_of(train.trip, legs)
  var stations = List<StationId>(), free = train.trip.departs
  for n in 1..train.plan.size {
    invariant stations == tally(train, legs, n).missed and free == tally(train, legs, n).free
    invariant hides_no_stop(train, legs, stations, n)

    stop = train.stop_before(n) else continue
    if waits.first_where(wait => wait.has_room(stop, free)) is some(wait) {
      free = max(max(wait.start, free) + stop.length, stop.departs)
    } else {
      stations.push(stop.station)
    }
  }

  stations
}

// A train's time at one station, which may be no time at all.
data Wait { station: StationId, start: Moment, end: Moment }

// Whether the whole stop fits in what's left of the wait after `free`, without leaving early.
fn Wait.has_room(self, stop: Stop, free: Moment) -> Bool {
  @station == stop.station and @end - max(@start, free) >= stop.length and @end >= stop.departs
}

// There's one before each leg, and one at the destination, which lasts until the deadline.
fn waits_of(trip: Trip, legs: [Leg]) -> List<Wait> {
  claim result.size == legs.size + 1
  claim every i, wait in result { wait == wait_at(trip, legs, i) }

  var waits = List<Wait>(), start = trip.departs
  for leg in legs {
    waits.push(Wait { station: leg.from, start, end: leg.enters })
    start = leg.leaves
  }

  waits.push(Wait { station: trip.destination, start, end: trip.deadline })
  waits
}

pub spec fn lists_missed_stops(train: Train, legs: [Leg], listed: [StationId]) -> Bool {
  listed == tally(train, legs, train.plan.size).missed
    and hides_no_stop(train, legs, listed, train.plan.size)
}

// Wherever the first legs of the plan have a stop, the dispatcher is warned, or else the train
// stands there for at least as long, and doesn't leave before passengers expect it to.
spec fn hides_no_stop(train: Train, legs: [Leg], listed: [StationId], count: Int) -> Bool {
  every n in 1..min(count, train.plan.size) {
    length = train.plan[n].enters - train.plan[n - 1].leaves
    length <= 0s or listed.has(train.plan[n].from) or any i in 0..legs.size + 1 {
      wait = wait_at(train.trip, legs, i)
      wait.station == train.plan[n].from
        and wait.end - wait.start >= length
        and wait.end >= train.plan[n].enters
    }
  }
}

spec fn wait_at(trip: Trip, legs: [Leg], i: Int) -> Wait {
  Wait {
    station: legs.get(i)?.from else trip.destination,
    start: legs.get(i - 1)?.leaves else trip.departs,
    end: legs.get(i)?.enters else trip.deadline,
  }
}

// The stops that have been missed so far, and when the latest one that was made is over.
spec data Tally { missed: List<StationId>, free: Moment }

// Gives each stop among the plan's first legs the first wait that still has room for it.
spec fn tally(train: Train, legs: [Leg], count: Int) -> Tally {
  if count <= 1 or count > train.plan.size { return Tally { missed: [], free: train.trip.departs } }
  before = tally(train, legs, count - 1)
  planned = train.plan[count - 1]
  length = planned.enters - train.plan[count - 2].leaves
  if length <= 0s { return before }

  found = range_list(0, legs.size + 1).find_where(i => {
    wait = wait_at(train.trip, legs, i)
    wait.station == planned.from
      and wait.end - max(wait.start, before.free) >= length
      and wait.end >= planned.enters
  })

  i = found else return Tally { ..before, missed: before.missed + [planned.from] }
  start = max(wait_at(train.trip, legs, i).start, before.free)
  Tally { ..before, free: max(start + length, planned.enters) }
}
