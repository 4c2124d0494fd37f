import ./diversions
import ./model { Trial }
import ./samples { at, read_trial, read_week, small_track, train }
import ./search { fastest_route }
import ./traffic { Traffic, no_traffic }
import ./week { Week }

test "a station is in the corridor for as long as the train could finish from it" {
  (name, last) = each(("A", "22:05"), ("B", "22:15"), ("C", "22:25"), ("W", "22:10"))
  track = small_track()
  corridor = Corridor.of(track, train("T,electric,7.1.2027,22:00,A,ab bc,5").trip)
  expect corridor.has(track.station_named(name), at(last))
  expect not corridor.has(track.station_named(name), at(last) + 1m)
}

test "a search finds the very same route with a corridor as without" (seed: u32) {
  (railway, planned) = read_trial(Trial.from_seed(seed))
  in_force = railway.closures.all_requests()
  corridor = Corridor.of(railway.track, planned.trip)
  expect fastest_route(railway, in_force, no_traffic, planned.trip, corridor)
    == fastest_route(railway, in_force, no_traffic, planned.trip)
}

// A week's running times are mostly multiples of five minutes, so many routes tie.
test "a train gets the very same diversion with a corridor as without" (seed: u32) {
  (railway, trains) = read_week(Week.busy_from_seed(seed))
  in_force = railway.closures.all_requests()
  var traffic = Traffic(3m)
  for id, planned in trains {
    corridor = Corridor.of(railway.track, planned.trip)
    found = diversions.find(railway, in_force, traffic, planned, corridor)
    expect found == diversions.find(railway, in_force, traffic, planned)
    if found is some(diversion) { traffic.hold(id, diversion.legs) }
  }
}
