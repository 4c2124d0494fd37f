import ./model { Night }
import ./samples { at, read_night, small_track, train }
import ./search { fastest_route }
import ./traffic { no_traffic }

test "a station is in the corridor for as long as the train could finish from it" {
  (name, last) = each(("A", "22:05"), ("B", "22:15"), ("C", "22:25"), ("W", "22:10"))
  track = small_track()
  corridor = Corridor.of(track, train("T,electric,7.1.2027,22:00,A,ab bc,5").trip)
  expect corridor.has(track.station_named(name), at(last))
  expect not corridor.has(track.station_named(name), at(last) + 1m)
}

test "a search finds the very same route with a corridor as without" (seed: u32) {
  (railway, planned) = read_night(Night.from_seed(seed))
  in_force = railway.closures.all_requests()
  corridor = Corridor.of(railway.track, planned.trip)
  expect fastest_route(railway, in_force, no_traffic, planned.trip, corridor)
    == fastest_route(railway, in_force, no_traffic, planned.trip)
}
