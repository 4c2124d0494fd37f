import ./closures { RequestId }
import ./model { Trial }
import ./samples { at, closed, describe, holding, read_trial, requested, train }
import ./traffic { no_traffic }

// The train is planned to leave A at 22:00, and to reach C at 22:20.
fn route(traction: Str, max_delay: Int, lines: [Str]) -> Text {
  railway = closed(lines)
  trip = train("T,{traction},7.1.2027,22:00,A,ab bc,{max_delay}").trip
  describe(
    fastest_route(railway, railway.closures.all_requests(), no_traffic, trip) else return "none"
  )
}

test "only a diesel takes the unwired line" {
  expect route("diesel", 30, ["ab 21:00 04:00"]) == "ad 22:00-22:12, dc 22:12-22:24"
  expect route("electric", 30, ["ab 21:00 04:00"]) == "aw 22:00-22:15, wc 22:15-22:30"
  expect route("electric", 30, ["ab 21:00 04:00", "wc 21:00 04:00"]) == "none"
}

test "the whole allowed delay may be used, and no more" {
  expect route("electric", 10, ["ab 21:00 04:00"]) == "aw 22:00-22:15, wc 22:15-22:30"
  expect route("electric", 9, ["ab 21:00 04:00"]) == "none"
}

test "a train may touch a closure's ends, but not overlap them" {
  expect route("electric", 0, ["ab 22:10 04:00", "bc 21:00 22:10"])
    == "ab 22:00-22:10, bc 22:10-22:20"
  expect route("electric", 0, [each("ab 22:09 04:00", "bc 21:00 22:11", "ab 22:04 22:05")])
    == "none"
}

test "a train waits for a gap that's long enough, whatever the order of the closures" {
  lines = ["bc 22:34 23:00", "bc 22:21 22:24", "bc 21:00 22:12", "aw 21:00 04:00"]
  expect route("electric", 30, lines) == "ab 22:00-22:10, bc 22:24-22:34"
}

test "a train waits out a year of closures that end together on all its lines" {
  rows = ["ab", "aw", "ad"].map(section => "V,x,{section},7.1.2027,6.1.2028,00:00,23:59\n")
  railway = requested(rows.join(""))
  trip = train("T,diesel,7.1.2027,22:00,A,ab,999999").trip
  legs = fastest_route(railway, railway.closures.all_requests(), no_traffic, trip)
    else panic("it can wait")
  expect legs.map(leg => leg.enters) == [at("23:59") + 364 * 24h]
}

// The same train, with a headway of three minutes, and only the line through B open to it.
fn route_among(others: [Str], lines: [Str]) -> Text {
  railway = closed(lines + ["aw 21:00 04:00"])
  trip = train("T,electric,7.1.2027,22:00,A,ab bc,30").trip
  in_force = railway.closures.all_requests()
  describe(fastest_route(railway, in_force, holding(others), trip) else return "none")
}

test "a train waits for an oncoming one to leave, or follows another by the headway" {
  expect route_among(["22:05,C,bc"], []) == "ab 22:00-22:10, bc 22:15-22:25"
  expect route_among(["22:02,A,ab"], []) == "ab 22:05-22:15, bc 22:15-22:25"
  expect route_among(["22:03,A,ab"], []) == "ab 22:00-22:10, bc 22:10-22:20"
}

test "a train needs a gap that's clear of both trains and closures" {
  others = ["22:00,B,ab", "22:30,B,ab"]
  expect route_among(others, ["ab 22:10 22:20"]) == "ab 22:20-22:30, bc 22:30-22:40"
  expect route_among(others, ["ab 22:10 22:21"]) == "none"
}

test "it arrives as early as the model does" (seed: u32) {
  trial = Trial.from_seed(seed)
  (railway, planned) = read_trial(trial)
  for count in 0..=model.request_count {
    granted = List.filled_by(count, request => request)
    legs = fastest_route(
      railway,
      Set.of(granted.map(request => RequestId(request))),
      no_traffic,
      planned.trip,
    )
    expect legs.map(found => (found[found.size - 1].leaves - at("23:30")) / 1m)
      == trial.first_arrival(granted)
  }
}
