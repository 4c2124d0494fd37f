import ./samples { complaint, describe, small_track, train }

test "a plan is timed from its sections and stops, past midnight" {
  late = train("R 1,electric,7.1.2027,23:45,C,bc +10 ab,20")
  expect describe(late.plan) == "bc 23:45-23:55, ab 00:05-00:15"
  expect late.trip.destination == small_track().station_named("A")
  expect czech_time.show(late.trip.deadline) == "8.1.2027 00:35"
}

test "two stops in a row add up" {
  expect describe(train("R 1,diesel,7.1.2027,22:00,A,ab +2 +3 bc,0").plan)
    == "ab 22:00-22:10, bc 22:15-22:25"
}

table BadRoute | route: Str                   | message: Str {
  empty        | ""                           | "the route has no sections"
  unknown      | "ab bx"                      | "the track has no section \"bx\""
  broken       | "ab wc"                      | "section wc doesn't lead from B"
  unwired      | "ad dc"                      | "an electric train can't run on section ad, which isn't wired"
  round_trip   | "ab ab"                      | "the route ends where it starts, so list it as two trains"
  stop_first   | "+5 ab"                      | "a stop has to be between two sections"
  stop_last    | "ab +5"                      | "a stop has to be between two sections"
  no_stop      | "ab +0 bc"                   | "\"+0\" isn't a stop of one or more minutes, such as +5"
  endless      | "ab +9223372036854775807 bc" | "the train could run past 29.12.9999"
}

test "a plan that couldn't run on an open railway is refused" {
  bad = each(BadRoute.all)
  expect complaint(row => train(row), "R 1,electric,7.1.2027,23:00,A,{bad.route},0")
    == "line 2: {bad.message}"
}

test "an allowed delay has to be in range" {
  expect complaint(row => train(row), "R 1,diesel,7.1.2027,23:00,A,ab,{each(-1, Int.max_value())}")
    .contains("line 2")
}
