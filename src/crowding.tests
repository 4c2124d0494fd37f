import ./samples { closed, holding, train }

// Returns the positions of the others that are named. The train leaves A for C at 22:00, and may
// be ten minutes late, which is just enough for the line through W.
fn blamed(others: [Str], lines: [Str]) -> List<TrainId> {
  railway = closed(lines)
  trip = train("T,electric,7.1.2027,22:00,A,ab bc,10").trip
  corridor = Corridor.of(railway.track, trip)
  culprits(railway, railway.closures.all_requests(), holding(others), trip, corridor)
    .keys()
    .sorted()
}

test "a train on each line is named, and none that runs elsewhere or at another time" {
  expect blamed(["22:00,D,ad", "22:05,B,ab", "23:00,B,ab", "22:05,W,aw"], []) == [1, 3]
}

test "a train isn't named for a line that's closed anyway" {
  expect blamed(["22:05,B,ab", "22:05,W,aw"], ["wc 21:00 04:00"]) == [0]
}

test "trains on one section combine if the gap between them is too short" {
  expect blamed(["21:55,B,ab", "22:14,B,ab"], ["wc 21:00 04:00"]) == [0, 1]
}

test "the first train in the way isn't named if a later one is enough" {
  expect blamed(["21:51,B,ab", "22:20,C,bc", "22:11,C,bc"], ["wc 21:00 04:00"]) == [2]
}

test "only one is named of two trains that take the same track" {
  expect blamed(["22:05,B,ab", "22:05,B,ab"], ["wc 21:00 04:00"]).size == 1
}
