import ./samples { closed, describe, holding, train }

// A double line A - B - C - D, with a slow bypass from A to C.
const double_line = """
  section,from,to,minutes,wired
  ab1,A,B,10,yes
  ab2,A,B,10,yes
  bc1,B,C,10,yes
  bc2,B,C,10,yes
  cd1,C,D,10,yes
  cd2,C,D,10,yes
  ac,A,C,25,yes
  """

// The train leaves A at 22:00, and the sections are closed from 21:00. Other trains, such as
// "22:05,B,ab1", may hold track.
fn diversion(route: Str, max_delay: Int, sections: Str, until: Str, others: [Str] = []) -> Text {
  lines = sections.words().map(section => "{section} 21:00 {until}")
  railway = closed(lines.map(line => line[..]), double_line)
  planned = train("T,electric,7.1.2027,22:00,A,{route},{max_delay}", double_line)
  found = find(railway, railway.closures.all_requests(), holding(others, double_line), planned)
    else return "none"
  missed = found.missed_stops.map(station => ", misses {railway.track.stations[station].name}")
  describe(found.legs, double_line) + missed.join("")
}

test "a train keeps its stops, and changes track only where it has to" {
  expect diversion("ab2 +2 bc2 +3 cd2", 0, "bc2", "04:00")
    == "ab2 22:00-22:10, bc1 22:12-22:22, cd2 22:25-22:35"
}

test "a late train makes its full stops while its allowed delay lasts" {
  route = "ab1 +2 bc1 +3 cd1"
  expect diversion(route, 4, "ab1 ab2 ac", "22:04")
    == "ab1 22:04-22:14, bc1 22:16-22:26, cd1 22:29-22:39"
  expect diversion(route, 3, "ab1 ab2 ac", "22:04")
    == "ab1 22:04-22:14, bc1 22:16-22:26, cd1 22:26-22:36, misses C"
}

test "a train that bypasses one stop doesn't leave the next one early" {
  expect diversion("ab1 +20 bc1 +3 cd1", 0, "bc1 bc2", "04:00")
    == "ac 22:00-22:25, cd1 22:43-22:53, misses B"
}

test "a train doesn't run through its destination to reach a stop" {
  expect diversion("ab1 +2 bc1", 60, "ab1 ab2", "04:00") == "ac 22:00-22:25, misses B"
}

test "a train keeps a stop by a slower way, if the fastest runs through its destination" {
  // By ac and bc1 it would reach B at 22:35.
  expect diversion("ab1 +2 bc1", 60, "ab1 ab2", "22:30") == "ab1 22:30-22:40, bc1 22:42-22:52"
}

test "a train whose plan runs through its destination goes on only if it can be back in time" {
  route = "ab1 +2 bc1 +3 bc1"
  expect diversion(route, 4, "ab1 ab2 ac", "22:04")
    == "ab1 22:04-22:14, bc1 22:16-22:26, bc1 22:29-22:39"
  expect diversion(route, 3, "ab1 ab2 ac", "22:04") == "ab1 22:04-22:14, misses C"
}

test "such a train may also run through its destination to reach an earlier stop" {
  expect diversion("ab1 +2 bc1 cd1 +2 cd1", 60, "ab1 ab2", "04:00")
    == "ac 22:00-22:25, bc1 22:25-22:35, bc1 22:37-22:47, cd1 22:47-22:57, cd1 22:59-23:09"
}

test "one wait serves for two stops at its station only if it's long enough for both" {
  route = "ab1 +2 bc1 bc2 +2 ab2 ac"
  expect diversion(route, 1, "ab1 ab2 ac", "22:46") == "ab1 22:46-22:56, bc1 23:00-23:10"
  expect diversion(route, 0, "ab1 ab2 ac", "22:46") == "ab1 22:46-22:56, bc1 22:58-23:08, misses B"
}

test "a train leaves its planned track where another train holds that" {
  expect diversion("ab2 bc2", 0, "bc2", "04:00") == "ab2 22:00-22:10, bc1 22:10-22:20"
  expect diversion("ab2 bc2", 0, "bc2", "04:00", ["22:05,B,ab2"])
    == "ab1 22:00-22:10, bc1 22:10-22:20"
}

test "a train waits for another to keep a stop, and drops it if that takes too long" {
  expect diversion("ab1 +2 bc1", 8, "bc1", "04:00", ["22:10,C,bc2"])
    == "ab1 22:00-22:10, bc2 22:20-22:30"
  expect diversion("ab1 +2 bc1", 7, "bc1", "04:00", ["22:10,C,bc2"]) == "ac 22:00-22:25, misses B"
}
