import ./closures { Closures }
import ./samples { closures_header, trains_header }
import ./czech_time { show_time }
import ./timetable
import ./track { Track }

// A double line A - B - C - D, with a slow bypass from A to C.
const double_line = """
  section,from,to,minutes,wired
  ab1,A,B,10,yes
  ab2,A,B,10,yes
  bc1,B,C,10,yes
  bc2,B,C,10,yes
  cd1,C,D,10,yes
  cd2,C,D,10,yes
  ac,A,C,25,yes
  """

// The train leaves A at 22:00, and the sections are closed from 21:00. Another train, such as
// "22:05,B,ab1", may hold track.
fn diversion(route: Str, max_delay: Int, closed: Str, until: Str, other: Str = "") -> Text {
  track = Track.read(double_line)
  trains = timetable.read("{trains_header}T,electric,7.1.2027,22:00,A,{route},{max_delay}", track)
  rows = closed.words().map(section => "V,crew,{section},7.1.2027,,21:00,{until}\n").join("")
  closures = Closures.read("{closures_header}{rows}", track)
  var traffic = Traffic(3m)
  if not other.is_empty() {
    traffic.hold(1, timetable.read("{trains_header}U,diesel,7.1.2027,{other},0", track)[0].plan)
  }

  found = find(Railway { track, closures }, closures.all_requests(), traffic, trains[0])
    else return "none"
  legs = found.legs.map(leg => "{track.sections[leg.section].name} {show_time(leg.enters)}")
  (legs + found.missed_stops.map(station => "misses {track.stations[station].name}")).join(", ")
}

test "a train keeps its stops, and changes track only where it has to" {
  expect diversion("ab2 +2 bc2 +3 cd2", 0, "bc2", "04:00") == "ab2 22:00, bc1 22:12, cd2 22:25"
}

test "a late train makes its full stops while its allowed delay lasts" {
  route = "ab1 +2 bc1 +3 cd1"
  expect diversion(route, 4, "ab1 ab2 ac", "22:04") == "ab1 22:04, bc1 22:16, cd1 22:29"
  expect diversion(route, 3, "ab1 ab2 ac", "22:04") == "ab1 22:04, bc1 22:16, cd1 22:26, misses C"
}

test "a train that bypasses one stop doesn't leave the next one early" {
  expect diversion("ab1 +20 bc1 +3 cd1", 0, "bc1 bc2", "04:00") == "ac 22:00, cd1 22:43, misses B"
}

test "a train doesn't run through its destination to reach a stop" {
  expect diversion("ab1 +2 bc1", 60, "ab1 ab2", "04:00") == "ac 22:00, misses B"
}

test "a train keeps a stop by a slower way, if the fastest runs through its destination" {
  // By ac and bc1 it would reach B at 22:35.
  expect diversion("ab1 +2 bc1", 60, "ab1 ab2", "22:30") == "ab1 22:30, bc1 22:42"
}

test "a train whose plan runs through its destination goes on only if it can be back in time" {
  route = "ab1 +2 bc1 +3 bc1"
  expect diversion(route, 4, "ab1 ab2 ac", "22:04") == "ab1 22:04, bc1 22:16, bc1 22:29"
  expect diversion(route, 3, "ab1 ab2 ac", "22:04") == "ab1 22:04, misses C"
}

test "such a train may also run through its destination to reach an earlier stop" {
  expect diversion("ab1 +2 bc1 cd1 +2 cd1", 60, "ab1 ab2", "04:00")
    == "ac 22:00, bc1 22:25, bc1 22:37, cd1 22:47, cd1 22:59"
}

test "one wait serves for two stops at its station only if it's long enough for both" {
  route = "ab1 +2 bc1 bc2 +2 ab2 ac"
  expect diversion(route, 1, "ab1 ab2 ac", "22:46") == "ab1 22:46, bc1 23:00"
  expect diversion(route, 0, "ab1 ab2 ac", "22:46") == "ab1 22:46, bc1 22:58, misses B"
}

test "a train leaves its planned track where another train holds that" {
  expect diversion("ab2 bc2", 0, "bc2", "04:00") == "ab2 22:00, bc1 22:10"
  expect diversion("ab2 bc2", 0, "bc2", "04:00", "22:05,B,ab2") == "ab1 22:00, bc1 22:10"
}

test "a train waits for another to keep a stop, and drops it if that takes too long" {
  expect diversion("ab1 +2 bc1", 8, "bc1", "04:00", "22:10,C,bc2") == "ab1 22:00, bc2 22:20"
  expect diversion("ab1 +2 bc1", 7, "bc1", "04:00", "22:10,C,bc2") == "ac 22:00, misses B"
}
