import ./samples { at, train }

// A run over ab, which takes 10 minutes.
fn run(from: Str, departs: Str) -> List<Leg> {
  train("T,diesel,7.1.2027,{departs},{from},ab,0").plan
}

// Whether a train can enter ab, if another leaves A by it at 22:00.
fn can_enter(from: Str, departs: Str, headway: Duration) -> Bool {
  var traffic = Traffic(headway)
  traffic.hold(0, run("A", "22:00"))
  traffic.in_the_way(run(from, departs)[0]).is_empty()
}

test "oncoming trains may touch but not overlap, whatever the headway" {
  headway = each(1m, 60m)
  expect can_enter("B", each("21:50", "22:10"), headway)
  expect not can_enter("B", each("21:51", "22:00", "22:09"), headway)
}

test "trains in one direction may share a section, a headway apart" {
  expect can_enter("A", each("21:57", "22:03"), 3m)
  expect not can_enter("A", each("21:58", "22:00", "22:02"), 3m)
}

test "a headway still counts once the section is empty" {
  expect can_enter("A", each("21:00", "23:00"), 60m)
  expect not can_enter("A", each("21:01", "22:59"), 60m)
}

test "a train that's released leaves the others' holds as they were" {
  var traffic = Traffic(3m)
  for id in 0..3 { traffic.hold(id, run("A", "22:00")) }
  traffic.release(1)
  expect traffic.in_the_way(run("B", "22:00")[0]).map(hold => hold.train) == [0, 2]
}

data Drawn { is_on_bc: Bool, is_back: Bool, minute: u8 }

fn Drawn.leg(self) -> Leg {
  (from, section) = if @is_on_bc {
    (if @is_back { "C" } else { "B" }, "bc")
  } else {
    (if @is_back { "B" } else { "A" }, "ab")
  }

  leg = train("T,diesel,7.1.2027,22:00,{from},{section},0").plan[0]
  enters = at("22:00") + Int(@minute) * 1m
  Leg { ..leg, enters, leaves: enters + 10m }
}

type Minutes = Int where 1 <= it <= 60

test "every train in the way is found, in whatever order they took the track" (
  held: List<Drawn>,
  next: Drawn,
  headway: Minutes,
) {
  var traffic = Traffic(headway * 1m), expected = List<TrainId>()
  for id, other in held {
    traffic.hold(id, [other.leg()])
    apart = (Int(other.minute) - Int(next.minute)).abs()
    needed = if other.is_back == next.is_back { headway } else { 10 }
    if other.is_on_bc == next.is_on_bc and apart < needed { expected.push(id) }
  }

  expect traffic.in_the_way(next.leg()).map(hold => hold.train).sorted() == expected
}
