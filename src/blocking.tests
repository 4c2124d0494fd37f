import ./model { Trial }
import ./samples { closed, read_trial, train }

// Each set lists the positions of its lines. The train leaves A for C at 22:00.
fn blamed(traction: Str, lines: [Str]) -> List<List<Int>> {
  railway = closed(lines)
  numbered_sets(railway, train("T,{traction},7.1.2027,22:00,A,ab bc,30").trip)
}

fn numbered_sets(railway: Railway, trip: Trip) -> List<List<Int>> {
  sets = blocking_sets(railway, railway.closures.all_requests(), trip)
  sets.map(set => set.map(request => Int(request)).sorted()).sorted()
}

test "closures that are harmless alone strand a train together" {
  lines = ["ab 21:00 04:00", "ad 21:00 04:00", "wc 21:00 04:00"]
  expect blamed("electric", lines) == [[0, 2]]
  expect blamed("diesel", lines) == [[0, 1, 2]]
  expect blamed("diesel", lines[1..]).is_empty()
}

test "closures of one section combine if the gap between them is too short" {
  expect blamed("electric", ["aw 21:00 04:00", "ab 21:00 22:10", "ab 22:19 04:00"]) == [[0, 1, 2]]
  expect blamed("electric", ["aw 21:00 04:00", "ab 21:00 22:10", "ab 22:20 04:00"]).is_empty()
}

test "a train that's blocked twice over has two sets" {
  lines = ["ab 21:00 04:00", "aw 21:00 04:00", "bc 21:00 04:00", "wc 21:00 04:00"]
  expect blamed("electric", lines) == [[0, 1], [2, 3]]
}

test "in the model, each set strands the train, needs every member, and leaves nothing that does" {
  var combinations = 0
  for seed in 0..1000 {
    trial = Trial.from_seed(u32(seed))
    (railway, planned) = read_trial(trial)
    var unnamed = List.filled_by(model.request_count, request => request)
    for set in numbered_sets(railway, planned.trip) {
      expect trial.first_arrival(set) is none
      for member in set {
        expect trial.first_arrival(set.filter(other => other != member)) is not none
        expect unnamed.has(member)
      }

      unnamed.retain(request => not set.has(request))
      if set.size > 1 { combinations += 1 }
    }

    expect trial.first_arrival(unnamed) is not none
  }

  expect combinations > 100
}
