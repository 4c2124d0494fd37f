import ./model { Trial }
import ./samples { at, closed, describe, read_trial, train }

fn verdict_with(lines: [Str]) -> Verdict {
  advise(closed(lines), [train("T,electric,7.1.2027,22:00,A,ab +5 bc,30")])[0]
}

test "work that's over while the train stands at a station doesn't disturb it" {
  expect verdict_with(["ab 22:10 04:00", "bc 21:00 22:15"]) is :as_planned
}

test "a request isn't a remedy if another would block the same line" {
  expect verdict_with(["ab 21:00 04:00", "bc 21:00 04:00", "aw 21:00 04:00"]) is :stranded(blockage)
    and blockage.remedies == Set.of([RequestId(2)])
}

test "a train that's blocked three times over gets all three sets" {
  lines = ["ab", "aw", "bc", "wc", "ab", "wc"].map(section => "{section} 21:00 04:00")
  :stranded(blockage) = verdict_with(lines.map(line => line[..])) else panic("it has no route")
  expect blockage.sets.size == 3 and blockage.remedies.is_empty()
  expect blockage.sets.flat_map(set => set.map(request => Int(request))).sorted()
    == [0, 1, 2, 3, 4, 5]
}

// Each row is such as "22:00,A,ab,30". The only way between B and C is closed from 22:15 to 22:30.
fn outcomes(rows: [Str]) -> List<Text> {
  trains = rows.map(row => train("T,electric,7.1.2027,{row}"))
  advise(closed(["aw 21:00 04:00", "bc 22:15 22:30"]), trains, 3m).map(verdict => match verdict {
    :as_planned => "as planned"
    :diverted(diversion, _) => describe(diversion.legs)
    :crowded_out(taken_by, _) => "taken by {taken_by.keys().sorted()}"
    :stranded(_) => "stranded"
  })
}

test "a plan that's kept holds its track against a train that departs earlier" {
  expect outcomes(["22:20,B,bc,30", "22:35,C,bc,0"]) == ["bc 22:45-22:55", "as planned"]
}

test "trains take turns by departure, and by the file on a tie" {
  expect outcomes(["22:21,B,bc,30", "22:21,B,bc,30", "22:20,B,bc,30"])
    == ["bc 22:33-22:43", "bc 22:36-22:46", "bc 22:30-22:40"]
}

test "a diversion isn't moved for a later train, which then holds no track" {
  expect outcomes(["22:20,B,bc,60", "22:21,C,bc,18", "22:22,C,bc,18"])
    == ["bc 22:30-22:40", "taken by [0]", "bc 22:40-22:50"]
}

test "a stranded train holds nothing of its plan" {
  expect outcomes(["22:25,C,bc,0", "22:26,B,bc,4"]) == ["stranded", "bc 22:30-22:40"]
}

fn minute(moment: Moment) -> Int { (moment - at("23:30")) / 1m }

fn is_plan_open(trial: Trial, granted: [Int]) -> Bool {
  leaves_stop = trial.links[0].minutes + trial.stop
  trial.can_enter(granted, 0, 0)
    and trial.can_enter(granted, 1, leaves_stop)
    and trial.can_enter(granted, 2, leaves_stop + trial.links[1].minutes)
}

test "the verdict is the model's" (seed: u32) {
  trial = Trial.from_seed(seed)
  (railway, planned) = read_trial(trial)
  granted = List.filled_by(model.request_count, request => request)
  verdict = advise(railway, [planned])[0]
  expect (verdict is :as_planned) == is_plan_open(trial, granted)
  expect (verdict is :stranded(_)) == (trial.first_arrival(granted) is none)
  match verdict {
    :as_planned => {}
    :diverted(diversion, _) => for leg in diversion.legs {
      expect trial.can_enter(granted, Int(leg.section), minute(leg.enters))
      expect 0 <= minute(leg.enters) and minute(leg.leaves) <= trial.deadline()
    }
    :crowded_out(_, _) => panic("a train that's alone has all the track")
    :stranded(blockage) => for request in granted {
      expect blockage.remedies.has(RequestId(request))
        == (trial.first_arrival(granted.filter(other => other != request)) is not none)
    }
  }
}
