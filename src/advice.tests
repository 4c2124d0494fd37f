import ./closures { RequestId }
import ./model { Trial }
import ./samples { at, closed, read_trial, train }

fn verdict_with(lines: [Str]) -> Verdict {
  advise(closed(lines), [train("T,electric,7.1.2027,22:00,A,ab +5 bc,30")], listed: [0])[0].verdict
}

test "work that's over while the train stands at a station doesn't disturb it" {
  expect verdict_with(["ab 22:10 04:00", "bc 21:00 22:15"]) is :as_planned
}

test "a request isn't a remedy if another would block the same line" {
  expect verdict_with(["ab 21:00 04:00", "bc 21:00 04:00", "aw 21:00 04:00"]) is :stranded(blockage)
    and blockage.remedies == Set.of([RequestId(2)])
}

test "a train that's blocked three times over gets all three sets" {
  lines = ["ab", "aw", "bc", "wc", "ab", "wc"].map(section => "{section} 21:00 04:00")
  :stranded(blockage) = verdict_with(lines.map(line => line[..])) else panic("it has no route")
  expect blockage.sets.size == 3 and blockage.remedies.is_empty()
  expect blockage.sets.flat_map(set => set.map(request => Int(request))).sorted()
    == [0, 1, 2, 3, 4, 5]
}

fn minute(moment: Moment) -> Int { (moment - at("23:30")) / 1m }

fn is_plan_open(trial: Trial, granted: [Int]) -> Bool {
  leaves_stop = trial.links[0].minutes + trial.stop
  trial.can_enter(granted, 0, 0)
    and trial.can_enter(granted, 1, leaves_stop)
    and trial.can_enter(granted, 2, leaves_stop + trial.links[1].minutes)
}

test "the verdict is the model's" (seed: u32) {
  trial = Trial.from_seed(seed)
  (railway, planned) = read_trial(trial)
  granted = List.filled_by(model.request_count, request => request)
  verdict = advise(railway, [planned], listed: [0])[0].verdict
  expect (verdict is :as_planned) == is_plan_open(trial, granted)
  expect (verdict is :stranded(_)) == (trial.first_arrival(granted) is none)
  match verdict {
    :as_planned => {}
    :diverted(diversion, _) => for leg in diversion.legs {
      expect trial.can_enter(granted, Int(leg.section), minute(leg.enters))
      expect 0 <= minute(leg.enters) and minute(leg.leaves) <= trial.deadline()
    }
    :crowded_out(_, _) => panic("a train that's alone has all the track")
    :stranded(blockage) => for request in granted {
      expect blockage.remedies.has(RequestId(request))
        == (trial.first_arrival(granted.filter(other => other != request)) is not none)
    }
  }
}
