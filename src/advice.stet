// Decides what becomes of the listed trains if every request goes ahead.
import ./judging {
  Verdict, is_dangerous, is_right, judge_alone, legs_to_run, names_causes, right_is_safe,
}
import ./routes { Railway }
import ./timetable { Train, TrainId }
import ./turns { take_turns }

pub data Finding { train: TrainId, verdict: Verdict }

// Returns a finding for each listed train, in the same order. Trains compete for track only if
// there's a headway. They're all judged then, since one that isn't listed may be in the way.
pub fn advise(
  railway: Railway,
  trains: [Train],
  listed: [TrainId],
  headway: Duration? = none,
) -> List<Finding> {
  proved require every train in trains { train.fits(railway.track) }
  proved require every id in listed { 0 <= id < trains.size }

  claim result.size == listed.size and every i, found in result { found.train == listed[i] }
  claim every found in result {
    is_right(railway, railway.closures.all_requests(), trains[found.train], found.verdict)
  }

  claim every found in result { names_causes(railway, trains[found.train], found.verdict) }
  claim every found in result {
    train = trains[found.train]
    every leg in legs_to_run(train, found.verdict) { not is_dangerous(railway, train, leg) }
  } by {
    right_is_safe(railway, railway.closures.all_requests(), trains[found.train], found.verdict)
  }

  // With a headway, all that `take_turns` promises is true of these verdicts.
  claim if headway is some(gap) {
    any take_turns(given, all, apart) returned verdicts {
      (given == railway and all == trains and apart == gap)
        and every found in result { verdicts.get(found.train) == found.verdict }
    }
  } else {
    every found in result { found.verdict is not :crowded_out(_, _) }
  }

  if headway is some(gap) {
    verdicts = take_turns(railway, trains, gap)
    return listed.map(id => Finding { train: id, verdict: verdicts[id] })
  }

  in_force = railway.closures.all_requests()
  listed.map(id => Finding { train: id, verdict: judge_alone(railway, in_force, trains[id]) })
}
