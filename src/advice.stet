// Decides what becomes of each train if every request goes ahead.
import ./judging { Verdict, is_dangerous, is_right, judge_alone, legs_to_run, names_causes }
import ./routes { Railway }
import ./timetable { Train }
import ./turns { take_turns }

// Returns a verdict for each train, in the same order. Trains compete for track only if there's a
// headway.
pub fn advise(railway: Railway, trains: [Train], headway: Duration? = none) -> List<Verdict> {
  proved require every train in trains { train.fits(railway.track) }

  claim result.size == trains.size
  claim every i, verdict in result {
    is_right(railway, railway.closures.all_requests(), trains[i], verdict)
  }

  claim every i, verdict in result { names_causes(railway, trains[i], verdict) }
  claim every i, verdict in result {
    every leg in legs_to_run(trains[i], verdict) { not is_dangerous(railway, trains[i], leg) }
  }

  // With a headway, all that `take_turns` promises is true of these verdicts.
  claim if headway is some(gap) {
    any take_turns(given, all, apart) returned verdicts {
      given == railway and all == trains and apart == gap and result == verdicts
    }
  } else {
    every verdict in result { verdict is not :crowded_out(_, _) }
  }

  if headway is some(gap) { return take_turns(railway, trains, gap) }
  in_force = railway.closures.all_requests()
  trains.map(train => judge_alone(railway, in_force, train))
}
