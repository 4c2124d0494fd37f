// A small railway for the tests. Every section is wired, apart from those through D.
//
//          W
//     aw /   \ wc        15 minutes each
//       A - B - C        ab and bc, 10 minutes each
//     ad \   / dc        12 minutes each
//          D
import ./calendar
import ./closures { Closures }
import ./czech_time
import ./input { Mistake }
import ./model { Trial }
import ./routes { Leg, Railway }
import ./timetable { Train }
import ./track { Track }
import ./traffic { Traffic }
import ./week { Week }

pub const track_csv = """
  section,from,to,minutes,wired
  ab,A,B,10,yes
  bc,B,C,10,yes
  aw,A,W,15,yes
  wc,W,C,15,yes
  ad,A,D,12,no
  dc,D,C,12,no
  """

pub const trains_header = "train,traction,date,departs,from,route,max_delay\n"
pub const closures_header = "request,crew,section,first_date,last_date,from,until\n"

pub fn small_track() -> Track { Track.read(track_csv) }

// Here and below, `sections` is a track file to use in place of the small railway's.
pub fn train(row: Str, sections: Str = track_csv) -> Train {
  timetable.read("{trains_header}{row}", Track.read(sections))[0]
}

pub fn describe(legs: [Leg], sections: Str = track_csv) -> Text {
  track = Track.read(sections)
  legs
    .map(leg => {
      times = "{czech_time.show_time(leg.enters)}-{czech_time.show_time(leg.leaves)}"
      "{track.sections[leg.section].name} {times}"
    })
    .join(", ")
}

// Makes a request of each line such as "ab 20:00 21:00", on 7.1.2027.
pub fn closed(lines: [Str], sections: Str = track_csv) -> Railway {
  var rows = ""
  for number, line in lines {
    [section, from, until] = line.words().list() else panic("a line has three words")
    rows.add("V{number},crew,{section},7.1.2027,,{from},{until}\n")
  }

  requested(rows, sections)
}

// Gives a train the track for each line such as "22:00,A,ab bc", with a headway of three minutes.
pub fn holding(lines: [Str], sections: Str = track_csv) -> Traffic {
  var traffic = Traffic(3m)
  for id, line in lines {
    traffic.hold(id, train("T,diesel,7.1.2027,{line},0", sections).plan)
  }

  traffic
}

// Reads rows of the closures file.
pub fn requested(rows: Str, sections: Str = track_csv) -> Railway {
  read_railway(sections, "{closures_header}{rows}")
}

fn read_railway(track_file: Str, closures_file: Str) -> Railway {
  track = Track.read(track_file)
  Railway { closures: Closures.read(closures_file, track), track }
}

// Reads a model's files as the program would.
pub fn read_trial(trial: Trial) -> (Railway, Train) {
  railway = read_railway(trial.track_csv(), trial.closures_csv())
  trains = timetable.read(trial.trains_csv(), railway.track)
  (railway, trains[0])
}

pub fn read_week(week: Week) -> (Railway, List<Train>) {
  railway = read_railway(week.track_csv(), week.closures_csv)
  trains = timetable.read(week.trains_csv(), railway.track)
  (railway, trains)
}

// A time on 7.1.2027.
pub fn at(clock: Str) -> Moment {
  czech_time.read_moment(calendar.read_date("7.1.2027"), clock)
}

// What a reader says is wrong with this text, or else "accepted".
pub fn complaint<T: Owned>(parse: fn(Str) -> T fails Mistake, text: Str) -> Text {
  _ = parse(text) catch e { return e.message }
  "accepted"
}
