// A small railway for the tests. Every section is wired, apart from those through D.
//
//          W
//     aw /   \ wc        15 minutes each
//       A - B - C        ab and bc, 10 minutes each
//     ad \   / dc        12 minutes each
//          D
import ./calendar
import ./closures { Closures }
import ./czech_time
import ./model { Trial }
import ./routes { Leg, Railway }
import ./timetable { Train }
import ./track { Track }
import ./traffic { Traffic }

pub const track_csv = """
  section,from,to,minutes,wired
  ab,A,B,10,yes
  bc,B,C,10,yes
  aw,A,W,15,yes
  wc,W,C,15,yes
  ad,A,D,12,no
  dc,D,C,12,no
  """

pub const trains_header = "train,traction,date,departs,from,route,max_delay\n"
pub const closures_header = "request,crew,section,first_date,last_date,from,until\n"

pub fn small_track() -> Track { Track.read(track_csv) }

pub fn train(row: Str) -> Train { timetable.read("{trains_header}{row}", small_track())[0] }

// A time on 7.1.2027.
pub fn at(clock: Str) -> Moment {
  czech_time.read_moment(calendar.read_date("7.1.2027"), clock)
}

pub fn describe(legs: [Leg]) -> Text {
  track = small_track()
  legs
    .map(leg => {
      times = "{czech_time.show_time(leg.enters)}-{czech_time.show_time(leg.leaves)}"
      "{track.sections[leg.section].name} {times}"
    })
    .join(", ")
}

// Makes a request of each line such as "ab 20:00 21:00", on 7.1.2027.
pub fn closed(lines: [Str]) -> Railway {
  var rows = ""
  for number, line in lines {
    [section, from, until] = line.words().list() else panic("a line has three words")
    rows.add("V{number},crew,{section},7.1.2027,,{from},{until}\n")
  }

  requested(rows)
}

// Gives a train the track for each line such as "22:00,A,ab bc", with a headway of three minutes.
pub fn holding(lines: [Str]) -> Traffic {
  var traffic = Traffic(3m)
  for id, line in lines { traffic.hold(id, train("T,diesel,7.1.2027,{line},0").plan) }
  traffic
}

// Reads rows of the closures file.
pub fn requested(rows: Str) -> Railway {
  track = small_track()
  Railway { closures: Closures.read("{closures_header}{rows}", track), track }
}

// Reads a trial of the model as the program would.
pub fn read_trial(trial: Trial) -> (Railway, Train) {
  track = Track.read(trial.track_csv())
  trains = timetable.read(trial.trains_csv(), track)
  closures = Closures.read(trial.closures_csv(), track)
  (Railway { track, closures }, trains[0])
}
