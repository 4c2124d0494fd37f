// closure-check [--headway N] [--night DATE] TRACK TRAINS CLOSURES
import cli
import io
import system
import ./advice
import ./closures { Closures }
import ./input { Mistake, mistake }
import ./nights { Night }
import ./report
import ./routes { Railway }
import ./timetable { Train }
import ./track { Track }

type Headway = Int where 1 <= it <= 60

// Lists the trains that track closures would divert or strand, and the requests responsible.
data Options {
  track: cli.File,     // CSV: section, from, to, minutes, wired
  trains: cli.File,    // CSV: train, traction, date, departs, from, route, max_delay
  closures: cli.File,  // CSV: request, crew, section, first_date, last_date, from, until
  headway: Headway?,   // keep diversions clear of other trains, and N minutes behind them
  night: Text?,        // list only the trains that depart from noon on DATE to the next noon
}

Options is cli.Cli {
  track as "TRACK",
  trains as "TRAINS",
  closures as "CLOSURES",
  headway as "--headway N",
  night as "--night DATE"
}

table Outcome | exit_code: u8 {
  all_run     | 0
  some_stuck  | 1
  bad_input   | 2
  output_lost | 3
}

fn read_file<T: Owned>(file: cli.File, parse: fn(Str) -> T fails Mistake) -> T {
  text = io.read_text(file.path()) catch e { fail mistake("{e.unquoted()}") }
  parse(text) catch e { fail mistake("{file.text()}: {e.message}") }
}

fn read_inputs(options: Options) -> (Railway, List<Train>) {
  track = read_file(options.track, text => Track.read(text))
  trains = read_file(options.trains, text => timetable.read(text, track))
  closures = read_file(options.closures, text => Closures.read(text, track))
  (Railway { track, closures }, trains)
}

fn give_up(outcome: Outcome, message: Str) -> u8 {
  io.report(outcome.exit_code, "closure-check: {system.unquoted_line(message)}")
}

fn main() -> u8 {
  options = cli.read<Options>("closure-check") catch e { return cli.report(e) }
  night = options.night.map(text => Night.read(text)) catch e {
    return give_up(:bad_input, "--night: {e.message}")
  }

  (railway, trains) = read_inputs(options) catch e { return give_up(:bad_input, e.message) }
  headway = options.headway.map(minutes => minutes * 1m)
  findings = advice.advise(railway, trains, nights.trains_of(night, trains), headway)
  io.write_stdout(report.advisory(railway, trains, findings, headway, night)) catch e {
    return give_up(:output_lost, "the list is incomplete: {e}")
  }

  any_stuck = findings.any(found => found.verdict is :stranded(_) | :crowded_out(_, _))
  outcome: Outcome = if any_stuck { :some_stuck } else { :all_run }
  outcome.exit_code
}
