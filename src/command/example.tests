// Runs the real main, with the real glibc, on a simulated machine that has the example's files.
import server/scenarios { CommandResult, run_command, write_file }
import ../main
import ../samples { closures_header, trains_header }

pub const track_file: Str = embed "../../example/track.csv"
pub const trains_file: Str = embed "../../example/trains.csv"
pub const closures_file: Str = embed "../../example/closures.csv"
pub const advisory: Str = embed "../../example/advisory.txt"

pub fn with_example(scene: fn()) {
  scenarios.run(
    main.main,
    autostart: false,
    files: [("track", track_file), ("trains", trains_file), ("closures", closures_file)],
    scene,
  )
}

pub fn run_check(options: Str = "") -> CommandResult {
  run_command("{options} track trains closures")
}

// Runs these trains and requests on the example's track.
pub fn run_rows(options: Str, trains: Str, requests: Str) -> CommandResult {
  write_file("trains", "{trains_header}{trains}")
  write_file("closures", "{closures_header}{requests}")
  run_check(options)
}

// The example's rows for requests such as "V-101 V-207".
pub fn example_requests(names: Str) -> Text {
  closures_file.lines().filter(row => names.words().has(row.cut(',').0)).join("\n")
}
