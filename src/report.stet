// Words the verdicts for a dispatcher.
import printf
import unicode
import ./advice { Finding }
import ./blocking { Blockage }
import ./closures { Closures, RequestId }
import ./czech_time { show, show_date, show_time }
import ./diversions { Diversion }
import ./nights { Night }
import ./routes { Leg, Railway, arrival }
import ./timetable { Train, TrainId, departure_key }
import ./track { Track }

// Lists the stranded trains, the crowded-out ones and the diverted ones, each in the order of the
// findings. The headway and the night only change the first line.
pub fn advisory(
  railway: Railway,
  trains: [Train],
  findings: [Finding],
  headway: Duration?,
  night: Night?,
) -> Text {
  var stranded = List<Text>(), crowded_out = List<Text>(), diverted = List<Text>()
  for found in findings {
    train = trains[found.train]
    match found.verdict {
      :as_planned => {}
      :diverted(diversion, causes) =>
        diverted.push(paragraph(diverted_lines(railway, train, diversion, causes)))
      :crowded_out(taken_by, causes) =>
        crowded_out.push(paragraph(crowded_out_lines(railway, trains, train, taken_by, causes)))
      :stranded(blockage) => stranded.push(paragraph(stranded_lines(railway, train, blockage)))
    }
  }

  as_planned = findings.count(found => found.verdict is :as_planned)
  crowded_count = if headway is none {
    ""
  } else {
    "{crowded_out.size.with_commas()} crowded out, "
  }

  summary: List<Text> = [
    "Advisory for {subject(railway.closures, findings.size, night)}: "
      + "{stranded.size.with_commas()} stranded, {crowded_count}{diverted.size.with_commas()} diverted, "
      + "{as_planned.with_commas()} as planned.\n",
  ]

  (summary + stranded + crowded_out + diverted).join("\n")
}

// As in "the night of 7.1.2027, 4 trains and 3 requests".
fn subject(closures: Closures, train_count: Int, night: Night?) -> Text {
  (when, request_count) = if night?.period() is some(period) {
    ("the night of {show_date(period.start)}, ", closures.requests_during(period).size)
  } else {
    ("", closures.requests.size)
  }

  trains = train_count.with_noun("train", "trains")
  "{when}{trains} and {request_count.with_noun("request", "requests")}"
}

// Names come from the crews' files, so they mustn't be able to forge a line or drive the terminal.
fn paragraph(lines: [Text]) -> Text {
  lines.map(line => printf.replace_control_chars(line) + "\n").join("")
}

fn heading(track: Track, train: Train) -> Text {
  trip = train.trip
  "{train.name} ({trip.traction.name}), {show(trip.departs)} "
    + "from {track.stations[trip.origin].name} to {track.stations[trip.destination].name}"
}

fn stranded_lines(railway: Railway, train: Train, blockage: Blockage) -> List<Text> {
  var lines: List<Text> = [
    "STRANDED {heading(railway.track, train)}",
    "  No route arrives by {show(train.trip.deadline)}, {lateness(train, train.trip.deadline)}",
  ]

  for set in blockage.sets {
    how = if set.size == 1 { "Blocked outright" } else { "Blocked together" }
    lines.push("  {how} by: {names(railway.closures, set)}")
  }

  lines.push(
    if blockage.remedies.is_empty() {
      "  No single withdrawal frees it"
    } else {
      "  Freed by withdrawing any one of: {names(railway.closures, blockage.remedies)}"
    }
  )

  lines
}

fn crowded_out_lines(
  railway: Railway,
  trains: [Train],
  train: Train,
  taken_by: Set<TrainId>,
  causes: Set<RequestId>,
) -> List<Text> {
  others = taken_by.keys()
    .sorted_by(other => departure_key(trains, other))
    .map(other => "{trains[other].name} ({show(trains[other].trip.departs)})")

  [
    "CROWDED OUT {heading(railway.track, train)}",
    "  Planned route closed by: {names(railway.closures, causes)}",
    "  No free route arrives by {show(train.trip.deadline)}, {lateness(train, train.trip.deadline)}",
    "  Track taken by: {others.join(", ")}",
  ]
}

fn diverted_lines(
  railway: Railway,
  train: Train,
  diversion: Diversion,
  causes: Set<RequestId>,
) -> List<Text> {
  arrives = arrival(diversion.legs)
  var lines: List<Text> = [
    "DIVERTED {heading(railway.track, train)}",
    "  Planned route closed by: {names(railway.closures, causes)}",
    "  Arrives {show(arrives)}, {lateness(train, arrives)}",
  ]

  missed = diversion.missed_stops.map(station => railway.track.stations[station].name)
  if not missed.is_empty() {
    lines.push("  Stops dropped or cut short: {missed.join(", ")}")
  }

  lines + itinerary(railway.track, train.trip.departs, diversion.legs)
}

// A wait, or a run over one section.
data Row { start: Moment, end: Moment, section: Text, place: Text }

fn Row.cells(self, needs_dates: Bool) -> List<Text> {
  if needs_dates { return [show(@start), show(@end), @section, @place] }
  [show_time(@start), show_time(@end), @section, @place]
}

fn itinerary(track: Track, departs: Moment, legs: [Leg]) -> List<Text> {
  var rows = List<Row>(), ready = departs
  for leg in legs {
    from = track.stations[leg.from].name
    if ready < leg.enters {
      rows.push(Row { start: ready, end: leg.enters, section: "(wait)", place: from })
    }

    section = track.sections[leg.section].name
    to = track.stations[leg.to].name
    rows.push(Row { start: leg.enters, end: leg.leaves, section, place: "{from} to {to}" })
    ready = leg.leaves
  }

  // Without dates, a wait of 26 hours would read as one of two.
  needs_dates = rows.any(row => row.end - row.start >= 12h)
  unicode.format_table(rows.map(row => row.cells(needs_dates)), [])
    .lines()
    .map(line => "    {line}")
}

fn lateness(train: Train, arrives: Moment) -> Text {
  minutes = (arrives - arrival(train.plan)) / 1m
  if minutes > 0 {
    "{minutes} min late"
  } else if minutes < 0 {
    "{-minutes} min early"
  } else {
    "on time"
  }
}

// Lists the requests in the order of their file.
fn names(closures: Closures, ids: Set<RequestId>) -> Text {
  ids.keys()
    .sorted()
    .map(id => "{closures.requests[id].name} ({closures.requests[id].crew})")
    .join(", ")
}
