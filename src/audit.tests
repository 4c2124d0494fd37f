// Checks each line of a printed advisory against the model of the week that it's about.
import ./week { Passage, Run, Week }

// Returns the exit code that goes with the list.
pub fn check(week: Week, printed: Str) -> Int {
  runs = week.runs.sorted_by(run => run.start().1)
  stranded = runs.filter(run => week.strands(week.requests, run))
  kept = runs.filter(run => week.in_the_way(run).is_empty())
  paragraphs = printed.split_text("\n\n").map(paragraph => paragraph.lines())
  for i, run in stranded { check_stranded(week, run, paragraphs[1 + i]) }

  // There may be several fastest routes, so each train is judged against those that were printed.
  var turn = Week { ..week, held: kept.flat_map(run => planned_passages(run)) }
  crowded_count = paragraphs.count(lines => lines[0].starts_with("CROWDED OUT"))
  var crowded_out = 0, diverted = 0
  for run in runs.filter(run => not stranded.has(run) and not kept.has(run)) {
    if turn.strands(week.requests, run) {
      check_crowded_out(turn, run, paragraphs[1 + stranded.size + crowded_out])
      crowded_out += 1
    } else {
      lines = paragraphs[1 + stranded.size + crowded_count + diverted]
      passages = check_diverted(turn, run, lines)
      turn.held.extend(passages)
      diverted += 1
    }
  }

  counts = Counts {
    trains: runs.size,
    requests: week.requests.size,
    stranded: stranded.size,
    crowded_out,
    diverted,
    kept: kept.size,
  }

  expect paragraphs[0].join("\n") == first_line(week, none, counts)
  expect paragraphs.size == 1 + stranded.size + crowded_out + diverted

  counts.exit_code()
}

// The paragraphs after the first line, one for each disrupted train.
pub fn entries(printed: Str) -> List<Text> {
  printed.split_text("\n\n").map(paragraph => "{paragraph.trim()}").split_off(1)
}

// Checks one night's list against the whole week's, which has been checked already. Returns the
// exit code that goes with it.
pub fn check_night(week: Week, whole: Str, night: Int, printed: Str) -> Int {
  runs = week.runs.filter(run => week.season.night(run.start().1) == night)
  listed = entries(whole).filter(entry => runs.any(run => entry.contains(heading(week, run))))
  expect entries(printed) == listed

  counts = Counts {
    trains: runs.size,
    requests: week.requests.count(request => week.is_at_work(request, night)),
    stranded: listed.count(entry => entry.starts_with("STRANDED")),
    crowded_out: listed.count(entry => entry.starts_with("CROWDED OUT")),
    diverted: listed.count(entry => entry.starts_with("DIVERTED")),
    kept: runs.count(run => week.in_the_way(run).is_empty()),
  }

  expect printed.split_text("\n\n").first()?.trim() == first_line(week, night, counts)

  counts.exit_code()
}

data Counts {
  trains: Int,
  requests: Int,
  stranded: Int,
  crowded_out: Int,
  diverted: Int,
  kept: Int,
}

fn Counts.exit_code(self) -> Int {
  if @stranded + @crowded_out == 0 { 0 } else { 1 }
}

fn first_line(week: Week, night: Int?, counts: Counts) -> Text {
  when = if night is some(number) { "the night of {week.season.date(number)}, " } else { "" }
  trains = counts.trains.with_noun("train", "trains")
  requests = counts.requests.with_noun("request", "requests")
  "Advisory for {when}{trains} and {requests}: {counts.stranded} stranded, "
    + (if week.headway is none { "" } else { "{counts.crowded_out} crowded out, " })
    + "{counts.diverted} diverted, {counts.kept} as planned."
}

fn planned_passages(run: Run) -> List<Passage> {
  run.steps.map(step => Passage {
    train: run.name,
    link: step.link,
    from: step.from,
    enters: step.enters,
  })
}

fn heading(week: Week, run: Run) -> Text {
  (origin, departs) = run.start()
  "{run.name} ({run.traction()}), {week.season.show(departs)} from {origin} to {run.destination}"
}

fn arrival(week: Week, run: Run, minute: Int) -> Text {
  shown = week.season.show(minute)
  if minute == run.arrives { return "{shown}, on time" }
  "{shown}, {(minute - run.arrives).abs()} min {if minute > run.arrives { "late" } else { "early" }}"
}

fn without(names: [Text], left_out: Str) -> List<Text> { names.filter(name => name != left_out) }

fn check_stranded(week: Week, run: Run, lines: [Str]) {
  expect lines[0] == "STRANDED {heading(week, run)}"
  expect lines[1] == "  No route arrives by {arrival(week, run, run.deadline)}"

  // There may be several right answers, so the sets are judged as they're printed.
  var unnamed = copy week.requests
  for line in lines[2..lines.size - 1] {
    set = unnamed.filter(request => line.contains(request))
    expect line
      == "  Blocked {if set.size == 1 { "outright" } else { "together" }} by: {set.join(", ")}"
    expect week.strands(set, run)
    for member in set { expect not week.strands(without(set, member), run) }
    unnamed.retain(request => not set.has(request))
  }

  expect not week.strands(unnamed, run)
  remedies = week.requests.filter(request => not week.strands(without(week.requests, request), run))
  expect lines[lines.size - 1]
    == if remedies.is_empty() {
      "  No single withdrawal frees it"
    } else {
      "  Freed by withdrawing any one of: {remedies.join(", ")}"
    }
}

fn label(week: Week, run: Run) -> Text { "{run.name} ({week.season.show(run.start().1)})" }

fn is_kept_out_by(week: Week, run: Run, trains: [Text]) -> Bool {
  Week { ..week, held: week.held.filter(passage => trains.has(passage.train)) }.strands(
    week.requests, run,
  )
}

fn check_crowded_out(week: Week, run: Run, lines: [Str]) {
  expect lines.size == 4 and lines[0] == "CROWDED OUT {heading(week, run)}"
  expect lines[1] == "  Planned route closed by: {week.in_the_way(run).join(", ")}"
  expect lines[2] == "  No free route arrives by {arrival(week, run, run.deadline)}"

  named = week.runs
    .sorted_by(other => other.start().1)
    .filter(other => lines[3].contains(label(week, other)))
  expect lines[3] == "  Track taken by: {named.map(other => label(week, other)).join(", ")}"
  trains = named.map(other => other.name)
  expect is_kept_out_by(week, run, trains)
  for train in trains { expect not is_kept_out_by(week, run, without(trains, train)) }
}

// Returns the track that the diversion takes.
fn check_diverted(week: Week, run: Run, lines: [Str]) -> List<Passage> {
  expect lines[0] == "DIVERTED {heading(week, run)}"
  expect lines[1] == "  Planned route closed by: {week.in_the_way(run).join(", ")}"

  var calls = calls_of(week, run)
  waiting = week.along_plan(run, calls.arrives)
  if waiting?.last() is some(last) {
    calls = Calls { made: [], missed: [], arrives: last.enters + week.links[last.link].minutes }
  }

  expect lines[2] == "  Arrives {arrival(week, run, calls.arrives)}"
  var rows = lines[3..]
  if not calls.missed.is_empty() {
    expect rows[0] == "  Stops dropped or cut short: {calls.missed.join(", ")}"
    rows = rows[1..]
  }

  passages = check_itinerary(week, run, calls, rows)
  expect waiting is none or waiting == passages
  passages
}

// A stretch of time that starts at a station: a stop, a wait, or a run over one section.
data Span { station: Int, start: Int, end: Int }

data Calls { made: List<Span>, missed: List<Text>, arrives: Int }

// The train makes each stop in turn if it can still arrive in time, by the fastest way.
fn calls_of(week: Week, run: Run) -> Calls {
  var made = List<Span>(), missed = List<Text>(), place = run.start()
  for step in run.steps.filter(step => step.stop > 0) {
    if week.first_arrival(week.requests, run, place, step.from) is some(start) {
      end = max(start + step.stop, step.enters)
      if week.first_arrival(week.requests, run, (step.from, end), run.destination) is not none {
        made.push(Span { station: step.from, start, end })
        place = (step.from, end)
        continue
      }
    }

    missed.push("{step.from}")
  }

  // If its last stops are at its destination, its last section ends as the first of those starts.
  last_away = made.find_last_where(stop => stop.station != run.destination) else -1
  arrives = made.get(last_away + 1)?.start
    else week.first_arrival(week.requests, run, place, run.destination)
    else panic("the train isn't stranded")
  Calls { made, missed, arrives }
}

fn may_mean(week: Week, cell: Str, minute: Int) -> Bool {
  cell == week.season.show_time(minute) or cell == week.season.show(minute)
}

// Drives the train as the rows say. A time with no date means the next that the clocks show it.
fn check_itinerary(week: Week, run: Run, calls: Calls, rows: [Str]) -> List<Passage> {
  var passages = List<Passage>()
  var station = run.start().0, now = run.start().1, waits = List<Span>()
  for row in rows {
    cells = row.split_text("  ").map(cell => cell.trim()).filter(cell => not cell.is_empty())
    [from, until, section, place] = cells else panic("a row has four cells")
    expect may_mean(week, from, now) and run.may_leave(station)

    start = now
    now += 1
    while now <= run.deadline and not may_mean(week, until, now) { now += 1 }
    if section == "(wait)" {
      expect place == "{station}"
      waits.push(Span { station, start, end: now })
      continue
    }

    link = section.trim_prefix("s").to_int() else panic("a section is named by its number")
    to = week.links[link].other_end(station) else panic("the itinerary doesn't join up")
    expect place == "{station} to {to}"
    leg = Span { station, start, end: now }
    expect can_run(week, run, link, leg, to)

    // It only leaves the planned tracks if none of them would do.
    expect run.steps.any(step => step.link == link)
      or not run.steps.any(step => can_run(week, run, step.link, leg, to))
    passages.push(Passage { train: run.name, link, from: station, enters: start })
    station = to
  }

  expect station == run.destination and now == calls.arrives and now <= run.deadline
  for stop in calls.made.filter(stop => stop.start < calls.arrives) {
    expect waits.any(
      wait => wait.station == stop.station and wait.start <= stop.start and stop.end <= wait.end
    )
  }

  passages
}

fn can_run(week: Week, run: Run, link: Int, leg: Span, to: Int) -> Bool {
  week.links_from(leg.station, run.is_electric).has(link)
    and week.links[link].other_end(leg.station) == to
    and week.links[link].minutes == leg.end - leg.start
    and week.is_free(week.requests, link, leg.station, leg.start)
}
