// Checks each line of a printed advisory against the model of the week that it's about.
import ./week { Run, Week }

// Returns the exit code that goes with the list.
pub fn check(week: Week, printed: Str) -> Int {
  runs = week.runs.sorted_by(run => run.start().1)
  stranded = runs.filter(run => week.strands(week.requests, run))
  diverted = runs.filter(run => not stranded.has(run) and not week.in_the_way(run).is_empty())

  paragraphs = printed.split_text("\n\n").map(paragraph => paragraph.lines())
  trains = runs.size.with_noun("train", "trains")
  requests = week.requests.size.with_noun("request", "requests")
  summary = "Advisory for {trains} and {requests}: {stranded.size} stranded, "
    + "{diverted.size} diverted, {runs.size - stranded.size - diverted.size} as planned."
  expect paragraphs[0] == [summary[..]]
  expect paragraphs.size == 1 + stranded.size + diverted.size
  for i, run in stranded { check_stranded(week, run, paragraphs[1 + i]) }
  for i, run in diverted { check_diverted(week, run, paragraphs[1 + stranded.size + i]) }

  if stranded.is_empty() { 0 } else { 1 }
}

fn heading(week: Week, run: Run) -> Text {
  (origin, departs) = run.start()
  "{run.name} ({run.traction()}), {week.season.show(departs)} from {origin} to {run.destination}"
}

fn arrival(week: Week, run: Run, minute: Int) -> Text {
  shown = week.season.show(minute)
  if minute == run.arrives { return "{shown}, on time" }
  "{shown}, {(minute - run.arrives).abs()} min {if minute > run.arrives { "late" } else { "early" }}"
}

fn without(requests: [Text], withdrawn: Str) -> List<Text> {
  requests.filter(request => request != withdrawn)
}

fn check_stranded(week: Week, run: Run, lines: [Str]) {
  expect lines[0] == "STRANDED {heading(week, run)}"
  expect lines[1] == "  No route arrives by {arrival(week, run, run.deadline)}"

  // There may be several right answers, so the sets are judged as they're printed.
  var unnamed = copy week.requests
  for line in lines[2..lines.size - 1] {
    set = unnamed.filter(request => line.contains(request))
    expect line
      == "  Blocked {if set.size == 1 { "outright" } else { "together" }} by: {set.join(", ")}"
    expect week.strands(set, run)
    for member in set { expect not week.strands(without(set, member), run) }
    unnamed.retain(request => not set.has(request))
  }

  expect not week.strands(unnamed, run)
  remedies = week.requests.filter(request => not week.strands(without(week.requests, request), run))
  expect lines[lines.size - 1]
    == if remedies.is_empty() {
      "  No single withdrawal frees it"
    } else {
      "  Freed by withdrawing any one of: {remedies.join(", ")}"
    }
}

fn check_diverted(week: Week, run: Run, lines: [Str]) {
  expect lines[0] == "DIVERTED {heading(week, run)}"
  expect lines[1] == "  Planned route closed by: {week.in_the_way(run).join(", ")}"

  calls = calls_of(week, run)
  expect lines[2] == "  Arrives {arrival(week, run, calls.arrives)}"
  var rows = lines[3..]
  if not calls.missed.is_empty() {
    expect rows[0] == "  Stops dropped or cut short: {calls.missed.join(", ")}"
    rows = rows[1..]
  }

  check_itinerary(week, run, calls, rows)
}

// A stretch of time that starts at a station: a stop, a wait, or a run over one section.
data Span { station: Int, start: Int, end: Int }

data Calls { made: List<Span>, missed: List<Text>, arrives: Int }

// The train makes each stop in turn if it can still arrive in time, by the fastest way.
fn calls_of(week: Week, run: Run) -> Calls {
  var made = List<Span>(), missed = List<Text>(), place = run.start()
  for step in run.steps.filter(step => step.stop > 0) {
    if week.first_arrival(week.requests, run, place, step.from) is some(start) {
      end = max(start + step.stop, step.enters)
      if week.first_arrival(week.requests, run, (step.from, end), run.destination) is not none {
        made.push(Span { station: step.from, start, end })
        place = (step.from, end)
        continue
      }
    }

    missed.push("{step.from}")
  }

  // A plan may call at its destination on the way, and then the diversion ends there.
  arrives = made.first_where(stop => stop.station == run.destination)?.start
    else week.first_arrival(week.requests, run, place, run.destination)
    else panic("the train isn't stranded")
  Calls { made, missed, arrives }
}

fn may_mean(week: Week, cell: Str, minute: Int) -> Bool {
  cell == week.season.show_time(minute) or cell == week.season.show(minute)
}

// Drives the train as the rows say. A time with no date means the next that the clocks show it.
fn check_itinerary(week: Week, run: Run, calls: Calls, rows: [Str]) {
  var station = run.start().0, now = run.start().1, waits = List<Span>()
  for row in rows {
    cells = row.split_text("  ").map(cell => cell.trim()).filter(cell => not cell.is_empty())
    [from, until, section, place] = cells else panic("a row has four cells")
    expect may_mean(week, from, now) and station != run.destination

    start = now
    now += 1
    while now <= run.deadline and not may_mean(week, until, now) { now += 1 }
    if section == "(wait)" {
      expect place == "{station}"
      waits.push(Span { station, start, end: now })
      continue
    }

    link = section.trim_prefix("s").to_int() else panic("a section is named by its number")
    to = week.links[link].other_end(station) else panic("the itinerary doesn't join up")
    expect place == "{station} to {to}"
    leg = Span { station, start, end: now }
    expect can_run(week, run, link, leg, to)

    // It only leaves the planned tracks if none of them would do.
    expect run.steps.any(step => step.link == link)
      or not run.steps.any(step => can_run(week, run, step.link, leg, to))
    station = to
  }

  expect station == run.destination and now == calls.arrives and now <= run.deadline
  for stop in calls.made.filter(stop => stop.station != run.destination) {
    expect waits.any(
      wait => wait.station == stop.station and wait.start <= stop.start and stop.end <= wait.end
    )
  }
}

fn can_run(week: Week, run: Run, link: Int, leg: Span, to: Int) -> Bool {
  week.links_from(leg.station, run.is_electric).has(link)
    and week.links[link].other_end(leg.station) == to
    and week.links[link].minutes == leg.end - leg.start
    and week.is_free(week.requests, link, leg.start)
}
