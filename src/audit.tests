// Checks each line of a printed advisory against the model of the week that it's about.
import ./week { Run, Week }

// Returns the exit code that goes with the list.
pub fn check(week: Week, printed: Str) -> Int {
  runs = week.runs.sorted_by(run => run.start().1)
  stranded = runs.filter(run => week.strands(week.requests, run))
  diverted = runs.filter(run => not stranded.has(run) and not week.in_the_way(run).is_empty())

  paragraphs = printed.split_text("\n\n").map(paragraph => paragraph.lines())
  trains = runs.size.with_noun("train", "trains")
  requests = week.requests.size.with_noun("request", "requests")
  summary = "Advisory for {trains} and {requests}: {stranded.size} stranded, "
    + "{diverted.size} diverted, {runs.size - stranded.size - diverted.size} as planned."
  expect paragraphs[0] == [summary[..]]
  expect paragraphs.size == 1 + stranded.size + diverted.size
  for i, run in stranded { check_stranded(week, run, paragraphs[1 + i]) }
  for i, run in diverted { check_diverted(week, run, paragraphs[1 + stranded.size + i]) }

  if stranded.is_empty() { 0 } else { 1 }
}

fn heading(week: Week, run: Run) -> Text {
  (origin, departs) = run.start()
  "{run.name} ({run.traction()}), {week.season.show(departs)} from {origin} to {run.destination}"
}

fn arrival(week: Week, run: Run, minute: Int) -> Text {
  shown = week.season.show(minute)
  if minute == run.arrives { return "{shown}, on time" }
  "{shown}, {(minute - run.arrives).abs()} min {if minute > run.arrives { "late" } else { "early" }}"
}

fn without(requests: [Text], withdrawn: Str) -> List<Text> {
  requests.filter(request => request != withdrawn)
}

fn check_stranded(week: Week, run: Run, lines: [Str]) {
  expect lines[0] == "STRANDED {heading(week, run)}"
  expect lines[1] == "  No route arrives by {arrival(week, run, run.deadline)}"

  // There may be several right answers, so the sets are judged as they're printed.
  var unnamed = copy week.requests
  for line in lines[2..lines.size - 1] {
    set = unnamed.filter(request => line.contains(request))
    expect line
      == "  Blocked {if set.size == 1 { "outright" } else { "together" }} by: {set.join(", ")}"
    expect week.strands(set, run)
    for member in set { expect not week.strands(without(set, member), run) }
    unnamed.retain(request => not set.has(request))
  }

  expect not week.strands(unnamed, run)
  remedies = week.requests.filter(request => not week.strands(without(week.requests, request), run))
  expect lines[lines.size - 1]
    == if remedies.is_empty() {
      "  No single withdrawal frees it"
    } else {
      "  Freed by withdrawing any one of: {remedies.join(", ")}"
    }
}

fn check_diverted(week: Week, run: Run, lines: [Str]) {
  expect lines[0] == "DIVERTED {heading(week, run)}"
  expect lines[1] == "  Planned route closed by: {week.in_the_way(run).join(", ")}"
}
