// A slow model of several trains over six days, which shares no code with the program, and has a
// calendar and a clock of its own. Times are real minutes since the first day began.
import random

const day = 24 * 60
const day_count = 6
pub const night_count = day_count - 1
pub const noon = 12 * 60
const station_count = 5

// On the third day, the clocks move by `shift` minutes when they reach `changes_at`.
pub table Season | dates: Str | shift: Int                                         | changes_at: Int {
  new_year       | "30.12.2026 31.12.2026 1.1.2027 2.1.2027 3.1.2027 4.1.2027" | 0 | 0
  leap_day       | "27.2.2028 28.2.2028 29.2.2028 1.3.2028 2.3.2028 3.3.2028" | 0  | 0
  spring         | "26.3.2027 27.3.2027 28.3.2027 29.3.2027 30.3.2027 31.3.2027" | 60 | 120
  autumn         | "29.10.2027 30.10.2027 31.10.2027 1.11.2027 2.11.2027 3.11.2027" | -60 | 180
}

// What the clocks show at this minute, counted from the first midnight.
fn Season.wall(self, minute: Int) -> Int {
  if minute >= 2 * day + @changes_at { minute + @shift } else { minute }
}

// The minutes that a time on the clocks may mean. If it's skipped, that's by either clock.
fn Season.meanings(self, wall: Int) -> List<Int> {
  either: List<Int> = [wall, wall - @shift]
  shown = either.filter(minute => @wall(minute) == wall)
  if shown.is_empty() { either } else { shown }
}

pub fn Season.date(self, number: Int) -> Text { @dates.words().list()[number] }

// The number of the day on which the clocks last showed 12:00.
pub fn Season.night(self, minute: Int) -> Int { (@wall(minute) - noon).floor_div(day) }

fn clock(wall: Int) -> Text { "{(wall % day / 60).zero_pad(2)}:{(wall % 60).zero_pad(2)}" }

pub fn Season.show_time(self, minute: Int) -> Text {
  shown = clock(@wall(minute))
  meanings = @meanings(@wall(minute))
  if meanings.any(other => other > minute) { return "{shown} CEST" }
  if meanings.any(other => other < minute) { return "{shown} CET" }
  shown
}

pub fn Season.show(self, minute: Int) -> Text {
  "{@date(@wall(minute) / day)} {@show_time(minute)}"
}

pub data Link { ends: (Int, Int), minutes: Int, is_wired: Bool }

pub fn Link.other_end(self, station: Int) -> Int? {
  if station == @ends.0 { @ends.1 } else if station == @ends.1 { @ends.0 } else { none }
}

// One section of a plan, and how long the train stands before it.
pub data Step { stop: Int, link: Int, from: Int, enters: Int }

pub data Run {
  name: Text,
  is_electric: Bool,
  steps: List<Step>,
  destination: Int,
  arrives: Int,
  deadline: Int,
}

// A request goes by its label in the list, such as "V1 (north)".
data Work { request: Text, start: Int, end: Int }

// A train's run over one section, which it has been given.
pub data Passage { train: Text, link: Int, from: Int, enters: Int }

pub data Week {
  season: Season,
  peak: Int,  // the time of day around which trains run and crews work
  links: List<Link> = [],
  runs: List<Run> = [],
  requests: List<Text> = [],            // in the order of the file
  works: Map<Int, List<Work>> = Map(),  // by link
  closures_csv: Text = "request,crew,section,first_date,last_date,from,until\n",
  headway: Int? = none,
  held: List<Passage> = [],
}

// Mostly a multiple of five, so that times often touch, and sometimes a minute more.
fn draw_minutes(edit rng: random.Rng, limit: Int) -> Int {
  5 * rng.below(limit / 5) + if rng.below(4) == 0 { 1 } else { 0 }
}

pub fn Week.from_seed(seed: u32, peak: Int = 0) -> Week {
  var rng = random.new(seed)
  var week = Week { season: Season.all[rng.below(Season.all.size)], peak }
  for _ in 0..5 + rng.below(6) { week.draw_link(edit rng) }
  for _ in 0..6 + rng.below(30) { week.draw_row(edit rng) }
  count = 1 + rng.below(6)
  while week.runs.size < count { week.draw_run(edit rng) }
  week
}

// The same week with a headway, and with enough trains on one night to get in one another's way.
pub fn Week.busy_from_seed(seed: u32, peak: Int = 0) -> Week {
  var week = Week.from_seed(seed, peak), rng = random.new(~seed)
  week.headway = rng.choice([1, 3, 5, 10, 15, 60])
  count = 15 + rng.below(25)
  while week.runs.size < count {
    before = week.runs.size
    week.draw_run(edit rng)
    if week.runs[before..].any(run => (run.start().1 - 2 * day - peak).abs() > 90) {
      week.runs.truncate(before)
    }
  }

  week
}

fn Week.draw_link(edit self, edit rng: random.Rng) {
  from = rng.below(station_count)
  to = (from + 1 + rng.below(station_count - 1)) % station_count
  link = Link {
    ends: (from, to),
    minutes: 5 + draw_minutes(edit rng, 30),
    is_wired: rng.below(4) > 0,
  }

  @links.push(link)
  if rng.below(5) == 0 { @links.push(link) }  // a double line
}

fn Week.draw_row(edit self, edit rng: random.Rng) {
  name = "V{rng.below(4)}"
  crew = if rng.below(2) == 0 { "north" } else { "south" }
  request = "{name} ({crew})"
  @requests.push_unique(request)

  is_whole_day = rng.below(12) == 0
  from = if is_whole_day { 0 } else { (@peak + 22 * 60 + draw_minutes(edit rng, 360)) % day }
  until = from + if is_whole_day { day } else { 5 + draw_minutes(edit rng, 300) }
  hours = "{clock(from)},{if until == day { "24:00" } else { clock(until) }}"

  is_endless = rng.below(5) == 0
  first = if is_endless { 0 } else { rng.below(4) }
  last = if is_endless { day_count - 1 } else { first + rng.below(3) }
  dates = if is_endless {
    "2020-01-01,9999-12-31"
  } else {
    "{@season.date(first)},{if last > first { @season.date(last) } else { "" }}"
  }

  link = rng.below(@links.size)
  @closures_csv.add("{name},{crew},s{link},{dates},{hours}\n")
  for date in first..=last {
    start = @season.meanings(date * day + from).min() else panic("a time has a meaning")
    end = @season.meanings(date * day + until).max() else panic("a time has a meaning")
    @works.get_or_insert(link, []).push(Work { request, start, end })
  }
}

// Adds a train that wanders at random, unless it ends where it starts. Half of them run on the
// night of the clock change. A few may be days late, or stand for about a day at their first stop.
fn Week.draw_run(edit self, edit rng: random.Rng) {
  midnight = day * if rng.below(2) == 0 { 2 } else { 1 + rng.below(4) }
  is_slow = midnight <= 2 * day and rng.below(6) == 0
  is_electric = rng.below(2) == 0
  origin = rng.below(station_count)
  var steps = List<Step>()
  var station = origin
  var now = midnight + @peak - 90 + draw_minutes(edit rng, 330)
  for _ in 0..1 + rng.below(5) {
    link = rng.choice(@links_from(station, is_electric)) else return
    stop = if steps.is_empty() {
      0
    } else if is_slow and steps.size == 1 and rng.below(2) == 0 {
      day - 90 + draw_minutes(edit rng, 180)
    } else {
      draw_minutes(edit rng, 15)
    }

    steps.push(Step { stop, link, from: station, enters: now + stop })
    now += stop + @links[link].minutes
    station = @links[link].other_end(station) else panic("the link leads from here")
  }

  if station == origin { return }
  deadline = now + draw_minutes(edit rng, if is_slow { 2 * day } else { 90 })
  name = "T{@runs.size}"
  @runs.push(Run { name, is_electric, steps, destination: station, arrives: now, deadline })
}

pub fn Week.links_from(self, station: Int, is_electric: Bool) -> List<Int> {
  List.filled_by(@links.size, link => link).filter(link => {
    @links[link].other_end(station) is not none and (@links[link].is_wired or not is_electric)
  })
}

// Whether the request has a crew on the link in any minute of a run that starts then.
pub fn Week.meets(self, request: Str, link: Int, enters: Int) -> Bool {
  works = @works.get(link) else return false
  works.any(work => {
    max(work.start, enters) < min(work.end, enters + @links[link].minutes)
      and work.request == request
  })
}

// Whether the request has a crew on any link in some minute of this night.
pub fn Week.is_at_work(self, request: Str, night: Int) -> Bool {
  for _, works in @works {
    for work in works.filter(work => work.request == request) {
      for minute in work.start..work.end {
        if @season.night(minute) == night { return true }
      }
    }
  }

  false
}

// Whether a run that starts then shares a minute with an oncoming train, or is too close to one
// that's going the same way.
fn Week.clashes(self, link: Int, from: Int, enters: Int) -> Bool {
  headway = @headway else return false
  minutes = @links[link].minutes
  @held.any(
    other => other.link == link
      and if other.from == from {
        (other.enters - enters).abs() < headway
      } else {
        max(other.enters, enters) < min(other.enters, enters) + minutes
      }
  )
}

pub fn Week.is_free(self, granted: [Text], link: Int, from: Int, enters: Int) -> Bool {
  not @clashes(link, from, enters) and not granted.any(request => @meets(request, link, enters))
}

pub fn Week.in_the_way(self, run: Run) -> List<Text> {
  @requests.filter(request => run.steps.any(step => @meets(request, step.link, step.enters)))
}

// Follows every place where the train could be, a minute at a time, from a station and a minute.
pub fn Week.first_arrival(self, granted: [Text], run: Run, start: (Int, Int), goal: Int) -> Int? {
  exits = List.filled_by(station_count, station => @links_from(station, run.is_electric))
  var places = Set.of([start])
  for minute in start.1..=run.deadline {
    if places.has((goal, minute)) { return minute }
    for station in 0..station_count {
      if not places.has((station, minute)) or not run.may_leave(station) { continue }
      places.add((station, minute + 1))
      for link in exits[station] {
        to = @links[link].other_end(station) else panic("the link leads from here")
        if @is_free(granted, link, station, minute) {
          places.add((to, minute + @links[link].minutes))
        }
      }
    }
  }

  none
}

// Takes the train over its planned links, with each stop, and has it wait a minute at a time until
// the next is free. Returns none if it isn't there by the minute `latest`.
pub fn Week.along_plan(self, run: Run, latest: Int) -> List<Passage>? {
  var passages = List<Passage>(), now = run.start().1
  for step in run.steps {
    now += step.stop
    while now <= latest and not @is_free(@requests, step.link, step.from, now) { now += 1 }
    passages.push(Passage { train: run.name, link: step.link, from: step.from, enters: now })
    now += @links[step.link].minutes
  }

  if now <= latest { passages } else { none }
}

pub fn Run.start(self) -> (Int, Int) { (@steps[0].from, @steps[0].enters) }

// A train goes on from its destination only if its plan does.
pub fn Run.may_leave(self, station: Int) -> Bool {
  station != @destination or @steps.any(step => step.from == station)
}

pub fn Run.traction(self) -> Str {
  if @is_electric { "electric" } else { "diesel" }
}

pub fn Week.strands(self, granted: [Text], run: Run) -> Bool {
  @first_arrival(granted, run, run.start(), run.destination) is none
}

pub fn Week.track_csv(self) -> Text {
  var text = "section,from,to,minutes,wired\n"
  for number, link in @links {
    wired = if link.is_wired { "yes" } else { "no" }
    text.add("s{number},{link.ends.0},{link.ends.1},{link.minutes},{wired}\n")
  }

  text
}

pub fn Week.trains_csv(self) -> Text {
  var text = "train,traction,date,departs,from,route,max_delay\n"
  for run in @runs {
    (origin, departs) = run.start()
    when = "{@season.date(@season.wall(departs) / day)},{@season.show_time(departs)}"
    words = run.steps.map(step => if step.stop > 0 {
      "+{step.stop} s{step.link}"
    } else {
      "s{step.link}"
    })

    text.add(
      "{run.name},{run.traction()},{when},{origin},{words.join(" ")},{run.deadline - run.arrives}\n"
    )
  }

  text
}
