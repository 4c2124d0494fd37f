// A slow model of one train on a small railway, which shares no code with the program. Times are
// minutes after 23:30, so most trials cross midnight.
import random

const station_count = 5
pub const request_count = 6

// The first three sections are the train's plan, from station 0 to station 3.
const planned_sections = 3

pub data Link { from: Int, to: Int, minutes: Int, is_wired: Bool }
pub data Work { request: Int, link: Int, start: Int, end: Int }

// A railway with its closures and one train, drawn at random.
pub data Trial {
  links: List<Link>,
  works: List<Work>,
  is_electric: Bool,
  stop: Int,  // how long the train stands at station 1
  max_delay: Int,
}

pub fn Trial.from_seed(seed: u32) -> Trial {
  var rng = random.new(seed), links = List<Link>(), works = List<Work>()
  for from in 0..planned_sections {
    links.push(Link { from, to: from + 1, minutes: 1 + rng.below(9), is_wired: true })
  }

  for _ in 0..3 + rng.below(6) {
    from = rng.below(station_count)
    to = (from + 1 + rng.below(station_count - 1)) % station_count
    links.push(Link { from, to, minutes: 1 + rng.below(12), is_wired: rng.below(4) > 0 })
  }

  for number in 0..request_count + rng.below(10) {
    start = rng.below(45) - 15
    end = start + 1 + rng.below(50)
    works.push(Work { request: number % request_count, link: rng.below(links.size), start, end })
  }

  Trial {
    links,
    works,
    is_electric: rng.below(2) == 0,
    stop: rng.below(4),
    max_delay: rng.below(25),
  }
}

pub fn Trial.deadline(self) -> Int {
  @links[..planned_sections].sum(link => link.minutes) + @stop + @max_delay
}

pub fn Trial.can_enter(self, granted: [Int], link: Int, minute: Int) -> Bool {
  if @is_electric and not @links[link].is_wired { return false }
  for occupied in minute..minute + @links[link].minutes {
    for work in @works {
      if work.link == link and work.start <= occupied < work.end and granted.has(work.request) {
        return false
      }
    }
  }

  true
}

// Follows every place where the train could be, a minute at a time.
pub fn Trial.first_arrival(self, granted: [Int]) -> Int? {
  var places = Set.of([(0, 0)])
  for minute in 0..=@deadline() {
    if places.has((planned_sections, minute)) { return minute }
    for station in 0..station_count {
      if not places.has((station, minute)) { continue }
      places.add((station, minute + 1))
      for number, link in @links {
        if station != link.from and station != link.to { continue }
        if @can_enter(granted, number, minute) {
          places.add((link.from + link.to - station, minute + link.minutes))
        }
      }
    }
  }

  none
}

fn clock(minute: Int) -> Text {
  of_day = (23 * 60 + 30 + minute) % (24 * 60)
  "{of_day / 60}:{(of_day % 60).zero_pad(2)}"
}

pub fn Trial.track_csv(self) -> Text {
  var text = "section,from,to,minutes,wired\n"
  for number, link in @links {
    wired = if link.is_wired { "yes" } else { "no" }
    text.add("s{number},{link.from},{link.to},{link.minutes},{wired}\n")
  }

  text
}

pub fn Trial.trains_csv(self) -> Text {
  traction = if @is_electric { "electric" } else { "diesel" }
  stop = if @stop > 0 { "+{@stop}" } else { "" }
  "train,traction,date,departs,from,route,max_delay\n"
    + "T,{traction},7.1.2027,{clock(0)},0,s0 {stop} s1 s2,{@max_delay}\n"
}

pub fn Trial.closures_csv(self) -> Text {
  var text = "request,crew,section,first_date,last_date,from,until\n"
  for work in @works {
    text.add("V{work.request},crew,s{work.link},7.1.2027,,{clock(work.start)},{clock(work.end)}\n")
  }

  text
}
