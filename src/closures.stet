// The crews' requests, and when they close each section.
import csv
import ./calendar
import ./input { Name, mistake }
import ./track { SectionId, Track }
import ./windows { Hours, Window }

pub type RequestId = index of Closures.requests

// Crews don't see one another's plans, so two of them may give their requests the same name.
pub data Request { name: Text, crew: Text }

// One night of a request, on one section.
pub data Closure { request: RequestId, window: Window }

// A train may leave a section just as it closes, or enter just as it opens.
pub fn Closure.blocks(self, in_force: Set<RequestId>, enters: Moment, leaves: Moment) -> Bool {
  @window.start < leaves and enters < @window.end and in_force.has(@request)
}

pub data Closures {
  requests: List<Request> = [],
  by_section: Map<SectionId, List<Closure>> = Map(),
}

pub fn Closures.on(self, section: SectionId) -> [Closure] { @by_section.get(section) else [] }

// The requests that close anything while trains run.
pub fn Closures.all_requests(self) -> Set<RequestId> {
  claim every section: SectionId {
    every closure in @on(section) { result.has(closure.request) }
  }

  var all = Set<RequestId>()
  for _, closures in @by_section {
    for closure in closures { all.add(closure.request) }
  }

  all
}

data Row {
  request: Name,
  crew: Name,
  section: Name,
  first_date: Text,
  last_date: Text?,
  from: Text,
  until: Text,
}

Row is csv.Csv

// Checks every row, but keeps only the nights that overlap the period in which trains run.
pub fn Closures.read(text: Str, track: Track, period: Window?) -> Closures {
  var closures = Closures {}, ids = Map<Request, RequestId>()
  input.each_row<Row>(text, row => {
    section = track.section_named(row.section)
    nights = read_nights(row, period)
    request = ids.get_or_insert(Request { name: row.request, crew: row.crew }, RequestId(ids.size))
    for window in nights {
      closures.by_section.get_or_insert(section, []).push(Closure { request, window })
    }
  })

  closures.requests = ids.keys()
  closures
}

fn read_nights(row: Row, period: Window?) -> List<Window> {
  first = calendar.read_date(row.first_date)
  last = if row.last_date is some(text) { calendar.read_date(text) } else { first }
  if last < first { fail mistake("last_date is before first_date") }
  hours = Hours.read(row.from, row.until)
  hours.windows_in(period else return [], first, last)
}
