// The crews' requests, and when they close each section.
import csv
import time { Date }
import ./calendar
import ./input { Name, mistake }
import ./track { SectionId, Track }
import ./windows { Hours, Window }

pub type RequestId = index of Closures.requests

// Crews don't see one another's plans, so two of them may give their requests the same name.
pub data Request { name: Text, crew: Text }

// One row of the file: a request closes a section for the same hours on each date in a range.
data Booking { request: RequestId, section: SectionId, first: Date, last: Date, hours: Hours }

// A section may have a row for every date, so its list holds just enough to pass over one.
type Entry { span: Window, booking: Frozen<Booking> }
  claim @span == @booking.hours.span(@booking.first, @booking.last)

// One window of a request, on one section.
pub data Closure { request: RequestId, window: Window }

// The rows are kept as they're written, since one of them may ask for millions of closures.
pub type Closures {
  pub readonly requests: List<Request> = [],
  by_section: Map<SectionId, List<Entry>> = Map(),
}

fn Closures.on(self, section: SectionId) -> [Entry] { @by_section.get(section) else [] }

spec fn Booking.asks_for(self, closure: Closure) -> Bool {
  @request == closure.request and @hours.gives(closure.window, @first, @last)
}

spec fn any_asks_for(entries: [Entry], closure: Closure) -> Bool {
  any entry in entries { entry.booking.asks_for(closure) }
}

// Some row asks for this closure on this section.
pub spec fn Closures.is_booked(self, section: SectionId, closure: Closure) -> Bool {
  any_asks_for(@on(section), closure)
}

// The closures of a section, by the requests in force, that overlap this period.
pub fn Closures.during(
  self,
  in_force: Set<RequestId>,
  section: SectionId,
  period: Window,
) -> List<Closure> {
  claim every closure: Closure {
    result.has(closure)
      == (@is_booked(section, closure)
        and in_force.has(closure.request)
        and closure.window.overlaps(period))
  }

  var found = List<Closure>()
  for tried, entry in @on(section) {
    invariant every closure: Closure {
      found.has(closure)
        == (any_asks_for(@on(section)[..tried], closure)
          and in_force.has(closure.request)
          and closure.window.overlaps(period))
    }

    if entry.span.overlaps(period) and in_force.has(entry.booking.request) {
      found.extend(entry.booking.during(period))
    }
  }

  found
}

fn Booking.during(self, period: Window) -> List<Closure> {
  claim every closure: Closure {
    result.has(closure) == (@asks_for(closure) and closure.window.overlaps(period))
  }

  @hours.windows_in(period, @first, @last).map(window => Closure { request: @request, window })
}

pub fn Closures.all_requests(self) -> Set<RequestId> {
  claim every section: SectionId, closure: Closure {
    if @is_booked(section, closure) { result.has(closure.request) }
  }

  var all = Set<RequestId>()
  for _, entries in @by_section {
    for entry in entries { all.add(entry.booking.request) }
  }

  all
}

// The requests that close any section at some time in this period.
pub fn Closures.requests_during(self, period: Window) -> Set<RequestId> {
  claim every request: RequestId {
    result.has(request) == any section: SectionId, closure: Closure {
      @is_booked(section, closure)
        and closure.request == request
        and closure.window.start < period.end
        and period.start < closure.window.end
    }
  }

  all = @all_requests()
  var found = Set<RequestId>()
  for section, _ in @by_section {
    found.extend(@during(all, section, period).map(closure => closure.request))
  }

  found
}

data Row {
  request: Name,
  crew: Name,
  section: Name,
  first_date: Text,
  last_date: Text?,
  from: Text,
  until: Text,
}

Row is csv.Csv

pub fn Closures.read(text: Str, track: Track) -> Closures {
  var closures = Closures {}, ids = Map<Request, RequestId>()
  input.each_row<Row>(text, row => {
    request = ids.get_or_insert(Request { name: row.request, crew: row.crew }, RequestId(ids.size))
    closures.add(read_booking(row, track, request))
  })

  closures.requests = ids.keys()
  closures
}

fn read_booking(row: Row, track: Track, request: RequestId) -> Booking {
  section = track.section_named(row.section)
  first = calendar.read_date(row.first_date)
  last = if row.last_date is some(text) { calendar.read_date(text) } else { first }
  if last < first { fail mistake("last_date is before first_date") }
  Booking { request, section, first, last, hours: Hours.read(row.from, row.until) }
}

fn Closures.add(edit self, booking: Booking) {
  // No closure that was asked for is lost, and none is made up.
  claim every section: SectionId, closure: Closure {
    @is_booked(section, closure)
      == ((old self).is_booked(section, closure)
        or (section == booking.section and booking.asks_for(closure)))
  }

  span = booking.hours.span(booking.first, booking.last)
  @by_section.get_or_insert(booking.section, []).push(Entry { span, booking: Frozen.of(booking) })
}
