// The crews' requests, and when they close each section.
import csv
import time { Date }
import ./calendar
import ./input { Name, mistake }
import ./track { SectionId, Track }
import ./windows { Hours, Window }

pub type RequestId = index of Closures.requests

// Crews don't see one another's plans, so two of them may give their requests the same name.
pub data Request { name: Text, crew: Text }

// One row of the file: a request closes a section for the same hours on each date in a range.
pub data Booking { request: RequestId, section: SectionId, first: Date, last: Date, hours: Hours }

// One night of a request, on one section.
pub data Closure { request: RequestId, window: Window }

// A train may leave a section just as it closes, or enter just as it opens.
pub fn Closure.blocks(self, in_force: Set<RequestId>, enters: Moment, leaves: Moment) -> Bool {
  @window.start < leaves and enters < @window.end and in_force.has(@request)
}

pub type Closures {
  pub readonly requests: List<Request> = [],
  bookings: List<Booking> = [],
  period: Window?,  // when trains run
  by_section: Map<SectionId, List<Closure>> = Map(),
}
  // Of the nights that were asked for, none that overlaps the period is lost, and none is made up.
  claim every section: SectionId, closure: Closure {
    is_kept(@by_section, section, closure)
      == (any_asks_for(@bookings, section, closure) and overlaps(@period, closure.window))
  }

spec fn is_kept(
  by_section: Map<SectionId, List<Closure>>,
  section: SectionId,
  closure: Closure,
) -> Bool {
  by_section.get(section) is some(nights) and nights.has(closure)
}

spec fn Booking.asks_for(self, section: SectionId, closure: Closure) -> Bool {
  @section == section
    and @request == closure.request
    and @hours.gives(closure.window, @first, @last)
}

spec fn any_asks_for(bookings: [Booking], section: SectionId, closure: Closure) -> Bool {
  any booking in bookings { booking.asks_for(section, closure) }
}

spec fn overlaps(period: Window?, window: Window) -> Bool {
  period is some(span) and window.start < span.end and span.start < window.end
}

// Some row asks for this night on this section, whether or not the night was kept.
pub spec fn Closures.is_booked(self, section: SectionId, closure: Closure) -> Bool {
  any_asks_for(@bookings, section, closure)
}

// The nights that were kept are all that matter between these two moments.
pub spec fn Closures.covers(self, start: Moment, end: Moment) -> Bool {
  @period is some(period) and period.start <= start and end <= period.end
}

pub fn Closures.on(self, section: SectionId) -> [Closure] { @by_section.get(section) else [] }

// The requests that close anything while trains run.
pub fn Closures.all_requests(self) -> Set<RequestId> {
  claim every section: SectionId {
    every closure in @on(section) { result.has(closure.request) }
  }

  var all = Set<RequestId>()
  for _, closures in @by_section {
    for closure in closures { all.add(closure.request) }
  }

  all
}

data Row {
  request: Name,
  crew: Name,
  section: Name,
  first_date: Text,
  last_date: Text?,
  from: Text,
  until: Text,
}

Row is csv.Csv

// Checks every row, but keeps only the nights that overlap the period in which trains run.
pub fn Closures.read(text: Str, track: Track, period: Window?) -> Closures {
  claim if succeeds { result.period == period }

  var closures = Closures { period }, ids = Map<Request, RequestId>()
  input.each_row<Row>(text, row => {
    request = ids.get_or_insert(Request { name: row.request, crew: row.crew }, RequestId(ids.size))
    closures.add(read_booking(row, track, request))
  })

  closures.requests = ids.keys()
  closures
}

fn read_booking(row: Row, track: Track, request: RequestId) -> Booking {
  section = track.section_named(row.section)
  first = calendar.read_date(row.first_date)
  last = if row.last_date is some(text) { calendar.read_date(text) } else { first }
  if last < first { fail mistake("last_date is before first_date") }
  Booking { request, section, first, last, hours: Hours.read(row.from, row.until) }
}

fn Closures.add(edit self, booking: Booking) {
  claim @bookings == old @bookings + [booking]

  @bookings.push(booking)

  period = @period else return
  windows = booking.hours.windows_in(period, booking.first, booking.last)
  nights = windows.map(window => Closure { request: booking.request, window })
  prove every closure: Closure {
    nights.has(closure)
      == (booking.asks_for(booking.section, closure) and overlaps(period, closure.window))
  }

  @by_section.get_or_insert(booking.section, []).extend(nights)
  prove every section: SectionId, closure: Closure {
    is_kept(@by_section, section, closure)
      == (is_kept(old @by_section, section, closure)
        or (section == booking.section and nights.has(closure)))
  }
}
