// What a route is.
import ./track { SectionId, StationId }

pub type Traction = electric | diesel

// What any route for a train has to achieve.
pub data Trip {
  traction: Traction,
  origin: StationId,
  destination: StationId,
  departs: Moment,
  deadline: Moment,
}

// One run over one section. A route is a list of these, and the train waits at a station between
// two.
pub data Leg { section: SectionId, from: StationId, to: StationId, enters: Moment, leaves: Moment }
