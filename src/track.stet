// The track graph: stations, and the sections that join them.
import csv
import unicode
import ./input { Name, mistake }

pub type StationId = index of Track.stations
pub type SectionId = index of Track.sections

pub data Station { name: Text, sections: List<SectionId> = [] }

// One track, which can be run in either direction. A double line is two sections.
pub data Section {
  name: Text,
  from: StationId,
  to: StationId,
  running_time: Duration,
  is_wired: Bool,
} where running_time > 0s

// Where a train comes out if it enters at `station`, or none if the section doesn't touch that.
pub fn Section.far_end(self, station: StationId) -> StationId? {
  if station == @from { @to } else if station == @to { @from } else { none }
}

pub type Track {
  pub readonly stations: List<Station> = [],
  pub readonly sections: List<Section> = [],
  station_ids: Map<Text, StationId> = Map(),
  section_ids: Map<Text, SectionId> = Map(),
}
  // A search that follows the stations' lists overlooks no section.
  claim every id: SectionId {
    if @sections.get(Int(id)) is some(section) {
      lists(@stations, section.from, id) and lists(@stations, section.to, id)
    }
  }

spec fn lists(stations: [Station], station: StationId, section: SectionId) -> Bool {
  stations.get(Int(station)) is some(found) and found.sections.has(section)
}

type YesOrNo = yes | no
type Minutes = Int where it >= 1
data Row { section: Name, from: Name, to: Name, minutes: Minutes, wired: YesOrNo }
Row is csv.Csv

pub fn Track.read(text: Str) -> Track {
  var track = Track {}
  input.each_row<Row>(text, row => track.add_section(row))
  track
}

fn Track.add_section(edit self, row: Row) {
  // A train's route lists sections between spaces, and writes its stops as +5.
  if row.section.bytes.any(byte => byte.is_space()) or row.section.starts_with("+") {
    fail mistake("a section's name can't have a space, or start with +")
  }

  if has_control_char(row.from) or has_control_char(row.to) {
    fail mistake("a station's name can't have a control character or a line separator")
  }

  if @section_ids.has(row.section) { fail mistake("section {row.section} is listed twice") }
  if row.from == row.to {
    fail mistake("section {row.section} has the same station at both ends")
  }

  from = @find_or_add_station(row.from)
  to = @find_or_add_station(row.to)
  id = SectionId(@sections.size)
  @stations[from].sections.push(id)
  @stations[to].sections.push(id)
  @sections.push(Section {
    name: row.section,
    from,
    to,
    running_time: row.minutes * 1m,
    is_wired: row.wired is :yes,
  })

  @section_ids[row.section] = id
}

// The file's author may not see one of these, and it would make a second station.
fn has_control_char(name: Str) -> Bool {
  name.chars.any(c => unicode.category(c) is :control | :line_separator | :paragraph_separator)
}

fn Track.find_or_add_station(edit self, name: Str) -> StationId {
  if @station_ids.get(name) is some(known) { return known }
  id = StationId(@stations.size)
  @stations.push(Station { name })
  @station_ids[name] = id
  id
}

pub fn Track.station_named(self, name: Str) -> StationId {
  @station_ids.get(name) else fail mistake("the track has no station \"{name}\"")
}

pub fn Track.section_named(self, name: Str) -> SectionId {
  @section_ids.get(name) else fail mistake("the track has no section \"{name}\"")
}
