import ./samples { complaint }

const header = "section,from,to,minutes,wired\n"

test "a section joins its stations in both directions" {
  track =
    Track.read("{header}k1,Kolín,Přelouč,15,yes\nk2,Přelouč,Kolín,16,no\np,Přelouč,Pardubice,8,yes")
  kolin = track.station_named("Kolín")
  prelouc = track.station_named("Přelouč")
  second = track.sections[track.section_named("k2")]
  expect second
    == Section { name: "k2", from: prelouc, to: kolin, running_time: 16m, is_wired: false }
  expect second.far_end(kolin) == prelouc and second.far_end(prelouc) == kolin
  expect second.far_end(track.station_named("Pardubice")) is none
  expect track.stations.map(station => station.sections.size) == [2, 3, 1]
}

test "a Czech spreadsheet's export is read" {
  track =
    Track.read("\u{feff}Section; From;To;Minutes;Wired;Note\r\nk; Kolín ;Praha, hl.n.;35;yes;\r\n")
  expect track.stations.map(station => station.name) == ["Kolín", "Praha, hl.n."]
}

test "a name has to match exactly" {
  track = Track.read("{header}k1,Kolín,Přelouč,15,yes")
  expect track.section_named(each("K1", "k", "k11")) fails input.Mistake { .. }
  expect track.station_named(each("kolín", "Kolin", "Kol")) fails input.Mistake { .. }
}

test "a control character or a line separator never makes a second station" {
  code = each((List.filled_by(0xa0, n => n) + [0x2028, 0x2029]).filter(n => n is not 0x20..=0x7e))
  c = Char.of(u32(code)) else panic("that's a character")
  name = each("{c}Kolín", "Ko{c}lín", "Kolín{c}")
  text = "{header}a,Kolín,B,1,no\nb,{each("\"{name}\",B", "B,\"{name}\"")},1,no"
  if c is '\n' | '\r' {
    expect complaint(Track.read, text)
      == "line 3: a quoted cell must end on the line where it starts"
  } else if name == "\tKolín" or name == "Kolín\t" {
    expect Track.read(text).stations.map(station => station.name) == ["Kolín", "B"]
  } else {
    expect complaint(Track.read, text)
      == "line 3: a station's name can't have a control character or a line separator"
  }
}

test "a mistake is reported with its line" {
  expect complaint(Track.read, "{header}a,A,B,1,no\n\na,B,C,1,no")
    == "line 4: section a is listed twice"
  expect complaint(Track.read, "{header}a,A,A,1,no")
    == "line 2: section a has the same station at both ends"
  row = each("a b,A,B,1,no", "+1,A,B,1,no", "a,,B,1,no", "a,A,B,0,no", "a,A,B,1,", "a,A,B,1", "\"a")
  expect complaint(Track.read, "{header}{row}").contains("line 2")
}

test "a file needs its header, even if it has no rows" {
  expect complaint(Track.read, header) == "accepted"
  expect complaint(Track.read, each("", "s,A,B,1,no")) == "the header has no column \"section\""
  expect complaint(Track.read, "a,A,B,1,no") == "two columns have the same name, on line 1"
}
