import ./samples { closed, describe, train }

// Each row is such as "22:00,A,ab,30". The only way between B and C is closed from 22:15 to 22:30.
fn outcomes(rows: [Str]) -> List<Text> {
  trains = rows.map(row => train("T,electric,7.1.2027,{row}"))
  railway = closed(["aw 21:00 04:00", "bc 22:15 22:30"])
  take_turns(railway, trains, 3m).map(verdict => match verdict {
    :as_planned => "as planned"
    :diverted(diversion, _) => describe(diversion.legs)
    :crowded_out(taken_by, _) => "taken by {taken_by.keys().sorted()}"
    :stranded(_) => "stranded"
  })
}

test "a plan that's kept holds its track against a train that departs earlier" {
  expect outcomes(["22:20,B,bc,30", "22:35,C,bc,0"]) == ["bc 22:45-22:55", "as planned"]
}

test "trains take turns by departure, and by the file on a tie" {
  expect outcomes(["22:21,B,bc,30", "22:21,B,bc,30", "22:20,B,bc,30"])
    == ["bc 22:33-22:43", "bc 22:36-22:46", "bc 22:30-22:40"]
}

test "a diversion isn't moved for a later train, which then holds no track" {
  expect outcomes(["22:20,B,bc,60", "22:21,C,bc,18", "22:22,C,bc,18"])
    == ["bc 22:30-22:40", "taken by [0]", "bc 22:40-22:50"]
}

test "a stranded train holds nothing of its plan" {
  expect outcomes(["22:25,C,bc,0", "22:26,B,bc,4"]) == ["stranded", "bc 22:30-22:40"]
}
