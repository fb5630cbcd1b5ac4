import ./fixtures { small_contest }

// Returns each missing pupil's number, and their line that wasn't scored.
fn missing_from(lines: [Str]) -> List<(Text, Int?)> {
  roster = rosters.parse_lines(["30 A Ann", "007 B Sam", "0 A Zoe"])
  missing(roster, sheets.parse_lines(small_contest(), lines))
    .map(each => (each.pupil.number, each.unscored_line))
}

expect missing_from([]) == [("30", none), ("007", none), ("0", none)]

test "a pupil with a scored sheet isn't missing, whatever else has their number" {
  expect missing_from(["7 Red", "07 Red ABCD", "030 Red ABCD", "30 Blue ABCD"]) == [("0", none)]
}

test "gives the first line that wasn't scored" {
  expect missing_from(["", " 07\tRed ABC", "7 Green ABCD", "30", "00 ABCD"])
    == [("30", 4), ("007", 2), ("0", 5)]
}

test "only a whole first word is a pupil's number" {
  expect missing_from([each("7x Red ABCD", "7Red ABCD", "Red 7 ABCD", "70 Red", "+7 Red", "x")])
    == missing_from([])
}
