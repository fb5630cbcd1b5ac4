import ./fixtures { small_contest }

// Returns each sheet's place, pupil and score.
fn ranking(lines: [Str]) -> List<Text> {
  contest = small_contest()
  rank(contest, sheets.parse_lines(contest, lines).sheets)
    .map(each => "{each.place} {each.scored.sheet.pupil} {each.scored.score}")
}

test "the same choices tie across booklets" {
  expect ranking(["2 Blue AB.C", "1 Red BA.D", "3 Blue AB*D"]) == ["1 1 12", "1 2 12", "1 3 12"]
}

test "a tie uses up the next place, and is listed by pupil number" {
  expect ranking(["1 Red ....", "10 Red B...", "9 Red B***", "5 Red BA.."])
    == ["1 5 7", "2 9 3", "2 10 3", "4 1 0"]
}

expect ranking([]) == []
expect places_of([9, 7, 7, 7, 0, 0]) == [1, 2, 2, 2, 5, 5]
