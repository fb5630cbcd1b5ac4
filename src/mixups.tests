import ./fixtures { long_contest }

fn suspicions_of(line: Str, min_gain: MinGain) -> List<Suspicion> {
  contest = long_contest()
  suspicions(contest, sheets.parse_lines(contest, [line]).sheets[0], min_gain)
}

test "a sheet is flagged if another booklet gains enough, and not if it's one short" {
  expect suspicions_of("1 Red ACACBDBD", 6)
    == [Suspicion { mixup: :other_booklet(1), fit: Fit { right: 8, score: 12 } }]
  expect suspicions_of("1 Red ACACBDBD", 7) == []
}

test "a perfect sheet and an empty one are never flagged" {
  expect suspicions_of(each("1 Red ABCDABCD", "1 Blue ACACBDBD", "1 Red ....****"), 1) == []
}

fn default_for(counted: Size, withdrawn: Size = 0) -> Int {
  default_min_gain(
    List.filled(counted, Question.scored([0], 1)) + List.filled(withdrawn, Question.withdrawn)
  )
}

expect [0, 6, 7, 10, 11, 16, 17, 24, 25, 60].map(counted => default_for(counted))
  == [3, 3, 4, 4, 5, 5, 6, 6, 7, 10]

expect default_for(24, withdrawn: 6) == 6
