fn tally_of(accepted: [Choice], symbols: Str) -> Tally {
  answers = symbols.char_list().map(symbol => marks.parse_mark(symbol, 5) else panic("not a mark"))
  tally(:scored(copy accepted, 1), 5, answers)
}

expect tally_of([0, 2], "EACDB.EC**") == Tally {
  right: 3,
  blank: 1,
  double: 2,
  wrong: [
    WrongAnswer { choice: 4, pupils: 2 },
    WrongAnswer { choice: 1, pupils: 1 },
    WrongAnswer { choice: 3, pupils: 1 },
  ],
}

expect tally_of([0], "ABB").wrong_beats_right()
expect not tally_of([0], "AB").wrong_beats_right()
expect not tally_of([0, 2], "ACBB").wrong_beats_right()
expect not tally_of([0], "..**").wrong_beats_right()

test "every pupil is counted once" (question: Question, answers: List<Mark>) {
  counts = tally(question, marks.max_choices, answers)
  expect counts.right + counts.blank + counts.double + counts.wrong.sum(each => each.pupils)
    == answers.size
}
