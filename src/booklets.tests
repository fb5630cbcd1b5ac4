fn rows_in_order(questions: [Size]) -> List<Row> {
  questions.map(question => Row { question, choices: [1, 2, 0] })
}

// Neither shuffle is its own inverse, so undoing one in the wrong direction would show.
test "marks go back to the master order and lettering" {
  booklet = Booklet.of("K", rows_in_order([2, 0, 3, 1])) else panic("it's a shuffle")
  expect booklet.to_master([:chose(0), :blank, :chose(2), :double])
    == [:blank, :double, :chose(1), :chose(0)]
}

test "a booklet has each question exactly once" {
  expect Booklet.of("K", rows_in_order([0, 0, 1])) is none
  expect Booklet.of("K", rows_in_order([0, 1, 3])) is none
}
