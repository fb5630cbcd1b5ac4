import ./sheets
import ./fixtures { long_contest }

// Red's key is ABCDABCD.
fn best_in_red(symbols: Str) -> (Shift, Text)? {
  contest = long_contest()
  row_marks = sheets.parse_lines(contest, ["1 Red {symbols}"]).sheets[0].marks
  shift = try best_shift(contest.questions, contest.booklets[0], row_marks)
  (shift, marks.marks_text(shift.undo(row_marks)))
}

test "finds a skipped row" {
  expect best_in_red("AB.CDABC") == (Shift { dropped: 2, vacated: 7 }, "ABCDABC.")
  expect best_in_red(".ABCDABC") == (Shift { dropped: 0, vacated: 7 }, "ABCDABC.")
}

test "finds a skipped question" {
  expect best_in_red("ABDABCD.") == (Shift { dropped: 7, vacated: 2 }, "AB.DABCD")
}

test "finds a run that gets back in step" {
  expect best_in_red("A.BCDACD") == (Shift { dropped: 1, vacated: 5 }, "ABCDA.CD")
}

test "finds a shift that leaves no blank" {
  expect best_in_red("DABCDABC") == (Shift { dropped: 0, vacated: 7 }, "ABCDABC.")
}

test "blames a blank row over one that gains the same, but not a double mark" {
  expect best_in_red("A.DCDABC") == (Shift { dropped: 1, vacated: 7 }, "ADCDABC.")
  expect best_in_red("A*DCDABC") == (Shift { dropped: 2, vacated: 7 }, "A*CDABC.")
}

test "finds nothing if no shift helps" {
  expect best_in_red(each("ABCDABCD", "AB.DABCD", "........")) is none
}
