import ./fixtures { small_contest }

test "reads a sheet, whatever its spacing and case" {
  batch = parse_lines(small_contest(), ["", each("007 Blue .b*D", " 007\tBLUE   -B*d ")])
  expect batch.rejected == []
  expect batch.sheets
    == [Sheet { line: 2, pupil: "007", booklet: 1, marks: [:blank, :chose(1), :double, :chose(3)] }]
}

fn reason_for(line: Str) -> Text {
  contest = small_contest()
  [rejected] = parse_lines(contest, [line]).rejected else return "accepted"
  rejected.reason(contest)
}

test "says why a line can't be scored" {
  expect reason_for(each("1 ABCD", "1 Red", "1 Red ABCD Ann"))
    == "expected a pupil number, a booklet code and the answers, with . for a blank"
  expect reason_for(each("Ann Red ABCD", "-1 Red ABCD", "#1 Red ABCD"))
    == "the pupil number must be all digits"
  expect reason_for("1 Green ABCD") == "the booklet must be one of Red, Blue"
  expect reason_for(each("1 Red ABC", "1 Red ABC  ")) == "expected 4 answers, but found 3"
  expect reason_for("1 Red ABCDA") == "expected 4 answers, but found 5"
  expect reason_for("1 Red ABED")
    == "row 3 has 'E', but must have A to D, . for a blank or * for a double mark"
  expect reason_for("1 Red AéCD")
    == "row 2 has 'é', but must have A to D, . for a blank or * for a double mark"
}

test "a blank that's typed as a space never moves the other answers" {
  expect reason_for(each("1 Red  BCD", "1 Red A CD", "1 Red ABC ")) != "accepted"
}

test "a bad line doesn't stop the others" (junk: Text) {
  batch = parse_lines(small_contest(), ["1 Red ABCD", "x{junk}", "2 Blue ...."])
  expect batch.sheets.map(sheet => sheet.line) == [1, 3]
  expect batch.rejected.map(rejected => rejected.line) == [2]
}

// Returns ABCD, with a space in each row whose bit is set.
fn answers_with(blanks: Int) -> Text {
  var answers = ""
  for row in 0..4 {
    answers.add(if (blanks >> row) % 2 == 1 { " " } else { "ABCD"[row..row + 1] })
  }

  answers
}

// Tries every set of blank rows, on a line that may have lost some of its last spaces.
test "a scanner's line is scored as it was marked, or else not at all" {
  blanks = each(0..16)
  lost = each(0..=4)
  answers = answers_with(blanks)
  if not answers.ends_with(" ".repeat(lost)) { return }

  (start, is_lined_up) =
    each(("1 Red  ", true), ("1 Blue ", true), ("1\tRed\t", true), ("1 Red ", false))
  contest = small_contest()
  marked = parse_lines(contest, [start + answers.replace(" ", ".")]).sheets
  scanned = parse_lines(contest, [start + answers[..4 - lost]], space_blanks: true).sheets
  fits = if blanks == 15 {
    lost == 0 or (lost == 1 and start == "1 Red  ")
  } else {
    lost == 0 and (is_lined_up or answers[0] != ' ')
  }

  expect marked.size == 1
  expect scanned == if fits { marked } else { [] }
}

// Tries every set of blank rows. Only a line with no blanks, or no marks, can spare a space.
test "a scanner's line with stray spaces keeps its answers, or else isn't scored" {
  blanks = each(0..16)
  added = each(1..=5)
  line = each("1 Red  ", "1 Blue ", "1\tRed\t") + answers_with(blanks)
  contest = small_contest()
  good = parse_lines(contest, [line], space_blanks: true)
  longer = parse_lines(contest, [line + " ".repeat(added)], space_blanks: true)

  expect good.sheets.size == 1
  if blanks is 0 | 15 {
    expect longer == good
  } else {
    expect longer.sheets == []
    expect longer.rejected.map(rejected => rejected.reason(contest))
      == ["expected 4 answers, but found {4 + added}, counting the spaces at the end"]
  }
}
