import ./fixtures { small_contest, small_contest_text }

// The contest has four rows, and its booklets are Red and Blue.
fn dotted(line: Str) -> Text { with_dots(small_contest(), line).text }

test "each space between the marks or after them is a row" {
  expect dotted("1 Red A  D") == "1 Red A..D"
  expect dotted("1 Red  ABC ") == "1 Red  ABC."
  expect dotted("  1 \t Red    A   ") == "  1 \t Red  ..A..."
  expect dotted("1 Red é D ") == "1 Red é.D."
}

test "a line is never padded or cut" {
  expect dotted("1 Red A C") == "1 Red A.C"
  expect dotted("1 Red ABC  ") == "1 Red ABC.."
  expect dotted("1 Red A CD ") == "1 Red A.CD."
}

test "the spaces around a full set of marks aren't rows" {
  line = "1 Red{each(" ", "      ", "\t ")}{each("A.-*", "ABCé")}{each("", " ", "     ", " \t ")}"
  expect dotted(line) == line
}

test "a tab isn't a row" {
  expect dotted("1 Red A\t D") == "1 Red A\t.D"
  expect dotted("1 Red AB \t ") == "1 Red AB.\t "
}

test "blank rows at the top are counted back from the last row" {
  expect dotted("1 Blue  BCD") == "1 Blue .BCD"
  expect dotted("1 Red   BCD") == "1 Red  .BCD"
  expect dotted("1 Red    C ") == "1 Red  ..C."
  expect dotted("1 Red       B D") == "1 Red      .B.D"
  expect dotted("1\tRed\t   D") == "1\tRed\t...D"
}

test "with a space after the last mark, every space after the gap is a row" {
  expect dotted("1 Red   BCD ") == "1 Red  .BCD."
  expect dotted("1 Red   B ") == "1 Red  .B."
  expect dotted("1 Blue   A CD \t") == "1 Blue ..A.CD.\t"
  expect dotted("1 Red  \t \t BCD ") == "1 Red  \t \t.BCD."
}

test "only a space straight after the last mark counts as a space at the end" {
  expect with_dots(small_contest(), each("1 Red ABC ", "1 Red A CD \t")).counts_end_spaces
  line = each("1 Red A C", "1 Red ABC\t ", "1 Red ABCD ", "1 Red      ")
  expect not with_dots(small_contest(), line).counts_end_spaces
}

test "the gap and a code's padding are never taken for rows" {
  line =
    each("1 Blue ABC", "1 Blue  AB", "1 Red  ABC", "1 Red   AB", "1 Red    \tABC", "1 Red\t AB")
  expect dotted(line) == line
}

test "padding is counted in characters" {
  contest = contests.parse(small_contest_text.replace("Blue", "Синий"))
  expect with_dots(contest, "1 Синий  BCD").text == "1 Синий .BCD"
  expect with_dots(contest, "1 Red    BCD").text == "1 Red   .BCD"
  expect with_dots(contest, "1 Red   ABC").text == "1 Red   ABC"
}

test "a line with no marks needs a space for each row" {
  gap = each(" ", "  ", "       ", "\t")
  expect dotted("1 Red{gap}    ") == "1 Red{gap}...."
  line = each("1 Red", "1 Red    ", "1 Red\t   ", "1 Red     \t", "1        ")
  expect dotted(line) == line
}
