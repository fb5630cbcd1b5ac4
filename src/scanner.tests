import ./fixtures { small_contest }

// The contest has four rows, and its booklets are Red and Blue.
fn dotted(line: Str) -> Text { with_dots(small_contest(), line) }

test "each space between the marks or after them is a row" {
  expect dotted("1 Red A  D") == "1 Red A..D"
  expect dotted("1 Red  ABC ") == "1 Red  ABC."
  expect dotted("  1 \t Red    A   ") == "  1 \t Red    A..."
  expect dotted("1 Red é D ") == "1 Red é.D."
}

test "a line is never padded or cut" {
  expect dotted("1 Red A C") == "1 Red A.C"
  expect dotted("1 Red ABC  ") == "1 Red ABC.."
  expect dotted("1 Red A CD ") == "1 Red A.CD."
}

test "the spaces around a full set of marks aren't rows" {
  line = "1 Red{each(" ", "      ", "\t ")}{each("A.-*", "ABCé")}{each("", " ", "     ", " \t ")}"
  expect dotted(line) == line
}

test "a tab isn't a row" {
  expect dotted("1 Red A\t D") == "1 Red A\t.D"
  expect dotted("1 Red AB \t ") == "1 Red AB.\t "
}
