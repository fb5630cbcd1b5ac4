expect parse_mark('A', 4) == :chose(0)
expect parse_mark('d', 4) == :chose(3)
expect parse_mark('.', 4) == :blank
expect parse_mark('-', 4) == :blank
expect parse_mark('*', 4) == :double

test "a character that isn't a mark is refused" {
  // The last one is a Cyrillic letter that looks like A.
  expect parse_mark(each('E', 'e', '@', '`', ' ', '1', '?', '\u{410}'), 4) is none
}

expect marks_text([:chose(0), :blank, :double, :chose(25)]) == "A.*Z"
