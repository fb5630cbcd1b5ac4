// How the input files are split into lines.

const byte_order_mark: Str = "\u{feff}"

// Windows programs often begin a file with a byte order mark. Once files are joined, any line may
// begin with one, or with several if some of the files were empty.
pub fn lines(text: Str) -> List<Str> {
  claim terminates

  text.lines().map(line => without_leading_marks(line))
}

fn without_leading_marks(line: Str) -> Str {
  var rest = line
  while rest.strip_prefix(byte_order_mark) is some(after) { rest = after }
  rest
}

expect lines("\u{feff}a\r\n\u{feff}\u{feff}b\n\u{feff}\nc\u{feff}d") == ["a", "b", "", "c\u{feff}d"]
