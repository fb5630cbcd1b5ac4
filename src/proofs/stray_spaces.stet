// Why spaces that are added to the end of a line never move its marks.
part of scanner

// Added spaces can only widen a line's rows, so if both lines fit, their rows are the same.
pub proof fn same_answers(contest: Contest, line: Str, longer: Str, a: Str, b: Str) {
  require adds_spaces(line, longer),
    with_dots(contest, line).text == a,
    with_dots(contest, longer).text == b
  require is_full(contest, a), is_full(contest, b)
  claim a.bytes.word_list()[2] == b.bytes.word_list()[2]

  same_words(line, longer)
  if not is_full(contest, line) {
    (start, end) = rows_of(contest, line)
    (from, to) = rows_of(contest, longer)
    answers_are_the_rows(contest, line, start, end, a)
    answers_are_the_rows(contest, longer, from, to, b)
    if first_mark_of(line) < line.size {
      rows_only_grow(contest, line, longer)
      prove line.bytes[start..end] == longer.bytes[start..end]
      counts_add_up(longer, from, start, to)
      counts_add_up(longer, start, end, to)

      // Each space that the longer line has on either side would be a row too many.
      count_of_spaces(longer.bytes[from..start])
      count_of_spaces(longer.bytes[end..to])
    } else {
      count_of_spaces(line.bytes[start..end])
      count_of_spaces(longer.bytes[from..to])
    }

    // With marks or without, the two lines have the same rows.
    prove line.bytes[start..end] == longer.bytes[from..to]
  }
}

// Where `with_dots` takes the line's rows to start and end.
spec fn rows_of(contest: Contest, line: Str) -> (Int, Int) {
  claim surrounds_the_marks(line, result.0, result.1)

  fields = find_fields(line)
  (fields.first_mark - blank_rows_at_top(contest, fields), fields.first_mark + fields.marks.size)
}

spec fn is_full(contest: Contest, line: [u8]) -> Bool {
  line.word_list() is [_, _, answers] and answers.char_count() == contest.questions.size
}

spec fn code_end_of(text: [u8]) -> Int {
  text.word_end(text.word_start(text.word_end(text.word_start(0))))
}

spec fn first_mark_of(line: [u8]) -> Int { line.word_start(code_end_of(line)) }

// True if the range has all of the line's marks, and at most some spaces on each side of them.
spec fn surrounds_the_marks(line: [u8], start: Int, end: Int) -> Bool {
  first = first_mark_of(line)
  0 <= start <= first <= end <= line.size
    and (every at in start..first { line[at] == ' ' })
    and (every at in end..line.size { line[at].is_space() })
    and if start < end {
      code_end_of(line) < start and (line[end - 1] == ' ' or not line[end - 1].is_space())
    }
}

proof fn rows_only_grow(contest: Contest, line: Str, longer: Str) {
  require adds_spaces(line, longer), first_mark_of(line) < line.size
  claim first_mark_of(longer) == first_mark_of(line)
  claim if rows_of(contest, line) returns a {
    if rows_of(contest, longer) returns b { b.0 <= a.0 and a.1 <= b.1 }
  }

  same_code_end(line, longer)
  prove first_mark_of(longer) == first_mark_of(line)
  prove longer.trim_end().size == line.trim_end().size

  // Both lines have the same code and gap, and so the same spare spaces.
  number_start = line.bytes.word_start(0)
  number_end = line.bytes.word_end(number_start)
  code_start = line.bytes.word_start(number_end)
  code_end = code_end_of(line)
  first = first_mark_of(line)
  prove line.skip(0, whitespace) == longer.skip(0, whitespace) == number_start
  prove end_of_word(line, number_start) == end_of_word(longer, number_start) == number_end
  prove line.skip(number_end, whitespace) == longer.skip(number_end, whitespace) == code_start
  prove end_of_word(line, code_start) == end_of_word(longer, code_start) == code_end
  prove line.skip(code_end, whitespace) == longer.skip(code_end, whitespace) == first
  prove line.bytes[code_start..code_end] == longer.bytes[code_start..code_end]
  prove line.bytes[code_end..first] == longer.bytes[code_end..first]
}

proof fn answers_are_the_rows(contest: Contest, line: Str, start: Size, end: Size, dotted: Str) {
  require not is_full(contest, line),
    rows_of(contest, line) == (start, end),
    with_dots(contest, line).text == dotted
  claim if dotted.bytes.word_list() is [_, _, answers] {
    answers == line.bytes[start..end].replace(" ", ".")
      and answers.char_count() == line.bytes[start..end].char_count()
  }

  prove dotted.bytes
    == line.bytes[..start] + line.bytes[start..end].replace(" ", ".") + line.bytes[end..]

  third_word(dotted)
  if start < end {
    same_code_end(line, dotted)
    prove not dotted[end - 1].is_space()
  }
}

proof fn same_words(line: [u8], longer: [u8]) {
  require adds_spaces(line, longer)
  decreases line.size
  claim line.word_list() == longer.word_list()

  if line.size > 0 { same_words(line[1..], longer[1..]) }
}

proof fn third_word(text: [u8]) {
  spec start = text.word_start(code_end_of(text))
  spec end = text.word_end(start)
  claim if text.word_list() is [_, _, third] {
    start < end and third == text[start..end] and text.word_start(end) == text.size
  }
}

proof fn same_code_end(a: [u8], b: [u8]) {
  spec end = code_end_of(a)

  require end < a.size, end < b.size, every at in 0..=end { a[at] == b[at] }

  claim code_end_of(b) == end
}

proof fn counts_add_up(text: [u8], from: Int, middle: Int, to: Int) {
  require 0 <= from <= middle <= to <= text.size
  decreases to
  claim text[from..to].char_count()
    == text[from..middle].char_count() + text[middle..to].char_count()

  if to > middle { counts_add_up(text, from, middle, to - 1) }
}

proof fn count_of_spaces(text: [u8]) {
  require every byte in text { byte.is_space() }
  decreases text.size
  claim text.char_count() == text.size

  if text.size > 0 { count_of_spaces(text[..text.size - 1]) }
}
