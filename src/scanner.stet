// A scanner's lines, which have a space where the pupil left a row blank.

part proofs/stray_spaces

import ./contests { Contest }

const whitespace = ascii_set_where(byte => byte.is_space())

// True if `longer` is `line` with any number of spaces after it.
pub spec fn adds_spaces(line: [u8], longer: [u8]) -> Bool {
  line.size <= longer.size and every at in 0..longer.size {
    longer[at] == if at < line.size { line[at] } else { ' ' }
  }
}

// Returns the line as a person would type it, with a dot for each space that's a row.
pub fn with_dots(contest: Contest, line: Str) -> Text {
  // No mark is changed, added or lost, and nothing but a space becomes a blank.
  claim result.size == line.size and every at in 0..line.size {
    result[at] == line[at] or (line[at] == ' ' and result[at] == '.')
  }

  // The marks fill every row, so the spaces around them aren't rows.
  rows = contest.questions.size
  if line.words().list() is [_, _, answers] and answers.char_count() == rows { return line }

  (start, end) = find_rows(contest, line)
  line[..start] + line[start..end].replace(" ", ".") + line[end..]
}

// Returns where the line's rows start and end.
fn find_rows(contest: Contest, line: Str) -> (Size, Size) {
  claim surrounds_the_marks(line, result.0, result.1)

  code_start = line.skip(end_of_word(line, line.skip(0, whitespace)), whitespace)
  code_end = end_of_word(line, code_start)
  first_mark = line.skip(code_end, whitespace)
  end = line.skip(max(first_mark, line.trim_end().size), " ")

  // On a line with no marks, a wrong count has nothing to move, so any gap will do.
  padding = if first_mark == line.size {
    0
  } else {
    padding_for(contest, line[code_start..code_end])
  }

  spare = spare_spaces(line[code_end..first_mark], padding)
  missing = contest.questions.size - line[first_mark..end].char_count()

  // Blank rows at the top run into the gap, so they're counted back from the last row. But a space
  // after the last mark may be a stray one, so then the rows start where the scanner's gap ends.
  start = if first_mark < line.size and has_space_after_last_word(line) {
    first_mark - spare
  } else if 0 < missing <= spare {
    first_mark - missing
  } else {
    first_mark
  }

  (start, end)
}

pub fn has_space_after_last_word(line: Str) -> Bool { line.get(line.trim_end().size) == ' ' }

// The scanner lines the answers up by padding each code to the length of the longest. If padding
// were taken for blank rows, a line that had lost its last space would have every answer moved.
fn padding_for(contest: Contest, code: Str) -> Size {
  var longest = code.char_count()
  for booklet in contest.booklets { longest = max(longest, booklet.code.char_count()) }
  longest - code.char_count()
}

// Returns how many of the spaces at the end of the gap after a code could be rows.
fn spare_spaces(gap: Str, padding: Size) -> Size {
  through_last_tab = gap.trim_end_chars(" ").size
  kept = if through_last_tab > 0 { through_last_tab } else { padding + 1 }
  max(gap.size - kept, 0)
}

fn end_of_word(line: Str, start: Size) -> Size {
  require start <= line.size

  start + line.bytes[start..].find_in_or_end(whitespace)
}
