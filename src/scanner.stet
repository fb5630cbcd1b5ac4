// A scanner's lines, which have a space where the pupil left a row blank.

part proofs/stray_spaces

import ./contests { Contest }

const whitespace = ascii_set_where(byte => byte.is_space())

// True if `longer` is `line` with any number of spaces after it.
pub spec fn adds_spaces(line: [u8], longer: [u8]) -> Bool {
  line.size <= longer.size and every at in 0..longer.size {
    longer[at] == if at < line.size { line[at] } else { ' ' }
  }
}

// `text` is a line as a person would type it, with a dot for each space that's a row.
// `counts_end_spaces` is true if some of those spaces came after the last mark.
pub data Dotted { text: Text, counts_end_spaces: Bool }

// README.md gives the rules for which spaces are rows, under "Sheets from a scanner".
pub fn with_dots(contest: Contest, line: Str) -> Dotted {
  // No mark is changed, added or lost, and nothing but a space becomes a blank.
  claim result.text.size == line.size and every at in 0..line.size {
    result.text[at] == line[at] or (line[at] == ' ' and result.text[at] == '.')
  }

  if marks_fill_every_row(contest, line) { return Dotted { text: line, counts_end_spaces: false } }

  fields = find_fields(line)
  start = fields.first_mark - blank_rows_at_top(contest, fields)
  end = fields.first_mark + fields.marks.size
  Dotted {
    text: line[..start] + line[start..end].replace(" ", ".") + line[end..],
    counts_end_spaces: fields.ending is :space,
  }
}

fn marks_fill_every_row(contest: Contest, line: Str) -> Bool {
  line.words().list() is [_, _, answers] and answers.char_count() == contest.questions.size
}

data Fields {
  code: Str,
  spacing: Str,      // All the whitespace after the code: the gap, and any blank rows at the top.
  first_mark: Size,  // Where `marks` starts in the line.
  marks: Str,        // The marks, with the spaces between them and straight after the last.
  ending: Ending,
}

type Ending =
  | space  // A space comes straight after the last mark.
  | mark   // None does.
  | no_marks

fn find_fields(line: Str) -> Fields {
  claim result.first_mark == first_mark_of(line) == code_end_of(line) + result.spacing.size

  code_start = line.skip(end_of_word(line, line.skip(0, whitespace)), whitespace)
  code_end = end_of_word(line, code_start)
  first_mark = line.skip(code_end, whitespace)
  marks = line[first_mark..line.skip(max(first_mark, line.trim_end().size), " ")]
  ending: Ending = match marks.bytes.last() {
    some(' ') => :space
    some(_) => :mark
    none => :no_marks
  }

  Fields {
    code: line[code_start..code_end],
    spacing: line[code_end..first_mark],
    first_mark,
    marks,
    ending,
  }
}

fn end_of_word(line: Str, start: Size) -> Size {
  require start <= line.size

  start + line.bytes[start..].find_in_or_end(whitespace)
}

// Returns how many of the spaces before the first mark are rows.
fn blank_rows_at_top(contest: Contest, fields: Fields) -> Size {
  // The rows never reach the code.
  claim result == 0 or result < fields.spacing.size

  match fields.ending {
    // The last space may be a stray one, so the rows can't be counted back from it.
    :space => spaces_after_gap(fields.spacing, gap_width(contest, fields.code))
    :mark => count_back(contest, fields, gap_width(contest, fields.code))
    // A wrong count has no mark to move, so any gap will do.
    :no_marks => count_back(contest, fields, gap: 1)
  }
}

// Returns how many rows the line is short, or 0 unless there are that many spaces after the gap.
fn count_back(contest: Contest, fields: Fields, gap: Size) -> Size {
  missing = contest.questions.size - fields.marks.char_count()
  if 0 < missing <= spaces_after_gap(fields.spacing, gap) { missing } else { 0 }
}

// The gap ends at its last tab, or else is `gap` spaces wide. It's never rows, or a line that had
// lost its last space would have every answer moved.
fn spaces_after_gap(spacing: Str, gap: Size) -> Size {
  through_last_tab = spacing.trim_end_chars(" ").size
  gap_end = if through_last_tab > 0 { through_last_tab } else { gap }
  max(spacing.size - gap_end, 0)
}

// The scanner pads each code to the length of the contest's longest, and writes one space more.
fn gap_width(contest: Contest, code: Str) -> Size {
  var longest = code.char_count()
  for booklet in contest.booklets { longest = max(longest, booklet.code.char_count()) }
  longest - code.char_count() + 1
}
