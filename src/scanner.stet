// A scanner's lines, which have a space where the pupil left a row blank.

import ./contests { Contest }

const whitespace = ascii_set_where(byte => byte.is_space())

// Returns the line as a person would type it, with a dot for each space that's a row.
pub fn with_dots(contest: Contest, line: Str) -> Text {
  // The marks fill every row, so the spaces around them aren't rows.
  if line.words().list() is [_, _, answers] and answers.char_count() == contest.questions.size {
    return line
  }

  code_start = line.skip(end_of_word(line, line.skip(0, whitespace)), whitespace)
  start = line.skip(end_of_word(line, code_start), whitespace)
  end = line.skip(max(start, line.trim_end().size), " ")
  line[..start] + line[start..end].replace(" ", ".") + line[end..]
}

fn end_of_word(line: Str, start: Size) -> Size {
  start + line.bytes[start..].find_in_or_end(whitespace)
}
