// The sheets file, which has a line such as `104 Red BD.A*C` for each answer sheet.

import ./contests { Contest }
import ./marks { ChoiceCount, Mark }
import ./pupil_numbers { PupilKey }
import ./scanner

// `booklet` is a position in the contest's booklets, and `marks` has one mark for each of its rows.
pub data Sheet { line: Int, pupil: Text, booklet: Size, marks: List<Mark> }

// True if the sheet names one of the contest's booklets, and has a mark that's offered for each
// row.
pub spec fn belongs_to(contest: Contest, sheet: Sheet) -> Bool {
  sheet.booklet < contest.booklets.size
    and sheet.marks.size == contest.questions.size
    and every mark in sheet.marks { marks.is_offered(mark, contest.choice_count) }
}

// A line that can't be scored. `text` is trimmed, so `counts_end_spaces` says whether spaces at its
// end were taken for rows.
pub data Rejected { line: Int, text: Text, problem: Problem, counts_end_spaces: Bool }

pub type Problem =
  | not_three_fields
  | bad_pupil_number
  | unknown_booklet
  | wrong_length(size: Size)
  | bad_mark(row: Int, symbol: Char)

pub data Batch { sheets: List<Sheet>, rejected: List<Rejected> }

// True if the line's three words are the sheet's pupil, its booklet's code and its marks, with one
// character for each row.
pub spec fn spells(contest: Contest, text: [u8], sheet: Sheet) -> Bool {
  [pupil, code, answers] = text.word_list() else return false
  symbols = utf8_chars(answers)
  sheet.pupil.bytes == pupil
    and pupil_numbers.is_all_digits(pupil)
    and contest.booklets.get(sheet.booklet) is some(booklet)
    and booklet.code.bytes.equals_no_case_ascii(code)
    and sheet.marks.size == symbols.size == contest.questions.size
    and every at, mark in sheet.marks { marks.stands_for(symbols[at], mark, contest.choice_count) }
}

// True if the line really has this problem.
pub spec fn has_problem(contest: Contest, text: [u8], problem: Problem) -> Bool {
  [pupil, code, answers] = text.word_list() else return problem is :not_three_fields
  symbols = utf8_chars(answers)
  match problem {
    :not_three_fields => false
    :bad_pupil_number => not pupil_numbers.is_all_digits(pupil)
    :unknown_booklet => every booklet in contest.booklets {
      not booklet.code.bytes.equals_no_case_ascii(code)
    }
    :wrong_length(size) => size == symbols.size and size != contest.questions.size
    :bad_mark(row, symbol) => symbols.get(row - 1) == Int(symbol) and every mark: Mark {
      not marks.stands_for(Int(symbol), mark, contest.choice_count)
    }
  }
}

// A line that spells a sheet has no problem, so `parse_lines` can't refuse it.
pub proof fn good_lines_have_no_problem(
  contest: Contest,
  text: Str,
  sheet: Sheet,
  problem: Problem,
) {
  require spells(contest, text, sheet)
  claim not has_problem(contest, text, problem)
}

// A line that's scored without `space_blanks` is read just the same with it.
pub proof fn good_lines_get_no_dots(contest: Contest, text: Str, sheet: Sheet) {
  require spells(contest, text, sheet)
  claim scanner.with_dots(contest, text).text == text
}

// Spaces that are added to the end of a line never move a mark. If it's still scored at all, it has
// the same answers.
pub proof fn stray_spaces_move_no_mark(
  contest: Contest,
  text: Str,
  longer: Str,
  a: Sheet,
  b: Sheet,
) {
  require scanner.adds_spaces(text, longer)
  require spells(contest, scanner.with_dots(contest, text).text, a)
  require spells(contest, scanner.with_dots(contest, longer).text, b)
  claim a.marks == b.marks

  dotted = scanner.with_dots(contest, text).text
  longer_dotted = scanner.with_dots(contest, longer).text
  scanner.same_answers(contest, text, longer, dotted, longer_dotted)
}

// With `space_blanks`, each line is read as if its spaces for blanks were dots.
pub fn parse_lines(contest: Contest, lines: [Str], space_blanks: Bool = false) -> Batch {
  claim terminates

  // No sheet vanishes, and none is counted twice.
  claim every at, text in lines {
    times_listed(result, at + 1) == if text.is_blank() { 0 } else { 1 }
  }

  // Each sheet is what its own line says.
  claim every sheet in result.sheets {
    lines.get(sheet.line - 1) is some(text)
      and spells(
        contest,
        if space_blanks { scanner.with_dots(contest, text).text } else { text },
        sheet,
      )
  }

  claim every sheet in result.sheets { belongs_to(contest, sheet) }

  // A line is only refused for a problem that it has.
  claim every each in result.rejected {
    lines.get(each.line - 1) is some(text)
      and each.text == text.trim()
      and has_problem(
        contest,
        if space_blanks { scanner.with_dots(contest, text).text } else { text },
        each.problem,
      )
  }

  var batch = Batch { sheets: [], rejected: [] }
  for at, text in lines {
    invariant every done in 0..at {
      times_listed(batch, done + 1) == if lines[done].is_blank() { 0 } else { 1 }
    }

    invariant every later: Int {
      if later > at { times_listed(batch, later) == 0 }
    }

    if text.is_blank() { continue }
    line = at + 1
    dotted = if space_blanks { scanner.with_dots(contest, text) } else { none }
    sheet = parse_sheet(contest, line, dotted?.text else text) catch problem {
      counts_end_spaces = dotted?.counts_end_spaces else false
      batch.rejected.push(Rejected { line, text: text.trim(), problem, counts_end_spaces })
      continue
    }

    batch.sheets.push(sheet)
  }

  batch
}

pub spec fn times_listed(batch: Batch, line: Int) -> Int {
  batch.sheets.count(sheet => sheet.line == line) + batch.rejected.count(each => each.line == line)
}

fn parse_sheet(contest: Contest, line: Int, text: Str) -> Sheet {
  claim if succeeds {
    result.line == line and result.marks.size == contest.questions.size
  }

  claim if succeeds { spells(contest, text, result) }
  claim if fails problem { has_problem(contest, text, problem) }

  [pupil, code, answers] = text.words().list() else fail Problem.not_three_fields
  if not pupil_numbers.is_valid(pupil) { fail Problem.bad_pupil_number }
  booklet = contest.find_booklet(code) else fail Problem.unknown_booklet

  // A line is never padded or cut to fit, since nothing says which of its marks went astray.
  symbols = answers.char_list()
  if symbols.size != contest.questions.size { fail Problem.wrong_length(symbols.size) }

  Sheet { line, pupil, booklet, marks: parse_marks(symbols, contest.choice_count) }
}

fn parse_marks(symbols: [Char], choice_count: ChoiceCount) -> List<Mark> {
  claim succeeds == symbols.all(symbol => marks.parse_mark(symbol, choice_count) is not none)
  claim if succeeds {
    result.size == symbols.size
      and every at, mark in result { marks.parse_mark(symbols[at], choice_count) == mark }
  }

  claim if fails problem {
    problem is :bad_mark(row, symbol)
      and symbols.get(row - 1) == symbol
      and every mark: Mark { not marks.stands_for(Int(symbol), mark, choice_count) }
  }

  var parsed = List<Mark>()
  for at, symbol in symbols {
    parsed.push(marks.parse_mark(symbol, choice_count) else fail Problem.bad_mark(at + 1, symbol))
  }

  parsed
}

pub fn Rejected.reason(self, contest: Contest) -> Text {
  match @problem {
    :not_three_fields =>
      "expected a pupil number, a booklet code and the answers, with . for a blank"
    :bad_pupil_number => "{pupil_numbers.invalid_reason}"
    :unknown_booklet =>
      "the booklet must be one of {contest.booklets.map(booklet => booklet.code).join(", ")}"
    :wrong_length(size) => {
      hint = if @counts_end_spaces { ", counting the spaces at the end" } else { "" }
      "expected {contest.questions.size.with_noun("answer", "answers")}, but found {size}{hint}"
    }
    :bad_mark(row, symbol) => {
      letters = marks.letter_range(contest.choice_count)
      "row {row} has '{symbol}', but must have {letters}, . for a blank or * for a double mark"
    }
  }
}

pub fn Sheet.pupil_key(self) -> PupilKey { pupil_numbers.key_of(@pupil) }

// Returns each pupil's lines, in order.
pub fn lines_by_pupil(sheets: [Sheet]) -> Map<PupilKey, List<Int>> {
  claim every key: PupilKey {
    (result.get(key) else [])
      == sheets.filter(sheet => sheet.pupil_key() == key).map(sheet => sheet.line)
  }

  claim every sheet in sheets { result.has(sheet.pupil_key()) }
  claim every key, _ in result {
    any sheet in sheets { sheet.pupil_key() == key }
  }

  var lines = Map<PupilKey, List<Int>>()
  for sheet in sheets { lines.get_or_insert(sheet.pupil_key(), []).push(sheet.line) }
  lines
}
