// Draws sheets files and rosters, each with what it should be read as. It calls none of the
// program's code.
import random
import ./model { Contest, Sheet, counted, letter }

// A line that can't be scored.
pub data Rejected { line: Int, text: Text, reason: Text }

pub data Batch { file: Text, sheets: List<Sheet>, rejected: List<Rejected> }

// A sheet as it's written in the file, and the reason if that can't be scored.
data Written { text: Text, reason: Text? = none }

// Empty and spoiled lines are mixed in, so a sheet's line, position and place all differ.
pub fn draw_batch(edit rng: random.Rng, contest: Contest, is_scanned: Bool = false) -> Batch {
  var batch = Batch { file: "", sheets: [], rejected: [] }
  for line in 1..=rng.below(14) {
    sheet = draw_sheet(edit rng, contest, line)
    roll = rng.below(10)
    if roll == 0 {
      batch.file.add(" \t\n")
      continue
    }

    is_spoiled = roll == 1
    written = if is_scanned {
      scanned_line(edit rng, contest, sheet, is_spoiled)
    } else {
      typed_line(edit rng, contest, sheet, is_spoiled)
    }

    batch.file.add("{written.text}\n")
    match written.reason {
      some(reason) => batch.rejected.push(Rejected { line, text: written.text, reason })
      none => batch.sheets.push(sheet)
    }
  }

  batch
}

// The pupil sometimes used another booklet than the one that the sheet names.
fn draw_sheet(edit rng: random.Rng, contest: Contest, line: Int) -> Sheet {
  number = rng.below(13)
  pupil = "0".repeat(rng.below(3)) + "{number}"
  booklet = model.pick_booklet(edit rng, contest)
  used = if rng.chance(0.7) { booklet } else { model.pick_booklet(edit rng, contest) }
  Sheet { line, number, pupil, booklet, answers: model.draw_answers(edit rng, contest, used) }
}

fn typed_line(edit rng: random.Rng, contest: Contest, sheet: Sheet, is_spoiled: Bool) -> Written {
  if is_spoiled { return spoil(edit rng, contest, sheet, sheet.answers) }

  Written { text: in_either_style(edit rng, "{sheet.pupil} {sheet.booklet.code}\t{sheet.answers}") }
}

fn scanned_line(edit rng: random.Rng, contest: Contest, sheet: Sheet, is_spoiled: Bool) -> Written {
  answers = sheet.answers
  if is_spoiled {
    // A line that doesn't fit is counted from its first mark, so that row keeps its dot.
    return spoil(edit rng, contest, sheet, answers[..1] + with_spaces(edit rng, answers[1..]))
  }

  // The gap is a tab, or else pads the code to the length of Red, the longest. It may have `extra`
  // spaces that the scanner wouldn't write.
  code = sheet.booklet.code
  has_tab = rng.chance(0.3)
  extra = if has_tab { 0 } else { rng.below(3) }
  code_and_gap = if has_tab { "{code}\t" } else { code.pad_end(3 + extra) + " " }
  rows = with_spaces(edit rng, answers)
  text = in_either_style(edit rng, "{sheet.pupil} {code_and_gap}{rows}")

  // With a space after the last mark, the extra spaces are rows too.
  if extra > 0 and rows.ends_with(" ") and not rows.is_blank() {
    return Written { text, reason: "{too_long(contest, extra)}, counting the spaces at the end" }
  }

  Written { text }
}

fn in_either_style(edit rng: random.Rng, text: Str) -> Text {
  if rng.chance(0.3) { text.lower_ascii().replace(".", "-") } else { text }
}

// Writes most of the blanks as spaces.
fn with_spaces(edit rng: random.Rng, answers: Str) -> Text {
  var written = ""
  for mark in answers.chars {
    written.push_char(if mark == '.' and rng.chance(0.8) { ' ' } else { mark })
  }

  written
}

// Writes the sheet's line with one fault in it. `rows` is how its answers are written.
fn spoil(edit rng: random.Rng, contest: Contest, sheet: Sheet, rows: Str) -> Written {
  pupil = sheet.pupil
  code = sheet.booklet.code
  at = rng.below(rows.size)
  symbol: Str = if contest.choices < 26 { letter(contest.choices) } else { "[" }
  match rng.below(5) {
    0 => Written {
      text: if rows.has(' ') { "{pupil} {code} {rows}\tA" } else { "{pupil} {rows}" },
      reason: "expected a pupil number, a booklet code and the answers, with . for a blank",
    }
    1 => Written { text: "{pupil}x {code} {rows}", reason: "the pupil number must be all digits" }
    2 => Written { text: "{pupil} {code}x {rows}", reason: "the booklet must be one of Red, 0, k1" }
    3 => Written { text: "{pupil} {code} {rows}.", reason: too_long(contest, 1) }
    else => Written {
      text: "{pupil} {code} {rows[..at]}{symbol}{rows[at + 1..]}",
      reason: "row {at + 1} has '{symbol}', but must have A to {letter(contest.choices - 1)}, "
        + ". for a blank or * for a double mark",
    }
  }
}

fn too_long(contest: Contest, extra: Int) -> Text {
  size = contest.questions.size
  "expected {counted(size, "answer")}, but found {size + extra}"
}

// `written` is `number` as the roster has it, and `group` is as it was first written.
pub data Pupil { number: Int, written: Text, group: Text, name: Text }

pub data Roster { file: Text, pupils: List<Pupil> }

// Lists none, some or all of the numbers that a drawn batch may have, in any order.
pub fn draw_roster(edit rng: random.Rng) -> Roster {
  groups: List<Text> = ["Juniors", "JUNIORS", "juniors", "5", "b", "B", "Élèves", "élèves"]
  words: List<Text> = ["Anna", "Lee", "Иван", "李", "#", "7"]
  var roster = Roster { file: "", pupils: [] }, numbers = List.filled_by(13, at => at)
  rng.shuffle(edit numbers)
  for number in numbers[..rng.below(14)] {
    written = "0".repeat(rng.below(3)) + "{number}"
    typed = groups[rng.below(groups.size)]
    var name = List.filled_by(1 + rng.below(3), _ => words[rng.below(words.size)])
    if name is ["7", _, _] { name[0] = "7th" }  // It would be refused as a second pupil.
    if rng.chance(0.1) { roster.file.add(" \t\n") }
    roster.file.add("{written}\t{typed} {name.join(" \t")}\n")

    earlier = roster.pupils.first_where(pupil => pupil.group.equals_no_case_ascii(typed))
    group: Text = earlier?.group else typed
    roster.pupils.push(Pupil { number, written, group, name: name.join(" ") })
  }

  roster
}
