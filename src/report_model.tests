// Works out a whole report by hand, for command/drawn.tests to compare with. It calls none of the
// program's code. It ignores how columns are padded, which the fixed reports cover.
import ./drawn_files { Batch, Pupil, Roster }
import ./model { Contest, Marking, Sheet, as_marked, counted, letters, place_among }

// The ways that one line of the report may read. There's only one, unless shifts tie.
type Readings = List<Text>

pub fn expect_report(report: Str, contest: Contest, batch: Batch, roster: Roster?, min_gain: Int?) {
  printed = report.lines().map(line => squeezed(line))
  expected = report_by_hand(contest, batch, roster, min_gain else default_gain(contest))
  for at, readings in expected {
    allowed = readings.map(line => squeezed(line))
    line = printed.get(at) else "(the end)"
    expect line == if allowed.has(line) { line } else { allowed[0] }
  }

  expect printed.size == expected.size
}

fn squeezed(line: Str) -> Text { line.words().list().join(" ") }

// These are README.md's figures, as far as the 12 questions that a drawn contest may have.
fn default_gain(contest: Contest) -> Int {
  match contest.questions.count(key => key.accepted != "") {
    0..=6 => 3
    7..=10 => 4
    else => 5
  }
}

fn report_by_hand(
  contest: Contest,
  batch: Batch,
  roster: Roster?,
  min_gain: Int,
) -> List<Readings> {
  withdrawn = contest.questions.count(key => key.accepted == "")
  full_marks = contest.questions.sum(key => if key.accepted == "" { 0 } else { key.points })
  var lines: List<Text> = [
    "{counted(batch.sheets.size, "sheet")} scored, {batch.rejected.size} not scored. "
      + "{counted(contest.questions.size, "question")}, {withdrawn} withdrawn. Full marks: {full_marks}.",
  ]
  if roster is some(known) { lines.push(roster_line(known, batch.sheets)) }
  if not batch.rejected.is_empty() { lines.append(["", "NOT SCORED"]) }
  for each in batch.rejected { lines.append(["Line {each.line}: {each.text}", each.reason]) }
  if roster is some(known) { lines.append(missing_lines(known, batch)) }
  if batch.sheets.is_empty() { return lines.map(line => only(line)) }

  ranked = batch.sheets.sorted_by(sheet => (-as_marked(sheet).score, sheet.number, sheet.line))
  var to_check = List<Readings>(), rests = List<Text>()
  for sheet in ranked {
    Marking { right, score } = as_marked(sheet)
    var flags = List<Readings>(), who = copy sheet.pupil
    if roster is some(known) {
      match pupil_for(known, sheet) {
        some(pupil) => who.add(" {pupil.name}")
        none => flags.push(only("Wrong pupil number? It isn't on the roster."))
      }
    }

    flags.append(repeat_flags(batch.sheets, sheet) + mixup_flags(contest, sheet, min_gain))
    code = sheet.booklet.code
    rests.push(
      "{code} {score} {right} {sheet.answers.count(".")} "
        + "{sheet.answers.count("*")} {in_master_order(sheet).join("")} "
        + if flags.is_empty() { "" } else { "check" }
    )

    if flags.is_empty() { continue }
    to_check.push(
      only("Pupil {who} (line {sheet.line}, booklet {code}) has {right} right and scores {score}.")
    )
    to_check.append(flags)
  }

  if roster is some(known) {
    lines.append(group_tables(contest, known, ranked, rests))
  } else {
    lines.append(["", "RESULTS", "Place Pupil {last_titles}"])
    for at, sheet in ranked {
      lines.push("{place_among(ranked, sheet)} {sheet.pupil} {rests[at]}")
    }
  }

  lines.append(["", "POPULAR WRONG ANSWERS, in the master lettering"])
  lines.push("Question Key Right Blank Double Wrong (pupils)")
  for at in 0..contest.questions.size { lines.push(question_line(contest, batch.sheets, at)) }

  lines.append(["", "SHEETS TO CHECK"])
  lines.push(
    "A mix-up is flagged if undoing it gets at least {min_gain} more right. No score was changed."
  )
  if to_check.is_empty() { lines.push("None.") }
  lines.map(line => only(line)) + to_check
}

const last_titles: Str = "Booklet Score Right Blank Double In master order"

fn pupil_for(roster: Roster, sheet: Sheet) -> Pupil? {
  roster.pupils.first_where(pupil => pupil.number == sheet.number)
}

fn absent(roster: Roster, sheets: [Sheet]) -> List<Pupil> {
  roster.pupils.filter(pupil => sheets.all(sheet => sheet.number != pupil.number))
}

fn roster_line(roster: Roster, sheets: [Sheet]) -> Text {
  "Roster: {roster.pupils.size} listed, {absent(roster, sheets).size} with no scored sheet. "
    + "Sheets not on it: {sheets.count(sheet => pupil_for(roster, sheet) is none)}."
}

fn missing_lines(roster: Roster, batch: Batch) -> List<Text> {
  var lines = List<Text>()
  for pupil in absent(roster, batch.sheets) {
    if lines.is_empty() { lines.append(["", "NO SCORED SHEET"]) }
    own = batch.rejected.filter(each => each.text.split(' ').first()?.to_int() == pupil.number)
    why = if own.is_empty() { "no sheet" } else { "line {own[0].line} wasn't scored" }
    lines.push("Pupil {pupil.written} {pupil.name} (group {pupil.group}): {why}.")
  }

  lines
}

// `rests` has each sheet's row, from the booklet on.
fn group_tables(contest: Contest, roster: Roster, ranked: [Sheet], rests: [Text]) -> List<Text> {
  var headings = List<Text>(), lines = List<Text>()
  for pupil in roster.pupils { headings.push_unique(heading_for(pupil)) }
  for heading in headings + [heading_for(none)] {
    members = ranked.filter(sheet => heading_for(pupil_for(roster, sheet)) == heading)
    if members.is_empty() { continue }
    lines.append(["", heading, "Place Overall Pupil Name {last_titles}"])
    for at, sheet in ranked {
      if not members.has(sheet) { continue }
      shared = "{place_among(ranked, sheet)} {sheet.pupil}"
      lines.push(match pupil_for(roster, sheet) {
        some(pupil) => "{place_among(members, sheet)} {shared} {pupil.name} {rests[at]}"
        none => "- {shared} - {rests[at]}"
      })
    }
  }

  lines
}

fn heading_for(pupil: Pupil?) -> Text {
  if pupil is some(listed) { "RESULTS, group {listed.group}" } else { "RESULTS, not on the roster" }
}

fn only(line: Str) -> Readings { [line] }

fn in_master_order(sheet: Sheet) -> List<Text> {
  var answers = List<Text>.filled(sheet.answers.size, "")
  for at, row in sheet.booklet.rows {
    mark = sheet.answers[at..at + 1]
    answers[row.question] = match letters.find_bytes(mark) {
      some(printed) => row.order[printed..printed + 1]
      none => mark
    }
  }

  answers
}

fn question_line(contest: Contest, sheets: [Sheet], at: Size) -> Text {
  accepted = contest.questions[at].accepted
  if accepted == "" { return "{at + 1} withdrawn" }

  given = sheets.map(sheet => in_master_order(sheet)[at]).join("")
  right = accepted.char_list().sum(choice => given.count("{choice}"))
  var wrong = List<Text>(), note = ""
  for pupils in reverse 1..sheets.size + 1 {
    for choice in letters.chars {
      if given.count("{choice}") != pupils or accepted.contains("{choice}") { continue }
      wrong.push("{choice} ({pupils})")
      if pupils > right { note = "more popular than the key" }
    }
  }

  key = accepted.char_list().map(choice => "{choice}").join(" or ")
  "{at + 1} {key} {right} {given.count(".")} {given.count("*")} {wrong.join(", ")} {note}"
}

fn repeat_flags(sheets: [Sheet], sheet: Sheet) -> List<Readings> {
  match sheets.filter(other => other.number == sheet.number and other.line != sheet.line) {
    [] => []
    [other] => [only("Wrong pupil number? It's also on line {other.line}.")]
    others => [
      only("Wrong pupil number? It's also on line {others[0].line} and {others.size - 1} more."),
    ]
  }
}

// Another way to read a sheet, with how many it gets right.
data Mixup { right: Int, flag: Readings }

fn mixup_flags(contest: Contest, sheet: Sheet, min_gain: Int) -> List<Readings> {
  var mixups = List<Mixup>()
  for booklet in contest.booklets {
    marking = model.mark_by_hand(booklet, sheet.answers)
    flag = only("Wrong booklet code? Under {booklet.code} {would_have(marking)}")
    mixups.push(Mixup { right: marking.right, flag })
  }

  mixups.push(best_shift(sheet))
  mixups.retain(mixup => mixup.right >= as_marked(sheet).right + min_gain)
  mixups.sorted_by(mixup => -mixup.right).map(mixup => mixup.flag)
}

fn would_have(marking: Marking) -> Text {
  "it would have {marking.right} right and score {marking.score}."
}

// These rows are counted from 1, as on the sheet.
data Shift { dropped: Int, vacated: Int, marking: Marking }

// Tries every shift. The flag may name any that gets the most right, but one that drops a blank row
// is preferred.
fn best_shift(sheet: Sheet) -> Mixup {
  var shifts = List<Shift>(), right = 0
  for dropped in 1..=sheet.answers.size {
    for vacated in 1..=sheet.answers.size {
      marking = model.as_shifted(sheet, dropped - 1, vacated - 1)
      shifts.push(Shift { dropped, vacated, marking })
      right = max(right, marking.right)
    }
  }

  best = shifts.filter(shift => shift.marking.right == right)
  at_a_blank = best.filter(shift => sheet.answers[shift.dropped - 1] == '.')
  preferred = if at_a_blank.is_empty() { best } else { at_a_blank }
  Mixup { right, flag: preferred.map(shift => shift_flag(shift)) }
}

fn shift_flag(shift: Shift) -> Text {
  Shift { dropped, vacated, marking } = shift
  guess = if dropped < vacated {
    "Skipped row {dropped}? With {rows(dropped + 1, vacated)} moved up one"
  } else {
    "Forgot a blank in row {vacated}? With {rows(vacated, dropped - 1)} moved down one"
  }

  "{guess} {would_have(marking)}"
}

fn rows(first: Int, last: Int) -> Text {
  if last > first { "rows {first} to {last}" } else { "row {first}" }
}
