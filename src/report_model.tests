// Works out a whole report by hand, for command/drawn.tests to compare with. It calls none of the
// program's code. It ignores how columns are padded, which the fixed reports cover.
import ./drawn_files { Batch, Pupil, Roster }
import ./model { Contest, Marking, Sheet, as_marked, counted, letters, place_among }

// The ways that one line of the report may read. There's only one, unless shifts tie.
type Readings = List<Text>

fn only(line: Str) -> Readings { [line] }

pub fn expect_report(report: Str, contest: Contest, batch: Batch, roster: Roster?, min_gain: Int?) {
  printed = report.lines().map(line => squeezed(line))
  expected = report_by_hand(contest, batch, roster, min_gain else default_gain(contest))
  for at, readings in expected {
    allowed = readings.map(line => squeezed(line))
    line = printed.get(at) else "(the end)"
    expect line == if allowed.has(line) { line } else { allowed[0] }
  }

  expect printed.size == expected.size
}

fn squeezed(line: Str) -> Text { line.words().list().join(" ") }

// These are README.md's figures, as far as the 12 questions that a drawn contest may have.
fn default_gain(contest: Contest) -> Int {
  match contest.questions.count(key => key.accepted != "") {
    0..=6 => 3
    7..=10 => 4
    else => 5
  }
}

// `ranked` has the batch's sheets, in the order that they're listed.
data Scoring { contest: Contest, batch: Batch, ranked: List<Sheet>, roster: Roster?, min_gain: Int }

fn report_by_hand(
  contest: Contest,
  batch: Batch,
  roster: Roster?,
  min_gain: Int,
) -> List<Readings> {
  ranked = batch.sheets.sorted_by(sheet => (-as_marked(sheet).score, sheet.number, sheet.line))
  scoring = Scoring { contest, batch, ranked, roster, min_gain }
  lines = summary(contest, batch)
    + roster_summary(roster, batch)
    + not_scored(batch)
    + no_scored_sheet(roster, batch)
    + results(scoring)
    + wrong_answers(contest, batch)
  lines.map(line => only(line)) + sheets_to_check(scoring)
}

// A section with no lines is left out.
fn section(headings: List<Text>, lines: List<Text>) -> List<Text> {
  if lines.is_empty() { [] } else { [""] + headings + lines }
}

fn summary(contest: Contest, batch: Batch) -> List<Text> {
  withdrawn = contest.questions.count(key => key.accepted == "")
  full_marks = contest.questions.sum(key => if key.accepted == "" { 0 } else { key.points })
  [
    "{counted(batch.sheets.size, "sheet")} scored, {batch.rejected.size} not scored. "
      + "{counted(contest.questions.size, "question")}, {withdrawn} withdrawn. "
      + "Full marks: {full_marks}.",
  ]
}

fn roster_summary(roster: Roster?, batch: Batch) -> List<Text> {
  listed = roster else return []
  unlisted = batch.sheets.count(sheet => pupil_for(listed, sheet) is none)
  [
    "Roster: {listed.pupils.size} listed, {absent(listed, batch).size} with no scored sheet. "
      + "Sheets not on it: {unlisted}.",
  ]
}

fn pupil_for(roster: Roster?, sheet: Sheet) -> Pupil? {
  (try roster).pupils.first_where(pupil => pupil.number == sheet.number)
}

fn absent(roster: Roster, batch: Batch) -> List<Pupil> {
  roster.pupils.filter(pupil => batch.sheets.all(sheet => sheet.number != pupil.number))
}

fn not_scored(batch: Batch) -> List<Text> {
  var lines = List<Text>()
  for each in batch.rejected { lines.append(["Line {each.line}: {each.text}", each.reason]) }
  section(["NOT SCORED"], lines)
}

fn no_scored_sheet(roster: Roster?, batch: Batch) -> List<Text> {
  listed = roster else return []
  var lines = List<Text>()
  for pupil in absent(listed, batch) {
    own = batch.rejected.filter(each => each.text.split(' ').first()?.to_int() == pupil.number)
    why = if own.is_empty() { "no sheet" } else { "line {own[0].line} wasn't scored" }
    lines.push("Pupil {pupil.written} {pupil.name} (group {pupil.group}): {why}.")
  }

  section(["NO SCORED SHEET"], lines)
}

fn results(scoring: Scoring) -> List<Text> {
  roster = scoring.roster else return overall_table(scoring)
  var groups = List<Text>()
  for pupil in roster.pupils { groups.push_unique(pupil.group) }
  groups.flat_map(group => group_table(scoring, group)) + unlisted_table(scoring)
}

fn overall_table(scoring: Scoring) -> List<Text> {
  var rows = List<Text>()
  for sheet in scoring.ranked {
    rows.push("{place_among(scoring.ranked, sheet)} {sheet.pupil} {score_cells(scoring, sheet)}")
  }

  section(["RESULTS", "Place Pupil {score_titles}"], rows)
}

fn group_table(scoring: Scoring, group: Str) -> List<Text> {
  members = scoring.ranked.filter(sheet => pupil_for(scoring.roster, sheet)?.group == group)
  var rows = List<Text>()
  for sheet in members {
    pupil = pupil_for(scoring.roster, sheet) else panic("a group's members are on the roster")
    places = "{place_among(members, sheet)} {place_among(scoring.ranked, sheet)}"
    rows.push("{places} {sheet.pupil} {pupil.name} {score_cells(scoring, sheet)}")
  }

  section(["RESULTS, group {group}", "Place Overall Pupil Name {score_titles}"], rows)
}

fn unlisted_table(scoring: Scoring) -> List<Text> {
  var rows = List<Text>()
  for sheet in scoring.ranked {
    if pupil_for(scoring.roster, sheet) is not none { continue }
    overall = place_among(scoring.ranked, sheet)
    rows.push("- {overall} {sheet.pupil} - {score_cells(scoring, sheet)}")
  }

  section(["RESULTS, not on the roster", "Place Overall Pupil Name {score_titles}"], rows)
}

const score_titles: Str = "Booklet Score Right Blank Double In master order"

fn score_cells(scoring: Scoring, sheet: Sheet) -> Text {
  Marking { right, score } = as_marked(sheet)
  blank = sheet.answers.count(".")
  double = sheet.answers.count("*")
  note = if flags(scoring, sheet).is_empty() { "" } else { "check" }
  "{sheet.booklet.code} {score} {right} {blank} {double} {in_master_order(sheet).join("")} {note}"
}

fn in_master_order(sheet: Sheet) -> List<Text> {
  var answers = List<Text>.filled(sheet.answers.size, "")
  for at, row in sheet.booklet.rows {
    mark = sheet.answers[at..at + 1]
    answers[row.question] = match letters.find_bytes(mark) {
      some(printed) => row.order[printed..printed + 1]
      none => mark
    }
  }

  answers
}

fn wrong_answers(contest: Contest, batch: Batch) -> List<Text> {
  if batch.sheets.is_empty() { return [] }

  section(
    [
      "POPULAR WRONG ANSWERS, in the master lettering",
      "Question Key Right Blank Double Wrong (pupils)",
    ],
    List.filled_by(contest.questions.size, at => question_line(contest, batch.sheets, at)),
  )
}

fn question_line(contest: Contest, sheets: [Sheet], at: Size) -> Text {
  accepted = contest.questions[at].accepted
  if accepted == "" { return "{at + 1} withdrawn" }

  given = sheets.map(sheet => in_master_order(sheet)[at]).join("")
  right = accepted.char_list().sum(choice => given.count("{choice}"))
  var wrong = List<Text>(), note = ""
  for pupils in reverse 1..sheets.size + 1 {
    for choice in letters.chars {
      if given.count("{choice}") != pupils or accepted.contains("{choice}") { continue }
      wrong.push("{choice} ({pupils})")
      if pupils > right { note = "more popular than the key" }
    }
  }

  key = accepted.char_list().map(choice => "{choice}").join(" or ")
  "{at + 1} {key} {right} {given.count(".")} {given.count("*")} {wrong.join(", ")} {note}"
}

fn sheets_to_check(scoring: Scoring) -> List<Readings> {
  if scoring.ranked.is_empty() { return [] }

  var listed = List<Readings>()
  for sheet in scoring.ranked {
    reasons = flags(scoring, sheet)
    if not reasons.is_empty() {
      listed.append([only(introduce(scoring.roster, sheet))] + reasons)
    }
  }

  if listed.is_empty() { listed.push(only("None.")) }
  rule = "A mix-up is flagged if undoing it gets at least {scoring.min_gain} more right."
  [only(""), only("SHEETS TO CHECK"), only("{rule} No score was changed.")] + listed
}

fn introduce(roster: Roster?, sheet: Sheet) -> Text {
  Marking { right, score } = as_marked(sheet)
  name = pupil_for(roster, sheet)?.name else ""
  "Pupil {sheet.pupil} {name} (line {sheet.line}, booklet {sheet.booklet.code}) "
    + "has {right} right and scores {score}."
}

fn flags(scoring: Scoring, sheet: Sheet) -> List<Readings> {
  roster_flags(scoring.roster, sheet)
    + repeat_flags(scoring.batch.sheets, sheet)
    + mixup_flags(scoring.contest, sheet, scoring.min_gain)
}

fn roster_flags(roster: Roster?, sheet: Sheet) -> List<Readings> {
  if roster is none or pupil_for(roster, sheet) is not none { return [] }
  [only("Wrong pupil number? It isn't on the roster.")]
}

fn repeat_flags(sheets: [Sheet], sheet: Sheet) -> List<Readings> {
  match sheets.filter(other => other.number == sheet.number and other.line != sheet.line) {
    [] => []
    [other] => [only("Wrong pupil number? It's also on line {other.line}.")]
    others => [
      only("Wrong pupil number? It's also on line {others[0].line} and {others.size - 1} more."),
    ]
  }
}

// Another way to read a sheet, with how many it gets right.
data Mixup { right: Int, flag: Readings }

fn mixup_flags(contest: Contest, sheet: Sheet, min_gain: Int) -> List<Readings> {
  var mixups = List<Mixup>()
  for booklet in contest.booklets {
    marking = model.mark_by_hand(booklet, sheet.answers)
    flag = only("Wrong booklet code? Under {booklet.code} {would_have(marking)}")
    mixups.push(Mixup { right: marking.right, flag })
  }

  mixups.push(best_shift(sheet))
  mixups.retain(mixup => mixup.right >= as_marked(sheet).right + min_gain)
  mixups.sorted_by(mixup => -mixup.right).map(mixup => mixup.flag)
}

fn would_have(marking: Marking) -> Text {
  "it would have {marking.right} right and score {marking.score}."
}

// These rows are counted from 1, as on the sheet.
data Shift { dropped: Int, vacated: Int, marking: Marking }

// Tries every shift. The flag may name any that gets the most right, but one that drops a blank row
// is preferred.
fn best_shift(sheet: Sheet) -> Mixup {
  var shifts = List<Shift>(), right = 0
  for dropped in 1..=sheet.answers.size {
    for vacated in 1..=sheet.answers.size {
      marking = model.as_shifted(sheet, dropped - 1, vacated - 1)
      shifts.push(Shift { dropped, vacated, marking })
      right = max(right, marking.right)
    }
  }

  best = shifts.filter(shift => shift.marking.right == right)
  at_a_blank = best.filter(shift => sheet.answers[shift.dropped - 1] == '.')
  preferred = if at_a_blank.is_empty() { best } else { at_a_blank }
  Mixup { right, flag: preferred.map(shift => shift_flag(shift)) }
}

fn shift_flag(shift: Shift) -> Text {
  Shift { dropped, vacated, marking } = shift
  guess = if dropped < vacated {
    "Skipped row {dropped}? With {rows(dropped + 1, vacated)} moved up one"
  } else {
    "Forgot a blank in row {vacated}? With {rows(vacated, dropped - 1)} moved down one"
  }

  "{guess} {would_have(marking)}"
}

fn rows(first: Int, last: Int) -> Text {
  if last > first { "rows {first} to {last}" } else { "row {first}" }
}
