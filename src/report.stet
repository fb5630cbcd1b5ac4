// The text that the command prints.

import printf
import unicode { Align }
import ./attendance { Missing }
import ./contests { Contest }
import ./groups { Entry, Tables }
import ./marks { Mark }
import ./mixups { MinGain, Mixup }
import ./rosters { Roster }
import ./scoring
import ./sheets { Batch, Rejected, Sheet }
import ./standings { Standing }
import ./tallies

pub fn render(contest: Contest, batch: Batch, roster: Roster?, min_gain: MinGain) -> Text {
  proved require every sheet in batch.sheets { sheets.belongs_to(contest, sheet) }
  claim terminates

  ranked = standings.rank(contest, batch.sheets)
  lines_by_pupil = sheets.lines_by_pupil(batch.sheets)
  outcomes = ranked.map(standing => {
    lines = lines_by_pupil[standing.scored.sheet.pupil_key()]
    outcome_of(contest, roster, standing, lines, min_gain)
  })

  var sections = List<Text>()
  match roster {
    none => {
      sections.push(summary(contest, batch))
      sections.push(not_scored(contest, batch.rejected))
      sections.push(results(outcomes))
    }
    some(listed) => {
      missing = attendance.missing(listed, batch)
      tables = groups.divide(listed, ranked)
      sections.push(summary(contest, batch) + roster_summary(listed, missing, tables))
      sections.push(not_scored(contest, batch.rejected))
      sections.push(no_scored_sheet(listed, missing))
      for at, group in listed.groups {
        sections.push(group_results(group, tables.by_group[at], outcomes))
      }

      sections.push(unlisted_results(tables.unlisted, outcomes))
    }
  }

  if not ranked.is_empty() {
    sections.push(wrong_answers(contest, ranked))
    sections.push(sheets_to_check(outcomes, min_gain))
  }

  sections.retain(section => not section.is_empty())  // Those had nothing to list.
  sections.join("\n")
}

// All that the report says about one scored sheet.
data Outcome {
  sheet: read Sheet,
  name: Str?,  // This is none unless a roster has the sheet's pupil number.
  code: Str,
  place: Int,  // This is among all the scored sheets.
  score: Int,
  right: Int,
  answers: [Mark],
  flags: List<Text>,  // These are the reasons to check the sheet.
}

// `lines` has every line with this sheet's pupil number, including its own.
fn outcome_of(
  contest: Contest,
  roster: Roster?,
  standing: Standing,
  lines: [Int],
  min_gain: MinGain,
) -> Outcome {
  proved require sheets.belongs_to(contest, standing.scored.sheet)
  proved require standings.is_scored_as_marked(contest, standing.scored)

  scored = standing.scored
  sheet = scored.sheet
  name: Str? = roster?.find(sheet.pupil)?.name

  var flags = List<Text>()
  if roster is not none and name is none {
    flags.push("Wrong pupil number? It isn't on the roster.")
  }

  flags.append(repeat_flags(sheet, lines))
  flags.append(mixup_flags(contest, sheet, min_gain))

  Outcome {
    sheet,
    name,
    code: contest.booklets[sheet.booklet].code,
    place: standing.place,
    score: scored.score,
    right: scoring.count_right(contest.questions, scored.answers),
    answers: scored.answers,
    flags,
  }
}

spec fn are_scored(contest: Contest, ranked: [Standing]) -> Bool {
  every standing in ranked { standings.is_scored_as_marked(contest, standing.scored) }
}

fn summary(contest: Contest, batch: Batch) -> Text {
  withdrawn = contest.questions.count(question => question is :withdrawn)
  questions = contest.questions.size.with_noun("question", "questions")
  "{batch.sheets.size.with_noun("sheet", "sheets")} scored, {batch.rejected.size} not scored. "
    + "{questions}, {withdrawn} withdrawn. Full marks: {contest.top_score()}.\n"
}

fn roster_summary(roster: Roster, missing: [Missing], tables: Tables) -> Text {
  "Roster: {roster.pupils.size} listed, {missing.size} with no scored sheet. "
    + "Sheets not on it: {tables.unlisted.size}.\n"
}

fn not_scored(contest: Contest, rejected: [Rejected]) -> Text {
  if rejected.is_empty() { return "" }

  var text = "NOT SCORED\n"
  for each in rejected {
    text.add(safe_line("Line {each.line}: {each.text.replace("\t", " ")}"))
    text.add(safe_line("  {each.reason(contest)}"))
  }

  text
}

fn no_scored_sheet(roster: Roster, missing: [Missing]) -> Text {
  proved require every each in missing { each.pupil.group < roster.groups.size }

  if missing.is_empty() { return "" }

  var text = "NO SCORED SHEET\n"
  for each in missing {
    pupil = each.pupil
    group = roster.groups[pupil.group]
    why = if each.unscored_line is some(line) { "line {line} wasn't scored" } else { "no sheet" }
    text.add(safe_line("Pupil {pupil.number} {pupil.name} (group {group}): {why}."))
  }

  text
}

// The input may hold characters that a terminal would act on.
fn safe_line(line: Str) -> Text { printf.replace_control_chars(line) + "\n" }

fn results(outcomes: [Outcome]) -> Text {
  if outcomes.is_empty() { return "" }

  rows = outcomes.map(outcome => ResultRow {
    leading: ["{outcome.place}", outcome.sheet.pupil],
    outcome,
  })

  "RESULTS\n" + result_table(["Place", "Pupil"], [:right, :right], rows)
}

fn group_results(group: Str, entries: [Entry], outcomes: [Outcome]) -> Text {
  proved require every entry in entries { entry.at < outcomes.size }

  rows = entries.map(entry => named_row("{entry.place}", outcomes[entry.at]))
  named_table("group {group}", rows)
}

fn unlisted_results(positions: [Size], outcomes: [Outcome]) -> Text {
  proved require every at in positions { at < outcomes.size }

  named_table("not on the roster", positions.map(at => named_row("-", outcomes[at])))
}

fn named_row(take place: Text, outcome: Outcome) -> ResultRow {
  name = outcome.name else "-"
  ResultRow { leading: [place, "{outcome.place}", outcome.sheet.pupil, name], outcome }
}

fn named_table(heading: Str, take rows: List<ResultRow>) -> Text {
  if rows.is_empty() { return "" }

  safe_line("RESULTS, {heading}")
    + result_table(["Place", "Overall", "Pupil", "Name"], [:right, :right, :right, :left], rows)
}

// `leading` has the cells that come before the booklet.
data ResultRow { leading: List<Text>, outcome: read Outcome }

// `titles` and `alignments` are for the columns that come before the booklet.
fn result_table(titles: List<Text>, alignments: List<Align>, take body: List<ResultRow>) -> Text {
  var rows: List<List<Text>> = [
    titles + ["Booklet", "Score", "Right", "Blank", "Double", "In master order"],
  ]

  // An overlong row is laid out by itself, while an empty one keeps its position in the table.
  var overlong = Map<Int, Text>()
  for row in take body {
    var cells = take row.leading
    cells.append(score_cells(row.outcome))
    if is_overlong(row.outcome) {
      overlong[rows.size] = unicode.format_table([cells], [])
      rows.push([])
    } else {
      rows.push(cells)
    }
  }

  aligned = unicode.format_table(rows, alignments + [:left, :right, :right, :right, :right])
  var text = ""
  for at, line in aligned.lines() { text.add(overlong.get(at) else "{line}\n") }
  text
}

fn score_cells(outcome: Outcome) -> List<Text> {
  [
    outcome.code,
    "{outcome.score}",
    "{outcome.right}",
    "{outcome.answers.count(answer => answer is :blank)}",
    "{outcome.answers.count(answer => answer is :double)}",
    marks.marks_text(outcome.answers),
    if outcome.flags.is_empty() { "" } else { "check" },
  ]
}

const max_aligned_chars = 30
const max_aligned_name_chars = 60

// True if the row mustn't widen its columns, since every other row would be padded to match.
fn is_overlong(outcome: Outcome) -> Bool {
  outcome.sheet.pupil.char_count() > max_aligned_chars
    or outcome.code.char_count() > max_aligned_chars
    or (outcome.name is some(name) and name.char_count() > max_aligned_name_chars)
}

fn wrong_answers(contest: Contest, ranked: [Standing]) -> Text {
  proved require are_scored(contest, ranked)

  var rows: List<List<Text>> = [["Question", "Key", "Right", "Blank", "Double", "Wrong (pupils)"]]
  for at, question in contest.questions {
    :scored(accepted, _) = question else {
      rows.push(["{at + 1}", "withdrawn"])
      continue
    }

    answers = ranked.map(standing => standing.scored.answers[at])
    tally = tallies.tally(question, contest.choice_count, answers)
    wrong = tally.wrong.map(each => "{marks.letter(each.choice)} ({each.pupils})").join(", ")
    rows.push([
      "{at + 1}",
      accepted.map(choice => "{marks.letter(choice)}").join(" or "),
      "{tally.right}",
      "{tally.blank}",
      "{tally.double}",
      wrong,
      if tally.wrong_beats_right() { "more popular than the key" } else { "" },
    ])
  }

  "POPULAR WRONG ANSWERS, in the master lettering\n"
    + unicode.format_table(rows, [:right, :left, :right, :right, :right])
}

// `lines` has every line with this sheet's pupil number, including its own.
fn repeat_flags(sheet: Sheet, lines: [Int]) -> List<Text> {
  other = lines.first_where(line => line != sheet.line) else return []
  more = if lines.size > 2 { " and {lines.size - 2} more" } else { "" }
  ["Wrong pupil number? It's also on line {other}{more}."]
}

fn mixup_flags(contest: Contest, sheet: Sheet, min_gain: MinGain) -> List<Text> {
  proved require sheets.belongs_to(contest, sheet)

  mixups.suspicions(contest, sheet, min_gain).map(suspicion => {
    fit = suspicion.fit
    "{describe(contest, suspicion.mixup)} it would have {fit.right} right and score {fit.score}."
  })
}

fn describe(contest: Contest, mixup: Mixup) -> Text {
  proved require if mixup is :other_booklet(at) { at < contest.booklets.size }

  match mixup {
    :other_booklet(at) => "Wrong booklet code? Under {contest.booklets[at].code}"
    :shift(shift) => describe_shift(shift.dropped + 1, shift.vacated + 1)
  }
}

// These rows are counted from 1, as on the sheet.
fn describe_shift(dropped: Int, vacated: Int) -> Text {
  require dropped >= 1, vacated >= 1

  if dropped < vacated {
    "Skipped row {dropped}? With {row_range(dropped + 1, vacated)} moved up one"
  } else {
    "Forgot a blank in row {vacated}? With {row_range(vacated, dropped - 1)} moved down one"
  }
}

fn row_range(first: Int, last: Int) -> Text {
  if first == last { "row {first}" } else { "rows {first} to {last}" }
}

fn sheets_to_check(outcomes: [Outcome], min_gain: MinGain) -> Text {
  var text = "SHEETS TO CHECK\n"
  text.add("A mix-up is flagged if undoing it gets at least {min_gain} more right. ")
  text.add("No score was changed.\n")
  if outcomes.all(outcome => outcome.flags.is_empty()) { return text + "None.\n" }

  for outcome in outcomes {
    if outcome.flags.is_empty() { continue }
    text.add(safe_line(introduce(outcome)))
    for flag in outcome.flags { text.add(safe_line("  {flag}")) }
  }

  text
}

fn introduce(outcome: Outcome) -> Text {
  name = if outcome.name is some(listed) { " {listed}" } else { "" }
  "Pupil {outcome.sheet.pupil}{name} (line {outcome.sheet.line}, booklet {outcome.code}) "
    + "has {outcome.right} right and scores {outcome.score}."
}
