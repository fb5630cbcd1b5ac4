// The text that the command prints.

import printf
import unicode { Align }
import ./attendance { Missing }
import ./contests { Contest }
import ./groups
import ./marks
import ./mixups { MinGain, Mixup }
import ./rosters { Roster }
import ./scoring
import ./sheets { Batch, Rejected, Sheet }
import ./standings { Scored, Standing }
import ./tallies

pub fn render(contest: Contest, batch: Batch, roster: Roster?, min_gain: MinGain) -> Text {
  proved require every sheet in batch.sheets { sheets.belongs_to(contest, sheet) }
  claim terminates

  ranked = standings.rank(contest, batch.sheets)
  lines_by_pupil = sheets.lines_by_pupil(batch.sheets)
  flags = ranked.map(standing => {
    sheet = standing.scored.sheet
    roster_flags(roster, sheet)
      + repeat_flags(sheet, lines_by_pupil[sheet.pupil_key()])
      + mixup_flags(contest, sheet, min_gain)
  })

  var sections: List<Text> = [summary(contest, batch)]
  if not batch.rejected.is_empty() { sections.push(not_scored(contest, batch.rejected)) }
  if roster is some(listed) {
    missing = attendance.missing(listed, batch)
    sections[0].add(roster_summary(listed, batch, missing))
    if not missing.is_empty() { sections.push(no_scored_sheet(listed, missing)) }
  }

  if not ranked.is_empty() {
    match roster {
      some(listed) => sections.append(results_by_group(contest, listed, ranked, flags))
      none => sections.push(results(contest, ranked, flags))
    }

    sections.push(wrong_answers(contest, ranked))
    sections.push(sheets_to_check(contest, roster, ranked, flags, min_gain))
  }

  sections.join("\n")
}

spec fn are_scored(contest: Contest, ranked: [Standing]) -> Bool {
  every standing in ranked { standings.is_scored_as_marked(contest, standing.scored) }
}

fn summary(contest: Contest, batch: Batch) -> Text {
  withdrawn = contest.questions.count(question => question is :withdrawn)
  questions = contest.questions.size.with_noun("question", "questions")
  "{batch.sheets.size.with_noun("sheet", "sheets")} scored, {batch.rejected.size} not scored. "
    + "{questions}, {withdrawn} withdrawn. Full marks: {contest.top_score()}.\n"
}

fn roster_summary(roster: Roster, batch: Batch, missing: [Missing]) -> Text {
  unlisted = batch.sheets.count(sheet => roster.find(sheet.pupil) is none)
  "Roster: {roster.pupils.size} listed, {missing.size} with no scored sheet. "
    + "Sheets not on it: {unlisted}.\n"
}

fn not_scored(contest: Contest, rejected: [Rejected]) -> Text {
  var text = "NOT SCORED\n"
  for each in rejected {
    text.add(safe_line("Line {each.line}: {each.text.replace("\t", " ")}"))
    text.add(safe_line("  {each.reason(contest)}"))
  }

  text
}

fn no_scored_sheet(roster: Roster, missing: [Missing]) -> Text {
  proved require every each in missing { each.pupil.group < roster.groups.size }

  var text = "NO SCORED SHEET\n"
  for each in missing {
    pupil = each.pupil
    group = roster.groups[pupil.group]
    why = if each.unscored_line is some(line) { "line {line} wasn't scored" } else { "no sheet" }
    text.add(safe_line("Pupil {pupil.number} {pupil.name} (group {group}): {why}."))
  }

  text
}

// The input may hold characters that a terminal would act on.
fn safe_line(line: Str) -> Text { printf.replace_control_chars(line) + "\n" }

// A pupil number, a booklet code or a name that's longer than its limit doesn't widen its column,
// since every other row would be padded to match.
const max_aligned_chars = 30
const max_aligned_name_chars = 60

// `flags` has the reasons to check each sheet in `ranked`.
fn results(contest: Contest, ranked: [Standing], flags: [List<Text>]) -> Text {
  require flags.size == ranked.size
  proved require are_scored(contest, ranked)

  rows = List.filled_by(ranked.size, at => {
    scored = ranked[at].scored
    result_row(contest, scored, flags[at], ["{ranked[at].place}", scored.sheet.pupil])
  })

  "RESULTS\n" + result_table(["Place", "Pupil"], [:right, :right], rows)
}

// Returns a section for each table that has a sheet.
fn results_by_group(
  contest: Contest,
  roster: Roster,
  ranked: [Standing],
  flags: [List<Text>],
) -> List<Text> {
  require flags.size == ranked.size
  proved require are_scored(contest, ranked)
  proved require standings.is_in_listing_order(ranked.map(standing => standing.scored))

  tables = groups.divide(roster, ranked)
  var sections = List<Text>()
  for group, entries in tables.by_group {
    if entries.is_empty() { continue }
    var rows = List<ResultRow>()
    for entry in entries {
      rows.push(named_row(contest, roster, ranked[entry.at], flags[entry.at], "{entry.place}"))
    }

    sections.push(named_table("group {roster.groups[group]}", rows))
  }

  if not tables.unlisted.is_empty() {
    var rows = List<ResultRow>()
    for at in tables.unlisted {
      rows.push(named_row(contest, roster, ranked[at], flags[at], "-"))
    }

    sections.push(named_table("not on the roster", rows))
  }

  sections
}

fn named_row(
  contest: Contest,
  roster: Roster,
  standing: Standing,
  reasons: [Text],
  place: Str,
) -> ResultRow {
  proved require standings.is_scored_as_marked(contest, standing.scored)

  number = standing.scored.sheet.pupil
  name: Str = roster.find(number)?.name else "-"
  var row = result_row(contest, standing.scored, reasons, [place, "{standing.place}", number, name])
  if name.char_count() > max_aligned_name_chars { row.is_overlong = true }
  row
}

fn named_table(heading: Str, take rows: List<ResultRow>) -> Text {
  safe_line("RESULTS, {heading}")
    + result_table(["Place", "Overall", "Pupil", "Name"], [:right, :right, :right, :left], rows)
}

data ResultRow { cells: List<Text>, is_overlong: Bool }

// `leading` has the cells that come before the booklet.
fn result_row(
  contest: Contest,
  scored: Scored,
  reasons: [Text],
  take leading: List<Text>,
) -> ResultRow {
  proved require standings.is_scored_as_marked(contest, scored)

  code = contest.booklets[scored.sheet.booklet].code
  leading.append([
    code,
    "{scored.score}",
    "{scoring.count_right(contest.questions, scored.answers)}",
    "{scored.answers.count(answer => answer is :blank)}",
    "{scored.answers.count(answer => answer is :double)}",
    marks.marks_text(scored.answers),
    if reasons.is_empty() { "" } else { "check" },
  ])
  is_overlong = max(scored.sheet.pupil.char_count(), code.char_count()) > max_aligned_chars
  ResultRow { cells: leading, is_overlong }
}

// `titles` and `alignments` are for the columns that come before the booklet.
fn result_table(titles: List<Text>, alignments: List<Align>, take body: List<ResultRow>) -> Text {
  var rows: List<List<Text>> = [
    titles + ["Booklet", "Score", "Right", "Blank", "Double", "In master order"],
  ]

  // An overlong row is laid out by itself, while an empty one keeps its position in the table.
  var overlong = Map<Int, Text>()
  for row in take body {
    if row.is_overlong {
      overlong[rows.size] = unicode.format_table([row.cells], [])
      rows.push([])
    } else {
      rows.push(row.cells)
    }
  }

  aligned = unicode.format_table(rows, alignments + [:left, :right, :right, :right, :right])
  var text = ""
  for at, line in aligned.lines() { text.add(overlong.get(at) else "{line}\n") }
  text
}

fn wrong_answers(contest: Contest, ranked: [Standing]) -> Text {
  proved require are_scored(contest, ranked)

  var rows: List<List<Text>> = [["Question", "Key", "Right", "Blank", "Double", "Wrong (pupils)"]]
  for at, question in contest.questions {
    :scored(accepted, _) = question else {
      rows.push(["{at + 1}", "withdrawn"])
      continue
    }

    answers = ranked.map(standing => standing.scored.answers[at])
    tally = tallies.tally(question, contest.choice_count, answers)
    wrong = tally.wrong.map(each => "{marks.letter(each.choice)} ({each.pupils})").join(", ")
    rows.push([
      "{at + 1}",
      accepted.map(choice => "{marks.letter(choice)}").join(" or "),
      "{tally.right}",
      "{tally.blank}",
      "{tally.double}",
      wrong,
      if tally.wrong_beats_right() { "more popular than the key" } else { "" },
    ])
  }

  "POPULAR WRONG ANSWERS, in the master lettering\n"
    + unicode.format_table(rows, [:right, :left, :right, :right, :right])
}

fn roster_flags(roster: Roster?, sheet: Sheet) -> List<Text> {
  is_unlisted = roster is some(listed) and listed.find(sheet.pupil) is none
  if is_unlisted { ["Wrong pupil number? It isn't on the roster."] } else { [] }
}

// `lines` has every line with this sheet's pupil number, including its own.
fn repeat_flags(sheet: Sheet, lines: [Int]) -> List<Text> {
  other = lines.first_where(line => line != sheet.line) else return []
  more = if lines.size > 2 { " and {lines.size - 2} more" } else { "" }
  ["Wrong pupil number? It's also on line {other}{more}."]
}

fn mixup_flags(contest: Contest, sheet: Sheet, min_gain: MinGain) -> List<Text> {
  proved require sheets.belongs_to(contest, sheet)

  mixups.suspicions(contest, sheet, min_gain).map(suspicion => {
    fit = suspicion.fit
    "{describe(contest, suspicion.mixup)} it would have {fit.right} right and score {fit.score}."
  })
}

fn describe(contest: Contest, mixup: Mixup) -> Text {
  proved require if mixup is :other_booklet(at) { at < contest.booklets.size }

  match mixup {
    :other_booklet(at) => "Wrong booklet code? Under {contest.booklets[at].code}"
    :shift(shift) => describe_shift(shift.dropped + 1, shift.vacated + 1)
  }
}

// These rows are counted from 1, as on the sheet.
fn describe_shift(dropped: Int, vacated: Int) -> Text {
  require dropped >= 1, vacated >= 1

  if dropped < vacated {
    "Skipped row {dropped}? With {row_range(dropped + 1, vacated)} moved up one"
  } else {
    "Forgot a blank in row {vacated}? With {row_range(vacated, dropped - 1)} moved down one"
  }
}

fn row_range(first: Int, last: Int) -> Text {
  if first == last { "row {first}" } else { "rows {first} to {last}" }
}

fn sheets_to_check(
  contest: Contest,
  roster: Roster?,
  ranked: [Standing],
  flags: [List<Text>],
  min_gain: MinGain,
) -> Text {
  require flags.size == ranked.size
  proved require are_scored(contest, ranked)

  var text = "SHEETS TO CHECK\n"
  text.add("A mix-up is flagged if undoing it gets at least {min_gain} more right. ")
  text.add("No score was changed.\n")
  if flags.all(reasons => reasons.is_empty()) { return text + "None.\n" }

  for at, standing in ranked {
    if flags[at].is_empty() { continue }
    text.add(safe_line(introduce(contest, roster, standing.scored)))
    for reason in flags[at] { text.add(safe_line("  {reason}")) }
  }

  text
}

fn introduce(contest: Contest, roster: Roster?, scored: Scored) -> Text {
  proved require standings.is_scored_as_marked(contest, scored)

  sheet = scored.sheet
  right = scoring.count_right(contest.questions, scored.answers)
  name = if roster?.find(sheet.pupil) is some(pupil) { " {pupil.name}" } else { "" }
  "Pupil {sheet.pupil}{name} (line {sheet.line}, booklet {contest.booklets[sheet.booklet].code}) "
    + "has {right} right and scores {scored.score}."
}
