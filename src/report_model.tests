// Works out a whole report by hand, for main.tests to compare with. It calls none of the program's
// code. It ignores how columns are padded, which the fixed reports cover.
import random
import ./model { Model, codes, letters, mark_by_hand, move_by_hand }

// `pupil` is `number` as it was typed. `answers` is in capitals, with . for a blank.
data Paper { line: Int, number: Int, pupil: Text, booklet: Size, answers: Text }

// `refused` has each line that can't be scored, with its number and the reason.
pub data Batch { file: Text, papers: List<Paper>, refused: List<(Int, Text, Text)> }

// Empty and spoiled lines are mixed in, so a sheet's line, position and place all differ.
pub fn draw_batch(edit rng: random.Rng, contest: Model, is_scanned: Bool = false) -> Batch {
  var batch = Batch { file: "", papers: [], refused: [] }
  for line in 1..=rng.below(14) {
    number = rng.below(13)
    pupil = "0".repeat(rng.below(3)) + "{number}"
    booklet = rng.below(3)
    used = if rng.chance(0.7) { booklet } else { rng.below(3) }
    answers = model.draw_answers(edit rng, contest, used)
    match rng.below(10) {
      0 => batch.file.add(" \t\n")
      1 => {
        // A line that doesn't fit is counted from its first mark, so that row keeps its dot.
        written = if is_scanned {
          answers[..1] + with_spaces(edit rng, answers[1..])
        } else {
          answers
        }

        (text, reason) = spoil(edit rng, contest, pupil, codes[booklet], written)
        batch.file.add("{text}\n")
        batch.refused.push((line, text, reason))
      }
      else => {
        (code, extra) = if is_scanned {
          with_gap(edit rng, codes[booklet])
        } else {
          ("{codes[booklet]}\t", 0)
        }

        written: Text = if is_scanned { with_spaces(edit rng, answers) } else { answers }
        var text = "{pupil} {code}{written}"
        if rng.chance(0.3) { text = text.lower_ascii().replace(".", "-") }
        batch.file.add("{text}\n")

        // With a space after the last mark, the extra spaces of a wide gap are rows too.
        if extra > 0 and written.ends_with(" ") and not written.is_blank() {
          reason = "expected {counted(answers.size, "answer")}, but found {answers.size + extra}"
          batch.refused.push((line, text, "{reason}, counting the spaces at the end"))
        } else {
          batch.papers.push(Paper { line, number, pupil, booklet, answers })
        }
      }
    }
  }

  batch
}

// Writes most of the blanks as spaces.
fn with_spaces(edit rng: random.Rng, answers: Str) -> Text {
  var written = ""
  for mark in answers.chars {
    written.push_char(if mark == '.' and rng.chance(0.8) { ' ' } else { mark })
  }

  written
}

// Lines the answers up by a tab, or by padding the code to at least the length of Red, the longest.
// Also returns how many more spaces that has than the scanner would write.
fn with_gap(edit rng: random.Rng, code: Str) -> (Text, Int) {
  if rng.chance(0.3) { return ("{code}\t", 0) }
  extra = rng.below(3)
  (code.pad_end(3 + extra) + " ", extra)
}

// Returns a line that can't be scored, and the reason.
fn spoil(
  edit rng: random.Rng,
  contest: Model,
  pupil: Str,
  code: Str,
  answers: Str,
) -> (Text, Text) {
  at = rng.below(answers.size)
  symbol: Str = if contest.choices < 26 { letter(contest.choices) } else { "[" }
  match rng.below(5) {
    0 => (
      if answers.has(' ') { "{pupil} {code} {answers}\tA" } else { "{pupil} {answers}" },
      "expected a pupil number, a booklet code and the answers, with . for a blank",
    )
    1 => ("{pupil}x {code} {answers}", "the pupil number must be all digits")
    2 => ("{pupil} {code}x {answers}", "the booklet must be one of Red, 0, k1")
    3 => (
      "{pupil} {code} {answers}.",
      "expected {counted(answers.size, "answer")}, but found {answers.size + 1}",
    )
    else => (
      "{pupil} {code} {answers[..at]}{symbol}{answers[at + 1..]}",
      "row {at + 1} has '{symbol}', but must have A to {letter(contest.choices - 1)}, "
        + ". for a blank or * for a double mark",
    )
  }
}

fn letter(at: Size) -> Str { letters[at..at + 1] }

fn counted(count: Int, noun: Str) -> Text { "{count} {noun}{if count == 1 { "" } else { "s" }}" }

// `written` is `number` as the roster has it, and `group` is as it was first written.
data Child { number: Int, written: Text, group: Text, name: Text }

pub data Register { file: Text, children: List<Child> }

// Lists none, some or all of the numbers that a drawn batch may have, in any order.
pub fn draw_register(edit rng: random.Rng) -> Register {
  groups: List<Text> = ["Juniors", "JUNIORS", "juniors", "5", "b", "B", "Élèves", "élèves"]
  words: List<Text> = ["Anna", "Lee", "Иван", "李", "#", "7"]
  var register = Register { file: "", children: [] }, numbers = List.filled_by(13, at => at)
  rng.shuffle(edit numbers)
  for number in numbers[..rng.below(14)] {
    written = "0".repeat(rng.below(3)) + "{number}"
    typed = groups[rng.below(groups.size)]
    var name = List.filled_by(1 + rng.below(3), _ => words[rng.below(words.size)])
    if name is ["7", _, _] { name[0] = "7th" }  // It would be refused as a second pupil.
    if rng.chance(0.1) { register.file.add(" \t\n") }
    register.file.add("{written}\t{typed} {name.join(" \t")}\n")

    earlier = register.children.first_where(child => child.group.equals_no_case_ascii(typed))
    group: Text = earlier?.group else typed
    register.children.push(Child { number, written, group, name: name.join(" ") })
  }

  register
}

// The ways that one line of the report may read. There's only one, unless shifts tie.
type Readings = List<Text>

pub fn expect_report(
  report: Str,
  contest: Model,
  batch: Batch,
  register: Register?,
  min_gain: Int?,
) {
  printed = report.lines().map(line => squeezed(line))
  expected = report_by_hand(contest, batch, register, min_gain else default_gain(contest))
  for at, readings in expected {
    allowed = readings.map(line => squeezed(line))
    line = printed.get(at) else "(the end)"
    expect line == if allowed.has(line) { line } else { allowed[0] }
  }

  expect printed.size == expected.size
}

fn squeezed(line: Str) -> Text { line.words().list().join(" ") }

// These are README.md's figures, as far as the 12 questions that a drawn contest may have.
fn default_gain(contest: Model) -> Int {
  match contest.master.count(((accepted, _)) => accepted != "") {
    0..=6 => 3
    7..=10 => 4
    else => 5
  }
}

fn report_by_hand(
  contest: Model,
  batch: Batch,
  register: Register?,
  min_gain: Int,
) -> List<Readings> {
  withdrawn = contest.master.count(((accepted, _)) => accepted == "")
  full_marks = contest.master.sum(((accepted, points)) => if accepted == "" { 0 } else { points })
  var lines: List<Text> = [
    "{counted(batch.papers.size, "sheet")} scored, {batch.refused.size} not scored. "
      + "{counted(contest.master.size, "question")}, {withdrawn} withdrawn. Full marks: {full_marks}.",
  ]
  if register is some(known) { lines.push(roster_line(known, batch.papers)) }
  if not batch.refused.is_empty() { lines.append(["", "NOT SCORED"]) }
  for (line, text, reason) in batch.refused { lines.append(["Line {line}: {text}", reason]) }
  if register is some(known) { lines.append(missing_lines(known, batch)) }
  if batch.papers.is_empty() { return lines.map(line => only(line)) }

  ranked = batch.papers.sorted_by(paper => (-marked(contest, paper).1, paper.number, paper.line))
  var to_check = List<Readings>(), rests = List<Text>()
  for paper in ranked {
    (right, score) = marked(contest, paper)
    var flags = List<Readings>(), who = copy paper.pupil
    if register is some(known) {
      match child_for(known, paper) {
        some(child) => who.add(" {child.name}")
        none => flags.push(only("Wrong pupil number? It isn't on the roster."))
      }
    }

    flags.append(repeat_flags(batch.papers, paper) + mixup_flags(contest, paper, min_gain))
    code = codes[paper.booklet]
    rests.push(
      "{code} {score} {right} {paper.answers.count(".")} "
        + "{paper.answers.count("*")} {in_master_order(contest, paper).join("")} "
        + if flags.is_empty() { "" } else { "check" }
    )

    if flags.is_empty() { continue }
    to_check.push(
      only("Pupil {who} (line {paper.line}, booklet {code}) has {right} right and scores {score}.")
    )
    to_check.append(flags)
  }

  if register is some(known) {
    lines.append(group_tables(contest, known, ranked, rests))
  } else {
    lines.append(["", "RESULTS", "Place Pupil {last_titles}"])
    for at, paper in ranked {
      lines.push("{place_among(contest, ranked, paper)} {paper.pupil} {rests[at]}")
    }
  }

  lines.append(["", "POPULAR WRONG ANSWERS, in the master lettering"])
  lines.push("Question Key Right Blank Double Wrong (pupils)")
  for at in 0..contest.master.size { lines.push(question_line(contest, batch.papers, at)) }

  lines.append(["", "SHEETS TO CHECK"])
  lines.push(
    "A mix-up is flagged if undoing it gets at least {min_gain} more right. No score was changed."
  )
  if to_check.is_empty() { lines.push("None.") }
  lines.map(line => only(line)) + to_check
}

const last_titles: Str = "Booklet Score Right Blank Double In master order"

fn place_among(contest: Model, papers: [Paper], paper: Paper) -> Int {
  1 + papers.count(other => marked(contest, other).1 > marked(contest, paper).1)
}

fn child_for(register: Register, paper: Paper) -> Child? {
  register.children.first_where(child => child.number == paper.number)
}

fn absent(register: Register, papers: [Paper]) -> List<Child> {
  register.children.filter(child => papers.all(paper => paper.number != child.number))
}

fn roster_line(register: Register, papers: [Paper]) -> Text {
  "Roster: {register.children.size} listed, {absent(register, papers).size} with no scored sheet. "
    + "Sheets not on it: {papers.count(paper => child_for(register, paper) is none)}."
}

fn missing_lines(register: Register, batch: Batch) -> List<Text> {
  var lines = List<Text>()
  for child in absent(register, batch.papers) {
    if lines.is_empty() { lines.append(["", "NO SCORED SHEET"]) }
    own = batch.refused.filter(((_, text, _)) => text.cut(' ').0.to_int() == child.number)
    why = if own.is_empty() { "no sheet" } else { "line {own[0].0} wasn't scored" }
    lines.push("Pupil {child.written} {child.name} (group {child.group}): {why}.")
  }

  lines
}

// `rests` has each paper's row, from the booklet on.
fn group_tables(contest: Model, register: Register, ranked: [Paper], rests: [Text]) -> List<Text> {
  var headings = List<Text>(), lines = List<Text>()
  for child in register.children { headings.push_unique(heading_for(child)) }
  for heading in headings + [heading_for(none)] {
    members = ranked.filter(paper => heading_for(child_for(register, paper)) == heading)
    if members.is_empty() { continue }
    lines.append(["", heading, "Place Overall Pupil Name {last_titles}"])
    for at, paper in ranked {
      if not members.has(paper) { continue }
      shared = "{place_among(contest, ranked, paper)} {paper.pupil}"
      lines.push(match child_for(register, paper) {
        some(child) => "{place_among(contest, members, paper)} {shared} {child.name} {rests[at]}"
        none => "- {shared} - {rests[at]}"
      })
    }
  }

  lines
}

fn heading_for(child: Child?) -> Text {
  if child is some(listed) { "RESULTS, group {listed.group}" } else { "RESULTS, not on the roster" }
}

fn only(line: Str) -> Readings { [line] }

// Returns how many are right, and the score.
fn marked(contest: Model, paper: Paper) -> (Int, Int) {
  mark_by_hand(contest.keys[paper.booklet], paper.answers)
}

fn in_master_order(contest: Model, paper: Paper) -> List<Text> {
  var answers = List<Text>.filled(contest.master.size, "")
  for row, (question, order) in contest.rows[paper.booklet] {
    mark = paper.answers[row..row + 1]
    answers[question] = if letters.find_bytes(mark) is some(at) { order[at..at + 1] } else { mark }
  }

  answers
}

fn question_line(contest: Model, papers: [Paper], at: Size) -> Text {
  accepted = contest.master[at].0
  if accepted == "" { return "{at + 1} withdrawn" }

  given = papers.map(paper => in_master_order(contest, paper)[at]).join("")
  right = accepted.char_list().sum(choice => given.count("{choice}"))
  var wrong = List<Text>(), note = ""
  for pupils in reverse 1..papers.size + 1 {
    for choice in letters.chars {
      if given.count("{choice}") != pupils or accepted.contains("{choice}") { continue }
      wrong.push("{choice} ({pupils})")
      if pupils > right { note = "more popular than the key" }
    }
  }

  key = accepted.char_list().map(choice => "{choice}").join(" or ")
  "{at + 1} {key} {right} {given.count(".")} {given.count("*")} {wrong.join(", ")} {note}"
}

fn repeat_flags(papers: [Paper], paper: Paper) -> List<Readings> {
  match papers.filter(other => other.number == paper.number and other.line != paper.line) {
    [] => []
    [other] => [only("Wrong pupil number? It's also on line {other.line}.")]
    others => [
      only("Wrong pupil number? It's also on line {others[0].line} and {others.size - 1} more."),
    ]
  }
}

fn mixup_flags(contest: Model, paper: Paper, min_gain: Int) -> List<Readings> {
  var fits = List<(Int, Readings)>()
  for booklet, key in contest.keys {
    (right, score) = mark_by_hand(key, paper.answers)
    fits.push((right, only("Wrong booklet code? Under {codes[booklet]} {outcome(right, score)}")))
  }

  fits.push(best_shifts(contest.keys[paper.booklet], paper.answers))
  fits.retain(fit => fit.0 >= marked(contest, paper).0 + min_gain)
  fits.sorted_by(fit => -fit.0).map(fit => fit.1)
}

fn outcome(right: Int, score: Int) -> Text { "it would have {right} right and score {score}." }

// Tries every shift. Returns the most that are right, and the flag for each of the best.
fn best_shifts(key: [(Text, Int)], answers: Str) -> (Int, Readings) {
  var best = (0, false), readings = List<Text>()
  for dropped in 1..=key.size {
    for vacated in 1..=key.size {
      (right, score) = mark_by_hand(key, move_by_hand(answers, dropped - 1, vacated - 1))
      merit = (right, answers[dropped - 1] == '.')
      if merit < best { continue }
      if merit > best { readings.clear() }
      best = merit
      readings.push(
        if dropped < vacated {
          "Skipped row {dropped}? With {rows(dropped + 1, vacated)} moved up one {outcome(right, score)}"
        } else {
          "Forgot a blank in row {vacated}? With {rows(vacated, dropped - 1)} moved down one "
            + outcome(right, score)
        }
      )
    }
  }

  (best.0, readings)
}

fn rows(first: Int, last: Int) -> Text {
  if last > first { "rows {first} to {last}" } else { "row {first}" }
}
