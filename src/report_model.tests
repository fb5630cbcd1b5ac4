// Works out a whole report by hand, for main.tests to compare with. It calls none of the program's
// code. It ignores how columns are padded, which the fixed reports cover.
import random
import ./model { Model, codes, letters, mark_by_hand, move_by_hand }

// `pupil` is `number` as it was typed. `answers` is in capitals, with . for a blank.
data Paper { line: Int, number: Int, pupil: Text, booklet: Size, answers: Text }

// `refused` has each line that can't be scored, with its number and the reason.
pub data Batch { file: Text, papers: List<Paper>, refused: List<(Int, Text, Text)> }

// Empty and spoiled lines are mixed in, so a sheet's line, position and place all differ.
pub fn draw_batch(edit rng: random.Rng, contest: Model) -> Batch {
  var batch = Batch { file: "", papers: [], refused: [] }
  for line in 1..=rng.below(14) {
    number = rng.below(13)
    pupil = "0".repeat(rng.below(3)) + "{number}"
    booklet = rng.below(3)
    used = if rng.chance(0.7) { booklet } else { rng.below(3) }
    answers = model.draw_answers(edit rng, contest, used)
    match rng.below(10) {
      0 => batch.file.add(" \t\n")
      1 => {
        (text, reason) = spoil(edit rng, contest, pupil, codes[booklet], answers)
        batch.file.add("{text}\n")
        batch.refused.push((line, text, reason))
      }
      else => {
        text = "{pupil} {codes[booklet]}\t{answers}\n"
        batch.file.add(if rng.chance(0.3) { text.lower_ascii().replace(".", "-") } else { text })
        batch.papers.push(Paper { line, number, pupil, booklet, answers })
      }
    }
  }

  batch
}

// Returns a line that can't be scored, and the reason.
fn spoil(
  edit rng: random.Rng,
  contest: Model,
  pupil: Str,
  code: Str,
  answers: Str,
) -> (Text, Text) {
  at = rng.below(answers.size)
  symbol: Str = if contest.choices < 26 { letter(contest.choices) } else { "[" }
  match rng.below(5) {
    0 => (
      "{pupil} {answers}",
      "expected a pupil number, a booklet code and the answers, with . for a blank",
    )
    1 => ("{pupil}x {code} {answers}", "the pupil number must be all digits")
    2 => ("{pupil} {code}x {answers}", "the booklet must be one of Red, 0, k1")
    3 => (
      "{pupil} {code} {answers}.",
      "expected {counted(answers.size, "answer")}, but found {answers.size + 1}",
    )
    else => (
      "{pupil} {code} {answers[..at]}{symbol}{answers[at + 1..]}",
      "row {at + 1} has '{symbol}', but must have A to {letter(contest.choices - 1)}, "
        + ". for a blank or * for a double mark",
    )
  }
}

fn letter(at: Size) -> Str { letters[at..at + 1] }

fn counted(count: Int, noun: Str) -> Text { "{count} {noun}{if count == 1 { "" } else { "s" }}" }

// The ways that one line of the report may read. There's only one, unless shifts tie.
type Readings = List<Text>

pub fn expect_report(report: Str, contest: Model, batch: Batch, min_gain: Int?) {
  printed = report.lines().map(line => squeezed(line))
  expected = report_by_hand(contest, batch, min_gain else default_gain(contest))
  for at, readings in expected {
    allowed = readings.map(line => squeezed(line))
    line = printed.get(at) else "(the end)"
    expect line == if allowed.has(line) { line } else { allowed[0] }
  }

  expect printed.size == expected.size
}

fn squeezed(line: Str) -> Text { line.words().list().join(" ") }

// These are README.md's figures, as far as the 12 questions that a drawn contest may have.
fn default_gain(contest: Model) -> Int {
  match contest.master.count(((accepted, _)) => accepted != "") {
    0..=6 => 3
    7..=10 => 4
    else => 5
  }
}

fn report_by_hand(contest: Model, batch: Batch, min_gain: Int) -> List<Readings> {
  withdrawn = contest.master.count(((accepted, _)) => accepted == "")
  full_marks = contest.master.sum(((accepted, points)) => if accepted == "" { 0 } else { points })
  var lines: List<Text> = [
    "{counted(batch.papers.size, "sheet")} scored, {batch.refused.size} not scored. "
      + "{counted(contest.master.size, "question")}, {withdrawn} withdrawn. Full marks: {full_marks}.",
  ]
  if not batch.refused.is_empty() { lines.append(["", "NOT SCORED"]) }
  for (line, text, reason) in batch.refused { lines.append(["Line {line}: {text}", reason]) }
  if batch.papers.is_empty() { return lines.map(line => only(line)) }

  ranked = batch.papers.sorted_by(paper => (-marked(contest, paper).1, paper.number, paper.line))
  lines.append(["", "RESULTS", "Place Pupil Booklet Score Right Blank Double In master order"])
  var to_check = List<Readings>()
  for paper in ranked {
    (right, score) = marked(contest, paper)
    place = 1 + ranked.count(other => marked(contest, other).1 > score)
    flags = repeat_flags(batch.papers, paper) + mixup_flags(contest, paper, min_gain)
    code = codes[paper.booklet]
    lines.push(
      "{place} {paper.pupil} {code} {score} {right} {paper.answers.count(".")} "
        + "{paper.answers.count("*")} {in_master_order(contest, paper).join("")} "
        + if flags.is_empty() { "" } else { "check" }
    )

    if flags.is_empty() { continue }
    to_check.push(
      only(
        "Pupil {paper.pupil} (line {paper.line}, booklet {code}) has {right} right and scores {score}."
      )
    )
    to_check.append(flags)
  }

  lines.append(["", "POPULAR WRONG ANSWERS, in the master lettering"])
  lines.push("Question Key Right Blank Double Wrong (pupils)")
  for at in 0..contest.master.size { lines.push(question_line(contest, batch.papers, at)) }

  lines.append(["", "SHEETS TO CHECK"])
  lines.push(
    "A mix-up is flagged if undoing it gets at least {min_gain} more right. No score was changed."
  )
  if to_check.is_empty() { lines.push("None.") }
  lines.map(line => only(line)) + to_check
}

fn only(line: Str) -> Readings { [line] }

// Returns how many are right, and the score.
fn marked(contest: Model, paper: Paper) -> (Int, Int) {
  mark_by_hand(contest.keys[paper.booklet], paper.answers)
}

fn in_master_order(contest: Model, paper: Paper) -> List<Text> {
  var answers = List<Text>.filled(contest.master.size, "")
  for row, (question, order) in contest.rows[paper.booklet] {
    mark = paper.answers[row..row + 1]
    answers[question] = if letters.find_bytes(mark) is some(at) { order[at..at + 1] } else { mark }
  }

  answers
}

fn question_line(contest: Model, papers: [Paper], at: Size) -> Text {
  accepted = contest.master[at].0
  if accepted == "" { return "{at + 1} withdrawn" }

  given = papers.map(paper => in_master_order(contest, paper)[at]).join("")
  right = accepted.char_list().sum(choice => given.count("{choice}"))
  var wrong = List<Text>(), note = ""
  for pupils in reverse 1..papers.size + 1 {
    for choice in letters.chars {
      if given.count("{choice}") != pupils or accepted.contains("{choice}") { continue }
      wrong.push("{choice} ({pupils})")
      if pupils > right { note = "more popular than the key" }
    }
  }

  key = accepted.char_list().map(choice => "{choice}").join(" or ")
  "{at + 1} {key} {right} {given.count(".")} {given.count("*")} {wrong.join(", ")} {note}"
}

fn repeat_flags(papers: [Paper], paper: Paper) -> List<Readings> {
  match papers.filter(other => other.number == paper.number and other.line != paper.line) {
    [] => []
    [other] => [only("Wrong pupil number? It's also on line {other.line}.")]
    others => [
      only("Wrong pupil number? It's also on line {others[0].line} and {others.size - 1} more."),
    ]
  }
}

fn mixup_flags(contest: Model, paper: Paper, min_gain: Int) -> List<Readings> {
  var fits = List<(Int, Readings)>()
  for booklet, key in contest.keys {
    (right, score) = mark_by_hand(key, paper.answers)
    fits.push((right, only("Wrong booklet code? Under {codes[booklet]} {outcome(right, score)}")))
  }

  fits.push(best_shifts(contest.keys[paper.booklet], paper.answers))
  fits.retain(fit => fit.0 >= marked(contest, paper).0 + min_gain)
  fits.sorted_by(fit => -fit.0).map(fit => fit.1)
}

fn outcome(right: Int, score: Int) -> Text { "it would have {right} right and score {score}." }

// Tries every shift. Returns the most that are right, and the flag for each of the best.
fn best_shifts(key: [(Text, Int)], answers: Str) -> (Int, Readings) {
  var best = (0, false), readings = List<Text>()
  for dropped in 1..=key.size {
    for vacated in 1..=key.size {
      (right, score) = mark_by_hand(key, move_by_hand(answers, dropped - 1, vacated - 1))
      merit = (right, answers[dropped - 1] == '.')
      if merit < best { continue }
      if merit > best { readings.clear() }
      best = merit
      readings.push(
        if dropped < vacated {
          "Skipped row {dropped}? With {rows(dropped + 1, vacated)} moved up one {outcome(right, score)}"
        } else {
          "Forgot a blank in row {vacated}? With {rows(vacated, dropped - 1)} moved down one "
            + outcome(right, score)
        }
      )
    }
  }

  (best.0, readings)
}

fn rows(first: Int, last: Int) -> Text {
  if last > first { "rows {first} to {last}" } else { "row {first}" }
}
