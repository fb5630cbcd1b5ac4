// Compares the scores, places and flags with a slow model, which works on printed letters and calls
// none of the program's code.
import random
import ./contests
import ./mixups
import ./sheets
import ./standings

// The letters that are right, and what they're worth. A withdrawn question has no letters.
pub data Key { accepted: Text, points: Int }

// `question` is a position in the master order, and `order` has its master letters as they're
// printed. `key` is in the printed letters.
pub data Row { question: Int, order: Text, key: Key }

pub data Booklet { code: Text, rows: List<Row> }

// `questions` is in the master order and lettering.
pub data Contest { file: Text, choices: Int, questions: List<Key>, booklets: List<Booklet> }

// `pupil` is `number` as it was typed. `answers` is in capitals, with . for a blank.
pub data Sheet { line: Int, number: Int, pupil: Text, booklet: Booklet, answers: Text }

pub data Marking { right: Int, score: Int }

pub const letters: Str = "ABCDEFGHIJKLMNOPQRSTUVWXYZ"

pub fn letter(at: Size) -> Str { letters[at..at + 1] }

pub fn counted(count: Int, noun: Str) -> Text {
  "{count} {noun}{if count == 1 { "" } else { "s" }}"
}

pub fn mark_by_hand(booklet: Booklet, answers: Str) -> Marking {
  var right = 0, score = 0
  for at, row in booklet.rows {
    if row.key.accepted.contains(answers[at..at + 1]) {
      right += 1
      score += row.key.points
    }
  }

  Marking { right, score }
}

pub fn as_marked(sheet: Sheet) -> Marking { mark_by_hand(sheet.booklet, sheet.answers) }

pub fn as_shifted(sheet: Sheet, dropped: Size, vacated: Size) -> Marking {
  mark_by_hand(sheet.booklet, move_by_hand(sheet.answers, dropped, vacated))
}

fn move_by_hand(answers: Str, dropped: Size, vacated: Size) -> Text {
  rest = answers[..dropped] + answers[dropped + 1..]
  "{rest[..vacated]}.{rest[vacated..]}"
}

pub fn place_among(rivals: [Sheet], sheet: Sheet) -> Int {
  1 + rivals.count(other => as_marked(other).score > as_marked(sheet).score)
}

// No code is its own position, so mistaking one for the other would show.
const codes: List<Text> = ["Red", "0", "k1"]

pub fn draw_contest(edit rng: random.Rng) -> Contest {
  size = 1 + rng.below(12)
  choices = if rng.chance(0.1) { 26 } else { 2 + rng.below(4) }
  var file = "choices {choices}\n", questions = List<Key>()
  for number in 1..=size {
    candidates = shuffled_letters(edit rng, choices)
    accepted = candidates[..[0, 1, 1, 1, 2][rng.below(5)]]
    points = 1 + rng.below(5)
    file.add("question {number} {if accepted == "" { "withdrawn" } else { accepted }} {points}\n")
    questions.push(Key { accepted, points })
  }

  var booklets = List<Booklet>()
  for code in codes {
    file.add("booklet {code}\n")
    var rows = List<Row>()
    for at, question in shuffled(edit rng, size) {
      order = shuffled_letters(edit rng, choices)
      file.add("row {at + 1} {question + 1} {order}\n")
      rows.push(Row { question, order, key: as_printed(questions[question], order) })
    }

    booklets.push(Booklet { code, rows })
  }

  Contest { file, choices, questions, booklets }
}

fn shuffled(edit rng: random.Rng, size: Size) -> List<Int> {
  var order = List.filled_by(size, at => at)
  rng.shuffle(edit order)
  order
}

fn shuffled_letters(edit rng: random.Rng, choices: Size) -> Text {
  shuffled(edit rng, choices).map(at => letter(at)).join("")
}

fn as_printed(master: Key, order: Str) -> Key {
  var accepted = ""
  for at in 0..order.size {
    if master.accepted.contains(order[at..at + 1]) { accepted.add(letter(at)) }
  }

  Key { accepted, points: master.points }
}

// Mostly right for this booklet, and sometimes shifted.
pub fn draw_answers(edit rng: random.Rng, contest: Contest, booklet: Booklet) -> Text {
  any_mark = letters[..contest.choices] + ".*"
  var answers = ""
  for row in booklet.rows {
    accepted = row.key.accepted
    options: Str = if accepted != "" and rng.chance(0.7) { accepted } else { any_mark }
    at = rng.below(options.size)
    answers.add(options[at..at + 1])
  }

  if rng.chance(0.5) { return answers }
  move_by_hand(answers, rng.below(answers.size), rng.below(answers.size))
}

pub fn pick_booklet(edit rng: random.Rng, contest: Contest) -> Booklet {
  contest.booklets[rng.below(contest.booklets.size)]
}

pub type SmallGain = Int where 1 <= it <= 4

test "agrees with marking by hand" (seed: Int, min_gain: SmallGain) {
  var rng = random.new(seed)
  model = draw_contest(edit rng)
  var lines = "", drawn = List<Sheet>()
  for number in 0..6 {
    booklet = pick_booklet(edit rng, model)
    used = pick_booklet(edit rng, model)
    answers = draw_answers(edit rng, model, used)
    lines.add("{number} {booklet.code} {answers}\n")
    drawn.push(Sheet { line: number + 1, number, pupil: "{number}", booklet, answers })
  }

  contest = contests.parse(model.file)
  ranked = standings.rank(contest, sheets.parse_lines(contest, lines.lines()).sheets)
  expect ranked.size == 6

  for standing in ranked {
    sheet = drawn[standing.scored.sheet.line - 1]
    expect standing.scored.score == as_marked(sheet).score
    expect standing.place == place_among(drawn, sheet)

    found = mixups.suspicions(contest, standing.scored.sheet, min_gain)
    expect_flags(model, sheet, min_gain, found)
  }
}

fn expect_flags(model: Contest, sheet: Sheet, min_gain: Int, found: [mixups.Suspicion]) {
  needed = as_marked(sheet).right + min_gain
  for at, booklet in model.booklets {
    expect found.count(each => each.mixup == :other_booklet(at))
      == if mark_by_hand(booklet, sheet.answers).right >= needed { 1 } else { 0 }
  }

  var best_shifted = 0
  for dropped in 0..sheet.answers.size {
    for vacated in 0..sheet.answers.size {
      best_shifted = max(best_shifted, as_shifted(sheet, dropped, vacated).right)
    }
  }

  expect found.filter(each => each.mixup is :shift(_)).map(each => each.fit.right)
    == [best_shifted].filter(right => right >= needed)

  expect found.map(each => -each.fit.right).is_sorted()
  for each in found {
    expect Marking { right: each.fit.right, score: each.fit.score } == match each.mixup {
      :other_booklet(at) => mark_by_hand(model.booklets[at], sheet.answers)
      :shift(shift) => as_shifted(sheet, shift.dropped, shift.vacated)
    }
  }
}
