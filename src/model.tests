// Compares the scores, places and flags with a slow model, which works on printed letters and calls
// none of the program's code.
import random
import ./contests
import ./mixups
import ./sheets
import ./standings

// A contest's file, and for each booklet and row, the printed letters that are right and their
// points. `master` has the same for each master question, where a withdrawn one has no letters.
// `rows` has each booklet's rows, as a question's position and its master letters in printed order.
pub data Model {
  file: Text,
  choices: Int,
  master: List<(Text, Int)>,
  keys: List<List<(Text, Int)>>,
  rows: List<List<(Int, Text)>>,
}

pub const letters: Str = "ABCDEFGHIJKLMNOPQRSTUVWXYZ"

// No code is its own position, so mistaking one for the other would show.
pub const codes: List<Text> = ["Red", "0", "k1"]

fn shuffled(edit rng: random.Rng, size: Size) -> List<Int> {
  var order = List.filled_by(size, at => at)
  rng.shuffle(edit order)
  order
}

pub fn draw_model(edit rng: random.Rng) -> Model {
  size = 1 + rng.below(12)
  choices = if rng.chance(0.1) { 26 } else { 2 + rng.below(4) }
  var file = "choices {choices}\n", master = List<(Text, Int)>()
  for number in 1..=size {
    var accepted = ""
    for at in shuffled(edit rng, choices)[..[0, 1, 1, 1, 2][rng.below(5)]] {
      accepted.add(letters[at..at + 1])
    }

    points = 1 + rng.below(5)
    file.add("question {number} {if accepted == "" { "withdrawn" } else { accepted }} {points}\n")
    master.push((accepted, points))
  }

  var keys = List<List<(Text, Int)>>(), rows = List<List<(Int, Text)>>()
  for code in codes {
    file.add("booklet {code}\n")
    var key = List<(Text, Int)>(), printed_rows = List<(Int, Text)>()
    for row, question in shuffled(edit rng, size) {
      (accepted, points) = master[question]
      var order = "", right = ""
      for printed, at in shuffled(edit rng, choices) {
        order.add(letters[at..at + 1])
        if accepted.contains(letters[at..at + 1]) { right.add(letters[printed..printed + 1]) }
      }

      file.add("row {row + 1} {question + 1} {order}\n")
      key.push((right, points))
      printed_rows.push((question, order))
    }

    keys.push(key)
    rows.push(printed_rows)
  }

  Model { file, choices, master, keys, rows }
}

// Returns how many are right, and the score.
pub fn mark_by_hand(key: [(Text, Int)], answers: Str) -> (Int, Int) {
  var right = 0, score = 0
  for row, (accepted, points) in key {
    if accepted.contains(answers[row..row + 1]) {
      right += 1
      score += points
    }
  }

  (right, score)
}

pub fn move_by_hand(answers: Str, dropped: Size, vacated: Size) -> Text {
  rest = answers[..dropped] + answers[dropped + 1..]
  "{rest[..vacated]}.{rest[vacated..]}"
}

// Mostly right for this booklet, and sometimes shifted.
pub fn draw_answers(edit rng: random.Rng, model: Model, booklet: Size) -> Text {
  key = model.keys[booklet]
  any_mark = letters[..model.choices] + ".*"
  var answers = ""
  for (accepted, _) in key {
    options: Str = if accepted != "" and rng.chance(0.7) { accepted } else { any_mark }
    at = rng.below(options.size)
    answers.add(options[at..at + 1])
  }

  if rng.chance(0.5) { return answers }
  move_by_hand(answers, rng.below(key.size), rng.below(key.size))
}

pub type SmallGain = Int where 1 <= it <= 4

test "agrees with marking by hand" (seed: Int, min_gain: SmallGain) {
  var rng = random.new(seed)
  model = draw_model(edit rng)
  var lines = "", drawn = List<(Int, Text)>()
  for pupil in 0..6 {
    code = rng.below(3)
    answers = draw_answers(edit rng, model, rng.below(3))
    lines.add("{pupil} {codes[code]} {answers}\n")
    drawn.push((code, answers))
  }

  contest = contests.parse(model.file)
  ranked = standings.rank(contest, sheets.parse_lines(contest, lines.lines()).sheets)
  expect ranked.size == 6

  scores = drawn.map(((code, answers)) => mark_by_hand(model.keys[code], answers).1)
  for standing in ranked {
    sheet = standing.scored.sheet
    (code, answers) = drawn[sheet.line - 1]
    expect standing.scored.score == scores[sheet.line - 1]
    expect standing.place == 1 + scores.count(score => score > standing.scored.score)
    expect_flags(model, code, answers, min_gain, mixups.suspicions(contest, sheet, min_gain))
  }
}

fn expect_flags(model: Model, code: Int, answers: Str, min_gain: Int, found: [mixups.Suspicion]) {
  key = model.keys[code]
  needed = mark_by_hand(key, answers).0 + min_gain
  for booklet, other_key in model.keys {
    expect found.count(each => each.mixup == :other_booklet(booklet))
      == if mark_by_hand(other_key, answers).0 >= needed { 1 } else { 0 }
  }

  var best_shifted = 0
  for dropped in 0..key.size {
    for vacated in 0..key.size {
      best_shifted = max(best_shifted, mark_by_hand(key, move_by_hand(answers, dropped, vacated)).0)
    }
  }

  expect found.filter(each => each.mixup is :shift(_)).map(each => each.fit.right)
    == [best_shifted].filter(right => right >= needed)

  expect found.map(each => -each.fit.right).is_sorted()
  for each in found {
    expect (each.fit.right, each.fit.score) == match each.mixup {
      :other_booklet(booklet) => mark_by_hand(model.keys[booklet], answers)
      :shift(shift) => mark_by_hand(key, move_by_hand(answers, shift.dropped, shift.vacated))
    }
  }
}
