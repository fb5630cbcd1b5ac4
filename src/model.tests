// Compares the scores, places and flags with a slow model, which works on printed letters and calls
// none of the program's code.
import random
import ./contests
import ./mixups
import ./sheets
import ./standings

// A contest's file, and for each booklet and row, the printed letters that are right and their
// points.
data Model { file: Text, keys: List<List<(Text, Int)>> }

const letters: Str = "ABCD"

fn shuffled(edit rng: random.Rng, size: Size) -> List<Int> {
  var order = List.filled_by(size, at => at)
  rng.shuffle(edit order)
  order
}

fn draw_model(edit rng: random.Rng) -> Model {
  size = 1 + rng.below(12)
  choices = 2 + rng.below(3)
  var file = "choices {choices}\n", master = List<(Text, Int)>()
  for number in 1..=size {
    var accepted = ""
    for at in shuffled(edit rng, choices)[..[0, 1, 1, 1, 2][rng.below(5)]] {
      accepted.add(letters[at..at + 1])
    }

    points = 1 + rng.below(5)
    file.add("question {number} {if accepted == "" { "withdrawn" } else { accepted }} {points}\n")
    master.push((accepted, points))
  }

  var keys = List<List<(Text, Int)>>()
  for booklet in 0..3 {
    file.add("booklet {booklet}\n")
    var key = List<(Text, Int)>()
    for row, question in shuffled(edit rng, size) {
      (accepted, points) = master[question]
      var order = "", right = ""
      for printed, at in shuffled(edit rng, choices) {
        order.add(letters[at..at + 1])
        if accepted.contains(letters[at..at + 1]) { right.add(letters[printed..printed + 1]) }
      }

      file.add("row {row + 1} {question + 1} {order}\n")
      key.push((right, points))
    }

    keys.push(key)
  }

  Model { file, keys }
}

// Returns how many are right, and the score.
fn mark_by_hand(key: [(Text, Int)], answers: Str) -> (Int, Int) {
  var right = 0, score = 0
  for row, (accepted, points) in key {
    if accepted.contains(answers[row..row + 1]) {
      right += 1
      score += points
    }
  }

  (right, score)
}

fn move_by_hand(answers: Str, dropped: Size, vacated: Size) -> Text {
  rest = answers[..dropped] + answers[dropped + 1..]
  "{rest[..vacated]}.{rest[vacated..]}"
}

// Mostly right for this key, and sometimes shifted.
fn draw_answers(edit rng: random.Rng, key: [(Text, Int)]) -> Text {
  var answers = ""
  for (accepted, _) in key {
    options: Str = if accepted != "" and rng.chance(0.7) { accepted } else { "AB.*" }
    at = rng.below(options.size)
    answers.add(options[at..at + 1])
  }

  if rng.chance(0.5) { return answers }
  move_by_hand(answers, rng.below(key.size), rng.below(key.size))
}

type SmallGain = Int where 1 <= it <= 4

test "agrees with marking by hand" (seed: Int, min_gain: SmallGain) {
  var rng = random.new(seed)
  model = draw_model(edit rng)
  var lines = "", drawn = List<(Int, Text)>()
  for pupil in 0..6 {
    code = rng.below(3)
    answers = draw_answers(edit rng, model.keys[rng.below(3)])
    lines.add("{pupil} {code} {answers}\n")
    drawn.push((code, answers))
  }

  contest = contests.parse(model.file)
  ranked = standings.rank(contest, sheets.parse_lines(contest, lines.lines()).sheets)
  expect ranked.size == 6

  scores = drawn.map(((code, answers)) => mark_by_hand(model.keys[code], answers).1)
  for standing in ranked {
    sheet = standing.scored.sheet
    (code, answers) = drawn[sheet.line - 1]
    expect standing.scored.score == scores[sheet.line - 1]
    expect standing.place == 1 + scores.count(score => score > standing.scored.score)
    expect_flags(model, code, answers, min_gain, mixups.suspicions(contest, sheet, min_gain))
  }
}

fn expect_flags(model: Model, code: Int, answers: Str, min_gain: Int, found: [mixups.Suspicion]) {
  key = model.keys[code]
  needed = mark_by_hand(key, answers).0 + min_gain
  for booklet, other_key in model.keys {
    expect found.count(each => each.mixup == :other_booklet(booklet))
      == if mark_by_hand(other_key, answers).0 >= needed { 1 } else { 0 }
  }

  var best_shifted = 0
  for dropped in 0..key.size {
    for vacated in 0..key.size {
      best_shifted = max(best_shifted, mark_by_hand(key, move_by_hand(answers, dropped, vacated)).0)
    }
  }

  expect found.filter(each => each.mixup is :shift(_)).map(each => each.fit.right)
    == [best_shifted].filter(right => right >= needed)

  expect found.map(each => -each.fit.right).is_sorted()
  for each in found {
    expect (each.fit.right, each.fit.score) == match each.mixup {
      :other_booklet(booklet) => mark_by_hand(model.keys[booklet], answers)
      :shift(shift) => mark_by_hand(key, move_by_hand(answers, shift.dropped, shift.vacated))
    }
  }
}
