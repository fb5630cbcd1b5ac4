// Measures how often the default threshold flags simulated pupils. README.md quotes these rates.
import random
import ./contests { Contest }
import ./marks { Choice, Mark }
import ./mixups
import ./scoring { Question }
import ./sheets { Sheet }

type Slip = no_slip | wrong_code | skipped_row

// The answer is right with the chance `skill`, and is in the master lettering.
fn draw_answer(edit rng: random.Rng, contest: Contest, question: Question, skill: F64) -> Choice {
  :scored(accepted, _) = question else return rng.below(contest.choice_count)
  wrong = List<Choice>.filled_by(contest.choice_count, at => at).filter(at => not accepted.has(at))
  options = if rng.chance(skill) { accepted } else { wrong }
  if options is [only] { only } else { options[rng.below(options.size)] }
}

// A wrong code is any other booklet's, and a skipped row is in the first half.
fn draw_sheet(
  edit rng: random.Rng,
  contest: Contest,
  booklet: Size,
  skill: F64,
  slip: Slip,
) -> Sheet {
  var marks = List<Mark>()
  for row in contest.booklets[booklet].rows {
    answer = draw_answer(edit rng, contest, contest.questions[row.question], skill)
    marks.push(:chose(row.choices.find(answer) else panic("a row has every choice")))
  }

  if slip is :skipped_row {
    marks.insert(rng.below(marks.size / 2), :blank)
    marks.truncate(contest.questions.size)
  }

  count = contest.booklets.size
  named = if slip is :wrong_code { (booklet + 1 + rng.below(count - 1)) % count } else { booklet }
  Sheet { line: 1, pupil: "1", booklet: named, marks }
}

fn is_flagged(contest: Contest, sheet: Sheet) -> Bool {
  not mixups.suspicions(contest, sheet, mixups.default_min_gain(contest.questions)).is_empty()
}

// It has 24 questions, 5 choices and 4 booklets. The master answer is always A.
fn draw_contest(edit rng: random.Rng) -> Contest {
  var file = "choices 5\n", order = List.filled_by(24, at => at + 1)
  var letters: List<Text> = ["A", "B", "C", "D", "E"]
  for number in 1..=24 { file.add("question {number} A\n") }
  for code in 0..4 {
    file.add("booklet {code}\n")
    rng.shuffle(edit order)
    for at, question in order {
      rng.shuffle(edit letters)
      file.add("row {at + 1} {question} {letters.join("")}\n")
    }
  }

  contests.parse(file)
}

fn flagged_in_1000(skill: F64, slip: Slip) -> Int {
  var rng = random.new(1), flagged = 0
  for _ in 0..50 {
    contest = draw_contest(edit rng)
    for _ in 0..20 {
      if is_flagged(contest, draw_sheet(edit rng, contest, 0, skill, slip)) { flagged += 1 }
    }
  }

  flagged
}

test "most mix-ups by a pupil who knows 70% are flagged" {
  expect flagged_in_1000(0.7, :wrong_code) >= 950
  expect flagged_in_1000(0.7, :skipped_row) >= 850
}

test "few sheets with no mix-up are flagged" {
  expect flagged_in_1000(0.5, :no_slip) <= 10
  expect flagged_in_1000(0.2, :no_slip) <= 120
}

const example_contest_text: Str = embed "../example/contest.txt"

// Rounds to a whole percent. With fewer sheets, chance could move the result by one.
fn percent_flagged_in_example(skill: F64, slip: Slip) -> Int {
  contest = contests.parse(example_contest_text)
  tried = 30_000 * contest.booklets.size
  var rng = random.new(1), flagged = 0
  for at in 0..tried {
    sheet = draw_sheet(edit rng, contest, at % contest.booklets.size, skill, slip)
    if is_flagged(contest, sheet) { flagged += 1 }
  }

  (100 * flagged + tried / 2) / tried
}

test "fewer mix-ups are flagged in the example's contest of 12 questions" {
  expect percent_flagged_in_example(0.7, :wrong_code) == 58
  expect percent_flagged_in_example(0.7, :skipped_row) == 36
}

test "few sheets with no mix-up are flagged in the example's contest" {
  expect percent_flagged_in_example(0.5, :no_slip) < 1
  expect percent_flagged_in_example(0.25, :no_slip) < 8
}
