// Measures how often the default threshold flags simulated pupils, in contests with 24 questions,
// 5 choices and 4 booklets. README.md quotes these rates.
import random
import ./contests { Contest }
import ./marks { Mark }
import ./mixups
import ./sheets { Sheet }

type Slip = no_slip | wrong_code | skipped_row

// The master answer is always A.
fn draw_contest(edit rng: random.Rng) -> Contest {
  var file = "choices 5\n", order = List.filled_by(24, at => at + 1)
  var letters: List<Text> = ["A", "B", "C", "D", "E"]
  for number in 1..=24 { file.add("question {number} A\n") }
  for code in 0..4 {
    file.add("booklet {code}\n")
    rng.shuffle(edit order)
    for at, question in order {
      rng.shuffle(edit letters)
      file.add("row {at + 1} {question} {letters.join("")}\n")
    }
  }

  contests.parse(file)
}

// The pupil has booklet 0, and gets each question right with the chance `skill`.
fn draw_sheet(edit rng: random.Rng, contest: Contest, skill: F64, slip: Slip) -> Sheet {
  var marks = List<Mark>()
  for row in contest.booklets[0].rows {
    choice = if rng.chance(skill) { 0 } else { 1 + rng.below(4) }
    marks.push(:chose(row.choices.find(choice) else panic("a row has every choice")))
  }

  if slip is :skipped_row {
    marks.insert(rng.below(12), :blank)
    marks.truncate(24)
  }

  Sheet { line: 1, pupil: "1", booklet: if slip is :wrong_code { 1 } else { 0 }, marks }
}

fn flagged_in_1000(skill: F64, slip: Slip) -> Int {
  var rng = random.new(1), flagged = 0
  for _ in 0..50 {
    contest = draw_contest(edit rng)
    min_gain = mixups.default_min_gain(contest.questions)
    for _ in 0..20 {
      sheet = draw_sheet(edit rng, contest, skill, slip)
      if not mixups.suspicions(contest, sheet, min_gain).is_empty() { flagged += 1 }
    }
  }

  flagged
}

test "most mix-ups by a pupil who knows 70% are flagged" {
  expect flagged_in_1000(0.7, :wrong_code) >= 950
  expect flagged_in_1000(0.7, :skipped_row) >= 850
}

test "few sheets with no mix-up are flagged" {
  expect flagged_in_1000(0.5, :no_slip) <= 10
  expect flagged_in_1000(0.2, :no_slip) <= 120
}
