import random

const sample_lines: List<Text> = [
  "choices 3",
  "question 1 B",
  "question 2 ac 4  # Both turned out to be right.",
  "question 3 withdrawn 5",
  "",
  "booklet Red",
  "  row 1 3 ABC",
  "  row 2 1 BCA",
  "  row 3 2 CBA",
]

test "reads the key and the booklets" {
  contest = parse("\u{feff}" + sample_lines.join(each("\n", "\r\n")))
  expect contest.choice_count == 3
  expect contest.questions == [:scored([1], 1), :scored([0, 2], 4), :withdrawn]
  expect contest.top_score() == 5
  expect contest.find_booklet("RED") == 0
  expect contest.find_booklet("Blue") is none
  expect contest.booklets[0].rows == [
    Row { question: 2, choices: [0, 1, 2] },
    Row { question: 0, choices: [1, 2, 0] },
    Row { question: 1, choices: [2, 1, 0] },
  ]
}

fn shuffled_choices(edit rng: random.Rng, choice_count: ChoiceCount) -> List<Choice> {
  var choices = List<Choice>()
  for choice in 0..choice_count { choices.push(choice) }
  rng.shuffle(edit choices)
  choices
}

fn spelled(choices: [Choice]) -> Text {
  choices.map(choice => "ABCDEFGHIJKLMNOPQRSTUVWXYZ"[choice..choice + 1]).join("")
}

// The proofs start from the contest that was read, so this checks that it's the one in the file.
test "a drawn contest reads back as it was written" (seed: Int, choice_count: ChoiceCount) {
  var rng = random.new(seed), file = "choices {choice_count}\n", questions = List<Question>()
  for number in 1..=1 + rng.below(40) {
    accepted = copy shuffled_choices(edit rng, choice_count)[..rng.below(choice_count + 1)]
    points = if rng.chance(0.3) { 1 } else { 1 + rng.below(1000) }
    answers = if accepted.is_empty() { "withdrawn" } else { spelled(accepted) }
    file.add("question {number} {answers}{if points == 1 { "" } else { " {points}" }}\n")
    questions.push(if accepted.is_empty() { :withdrawn } else { :scored(accepted, points) })
  }

  var written = List<(Text, List<Row>)>(), order = List<Size>()
  for question in 0..questions.size { order.push(question) }
  for number in 0..=rng.below(12) {
    rng.shuffle(edit order)
    rows =
      order.map(question => Row { question, choices: shuffled_choices(edit rng, choice_count) })
    file.add("booklet Form{number}\n")
    for at, row in rows {
      file.add("row {at + 1} {row.question + 1} {spelled(row.choices)}\n")
    }

    written.push(("Form{number}", rows))
  }

  contest = parse(file)
  expect contest.choice_count == choice_count
  expect contest.questions == questions
  expect contest.booklets.map(booklet => (copy booklet.code, copy booklet.rows)) == written
}

// Returns what's wrong with the sample once one of its lines has been replaced.
fn mistake_with(line_number: Int, line: Str) -> Text {
  var lines = copy sample_lines
  lines[line_number - 1] = line
  _ = parse(lines.join("\n")) catch e { return "{e.line else 0}: {e.message}" }
  "no mistake"
}

test "refuses a bad number of choices" {
  expect mistake_with(1, each("choices 1", "choices 27", "choices", "choices ABC", "choices 3 4"))
    == "1: expected 'choices' and a number from 2 to 26"
  expect mistake_with(1, "") == "2: expected a 'choices' line here"
}

test "refuses a question that's out of order or misshapen" {
  expect mistake_with(3, each("question 1 A", "question 3 A", "question 2", "question 2 A C 4"))
    == "3: expected 'question 2 ANSWERS' or 'question 2 ANSWERS POINTS'"
}

test "refuses bad answers" {
  expect mistake_with(2, "question 1 {each("D", "AA", "A,B", "*", "withdraw")}")
    == "2: the answers must be 'withdrawn', or different letters from A to C"
}

test "refuses bad points" {
  expect mistake_with(2, "question 1 A {each("0", "-1", "1.5", "C")}")
    == "2: the points must be a whole number, 1 or more"
  expect mistake_with(2, "question 1 A {Int.max_value()}")
    == "3: the points add up to more than can be counted"
}

test "refuses a booklet that doesn't have each question once" {
  expect mistake_with(9, "row 3 1 ABC") == "9: question 1 is already in row 2"
  expect mistake_with(9, "") == "6: booklet Red needs 3 rows, but has 2"
  expect mistake_with(9, "row 3 {each("0", "4", "x")} ABC")
    == "9: the question must be a number from 1 to 3"
}

test "refuses a row that doesn't have each choice once" {
  expect mistake_with(9, "row 3 2 {each("AB", "ABB", "ABD", "ABCA")}")
    == "9: the choices must have each letter from A to C once"
}

test "refuses a misshapen booklet" {
  expect mistake_with(6, "booklet Dark Red") == "6: expected 'booklet CODE'"
  expect mistake_with(6, "") == "7: expected a 'booklet' line here"
  expect mistake_with(8, each("row 3 1 ABC", "row 2 1")) == "8: expected 'row 2 QUESTION CHOICES'"
  expect mistake_with(8, "question 4 A") == "8: expected a 'row' line here"
  expect mistake_with(9, "row 3 2 ABC\nbooklet RED") == "10: there's already a booklet RED"
}

expect parse("") fails Mistake { line: none, message: "the file ends before any 'choices' line" }
expect parse("choices 2") fails Mistake { line: none, .. }
expect parse("choices 2\nquestion 1 A") fails Mistake { line: none, .. }

test "a damaged file is read or refused, without a panic" (at: u8, size: u8, junk: Text) {
  text = sample_lines.join("\n")
  start = at % text.size
  damaged = text[..start] + junk + text[min(start + size % 8, text.size)..]
  contest = parse(damaged) catch e {
    expect e.message != ""
    return
  }

  expect contest.booklets[0].rows.all(row => row.choices.size == contest.choice_count)
}
