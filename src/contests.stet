// The contest file, which has the answer key and each booklet's shuffle. README.md has its format.

import ./booklets { Booklet, Row }
import ./marks { Choice, ChoiceCount }
import ./scoring { Points, Question }
import ./text_files

pub type Contest {
  pub readonly choice_count: ChoiceCount,
  pub readonly questions: List<Question>,
  pub readonly booklets: List<Booklet>,
}
  claim every booklet in @booklets { booklet.rows.size == @questions.size }

  // Every row prints each choice once, so any answer can be given in any booklet.
  claim every booklet in @booklets {
    every row in booklet.rows { has_each_choice_once(row.choices, @choice_count) }
  }

  // A question that counts can be answered rightly.
  claim every question in @questions { can_be_answered(question, @choice_count) }

  claim scoring.can_be_added_up(@questions)

  // A code names just one booklet.
  claim every later in 0..@booklets.size {
    every earlier in 0..later {
      not @booklets[earlier].code.equals_no_case_ascii(@booklets[later].code)
    }
  }

spec fn has_each_choice_once(choices: [Choice], choice_count: Int) -> Bool {
  choices.size == choice_count
    and are_different_choices(choices, choice_count)
    and every choice in 0..choice_count {
      any printed in choices { printed == choice }
    }
}

spec fn are_different_choices(choices: [Choice], choice_count: Int) -> Bool {
  choices.all_distinct(choice => choice) and every choice in choices { choice < choice_count }
}

spec fn can_be_answered(question: Question, choice_count: Int) -> Bool {
  :scored(accepted, _) = question else return true
  accepted.size > 0 and are_different_choices(accepted, choice_count)
}

pub fn Contest.find_booklet(self, code: Str) -> Size? {
  claim match result {
    some(at) => at < @booklets.size and @booklets[at].code.equals_no_case_ascii(code)
    none => every booklet in @booklets { not booklet.code.equals_no_case_ascii(code) }
  }

  @booklets.find_where(booklet => booklet.code.equals_no_case_ascii(code))
}

pub fn Contest.top_score(self) -> Int {
  claim result
    == @questions.sum(question => if question is :scored(_, points) { points } else { 0 })

  var total = 0
  for at, question in @questions {
    invariant total == @questions[..at].sum(each => each.worth())

    proof sum_join(@questions[..at + 1], @questions[at + 1..], each => each.worth())
    total += question.worth()
  }

  total
}

// `line` is none if the file ends too soon.
pub data Mistake { line: Int?, message: Text }

// A line that isn't empty, without its comment.
type Line { number: Int, words: List<Text> }
  claim every word in @words { word.size > 0 }

fn Line.mistake(self, take message: Text) -> Mistake { Mistake { line: @number, message } }

pub fn parse(text: Str) -> Contest {
  claim terminates

  var lines = split_lines(text)
  choice_count = parse_choice_count(next_line(edit lines, "choices"))
  questions = parse_questions(edit lines, choice_count)

  var contest = Contest { choice_count, questions, booklets: [] }
  loop {
    contest.add_booklet(edit lines)
    if lines.is_empty() { return contest }
  }
}

fn split_lines(text: Str) -> Deque<Line> {
  var lines = Deque<Line>()
  for at, line in text_files.lines(text) {
    (content, _) = line.cut('#')
    words: List<Text> = content.words().map(word => copy word)
    if not words.is_empty() { lines.push_back(Line { number: at + 1, words }) }
  }

  lines
}

fn is_next(lines: Deque<Line>, keyword: Str) -> Bool {
  lines.first() is some(line) and line.words.first() == keyword
}

fn next_line(edit lines: Deque<Line>, keyword: Str) -> Line {
  line = lines.pop_front()
    else fail Mistake { line: none, message: "the file ends before any '{keyword}' line" }
  if line.words.first() != keyword { fail line.mistake("expected a '{keyword}' line here") }
  line
}

fn parse_choice_count(line: Line) -> ChoiceCount {
  if line.words is [_, digits] and digits.to_int() is some(number) {
    if ChoiceCount.of(number) is some(count) { return count }
  }

  fail line.mistake("expected 'choices' and a number from 2 to {marks.max_choices}")
}

fn parse_questions(edit lines: Deque<Line>, choice_count: ChoiceCount) -> List<Question> {
  claim if succeeds {
    scoring.can_be_added_up(result)
      and every question in result { can_be_answered(question, choice_count) }
  }

  var questions = List<Question>(), top_score = 0
  loop {
    line = next_line(edit lines, "question")
    question = parse_question(line, questions.size + 1, choice_count)

    // No score is above the top score, so this is the only sum of points that could overflow.
    top_score = top_score.checked_add(question.worth())
      else fail line.mistake("the points add up to more than can be counted")
    questions.push(question)
    if not is_next(lines, "question") { return questions }
  }
}

fn parse_question(line: Line, number: Int, choice_count: ChoiceCount) -> Question {
  claim if succeeds { can_be_answered(result, choice_count) }

  if not (3 <= line.words.size <= 4) or line.words[1].to_int() != number {
    fail line.mistake("expected 'question {number} ANSWERS' or 'question {number} ANSWERS POINTS'")
  }

  points = if line.words.get(3) is some(digits) {
    parse_points(digits) else fail line.mistake("the points must be a whole number, 1 or more")
  } else {
    1
  }

  if line.words[2] == "withdrawn" { return :withdrawn }

  accepted = parse_choices(line.words[2], choice_count) else fail line.mistake(
    "the answers must be 'withdrawn', or different letters from {marks.letter_range(choice_count)}"
  )
  :scored(accepted, points)
}

fn parse_points(digits: Str) -> Points? { Points.of(try digits.to_int()) }

// Returns none if a letter isn't a choice or is repeated.
fn parse_choices(letters: Str, choice_count: ChoiceCount) -> List<Choice>? {
  claim if result is some(choices) {
    are_different_choices(choices, choice_count) and (letters.is_empty() or choices.size > 0)
  }

  var choices = List<Choice>()
  for letter in letters.chars {
    choice = try marks.parse_choice(letter, choice_count)
    if choices.has(choice) { return none }
    choices.push(choice)
  }

  choices
}

fn Contest.add_booklet(edit self, edit lines: Deque<Line>) {
  heading = next_line(edit lines, "booklet")
  [_, code] = heading.words else fail heading.mistake("expected 'booklet CODE'")
  if @find_booklet(code) is not none { fail heading.mistake("there's already a booklet {code}") }

  var rows = List<Row>()
  while not lines.is_empty() and not is_next(lines, "booklet") {
    invariant booklets.are_different_questions(rows, @questions.size)

    rows.push(@parse_row(next_line(edit lines, "row"), rows))
  }

  if rows.size != @questions.size {
    needed = @questions.size.with_noun("row", "rows")
    fail heading.mistake("booklet {code} needs {needed}, but has {rows.size}")
  }

  @booklets.push(Booklet.of(code, rows) else panic("parse_row refuses a repeated question"))
}

fn Contest.parse_row(self, line: Line, earlier: [Row]) -> Row {
  claim if succeeds { has_each_choice_once(result.choices, @choice_count) }
  claim if succeeds {
    result.question < @questions.size and every row in earlier { row.question != result.question }
  }

  number = earlier.size + 1
  if line.words.size != 4 or line.words[1].to_int() != number {
    fail line.mistake("expected 'row {number} QUESTION CHOICES'")
  }

  question = @parse_question_number(line.words[2])
    else fail line.mistake("the question must be a number from 1 to {@questions.size}")
  if earlier.find_where(row => row.question == question) is some(at) {
    fail line.mistake("question {question + 1} is already in row {at + 1}")
  }

  if parse_choices(line.words[3], @choice_count) is some(choices)
      and choices.size == @choice_count {
    proof pigeonhole_in_range(choices, choice => choice, 0, @choice_count)
    return Row { question, choices }
  }

  fail line.mistake(
    "the choices must have each letter from {marks.letter_range(@choice_count)} once"
  )
}

// Returns the question's position in the master order.
fn Contest.parse_question_number(self, digits: Str) -> Size? {
  number = try digits.to_int()
  if 1 <= number <= @questions.size { number - 1 } else { none }
}
