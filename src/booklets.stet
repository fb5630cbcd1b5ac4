// A booklet's shuffle of the questions and choices, and how to undo it.

import ./marks { Choice, Mark, is_offered }

// One question as a booklet prints it. `question` is its position in the master order, and
// `choices` has the master choices that are printed as A, B, C and so on.
pub data Row { question: Size, choices: List<Choice> }

// Translates a mark in this row to the master lettering.
pub fn Row.to_master(self, mark: Mark) -> Mark {
  proved require is_offered(mark, @choices.size)

  if mark is :chose(printed) { :chose(@choices[printed]) } else { mark }
}

// `row_of` has the row in which each master question is printed.
pub type Booklet { pub readonly code: Text, pub readonly rows: List<Row>, row_of: List<Size> }
  // Every question is printed exactly once.
  claim @row_of.size == @rows.size
  claim every question, row in @row_of { row < @rows.size and @rows[row].question == question }
  claim every at, row in @rows { row.question < @rows.size and @row_of[row.question] == at }

// True if the rows are different questions, out of the first `question_count`.
pub spec fn are_different_questions(rows: [Row], question_count: Int) -> Bool {
  rows.all_distinct(row => row.question) and every row in rows { row.question < question_count }
}

// Returns none unless the rows have each question exactly once.
pub fn Booklet.of(code: Str, take rows: List<Row>) -> Booklet? {
  claim if are_different_questions(old rows, old rows.size) { result is not none }
  claim if result is some(booklet) { booklet.code == code and booklet.rows == old rows }

  proof if are_different_questions(rows, rows.size) {
    pigeonhole_in_range(rows, row => row.question, 0, rows.size)
  }

  var row_of = List<Size>()
  for question in 0..rows.size {
    invariant every done, at in row_of { at < rows.size and rows[at].question == done }

    row_of.push(try rows.find_where(row => row.question == question))
  }

  for at, row in rows {
    if row_of.get(row.question) != at { return none }
  }

  Booklet { code, rows, row_of }
}

// True if `answer` is what a pupil meant by putting `mark` in this row.
pub spec fn means(row: Row, mark: Mark, answer: Mark) -> Bool {
  match mark {
    :chose(printed) => answer is :chose(choice) and row.choices.get(printed) == choice
    :blank => answer is :blank
    :double => answer is :double
  }
}

// Turns a sheet's marks into answers, which are in the master order and lettering.
pub fn Booklet.to_master(self, marks: [Mark]) -> List<Mark> {
  require marks.size == @rows.size
  proved require every at, row in @rows { is_offered(marks[at], row.choices.size) }
  claim result.size == marks.size
  claim every at, row in @rows { means(row, marks[at], result[row.question]) }

  var answers = List<Mark>()
  for row in @row_of { answers.push(@rows[row].to_master(marks[row])) }
  answers
}

// A booklet's rows meet each question once, so a count comes to the same in either order. Here
// `by_row` and `by_question` have the same facts, and only the questions before `end` are counted.
pub proof fn count_in_either_order(
  booklet: Booklet,
  by_row: [Bool],
  by_question: [Bool],
  end: Int,
) {
  require by_row.size == by_question.size == booklet.rows.size, 0 <= end <= by_row.size
  require every at, row in booklet.rows { by_row[at] == by_question[row.question] }
  decreases end

  claim range_list(0, by_row.size).count(at => booklet.rows[at].question < end and by_row[at])
    == range_list(0, end).count(question => by_question[question])

  if end > 0 {
    count_in_either_order(booklet, by_row, by_question, end - 1)
    count_differs_at(
      range_list(0, by_row.size),
      booklet.row_of[end - 1],
      at => booklet.rows[at].question < end and by_row[at],
      at => booklet.rows[at].question < end - 1 and by_row[at],
    )
  }
}
