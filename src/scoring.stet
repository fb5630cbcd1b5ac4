// What a pupil's answers are worth.

import ./booklets { Booklet }
import ./marks { Choice, Mark, is_offered }

pub type Points = Int where it >= 1
pub type Question = scored(accepted: List<Choice>, points: Points) | withdrawn

// `answer` is in the master lettering.
pub fn Question.accepts(self, answer: Mark) -> Bool {
  self is :scored(accepted, _) and answer is :chose(choice) and accepted.has(choice)
}

pub fn Question.worth(self) -> Int {
  match self {
    :scored(_, points) => points
    :withdrawn => 0
  }
}

pub spec fn earned(question: Question, answer: Mark) -> Int {
  match (question, answer) {
    (:scored(accepted, points), :chose(choice)) if accepted.has(choice) => points
    else => 0
  }
}

pub spec fn total_earned(questions: [Question], answers: [Mark]) -> Int {
  range_list(0, min(questions.size, answers.size)).sum(at => earned(questions[at], answers[at]))
}

// True if full marks fit in an Int, so that every score does.
pub spec fn can_be_added_up(questions: [Question]) -> Bool {
  questions.sum(question => question.worth()) <= Int.max_value()
}

// True if the marks can be scored in this booklet, even after they're moved to other rows.
pub spec fn can_be_scored(questions: [Question], booklet: Booklet, marks: [Mark]) -> Bool {
  opaque
  marks.size == booklet.rows.size == questions.size
    and can_be_added_up(questions)
    and every row in booklet.rows {
      every mark in marks { is_offered(mark, row.choices.size) }
    }
}

// `answers` is in the master order.
pub fn score(questions: [Question], answers: [Mark]) -> Int {
  require answers.size == questions.size
  proved require can_be_added_up(questions)
  claim result == total_earned(questions, answers)

  // Nobody owes points, and nobody gets more than the contest offers.
  claim 0 <= result <= questions.sum(question => question.worth())

  var total = 0
  for at, question in questions {
    invariant 0 <= total <= questions[..at].sum(each => each.worth())

    if question.accepts(answers[at]) { total += question.worth() }
  }

  total
}

pub fn count_right(questions: [Question], answers: [Mark]) -> Int {
  require answers.size == questions.size
  claim result == range_list(0, questions.size).count(at => earned(questions[at], answers[at]) > 0)

  var count = 0
  for at, question in questions {
    if question.accepts(answers[at]) { count += 1 }
  }

  count
}

// True if the mark would be right in this row of the booklet.
pub spec fn is_right_in(questions: [Question], booklet: Booklet, at: Int, mark: Mark) -> Bool {
  booklet.rows.get(at) is some(row)
    and questions.get(row.question) is some(:scored(accepted, _))
    and mark is :chose(printed)
    and row.choices.get(printed) is some(choice)
    and accepted.has(choice)
}

// How many marks are right, going down the sheet as a person would.
pub spec fn right_by_rows(questions: [Question], booklet: Booklet, marks: [Mark]) -> Int {
  range_list(0, marks.size).count(at => is_right_in(questions, booklet, at, marks[at]))
}

// Counting in the master order and counting down the sheet come to the same.
pub proof fn counts_agree(questions: [Question], booklet: Booklet, marks: [Mark], answers: [Mark]) {
  require marks.size == answers.size == booklet.rows.size == questions.size
  require every at, row in booklet.rows { booklets.means(row, marks[at], answers[row.question]) }

  claim range_list(0, questions.size).count(at => earned(questions[at], answers[at]) > 0)
    == right_by_rows(questions, booklet, marks)

  positions = range_list(0, questions.size)
  by_row = positions.map(at => is_right_in(questions, booklet, at, marks[at]))
  by_question = positions.map(at => earned(questions[at], answers[at]) > 0)
  booklets.count_in_either_order(booklet, by_row, by_question, questions.size)
}
