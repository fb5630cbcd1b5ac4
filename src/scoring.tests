const three_questions: List<Question> = [:scored([1], 3), :scored([0, 2], 4), :withdrawn]

test "any accepted answer earns the question's points" {
  answers: List<Mark> = [:chose(1), :chose(each(0, 2)), :blank]
  expect score(three_questions, answers) == 7
  expect count_right(three_questions, answers) == 2
}

test "a wrong answer, a blank and a double mark earn nothing" {
  expect score(three_questions, [:chose(1), each(Mark.chose(1), :blank, :double), :blank]) == 3
}

test "a withdrawn question earns nothing" (answer: Mark) {
  expect score(three_questions, [:blank, :blank, answer]) == 0
  expect count_right(three_questions, [:blank, :blank, answer]) == 0
}
