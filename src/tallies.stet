// How the pupils answered each question.

import ./marks { Choice, ChoiceCount, Mark }
import ./scoring { Question }

pub data WrongAnswer { choice: Choice, pupils: Size }

// `wrong` has the wrong answers that anyone gave, most popular first, and then by letter.
pub data Tally { right: Size, blank: Size, double: Size, wrong: List<WrongAnswer> }

spec fn is_listed_before(a: WrongAnswer, b: WrongAnswer) -> Bool {
  a.choice != b.choice and (a.pupils > b.pupils or (a.pupils == b.pupils and a.choice < b.choice))
}

// `answers` has each pupil's answer to this question, in the master lettering.
pub fn tally(question: Question, choice_count: ChoiceCount, answers: [Mark]) -> Tally {
  claim result.right == answers.count(answer => scoring.earned(question, answer) > 0)
  claim result.blank == answers.count_of(:blank)
  claim result.double == answers.count_of(:double)

  // An accepted answer is never shown as a mistake, and nor is one that nobody gave.
  claim every each in result.wrong { scoring.earned(question, :chose(each.choice)) == 0 }
  claim every each in result.wrong {
    each.pupils > 0 and each.pupils == answers.count(answer => answer == :chose(each.choice))
  }

  // No wrong answer that a pupil gave is left out.
  claim every choice in 0..choice_count {
    if answers.has(:chose(choice)) and scoring.earned(question, :chose(choice)) == 0 {
      result.wrong.any(each => each.choice == choice)
    }
  }

  // Each wrong answer comes once, most popular first, and then by letter.
  claim every later in 0..result.wrong.size {
    every earlier in 0..later { is_listed_before(result.wrong[earlier], result.wrong[later]) }
  }

  // A question is noted exactly when some wrong answer is more popular than the key.
  claim result.wrong_beats_right() == result.wrong.any(each => each.pupils > result.right)

  var wrong = List<WrongAnswer>()
  for choice in 0..choice_count {
    invariant every each in wrong { each.choice < choice }
    invariant every later in 0..wrong.size {
      every earlier in 0..later { wrong[earlier].choice < wrong[later].choice }
    }

    pupils = answers.count(answer => answer == :chose(choice))
    if pupils > 0 and not question.accepts(:chose(choice)) {
      wrong.push(WrongAnswer { choice, pupils })
    }
  }

  wrong.sort_by(each => -each.pupils)
  Tally {
    right: answers.count(answer => question.accepts(answer)),
    blank: answers.count(answer => answer is :blank),
    double: answers.count(answer => answer is :double),
    wrong,
  }
}

// This is the sign of a good trap, or of a mistake in the key.
pub fn Tally.wrong_beats_right(self) -> Bool {
  @wrong.first() is some(favorite) and favorite.pupils > @right
}
