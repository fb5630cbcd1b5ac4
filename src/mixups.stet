// Finds the other ways to read a sheet that would fit the key far better.

import ./booklets { Booklet }
import ./contests { Contest }
import ./marks { Mark }
import ./scoring { Question }
import ./sheets { Sheet }
import ./shifts { Shift }

// How many more right answers make a fit "far better".
pub type MinGain = Int where it >= 1

// What luck can gain grows with the square root of the number of questions. This is the smallest
// number whose square is at least 1.5 times the questions that count, and never less than 3.
pub fn default_min_gain(questions: [Question]) -> MinGain {
  counted = questions.count(question => question is not :withdrawn)
  var gain = 3
  while 2 * gain * gain < 3 * counted { gain += 1 }
  gain
}

// Fit is judged by right answers and not by points, so that a lucky guess at a hard question isn't
// stronger evidence than any other.
pub data Fit { right: Int, score: Int }

pub type Mixup = other_booklet(Size) | shift(Shift)

// `fit` is how the sheet would do if the mix-up were undone.
pub data Suspicion { mixup: Mixup, fit: Fit }

pub fn fit_of(questions: [Question], booklet: Booklet, marks: [Mark]) -> Fit {
  claim result.right == scoring.count_right(questions, booklet.to_master(marks))
  claim result.score == scoring.total_earned(questions, booklet.to_master(marks))
  claim result.right == scoring.right_by_rows(questions, booklet, marks)

  answers = booklet.to_master(marks)
  right = scoring.count_right(questions, answers)
  proof scoring.counts_agree(questions, booklet, marks, answers)
  Fit { right, score: scoring.score(questions, answers) }
}

spec fn fit_as_marked(contest: Contest, sheet: Sheet) -> Fit {
  fit_of(contest.questions, contest.booklets[sheet.booklet], sheet.marks)
}

spec fn fit_if_undone(contest: Contest, sheet: Sheet, mixup: Mixup) -> Fit {
  match mixup {
    :other_booklet(at) => fit_of(contest.questions, contest.booklets[at], sheet.marks)
    :shift(shift) =>
      fit_of(contest.questions, contest.booklets[sheet.booklet], shift.undo(sheet.marks))
  }
}

// Lists every booklet that fits far better, and the best shift if that does. The best fit is first.
pub fn suspicions(contest: Contest, sheet: Sheet, min_gain: MinGain) -> List<Suspicion> {
  // A flag's figures are those of the sheet with that mix-up undone, and are far better.
  claim every each in result {
    each.fit == fit_if_undone(contest, sheet, each.mixup)
      and each.fit.right >= fit_as_marked(contest, sheet).right + min_gain
  }

  // No booklet that fits far better is missed.
  claim every at, booklet in contest.booklets {
    if fit_of(contest.questions, booklet, sheet.marks) returns fit {
      if fit.right >= fit_as_marked(contest, sheet).right + min_gain {
        result.has(Suspicion { mixup: :other_booklet(at), fit })
      }
    }
  }

  named = contest.booklets[sheet.booklet]
  as_marked = fit_of(contest.questions, named, sheet.marks)

  var found = List<Suspicion>()
  for at, booklet in contest.booklets {
    fit = fit_of(contest.questions, booklet, sheet.marks)
    found.push(Suspicion { mixup: :other_booklet(at), fit })
  }

  if shifts.best_shift(contest.questions, named, sheet.marks) is some(shift) {
    fit = fit_of(contest.questions, named, shift.undo(sheet.marks))
    found.push(Suspicion { mixup: :shift(shift), fit })
  }

  found.retain(each => each.fit.right - as_marked.right >= min_gain)
  found.sort_by(each => -each.fit.right)
  found
}
