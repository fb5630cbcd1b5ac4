// Finds the other ways to read a sheet that would fit the key far better.

import ./booklets { Booklet }
import ./contests { Contest }
import ./marks { Mark }
import ./scoring { Question }
import ./sheets { Sheet }
import ./shifts { Shift }

// How many more right answers make a fit "far better".
pub type MinGain = Int where it >= 1

spec fn counted_questions(questions: [Question]) -> Int {
  questions.count(question => question is :scored(_, _))
}

// What luck can gain grows with the square root of the number of questions. This is the smallest
// number whose square is at least 1.5 times the questions that count, and never less than 3.
pub fn default_min_gain(questions: [Question]) -> MinGain {
  claim result >= 3 and 2 * result * result >= 3 * counted_questions(questions)
  claim result == 3 or 2 * (result - 1) * (result - 1) < 3 * counted_questions(questions)
  claim terminates

  counted = questions.count(question => question is not :withdrawn)
  var gain = 3
  while 2 * gain * gain < 3 * counted { gain += 1 }
  gain
}

// Fit is judged by right answers and not by points, so that a lucky guess at a hard question isn't
// stronger evidence than any other.
pub data Fit { right: Int, score: Int }

pub type Mixup = other_booklet(Size) | shift(Shift)

// `fit` is how the sheet would do if the mix-up were undone.
pub data Suspicion { mixup: Mixup, fit: Fit }

pub fn fit_of(questions: [Question], booklet: Booklet, marks: [Mark]) -> Fit {
  proved require scoring.can_be_scored(questions, booklet, marks)
  claim result.right == scoring.count_right(questions, booklet.to_master(marks))
  claim result.score == scoring.total_earned(questions, booklet.to_master(marks))
  claim result.right == scoring.right_by_rows(questions, booklet, marks)

  answers = booklet.to_master(marks)
  right = scoring.count_right(questions, answers)
  proof scoring.counts_agree(questions, booklet, marks, answers)
  Fit { right, score: scoring.score(questions, answers) }
}

spec fn fit_as_marked(contest: Contest, sheet: Sheet) -> Fit {
  fit_of(contest.questions, contest.booklets[sheet.booklet], sheet.marks)
}

spec fn fit_if_undone(contest: Contest, sheet: Sheet, mixup: Mixup) -> Fit {
  match mixup {
    :other_booklet(at) => fit_of(contest.questions, contest.booklets[at], sheet.marks)
    :shift(shift) =>
      fit_of(contest.questions, contest.booklets[sheet.booklet], shift.undo(sheet.marks))
  }
}

// How many more answers would be right under this booklet than under the one that the sheet names.
spec fn booklet_gain(contest: Contest, sheet: Sheet, booklet: Booklet) -> Int {
  named = contest.booklets.get(sheet.booklet) else return 0
  scoring.right_by_rows(contest.questions, booklet, sheet.marks)
    - scoring.right_by_rows(contest.questions, named, sheet.marks)
}

spec fn shift_gain(contest: Contest, sheet: Sheet, dropped: Int, vacated: Int) -> Int {
  named = contest.booklets.get(sheet.booklet) else return 0
  shifts.gain_of(contest.questions, named, sheet.marks, dropped, vacated)
}

// Lists every booklet that fits far better, and the best shift if that does. The best fit is first.
pub fn suspicions(contest: Contest, sheet: Sheet, min_gain: MinGain) -> List<Suspicion> {
  proved require sheets.belongs_to(contest, sheet)

  // A flag's figures are those of the sheet with that mix-up undone, and are far better.
  claim every each in result {
    each.fit == fit_if_undone(contest, sheet, each.mixup)
      and each.fit.right >= fit_as_marked(contest, sheet).right + min_gain
  }

  // A flag only names a booklet that the contest has.
  claim every each in result {
    if each.mixup is :other_booklet(at) { at < contest.booklets.size }
  }

  // No booklet that fits far better is missed.
  claim every at, booklet in contest.booklets {
    if fit_of(contest.questions, booklet, sheet.marks) returns fit {
      if fit.right >= fit_as_marked(contest, sheet).right + min_gain {
        result.has(Suspicion { mixup: :other_booklet(at), fit })
      }
    }
  }

  // If a shift fits far better, then one is listed that fits at least as well.
  claim every dropped in 0..sheet.marks.size {
    every vacated in 0..sheet.marks.size {
      gain = shift_gain(contest, sheet, dropped, vacated)
      gain < min_gain or any each in result {
        each.mixup is :shift(shift)
          and shift_gain(contest, sheet, shift.dropped, shift.vacated) >= gain
      }
    }
  }

  // So a sheet has no flag exactly when no booklet and no shift fits far better.
  claim result.is_empty()
    == ((every booklet in contest.booklets { booklet_gain(contest, sheet, booklet) < min_gain })
      and every dropped in 0..sheet.marks.size {
        every vacated in 0..sheet.marks.size {
          shift_gain(contest, sheet, dropped, vacated) < min_gain
        }
      })

  // Only one shift is listed, and the best fit is first.
  claim result.count(each => each.mixup is :shift(_)) <= 1
  claim every at in 1..result.size { result[at - 1].fit.right >= result[at].fit.right }

  named = contest.booklets[sheet.booklet]
  as_marked = fit_of(contest.questions, named, sheet.marks)

  var found = fits_in_each_booklet(contest, sheet)

  // Each booklet's fit is in the list, so one that gains enough is kept.
  prove every at, booklet in contest.booklets {
    found[at].fit.right - as_marked.right == booklet_gain(contest, sheet, booklet)
  }

  // So far there's no shift, and at most one is added.
  prove found.count(each => each.mixup is :shift(_)) == 0

  if shifts.best_shift(contest.questions, named, sheet.marks) is some(shift) {
    fit = fit_of(contest.questions, named, shift.undo(sheet.marks))
    found.push(Suspicion { mixup: :shift(shift), fit })
  }

  found.retain(each => each.fit.right - as_marked.right >= min_gain)
  found.sort_by(each => -each.fit.right)
  found
}

fn fits_in_each_booklet(contest: Contest, sheet: Sheet) -> List<Suspicion> {
  proved require sheets.belongs_to(contest, sheet)
  claim result.size == contest.booklets.size
  claim every at, each in result {
    each.mixup == :other_booklet(at)
      and each.fit == fit_of(contest.questions, contest.booklets[at], sheet.marks)
  }

  var fits = List<Suspicion>()
  for at, booklet in contest.booklets {
    fit = fit_of(contest.questions, booklet, sheet.marks)
    fits.push(Suspicion { mixup: :other_booklet(at), fit })
  }

  fits
}
