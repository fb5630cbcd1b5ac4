// A run of marks that's one row out of place, because the pupil skipped a row or a question.

part proofs/shifts

import ./booklets { Booklet }
import ./marks { Mark, is_offered }
import ./scoring { Question }

// To undo a shift, the mark in row `dropped` is left out, the marks from there to row `vacated`
// close the gap, and that row becomes blank. So `dropped` is the earlier row if the pupil skipped a
// row of the sheet, and the later one if they skipped a question and didn't leave its row blank.
// The run needn't reach the last row, since a pupil may get back in step.
pub data Shift { dropped: Size, vacated: Size }

// The marks once a shift is undone, row by row.
pub spec fn undone(marks: [Mark], dropped: Int, vacated: Int) -> [Mark] {
  range_list(0, marks.size).map(row => {
    if row == vacated { return Mark.blank }
    from = if dropped <= row < vacated {
      row + 1
    } else if vacated < row <= dropped {
      row - 1
    } else {
      row
    }

    marks.get(from) else :blank
  })
}

pub fn Shift.undo(self, marks: [Mark]) -> List<Mark> {
  require @dropped < marks.size, @vacated < marks.size
  claim result == undone(marks, @dropped, @vacated)

  var moved = copy marks
  _ = moved.remove(@dropped)
  moved.insert(@vacated, :blank)
  moved
}

// How many more answers are right once a shift is undone.
pub spec fn gain_of(
  questions: [Question],
  booklet: Booklet,
  marks: [Mark],
  dropped: Int,
  vacated: Int,
) -> Int {
  opaque
  scoring.right_by_rows(questions, booklet, undone(marks, dropped, vacated))
    - scoring.right_by_rows(questions, booklet, marks)
}

// A skipped row is usually blank, so that decides between shifts that gain the same.
type Merit { gain: Int, drops_blank: Bool }
Merit is Ordered

// Returns the shift whose undoing gains the most right answers, or none if none gains any.
//
// This is the search for a maximum subarray, once down the sheet and once up it. It takes one step
// for each row, where trying every shift would take one for each pair of rows.
pub fn best_shift(questions: [Question], booklet: Booklet, marks: [Mark]) -> Shift? {
  proved require scoring.can_be_scored(questions, booklet, marks)
  claim if result is some(shift) {
    shift.dropped < marks.size
      and shift.vacated < marks.size
      and gain_of(questions, booklet, marks, shift.dropped, shift.vacated) > 0
  }

  // No shift gains more, and none that gains the same drops a blank row unless this one does.
  claim every first in 0..marks.size {
    every last in 0..marks.size {
      gain = gain_of(questions, booklet, marks, first, last)
      match result {
        none => gain <= 0
        some(shift) => {
          most = gain_of(questions, booklet, marks, shift.dropped, shift.vacated)
          gain < most
            or (gain == most and (marks[first] is not :blank or marks[shift.dropped] is :blank))
        }
      }
    }
  }

  var best: Shift? = none, best_merit = Merit { gain: 0, drops_blank: true }

  // The search leaves out the shifts that move nothing, which can't gain.
  prove every row in 0..marks.size { gain_of(questions, booklet, marks, row, row) <= 0 }

  for pass, step in [1, -1] {
    var row = if step == 1 { 0 } else { marks.size - 1 }

    // The best run that ends at `row` starts at `dropped`.
    var dropped = row, run = Merit { gain: 0, drops_blank: false }

    while 0 <= row + step < marks.size {
      invariant marks.size == 0 or (0 <= row < marks.size and 0 <= dropped < marks.size)
      invariant has_merit(questions, booklet, marks, best, best_merit)
      invariant pass < 1 or is_unbeaten(questions, booklet, marks, best_merit, 1, marks.size - 1)
      invariant is_unbeaten(questions, booklet, marks, best_merit, step, row)
      invariant marks.size == 0 or is_best_run(questions, booklet, marks, step, dropped, row, run)

      // A run that starts here gains nothing yet, and the best run stays the best as they all grow.
      proof gain_in_place(questions, booklet, marks, row)
      proof runs_grow_alike(questions, booklet, marks, step, row)

      fresh = Merit { gain: 0, drops_blank: marks[row] is :blank }
      if fresh >= run {
        dropped = row
        run = copy fresh
      }

      next = row + step
      run.gain += credit(questions, booklet, row, marks[next])
        - credit(questions, booklet, row, marks[row])

      // If the run ends here, the next row is left blank and loses its credit.
      merit = Merit { ..run, gain: run.gain - credit(questions, booklet, next, marks[next]) }
      if merit > best_merit {
        best = Shift { dropped, vacated: next }
        best_merit = merit
      }

      row = next
    }
  }

  best
}

// Returns 1 if the mark would be right in this row, and otherwise 0.
fn credit(questions: [Question], booklet: Booklet, at: Size, mark: Mark) -> Int {
  require at < booklet.rows.size == questions.size
  proved require is_offered(mark, booklet.rows[at].choices.size)
  claim result == Int(scoring.is_right_in(questions, booklet, at, mark))

  row = booklet.rows[at]
  if questions[row.question].accepts(row.to_master(mark)) { 1 } else { 0 }
}
