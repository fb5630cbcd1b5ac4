// A run of marks that's one row out of place, because the pupil skipped a row or a question.

import ./booklets { Booklet }
import ./marks { Mark }
import ./scoring { Question }

// To undo a shift, the mark in row `dropped` is left out, the marks from there to row `vacated`
// close the gap, and that row becomes blank. So `dropped` is the earlier row if the pupil skipped a
// row of the sheet, and the later one if they skipped a question and didn't leave its row blank.
// The run needn't reach the last row, since a pupil may get back in step.
pub data Shift { dropped: Size, vacated: Size }

pub fn Shift.undo(self, marks: [Mark]) -> List<Mark> {
  var moved = copy marks
  _ = moved.remove(@dropped)
  moved.insert(@vacated, :blank)
  moved
}

// A skipped row is usually blank, so that decides between shifts that gain the same.
type Merit { gain: Int, drops_blank: Bool }
Merit is Ordered

// Returns the shift whose undoing gains the most right answers, or none if none gains any.
//
// This is the search for a maximum subarray, once down the sheet and once up it. It takes one step
// for each row, where trying every shift would take one for each pair of rows.
pub fn best_shift(questions: [Question], booklet: Booklet, marks: [Mark]) -> Shift? {
  var best: Shift? = none, best_merit = Merit { gain: 0, drops_blank: true }
  for step in [1, -1] {
    var row = if step == 1 { 0 } else { marks.size - 1 }

    // The best run that ends at `row` starts at `dropped`.
    var dropped = row, run = Merit { gain: 0, drops_blank: false }
    while 0 <= row + step < marks.size {
      fresh = Merit { gain: 0, drops_blank: marks[row] is :blank }
      if fresh >= run {
        dropped = row
        run = copy fresh
      }

      next = row + step
      run.gain += credit(questions, booklet, row, marks[next])
        - credit(questions, booklet, row, marks[row])

      // If the run ends here, the next row is left blank and loses its credit.
      merit = Merit { ..run, gain: run.gain - credit(questions, booklet, next, marks[next]) }
      if merit > best_merit {
        best = Shift { dropped, vacated: next }
        best_merit = merit
      }

      row = next
    }
  }

  best
}

// Returns 1 if the mark would be right in this row, and otherwise 0.
fn credit(questions: [Question], booklet: Booklet, at: Size, mark: Mark) -> Int {
  row = booklet.rows[at]
  if questions[row.question].accepts(row.to_master(mark)) { 1 } else { 0 }
}
