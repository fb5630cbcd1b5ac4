// Why `best_shift` finds the best shift.
part of shifts

// True if row `a` comes before row `b`, going down the sheet for a step of 1, or up it for -1.
spec fn is_before(a: Int, b: Int, step: Int) -> Bool {
  if step == 1 { a < b } else { a > b }
}

spec fn is_at_most(gain: Int, drops_blank: Bool, merit: Merit) -> Bool {
  gain < merit.gain or (gain == merit.gain and (merit.drops_blank or not drops_blank))
}

spec fn has_merit(
  questions: [Question],
  booklet: Booklet,
  marks: [Mark],
  best: Shift?,
  merit: Merit,
) -> Bool {
  shift = best else return merit.gain == 0 and merit.drops_blank
  shift.dropped < marks.size
    and shift.vacated < marks.size
    and merit.gain > 0
    and merit.gain == gain_of(questions, booklet, marks, shift.dropped, shift.vacated)
    and merit.drops_blank == (marks[shift.dropped] is :blank)
}

// True if no shift in this direction that ends by row `end` has more merit.
spec fn is_unbeaten(
  questions: [Question],
  booklet: Booklet,
  marks: [Mark],
  merit: Merit,
  step: Int,
  end: Int,
) -> Bool {
  every dropped in 0..marks.size {
    every vacated in 0..marks.size {
      if is_before(dropped, vacated, step) and not is_before(end, vacated, step) {
        is_at_most(
          gain_of(questions, booklet, marks, dropped, vacated),
          marks[dropped] is :blank,
          merit,
        )
      }
    }
  }
}

// True if `run` is the merit of the run from `dropped` to `row`, before that row is made blank, and
// no run from an earlier row has more.
spec fn is_best_run(
  questions: [Question],
  booklet: Booklet,
  marks: [Mark],
  step: Int,
  dropped: Int,
  row: Int,
  run: Merit,
) -> Bool {
  mark = marks.get(row) else return false
  kept = Int(scoring.is_right_in(questions, booklet, row, mark))
  not is_before(row, dropped, step)
    and run.gain == gain_of(questions, booklet, marks, dropped, row) + kept
    and run.drops_blank == (dropped != row and marks.get(dropped) is some(:blank))
    and every other in 0..marks.size {
      if is_before(other, row, step) {
        is_at_most(
          gain_of(questions, booklet, marks, other, row) + kept,
          marks[other] is :blank,
          run,
        )
      }
    }
}

proof fn one_row_differs(questions: [Question], booklet: Booklet, a: [Mark], b: [Mark], row: Int) {
  require a.size == b.size, 0 <= row < a.size
  require every at in 0..a.size { at == row or a[at] == b[at] }

  claim scoring.right_by_rows(questions, booklet, a)
      - Int(scoring.is_right_in(questions, booklet, row, a[row]))
    == scoring.right_by_rows(questions, booklet, b)
      - Int(scoring.is_right_in(questions, booklet, row, b[row]))

  count_differs_at(
    range_list(0, a.size),
    row,
    at => scoring.is_right_in(questions, booklet, at, a[at]),
    at => scoring.is_right_in(questions, booklet, at, b[at]),
  )
}

// A shift that moves nothing only makes its row blank.
proof fn gain_in_place(questions: [Question], booklet: Booklet, marks: [Mark], row: Int) {
  require 0 <= row < marks.size
  claim gain_of(questions, booklet, marks, row, row)
    == -Int(scoring.is_right_in(questions, booklet, row, marks[row]))

  one_row_differs(questions, booklet, undone(marks, row, row), marks, row)
}

// Taking a run one row further changes its gain by the same amount, wherever it starts.
proof fn runs_grow_alike(
  questions: [Question],
  booklet: Booklet,
  marks: [Mark],
  step: Int,
  row: Int,
) {
  require step == 1 or step == -1, 0 <= row < marks.size, 0 <= row + step < marks.size

  claim every dropped in 0..marks.size {
    if not is_before(row, dropped, step) {
      gain_of(questions, booklet, marks, dropped, row + step)
        == gain_of(questions, booklet, marks, dropped, row)
          + Int(scoring.is_right_in(questions, booklet, row, marks[row + step]))
          - Int(scoring.is_right_in(questions, booklet, row + step, marks[row + step]))
    }
  } by {
    shorter = undone(marks, dropped, row)
    between = shorter.with_item_at(row, marks[row + step])
    one_row_differs(questions, booklet, shorter, between, row)
    one_row_differs(questions, booklet, between, undone(marks, dropped, row + step), row + step)
  }
}
