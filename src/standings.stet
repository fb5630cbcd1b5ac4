// Scores the sheets and puts them in order.

import ./booklets
import ./contests { Contest }
import ./marks { Mark }
import ./scoring
import ./sheets { Sheet, belongs_to }

// `answers` is in the master order and lettering.
pub type Scored {
  pub readonly sheet: Sheet,
  pub readonly answers: List<Mark>,
  pub readonly score: Int,
}

pub type Standing { pub readonly place: Int, pub readonly scored: Scored }

// True if the score is what the marks earn as they stand, in the booklet that the sheet names.
pub spec fn is_scored_as_marked(contest: Contest, scored: Scored) -> Bool {
  contest.booklets.get(scored.sheet.booklet) is some(booklet)
    and scored.sheet.marks.size == scored.answers.size == booklet.rows.size
    and scored.score == scoring.total_earned(contest.questions, scored.answers)
    and every at, row in booklet.rows {
      booklets.means(row, scored.sheet.marks[at], scored.answers[row.question])
    }
}

// Two scored sheets that show the same choices have the same score, whichever booklets they name.
// They may even differ on the withdrawn questions.
pub proof fn same_choices_tie(contest: Contest, choices: [Mark], a: Scored, b: Scored) {
  require is_scored_as_marked(contest, a), is_scored_as_marked(contest, b)
  require sheet_shows(contest, a.sheet, choices), sheet_shows(contest, b.sheet, choices)
  claim a.score == b.score

  scores_what_was_chosen(contest, choices, a)
  scores_what_was_chosen(contest, choices, b)
}

proof fn scores_what_was_chosen(contest: Contest, choices: [Mark], scored: Scored) {
  require is_scored_as_marked(contest, scored), sheet_shows(contest, scored.sheet, choices)
  claim scored.score == scoring.total_earned(contest.questions, choices)

  prove every at, question in contest.questions {
    scoring.earned(question, scored.answers[at]) == scoring.earned(question, choices[at])
  }
}

// True if the marks are how a pupil with the sheet's booklet would enter these master choices.
pub spec fn sheet_shows(contest: Contest, sheet: Sheet, choices: [Mark]) -> Bool {
  contest.booklets.get(sheet.booklet) is some(booklet)
    and sheet.marks.size == booklet.rows.size == contest.questions.size == choices.size
    and every at, row in booklet.rows {
      contest.questions[row.question] is :withdrawn
        or booklets.means(row, sheet.marks[at], choices[row.question])
    }
}

fn score_sheet(contest: Contest, sheet: Sheet) -> Scored {
  proved require belongs_to(contest, sheet)
  claim result.sheet == sheet and is_scored_as_marked(contest, result)

  answers = contest.booklets[sheet.booklet].to_master(sheet.marks)
  Scored { sheet, answers, score: scoring.score(contest.questions, answers) }
}

// Lists the best score first, and equal scores by pupil number.
pub fn rank(contest: Contest, sheets: [Sheet]) -> List<Standing> {
  proved require every sheet in sheets { belongs_to(contest, sheet) }
  claim is_permutation(result.map(standing => standing.scored.sheet), sheets)
  claim every standing in result { is_scored_as_marked(contest, standing.scored) }
  claim are_places_exact(result)
  claim is_in_listing_order(result.map(standing => standing.scored))

  scored = sheets.map(sheet => score_sheet(contest, sheet))
  spec unsorted = scored
  ranked = scored.sorted_by(each => (-each.score, each.sheet.pupil_key()))
  standings = assign_places(ranked)

  proof permutation_map(ranked, unsorted, each => each.sheet)
  prove unsorted.map(each => each.sheet) == sheets
  prove standings.map(standing => standing.scored.sheet) == ranked.map(each => each.sheet)
  standings
}

// True if each place is one more than the number of sheets that scored higher. So a higher score
// always has a better place, and equal scores share one.
pub spec fn are_places_exact(standings: [Standing]) -> Bool {
  every standing in standings {
    standing.place == 1 + standings.count(other => other.scored.score > standing.scored.score)
  }
}

// True if the scores never rise down the list, and equal ones are in order of pupil number.
pub spec fn is_in_listing_order(ranked: [Scored]) -> Bool {
  every later in 0..ranked.size {
    every earlier in 0..later {
      ranked[earlier].score > ranked[later].score
        or (ranked[earlier].score == ranked[later].score
          and ranked[earlier].sheet.pupil_key() <= ranked[later].sheet.pupil_key())
    }
  }
}

fn assign_places(ranked: [Scored]) -> List<Standing> {
  proved require every later in 0..ranked.size {
    every earlier in 0..later { ranked[earlier].score >= ranked[later].score }
  }

  claim result.map(standing => standing.scored) == ranked
  claim are_places_exact(result)

  places = places_of(ranked.map(scored => scored.score))
  List.filled_by(ranked.size, at => Standing { place: places[at], scored: ranked[at] })
}

// A tie shares a place and uses up the next ones, as in 1, 2, 2, 4.
pub fn places_of(scores: [Int]) -> List<Int> {
  proved require every later in 0..scores.size {
    every earlier in 0..later { scores[earlier] >= scores[later] }
  }

  claim result.size == scores.size
  claim every at, place in result { place == 1 + scores.count(score => score > scores[at]) }

  var places = List<Int>()
  for at, score in scores {
    places.push(if at > 0 and scores[at - 1] == score { places[at - 1] } else { at + 1 })
  }

  places
}
