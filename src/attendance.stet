// Finds the pupils on the roster who have no scored sheet.

import ./rosters { Pupil, Roster }
import ./sheets { Batch, PupilKey, Rejected, key_of }

// `unscored_line` is the first line that wasn't scored, and whose first word is the pupil's number.
pub data Missing { pupil: Pupil, unscored_line: Int? }

// Lists them in the roster's order.
pub fn missing(roster: Roster, batch: Batch) -> List<Missing> {
  scored = sheets.lines_by_pupil(batch.sheets)
  unscored = first_lines(batch.rejected)
  roster.pupils
    .filter(pupil => not scored.has(key_of(pupil.number)))
    .map(pupil => Missing { pupil, unscored_line: unscored.get(key_of(pupil.number)) })
}

// A first word that isn't a number has a key too, which no pupil has.
fn first_lines(rejected: [Rejected]) -> Map<PupilKey, Int> {
  var lines = Map<PupilKey, Int>()
  for each in rejected {
    [word, ..] = each.text.words().list() else continue
    key = key_of(word)
    if not lines.has(key) { lines[key] = each.line }
  }

  lines
}
