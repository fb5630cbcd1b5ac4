// Finds the pupils on the roster who have no scored sheet.

import ./groups
import ./pupil_numbers { PupilKey, key_of }
import ./rosters { Pupil, Roster }
import ./sheets { Batch, Rejected, Sheet }
import ./standings { Standing }

// `unscored_line` is the first line that wasn't scored, and whose first word is the pupil's number.
pub data Missing { pupil: Pupil, unscored_line: Int? }

pub spec fn has_sheet(pupil: Pupil, scored: [Sheet]) -> Bool {
  any sheet in scored { sheet.pupil_key() == key_of(pupil.number) }
}

spec fn first_line_with(key: PupilKey, rejected: [Rejected]) -> Int? {
  rejected.first_where(each => each.text.words().list() is [word, ..] and key_of(word) == key)?.line
}

// Lists them in the roster's order.
pub fn missing(roster: Roster, batch: Batch) -> List<Missing> {
  claim result.map(each => each.pupil)
    == roster.pupils.filter(pupil => not has_sheet(pupil, batch.sheets))
  claim every each in result {
    each.unscored_line == first_line_with(key_of(each.pupil.number), batch.rejected)
  }

  scored = sheets.lines_by_pupil(batch.sheets)
  unscored = first_lines(batch.rejected)
  absent = roster.pupils.filter(pupil => not scored.has(key_of(pupil.number)))
  prove every pupil in roster.pupils {
    scored.has(key_of(pupil.number)) == has_sheet(pupil, batch.sheets)
  }

  prove absent == roster.pupils.filter(pupil => not has_sheet(pupil, batch.sheets))
  absent.map(pupil => Missing { pupil, unscored_line: unscored.get(key_of(pupil.number)) })
}

// No child is overlooked, and none is both ranked and said to have no scored sheet.
pub proof fn every_pupil_is_ranked_or_missing(
  roster: Roster,
  batch: Batch,
  ranked: [Standing],
  pupil: Pupil,
) {
  require roster.pupils.has(pupil)
  require is_permutation(ranked.map(standing => standing.scored.sheet), batch.sheets)
  require standings.is_in_listing_order(ranked.map(standing => standing.scored))

  claim if groups.divide(roster, ranked) returns tables {
    if missing(roster, batch) returns absent {
      absent.any(each => each.pupil == pupil) != tables.by_group[pupil.group].any(
        entry => ranked[entry.at].scored.sheet.pupil_key() == key_of(pupil.number)
      )
    }
  }

  key = key_of(pupil.number)

  // The results have the same sheets as the batch.
  permutation_has_same_items(ranked.map(standing => standing.scored.sheet), batch.sheets)

  // So a pupil has a sheet exactly when they're ranked.
  prove has_sheet(pupil, batch.sheets)
    == ranked.any(standing => standing.scored.sheet.pupil_key() == key)
  if missing(roster, batch) returns absent {
    prove absent.any(each => each.pupil == pupil) == absent.map(each => each.pupil).has(pupil)

    // So the pupil is missing just when the results have no sheet of theirs.
    prove absent.any(each => each.pupil == pupil) == not has_sheet(pupil, batch.sheets)
  }

  if ranked.find_where(standing => standing.scored.sheet.pupil_key() == key) is some(at) {
    groups.sheet_is_in_own_table(roster, ranked, at, pupil)
  }
}

// A first word that isn't a number has a key too, which no pupil has.
fn first_lines(rejected: [Rejected]) -> Map<PupilKey, Int> {
  claim every key: PupilKey { result.get(key) == first_line_with(key, rejected) }

  var lines = Map<PupilKey, Int>()
  for each in rejected {
    [word, ..] = each.text.words().list() else continue
    key = key_of(word)
    if not lines.has(key) { lines[key] = each.line }
  }

  lines
}
