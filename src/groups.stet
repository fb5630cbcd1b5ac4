// Divides the results among the roster's groups, and gives each sheet a place in its own.

import ./rosters { Roster }
import ./standings { Standing }

// `at` is the sheet's position in the overall results, and `place` is within its group.
pub data Entry { at: Size, place: Int }

// `by_group` has a table for each of the roster's groups, even if it's empty. `unlisted` has the
// positions of the sheets that aren't on the roster. All keep the order of the overall results.
pub data Tables { by_group: List<List<Entry>>, unlisted: List<Size> }

pub fn divide(roster: Roster, ranked: [Standing]) -> Tables {
  proved require standings.is_in_listing_order(ranked.map(standing => standing.scored))
  claim result.by_group.size == roster.groups.size
  claim every entries in result.by_group {
    every entry in entries { entry.at < ranked.size }
  }

  claim every at in result.unlisted { at < ranked.size }

  var members = List.filled(roster.groups.size, List<Size>()), unlisted = List<Size>()
  for at, standing in ranked {
    invariant members.size == roster.groups.size
    invariant every positions in members { rise_below(positions, at) }

    match roster.find(standing.scored.sheet.pupil) {
      some(pupil) => members[pupil.group].push(at)
      none => unlisted.push(at)
    }
  }

  Tables { by_group: members.map(positions => with_places(ranked, positions)), unlisted }
}

spec fn rise_below(positions: [Size], end: Int) -> Bool {
  every later in 0..positions.size {
    positions[later] < end and every earlier in 0..later { positions[earlier] < positions[later] }
  }
}

fn with_places(ranked: [Standing], positions: [Size]) -> List<Entry> {
  proved require standings.is_in_listing_order(ranked.map(standing => standing.scored))
  proved require rise_below(positions, ranked.size)
  claim result.map(entry => entry.at) == positions

  places = standings.places_of(positions.map(at => ranked[at].scored.score))
  List.filled_by(positions.size, row => Entry { at: positions[row], place: places[row] })
}
