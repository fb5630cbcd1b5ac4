// Divides the results among the roster's groups, and gives each sheet a place in its own.

import ./rosters { Roster }
import ./standings { Standing }

// `at` is the sheet's position in the overall results, and `place` is within its group.
pub data Entry { at: Size, place: Int }

// `by_group` has a table for each of the roster's groups, even if it's empty. `unlisted` has the
// positions of the sheets that aren't on the roster. All keep the order of the overall results.
pub data Tables { by_group: List<List<Entry>>, unlisted: List<Size> }

pub fn divide(roster: Roster, ranked: [Standing]) -> Tables {
  var members = List.filled(roster.groups.size, List<Size>()), unlisted = List<Size>()
  for at, standing in ranked {
    match roster.find(standing.scored.sheet.pupil) {
      some(pupil) => members[pupil.group].push(at)
      none => unlisted.push(at)
    }
  }

  Tables { by_group: members.map(positions => with_places(ranked, positions)), unlisted }
}

fn with_places(ranked: [Standing], positions: [Size]) -> List<Entry> {
  places = standings.places_of(positions.map(at => ranked[at].scored.score))
  List.filled_by(positions.size, row => Entry { at: positions[row], place: places[row] })
}
