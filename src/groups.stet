// Divides the results among the roster's groups, and gives each sheet a place in its own.

part proofs/places

import ./pupil_numbers
import ./rosters { Pupil, Roster }
import ./standings { Standing }

// `at` is the sheet's position in the overall results, and `place` is within its group.
pub data Entry { at: Size, place: Int }

// `by_group` has a table for each of the roster's groups, even if it's empty. `unlisted` has the
// positions of the sheets that aren't on the roster. All keep the order of the overall results.
pub data Tables { by_group: List<List<Entry>>, unlisted: List<Size> }

spec fn group_of(roster: Roster, standing: Standing) -> Size? {
  roster.find(standing.scored.sheet.pupil)?.group
}

// The positions of the group's sheets, or for none, of those that aren't on the roster.
spec fn members_of(roster: Roster, ranked: [Standing], group: Size?) -> [Int] {
  range_list(0, ranked.size).filter(at => group_of(roster, ranked[at]) == group)
}

spec fn higher_in(roster: Roster, ranked: [Standing], group: Size, score: Int) -> Int {
  ranked.count(other => group_of(roster, other) == group and other.scored.score > score)
}

// True if each place is one more than the number of higher scores in the group.
spec fn are_places_exact(
  roster: Roster,
  ranked: [Standing],
  group: Size,
  entries: [Entry],
) -> Bool {
  every entry in entries {
    entry.at < ranked.size
      and entry.place == 1 + higher_in(roster, ranked, group, ranked[entry.at].scored.score)
  }
}

pub fn divide(roster: Roster, ranked: [Standing]) -> Tables {
  proved require standings.is_in_listing_order(ranked.map(standing => standing.scored))
  claim result.by_group.size == roster.groups.size
  claim every entries in result.by_group {
    every entry in entries { entry.at < ranked.size }
  }

  claim every at in result.unlisted { at < ranked.size }

  // Each table has just its own sheets, once each and in the overall order.
  claim result.unlisted == members_of(roster, ranked, none)
  claim every group, entries in result.by_group {
    entries.map(entry => entry.at) == members_of(roster, ranked, group)
  }

  claim every group, entries in result.by_group { are_places_exact(roster, ranked, group, entries) }

  var members = List.filled(roster.groups.size, List<Size>()), unlisted = List<Size>()
  for at, standing in ranked {
    invariant members.size == roster.groups.size
    invariant every positions in members { rise_below(positions, at) }
    invariant unlisted == range_list(0, at).filter(done => group_of(roster, ranked[done]) is none)
    invariant every group, positions in members {
      positions == range_list(0, at).filter(done => group_of(roster, ranked[done]) == group)
    }

    match roster.find(standing.scored.sheet.pupil) {
      some(pupil) => members[pupil.group].push(at)
      none => unlisted.push(at)
    }
  }

  by_group = members.map(positions => with_places(ranked, positions))
  prove every group, entries in by_group { are_places_exact(roster, ranked, group, entries) } by {
    places_among_members(roster, ranked, group, members[group], entries)
  }

  Tables { by_group, unlisted }
}

// No sheet vanishes from the results, and none can win a prize twice.
pub proof fn every_sheet_is_in_one_table(roster: Roster, ranked: [Standing], at: Size) {
  require at < ranked.size
  require standings.is_in_listing_order(ranked.map(standing => standing.scored))

  claim if divide(roster, ranked) returns tables {
    tables.by_group.sum(entries => entries.count(entry => entry.at == at))
        + tables.unlisted.count(each => each == at)
      == 1
  }

  if divide(roster, ranked) returns tables {
    own = group_of(roster, ranked[at])
    count_in_members(roster, ranked, none, at, ranked.size)
    prove tables.unlisted.count(each => each == at) == Int(own is none)
    prove every group, entries in tables.by_group {
      entries.count(entry => entry.at == at) == Int(own == group)
    } by {
      count_in_members(roster, ranked, group, at, ranked.size)
      prove entries.count(entry => entry.at == at)
        == entries.map(entry => entry.at).count(each => each == at)
    }

    count_in_tables(tables.by_group, own, at)
  }
}

// A sheet that has a pupil's number is in the table of that pupil's group.
pub proof fn sheet_is_in_own_table(roster: Roster, ranked: [Standing], at: Size, pupil: Pupil) {
  require at < ranked.size, roster.pupils.has(pupil)
  require ranked[at].scored.sheet.pupil_key() == pupil_numbers.key_of(pupil.number)
  require standings.is_in_listing_order(ranked.map(standing => standing.scored))

  claim if divide(roster, ranked) returns tables {
    tables.by_group[pupil.group].any(entry => entry.at == at)
  }

  if divide(roster, ranked) returns tables {
    entries = tables.by_group[pupil.group]
    count_in_members(roster, ranked, pupil.group, at, ranked.size)
    prove entries.map(entry => entry.at).count(each => each == at) == 1
  }
}

spec fn are_placed_among(ranked: [Standing], positions: [Size], entries: [Entry]) -> Bool {
  every entry in entries {
    entry.at < ranked.size
      and entry.place
        == 1 + positions.count(
          at => ranked.get(at) is some(other) and other.scored.score > ranked[entry.at].scored.score
        )
  }
}

spec fn rise_below(positions: [Size], end: Int) -> Bool {
  every later in 0..positions.size {
    positions[later] < end and every earlier in 0..later { positions[earlier] < positions[later] }
  }
}

fn with_places(ranked: [Standing], positions: [Size]) -> List<Entry> {
  proved require standings.is_in_listing_order(ranked.map(standing => standing.scored))
  proved require rise_below(positions, ranked.size)
  claim result.map(entry => entry.at) == positions
  claim are_placed_among(ranked, positions, result)

  places = standings.places_of(positions.map(at => ranked[at].scored.score))
  List.filled_by(positions.size, row => Entry { at: positions[row], place: places[row] })
}
