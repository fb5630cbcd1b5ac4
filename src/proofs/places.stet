// Why a place in a table counts the higher scores of the whole group, and a sheet is in one table.
part of groups

proof fn places_among_members(
  roster: Roster,
  ranked: [Standing],
  group: Size,
  positions: [Size],
  entries: [Entry],
) {
  require positions == members_of(roster, ranked, group),
    are_placed_among(ranked, positions, entries)
  claim are_places_exact(roster, ranked, group, entries)

  prove every entry in entries {
    entry.place == 1 + higher_in(roster, ranked, group, ranked[entry.at].scored.score)
  } by {
    count_among_members(roster, ranked, group, ranked[entry.at].scored.score, ranked.size)
  }
}

// Among the first `end` sheets, counting in a group's table comes to the same as counting overall.
proof fn count_among_members(
  roster: Roster,
  ranked: [Standing],
  group: Size,
  score: Int,
  end: Int,
) {
  require 0 <= end <= ranked.size
  decreases end
  claim range_list(0, end)
      .filter(at => group_of(roster, ranked[at]) == group)
      .count(at => ranked.get(at) is some(other) and other.scored.score > score)
    == higher_in(roster, ranked[..end], group, score)

  if end > 0 { count_among_members(roster, ranked, group, score, end - 1) }
}

proof fn count_in_members(roster: Roster, ranked: [Standing], group: Size?, at: Size, end: Int) {
  require 0 <= end <= ranked.size
  decreases end
  claim range_list(0, end)
      .filter(each => group_of(roster, ranked[each]) == group)
      .count(each => each == at)
    == Int(at < end and group_of(roster, ranked[at]) == group)

  if end > 0 { count_in_members(roster, ranked, group, at, end - 1) }
}

proof fn count_in_tables(tables: [List<Entry>], own: Size?, at: Size) {
  require every group, entries in tables {
    entries.count(entry => entry.at == at) == Int(own == group)
  }

  decreases tables.size
  claim tables.sum(entries => entries.count(entry => entry.at == at))
    == Int(own is some(group) and group < tables.size)

  if tables.size > 0 { count_in_tables(tables[..tables.size - 1], own, at) }
}
