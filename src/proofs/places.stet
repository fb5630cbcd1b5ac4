// Why a place in a table counts the higher scores of the whole group.
part of groups

proof fn places_among_members(
  roster: Roster,
  ranked: [Standing],
  group: Size,
  positions: [Size],
  entries: [Entry],
) {
  require positions == members_of(roster, ranked, group),
    are_placed_among(ranked, positions, entries)
  claim are_places_exact(roster, ranked, group, entries)

  prove every entry in entries {
    entry.place == 1 + higher_in(roster, ranked, group, ranked[entry.at].scored.score)
  } by {
    count_among_members(roster, ranked, group, ranked[entry.at].scored.score, ranked.size)
  }
}

// Among the first `end` sheets, counting in a group's table comes to the same as counting overall.
proof fn count_among_members(
  roster: Roster,
  ranked: [Standing],
  group: Size,
  score: Int,
  end: Int,
) {
  require 0 <= end <= ranked.size
  decreases end
  claim range_list(0, end)
      .filter(at => group_of(roster, ranked[at]) == group)
      .count(at => ranked.get(at) is some(other) and other.scored.score > score)
    == higher_in(roster, ranked[..end], group, score)

  if end > 0 { count_among_members(roster, ranked, group, score, end - 1) }
}
