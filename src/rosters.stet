// The roster, which has a line such as `104 Juniors Anna Marie Lee` for each pupil.

part proofs/run_together

import ./pupil_numbers { PupilKey, key_of }

// These look like spaces, but don't separate words.
const no_break_spaces: List<Text> = ["\u{a0}", "\u{2007}", "\u{202f}"]

// `number` is as the roster writes it, and `group` is a position in the roster's groups.
pub data Pupil { number: Text, group: Size, name: Text }

// The groups are as they were first written, and in that order.
pub type Roster {
  pub readonly groups: List<Text> = [],
  pub readonly pupils: List<Pupil> = [],
  pupil_positions: Map<PupilKey, Size> = Map(),
  group_positions: Map<Text, Size> = Map(),  // The keys are in lowercase.
}
  claim every pupil in @pupils { pupil.group < @groups.size }
  claim every pupil in @pupils { pupil_numbers.is_all_digits(pupil.number) }

  // No group is two words that only look apart.
  claim every group in @groups {
    every space in no_break_spaces { not group.contains(space) }
  }

  // Each pupil is found under their own number and no other, so no two have the same one.
  claim every at, pupil in @pupils { @pupil_positions.get(key_of(pupil.number)) == at }
  claim every key, at in @pupil_positions {
    at < @pupils.size and key_of(@pupils[at].number) == key
  }

  // The same goes for the groups, so no two differ only in the case of A to Z.
  claim every at, group in @groups { @group_positions.get(group.lower_ascii()) == at }
  claim every key, at in @group_positions { at < @groups.size and @groups[at].lower_ascii() == key }

pub fn Roster.find(self, number: Str) -> read Pupil? {
  claim if result is some(found) {
    @pupils.has(found) and key_of(found.number) == key_of(number)
  }

  claim every pupil in @pupils {
    if key_of(pupil.number) == key_of(number) { result == pupil }
  }

  @pupils[try @pupil_positions.get(key_of(number))]
}

pub data BadLine { line: Int, problem: Problem }

pub table Problem | message: LogLine {
  too_few_words   | "expected a pupil number, a group and a name"
  bad_number      | pupil_numbers.invalid_reason
  repeated_number | "an earlier line has the same pupil number"
  two_pupils      | "two pupils seem to be on one line"
  no_break_space  | "the group has a no-break space"
}

// True if the line begins with the pupil's number and group.
spec fn begins_with(text: [u8], pupil: Pupil, groups: [Text]) -> Bool {
  [number, group, _, ..] = text.word_list() else return false
  pupil.number.bytes == number
    and groups.get(pupil.group) is some(written)
    and written.bytes.equals_no_case_ascii(group)
}

spec fn is_a_pupil(text: [u8]) -> Bool {
  text.word_list() is [number, _, _, ..] and pupil_numbers.is_all_digits(number)
}

// True if a line end, put somewhere in the line, would leave a pupil on each side.
spec fn is_two_pupils(text: [u8]) -> Bool {
  any cut in 0..text.size { is_a_pupil(text[..cut]) and is_a_pupil(text[cut..]) }
}

pub fn parse_lines(lines: [Str]) -> Roster {
  claim terminates

  // No pupil vanishes, moves or changes group.
  claim if succeeds {
    filled = lines.filter(text => not text.is_blank())
    result.pupils.size == filled.size
      and every at, pupil in result.pupils { begins_with(filled[at], pupil, result.groups) }
  }

  // Nor does one vanish into another's name.
  claim if succeeds {
    every text in lines { text.is_blank() or not is_two_pupils(text) }
  }

  var roster = Roster {}
  for at, text in lines {
    invariant roster.pupils.size == lines[..at].filter(each => not each.is_blank()).size
    invariant every done, pupil in roster.pupils {
      begins_with(lines[..at].filter(each => not each.is_blank())[done], pupil, roster.groups)
    }

    invariant every done in 0..at { lines[done].is_blank() or not is_two_pupils(lines[done]) }

    if text.is_blank() { continue }
    roster.add_line(text) catch problem { fail BadLine { line: at + 1, problem } }
  }

  roster
}

fn Roster.add_line(edit self, text: Str) {
  claim if succeeds {
    @pupils.last() is some(added)
      and @pupils == old @pupils + [added]
      and begins_with(text, added, @groups)
  }

  claim @groups.size >= (old @groups).size
    and every at, group in old @groups { @groups[at] == group }

  claim if succeeds { not is_two_pupils(text) } by { second_number_shows(text) }

  words = text.words().list()
  [number, group, _, ..] = words else fail Problem.too_few_words
  if not pupil_numbers.is_valid(number) { fail Problem.bad_number }
  if @find(number) is not none { fail Problem.repeated_number }
  if hides_a_pupil(words[2..]) { fail Problem.two_pupils }
  if no_break_spaces.any(space => group.contains(space)) { fail Problem.no_break_space }

  pupil = Pupil { number, group: @find_or_add_group(group), name: words[2..].join(" ") }
  @pupil_positions[key_of(number)] = @pupils.size
  @pupils.push(pupil)
}

// If a line end is lost, the next pupil's number ends a word, and a group and a name follow it.
fn hides_a_pupil(name: [Str]) -> Bool {
  for at in 0..name.size - 2 {
    if name[at].bytes.last() is some('0'..='9') { return true }
  }

  false
}

fn Roster.find_or_add_group(edit self, group: Str) -> Size {
  proved require every space in no_break_spaces { not group.contains(space) }
  claim @groups.get(result) is some(written) and written.bytes.equals_no_case_ascii(group)

  key = group.lower_ascii()
  if @group_positions.get(key) is some(at) { return at }

  @group_positions[key] = @groups.size
  @groups.push(group)
  @groups.size - 1
}
