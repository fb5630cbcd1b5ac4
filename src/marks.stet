// What a pupil put in one row of an answer sheet, and the characters that stand for it.

pub const max_choices = 26  // Choices are named by the letters A to Z.

// A choice's position among its question's choices, so 0 is A.
pub type Choice = Int where 0 <= it < max_choices
pub type ChoiceCount = Int where 2 <= it <= max_choices

pub type Mark = chose(Choice) | blank | double

// True if a row with this many choices can hold the mark.
pub spec fn is_offered(mark: Mark, choice_count: Int) -> Bool {
  if mark is :chose(choice) { choice < choice_count } else { true }
}

pub fn letter(choice: Choice) -> Char { Char(u8('A' + choice)) }

pub fn letter_range(choice_count: ChoiceCount) -> Text { "A to {letter(choice_count - 1)}" }

// Reads a letter in either case. Returns none if it isn't one of the first `choice_count` letters.
pub fn parse_choice(symbol: Char, choice_count: ChoiceCount) -> Choice? {
  position = Int(symbol.lower_ascii()) - 'a'
  if 0 <= position < choice_count { position } else { none }
}

// True if the character with this code point is a way to type the mark.
pub spec fn stands_for(code: Int, mark: Mark, choice_count: Int) -> Bool {
  match mark {
    :chose(choice) => choice < choice_count and (code == 'A' + choice or code == 'a' + choice)
    :blank => code == '.' or code == '-'
    :double => code == '*'
  }
}

pub fn parse_mark(symbol: Char, choice_count: ChoiceCount) -> Mark? {
  claim every mark: Mark {
    (result == mark) == stands_for(Int(symbol), mark, choice_count)
  }

  claim (result is some(:blank)) == (symbol == '.' or symbol == '-')
  claim (result is some(:double)) == (symbol == '*')
  claim if result is some(:chose(choice)) {
    choice < choice_count and letter(choice).lower_ascii() == symbol.lower_ascii()
  }

  match symbol {
    '.' | '-' => :blank
    '*' => :double
    else => :chose(try parse_choice(symbol, choice_count))
  }
}

pub fn Mark.symbol(self) -> Char {
  claim parse_mark(result, max_choices) == self

  match self {
    :chose(choice) => letter(choice)
    :blank => '.'
    :double => '*'
  }
}

pub fn marks_text(marks: [Mark]) -> Text {
  var text = ""
  for mark in marks { text.push_char(mark.symbol()) }
  text
}
