// Why two pupils on one line are always noticed.
part of rosters

// The second number ends a word of the first name, whether or not there's whitespace before it.
proof fn second_number_shows(text: [u8]) {
  claim if is_two_pupils(text) {
    words = text.word_list()
    any at in 2..words.size - 2 { words[at].last() is some('0'..='9') }
  }

  prove every cut in 0..text.size {
    if is_a_pupil(text[..cut]) and is_a_pupil(text[cut..]) {
      words = text.word_list()
      at = words.size - text[cut..].word_list().size
      2 <= at < words.size - 2 and words[at].last() is some('0'..='9')
    }
  } by {
    words_around(text, cut)
  }
}

// A cut splits at most one word, and the part after it ends as that word did.
proof fn words_around(text: [u8], cut: Int) {
  require 0 <= cut <= text.size
  decreases cut

  spec words = text.word_list()
  spec after = text[cut..].word_list()
  claim words.size >= after.size and words.size + 1 >= text[..cut].word_list().size + after.size
  claim if after.size > 0 {
    after[0].size > 0 and words[words.size - after.size].last() == after[0].last()
  }

  if cut > 0 {
    words_around(text[1..], cut - 1)
    first_byte(text)
  }
}

// A byte in front of a text is whitespace, a new word or part of the first word.
proof fn first_byte(text: [u8]) {
  require text.size > 0

  spec rest = text[1..].word_list()
  claim if text[0].is_space() {
    text.word_list() == rest
  } else if text.size == 1 or text[1].is_space() {
    text.word_list() == [text[..1]] + rest
  } else {
    rest.size > 0 and text.word_list() == [text[..1] + rest[0]] + rest[1..]
  }
}
