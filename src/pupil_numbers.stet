// What a pupil number is, and how two of them compare, on a sheet or in the roster.

part proofs/pupils

pub spec fn is_all_digits(word: [u8]) -> Bool {
  every byte in word { '0' <= byte <= '9' }
}

pub fn is_valid(word: Str) -> Bool {
  claim result == is_all_digits(word)

  word.bytes.all(byte => byte.is_digit())
}

pub const invalid_reason: LogLine = "the pupil number must be all digits"

// Sorts pupil numbers by value, however long they are. 007 and 7 have the same key.
pub type PupilKey = (Int, Text)

pub fn key_of(number: Str) -> PupilKey {
  digits = number[number.skip(0, "0")..]
  (digits.size, digits)
}

// Keys are equal, and are in order, just as the numbers are.
pub proof fn keys_compare_as_numbers(a: Str, b: Str) {
  require is_all_digits(a), is_all_digits(b)
  claim (key_of(a) < key_of(b)) == (number_of(a) < number_of(b))
  claim (key_of(a) == key_of(b)) == (number_of(a) == number_of(b))

  start_a = a.bytes.skip(0, "0")
  start_b = b.bytes.skip(0, "0")
  zeros_add_nothing(a, start_a)
  zeros_add_nothing(b, start_b)
  digits_compare(a.bytes[start_a..], b.bytes[start_b..])
  digits_compare(b.bytes[start_b..], a.bytes[start_a..])
}

pub spec fn number_of(digits: [u8]) -> Int { value_of_digits(digits, 10) }
