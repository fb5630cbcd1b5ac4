// Why pupil keys compare as numbers do.
part of pupil_numbers

proof fn zeros_add_nothing(digits: [u8], zeros: Int) {
  require 0 <= zeros <= digits.size, every at in 0..zeros { digits[at] == '0' }
  decreases digits.size
  claim number_of(digits) == number_of(digits[zeros..])

  if digits.size > 0 {
    zeros_add_nothing(digits[..digits.size - 1], min(zeros, digits.size - 1))
  }
}

// Without leading zeros, a shorter number is smaller, and one of the same length sorts as text.
proof fn digits_compare(a: [u8], b: [u8]) {
  require is_all_digits(a), is_all_digits(b), a.first() != '0', b.first() != '0'
  decreases b.size
  claim if a.size < b.size or (a.size == b.size and a.less(b)) { number_of(a) < number_of(b) }

  if a.size > 0 and b.size > 0 {
    last = a.size - 1
    digits_compare(a[..last], b[..b.size - 1])
    if a.size == b.size {
      if a[..last] == b[..last] { less_past(a, b, last) } else { less_before(a, b, last) }
    }
  }
}
