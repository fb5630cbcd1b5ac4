import ./contests { Contest }

// Red is in the master order. Full marks are BA.D or BC.D in Red, and AB.C or AB.D in Blue.
pub const small_contest_text: Str = """
  choices 4
  question 1 B 3
  question 2 AC 4
  question 3 withdrawn
  question 4 D 5

  booklet Red
  row 1 1 ABCD
  row 2 2 ABCD
  row 3 3 ABCD
  row 4 4 ABCD

  booklet Blue
  row 1 4 DABC
  row 2 1 CBDA
  row 3 3 BADC
  row 4 2 BDAC
  """

pub fn small_contest() -> Contest { contests.parse(small_contest_text) }
