import ./contests { Contest }

// Red is in the master order. Full marks are BA.D or BC.D in Red, and AB.C or AB.D in Blue.
pub const small_contest_text: Str = """
  choices 4
  question 1 B 3
  question 2 AC 4
  question 3 withdrawn
  question 4 D 5

  booklet Red
  row 1 1 ABCD
  row 2 2 ABCD
  row 3 3 ABCD
  row 4 4 ABCD

  booklet Blue
  row 1 4 DABC
  row 2 1 CBDA
  row 3 3 BADC
  row 4 2 BDAC
  """

pub fn small_contest() -> Contest { contests.parse(small_contest_text) }

// All right is ABCDABCD in Red, and ACACBDBD in Blue, which agree only in the first and last rows.
pub const long_contest_text: Str = """
  choices 4
  question 1 A
  question 2 B
  question 3 C
  question 4 D
  question 5 A 2
  question 6 B 2
  question 7 C 2
  question 8 D 2

  booklet Red
  row 1 1 ABCD
  row 2 2 ABCD
  row 3 3 ABCD
  row 4 4 ABCD
  row 5 5 ABCD
  row 6 6 ABCD
  row 7 7 ABCD
  row 8 8 ABCD

  booklet Blue
  row 1 5 ABCD
  row 2 6 CABD
  row 3 7 CDAB
  row 4 8 BCDA
  row 5 1 DABC
  row 6 2 CDAB
  row 7 3 BCDA
  row 8 4 ABCD
  """

pub fn long_contest() -> Contest { contests.parse(long_contest_text) }

// Red is in the master order. Full marks are BDAAC or BDCAC in Red, and BCDAC in Blue.
pub const five_question_contest_text: Str = """
  choices 4
  question 1 B 1
  question 2 D 2
  question 3 AC 3
  question 4 withdrawn
  question 5 C 4

  booklet Red
  row 1 1 ABCD
  row 2 2 ABCD
  row 3 3 ABCD
  row 4 4 ABCD
  row 5 5 ABCD

  booklet Blue
  row 1 3 DCBA
  row 2 1 CABD
  row 3 5 BDAC
  row 4 2 DABC
  row 5 4 CDAB
  """

// Its only booklet is Red, where all right is BDACBADCABDC.
pub fn twelve_question_contest_text() -> Text {
  var questions = "choices 4\n", rows = "booklet Red\n"
  for at, key in "BDACBADCABDC".char_list() {
    questions.add("question {at + 1} {key} 2\n")
    rows.add("row {at + 1} {at + 1} ABCD\n")
  }

  questions + rows
}
