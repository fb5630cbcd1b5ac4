test "reads a pupil, whatever the spacing" {
  line = each("007 Juniors Anna Marie Lee", " 007\tJuniors  Anna \t Marie   Lee ")
  roster = parse_lines(["", line, " \t"])
  expect roster.groups == ["Juniors"]
  expect roster.pupils == [Pupil { number: "007", group: 0, name: "Anna Marie Lee" }]
}

test "finds a pupil by the value of the number" {
  roster = parse_lines(["007 A Sam", "70 A Tom", "0 A Zoe"])
  expect roster.find(each("7", "007", "00007"))?.name == "Sam"
  expect roster.find("000")?.name == "Zoe"
  expect roster.find("700") is none
}

test "groups match in either case of A to Z, and are kept as first written" {
  roster = parse_lines(["1 b X", "2 Aa X", "3 B X", "4 aA X", "5 É X", "6 é X"])
  expect roster.groups == ["b", "Aa", "É", "é"]
  expect roster.pupils.map(pupil => pupil.group) == [0, 1, 0, 1, 2, 3]
}

test "refuses the first bad line" {
  (line, problem) = each(
    ("8", Problem.too_few_words),
    ("8 Anna", Problem.too_few_words),
    ("8x A Anna", Problem.bad_number),
    ("-8 A Anna", Problem.bad_number),
    ("# a comment", Problem.bad_number),
    ("007 B Anna", Problem.repeated_number),
    ("7 A Sam", Problem.repeated_number),
    ("8 A Anna9 A Ben", Problem.two_pupils),
    ("8x A Anna9 A Ben", Problem.bad_number),
    ("7 A Anna9 A Ben", Problem.repeated_number),
    ("8 A\u{a0}Anna Lee", Problem.no_break_space),
    ("8 A\u{a0}Anna", Problem.too_few_words),
    ("8x A\u{a0}Anna Lee", Problem.bad_number),
    ("7 A\u{a0}Anna Lee", Problem.repeated_number),
    ("8 A\u{a0}Anna Lee9 A Ben", Problem.two_pupils),
  )
  expect parse_lines(["7 A Sam", "", line, "9"]) fails bad and bad == BadLine { line: 3, problem }
}

test "two lines that run together are refused, whatever is between them" {
  between = each("", " ", "\t", "\r", "\u{feff}", "\u{a0}", "\u{2028}")
  line = "7 A {each("Sam", "Sam Bell", "Иван", "2")}{between}1{each(0..10)} B Tom"
  expect parse_lines([line]) fails bad and bad.problem == :two_pupils
}

test "a name may have digits where they can't be a pupil's number" {
  name = each("2", "Anna Lee 2", "Ben 2 Okafor", "Ben2 3", "4th Anna Lee", "A/ B: C٣ de Diaz")
  expect parse_lines(["1 Year5 {name}"]).pupils[0].name == name
}

test "a no-break space is refused anywhere in a group, and kept in a name" {
  space = each("\u{a0}", "\u{2007}", "\u{202f}")
  word = each("{space}", "{space}A", "A{space}B", "A{space}")
  expect parse_lines(["1 {word} Sam"]) fails bad and bad.problem == :no_break_space
  expect parse_lines(["1 Città {word}"]).pupils[0].name == word
}

expect parse_lines([]).pupils == []
expect parse_lines(["1 A Sam # Bell"]).pupils[0].name == "Sam # Bell"
