// How the report prints long words, wide characters and control characters.
import server/scenarios
import ../fixtures { long_contest_text, small_contest_text }
import ./running { report_for, run_scorer }

with scenarios

test "a stuck key in one pupil number doesn't spoil the other results" {
  stuck = "1".repeat(200)
  input = "12 Red BA.D\n7 Blue AB*D\n\n030 blue .*AA\n{stuck} Red B...\n"
  expect run_scorer(input, small_contest_text).stdout.contains("""
    Place  Pupil  Booklet  Score  Right  Blank  Double  In master order
        1      7  Blue        12      3      0       1  BC*D
        1     12  Red         12      3      1       0  BA.D
    3  {stuck}  Red  3  1  3  0  B...
        4    030  Blue         0      0      1       1  *BB.

    """)
}

test "a pupil number of up to 30 digits is lined up" {
  expect run_scorer("{"1".repeat(30)} Red B...", small_contest_text).stdout
    .contains("Place  {"Pupil".pad_start(30)}  Booklet")
  expect run_scorer("{"1".repeat(31)} Red B...", small_contest_text).stdout
    .contains("Place  Pupil  Booklet")
}

test "a pupil number of over 30 digits isn't lined up" {
  expect report_for("1 Red BDAAC\n{"2".repeat(31)} Red BDAA.\n3 Blue .C...\n") == """
    3 sheets scored, 0 not scored. 5 questions, 1 withdrawn. Full marks: 10.

    RESULTS
    Place  Pupil  Booklet  Score  Right  Blank  Double  In master order
        1      1  Red         10      4      0       0  BDAAC
    2  2222222222222222222222222222222  Red  6  3  1  0  BDAA.
        3      3  Blue         1      1      4       0  B....

    POPULAR WRONG ANSWERS, in the master lettering
    Question  Key        Right  Blank  Double  Wrong (pupils)
           1  B              3      0       0
           2  D              2      1       0
           3  A or C         2      1       0
           4  withdrawn
           5  C              1      2       0

    SHEETS TO CHECK
    A mix-up is flagged if undoing it gets at least 3 more right. No score was changed.
    None.

    """
}

test "a long pupil number isn't lined up in a group's table, or in the last" {
  zeros = "0".repeat(30)
  report = report_for("{zeros}1 Red BDAAC\n{zeros}2 Red BDAAC", roster: "1 A Bo")
  expect report.contains("order\n1  1  {zeros}1  Bo  Red  10  4  0  0  BDAAC\n")
  expect report.contains("order\n-  1  {zeros}2  -  Red  10  4  0  0  BDAAC  check\n")
}

test "a name of over 60 characters isn't lined up" {
  roster = """
    1 A María del Carmen Fernández Rodríguez
    2 A Maximiliana Theodora Wilhelmina Wolfeschlegel-Steinhausen-Berg
    3 A Bo
    """
  input = "1 Red BDAAC\n2 Red BDAAA\n3 Red B....\n"
  expect report_for(input, roster: roster) == """
    3 sheets scored, 0 not scored. 5 questions, 1 withdrawn. Full marks: 10.
    Roster: 3 listed, 0 with no scored sheet. Sheets not on it: 0.

    RESULTS, group A
    Place  Overall  Pupil  Name                                  Booklet  Score  Right  Blank  Double  In master order
        1        1      1  María del Carmen Fernández Rodríguez  Red         10      4      0       0  BDAAC
    2  2  2  Maximiliana Theodora Wilhelmina Wolfeschlegel-Steinhausen-Berg  Red  6  3  0  0  BDAAA
        3        3      3  Bo                                    Red          1      1      4       0  B....

    POPULAR WRONG ANSWERS, in the master lettering
    Question  Key        Right  Blank  Double  Wrong (pupils)
           1  B              3      0       0
           2  D              2      1       0
           3  A or C         2      1       0
           4  withdrawn
           5  C              1      1       0  A (1)

    SHEETS TO CHECK
    A mix-up is flagged if undoing it gets at least 3 more right. No score was changed.
    None.

    """
}

test "a name of up to 60 characters is lined up, in any alphabet" {
  letter = each("a", "я")
  expect report_for("1 Red BDAAC", roster: "1 A {letter.repeat(60)}")
    .contains("Pupil  {"Name".pad_end(60)}  Booklet")
  expect report_for("1 Red BDAAC", roster: "1 A {letter.repeat(61)}")
    .contains("Pupil  Name  Booklet")
}

test "names are lined up by the room that they take on the screen" {
  roster = "1 A 李小龍\n2 A Zoe\u{308} Wu\n3 A Иван\n"
  expect report_for("1 Red BDAAC\n2 Red BDAAC\n3 Red BDAAC\n", roster: roster).contains("""
    Place  Overall  Pupil  Name    Booklet  Score  Right  Blank  Double  In master order
        1        1      1  李小龍  Red         10      4      0       0  BDAAC
        1        1      2  Zoe\u{308} Wu  Red         10      4      0       0  BDAAC
        1        1      3  Иван    Red         10      4      0       0  BDAAC

    """)
}

// A terminal could act on one, and hide or redraw a score.
test "no control character gets from a booklet code or a mark to the report" {
  contest = long_contest_text.replace("Blue", "\u{1b}c")
  input = "1 Red ACACBDBD\n2 \u{1b}c ABCDABCD\n3 Green ABCDABCD\n4 Red ABCDABC\u{1b}\n"
  report = run_scorer(input, contest).stdout
  expect not report.contains("\u{1b}")
  expect report.contains("Under \u{fffd}c it would") and report.contains("booklet \u{fffd}c) has")
  expect report.contains("one of Red, \u{fffd}c\n") and report.contains("row 8 has '\u{fffd}'")
}

test "no control character gets from a name or a group to the report" {
  odd = each("\u{1b}", "\u{0}", "\u{b}", "\u{7f}", "\u{9b}", "\u{2028}", "\u{202e}")
  roster = "1 G{odd} A{odd}\n2 G{odd} B{odd}\n3 G{odd} {"C".repeat(60)}{odd}\n"
  report = report_for("1 Red DCDAC\n3 Red BDAAC\n", roster: roster)
  expect not report.contains(odd)
  expect report.contains("Pupil 2 B\u{fffd} (group G\u{fffd}): no sheet.\n")
  expect report.contains("RESULTS, group G\u{fffd}\n")
  expect report.contains("1  A\u{fffd}    Red") and report.contains("CC\u{fffd}  Red")
  expect report.contains("Pupil 1 A\u{fffd} (line 1")
}
