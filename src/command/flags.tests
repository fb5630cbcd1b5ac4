// The sheets that the command flags, and what it says of each.
import server/scenarios
import ../fixtures { long_contest_text, small_contest_text, twelve_question_contest_text }
import ./running { report_for, run_scorer }

with scenarios

test "a wrong booklet code is flagged, and the score stands" {
  input = "1 Red ACACBDBD\n2 Red ABC.....\n"
  flagged = run_scorer(input, long_contest_text)
  expect flagged.exit_code == 0
  expect flagged.stdout.contains("""
    Place  Pupil  Booklet  Score  Right  Blank  Double  In master order
        1      1  Red          3      2      0       0  ACACBDBD         check
        1      2  Red          3      3      5       0  ABC.....

    """)
  expect flagged.stdout.ends_with("""
    A mix-up is flagged if undoing it gets at least 4 more right. No score was changed.
    Pupil 1 (line 1, booklet Red) has 2 right and scores 3.
      Wrong booklet code? Under Blue it would have 8 right and score 12.

    """)

  unflagged = run_scorer(input, long_contest_text, options: "--min-gain 7").stdout
  expect unflagged.ends_with("at least 7 more right. No score was changed.\nNone.\n")
  expect unflagged.cut_text("SHEETS TO CHECK").0
    == flagged.stdout.cut_text("SHEETS TO CHECK").0.replace("         check", "")
  expect run_scorer("", long_contest_text, options: "--min-gain 0").exit_code == 2
}

test "a shift in either direction is flagged, and the score stands" {
  expect run_scorer("1 Red AB.CDABC\n2 Red ACDABCD.\n", long_contest_text).stdout.ends_with("""
    Pupil 1 (line 1, booklet Red) has 2 right and scores 2.
      Skipped row 3? With rows 4 to 8 moved up one it would have 7 right and score 10.
    Pupil 2 (line 2, booklet Red) has 1 right and scores 1.
      Forgot a blank in row 2? With rows 2 to 7 moved down one it would have 7 right and score 11.

    """)
  expect run_scorer("1 Red ABCDAB.C", long_contest_text, options: "--min-gain 1").stdout
    .contains("Skipped row 7? With row 8 moved up one")
}

test "a shift may stop before the last row, and a late one gains too little for a flag" {
  input = "101 Red BDCBADCABDC.\n102 Red B.DACBADCBDC\n103 Red BDACBADC.ABD\n"
  expect report_for(input, twelve_question_contest_text()) == """
    3 sheets scored, 0 not scored. 12 questions, 0 withdrawn. Full marks: 24.

    RESULTS
    Place  Pupil  Booklet  Score  Right  Blank  Double  In master order
        1    103  Red         16      8      1       0  BDACBADC.ABD
        2    102  Red          8      4      1       0  B.DACBADCBDC     check
        3    101  Red          4      2      1       0  BDCBADCABDC.     check

    POPULAR WRONG ANSWERS, in the master lettering
    Question  Key  Right  Blank  Double  Wrong (pupils)
           1  B        3      0       0
           2  D        2      1       0
           3  A        1      0       0  C (1), D (1)
           4  C        1      0       0  A (1), B (1)
           5  B        1      0       0  A (1), C (1)
           6  A        1      0       0  B (1), D (1)
           7  D        1      0       0  A (1), C (1)
           8  C        1      0       0  A (1), D (1)
           9  A        0      1       0  B (1), C (1)    more popular than the key
          10  B        1      0       0  A (1), D (1)
          11  D        1      0       0  B (1), C (1)
          12  C        1      1       0  D (1)

    SHEETS TO CHECK
    A mix-up is flagged if undoing it gets at least 5 more right. No score was changed.
    Pupil 102 (line 2, booklet Red) has 4 right and scores 8.
      Skipped row 2? With rows 3 to 9 moved up one it would have 11 right and score 22.
    Pupil 101 (line 1, booklet Red) has 2 right and scores 4.
      Forgot a blank in row 3? With rows 3 to 11 moved down one it would have 11 right and score 22.

    """
}

test "a booklet is listed before a shift that fits as well" {
  input = "101 Red BDAC.\n102 Red BCDAC\n103 Red BDAAC\n"
  expect report_for(input, options: "--min-gain 1") == """
    3 sheets scored, 0 not scored. 5 questions, 1 withdrawn. Full marks: 10.

    RESULTS
    Place  Pupil  Booklet  Score  Right  Blank  Double  In master order
        1    103  Red         10      4      0       0  BDAAC
        2    101  Red          6      3      1       0  BDAC.            check
        3    102  Red          5      2      0       0  BCDAC            check

    POPULAR WRONG ANSWERS, in the master lettering
    Question  Key        Right  Blank  Double  Wrong (pupils)
           1  B              3      0       0
           2  D              2      0       0  C (1)
           3  A or C         2      0       0  D (1)
           4  withdrawn
           5  C              2      1       0

    SHEETS TO CHECK
    A mix-up is flagged if undoing it gets at least 1 more right. No score was changed.
    Pupil 101 (line 1, booklet Red) has 3 right and scores 6.
      Forgot a blank in row 4? With row 4 moved down one it would have 4 right and score 10.
    Pupil 102 (line 2, booklet Red) has 2 right and scores 5.
      Wrong booklet code? Under Blue it would have 4 right and score 10.
      Skipped row 2? With rows 3 to 4 moved up one it would have 4 right and score 10.

    """
}

test "sheets with the same pupil number are all scored and flagged" {
  twice = run_scorer("7 Red B...\n70 Red ....\n007 Blue A...\n", small_contest_text)
  expect twice.exit_code == 0
  expect twice.stdout.ends_with("""
    No score was changed.
    Pupil 007 (line 3, booklet Blue) has 1 right and scores 5.
      Wrong pupil number? It's also on line 1.
    Pupil 7 (line 1, booklet Red) has 1 right and scores 3.
      Wrong pupil number? It's also on line 3.

    """)
  expect run_scorer("7 Red ....\n".repeat(3), small_contest_text).stdout
    .ends_with("It's also on line 1 and 1 more.\n")
}

test "a number that's written three ways is flagged on each line" {
  input = "\u{feff}10 Red BDAAC\r\n7 Red BDAAC\r\n\u{feff}007 Blue BCDAC\r\n07 red b-*-a\r\n"
  expect report_for(input) == """
    4 sheets scored, 0 not scored. 5 questions, 1 withdrawn. Full marks: 10.

    RESULTS
    Place  Pupil  Booklet  Score  Right  Blank  Double  In master order
        1      7  Red         10      4      0       0  BDAAC            check
        1    007  Blue        10      4      0       0  BDCAC            check
        1     10  Red         10      4      0       0  BDAAC
        4     07  Red          1      1      2       1  B.*.A            check

    POPULAR WRONG ANSWERS, in the master lettering
    Question  Key        Right  Blank  Double  Wrong (pupils)
           1  B              4      0       0
           2  D              3      1       0
           3  A or C         3      0       1
           4  withdrawn
           5  C              3      0       0  A (1)

    SHEETS TO CHECK
    A mix-up is flagged if undoing it gets at least 3 more right. No score was changed.
    Pupil 7 (line 2, booklet Red) has 4 right and scores 10.
      Wrong pupil number? It's also on line 3 and 1 more.
    Pupil 007 (line 3, booklet Blue) has 4 right and scores 10.
      Wrong pupil number? It's also on line 2 and 1 more.
    Pupil 07 (line 4, booklet Red) has 1 right and scores 1.
      Wrong pupil number? It's also on line 2 and 1 more.

    """
}
