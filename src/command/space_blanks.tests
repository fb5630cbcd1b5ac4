// What the command makes of a scanner's lines, with `--space-blanks` and without it.
import server/scenarios { CommandResult }
import ../fixtures { five_question_contest_text, twelve_question_contest_text }
import ./running { run_scorer }

with scenarios

const scanned_sheets: Str = "101 Red  BD AC\n102 Blue B DAC\n103 Red  BDAAC\n"

test "with --space-blanks, a space in the answers is a blank" {
  expect run_scorer(scanned_sheets, options: "--space-blanks") == CommandResult {
    stdout: """
      3 sheets scored, 0 not scored. 5 questions, 1 withdrawn. Full marks: 10.

      RESULTS
      Place  Pupil  Booklet  Score  Right  Blank  Double  In master order
          1    103  Red         10      4      0       0  BDAAC
          2    102  Blue         9      3      1       0  .DCAC
          3    101  Red          7      3      1       0  BD.AC

      POPULAR WRONG ANSWERS, in the master lettering
      Question  Key        Right  Blank  Double  Wrong (pupils)
             1  B              2      1       0
             2  D              3      0       0
             3  A or C         2      1       0
             4  withdrawn
             5  C              3      0       0

      SHEETS TO CHECK
      A mix-up is flagged if undoing it gets at least 3 more right. No score was changed.
      None.

      """,
  }
}

test "without --space-blanks, a line with a space in its answers isn't scored" {
  expect run_scorer(scanned_sheets) == CommandResult {
    exit_code: 1,
    stdout: """
      1 sheet scored, 2 not scored. 5 questions, 1 withdrawn. Full marks: 10.

      NOT SCORED
      Line 1: 101 Red  BD AC
        expected a pupil number, a booklet code and the answers, with . for a blank
      Line 2: 102 Blue B DAC
        expected a pupil number, a booklet code and the answers, with . for a blank

      RESULTS
      Place  Pupil  Booklet  Score  Right  Blank  Double  In master order
          1    103  Red         10      4      0       0  BDAAC

      POPULAR WRONG ANSWERS, in the master lettering
      Question  Key        Right  Blank  Double  Wrong (pupils)
             1  B              1      0       0
             2  D              1      0       0
             3  A or C         1      0       0
             4  withdrawn
             5  C              1      0       0

      SHEETS TO CHECK
      A mix-up is flagged if undoing it gets at least 3 more right. No score was changed.
      None.

      """,
    stderr: "scorer: lines that couldn't be scored: 2\n",
  }
}

test "each space is one row, and dots and dashes are still blanks" {
  lines = "101 Red B   C\n102 red b.a -\n103 Blue * D *\n104 Red . * .\n"
  expect run_scorer(lines, options: "--space-blanks") == CommandResult {
    stdout: """
      4 sheets scored, 0 not scored. 5 questions, 1 withdrawn. Full marks: 10.

      RESULTS
      Place  Pupil  Booklet  Score  Right  Blank  Double  In master order
          1    101  Red          5      2      3       0  B...C
          2    102  Red          4      2      3       0  B.A..
          2    103  Blue         4      1      2       2  ..**C
          4    104  Red          0      0      4       1  ..*..

      POPULAR WRONG ANSWERS, in the master lettering
      Question  Key        Right  Blank  Double  Wrong (pupils)
             1  B              2      2       0
             2  D              0      4       0
             3  A or C         1      1       2
             4  withdrawn
             5  C              2      2       0

      SHEETS TO CHECK
      A mix-up is flagged if undoing it gets at least 3 more right. No score was changed.
      None.

      """,
  }
}

test "spaces count as rows in the reason that a line isn't scored" {
  lines = "101 Red BD  AC\n102 Red B AXC\n103 Red BD\tAC\n104 Pink BD AC\n105 Red BDA C\n"
  expect run_scorer(lines, options: "--space-blanks") == CommandResult {
    exit_code: 1,
    stdout: """
      1 sheet scored, 4 not scored. 5 questions, 1 withdrawn. Full marks: 10.

      NOT SCORED
      Line 1: 101 Red BD  AC
        expected 5 answers, but found 6
      Line 2: 102 Red B AXC
        row 4 has 'X', but must have A to D, . for a blank or * for a double mark
      Line 3: 103 Red BD AC
        expected a pupil number, a booklet code and the answers, with . for a blank
      Line 4: 104 Pink BD AC
        the booklet must be one of Red, Blue

      RESULTS
      Place  Pupil  Booklet  Score  Right  Blank  Double  In master order
          1    105  Red         10      4      1       0  BDA.C

      POPULAR WRONG ANSWERS, in the master lettering
      Question  Key        Right  Blank  Double  Wrong (pupils)
             1  B              1      0       0
             2  D              1      0       0
             3  A or C         1      0       0
             4  withdrawn
             5  C              1      0       0

      SHEETS TO CHECK
      A mix-up is flagged if undoing it gets at least 3 more right. No score was changed.
      None.

      """,
    stderr: "scorer: lines that couldn't be scored: 4\n",
  }
}

test "--space-blanks works with a roster, on standard input" {
  roster = """
    101 Juniors Anna Marie Lee
    102 Juniors Cara Diaz
    103 Seniors Ben Okafor
    104 Seniors Dev Rao

    """
  input = "101 Blue BC  C\r\n102\tRed\tB  AC\r\n103 Red BDCAC\r\n"
  expect run_scorer(input, roster: roster, options: "--space-blanks") == CommandResult {
    stdout: """
      3 sheets scored, 0 not scored. 5 questions, 1 withdrawn. Full marks: 10.
      Roster: 4 listed, 1 with no scored sheet. Sheets not on it: 0.

      NO SCORED SHEET
      Pupil 104 Dev Rao (group Seniors): no sheet.

      RESULTS, group Juniors
      Place  Overall  Pupil  Name            Booklet  Score  Right  Blank  Double  In master order
          1        2    102  Cara Diaz       Red          5      2      2       0  B..AC
          2        3    101  Anna Marie Lee  Blue         4      2      2       0  B.CA.

      RESULTS, group Seniors
      Place  Overall  Pupil  Name        Booklet  Score  Right  Blank  Double  In master order
          1        1    103  Ben Okafor  Red         10      4      0       0  BDCAC

      POPULAR WRONG ANSWERS, in the master lettering
      Question  Key        Right  Blank  Double  Wrong (pupils)
             1  B              3      0       0
             2  D              1      2       0
             3  A or C         2      1       0
             4  withdrawn
             5  C              2      1       0

      SHEETS TO CHECK
      A mix-up is flagged if undoing it gets at least 3 more right. No score was changed.
      None.

      """,
  }
}

test "a space is tried for a skipped row, as any blank is" {
  contest = twelve_question_contest_text()
  lines = "101 Red BD ACBADCABD\n102 Red BDAC  DCAB C\n"
  expect run_scorer(lines, contest, options: "--space-blanks") == CommandResult {
    stdout: """
      2 sheets scored, 0 not scored. 12 questions, 0 withdrawn. Full marks: 24.

      RESULTS
      Place  Pupil  Booklet  Score  Right  Blank  Double  In master order
          1    102  Red         18      9      3       0  BDAC..DCAB.C
          2    101  Red          4      2      1       0  BD.ACBADCABD     check

      POPULAR WRONG ANSWERS, in the master lettering
      Question  Key  Right  Blank  Double  Wrong (pupils)
             1  B        2      0       0
             2  D        2      0       0
             3  A        1      1       0
             4  C        1      0       0  A (1)
             5  B        0      1       0  C (1)           more popular than the key
             6  A        0      1       0  B (1)           more popular than the key
             7  D        1      0       0  A (1)
             8  C        1      0       0  D (1)
             9  A        1      0       0  C (1)
            10  B        1      0       0  A (1)
            11  D        0      1       0  B (1)           more popular than the key
            12  C        1      0       0  D (1)

      SHEETS TO CHECK
      A mix-up is flagged if undoing it gets at least 5 more right. No score was changed.
      Pupil 101 (line 1, booklet Red) has 2 right and scores 4.
        Skipped row 3? With rows 4 to 12 moved up one it would have 11 right and score 22.

      """,
  }
}

test "a scanner's blanks in the first and last rows keep their positions" {
  lines = "1 Red   DAAC\n2 Red  BDAA \n3 Blue  CDA \n4 Red       \n"
  expected = run_scorer("1 Red .DAAC\n2 Red BDAA.\n3 Blue .CDA.\n4 Red .....\n")
  expect expected.exit_code == 0
  expect run_scorer(lines.replace("\n", each("\n", "\r\n")), options: "--space-blanks") == expected
}

// Some editors remove the spaces at the ends of lines.
test "a scanner's line that lost its last spaces isn't scored" {
  expect run_scorer("2 Red  BDAA\n3 Blue  CDA\n4 Red\n", options: "--space-blanks").stdout == """
    0 sheets scored, 3 not scored. 5 questions, 1 withdrawn. Full marks: 10.

    NOT SCORED
    Line 1: 2 Red  BDAA
      expected 5 answers, but found 4
    Line 2: 3 Blue  CDA
      expected 5 answers, but found 3
    Line 3: 4 Red
      expected a pupil number, a booklet code and the answers, with . for a blank

    """
}

test "blank rows at the top count towards a bad mark's row" {
  expect run_scorer("1 Blue   AXC\n", options: "--space-blanks").stdout.contains("row 4 has 'X'")
}

test "a stray space after the last mark makes the line too long" {
  lines: List<Str> = [
    "101 Red   DAAC",
    "102 Red   DAAC ",
    "103 Blue   DAC  ",
    "104 Red  BD AC ",
    "105\tRed\t DAAC ",
    "106 Red   DA ",
    "107 Red  BD  AC",
  ]
  expect run_scorer(lines.join("\n") + "\n", options: "--space-blanks") == CommandResult {
    exit_code: 1,
    stdout: """
      1 sheet scored, 6 not scored. 5 questions, 1 withdrawn. Full marks: 10.

      NOT SCORED
      Line 2: 102 Red   DAAC
        expected 5 answers, but found 6, counting the spaces at the end
      Line 3: 103 Blue   DAC
        expected 5 answers, but found 7, counting the spaces at the end
      Line 4: 104 Red  BD AC
        expected 5 answers, but found 6, counting the spaces at the end
      Line 5: 105 Red  DAAC
        expected 5 answers, but found 6, counting the spaces at the end
      Line 6: 106 Red   DA
        expected 5 answers, but found 4, counting the spaces at the end
      Line 7: 107 Red  BD  AC
        expected 5 answers, but found 6

      RESULTS
      Place  Pupil  Booklet  Score  Right  Blank  Double  In master order
          1    101  Red          9      3      1       0  .DAAC

      POPULAR WRONG ANSWERS, in the master lettering
      Question  Key        Right  Blank  Double  Wrong (pupils)
             1  B              0      1       0
             2  D              1      0       0
             3  A or C         1      0       0
             4  withdrawn
             5  C              1      0       0

      SHEETS TO CHECK
      A mix-up is flagged if undoing it gets at least 3 more right. No score was changed.
      None.

      """,
    stderr: "scorer: lines that couldn't be scored: 6\n",
  }
}

test "a line that ends in spaces is scored if its rows fit" {
  lines: List<Str> = [
    "101 Red     BDAAC  ",
    "102 Red     BD AC",
    "103 Red   DAA ",
    "104 Red BDA  ",
    "105 Blue DCDA ",
    "106 Red        ",
    "107 Red   BD A ",
  ]
  expect run_scorer(lines.join("\n") + "\n", options: "--space-blanks") == CommandResult {
    exit_code: 1,
    stdout: """
      6 sheets scored, 1 not scored. 5 questions, 1 withdrawn. Full marks: 10.

      NOT SCORED
      Line 7: 107 Red   BD A
        expected 5 answers, but found 6, counting the spaces at the end

      RESULTS
      Place  Pupil  Booklet  Score  Right  Blank  Double  In master order
          1    101  Red         10      4      0       0  BDAAC
          1    105  Blue        10      4      1       0  BDA.C
          3    102  Red          7      3      1       0  BD.AC
          4    104  Red          6      3      2       0  BDA..
          5    103  Red          5      2      2       0  .DAA.
          6    106  Red          0      0      5       0  .....

      POPULAR WRONG ANSWERS, in the master lettering
      Question  Key        Right  Blank  Double  Wrong (pupils)
             1  B              4      2       0
             2  D              5      1       0
             3  A or C         4      2       0
             4  withdrawn
             5  C              3      3       0

      SHEETS TO CHECK
      A mix-up is flagged if undoing it gets at least 3 more right. No score was changed.
      None.

      """,
    stderr: "scorer: lines that couldn't be scored: 1\n",
  }
}

test "a booklet that nobody used counts toward the longest code" {
  var contest = five_question_contest_text + "\nbooklet Spare\n"
  for row in 1..=5 { contest.add("row {row} {6 - row} BADC\n") }
  lines = "101 Red    DAAC\n102 Red   DAAC\n103 Blue  BCDA \n"
  expect run_scorer(lines, contest, options: "--space-blanks") == CommandResult {
    exit_code: 1,
    stdout: """
      2 sheets scored, 1 not scored. 5 questions, 1 withdrawn. Full marks: 10.

      NOT SCORED
      Line 2: 102 Red   DAAC
        expected 5 answers, but found 4

      RESULTS
      Place  Pupil  Booklet  Score  Right  Blank  Double  In master order
          1    103  Blue        10      4      1       0  BDC.C
          2    101  Red          9      3      1       0  .DAAC

      POPULAR WRONG ANSWERS, in the master lettering
      Question  Key        Right  Blank  Double  Wrong (pupils)
             1  B              1      1       0
             2  D              2      0       0
             3  A or C         2      0       0
             4  withdrawn
             5  C              2      0       0

      SHEETS TO CHECK
      A mix-up is flagged if undoing it gets at least 3 more right. No score was changed.
      None.

      """,
    stderr: "scorer: lines that couldn't be scored: 1\n",
  }
}
