// What a roster adds to the report: places in each group, missing pupils and unlisted sheets.
import server/scenarios
import ./running { report_for, run_scorer }

with scenarios

test "ranks each group by itself, in the roster's order" {
  roster = """
    101 Seniors Ben Okafor
    102 Juniors Anna Marie Lee
    103 juniors Cara Diaz
    104 SENIORS Dev Rao
    105 Juniors Eli Stone
    106 Juniors Fay Wu
    """
  input = """
    106 Red BA.AA
    105 Blue CCDAC
    104 Red BDA.*
    103 Red A.CAC
    102 Blue BCDAC
    101 Red ADAAC
    """
  expect report_for(input, roster: roster) == """
    6 sheets scored, 0 not scored. 5 questions, 1 withdrawn. Full marks: 10.
    Roster: 6 listed, 0 with no scored sheet. Sheets not on it: 0.

    RESULTS, group Seniors
    Place  Overall  Pupil  Name        Booklet  Score  Right  Blank  Double  In master order
        1        2    101  Ben Okafor  Red          9      3      0       0  ADAAC
        2        5    104  Dev Rao     Red          6      3      1       1  BDA.*

    RESULTS, group Juniors
    Place  Overall  Pupil  Name            Booklet  Score  Right  Blank  Double  In master order
        1        1    102  Anna Marie Lee  Blue        10      4      0       0  BDCAC
        2        3    103  Cara Diaz       Red          7      2      1       0  A.CAC
        2        3    105  Eli Stone       Blue         7      3      0       0  BDBAC
        4        6    106  Fay Wu          Red          1      1      1       0  BA.AA

    POPULAR WRONG ANSWERS, in the master lettering
    Question  Key        Right  Blank  Double  Wrong (pupils)
           1  B              4      0       0  A (2)
           2  D              4      1       0  A (1)
           3  A or C         4      1       0  B (1)
           4  withdrawn
           5  C              4      0       1  A (1)

    SHEETS TO CHECK
    A mix-up is flagged if undoing it gets at least 3 more right. No score was changed.
    None.

    """
}

test "matches numbers by value, and puts unlisted sheets in a last table" {
  roster = "12 5 Mia Cruz\n007 4 Sam Bell\n009 5 Noor Ali\n3 4 Tom Hart\n"
  input = "7 Red BDAAA\n21 Red BDCAC\n0012 Blue DCD.C\n"
  expect report_for(input, roster: roster) == """
    3 sheets scored, 0 not scored. 5 questions, 1 withdrawn. Full marks: 10.
    Roster: 4 listed, 2 with no scored sheet. Sheets not on it: 1.

    NO SCORED SHEET
    Pupil 009 Noor Ali (group 5): no sheet.
    Pupil 3 Tom Hart (group 4): no sheet.

    RESULTS, group 5
    Place  Overall  Pupil  Name      Booklet  Score  Right  Blank  Double  In master order
        1        2   0012  Mia Cruz  Blue         8      3      1       0  B.AAC

    RESULTS, group 4
    Place  Overall  Pupil  Name      Booklet  Score  Right  Blank  Double  In master order
        1        3      7  Sam Bell  Red          6      3      0       0  BDAAA

    RESULTS, not on the roster
    Place  Overall  Pupil  Name  Booklet  Score  Right  Blank  Double  In master order
        -        1     21  -     Red         10      4      0       0  BDCAC            check

    POPULAR WRONG ANSWERS, in the master lettering
    Question  Key        Right  Blank  Double  Wrong (pupils)
           1  B              3      0       0
           2  D              2      1       0
           3  A or C         3      0       0
           4  withdrawn
           5  C              2      0       0  A (1)

    SHEETS TO CHECK
    A mix-up is flagged if undoing it gets at least 3 more right. No score was changed.
    Pupil 21 (line 2, booklet Red) has 4 right and scores 10.
      Wrong pupil number? It isn't on the roster.

    """
}

test "sheets that share a number each take a place in the group" {
  roster = """
    101 Juniors Ben Okafor
    102 Juniors Anna Marie Lee
    103 Juniors Cara Diaz
    104 Juniors Dev Rao
    """
  input = """
    101 Red BDAAA
    101 Red BDAAC
    104 Red DCDAC
    200 Red BD..C
    200 Red B....
    103 Red BDB.A
    """
  expect report_for(input, roster: roster) == """
    6 sheets scored, 0 not scored. 5 questions, 1 withdrawn. Full marks: 10.
    Roster: 4 listed, 1 with no scored sheet. Sheets not on it: 2.

    NO SCORED SHEET
    Pupil 102 Anna Marie Lee (group Juniors): no sheet.

    RESULTS, group Juniors
    Place  Overall  Pupil  Name        Booklet  Score  Right  Blank  Double  In master order
        1        1    101  Ben Okafor  Red         10      4      0       0  BDAAC            check
        2        3    101  Ben Okafor  Red          6      3      0       0  BDAAA            check
        3        4    104  Dev Rao     Red          4      1      0       0  DCDAC            check
        4        5    103  Cara Diaz   Red          3      2      1       0  BDB.A

    RESULTS, not on the roster
    Place  Overall  Pupil  Name  Booklet  Score  Right  Blank  Double  In master order
        -        2    200  -     Red          7      3      2       0  BD..C            check
        -        6    200  -     Red          1      1      4       0  B....            check

    POPULAR WRONG ANSWERS, in the master lettering
    Question  Key        Right  Blank  Double  Wrong (pupils)
           1  B              5      0       0  D (1)
           2  D              4      1       0  C (1)
           3  A or C         2      2       0  B (1), D (1)
           4  withdrawn
           5  C              3      1       0  A (2)

    SHEETS TO CHECK
    A mix-up is flagged if undoing it gets at least 3 more right. No score was changed.
    Pupil 101 Ben Okafor (line 2, booklet Red) has 4 right and scores 10.
      Wrong pupil number? It's also on line 1.
    Pupil 200 (line 4, booklet Red) has 3 right and scores 7.
      Wrong pupil number? It isn't on the roster.
      Wrong pupil number? It's also on line 5.
    Pupil 101 Ben Okafor (line 1, booklet Red) has 3 right and scores 6.
      Wrong pupil number? It's also on line 2.
    Pupil 104 Dev Rao (line 3, booklet Red) has 1 right and scores 4.
      Wrong booklet code? Under Blue it would have 4 right and score 10.
    Pupil 200 (line 5, booklet Red) has 1 right and scores 1.
      Wrong pupil number? It isn't on the roster.
      Wrong pupil number? It's also on line 4.

    """
}

test "says which line of a missing pupil wasn't scored" {
  report = run_scorer("9 Red BDAAC\n8 Red\n2 Red\n", roster: "1 A Ann\n02 a Bo\n").stdout
  expect report.contains("\nRoster: 2 listed, 2 with no scored sheet. Sheets not on it: 1.\n\n")
  expect report.contains("""
    NO SCORED SHEET
    Pupil 1 Ann (group A): no sheet.
    Pupil 02 Bo (group A): line 3 wasn't scored.

    RESULTS, not on the roster
    """)
}

test "a line that isn't scored never stands in for a pupil's sheet" {
  roster = "101 Juniors Ben Okafor\n103 Juniors Cara Diaz\n108 Seniors Omar Aziz\n"
  input = """
    101 Red BDA
    101 Red BDAAC

    999 Green BDAAC
    0108 BDAAC
    108 Red BDAAE
    1O3 Red BDAAC
    """
  result = run_scorer(input, roster: roster)
  expect result.exit_code == 1
  expect result.stderr == "scorer: lines that couldn't be scored: 5\n"
  expect result.stdout == """
    1 sheet scored, 5 not scored. 5 questions, 1 withdrawn. Full marks: 10.
    Roster: 3 listed, 2 with no scored sheet. Sheets not on it: 0.

    NOT SCORED
    Line 1: 101 Red BDA
      expected 5 answers, but found 3
    Line 4: 999 Green BDAAC
      the booklet must be one of Red, Blue
    Line 5: 0108 BDAAC
      expected a pupil number, a booklet code and the answers, with . for a blank
    Line 6: 108 Red BDAAE
      row 5 has 'E', but must have A to D, . for a blank or * for a double mark
    Line 7: 1O3 Red BDAAC
      the pupil number must be all digits

    NO SCORED SHEET
    Pupil 103 Cara Diaz (group Juniors): no sheet.
    Pupil 108 Omar Aziz (group Seniors): line 5 wasn't scored.

    RESULTS, group Juniors
    Place  Overall  Pupil  Name        Booklet  Score  Right  Blank  Double  In master order
        1        1    101  Ben Okafor  Red         10      4      0       0  BDAAC

    POPULAR WRONG ANSWERS, in the master lettering
    Question  Key        Right  Blank  Double  Wrong (pupils)
           1  B              1      0       0
           2  D              1      0       0
           3  A or C         1      0       0
           4  withdrawn
           5  C              1      0       0

    SHEETS TO CHECK
    A mix-up is flagged if undoing it gets at least 3 more right. No score was changed.
    None.

    """
}

test "flags a sheet that isn't on the roster, and names the others to check" {
  expect report_for("7 Red DCDAC\n8 Red DCDAC\n", roster: "007 A Sam Bell\n").ends_with("""
    Pupil 7 Sam Bell (line 1, booklet Red) has 1 right and scores 4.
      Wrong booklet code? Under Blue it would have 4 right and score 10.
    Pupil 8 (line 2, booklet Red) has 1 right and scores 4.
      Wrong pupil number? It isn't on the roster.
      Wrong booklet code? Under Blue it would have 4 right and score 10.

    """)
}
