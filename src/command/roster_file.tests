// Which rosters the command accepts, and why it refuses the others.
import server/scenarios
import ./running { refusal, report_for, run_scorer }

with scenarios

test "scores nothing if it can't use the roster" {
  sheet = "101 Red BDAAC\n"
  repeated = "7 Juniors Sam Bell\n\n8 Juniors Tom Hart\n007 Seniors Mia Cruz\n9 Juniors\n"
  expect run_scorer(sheet, roster: repeated)
    == refusal("roster: line 4: an earlier line has the same pupil number")
  expect run_scorer(sheet, roster: "101 Juniors Ben Okafor\n102 Anna\n")
    == refusal("roster: line 2: expected a pupil number, a group and a name")
  expect run_scorer(sheet, roster: "1O1 Juniors Ben Okafor\n")
    == refusal("roster: line 1: the pupil number must be all digits")

  bad_byte: [u8] = [0xeb]
  expect run_scorer(sheet, roster: concat(["101 A Zo", bad_byte]))
    == refusal("roster: it isn't UTF-8 text")
  expect run_scorer(sheet, options: "--roster none") == refusal("none: no such file or folder")
}

test "refuses a roster that lost a line end" {
  joined = "100 Seniors Dev Rao\n101 Juniors Anna Lee102 Juniors Ben Okafor\n103 Cara\n"
  expect run_scorer("101 Red BDAAC\n", roster: joined)
    == refusal("roster: line 2: two pupils seem to be on one line")
  expect run_scorer("101 Red BDAAC\n", roster: "101 Juniors Anna\r102 Juniors Ben\r")
    == refusal("roster: line 1: two pupils seem to be on one line")
}

test "refuses a group with a no-break space" {
  expect run_scorer(
    "101 Red BDAAC\n",
    roster: "101 Juniors Anna Lee\n102 Juniors\u{a0}Ben Okafor\n",
  ) == refusal("roster: line 2: the group has a no-break space")
}

test "a name may have a no-break space or a number, and a group a digit" {
  roster = "101 Year5 Anna Lee 2\n102 Year5 Ben 2 Okafor\n103 6 Cara\u{a0}Maria de Diaz\n"
  expect report_for("101 Red BDAAC\n102 Red BDAA.\n", roster: roster) == """
    2 sheets scored, 0 not scored. 5 questions, 1 withdrawn. Full marks: 10.
    Roster: 3 listed, 1 with no scored sheet. Sheets not on it: 0.

    NO SCORED SHEET
    Pupil 103 Cara\u{a0}Maria de Diaz (group 6): no sheet.

    RESULTS, group Year5
    Place  Overall  Pupil  Name          Booklet  Score  Right  Blank  Double  In master order
        1        1    101  Anna Lee 2    Red         10      4      0       0  BDAAC
        2        2    102  Ben 2 Okafor  Red          6      3      1       0  BDAA.

    POPULAR WRONG ANSWERS, in the master lettering
    Question  Key        Right  Blank  Double  Wrong (pupils)
           1  B              2      0       0
           2  D              2      0       0
           3  A or C         2      0       0
           4  withdrawn
           5  C              1      1       0

    SHEETS TO CHECK
    A mix-up is flagged if undoing it gets at least 3 more right. No score was changed.
    None.

    """
}

test "lists a joined Windows roster's pupils, even if no sheet was scored" {
  roster = "\u{feff}1\tМладшие\tИван   Петров \r\n\r\n\u{feff}2 Élèves Zoë\tMartin\r\n"
  input = ""
  expect report_for(input, roster: roster) == """
    0 sheets scored, 0 not scored. 5 questions, 1 withdrawn. Full marks: 10.
    Roster: 2 listed, 2 with no scored sheet. Sheets not on it: 0.

    NO SCORED SHEET
    Pupil 1 Иван Петров (group Младшие): no sheet.
    Pupil 2 Zoë Martin (group Élèves): no sheet.

    """
}

test "with an empty roster, every sheet is unlisted" {
  expect report_for("1 Red BDAAC\n", roster: each("", "\u{feff}", "\r\n \t\n")).contains("""
    Roster: 0 listed, 0 with no scored sheet. Sheets not on it: 1.

    RESULTS, not on the roster
    Place  Overall  Pupil  Name  Booklet  Score  Right  Blank  Double  In master order
        -        1      1  -     Red         10      4      0       0  BDAAC            check

    """)
}
