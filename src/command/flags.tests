// The sheets that the command flags, and what it says of each.
import server/scenarios
import ../fixtures { long_contest_text, small_contest_text }
import ./running { run_scorer }

with scenarios

test "a wrong booklet code is flagged, and the score stands" {
  input = "1 Red ACACBDBD\n2 Red ABC.....\n"
  flagged = run_scorer(input, long_contest_text)
  expect flagged.exit_code == 0
  expect flagged.stdout.contains("""
    Place  Pupil  Booklet  Score  Right  Blank  Double  In master order
        1      1  Red          3      2      0       0  ACACBDBD         check
        1      2  Red          3      3      5       0  ABC.....

    """)
  expect flagged.stdout.ends_with("""
    A mix-up is flagged if undoing it gets at least 4 more right. No score was changed.
    Pupil 1 (line 1, booklet Red) has 2 right and scores 3.
      Wrong booklet code? Under Blue it would have 8 right and score 12.

    """)

  unflagged = run_scorer(input, long_contest_text, options: "--min-gain 7").stdout
  expect unflagged.ends_with("at least 7 more right. No score was changed.\nNone.\n")
  expect unflagged.cut_text("SHEETS TO CHECK").0
    == flagged.stdout.cut_text("SHEETS TO CHECK").0.replace("         check", "")
  expect run_scorer("", long_contest_text, options: "--min-gain 0").exit_code == 2
}

test "a shift in either direction is flagged, and the score stands" {
  expect run_scorer("1 Red AB.CDABC\n2 Red ACDABCD.\n", long_contest_text).stdout.ends_with("""
    Pupil 1 (line 1, booklet Red) has 2 right and scores 2.
      Skipped row 3? With rows 4 to 8 moved up one it would have 7 right and score 10.
    Pupil 2 (line 2, booklet Red) has 1 right and scores 1.
      Forgot a blank in row 2? With rows 2 to 7 moved down one it would have 7 right and score 11.

    """)
  expect run_scorer("1 Red ABCDAB.C", long_contest_text, options: "--min-gain 1").stdout
    .contains("Skipped row 7? With row 8 moved up one")
}

test "sheets with the same pupil number are all scored and flagged" {
  twice = run_scorer("7 Red B...\n70 Red ....\n007 Blue A...\n", small_contest_text)
  expect twice.exit_code == 0
  expect twice.stdout.ends_with("""
    No score was changed.
    Pupil 007 (line 3, booklet Blue) has 1 right and scores 5.
      Wrong pupil number? It's also on line 1.
    Pupil 7 (line 1, booklet Red) has 1 right and scores 3.
      Wrong pupil number? It's also on line 3.

    """)
  expect run_scorer("7 Red ....\n".repeat(3), small_contest_text).stdout
    .ends_with("It's also on line 1 and 1 more.\n")
}
