// These tests run the real main on a simulated machine.
import random
import server/scenarios { CommandResult, run_command, write_file }
import ./fixtures { long_contest_text, roster_contest_text, small_contest_text }
import ./model { SmallGain }
import ./report_model

fn with_tool(scene: fn()) {
  files: [(Str, [u8])] = [("contest", small_contest_text), ("long", long_contest_text)]
  scenarios.run(main, autostart: false, files: files, scene)
}

const three_sheets: Str = "12 Red BA.D\n7 Blue AB*D\n\n030 blue .*AA\n"

const three_sheets_report: Str = """
  3 sheets scored, 0 not scored. 4 questions, 1 withdrawn. Full marks: 12.

  RESULTS
  Place  Pupil  Booklet  Score  Right  Blank  Double  In master order
      1      7  Blue        12      3      0       1  BC*D
      1     12  Red         12      3      1       0  BA.D
      3    030  Blue         0      0      1       1  *BB.

  POPULAR WRONG ANSWERS, in the master lettering
  Question  Key        Right  Blank  Double  Wrong (pupils)
         1  B              2      0       1
         2  A or C         2      0       0  B (1)
         3  withdrawn
         4  D              2      1       0

  SHEETS TO CHECK
  A mix-up is flagged if undoing it gets at least 3 more right. No score was changed.
  None.

  """

test "prints the report for a file or for standard input" with scenarios {
  with_tool(() => {
    write_file("sheets", three_sheets)
    write_file("windows", "\u{feff}" + three_sheets.replace("\n", "\r\n"))
    expected = CommandResult { stdout: three_sheets_report }
    expect run_command("contest sheets") == expected
    expect run_command("contest windows") == expected
    expect run_command("contest", input: three_sheets) == expected
    expect run_command("contest -", input: three_sheets) == expected
  })
}

// Windows programs often begin a file with a byte order mark, which `cat` leaves where it is.
test "scores the sheets of Windows files that were joined" with scenarios {
  with_tool(() => {
    first_room = "\u{feff}12 Red BA.D\r\n"
    second_room = "\u{feff}7 Blue AB*D\r\n\r\n030 blue .*AA\r\n"
    expect run_command("contest", input: first_room + second_room)
      == CommandResult { stdout: three_sheets_report }
  })
}

test "counts a wrong answer together across booklets" with scenarios {
  with_tool(() => {
    result = run_command("contest", input: "1 Red C...\n2 Blue .A..\n3 Blue .D..\n4 Red B...")
    expect result.stdout.contains(
      "  1  B              1      0       0  C (2), A (1)    more popular than the key\n"
    )
  })
}

test "a wrong booklet code is flagged, and the score stands" with scenarios {
  with_tool(() => {
    input = "1 Red ACACBDBD\n2 Red ABC.....\n"
    flagged = run_command("long", input: input)
    expect flagged.exit_code == 0
    expect flagged.stdout.contains("""
      Place  Pupil  Booklet  Score  Right  Blank  Double  In master order
          1      1  Red          3      2      0       0  ACACBDBD         check
          1      2  Red          3      3      5       0  ABC.....

      """)
    expect flagged.stdout.ends_with("""
      A mix-up is flagged if undoing it gets at least 4 more right. No score was changed.
      Pupil 1 (line 1, booklet Red) has 2 right and scores 3.
        Wrong booklet code? Under Blue it would have 8 right and score 12.

      """)

    unflagged = run_command("long --min-gain 7", input: input).stdout
    expect unflagged.ends_with("at least 7 more right. No score was changed.\nNone.\n")
    expect unflagged.cut_text("SHEETS TO CHECK").0
      == flagged.stdout.cut_text("SHEETS TO CHECK").0.replace("         check", "")
    expect run_command("long --min-gain 0").exit_code == 2
  })
}

test "a shift in either direction is flagged, and the score stands" with scenarios {
  with_tool(() => {
    expect run_command("long", input: "1 Red AB.CDABC\n2 Red ACDABCD.\n").stdout.ends_with("""
      Pupil 1 (line 1, booklet Red) has 2 right and scores 2.
        Skipped row 3? With rows 4 to 8 moved up one it would have 7 right and score 10.
      Pupil 2 (line 2, booklet Red) has 1 right and scores 1.
        Forgot a blank in row 2? With rows 2 to 7 moved down one it would have 7 right and score 11.

      """)
    expect run_command("long --min-gain 1", input: "1 Red ABCDAB.C").stdout
      .contains("Skipped row 7? With row 8 moved up one")
  })
}

test "sheets with the same pupil number are all scored and flagged" with scenarios {
  with_tool(() => {
    twice = run_command("contest", input: "7 Red B...\n70 Red ....\n007 Blue A...\n")
    expect twice.exit_code == 0
    expect twice.stdout.ends_with("""
      No score was changed.
      Pupil 007 (line 3, booklet Blue) has 1 right and scores 5.
        Wrong pupil number? It's also on line 1.
      Pupil 7 (line 1, booklet Red) has 1 right and scores 3.
        Wrong pupil number? It's also on line 3.

      """)
    expect run_command("contest", input: "7 Red ....\n".repeat(3)).stdout
      .ends_with("It's also on line 1 and 1 more.\n")
  })
}

test "a stuck key in one pupil number doesn't spoil the other results" with scenarios {
  with_tool(() => {
    stuck = "1".repeat(200)
    expect run_command("contest", input: "{three_sheets}{stuck} Red B...\n").stdout.contains("""
      Place  Pupil  Booklet  Score  Right  Blank  Double  In master order
          1      7  Blue        12      3      0       1  BC*D
          1     12  Red         12      3      1       0  BA.D
      3  {stuck}  Red  3  1  3  0  B...
          4    030  Blue         0      0      1       1  *BB.

      """)
  })
}

test "a pupil number of up to 30 digits is lined up" with scenarios {
  with_tool(() => {
    expect run_command("contest", input: "{"1".repeat(30)} Red B...").stdout
      .contains("Place  {"Pupil".pad_start(30)}  Booklet")
    expect run_command("contest", input: "{"1".repeat(31)} Red B...").stdout
      .contains("Place  Pupil  Booklet")
  })
}

test "with no sheets, there's only a summary" with scenarios {
  with_tool(() => {
    expect run_command("contest") == CommandResult {
      stdout: "0 sheets scored, 0 not scored. 4 questions, 1 withdrawn. Full marks: 12.\n",
    }
  })
}

test "lists the lines that it can't score, and scores the rest" with scenarios {
  with_tool(() => {
    bad_byte: [u8] = [0xff]
    input = concat(["1 Red BAD\n2 Red BAAD\n3 Red BA", bad_byte, "D\n4 \u{1b}[2J BAAD\n"])
    result = run_command("contest", input: input)
    expect result.exit_code == 1
    expect result.stderr == "scorer: lines that couldn't be scored: 3\n"
    expect result.stdout.starts_with("""
      1 sheet scored, 3 not scored. 4 questions, 1 withdrawn. Full marks: 12.

      NOT SCORED
      Line 1: 1 Red BAD
        expected 4 answers, but found 3
      Line 3: 3 Red BA\u{fffd}D
        row 3 has '\u{fffd}', but must have A to D, . for a blank or * for a double mark
      Line 4: 4 \u{fffd}[2J BAAD
        the booklet must be one of Red, Blue

      """)
    expect result.stdout.contains("    1      2  Red         12")
  })
}

test "exits with 1 if no line can be scored" with scenarios {
  with_tool(() => {
    expect run_command("contest", input: "1\tRed\tBAD\n") == CommandResult {
      exit_code: 1,
      stdout: """
        0 sheets scored, 1 not scored. 4 questions, 1 withdrawn. Full marks: 12.

        NOT SCORED
        Line 1: 1 Red BAD
          expected 4 answers, but found 3

        """,
      stderr: "scorer: lines that couldn't be scored: 1\n",
    }
  })
}

// A terminal could act on one, and hide or redraw a score.
test "no control character gets from a booklet code or a mark to the report" with scenarios {
  with_tool(() => {
    write_file("odd", long_contest_text.replace("Blue", "\u{1b}c"))
    input = "1 Red ACACBDBD\n2 \u{1b}c ABCDABCD\n3 Green ABCDABCD\n4 Red ABCDABC\u{1b}\n"
    report = run_command("odd", input: input).stdout
    expect not report.contains("\u{1b}")
    expect report.contains("Under \u{fffd}c it would") and report.contains("booklet \u{fffd}c) has")
    expect report.contains("one of Red, \u{fffd}c\n") and report.contains("row 8 has '\u{fffd}'")
  })
}

fn refusal(message: Str) -> CommandResult {
  CommandResult { exit_code: 2, stderr: "scorer: {message}\n" }
}

test "scores nothing if it can't use a file" with scenarios {
  with_tool(() => {
    write_file("bad", "choices 4\nquestion 1 E\n")
    write_file("short", "choices 4\nquestion 1 A\n")
    expect run_command("bad")
      == refusal("bad: line 2: the answers must be 'withdrawn', or different letters from A to D")
    expect run_command("short") == refusal("short: the file ends before any 'booklet' line")
    expect run_command("none") == refusal("none: no such file or folder")
    expect run_command("contest none") == refusal("\"none\": no such file or folder")
    expect run_command("").exit_code == 2
  })
}

test "a mistake in the contest file is told in full, and safely" with scenarios {
  with_tool(() => {
    code = "Red".repeat(100)
    write_file("bad", "choices 4\nquestion 1 A\nbooklet {code}\u{1b}\n")
    expect run_command("bad") == refusal("bad: line 3: booklet {code}\\x1b needs 1 row, but has 0")
  })
}

test "refuses a contest file that isn't UTF-8, even in a comment" with scenarios {
  with_tool(() => {
    bad_byte: [u8] = [0xe9]
    write_file("bad", concat(["# caf", bad_byte, "\n", small_contest_text]))
    expect run_command("bad") == refusal("bad: it isn't UTF-8 text")
  })
}

// Runs the command on a drawn contest, checks all that it prints, and returns the report.
fn check_drawn_contest(
  seed: Int,
  min_gain: SmallGain?,
  has_roster: Bool,
  is_scanned: Bool = false,
) -> Text {
  var rng = random.new(seed)
  contest = model.draw_model(edit rng)
  batch = report_model.draw_batch(edit rng, contest, is_scanned)
  write_file("drawn", contest.file)
  var options: Text = if min_gain is some(gain) { " --min-gain {gain}" } else { "" }
  if is_scanned { options.add(" --space-blanks") }
  var register: report_model.Register? = none
  if has_roster {
    drawn = report_model.draw_register(edit rng)
    write_file("roster", saved_in_parts(edit rng, drawn.file))
    options.add(" --roster roster")
    register = drawn
  }

  result = run_command("drawn{options}", input: batch.file)

  report_model.expect_report(result.stdout, contest, batch, register, min_gain)
  expect (result.exit_code, result.stderr) == match batch.refused.size {
    0 => (0, "")
    else => (1, "scorer: lines that couldn't be scored: {batch.refused.size}\n")
  }

  result.stdout
}

test "prints the report that marking by hand gives" (seed: Int, min_gain: SmallGain?)
    with scenarios {
  with_tool(() => { _ = check_drawn_contest(seed, min_gain, has_roster: false) })
}

test "prints the report that ranking each group by hand gives" (seed: Int, min_gain: SmallGain?)
    with scenarios {
  with_tool(() => { _ = check_drawn_contest(seed, min_gain, has_roster: true) })
}

test "prints the report that marking a scanner's sheets by hand gives" (
  seed: Int,
  min_gain: SmallGain?,
  has_roster: Bool,
) with scenarios {
  with_tool(() => {
    _ = check_drawn_contest(seed, min_gain, has_roster, is_scanned: true)
  })
}

// Cuts the text into files at some of its line ends, saves each as some editor would, and joins
// them again. A file may have no lines.
fn saved_in_parts(edit rng: random.Rng, text: Str) -> Text {
  var joined = "", line_end = "\n"
  for line in text.lines() {
    while rng.chance(0.3) {
      if rng.chance(0.5) { joined.add("\u{feff}") }
      line_end = if rng.chance(0.5) { "\r\n" } else { "\n" }
    }

    joined.add(line + line_end)
  }

  joined
}

test "how the files were saved and joined makes no difference" (seed: Int) with scenarios {
  with_tool(() => {
    var rng = random.new(seed)
    contest = model.draw_model(edit rng)
    batch = report_model.draw_batch(edit rng, contest)
    write_file("whole", contest.file)
    write_file("joined", saved_in_parts(edit rng, contest.file))
    expected = run_command("whole", input: batch.file)
    expect run_command("joined", input: batch.file) == expected
    expect run_command("whole", input: saved_in_parts(edit rng, batch.file)) == expected
  })
}

// Puts `size` nines before some of the pupil numbers, and perhaps before a booklet's code. Returns
// the report, with each such run of nines cut to one character.
fn report_with_long_words(seed: Int, size: Size) -> Text {
  var rng = random.new(seed), input = ""
  contest = model.draw_model(edit rng)
  batch = report_model.draw_batch(edit rng, contest)
  nines = "9".repeat(size)
  for line in batch.file.lines() {
    if rng.chance(0.3) { input.add(nines) }
    input.add("{line}\n")
  }

  code: Text = if rng.chance(0.5) { "{nines}k1" } else { "k1" }
  write_file("drawn", contest.file.replace("k1", code))
  run_command("drawn", input: input.replace("k1", code)).stdout.replace(nines, "~")
}

test "a long word only takes room where it's printed" (seed: Int) with scenarios {
  with_tool(() => {
    expect report_with_long_words(seed, 100) == report_with_long_words(seed, 200)
  })
}

test "drawn contests reach each thing that a report can say" with scenarios {
  with_tool(() => {
    var reports = ""
    for seed in 0..60 {
      for has_roster in [false, true] {
        reports.add(check_drawn_contest(seed, SmallGain.of(seed % 5), has_roster))
      }
    }

    phrases: List<Str> = [
      "expected a pupil number",
      "must be all digits",
      "must be one of",
      "but found",
      "but must have",
      " or ",
      "  withdrawn",
      "more popular than the key",
      "Wrong pupil number?",
      " more.",
      "Wrong booklet code?",
      "Skipped row",
      "Forgot a blank",
      "With row ",
      "With rows ",
      "None.",
      "Roster: 0 listed",
      " 0 with no scored sheet",
      "no sheet.",
      "wasn't scored.",
      "RESULTS, group JUNIORS",
      "RESULTS, not on the roster",
      "It isn't on the roster.\n  Wrong",
    ]
    expect phrases.filter(phrase => not reports.contains(phrase)) == []
  })
}

fn run_with(roster: [u8], input: Str) -> CommandResult {
  write_file("five", roster_contest_text)
  write_file("roster", roster)
  run_command("--roster roster five", input: input)
}

// Checks that the command succeeds, as it does even if pupils are missing or unlisted.
fn report_with(roster: Str, input: Str) -> Text {
  result = run_with(roster, input)
  expect (result.exit_code, result.stderr) == (0, "")
  result.stdout
}

test "scores nothing if it can't use the roster" with scenarios {
  with_tool(() => {
    sheet = "101 Red BDAAC\n"
    repeated = "7 Juniors Sam Bell\n\n8 Juniors Tom Hart\n007 Seniors Mia Cruz\n9 Juniors\n"
    expect run_with(repeated, sheet)
      == refusal("roster: line 4: an earlier line has the same pupil number")
    expect run_with("101 Juniors Ben Okafor\n102 Anna\n", sheet)
      == refusal("roster: line 2: expected a pupil number, a group and a name")
    expect run_with("1O1 Juniors Ben Okafor\n", sheet)
      == refusal("roster: line 1: the pupil number must be all digits")

    bad_byte: [u8] = [0xeb]
    expect run_with(concat(["101 A Zo", bad_byte]), sheet) == refusal("roster: it isn't UTF-8 text")
    expect run_command("--roster none contest") == refusal("none: no such file or folder")
  })
}

test "refuses a second roster" with scenarios {
  with_tool(() => {
    write_file("five", roster_contest_text)
    write_file("juniors", "101 Juniors Anna Lee\n102 Juniors Ben Okafor\n")
    write_file("seniors", "103 Seniors Dev Rao\n")
    expect run_command("--roster juniors --roster seniors five", input: "103 Red BDAAC\n")
      == refusal("--roster was given twice (see --help)")
  })
}

// The options are taken from the help, so that a new one is tried too.
test "any option is accepted once, and refused twice" with scenarios {
  with_tool(() => {
    write_file("3", "")  // So 3 will do for a number or a file.
    var tried = List<Text>()
    for line in run_command("--help").stdout.lines() {
      if not line.starts_with("  --") { continue }
      (name, value) = line.trim().cut_text("  ").0.cut(' ')
      spellings: List<Text> = if value is none { [name] } else { ["{name} 3", "{name}=3"] }
      refused = refusal("{name} was given twice (see --help)")
      for first in spellings {
        expect run_command("{first} contest").exit_code == 0
        for second in spellings {
          expect run_command("{first} {second} contest") == refused
          expect run_command("{first} contest {second}") == refused
        }
      }

      tried.push(name)
    }

    expect tried.starts_with(["--min-gain", "--roster", "--space-blanks"])
  })
}

test "a value or a file's name is never taken for a repeated option" with scenarios {
  with_tool(() => {
    write_file("3", "")
    write_file("--space-blanks", three_sheets)
    expect run_command("--min-gain 3 --roster 3 contest 3").exit_code == 0
    expect run_command("--space-blanks contest -- --space-blanks")
      == CommandResult { stdout: three_sheets_report }
  })
}

test "refuses a roster that lost a line end" with scenarios {
  with_tool(() => {
    joined = "100 Seniors Dev Rao\n101 Juniors Anna Lee102 Juniors Ben Okafor\n103 Cara\n"
    expect run_with(joined, "101 Red BDAAC\n")
      == refusal("roster: line 2: two pupils seem to be on one line")
    expect run_with("101 Juniors Anna\r102 Juniors Ben\r", "101 Red BDAAC\n")
      == refusal("roster: line 1: two pupils seem to be on one line")
  })
}

test "refuses a group with a no-break space" with scenarios {
  with_tool(() => {
    expect run_with("101 Juniors Anna Lee\n102 Juniors\u{a0}Ben Okafor\n", "101 Red BDAAC\n")
      == refusal("roster: line 2: the group has a no-break space")
  })
}

test "a name may have a no-break space or a number, and a group a digit" with scenarios {
  with_tool(() => {
    roster = "101 Year5 Anna Lee 2\n102 Year5 Ben 2 Okafor\n103 6 Cara\u{a0}Maria de Diaz\n"
    expect report_with(roster, "101 Red BDAAC\n102 Red BDAA.\n") == """
      2 sheets scored, 0 not scored. 5 questions, 1 withdrawn. Full marks: 10.
      Roster: 3 listed, 1 with no scored sheet. Sheets not on it: 0.

      NO SCORED SHEET
      Pupil 103 Cara\u{a0}Maria de Diaz (group 6): no sheet.

      RESULTS, group Year5
      Place  Overall  Pupil  Name          Booklet  Score  Right  Blank  Double  In master order
          1        1    101  Anna Lee 2    Red         10      4      0       0  BDAAC
          2        2    102  Ben 2 Okafor  Red          6      3      1       0  BDAA.

      POPULAR WRONG ANSWERS, in the master lettering
      Question  Key        Right  Blank  Double  Wrong (pupils)
             1  B              2      0       0
             2  D              2      0       0
             3  A or C         2      0       0
             4  withdrawn
             5  C              1      1       0

      SHEETS TO CHECK
      A mix-up is flagged if undoing it gets at least 3 more right. No score was changed.
      None.

      """
  })
}

test "lists a joined Windows roster's pupils, even if no sheet was scored" with scenarios {
  with_tool(() => {
    roster = "\u{feff}1\tМладшие\tИван   Петров \r\n\r\n\u{feff}2 Élèves Zoë\tMartin\r\n"
    input = ""
    expect report_with(roster, input) == """
      0 sheets scored, 0 not scored. 5 questions, 1 withdrawn. Full marks: 10.
      Roster: 2 listed, 2 with no scored sheet. Sheets not on it: 0.

      NO SCORED SHEET
      Pupil 1 Иван Петров (group Младшие): no sheet.
      Pupil 2 Zoë Martin (group Élèves): no sheet.

      """
  })
}

test "says which line of a missing pupil wasn't scored" with scenarios {
  with_tool(() => {
    report = run_with("1 A Ann\n02 a Bo\n", "9 Red BDAAC\n8 Red\n2 Red\n").stdout
    expect report.contains("\nRoster: 2 listed, 2 with no scored sheet. Sheets not on it: 1.\n\n")
    expect report.contains("""
      NO SCORED SHEET
      Pupil 1 Ann (group A): no sheet.
      Pupil 02 Bo (group A): line 3 wasn't scored.

      RESULTS, not on the roster
      """)
  })
}

test "flags a sheet that isn't on the roster, and names the others to check" with scenarios {
  with_tool(() => {
    expect report_with("007 A Sam Bell\n", "7 Red DCDAC\n8 Red DCDAC\n").ends_with("""
      Pupil 7 Sam Bell (line 1, booklet Red) has 1 right and scores 4.
        Wrong booklet code? Under Blue it would have 4 right and score 10.
      Pupil 8 (line 2, booklet Red) has 1 right and scores 4.
        Wrong pupil number? It isn't on the roster.
        Wrong booklet code? Under Blue it would have 4 right and score 10.

      """)
  })
}

test "ranks each group by itself, in the roster's order" with scenarios {
  with_tool(() => {
    roster = """
      101 Seniors Ben Okafor
      102 Juniors Anna Marie Lee
      103 juniors Cara Diaz
      104 SENIORS Dev Rao
      105 Juniors Eli Stone
      106 Juniors Fay Wu
      """
    input = """
      106 Red BA.AA
      105 Blue CCDAC
      104 Red BDA.*
      103 Red A.CAC
      102 Blue BCDAC
      101 Red ADAAC
      """
    expect report_with(roster, input) == """
      6 sheets scored, 0 not scored. 5 questions, 1 withdrawn. Full marks: 10.
      Roster: 6 listed, 0 with no scored sheet. Sheets not on it: 0.

      RESULTS, group Seniors
      Place  Overall  Pupil  Name        Booklet  Score  Right  Blank  Double  In master order
          1        2    101  Ben Okafor  Red          9      3      0       0  ADAAC
          2        5    104  Dev Rao     Red          6      3      1       1  BDA.*

      RESULTS, group Juniors
      Place  Overall  Pupil  Name            Booklet  Score  Right  Blank  Double  In master order
          1        1    102  Anna Marie Lee  Blue        10      4      0       0  BDCAC
          2        3    103  Cara Diaz       Red          7      2      1       0  A.CAC
          2        3    105  Eli Stone       Blue         7      3      0       0  BDBAC
          4        6    106  Fay Wu          Red          1      1      1       0  BA.AA

      POPULAR WRONG ANSWERS, in the master lettering
      Question  Key        Right  Blank  Double  Wrong (pupils)
             1  B              4      0       0  A (2)
             2  D              4      1       0  A (1)
             3  A or C         4      1       0  B (1)
             4  withdrawn
             5  C              4      0       1  A (1)

      SHEETS TO CHECK
      A mix-up is flagged if undoing it gets at least 3 more right. No score was changed.
      None.

      """
  })
}

test "matches numbers by value, and puts unlisted sheets in a last table" with scenarios {
  with_tool(() => {
    roster = "12 5 Mia Cruz\n007 4 Sam Bell\n009 5 Noor Ali\n3 4 Tom Hart\n"
    input = "7 Red BDAAA\n21 Red BDCAC\n0012 Blue DCD.C\n"
    expect report_with(roster, input) == """
      3 sheets scored, 0 not scored. 5 questions, 1 withdrawn. Full marks: 10.
      Roster: 4 listed, 2 with no scored sheet. Sheets not on it: 1.

      NO SCORED SHEET
      Pupil 009 Noor Ali (group 5): no sheet.
      Pupil 3 Tom Hart (group 4): no sheet.

      RESULTS, group 5
      Place  Overall  Pupil  Name      Booklet  Score  Right  Blank  Double  In master order
          1        2   0012  Mia Cruz  Blue         8      3      1       0  B.AAC

      RESULTS, group 4
      Place  Overall  Pupil  Name      Booklet  Score  Right  Blank  Double  In master order
          1        3      7  Sam Bell  Red          6      3      0       0  BDAAA

      RESULTS, not on the roster
      Place  Overall  Pupil  Name  Booklet  Score  Right  Blank  Double  In master order
          -        1     21  -     Red         10      4      0       0  BDCAC            check

      POPULAR WRONG ANSWERS, in the master lettering
      Question  Key        Right  Blank  Double  Wrong (pupils)
             1  B              3      0       0
             2  D              2      1       0
             3  A or C         3      0       0
             4  withdrawn
             5  C              2      0       0  A (1)

      SHEETS TO CHECK
      A mix-up is flagged if undoing it gets at least 3 more right. No score was changed.
      Pupil 21 (line 2, booklet Red) has 4 right and scores 10.
        Wrong pupil number? It isn't on the roster.

      """
  })
}

test "a line that isn't scored never stands in for a pupil's sheet" with scenarios {
  with_tool(() => {
    roster = "101 Juniors Ben Okafor\n103 Juniors Cara Diaz\n108 Seniors Omar Aziz\n"
    input = """
      101 Red BDA
      101 Red BDAAC

      999 Green BDAAC
      0108 BDAAC
      108 Red BDAAE
      1O3 Red BDAAC
      """
    result = run_with(roster, input)
    expect result.exit_code == 1
    expect result.stderr == "scorer: lines that couldn't be scored: 5\n"
    expect result.stdout == """
      1 sheet scored, 5 not scored. 5 questions, 1 withdrawn. Full marks: 10.
      Roster: 3 listed, 2 with no scored sheet. Sheets not on it: 0.

      NOT SCORED
      Line 1: 101 Red BDA
        expected 5 answers, but found 3
      Line 4: 999 Green BDAAC
        the booklet must be one of Red, Blue
      Line 5: 0108 BDAAC
        expected a pupil number, a booklet code and the answers, with . for a blank
      Line 6: 108 Red BDAAE
        row 5 has 'E', but must have A to D, . for a blank or * for a double mark
      Line 7: 1O3 Red BDAAC
        the pupil number must be all digits

      NO SCORED SHEET
      Pupil 103 Cara Diaz (group Juniors): no sheet.
      Pupil 108 Omar Aziz (group Seniors): line 5 wasn't scored.

      RESULTS, group Juniors
      Place  Overall  Pupil  Name        Booklet  Score  Right  Blank  Double  In master order
          1        1    101  Ben Okafor  Red         10      4      0       0  BDAAC

      POPULAR WRONG ANSWERS, in the master lettering
      Question  Key        Right  Blank  Double  Wrong (pupils)
             1  B              1      0       0
             2  D              1      0       0
             3  A or C         1      0       0
             4  withdrawn
             5  C              1      0       0

      SHEETS TO CHECK
      A mix-up is flagged if undoing it gets at least 3 more right. No score was changed.
      None.

      """
  })
}

test "sheets that share a number each take a place in the group" with scenarios {
  with_tool(() => {
    roster = """
      101 Juniors Ben Okafor
      102 Juniors Anna Marie Lee
      103 Juniors Cara Diaz
      104 Juniors Dev Rao
      """
    input = """
      101 Red BDAAA
      101 Red BDAAC
      104 Red DCDAC
      200 Red BD..C
      200 Red B....
      103 Red BDB.A
      """
    expect report_with(roster, input) == """
      6 sheets scored, 0 not scored. 5 questions, 1 withdrawn. Full marks: 10.
      Roster: 4 listed, 1 with no scored sheet. Sheets not on it: 2.

      NO SCORED SHEET
      Pupil 102 Anna Marie Lee (group Juniors): no sheet.

      RESULTS, group Juniors
      Place  Overall  Pupil  Name        Booklet  Score  Right  Blank  Double  In master order
          1        1    101  Ben Okafor  Red         10      4      0       0  BDAAC            check
          2        3    101  Ben Okafor  Red          6      3      0       0  BDAAA            check
          3        4    104  Dev Rao     Red          4      1      0       0  DCDAC            check
          4        5    103  Cara Diaz   Red          3      2      1       0  BDB.A

      RESULTS, not on the roster
      Place  Overall  Pupil  Name  Booklet  Score  Right  Blank  Double  In master order
          -        2    200  -     Red          7      3      2       0  BD..C            check
          -        6    200  -     Red          1      1      4       0  B....            check

      POPULAR WRONG ANSWERS, in the master lettering
      Question  Key        Right  Blank  Double  Wrong (pupils)
             1  B              5      0       0  D (1)
             2  D              4      1       0  C (1)
             3  A or C         2      2       0  B (1), D (1)
             4  withdrawn
             5  C              3      1       0  A (2)

      SHEETS TO CHECK
      A mix-up is flagged if undoing it gets at least 3 more right. No score was changed.
      Pupil 101 Ben Okafor (line 2, booklet Red) has 4 right and scores 10.
        Wrong pupil number? It's also on line 1.
      Pupil 200 (line 4, booklet Red) has 3 right and scores 7.
        Wrong pupil number? It isn't on the roster.
        Wrong pupil number? It's also on line 5.
      Pupil 101 Ben Okafor (line 1, booklet Red) has 3 right and scores 6.
        Wrong pupil number? It's also on line 2.
      Pupil 104 Dev Rao (line 3, booklet Red) has 1 right and scores 4.
        Wrong booklet code? Under Blue it would have 4 right and score 10.
      Pupil 200 (line 5, booklet Red) has 1 right and scores 1.
        Wrong pupil number? It isn't on the roster.
        Wrong pupil number? It's also on line 4.

      """
  })
}

test "a name of over 60 characters isn't lined up" with scenarios {
  with_tool(() => {
    roster = """
      1 A María del Carmen Fernández Rodríguez
      2 A Maximiliana Theodora Wilhelmina Wolfeschlegel-Steinhausen-Berg
      3 A Bo
      """
    input = "1 Red BDAAC\n2 Red BDAAA\n3 Red B....\n"
    expect report_with(roster, input) == """
      3 sheets scored, 0 not scored. 5 questions, 1 withdrawn. Full marks: 10.
      Roster: 3 listed, 0 with no scored sheet. Sheets not on it: 0.

      RESULTS, group A
      Place  Overall  Pupil  Name                                  Booklet  Score  Right  Blank  Double  In master order
          1        1      1  María del Carmen Fernández Rodríguez  Red         10      4      0       0  BDAAC
      2  2  2  Maximiliana Theodora Wilhelmina Wolfeschlegel-Steinhausen-Berg  Red  6  3  0  0  BDAAA
          3        3      3  Bo                                    Red          1      1      4       0  B....

      POPULAR WRONG ANSWERS, in the master lettering
      Question  Key        Right  Blank  Double  Wrong (pupils)
             1  B              3      0       0
             2  D              2      1       0
             3  A or C         2      1       0
             4  withdrawn
             5  C              1      1       0  A (1)

      SHEETS TO CHECK
      A mix-up is flagged if undoing it gets at least 3 more right. No score was changed.
      None.

      """
  })
}

test "with an empty roster, every sheet is unlisted" with scenarios {
  with_tool(() => {
    expect report_with(each("", "\u{feff}", "\r\n \t\n"), "1 Red BDAAC\n").contains("""
      Roster: 0 listed, 0 with no scored sheet. Sheets not on it: 1.

      RESULTS, not on the roster
      Place  Overall  Pupil  Name  Booklet  Score  Right  Blank  Double  In master order
          -        1      1  -     Red         10      4      0       0  BDAAC            check

      """)
  })
}

test "names are lined up by the room that they take on the screen" with scenarios {
  with_tool(() => {
    roster = "1 A 李小龍\n2 A Zoe\u{308} Wu\n3 A Иван\n"
    expect report_with(roster, "1 Red BDAAC\n2 Red BDAAC\n3 Red BDAAC\n").contains("""
      Place  Overall  Pupil  Name    Booklet  Score  Right  Blank  Double  In master order
          1        1      1  李小龍  Red         10      4      0       0  BDAAC
          1        1      2  Zoe\u{308} Wu  Red         10      4      0       0  BDAAC
          1        1      3  Иван    Red         10      4      0       0  BDAAC

      """)
  })
}

test "a name of up to 60 characters is lined up, in any alphabet" with scenarios {
  with_tool(() => {
    letter = each("a", "я")
    expect report_with("1 A {letter.repeat(60)}", "1 Red BDAAC")
      .contains("Pupil  {"Name".pad_end(60)}  Booklet")
    expect report_with("1 A {letter.repeat(61)}", "1 Red BDAAC").contains("Pupil  Name  Booklet")
  })
}

test "a long pupil number isn't lined up in a group's table, or in the last" with scenarios {
  with_tool(() => {
    zeros = "0".repeat(30)
    report = report_with("1 A Bo", "{zeros}1 Red BDAAC\n{zeros}2 Red BDAAC")
    expect report.contains("order\n1  1  {zeros}1  Bo  Red  10  4  0  0  BDAAC\n")
    expect report.contains("order\n-  1  {zeros}2  -  Red  10  4  0  0  BDAAC  check\n")
  })
}

test "no control character gets from a name or a group to the report" with scenarios {
  with_tool(() => {
    odd = each("\u{1b}", "\u{0}", "\u{b}", "\u{7f}", "\u{9b}", "\u{2028}", "\u{202e}")
    roster = "1 G{odd} A{odd}\n2 G{odd} B{odd}\n3 G{odd} {"C".repeat(60)}{odd}\n"
    report = report_with(roster, "1 Red DCDAC\n3 Red BDAAC\n")
    expect not report.contains(odd)
    expect report.contains("Pupil 2 B\u{fffd} (group G\u{fffd}): no sheet.\n")
    expect report.contains("RESULTS, group G\u{fffd}\n")
    expect report.contains("1  A\u{fffd}    Red") and report.contains("CC\u{fffd}  Red")
    expect report.contains("Pupil 1 A\u{fffd} (line 1")
  })
}

fn run_on_file(options: Str, lines: Str, contest: Str = roster_contest_text) -> CommandResult {
  write_file("scanned", contest)
  write_file("sheets", lines)
  run_command("{options}scanned sheets")
}

const scanned_sheets: Str = "101 Red  BD AC\n102 Blue B DAC\n103 Red  BDAAC\n"

test "with --space-blanks, a space in the answers is a blank" with scenarios {
  with_tool(() => {
    expect run_on_file("--space-blanks ", scanned_sheets) == CommandResult {
      stdout: """
        3 sheets scored, 0 not scored. 5 questions, 1 withdrawn. Full marks: 10.

        RESULTS
        Place  Pupil  Booklet  Score  Right  Blank  Double  In master order
            1    103  Red         10      4      0       0  BDAAC
            2    102  Blue         9      3      1       0  .DCAC
            3    101  Red          7      3      1       0  BD.AC

        POPULAR WRONG ANSWERS, in the master lettering
        Question  Key        Right  Blank  Double  Wrong (pupils)
               1  B              2      1       0
               2  D              3      0       0
               3  A or C         2      1       0
               4  withdrawn
               5  C              3      0       0

        SHEETS TO CHECK
        A mix-up is flagged if undoing it gets at least 3 more right. No score was changed.
        None.

        """,
    }
  })
}

test "without --space-blanks, a line with a space in its answers isn't scored" with scenarios {
  with_tool(() => {
    expect run_on_file("", scanned_sheets) == CommandResult {
      exit_code: 1,
      stdout: """
        1 sheet scored, 2 not scored. 5 questions, 1 withdrawn. Full marks: 10.

        NOT SCORED
        Line 1: 101 Red  BD AC
          expected a pupil number, a booklet code and the answers, with . for a blank
        Line 2: 102 Blue B DAC
          expected a pupil number, a booklet code and the answers, with . for a blank

        RESULTS
        Place  Pupil  Booklet  Score  Right  Blank  Double  In master order
            1    103  Red         10      4      0       0  BDAAC

        POPULAR WRONG ANSWERS, in the master lettering
        Question  Key        Right  Blank  Double  Wrong (pupils)
               1  B              1      0       0
               2  D              1      0       0
               3  A or C         1      0       0
               4  withdrawn
               5  C              1      0       0

        SHEETS TO CHECK
        A mix-up is flagged if undoing it gets at least 3 more right. No score was changed.
        None.

        """,
      stderr: "scorer: lines that couldn't be scored: 2\n",
    }
  })
}

test "each space is one row, and dots and dashes are still blanks" with scenarios {
  with_tool(() => {
    lines = "101 Red B   C\n102 red b.a -\n103 Blue * D *\n104 Red . * .\n"
    expect run_on_file("--space-blanks ", lines) == CommandResult {
      stdout: """
        4 sheets scored, 0 not scored. 5 questions, 1 withdrawn. Full marks: 10.

        RESULTS
        Place  Pupil  Booklet  Score  Right  Blank  Double  In master order
            1    101  Red          5      2      3       0  B...C
            2    102  Red          4      2      3       0  B.A..
            2    103  Blue         4      1      2       2  ..**C
            4    104  Red          0      0      4       1  ..*..

        POPULAR WRONG ANSWERS, in the master lettering
        Question  Key        Right  Blank  Double  Wrong (pupils)
               1  B              2      2       0
               2  D              0      4       0
               3  A or C         1      1       2
               4  withdrawn
               5  C              2      2       0

        SHEETS TO CHECK
        A mix-up is flagged if undoing it gets at least 3 more right. No score was changed.
        None.

        """,
    }
  })
}

test "spaces count as rows in the reason that a line isn't scored" with scenarios {
  with_tool(() => {
    lines = "101 Red BD  AC\n102 Red B AXC\n103 Red BD\tAC\n104 Pink BD AC\n105 Red BDA C\n"
    expect run_on_file("--space-blanks ", lines) == CommandResult {
      exit_code: 1,
      stdout: """
        1 sheet scored, 4 not scored. 5 questions, 1 withdrawn. Full marks: 10.

        NOT SCORED
        Line 1: 101 Red BD  AC
          expected 5 answers, but found 6
        Line 2: 102 Red B AXC
          row 4 has 'X', but must have A to D, . for a blank or * for a double mark
        Line 3: 103 Red BD AC
          expected a pupil number, a booklet code and the answers, with . for a blank
        Line 4: 104 Pink BD AC
          the booklet must be one of Red, Blue

        RESULTS
        Place  Pupil  Booklet  Score  Right  Blank  Double  In master order
            1    105  Red         10      4      1       0  BDA.C

        POPULAR WRONG ANSWERS, in the master lettering
        Question  Key        Right  Blank  Double  Wrong (pupils)
               1  B              1      0       0
               2  D              1      0       0
               3  A or C         1      0       0
               4  withdrawn
               5  C              1      0       0

        SHEETS TO CHECK
        A mix-up is flagged if undoing it gets at least 3 more right. No score was changed.
        None.

        """,
      stderr: "scorer: lines that couldn't be scored: 4\n",
    }
  })
}

test "--space-blanks works with a roster, on standard input" with scenarios {
  with_tool(() => {
    write_file("five", roster_contest_text)
    write_file(
      "roster",
      """
        101 Juniors Anna Marie Lee
        102 Juniors Cara Diaz
        103 Seniors Ben Okafor
        104 Seniors Dev Rao

        """,
    )
    input = "101 Blue BC  C\r\n102\tRed\tB  AC\r\n103 Red BDCAC\r\n"
    expect run_command("--space-blanks --roster roster five", input: input) == CommandResult {
      stdout: """
        3 sheets scored, 0 not scored. 5 questions, 1 withdrawn. Full marks: 10.
        Roster: 4 listed, 1 with no scored sheet. Sheets not on it: 0.

        NO SCORED SHEET
        Pupil 104 Dev Rao (group Seniors): no sheet.

        RESULTS, group Juniors
        Place  Overall  Pupil  Name            Booklet  Score  Right  Blank  Double  In master order
            1        2    102  Cara Diaz       Red          5      2      2       0  B..AC
            2        3    101  Anna Marie Lee  Blue         4      2      2       0  B.CA.

        RESULTS, group Seniors
        Place  Overall  Pupil  Name        Booklet  Score  Right  Blank  Double  In master order
            1        1    103  Ben Okafor  Red         10      4      0       0  BDCAC

        POPULAR WRONG ANSWERS, in the master lettering
        Question  Key        Right  Blank  Double  Wrong (pupils)
               1  B              3      0       0
               2  D              1      2       0
               3  A or C         2      1       0
               4  withdrawn
               5  C              2      1       0

        SHEETS TO CHECK
        A mix-up is flagged if undoing it gets at least 3 more right. No score was changed.
        None.

        """,
    }
  })
}

test "a space is tried for a skipped row, as any blank is" with scenarios {
  with_tool(() => {
    var contest = "choices 4\n", rows = "booklet Red\n"
    for at, key in "BDACBADCABDC".char_list() {
      contest.add("question {at + 1} {key} 2\n")
      rows.add("row {at + 1} {at + 1} ABCD\n")
    }

    lines = "101 Red BD ACBADCABD\n102 Red BDAC  DCAB C\n"
    expect run_on_file("--space-blanks ", lines, contest + rows) == CommandResult {
      stdout: """
        2 sheets scored, 0 not scored. 12 questions, 0 withdrawn. Full marks: 24.

        RESULTS
        Place  Pupil  Booklet  Score  Right  Blank  Double  In master order
            1    102  Red         18      9      3       0  BDAC..DCAB.C
            2    101  Red          4      2      1       0  BD.ACBADCABD     check

        POPULAR WRONG ANSWERS, in the master lettering
        Question  Key  Right  Blank  Double  Wrong (pupils)
               1  B        2      0       0
               2  D        2      0       0
               3  A        1      1       0
               4  C        1      0       0  A (1)
               5  B        0      1       0  C (1)           more popular than the key
               6  A        0      1       0  B (1)           more popular than the key
               7  D        1      0       0  A (1)
               8  C        1      0       0  D (1)
               9  A        1      0       0  C (1)
              10  B        1      0       0  A (1)
              11  D        0      1       0  B (1)           more popular than the key
              12  C        1      0       0  D (1)

        SHEETS TO CHECK
        A mix-up is flagged if undoing it gets at least 5 more right. No score was changed.
        Pupil 101 (line 1, booklet Red) has 2 right and scores 4.
          Skipped row 3? With rows 4 to 12 moved up one it would have 11 right and score 22.

        """,
    }
  })
}

test "a scanner's blanks in the first and last rows keep their positions" with scenarios {
  with_tool(() => {
    lines = "1 Red   DAAC\n2 Red  BDAA \n3 Blue  CDA \n4 Red       \n"
    expected = run_on_file("", "1 Red .DAAC\n2 Red BDAA.\n3 Blue .CDA.\n4 Red .....\n")
    expect expected.exit_code == 0
    expect run_on_file("--space-blanks ", lines.replace("\n", each("\n", "\r\n"))) == expected
  })
}

// Some editors remove the spaces at the ends of lines.
test "a scanner's line that lost its last spaces isn't scored" with scenarios {
  with_tool(() => {
    expect run_on_file("--space-blanks ", "2 Red  BDAA\n3 Blue  CDA\n4 Red\n").stdout == """
      0 sheets scored, 3 not scored. 5 questions, 1 withdrawn. Full marks: 10.

      NOT SCORED
      Line 1: 2 Red  BDAA
        expected 5 answers, but found 4
      Line 2: 3 Blue  CDA
        expected 5 answers, but found 3
      Line 3: 4 Red
        expected a pupil number, a booklet code and the answers, with . for a blank

      """
  })
}

test "blank rows at the top count towards a bad mark's row" with scenarios {
  with_tool(() => {
    expect run_on_file("--space-blanks ", "1 Blue   AXC\n").stdout.contains("row 4 has 'X'")
  })
}

test "a stray space after the last mark makes the line too long" with scenarios {
  with_tool(() => {
    lines: List<Str> = [
      "101 Red   DAAC",
      "102 Red   DAAC ",
      "103 Blue   DAC  ",
      "104 Red  BD AC ",
      "105\tRed\t DAAC ",
      "106 Red   DA ",
      "107 Red  BD  AC",
    ]
    expect run_on_file("--space-blanks ", lines.join("\n") + "\n") == CommandResult {
      exit_code: 1,
      stdout: """
        1 sheet scored, 6 not scored. 5 questions, 1 withdrawn. Full marks: 10.

        NOT SCORED
        Line 2: 102 Red   DAAC
          expected 5 answers, but found 6, counting the spaces at the end
        Line 3: 103 Blue   DAC
          expected 5 answers, but found 7, counting the spaces at the end
        Line 4: 104 Red  BD AC
          expected 5 answers, but found 6, counting the spaces at the end
        Line 5: 105 Red  DAAC
          expected 5 answers, but found 6, counting the spaces at the end
        Line 6: 106 Red   DA
          expected 5 answers, but found 4, counting the spaces at the end
        Line 7: 107 Red  BD  AC
          expected 5 answers, but found 6

        RESULTS
        Place  Pupil  Booklet  Score  Right  Blank  Double  In master order
            1    101  Red          9      3      1       0  .DAAC

        POPULAR WRONG ANSWERS, in the master lettering
        Question  Key        Right  Blank  Double  Wrong (pupils)
               1  B              0      1       0
               2  D              1      0       0
               3  A or C         1      0       0
               4  withdrawn
               5  C              1      0       0

        SHEETS TO CHECK
        A mix-up is flagged if undoing it gets at least 3 more right. No score was changed.
        None.

        """,
      stderr: "scorer: lines that couldn't be scored: 6\n",
    }
  })
}

test "a line that ends in spaces is scored if its rows fit" with scenarios {
  with_tool(() => {
    lines: List<Str> = [
      "101 Red     BDAAC  ",
      "102 Red     BD AC",
      "103 Red   DAA ",
      "104 Red BDA  ",
      "105 Blue DCDA ",
      "106 Red        ",
      "107 Red   BD A ",
    ]
    expect run_on_file("--space-blanks ", lines.join("\n") + "\n") == CommandResult {
      exit_code: 1,
      stdout: """
        6 sheets scored, 1 not scored. 5 questions, 1 withdrawn. Full marks: 10.

        NOT SCORED
        Line 7: 107 Red   BD A
          expected 5 answers, but found 6, counting the spaces at the end

        RESULTS
        Place  Pupil  Booklet  Score  Right  Blank  Double  In master order
            1    101  Red         10      4      0       0  BDAAC
            1    105  Blue        10      4      1       0  BDA.C
            3    102  Red          7      3      1       0  BD.AC
            4    104  Red          6      3      2       0  BDA..
            5    103  Red          5      2      2       0  .DAA.
            6    106  Red          0      0      5       0  .....

        POPULAR WRONG ANSWERS, in the master lettering
        Question  Key        Right  Blank  Double  Wrong (pupils)
               1  B              4      2       0
               2  D              5      1       0
               3  A or C         4      2       0
               4  withdrawn
               5  C              3      3       0

        SHEETS TO CHECK
        A mix-up is flagged if undoing it gets at least 3 more right. No score was changed.
        None.

        """,
      stderr: "scorer: lines that couldn't be scored: 1\n",
    }
  })
}
