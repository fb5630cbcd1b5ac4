// These tests run the real main on a simulated machine.
import server/scenarios { CommandResult, run_command, write_file }
import ./command/running { refusal }
import ./fixtures { long_contest_text, five_question_contest_text, small_contest_text }

fn with_tool(scene: fn()) {
  files: [(Str, [u8])] = [("contest", small_contest_text), ("long", long_contest_text)]
  scenarios.run(main, autostart: false, files: files, scene)
}

const three_sheets: Str = "12 Red BA.D\n7 Blue AB*D\n\n030 blue .*AA\n"

const three_sheets_report: Str = """
  3 sheets scored, 0 not scored. 4 questions, 1 withdrawn. Full marks: 12.

  RESULTS
  Place  Pupil  Booklet  Score  Right  Blank  Double  In master order
      1      7  Blue        12      3      0       1  BC*D
      1     12  Red         12      3      1       0  BA.D
      3    030  Blue         0      0      1       1  *BB.

  POPULAR WRONG ANSWERS, in the master lettering
  Question  Key        Right  Blank  Double  Wrong (pupils)
         1  B              2      0       1
         2  A or C         2      0       0  B (1)
         3  withdrawn
         4  D              2      1       0

  SHEETS TO CHECK
  A mix-up is flagged if undoing it gets at least 3 more right. No score was changed.
  None.

  """

test "prints the report for a file or for standard input" with scenarios {
  with_tool(() => {
    write_file("sheets", three_sheets)
    write_file("windows", "\u{feff}" + three_sheets.replace("\n", "\r\n"))
    expected = CommandResult { stdout: three_sheets_report }
    expect run_command("contest sheets") == expected
    expect run_command("contest windows") == expected
    expect run_command("contest", input: three_sheets) == expected
    expect run_command("contest -", input: three_sheets) == expected
  })
}

// Windows programs often begin a file with a byte order mark, which `cat` leaves where it is.
test "scores the sheets of Windows files that were joined" with scenarios {
  with_tool(() => {
    first_room = "\u{feff}12 Red BA.D\r\n"
    second_room = "\u{feff}7 Blue AB*D\r\n\r\n030 blue .*AA\r\n"
    expect run_command("contest", input: first_room + second_room)
      == CommandResult { stdout: three_sheets_report }
  })
}

test "counts a wrong answer together across booklets" with scenarios {
  with_tool(() => {
    result = run_command("contest", input: "1 Red C...\n2 Blue .A..\n3 Blue .D..\n4 Red B...")
    expect result.stdout.contains(
      "  1  B              1      0       0  C (2), A (1)    more popular than the key\n"
    )
  })
}

test "a wrong booklet code is flagged, and the score stands" with scenarios {
  with_tool(() => {
    input = "1 Red ACACBDBD\n2 Red ABC.....\n"
    flagged = run_command("long", input: input)
    expect flagged.exit_code == 0
    expect flagged.stdout.contains("""
      Place  Pupil  Booklet  Score  Right  Blank  Double  In master order
          1      1  Red          3      2      0       0  ACACBDBD         check
          1      2  Red          3      3      5       0  ABC.....

      """)
    expect flagged.stdout.ends_with("""
      A mix-up is flagged if undoing it gets at least 4 more right. No score was changed.
      Pupil 1 (line 1, booklet Red) has 2 right and scores 3.
        Wrong booklet code? Under Blue it would have 8 right and score 12.

      """)

    unflagged = run_command("long --min-gain 7", input: input).stdout
    expect unflagged.ends_with("at least 7 more right. No score was changed.\nNone.\n")
    expect unflagged.cut_text("SHEETS TO CHECK").0
      == flagged.stdout.cut_text("SHEETS TO CHECK").0.replace("         check", "")
    expect run_command("long --min-gain 0").exit_code == 2
  })
}

test "a shift in either direction is flagged, and the score stands" with scenarios {
  with_tool(() => {
    expect run_command("long", input: "1 Red AB.CDABC\n2 Red ACDABCD.\n").stdout.ends_with("""
      Pupil 1 (line 1, booklet Red) has 2 right and scores 2.
        Skipped row 3? With rows 4 to 8 moved up one it would have 7 right and score 10.
      Pupil 2 (line 2, booklet Red) has 1 right and scores 1.
        Forgot a blank in row 2? With rows 2 to 7 moved down one it would have 7 right and score 11.

      """)
    expect run_command("long --min-gain 1", input: "1 Red ABCDAB.C").stdout
      .contains("Skipped row 7? With row 8 moved up one")
  })
}

test "sheets with the same pupil number are all scored and flagged" with scenarios {
  with_tool(() => {
    twice = run_command("contest", input: "7 Red B...\n70 Red ....\n007 Blue A...\n")
    expect twice.exit_code == 0
    expect twice.stdout.ends_with("""
      No score was changed.
      Pupil 007 (line 3, booklet Blue) has 1 right and scores 5.
        Wrong pupil number? It's also on line 1.
      Pupil 7 (line 1, booklet Red) has 1 right and scores 3.
        Wrong pupil number? It's also on line 3.

      """)
    expect run_command("contest", input: "7 Red ....\n".repeat(3)).stdout
      .ends_with("It's also on line 1 and 1 more.\n")
  })
}

test "with no sheets, there's only a summary" with scenarios {
  with_tool(() => {
    expect run_command("contest") == CommandResult {
      stdout: "0 sheets scored, 0 not scored. 4 questions, 1 withdrawn. Full marks: 12.\n",
    }
  })
}

test "lists the lines that it can't score, and scores the rest" with scenarios {
  with_tool(() => {
    bad_byte: [u8] = [0xff]
    input = concat(["1 Red BAD\n2 Red BAAD\n3 Red BA", bad_byte, "D\n4 \u{1b}[2J BAAD\n"])
    result = run_command("contest", input: input)
    expect result.exit_code == 1
    expect result.stderr == "scorer: lines that couldn't be scored: 3\n"
    expect result.stdout.starts_with("""
      1 sheet scored, 3 not scored. 4 questions, 1 withdrawn. Full marks: 12.

      NOT SCORED
      Line 1: 1 Red BAD
        expected 4 answers, but found 3
      Line 3: 3 Red BA\u{fffd}D
        row 3 has '\u{fffd}', but must have A to D, . for a blank or * for a double mark
      Line 4: 4 \u{fffd}[2J BAAD
        the booklet must be one of Red, Blue

      """)
    expect result.stdout.contains("    1      2  Red         12")
  })
}

test "exits with 1 if no line can be scored" with scenarios {
  with_tool(() => {
    expect run_command("contest", input: "1\tRed\tBAD\n") == CommandResult {
      exit_code: 1,
      stdout: """
        0 sheets scored, 1 not scored. 4 questions, 1 withdrawn. Full marks: 12.

        NOT SCORED
        Line 1: 1 Red BAD
          expected 4 answers, but found 3

        """,
      stderr: "scorer: lines that couldn't be scored: 1\n",
    }
  })
}

test "scores nothing if it can't use a file" with scenarios {
  with_tool(() => {
    write_file("bad", "choices 4\nquestion 1 E\n")
    write_file("short", "choices 4\nquestion 1 A\n")
    expect run_command("bad")
      == refusal("bad: line 2: the answers must be 'withdrawn', or different letters from A to D")
    expect run_command("short") == refusal("short: the file ends before any 'booklet' line")
    expect run_command("none") == refusal("none: no such file or folder")
    expect run_command("contest none") == refusal("\"none\": no such file or folder")
    expect run_command("").exit_code == 2
  })
}

test "a mistake in the contest file is told in full, and safely" with scenarios {
  with_tool(() => {
    code = "Red".repeat(100)
    write_file("bad", "choices 4\nquestion 1 A\nbooklet {code}\u{1b}\n")
    expect run_command("bad") == refusal("bad: line 3: booklet {code}\\x1b needs 1 row, but has 0")
  })
}

test "refuses a contest file that isn't UTF-8, even in a comment" with scenarios {
  with_tool(() => {
    bad_byte: [u8] = [0xe9]
    write_file("bad", concat(["# caf", bad_byte, "\n", small_contest_text]))
    expect run_command("bad") == refusal("bad: it isn't UTF-8 text")
  })
}

test "refuses a second roster" with scenarios {
  with_tool(() => {
    write_file("five", five_question_contest_text)
    write_file("juniors", "101 Juniors Anna Lee\n102 Juniors Ben Okafor\n")
    write_file("seniors", "103 Seniors Dev Rao\n")
    expect run_command("--roster juniors --roster seniors five", input: "103 Red BDAAC\n")
      == refusal("--roster was given twice (see --help)")
  })
}

// The options are taken from the help, so that a new one is tried too.
test "any option is accepted once, and refused twice" with scenarios {
  with_tool(() => {
    write_file("3", "")  // So 3 will do for a number or a file.
    var tried = List<Text>()
    for line in run_command("--help").stdout.lines() {
      if not line.starts_with("  --") { continue }
      (name, value) = line.trim().cut_text("  ").0.cut(' ')
      spellings: List<Text> = if value is none { [name] } else { ["{name} 3", "{name}=3"] }
      refused = refusal("{name} was given twice (see --help)")
      for first in spellings {
        expect run_command("{first} contest").exit_code == 0
        for second in spellings {
          expect run_command("{first} {second} contest") == refused
          expect run_command("{first} contest {second}") == refused
        }
      }

      tried.push(name)
    }

    expect tried.starts_with(["--min-gain", "--roster", "--space-blanks"])
  })
}

test "a value or a file's name is never taken for a repeated option" with scenarios {
  with_tool(() => {
    write_file("3", "")
    write_file("--space-blanks", three_sheets)
    expect run_command("--min-gain 3 --roster 3 contest 3").exit_code == 0
    expect run_command("--space-blanks contest -- --space-blanks")
      == CommandResult { stdout: three_sheets_report }
  })
}
