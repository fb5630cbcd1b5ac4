// The command's options, and how it reads its files. The tests of what it prints are in command/.
import server/scenarios { CommandResult, run_command, write_file }
import ./command/running { on_machine, refusal, run_scorer }
import ./fixtures { five_question_contest_text, small_contest_text }

with scenarios

const three_sheets: Str = "12 Red BA.D\n7 Blue AB*D\n\n030 blue .*AA\n"

const three_sheets_report: Str = """
  3 sheets scored, 0 not scored. 4 questions, 1 withdrawn. Full marks: 12.

  RESULTS
  Place  Pupil  Booklet  Score  Right  Blank  Double  In master order
      1      7  Blue        12      3      0       1  BC*D
      1     12  Red         12      3      1       0  BA.D
      3    030  Blue         0      0      1       1  *BB.

  POPULAR WRONG ANSWERS, in the master lettering
  Question  Key        Right  Blank  Double  Wrong (pupils)
         1  B              2      0       1
         2  A or C         2      0       0  B (1)
         3  withdrawn
         4  D              2      1       0

  SHEETS TO CHECK
  A mix-up is flagged if undoing it gets at least 3 more right. No score was changed.
  None.

  """

test "prints the report for a file or for standard input" {
  on_machine(small_contest_text, () => {
    write_file("sheets", three_sheets)
    write_file("windows", "\u{feff}" + three_sheets.replace("\n", "\r\n"))
    expected = CommandResult { stdout: three_sheets_report }
    expect run_command("contest sheets") == expected
    expect run_command("contest windows") == expected
    expect run_command("contest", input: three_sheets) == expected
    expect run_command("contest -", input: three_sheets) == expected
  })
}

// Windows programs often begin a file with a byte order mark, which `cat` leaves where it is.
test "scores the sheets of Windows files that were joined" {
  first_room = "\u{feff}12 Red BA.D\r\n"
  second_room = "\u{feff}7 Blue AB*D\r\n\r\n030 blue .*AA\r\n"
  expect run_scorer(first_room + second_room, small_contest_text)
    == CommandResult { stdout: three_sheets_report }
}

test "scores nothing if it can't use a file" {
  on_machine(small_contest_text, () => {
    write_file("bad", "choices 4\nquestion 1 E\n")
    write_file("short", "choices 4\nquestion 1 A\n")
    expect run_command("bad")
      == refusal("bad: line 2: the answers must be 'withdrawn', or different letters from A to D")
    expect run_command("short") == refusal("short: the file ends before any 'booklet' line")
    expect run_command("none") == refusal("none: no such file or folder")
    expect run_command("contest none") == refusal("\"none\": no such file or folder")
    expect run_command("").exit_code == 2
  })
}

test "a mistake in the contest file is told in full, and safely" {
  code = "Red".repeat(100)
  contest = "choices 4\nquestion 1 A\nbooklet {code}\u{1b}\n"
  expect run_scorer("", contest)
    == refusal("contest: line 3: booklet {code}\\x1b needs 1 row, but has 0")
}

test "refuses a booklet that has a question twice" {
  contest = five_question_contest_text.replace("\n\n", "\n").replace("row 4 2", "row 4 1")
  expect run_scorer("101 Red BDAAC\n", contest)
    == refusal("contest: line 17: question 1 is already in row 2")
}

test "refuses a contest file that isn't UTF-8, even in a comment" {
  bad_byte: [u8] = [0xe9]
  contest = concat(["# caf", bad_byte, "\n", small_contest_text])
  expect run_scorer("", contest) == refusal("contest: it isn't UTF-8 text")
}

test "refuses a second roster" {
  on_machine(five_question_contest_text, () => {
    write_file("juniors", "101 Juniors Anna Lee\n102 Juniors Ben Okafor\n")
    write_file("seniors", "103 Seniors Dev Rao\n")
    expect run_command("--roster juniors --roster seniors contest", input: "103 Red BDAAC\n")
      == refusal("--roster was given twice (see --help)")
  })
}

test "refuses a second --space-blanks" {
  on_machine(five_question_contest_text, () => {
    expect run_command("--space-blanks contest --space-blanks", input: "101 Red BDAAC\n")
      == refusal("--space-blanks was given twice (see --help)")
  })
}

// The options are taken from the help, so that a new one is tried too.
test "any option is accepted once, and refused twice" {
  on_machine(small_contest_text, () => {
    write_file("3", "")  // So 3 will do for a number or a file.
    var tried = List<Text>()
    for line in run_command("--help").stdout.lines() {
      if not line.starts_with("  --") { continue }
      (name, value) = line.trim().cut_text("  ").0.cut(' ')
      spellings: List<Text> = if value is none { [name] } else { ["{name} 3", "{name}=3"] }
      refused = refusal("{name} was given twice (see --help)")
      for first in spellings {
        expect run_command("{first} contest").exit_code == 0
        for second in spellings {
          expect run_command("{first} {second} contest") == refused
          expect run_command("{first} contest {second}") == refused
        }
      }

      tried.push(name)
    }

    expect tried.starts_with(["--min-gain", "--roster", "--space-blanks"])
  })
}

test "a value or a file's name is never taken for a repeated option" {
  on_machine(small_contest_text, () => {
    write_file("3", "")
    write_file("--space-blanks", three_sheets)
    expect run_command("--min-gain 3 --roster 3 contest 3").exit_code == 0
    expect run_command("--space-blanks contest -- --space-blanks")
      == CommandResult { stdout: three_sheets_report }
  })
}
