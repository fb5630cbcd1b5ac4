// The report without a roster: its summary, unscored lines, results and wrong answers.
import server/scenarios { CommandResult }
import ../fixtures { small_contest_text }
import ./running { run_scorer }

with scenarios

test "with no sheets, there's only a summary" {
  expect run_scorer("", small_contest_text) == CommandResult {
    stdout: "0 sheets scored, 0 not scored. 4 questions, 1 withdrawn. Full marks: 12.\n",
  }
}

test "empty lines aren't sheets" {
  expect run_scorer("\n \t\n") == CommandResult {
    stdout: "0 sheets scored, 0 not scored. 5 questions, 1 withdrawn. Full marks: 10.\n",
  }
}

test "counts a wrong answer together across booklets" {
  result = run_scorer("1 Red C...\n2 Blue .A..\n3 Blue .D..\n4 Red B...", small_contest_text)
  expect result.stdout.contains(
    "  1  B              1      0       0  C (2), A (1)    more popular than the key\n"
  )
}

test "lists the lines that it can't score, and scores the rest" {
  bad_byte: [u8] = [0xff]
  input = concat(["1 Red BAD\n2 Red BAAD\n3 Red BA", bad_byte, "D\n4 \u{1b}[2J BAAD\n"])
  result = run_scorer(input, small_contest_text)
  expect result.exit_code == 1
  expect result.stderr == "scorer: lines that couldn't be scored: 3\n"
  expect result.stdout.starts_with("""
    1 sheet scored, 3 not scored. 4 questions, 1 withdrawn. Full marks: 12.

    NOT SCORED
    Line 1: 1 Red BAD
      expected 4 answers, but found 3
    Line 3: 3 Red BA\u{fffd}D
      row 3 has '\u{fffd}', but must have A to D, . for a blank or * for a double mark
    Line 4: 4 \u{fffd}[2J BAAD
      the booklet must be one of Red, Blue

    """)
  expect result.stdout.contains("    1      2  Red         12")
}

test "exits with 1 if no line can be scored" {
  expect run_scorer("1\tRed\tBAD\n", small_contest_text) == CommandResult {
    exit_code: 1,
    stdout: """
      0 sheets scored, 1 not scored. 4 questions, 1 withdrawn. Full marks: 12.

      NOT SCORED
      Line 1: 1 Red BAD
        expected 4 answers, but found 3

      """,
    stderr: "scorer: lines that couldn't be scored: 1\n",
  }
}
