// scorer [--min-gain N] [--roster FILE] [--space-blanks] CONTEST [SHEETS]

must not panic

import cli
import io
import system
import ./contests { Contest }
import ./mixups { MinGain }
import ./report
import ./rosters { Roster }
import ./sheets
import ./text_files

// Scores a contest's answer sheets. SHEETS has a line such as "104 Red BD.A*C" for each sheet,
// where . is a blank and * is a double mark. Without SHEETS, it reads standard input.
data Options {
  contest: cli.File,
  sheets: cli.FileOrDash?,
  min_gain: MinGain?,  // flag a mix-up if undoing it gets at least N more right
  roster: cli.File?,   // rank by group, from lines such as "104 Juniors Anna Marie Lee"
  space_blanks: Bool,  // read a space in the answers as a blank, as a scanner writes it
}

Options is cli.Cli {
  contest as "CONTEST",
  sheets as "SHEETS",
  min_gain as "--min-gain N",
  roster as "--roster FILE",
  space_blanks as "--space-blanks"
}

const some_not_scored: u8 = 1
const bad_input: u8 = 2
const output_lost: u8 = 3

fn read_options() -> Options {
  options = cli.read<Options>("scorer", reject_repeats: true)

  // `reject_repeats` only covers the options that take a value.
  var seen = Set<Text>()
  for arg in Env.args() {
    if arg == "--" { break }
    if not arg.starts_with("--") { continue }
    if seen.has(arg) {
      fail cli.invalid("scorer", "{system.unquoted_line(arg)} was given twice")
    }

    seen.add(arg)
  }

  options
}

fn read_contest(file: cli.File) -> Contest { contests.parse(io.read_text(file.path())) }

fn read_roster(file: cli.File) -> Roster {
  rosters.parse_lines(text_files.lines(io.read_text(file.path())))
}

// Bytes that aren't UTF-8 only spoil their own line, which is then listed as not scored.
fn read_sheets(file: cli.FileOrDash?) -> Text {
  io.reader_or_stdin(file?.path()).read_all().utf8_lossy()
}

fn describe(mistake: contests.Mistake) -> LogLine {
  message = system.unquoted_line(mistake.message)
  if mistake.line is some(line) { "line {line}: {message}" } else { message }
}

fn main() -> u8 {
  options = read_options() catch e { return cli.report(e) }
  contest = read_contest(options.contest) catch e {
    reason: LogLine = match e {
      contests.Mistake(mistake) => describe(mistake)
      io.Error(cause) => "{cause.reason}"
    }

    return io.report(bad_input, "scorer: {options.contest}: {reason}")
  }

  var roster: Roster? = none
  if options.roster is some(file) {
    roster = read_roster(file) catch e {
      reason: LogLine = match e {
        rosters.BadLine(bad) => "line {bad.line}: {bad.problem.message}"
        io.Error(cause) => "{cause.reason}"
      }

      return io.report(bad_input, "scorer: {file}: {reason}")
    }
  }

  text = read_sheets(options.sheets) catch e { return io.report(bad_input, "scorer: {e}") }
  batch = sheets.parse_lines(contest, text_files.lines(text), options.space_blanks)
  min_gain = options.min_gain else mixups.default_min_gain(contest.questions)

  io.write_stdout(report.render(contest, batch, roster, min_gain)) catch e {
    return io.report(output_lost, "scorer: the report is incomplete: {e}")
  }

  if batch.rejected.is_empty() { return 0 }
  io.report(some_not_scored, "scorer: lines that couldn't be scored: {batch.rejected.size}")
}
