// Helpers for main.tests and the tests in this folder, which run the real main on a simulated
// machine.
import server/scenarios { CommandResult, run_command, write_file }
import ../fixtures { five_question_contest_text }
import ../main

// The machine starts with one file, named "contest".
pub fn on_machine(contest: [u8], scene: fn()) {
  scenarios.run(main.main, autostart: false, files: [("contest", contest)], scene)
}

// Gives the command the sheets in a file and then on standard input, and expects the same of both.
pub fn run_scorer(
  sheets: [u8],
  contest: [u8] = five_question_contest_text,
  roster: [u8]? = none,
  options: Str = "",
) -> CommandResult {
  var result = CommandResult {}
  on_machine(contest, () => {
    var arguments = copy options
    if roster is some(text) {
      write_file("roster", text)
      arguments.add(" --roster roster")
    }

    write_file("sheets", sheets)
    result = run_command("{arguments} contest sheets")
    expect run_command("{arguments} contest", input: sheets) == result
  })

  result
}

// Returns the report, and expects the command to succeed.
pub fn report_for(
  sheets: Str,
  contest: Str = five_question_contest_text,
  roster: [u8]? = none,
  options: Str = "",
) -> Text {
  result = run_scorer(sheets, contest, roster, options)
  expect (result.exit_code, result.stderr) == (0, "")
  result.stdout
}

pub fn refusal(message: Str) -> CommandResult {
  CommandResult { exit_code: 2, stderr: "scorer: {message}\n" }
}
