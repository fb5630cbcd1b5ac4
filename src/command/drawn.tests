// Runs the command on random contests, sheets and rosters.
import random
import server/scenarios
import ../drawn_files
import ../model { SmallGain }
import ../report_model
import ./running { run_scorer }

with scenarios

// Runs the command on a drawn contest, checks all that it prints, and returns the report.
fn check_drawn_contest(
  seed: Int,
  min_gain: SmallGain?,
  has_roster: Bool,
  is_scanned: Bool = false,
) -> Text {
  var rng = random.new(seed)
  contest = model.draw_contest(edit rng)
  batch = drawn_files.draw_batch(edit rng, contest, is_scanned)
  roster = if has_roster { drawn_files.draw_roster(edit rng) } else { none }
  roster_file = roster.map(drawn => saved_in_parts(edit rng, drawn.file))
  var options: Text = if min_gain is some(gain) { "--min-gain {gain}" } else { "" }
  if is_scanned { options.add(" --space-blanks") }

  result = run_scorer(batch.file, contest.file, roster_file?.bytes, options)

  report_model.expect_report(result.stdout, contest, batch, roster, min_gain)
  expect (result.exit_code, result.stderr) == match batch.rejected.size {
    0 => (0, "")
    else => (1, "scorer: lines that couldn't be scored: {batch.rejected.size}\n")
  }

  result.stdout
}

test "prints the report that marking by hand gives" (seed: Int, min_gain: SmallGain?) {
  _ = check_drawn_contest(seed, min_gain, has_roster: false)
}

test "prints the report that ranking each group by hand gives" (seed: Int, min_gain: SmallGain?) {
  _ = check_drawn_contest(seed, min_gain, has_roster: true)
}

test "prints the report that marking a scanner's sheets by hand gives" (
  seed: Int,
  min_gain: SmallGain?,
  has_roster: Bool,
) {
  _ = check_drawn_contest(seed, min_gain, has_roster, is_scanned: true)
}

test "drawn contests reach each thing that a report can say" {
  var reports = ""
  for seed in 0..60 {
    for has_roster in [false, true] {
      reports.add(check_drawn_contest(seed, SmallGain.of(seed % 5), has_roster))
    }
  }

  phrases: List<Str> = [
    "expected a pupil number",
    "must be all digits",
    "must be one of",
    "but found",
    "but must have",
    " or ",
    "  withdrawn",
    "more popular than the key",
    "Wrong pupil number?",
    " more.",
    "Wrong booklet code?",
    "Skipped row",
    "Forgot a blank",
    "With row ",
    "With rows ",
    "None.",
    "Roster: 0 listed",
    " 0 with no scored sheet",
    "no sheet.",
    "wasn't scored.",
    "RESULTS, group JUNIORS",
    "RESULTS, not on the roster",
    "It isn't on the roster.\n  Wrong",
  ]
  expect phrases.filter(phrase => not reports.contains(phrase)) == []
}

// Cuts the text into files at some of its line ends, saves each as some editor would, and joins
// them again. A file may have no lines.
fn saved_in_parts(edit rng: random.Rng, text: Str) -> Text {
  var joined = "", line_end = "\n"
  for line in text.lines() {
    while rng.chance(0.3) {
      if rng.chance(0.5) { joined.add("\u{feff}") }
      line_end = if rng.chance(0.5) { "\r\n" } else { "\n" }
    }

    joined.add(line + line_end)
  }

  joined
}

test "how the files were saved and joined makes no difference" (seed: Int) {
  var rng = random.new(seed)
  contest = model.draw_contest(edit rng)
  batch = drawn_files.draw_batch(edit rng, contest)
  expected = run_scorer(batch.file, contest.file)
  expect run_scorer(batch.file, saved_in_parts(edit rng, contest.file)) == expected
  expect run_scorer(saved_in_parts(edit rng, batch.file), contest.file) == expected
}

// Puts `size` nines before some of the pupil numbers, and perhaps before a booklet's code. Returns
// the report, with each such run of nines cut to one character.
fn report_with_long_words(seed: Int, size: Size) -> Text {
  var rng = random.new(seed), input = ""
  contest = model.draw_contest(edit rng)
  batch = drawn_files.draw_batch(edit rng, contest)
  nines = "9".repeat(size)
  for line in batch.file.lines() {
    if rng.chance(0.3) { input.add(nines) }
    input.add("{line}\n")
  }

  code: Text = if rng.chance(0.5) { "{nines}k1" } else { "k1" }
  run_scorer(input.replace("k1", code), contest.file.replace("k1", code)).stdout.replace(nines, "~")
}

test "a long word only takes room where it's printed" (seed: Int) {
  expect report_with_long_words(seed, 100) == report_with_long_words(seed, 200)
}
