# Contest answer line scorer

Scores answer sheets from contest booklets that shuffle the questions and choices. It prints the
results, each question's popular wrong answers, and the sheets that would fit far better under
another booklet or a one-row shift. A flag is for a person to check against the paper, and never
changes a score.

    stet release -o out/scorer
    out/scorer example/contest.txt example/sheets.txt

That prints [example/report.txt](example/report.txt), which ends:

    Pupil 104 (line 4, booklet Red) has 4 right and scores 15.
      Wrong booklet code? Under Blue it would have 10 right and score 39.
    Pupil 105 (line 5, booklet Green) has 4 right and scores 15.
      Skipped row 3? With rows 4 to 12 moved up one it would have 10 right and score 40.

Without the second file, it reads the sheets from standard input. It exits with 0 if every sheet was
scored, even if some were flagged, with 1 if some lines couldn't be scored, with 2 for a bad option
or a file that it can't use, and with 3 if the report couldn't be written.

## The contest file
    choices 4               # A to D

    question 1 B 3          # B is right, for 3 points
    question 2 AC           # A or C is right, for 1 point
    question 3 withdrawn    # counts for nobody

    booklet Red
    row 1 1 ABCD
    row 2 2 ABCD
    row 3 3 ABCD

    booklet Blue
    row 1 3 DCBA
    row 2 1 CABD            # master question 1, whose choice C is printed as A, A as B, and so on
    row 3 2 BDAC

The questions are in the master order and lettering. Each booklet has a row for every question,
including the withdrawn ones.

## The sheets file
    101 Red  BC.
    102 Blue *CD

Each line has a pupil number, a booklet code and one character for each row of the booklet: a
letter, `.` or `-` for a blank, or `*` for a double mark. Letters and codes can be in either case.
A line that doesn't fit is listed as not scored, with the reason, and the others are still scored.

## Flags
A sheet is flagged if another booklet, or moving one run of its marks up or down a row, would get
enough more answers right. That's 5 for 11 to 16 questions that count, 6 for 17 to 24, and 7 for 25
to 32. `--min-gain N` sets it. Sheets that share a pupil number are flagged too.

In simulated contests of 24 questions with 5 choices and 4 booklets, a pupil who gets 70% right is
flagged for at least 95% of wrong codes, and 85% of rows skipped in the first half. With no mix-up,
at most 1% of pupils who get half right are flagged, and at most 12% of pure guessers. A weak sheet
or a slip near the end leaves too little to go on, and a sheet with two mix-ups may be missed.

## What's proved, and what's tested
Proved, for any contest once it's been read, and any lines of sheets:
- A contest is only accepted if its codes differ, each booklet has every question and choice once,
  and each question that counts has an answer that can be given.
- A sheet has the pupil, booklet and marks that its line spells. Such a line is always scored, and
  the problem that's found with any other line is one that it really has.
- The same choices earn the same score in every booklet.
- Each score is the sum of the points for the accepted answers, as marked, in the booklet that the
  sheet names. So no flag changes it, and a withdrawn question, a blank or a double mark earns 0.
- Each mark goes to its own question, where a blank stays a blank and a double mark a double mark.
- Every line that isn't empty is kept once, as a sheet or as not scored, and every sheet is ranked
  once. Its place is one more than the number of higher scores, and the best score is listed first.
- A question's right, blank and double counts are true. Each wrong answer that was given comes once,
  with its true count, most popular first, and an accepted one never does.
- A sheet has a mix-up flag exactly when some booklet or one-row shift gains enough. Every such
  booklet is listed, and so is the best shift, each with true figures. The default gain is as above.

Only tested: reading the contest file, repeated pupil numbers, the rates above, and printing the
report, which is compared line by line with one worked out by hand, on drawn contests. That the points can
be added up is checked when the contest file is read.
