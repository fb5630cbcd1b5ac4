# Contest answer line scorer

This command scores the answer sheets of a children's math contest, whose booklets shuffle the
questions and choices. It prints the results, each question's popular wrong answers, and the sheets
that would fit far better under another booklet or a one-row shift. Such a sheet is flagged for a
person to check against the paper. A flag never changes a score.

Build it in this folder, and then give it a contest file and a file of sheets:

    stet release -o out/scorer
    out/scorer example/contest.txt example/sheets.txt

That prints [example/report.txt](example/report.txt), which ends:

    Pupil 104 (line 4, booklet Red) has 4 right and scores 15.
      Wrong booklet code? Under Blue it would have 10 right and score 39.
    Pupil 105 (line 5, booklet Green) has 4 right and scores 15.
      Skipped row 3? With rows 4 to 12 moved up one it would have 10 right and score 40.

Without the second file, it reads the sheets from standard input. It exits with 0 if every sheet was
scored, even if some were flagged, with 1 if some lines couldn't be scored, with 2 for a bad option
or a file that it can't use, and with 3 if the report couldn't be written. An option that's given
twice is a bad option, even with the same value.

## The contest file
This file has the answer key and each booklet's shuffle. Here's a whole contest of three questions:

    choices 4               # A to D

    question 1 B 3          # B is right, for 3 points
    question 2 AC           # A or C is right, for 1 point
    question 3 withdrawn    # counts for nobody

    booklet Red
    row 1 1 ABCD
    row 2 2 ABCD
    row 3 3 ABCD

    booklet Blue
    row 1 3 DCBA
    row 2 1 CABD            # master question 1, whose choice C is printed as A, A as B, and so on
    row 3 2 BDAC

The questions are in the master order and lettering. Each booklet has a row for every question,
including the withdrawn ones.

## The sheets file
Here are two sheets for that three-question contest:

    101 Red  BC.
    102 Blue *CD

Each line has a pupil number, a booklet code and one character for each row of the booklet: a
letter, `.` or `-` for a blank, or `*` for a double mark. Letters and codes can be in either case.
A line that doesn't fit is listed as not scored, with the reason, and the others are still scored.

## Sheets from a scanner
If your scanner writes a space for a blank row, add `--space-blanks`:

    out/scorer --space-blanks example/contest.txt example/scanned_sheets.txt

That prints the same report as the first example. These two of its sheets are read as `AB.DBCABBCAB`
and `.BDAB.ADBCCA`:

    105 Green AB DBCABBCAB
    106 Blue   BDAB ADBCCA

Each space is one row. `.` and `-` are still blanks, but a tab isn't. A line that's scored without
the option is read the same with it.

The scanner pads each booklet code to the length of the contest's longest, writes one space more and
then a character for each row, and writes nothing after the last row. Every booklet in the contest
file counts toward the longest code, even one that nobody used. A gap with tabs ends at its last tab.

If a line has a mark for every row, with no spaces between them, the spaces around them aren't rows.
On any other line, each space between the marks or straight after the last one is a row. Blank rows
at the top run into the gap, so they depend on how the line ends:

1. If a space comes straight after the last mark, every space after the gap is a row.
2. If none does, a short line takes the rows that it lacks from the spaces after the gap, so long as
   there are enough.
3. A line with no marks is all blank if it ends in a space for each row, after a gap of any width.

So the gap is never taken for rows before a mark. In the example's contest,
`"106 Blue  BDAB ADBCCA"` has only 11 answers and isn't scored, and you'd mend it by typing `.` in the
row that's blank on the paper. `"106 Blue   BDAB ADBCCA "` has a stray space, and isn't scored
either. Its reason is "expected 12 answers, but found 13, counting the spaces at the end".

**Some damaged lines look just like good ones, and are scored with their answers moved,** perhaps
with no flag. One is a short line after a wider gap: `"101 Red    BDAACBADABB"` is read as
`.BDAACBADABB`, even if the paper has `BDAACBADABB.`. The command doesn't guess at those, so don't
change the gaps, or let an editor add or remove spaces at the ends of lines.

## The roster
To rank by group, and to catch lost sheets and mistyped pupil numbers, add a roster:

    out/scorer --roster example/roster.txt example/contest.txt example/sheets.txt

Each line has a pupil number, a one-word group and a name, separated by spaces or tabs:

    101 Seniors Ben Okafor
    104 Juniors Anna Marie Lee

The letters A to Z in a group can be in either case, and 007 is the same pupil as 7. There are no
comments. If a line has fewer than three words, a number that isn't all digits or an earlier line's
number, the command names that line, prints no report and exits with 2.

It does the same if two pupils seem to be on one line, as when joined files lack a line end, or lines
end in CR alone. So **a word of a name can't end in a digit from 0 to 9 if two or more words follow
it.** `Anna Lee 2` and `Ben 2 Okafor` are names, but `Anna 2 Marie Lee` is refused.

A group with a no-break space (U+00A0, U+2007 or U+202F) is refused too, though a name may have one.
But **a misspelled or forgotten group can't be told from a new group.** `104 Anna Marie Lee` puts
Marie Lee in the group Anna, so check the groups that the report names.

The example prints [example/roster_report.txt](example/roster_report.txt), which includes:

    Roster: 6 listed, 1 with no scored sheet. Sheets not on it: 1.

    NO SCORED SHEET
    Pupil 108 Omar Aziz (group Seniors): no sheet.

    RESULTS, group Seniors
    Place  Overall  Pupil  Name        Booklet  Score  Right  Blank  Double  In master order
        1        1    101  Ben Okafor  Red         39     10      0       0  BDAACBADABBD
        2        3    103  Dev Rao     Green       20      6      2       1  BDAA*BBDCB..

Place is within the group, and Overall is among all scored sheets. A sheet whose number isn't on the
roster, like 106 in the example, is still scored. It goes in a last table, and is flagged. A missing
or unlisted pupil doesn't change the exit code.

## Flags
A sheet is flagged if another booklet, or moving one run of its marks up or down a row, would get
enough more answers right. That's 5 for 11 to 16 questions that count, 6 for 17 to 24, and 7 for 25
to 32. `--min-gain N` sets it. Scored sheets that share a pupil number are flagged too.

**A flag gives the best fit, whose row and score may not be the pupil's, so mend a sheet from the
paper.** In the example's contest, `101 Red B.ACACBADACB` skipped row 2 and would have scored 33. Its
flag says "Skipped row 5?" and 36, because that gets more right.

This table shows how often simulated pupils are flagged. The example's contest has 12 questions, 4
choices and 3 booklets. The longer contests have 24 questions, 5 choices and 4 booklets.

| The pupil | The mix-up | In the example's contest | In the longer contests |
|-|-|-|-|
| gets 70% right | a wrong code | about 58% | at least 95% |
| gets 70% right | a row skipped in the first half | about 36% | at least 85% |
| gets half right | none | under 1% | at most 1% |
| only guesses | none | under 8% | at most 12% |

A weak sheet or a slip near the end leaves too little to go on, and a sheet with two mix-ups is
usually missed. A shorter contest catches fewer, and one with fewer choices or more booklets has more
false flags.

## What's proved, and what's tested
It's proved that the program doesn't crash unless memory runs out, and that its work comes to an end
once it has the files. The proofs take some of Stet's library code on trust. These rules are proved
too, for any contest that has been read, and any lines of sheets and of a roster:

- Every sheet's line is either scored as it's written, or refused for a problem that it really has.
- Each mark goes to its own question, and a blank is never confused with a double mark. A score is
  the sum of the points for the accepted answers in the booklet that the sheet names. So no flag
  changes it, and the same choices earn the same in every booklet.
- A place is one more than the number of higher scores, both overall and in a group.
- A mix-up is found exactly when another booklet or a one-row shift gets enough more right.
- An accepted roster has one pupil for each line that isn't empty, with no number repeated, no two
  pupils run together and no group with a no-break space. Each pupil is either ranked in their own
  group or found to have no scored sheet, and each scored sheet is in exactly one table.
- `--space-blanks` only turns spaces into dots, and the rules above hold of the line with those dots.
  It changes no line that's scored without it, and a scored line that gains spaces at its end keeps
  its answers or isn't scored.

The proofs stop before the report is put together. So it's only tested that the report prints the
right names, figures and flags beside each pupil and question, and that a roster changes no score,
overall place or mix-up flag. Counting a question's answers is proved, but gathering them from the
sheets is only tested. So are splitting the files into lines, reading the contest as its file gives
it, accepting a good roster, the reason for refusing a bad one, the options, the exit codes and the
rates under Flags. **It's only tested that `--space-blanks` takes the right spaces for rows,** so it
isn't proved that a scanned mark ends up in the row where the pupil put it.

The tests compare whole reports on small random contests with ones that are worked out separately.
They also check the scores and places of 100,000 sheets, and of sheets with 5,000 questions. To check
everything, run `stet prove --thorough` and then `stet test --thorough --scripts`.
