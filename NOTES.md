# Notes

## Open questions
None.

## Rules that must always hold
1. The same choices earn the same whole-number score in every booklet.
2. A pupil gets a question's points for any accepted answer. A wrong answer, a blank and a double
   mark earn 0, and a withdrawn question helps nobody and hurts nobody.
3. A sheet is flagged as a mix-up exactly when another booklet or a one-row shift fits far better. A
   flag never changes a score or a place.
4. A blank keeps its position, and is never taken for a double mark, nor a double mark for a blank.
5. No sheet vanishes. Each one is either in exactly one table of results, or listed as not scored,
   with the reason.
6. A sheet's place is one more than the number of higher scores, as in 1, 2, 2, 4. That holds among
   all scored sheets, and within each group.
7. Every roster pupil is either in their own group's results or listed with no scored sheet, never
   both.
8. Two good roster lines that run together are never accepted as one pupil.
9. The roster never changes a score, an overall place, a mix-up flag or a count of answers.
10. A space is a blank only with `--space-blanks`, and a line that's scored without that option has
    the same answers and score with it.
11. Adding spaces to the end of a good scanner line never moves a mark. The line keeps its answers or
    isn't scored.

## Other rules
These are the ones that neither SPEC.md nor README.md gives.

### Options and files
- `--help` prints the help as soon as it's reached, so it isn't refused for being given twice.
- All three files are UTF-8, with lines that end in LF or CR LF. A byte order mark at the start of
  any line is ignored, so files can be joined.
- A contest file or a roster that isn't UTF-8 is refused.
- The sheets file has no comments, so that a stray `#` can't hide a sheet.

### The contest
- Every question has the same number of choices, from 2 to 26. Points are 1 or more.
- A withdrawn question's line may keep its points, which don't count toward full marks.
- Only the letters A to Z in a booklet code match in either case.

### Sheets
- A pupil number is all digits, and is printed as written.
- A line of the wrong length is never padded or cut. It isn't scored, and nor is a line with no gaps
  between its fields.
- A sheet with an unknown booklet code, or a letter beyond the choices, isn't scored. An unknown
  code is listed with the codes that there are, and no booklet is suggested.
- A character that only looks right, such as a Cyrillic В for B or a no-break space, is neither
  accepted nor pointed out. Its line isn't scored.

### Sheets with `--space-blanks`
- A gap that's narrower than the scanner's is accepted.
- Unless a space comes straight after the last mark, a wrong length is counted from the first mark.
- A line with a tab between two marks has too many fields, and isn't scored.

### Results
- A tie is listed by pupil number.
- The Blank and Double counts include withdrawn questions, and Right doesn't.
- A result whose pupil number or booklet code has over 30 characters, or whose name has over 60, is
  printed in full, but isn't lined up with the others.
- The wrong answers count every scored sheet as marked, including flagged ones. A question is noted
  if one wrong answer was chosen more often than all its accepted answers together.

### Flags
- The default gain is the smallest whole number whose square is at least 1.5 times the questions that
  count, and is at least 3. It doesn't depend on the numbers of choices and booklets.
- A flagged sheet lists every booklet that gains enough, and only the best shift. Between shifts
  that gain the same, one that drops a blank row is preferred. The best fit is listed first, and
  equal fits are in the contest file's order, with the shift last.
- A shift is only tried in the booklet that the sheet names.
- A line that isn't scored doesn't count as a second use of its pupil number.
- The sheets to check are one list in the overall order, with names where there are any. If a sheet
  isn't on the roster, that's its first reason.

### The roster
- It may be empty.
- It's refused at its first bad line. The reason is the first of these that the line has: too few
  words, a number that isn't all digits, an earlier line's number, a second pupil, or a no-break
  space in the group.
- A name is its words joined by single spaces, and a group is printed as the roster first writes it.
  Neither can put a control character in the report.
- The summary's "Sheets not on it" counts only scored sheets.
- Pupils with no scored sheet are listed in the roster's order, with their numbers as it writes them,
  even if no sheet was scored. Each has the first unscored line whose first word is their number.
- Each group with a scored sheet has a table, lined up by itself. The tables are in the order that
  the groups first appear in the roster.
- Sheets that share a roster pupil's number all appear under that name, and each takes a place.
- A sheet that isn't on the roster has an overall place, but no other.
