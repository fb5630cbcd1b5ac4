# Notes

## Open questions
None.

## Rules that must always hold
1. The same choices earn the same whole-number score in every booklet.
2. A pupil gets a question's points for any accepted answer, and for nothing else. A withdrawn
   question helps nobody and hurts nobody.
3. A suspected mix-up is only flagged. It never changes a score or a place.
4. A blank keeps its position, and is never taken for a double mark, nor a double mark for a blank.
5. No sheet vanishes. Each one is either scored or listed as not scored, with the reason.
6. A higher score always has a better place, and equal scores share a place. That holds among all
   scored sheets, and within each group.
7. A sheet is flagged as a mix-up exactly when another booklet or a one-row shift fits far better.
8. Every roster pupil is either in their own group's results or listed with no scored sheet, never
   both. Every scored sheet is in exactly one table.
9. A sheet's place in its group is one more than the number of higher scores in that group.
10. The roster never changes a score, an overall place, a mix-up flag or a count of answers.
11. Without `--space-blanks`, a space is never a blank.
12. A line that's scored without `--space-blanks` has the same answers and score with it.
13. Adding spaces to the end of a good scanner line never moves a mark. The line keeps its answers or
    isn't scored.
14. Two good roster lines that run together are never accepted as one pupil.

## Other rules
- A withdrawn question counts for nobody, and full marks drop by its points.
- A wrong answer costs nothing. It earns 0, as a blank and a double mark do.
- Sheets with the same pupil number are all scored, and all flagged.
- A tie uses up the next places, as in 1, 2, 2, 4, and is listed by pupil number.
- A pupil number is all digits. It's printed as written, and 007 is the same pupil as 7.
- A line that isn't scored doesn't count as a second use of its pupil number.
- A result whose pupil number or booklet code has over 30 characters, or whose name has over 60, is
  printed in full, but isn't lined up with the others.
- A line of the wrong length is never padded or cut. It isn't scored.
- A line with no gaps between its fields isn't scored.
- A sheet with an unknown booklet code, or a letter beyond the choices, isn't scored. An unknown
  code is listed with the codes that there are, and no booklet is suggested.
- On a sheet, a character that only looks right, such as a Cyrillic В for B or a no-break space, is
  neither accepted nor pointed out. Its line isn't scored.
- The sheets file and the roster have no comments, so that a stray `#` can't hide a sheet or a pupil.
- All three files are UTF-8, with lines that end in LF or CR LF. A byte order mark at the start of
  any line is ignored, so files can be joined.
- Only the letters A to Z in a booklet code or a group match in either case.
- Every question has the same number of choices, from 2 to 26. Points are 1 or more.
- A withdrawn question's line may keep its points, which are ignored.
- A double mark earns nothing, even where several answers are accepted.
- The Blank and Double counts in the results include withdrawn questions, and Right doesn't.
- The wrong answers count every scored sheet as marked, including flagged ones. A question is noted
  if one wrong answer was chosen more often than all its accepted answers together.
- "Far better" is a gain in right answers, not points, which the user can set. The default gain is
  the smallest whole number whose square is at least 1.5 times the questions that count, and is at
  least 3. It doesn't depend on the numbers of choices and booklets.
- A flagged sheet lists every booklet that gains enough, and only the best shift. Between shifts
  that gain the same, one that drops a blank row is preferred. The best fit is listed first, and
  equal fits are in the contest file's order, with the shift last.
- A shift is only tried in the booklet that the sheet names. Two mix-ups on one sheet aren't looked
  for.
- `--help` prints the help as soon as it's reached, so it isn't refused for being given twice.

With `--space-blanks`:
- A line of three words, whose third has a character for each row, is read as it is without the
  option, whatever spaces are around it.
- On any other line, each space between the marks or straight after the last one is a blank row.
- The gap before the marks is never rows. It ends at its last tab. With no tab, it's the spaces that
  pad the code to the length of the contest's longest, and one more. A narrower gap is accepted.
- If a space comes straight after the last mark, every space between the gap and the first mark is a
  row. A wrong length counts those too, and its reason ends ", counting the spaces at the end".
- Otherwise, a line that's short takes its first rows from the spaces between the gap and the first
  mark, if there are enough to make it fit. A wrong length is counted from the first mark.
- A line with no marks is all blank if it ends in a space for each row, after a gap of any width.
- A tab is never a blank. A line with a tab between two marks has too many fields, and isn't scored.

With a roster:
- It may be empty. It's refused if it can't be read or isn't UTF-8, or at its first line that has
  fewer than three words, a number that isn't all digits, an earlier line's number, a name that
  seems to hold a second pupil, or a group with a no-break space. If a line has several of those, the
  first is its reason.
- A name is its words joined by single spaces, and a group is printed as the roster first writes it.
  Neither can put a control character in the report.
- The summary counts the pupils listed, those with no scored sheet, and the scored sheets that aren't
  on the roster.
- Pupils with no scored sheet are listed in the roster's order, with their numbers as it writes them,
  even if no sheet was scored. Each has the first unscored line whose first word is their number.
- Each group with a scored sheet has a table, lined up by itself. The tables are in the order that
  the groups first appear in the roster.
- Sheets that share a roster pupil's number all appear under that name, and each takes a place.
- Sheets that aren't on the roster are in a last table, with an overall place but no other. They're
  flagged, with that as the first reason.
- The sheets to check are one list in the overall order, with names where there are any. The wrong
  answers are one table for all scored sheets.
- A missing or unlisted pupil doesn't change the exit code.
