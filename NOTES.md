# Notes

## Open questions
The spec is a short brief, so these were decided without the owner.

- **What is a withdrawn question worth?** It counts for nobody, and the top score drops. Giving
  everyone its points instead would leave the places as they are.
- **Does a wrong answer cost points?** No. A wrong answer, a blank and a double mark all earn 0.
- **What if two sheets have the same pupil number?** Both are scored and both are flagged, since one
  child's slip of the pen shouldn't cost another child a score.
- **How much is "far better"?** It's a number of extra right answers that grows with the contest, as
  luck does, and the user can set it. The default is 6 for 24 questions.
- **Should that default allow for the numbers of choices and booklets?** It doesn't. With 24
  questions, about 12% of pure guessers are flagged with 5 choices and 4 booklets, 21% with 3
  choices, and 26% with 5 choices and 20 booklets. A higher default would miss more real slips. With
  12 questions, only about 40% of the early skipped rows of a pupil who gets 70% right are caught.
- **Should two mix-ups on one sheet be looked for?** They aren't, as the spec says another booklet
  or a one-row shift. With 24 questions and 70% right, about 25% of sheets with a wrong code and a
  skipped row are flagged, and 15% with two skipped rows. Looking would add false flags.
- **Should a sheet with an unknown code say which booklet fits?** It doesn't. It's listed as not
  scored, with the codes that there are.
- **Does the owner's scanner write a blank as a space, or leave no gaps between the fields?** Such
  lines aren't scored. Reading them would need the position of each column.
- **Should characters that only look right be accepted, or pointed out?** A Cyrillic В for B or a
  no-break space leaves the line not scored, with a reason that can look untrue on the screen.

## Rules that must always hold
1. The same choices earn the same whole-number score in every booklet.
2. A pupil gets a question's points for any accepted answer, and for nothing else. A withdrawn
   question helps nobody and hurts nobody.
3. A suspected mix-up is only flagged. It never changes a score or a place.
4. A blank keeps its position, and is never taken for a double mark, nor a double mark for a blank.
5. No sheet vanishes. Each one is either scored or listed as not scored, with the reason.
6. A higher score always has a better place, and equal scores share a place.
7. A sheet is flagged as a mix-up exactly when another booklet or a one-row shift fits far better.

## Other rules
- A tie uses up the next places, as in 1, 2, 2, 4, and is listed by pupil number.
- A pupil number is all digits. It's printed as written, and 007 is the same pupil as 7.
- A line that isn't scored doesn't count as a second use of its pupil number.
- A result whose pupil number or booklet code has over 30 characters is printed in full, but isn't
  lined up with the others.
- A space is never a blank, and a line of the wrong length is never padded or cut. It isn't scored.
- A sheet with an unknown booklet code, or a letter beyond the choices, isn't scored.
- The sheets file has no comments, so that a stray `#` can't hide a sheet.
- Both files are UTF-8, with lines that end in LF or CR LF. A byte order mark at the start of any
  line is ignored, so files can be joined.
- Only the letters A to Z in a booklet code match in either case.
- Every question has the same number of choices, from 2 to 26. Points are 1 or more.
- A withdrawn question's line may keep its points, which are ignored.
- A double mark earns nothing, even where several answers are accepted.
- The Blank and Double counts in the results include withdrawn questions, and Right doesn't.
- The wrong answers count every scored sheet as marked, including flagged ones. A question is noted
  if one wrong answer was chosen more often than all its accepted answers together.
- Fit is judged by right answers, not points. The default gain is the smallest whole number whose
  square is at least 1.5 times the questions that count, and is at least 3.
- A flagged sheet lists every booklet that gains enough, and only the best shift. Between shifts
  that gain the same, one that drops a blank row is preferred. The best fit is listed first, and
  equal fits are in the contest file's order, with the shift last.
- A shift is only tried in the booklet that the sheet names.
