# Notes

## Open questions
The spec is a short brief, so these were decided without the owner.

- **What is a withdrawn question worth?** It counts for nobody, and the top score drops. Giving
  everyone its points instead would leave the places as they are.
- **Does a wrong answer cost points?** No. A wrong answer, a blank and a double mark all earn 0.
- **What if two sheets have the same pupil number?** Both are scored and both are flagged, since one
  child's slip of the pen shouldn't cost another child a score.
- **How much is "far better"?** It's a number of extra right answers that grows with the contest, as
  luck does, and the user can set it. The default is 6 for 24 questions.

## Rules that must always hold
1. The same choices earn the same whole-number score in every booklet.
2. A pupil gets a question's points for any accepted answer, and for nothing else. A withdrawn
   question helps nobody and hurts nobody.
3. A suspected mix-up is only flagged. It never changes a score or a place.
4. A blank keeps its position, and is never taken for a double mark, nor a double mark for a blank.
5. No sheet vanishes. Each one is either scored or listed as not scored, with the reason.
6. A higher score always has a better place, and equal scores share a place.
7. A sheet is flagged as a mix-up exactly when another booklet or a one-row shift fits far better.
