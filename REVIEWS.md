# Reviews

## 2027-01-07, at 1614de9
**No bug found.** Some cases that could hurt a pupil are listed below, for the owner to decide.

### What was tried
- The 14 given cases, which pass.
- 1,500 drawn contests with rosters, against a model written for this review: scores, both places,
  wrong answers, missing pupils and every flag, with each shift redone from the report's own words.
  They had 1 to 30 questions, 2 to 26 choices, odd and long codes and numbers, spaces for blanks in
  any row, tabs and CR LF. All agreed.
- Scanner lines with wide, narrow and mixed gaps, stray or lost spaces, and missing fields.
- The example's contest and scanned sheets cut short at every byte, which never gave a wrong score.
  Doubled, joined, linked, piped, CR-only and UTF-16 files, the report fed back in, closed streams,
  control characters in names, and full marks at the largest number and one over it.
- Size: 200,000 sheets, also all with one pupil number; 2,000 booklets; 20,000 questions. Each took
  under 4 s.
- The rates under Flags in README.md, on 20,000 new sheets each. They hold: 98%, 87%, 0.05% and 11%.

### For the owner to decide
Worst first. The examples use the ticket's five-question contest, with booklets Red and Blue.

1. **With `--space-blanks`, one extra space can move all of a sheet's answers, without warning.**
   Both ways are open questions in NOTES.md. Each line below is scored with no flag, and exit code 0.
   - A stray space at the end of a line whose first row is blank. `"101 Red   DAAC"` is `.DAAC` and
     scores 9, but `"101 Red   DAAC "` is `DAAC.` and scores 3.
   - A wider gap, on a line that lost its last space. `"102 Red   BD A"`, meant as `BD.A.` for 3,
     is `.BD.A` and scores 0. So is any line that's typed one mark short after such a gap.

   A strong sheet in a longer contest does get a flag, but it reads as the pupil's slip, as in
   "Skipped row 1?". Should the report point out the lines whose first row had to be guessed?
2. **A roster pupil can disappear into another's name.** Join two rosters when the first has no line
   end after its last line, and you get `101 Juniors Anna Lee102 Juniors Ben Okafor`. That's accepted
   as one pupil. If Ben's sheet is lost, the report says "0 with no scored sheet", and only Anna's odd
   name shows it. A roster whose lines end in CR alone is read as one pupil too. The same slips in the
   sheets file are listed as not scored. Should such a roster be refused?
3. **With `--space-blanks`, a blank first row isn't scored if a shorter code isn't padded.**
   `"101 Red  BDAA"`, meant as `.BDAA`, gives "expected 5 answers, but found 4". NOTES.md assumes that
   the scanner pads, as the ticket's sample does, but three of the ticket's six cases have `Red` and
   one space in a contest that also has Blue. If the scanner writes that, these lines need retyping.
4. **A sheet that's scanned twice takes two places.** With `101 Red BDAAC` twice and `102 Red BDAA.`,
   pupil 102 is third of two children. Both copies are flagged, and both count in the wrong answers.
5. **A slip in a roster's group makes a new group, with its own first place.** A no-break space after
   `Juniors` in `102 Juniors Ben Okafor` gives the group "Juniors Ben", which a score of 0 wins. A line
   with no group, `101 Anna Marie Lee`, gives the group "Anna". Only the extra table shows it.
