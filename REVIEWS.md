# Reviews
The owner has settled every case in the two reviews of 2027-01-07. README.md and NOTES.md say what
the program does today.

## 2027-01-07, at 1614de9
**No bug found.** Some cases that could hurt a pupil are listed below, for the owner to decide.

### What was tried
- The 14 given cases, which pass.
- 1,500 drawn contests with rosters, against a model written for this review: scores, both places,
  wrong answers, missing pupils and every flag, with each shift redone from the report's own words.
  They had 1 to 30 questions, 2 to 26 choices, odd and long codes and numbers, spaces for blanks in
  any row, tabs and CR LF. All agreed.
- Scanner lines with wide, narrow and mixed gaps, stray or lost spaces, and missing fields.
- The example's contest and scanned sheets cut short at every byte, which never gave a wrong score.
  Doubled, joined, linked, piped, CR-only and UTF-16 files, the report fed back in, closed streams,
  control characters in names, and full marks at the largest number and one over it.
- Size: 200,000 sheets, also all with one pupil number; 2,000 booklets; 20,000 questions. Each took
  under 4 s.
- The rates under Flags in README.md, on 20,000 new sheets each. They hold: 98%, 87%, 0.05% and 11%.

### For the owner to decide
Worst first. The examples use the ticket's five-question contest, with booklets Red and Blue.

1. **With `--space-blanks`, one extra space can move all of a sheet's answers, without warning.**
   Both ways are open questions in NOTES.md. Each line below is scored with no flag, and exit code 0.
   - A stray space at the end of a line whose first row is blank. `"101 Red   DAAC"` is `.DAAC` and
     scores 9, but `"101 Red   DAAC "` is `DAAC.` and scores 3.
   - A wider gap, on a line that lost its last space. `"102 Red   BD A"`, meant as `BD.A.` for 3,
     is `.BD.A` and scores 0. So is any line that's typed one mark short after such a gap.

   A strong sheet in a longer contest does get a flag, but it reads as the pupil's slip, as in
   "Skipped row 1?". Should the report point out the lines whose first row had to be guessed?
2. **A roster pupil can disappear into another's name.** Join two rosters when the first has no line
   end after its last line, and you get `101 Juniors Anna Lee102 Juniors Ben Okafor`. That's accepted
   as one pupil. If Ben's sheet is lost, the report says "0 with no scored sheet", and only Anna's odd
   name shows it. A roster whose lines end in CR alone is read as one pupil too. The same slips in the
   sheets file are listed as not scored. Should such a roster be refused?
3. **With `--space-blanks`, a blank first row isn't scored if a shorter code isn't padded.**
   `"101 Red  BDAA"`, meant as `.BDAA`, gives "expected 5 answers, but found 4". NOTES.md assumes that
   the scanner pads, as the ticket's sample does, but three of the ticket's six cases have `Red` and
   one space in a contest that also has Blue. If the scanner writes that, these lines need retyping.
4. **A sheet that's scanned twice takes two places.** With `101 Red BDAAC` twice and `102 Red BDAA.`,
   pupil 102 is third of two children. Both copies are flagged, and both count in the wrong answers.
5. **A slip in a roster's group makes a new group, with its own first place.** A no-break space after
   `Juniors` in `102 Juniors Ben Okafor` gives the group "Juniors Ben", which a score of 0 wins. A line
   with no group, `101 Anna Marie Lee`, gives the group "Anna". Only the extra table shows it.

## 2027-01-07, second review, at 3f3f140
**No bug found.** This review looked where the one above didn't. Its cases are still open, and there
are five more below.

### What was tried
- README.md's own commands, on a release from a fresh clone. Both example reports match.
- 32 command lines: options that are repeated, last, cut short or out of range, swapped files, folders,
  empty and odd file names, all three files as pipes, slow input and a full disk.
- 33 changes to the contest file: odd numbers, ways to write several answers or to withdraw a question,
  `#` in a code, and lost or repeated rows. Each was read rightly, or refused with a line number.
- 160,000 drawn sheets in the example's contest, 120,000 of them with a wrong code, a skipped row or a
  forgotten blank put in. Every one was flagged where undoing it gains 5 right answers.
- All 65,536 lines that the ticket's scanner can write for its contest, with `.` and `-` too. Each
  score agrees with separate marking, and the report is the same as with dots.
- Scanner lines with a blank pupil number or code, a form feed, Ctrl-Z or a doubled CR. Wide, combining
  and right-to-left names.
- Rosters of 100,000, with every sheet flagged, refused or unlisted, a group for each pupil, or every
  name overlong. Each took under 1 s.

### For the owner to decide
Worst first. Cases 1 and 3 use example/contest.txt, and the others the ticket's five-question contest.

1. **In a contest as short as the example, most slipped rows aren't flagged.** `101 Red BDAACBA.DACB`
   knew every answer but skipped row 8. It scores 20 where it would have had 39, and the sheets to
   check are "None." README.md says that a shorter contest catches fewer, but only gives the rates for
   24 questions, 95% and 85%. With these 12, a pupil who gets 70% right was flagged for 55% of wrong
   codes, and in the first half for 33% of skipped rows and 39% of forgotten blanks. With no mix-up, 1
   such pupil in 10,000 was flagged. `--min-gain 4` catches this sheet. Should the default be lower?
2. **Two swapped letters in a booklet's row cost its pupils the question, without warning.** Type
   Blue's `row 3 5 BDAC` as `BDCA`. Of four perfect sheets, two `Red BDAAC` score 10 and two
   `Blue DCDAC` score 6. Question 5 only shows "A (2)", with no note, as the wrong answers aren't split
   by booklet. The program can't know what was printed. Should it note a question that one booklet
   alone gets wrong?
3. **A flag can name the wrong row, and too high a score.** `101 Red B.ACACBADACB` skipped row 2, and
   meant `BACACBADACB.` for 33. The flag says "Skipped row 5?" and 36, though row 5 has a mark and row 2
   is the only blank. That's the best shift, as NOTES.md has it, but someone may mend a score from it.
   Of the flagged skips by pupils who get 70% right, 6% named another row, and 17% gave another score.
4. **A second `--roster` replaces the first, without warning.** Take `--roster juniors.txt --roster
   seniors.txt`, with pupils 101 and 102 in the first, 103 in the second, and a sheet for 103 alone. The
   report says "1 listed, 0 with no scored sheet". A junior's sheet would be flagged as not on the
   roster. Should the repeat be refused?
5. **With `--space-blanks`, a booklet that nobody used can stop lines being scored.** `"101 Red   DAAC"`
   and `"102 Blue  CDAC"` score 9 and 7. Add a booklet `Spare` to the contest file, and both give
   "expected 5 answers, but found 4". It's another side of the first open question in NOTES.md.
