6 sheets scored, 0 not scored. 12 questions, 1 withdrawn. Full marks: 44.
Roster: 6 listed, 1 with no scored sheet. Sheets not on it: 1.

NO SCORED SHEET
Pupil 108 Omar Aziz (group Seniors): no sheet.

RESULTS, group Seniors
Place  Overall  Pupil  Name        Booklet  Score  Right  Blank  Double  In master order
    1        1    101  Ben Okafor  Red         39     10      0       0  BDAACBADABBD
    2        3    103  Dev Rao     Green       20      6      2       1  BDAA*BBDCB..

RESULTS, group Juniors
Place  Overall  Pupil  Name            Booklet  Score  Right  Blank  Double  In master order
    1        1    102  Cara Diaz       Blue        39     10      0       0  BDACCBCDABBD
    2        5    104  Anna Marie Lee  Red         15      4      0       0  ABAABBCABCCA     check
    2        5    105  Eli Stone       Green       15      4      1       0  B.CCDBBACBCD     check

RESULTS, not on the roster
Place  Overall  Pupil  Name  Booklet  Score  Right  Blank  Double  In master order
    -        3    106  -     Blue        20      5      2       0  BCAB.BA.ABBA     check

POPULAR WRONG ANSWERS, in the master lettering
Question  Key        Right  Blank  Double  Wrong (pupils)
       1  B              5      0       0  A (1)
       2  D              3      1       0  B (1), C (1)
       3  A              5      0       0  C (1)
       4  A or C         5      0       0  B (1)
       5  C              2      1       1  B (1), D (1)
       6  B              6      0       0
       7  withdrawn
       8  D              3      1       0  A (2)
       9  A              3      0       0  C (2), B (1)
      10  C              1      0       0  B (5)           more popular than the key
      11  B              3      1       0  C (2)
      12  D              3      1       0  A (2)

SHEETS TO CHECK
A mix-up is flagged if undoing it gets at least 5 more right. No score was changed.
Pupil 106 (line 6, booklet Blue) has 5 right and scores 20.
  Wrong pupil number? It isn't on the roster.
Pupil 104 Anna Marie Lee (line 4, booklet Red) has 4 right and scores 15.
  Wrong booklet code? Under Blue it would have 10 right and score 39.
Pupil 105 Eli Stone (line 5, booklet Green) has 4 right and scores 15.
  Skipped row 3? With rows 4 to 12 moved up one it would have 10 right and score 40.
