6 sheets scored, 0 not scored. 12 questions, 1 withdrawn. Full marks: 44.

RESULTS
Place  Pupil  Booklet  Score  Right  Blank  Double  In master order
    1    101  Red         39     10      0       0  BDAACBADABBD
    1    102  Blue        39     10      0       0  BDACCBCDABBD
    3    103  Green       20      6      2       1  BDAA*BBDCB..
    3    106  Blue        20      5      2       0  BCAB.BA.ABBA
    5    104  Red         15      4      0       0  ABAABBCABCCA     check
    5    105  Green       15      4      1       0  B.CCDBBACBCD     check

POPULAR WRONG ANSWERS, in the master lettering
Question  Key        Right  Blank  Double  Wrong (pupils)
       1  B              5      0       0  A (1)
       2  D              3      1       0  B (1), C (1)
       3  A              5      0       0  C (1)
       4  A or C         5      0       0  B (1)
       5  C              2      1       1  B (1), D (1)
       6  B              6      0       0
       7  withdrawn
       8  D              3      1       0  A (2)
       9  A              3      0       0  C (2), B (1)
      10  C              1      0       0  B (5)           more popular than the key
      11  B              3      1       0  C (2)
      12  D              3      1       0  A (2)

SHEETS TO CHECK
A mix-up is flagged if undoing it gets at least 5 more right. No score was changed.
Pupil 104 (line 4, booklet Red) has 4 right and scores 15.
  Wrong booklet code? Under Blue it would have 10 right and score 39.
Pupil 105 (line 5, booklet Green) has 4 right and scores 15.
  Skipped row 3? With rows 4 to 12 moved up one it would have 10 right and score 40.
