# The winter contest.
choices 4

# question NUMBER ANSWERS POINTS
question 1 B 3
question 2 D 3
question 3 A 3
question 4 AC 3
question 5 C 4
question 6 B 4
question 7 withdrawn 4
question 8 D 4
question 9 A 5
question 10 C 5
question 11 B 5
question 12 D 5

booklet Red
row 1 1 ABCD
row 2 2 ABCD
row 3 3 ABCD
row 4 4 ABCD
row 5 5 ABCD
row 6 6 ABCD
row 7 7 ABCD
row 8 8 ABCD
row 9 9 ABCD
row 10 10 ABCD
row 11 11 ABCD
row 12 12 ABCD

booklet Blue
row 1 8 DCAB
row 2 12 CABD
row 3 4 CDAB
row 4 11 BDCA
row 5 9 DACB
row 6 5 BCAD
row 7 10 BDCA
row 8 2 DABC
row 9 1 DBCA
row 10 7 DCAB
row 11 3 BDAC
row 12 6 BDCA

booklet Green
row 1 12 DACB
row 2 1 DBCA
row 3 2 ACBD
row 4 3 BADC
row 5 10 DBCA
row 6 5 CADB
row 7 4 CABD
row 8 6 DBCA
row 9 7 ABDC
row 10 9 ABCD
row 11 11 CBDA
row 12 8 BACD
