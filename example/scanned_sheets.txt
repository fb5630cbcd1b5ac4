101 Red   BDAACBADABBD
102 Blue  ADAABBAABBCA
103 Green  BDBB*BBBC D
104 Red   ABAABBCABCCA
105 Green AB DBCABBCAB
106 Blue   BDAB ADBCCA
