#!/bin/sh
# The spec sets no limits, so this tries far more pupils, and then far more questions, than a math
# circle would have. Each pupil's score and place are compared with ones that awk works out.
set -eu

# Prints each sheet's pupil, booklet and score. Every question has one answer, for one point.
mark_by_hand() {
  awk '$1 == "question" { master[$2] = $3 }
    $1 == "booklet" { code = $2 }
    $1 == "row" { key[code, $2] = substr("ABCDE", index($4, master[$3]), 1) }
    FILENAME == "sheets" {
      score = 0
      for (r = length($3); r > 0; r--) score += substr($3, r, 1) == key[$2, r]
      print $1, $2, score
    }' contest sheets
}

try_size() {
  awk -v questions="$2" 'BEGIN {
    print "choices 5"
    for (q = 1; q <= questions; q++) print "question", q, substr("ABCDE", int(rand() * 5) + 1, 1)
    for (b = 0; b < 4; b++) {
      print "booklet", b
      for (r = 1; r <= questions; r++)
        print "row", r, (r + 7 * b) % questions + 1, substr("ABCDEABCD", (r * b) % 5 + 1, 5)
    }
  }' > contest
  awk -v pupils="$1" -v questions="$2" 'BEGIN {
    for (p = 0; p < pupils; p++) {
      printf "%d %d ", p, p % 4
      for (q = 0; q < questions; q++) printf "%s", substr("ABCDE.*", int(rand() * 7) + 1, 1)
      print ""
    }
  }' > sheets

  start=$(date +%s)
  "$PROGRAM" contest sheets > out
  echo "$1 sheets of $2 questions took $(( $(date +%s) - start )) s"
  head -n 1 out | tr -d , | grep -q "^$1 sheets scored 0 not scored"

  mark_by_hand | sort -k3,3nr -k1,1n |
    awk 'NR == 1 || $3 != above { place = NR; above = $3 } { print place, $0 }' > expected
  awk '/^Place/ { on = 1; next } on && NF == 0 { exit } on { print $1, $2, $3, $4 }' out > printed
  cmp expected printed
}

# Checks that the last sheets give the same report with a space for each blank.
try_spaces() {
  tr . ' ' < sheets | "$PROGRAM" --space-blanks contest > scanned
  cmp out scanned
}

# Checks the last contest and sheets again, with a roster of $1 pupils in $2 groups. It leaves out
# every tenth number, and lists as many pupils who have no sheet.
try_roster() {
  awk -v pupils="$1" -v groups="$2" 'BEGIN {
    for (p = 0; p < pupils; p++) {
      number = p % 10 == 9 ? pupils + p : p
      print number, "G" p % groups, "Child" number
    }
  }' > roster

  start=$(date +%s)
  "$PROGRAM" --roster roster contest sheets > out
  echo "$1 pupils in $2 groups took $(( $(date +%s) - start )) s"
  absent=$(($1 / 10))
  grep -qx "Roster: $1 listed, $absent with no scored sheet. Sheets not on it: $absent." out
  [ "$(grep -c ': no sheet.$' out)" = "$absent" ]

  awk 'FILENAME == "roster" { group[$1] = $2; next }
    !($2 in group) { print "roster", "-", $1, $2, "-", $3, $4; next }
    {
      g = group[$2]
      if (++seen[g] == 1 || $4 != above[g]) { place[g] = seen[g]; above[g] = $4 }
      print g, place[g], $1, $2, "Child" $2, $3, $4
    }' roster expected | sort > expected_by_group
  awk '/^RESULTS/ { g = $NF; next } /^Place/ { on = 1; next } NF == 0 { on = 0 }
    on { print g, $1, $2, $3, $4, $5, $6 }' out | sort > printed
  cmp expected_by_group printed
}

try_size 100000 30
try_spaces
try_roster 100000 3
try_roster 100000 100000
try_size 500 5000
try_spaces
