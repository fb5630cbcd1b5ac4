#!/bin/sh
# The spec sets no limits, so this tries far more pupils, and then far more questions, than a math
# circle would have.
set -eu

try_size() {
  awk -v questions="$2" 'BEGIN {
    print "choices 5"
    for (q = 1; q <= questions; q++) print "question", q, substr("ABCDE", int(rand() * 5) + 1, 1)
    for (b = 0; b < 4; b++) {
      print "booklet", b
      for (r = 1; r <= questions; r++)
        print "row", r, (r + 7 * b) % questions + 1, substr("ABCDEABCD", (r * b) % 5 + 1, 5)
    }
  }' > contest
  awk -v pupils="$1" -v questions="$2" 'BEGIN {
    for (p = 0; p < pupils; p++) {
      printf "%d %d ", p, p % 4
      for (q = 0; q < questions; q++) printf "%s", substr("ABCDE.*", int(rand() * 7) + 1, 1)
      print ""
    }
  }' > sheets

  start=$(date +%s)
  "$PROGRAM" contest sheets > out
  echo "$1 sheets of $2 questions took $(( $(date +%s) - start )) s"
  head -n 1 out | tr -d , | grep -q "^$1 sheets scored 0 not scored"
}

try_size 100000 30
try_size 500 5000
