#!/bin/sh
# Runs the built program, $PROGRAM, on the example, and checks its exit codes.
set -eu
example=$(dirname "$0")/../example

expect_exit() {
  expected=$1
  shift
  code=0
  "$@" 2> err || code=$?
  if [ "$code" != "$expected" ]; then
    echo "$*: expected exit code $expected, but got $code: $(cat err)" >&2
    exit 1
  fi
}

expect_exit 0 "$PROGRAM" "$example/contest.txt" "$example/sheets.txt" > out
diff "$example/report.txt" out

cat "$example/sheets.txt" | expect_exit 0 "$PROGRAM" "$example/contest.txt" > out
diff "$example/report.txt" out

cat "$example/scanned_sheets.txt" | expect_exit 0 "$PROGRAM" --space-blanks \
  "$example/contest.txt" > out
diff "$example/report.txt" out

expect_exit 0 "$PROGRAM" --roster "$example/roster.txt" "$example/contest.txt" \
  "$example/sheets.txt" > out
diff "$example/roster_report.txt" out

echo '101 Red ABC' | expect_exit 1 "$PROGRAM" "$example/contest.txt" > out
grep -q 'expected 12 answers, but found 3' out

# The two files are in the wrong order.
expect_exit 2 "$PROGRAM" "$example/sheets.txt" "$example/contest.txt" > out
[ ! -s out ]

if [ -c /dev/full ]; then
  expect_exit 3 "$PROGRAM" "$example/contest.txt" "$example/sheets.txt" > /dev/full
fi
