#!/bin/sh
# Runs README.md's examples as it shows them, on the built program, $PROGRAM.
set -eux
top=$(dirname "$0")/..
readme=$top/README.md
mkdir example out
cp "$top"/example/* example/
cp "$PROGRAM" out/scorer

# Prints the indented lines under a heading.
block_under() {
  awk -v heading="$1" '/^#/ { on = $0 == heading } on && sub(/^    /, "")' "$readme"
}

# Runs a section's command. Each other line that it shows must be in the report, or in the file $2.
check_section() {
  block_under "$1" > block
  command=$(grep '^out/scorer ' block)
  $command > report
  grep -v -e '^out/scorer ' -e '^stet ' block | while IFS= read -r line; do
    grep -qxF -e "$line" report "$2"
  done
}

check_section '# Contest answer line scorer' example/sheets.txt
check_section '## Sheets from a scanner' example/scanned_sheets.txt
check_section '## The roster' example/roster.txt

block_under '## The contest file' > contest
block_under '## The sheets file' > sheets
out/scorer contest sheets > report
grep -q '^2 sheets scored, 0 not scored' report

# Checks that README.md quotes the line $1, that the command exits with $2, and that it prints $3.
# Any further arguments are options.
check_line() {
  line=$1 expected=$2 pattern=$3
  shift 3
  grep -qF -e "\`$line\`" -e "\"$line\"" "$readme"
  code=0
  echo "$line" | out/scorer "$@" example/contest.txt > report || code=$?
  [ "$code" = "$expected" ]
  grep -q "$pattern" report
}

check_line '106 Blue  BDAB ADBCCA' 1 'but found 11$' --space-blanks
check_line '106 Blue   BDAB ADBCCA ' 1 'found 13, counting the spaces at the end$' --space-blanks
check_line '101 Red    BDAACBADABB' 0 ' \.BDAACBADABB' --space-blanks
check_line '101 Red B.ACACBADACB' 0 'Skipped row 5? .* and score 36\.$'
