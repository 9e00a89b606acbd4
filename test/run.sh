#!/bin/sh
# Runs the built program, $PROGRAM, on the example that README.md uses.
set -eu
umask 022

example=$(dirname "$0")/../example
"$PROGRAM" "$example/event.txt" "$example/people.csv" --out cards > out
diff out cards/report.txt
grep -qx '34 participants, 4 spare cards, 6 tables, 3 rounds' out
grep -qx 'No shortages.' out

# The same input gives the same papers, so a lost card can be printed again.
"$PROGRAM" "$example/event.txt" "$example/people.csv" --out again > out
diff -r cards again

# The papers list people's needs, so only their user may read them.
for paper in cards/*; do
  ls -l "$paper" | grep -q '^-rw-------'
done

# A run that can't replace one paper leaves the others as they were, and no drafts.
rm cards/report.txt again/report.txt
mkdir cards/report.txt again/report.txt
code=0
"$PROGRAM" "$example/event.txt" "$example/people.csv" --out cards --seed 2 > out 2>&1 || code=$?
test "$code" = 3
diff -r cards again
