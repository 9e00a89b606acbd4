#!/bin/sh
# Runs the built program, $PROGRAM, on the example that README.md uses.
set -eu
umask 022

example=$(dirname "$0")/../example
"$PROGRAM" "$example/event.txt" "$example/people.csv" --out cards > out
diff out cards/report.txt
grep -qx '34 participants, 4 spare cards, 6 tables, 3 rounds' out
grep -qx 'No shortages.' out

# The same input gives the same papers, so a lost card can be printed again.
"$PROGRAM" "$example/event.txt" "$example/people.csv" --out again > out
diff -r cards again

# The papers list people's needs, so only their user may read them.
for paper in cards/*; do
  ls -l "$paper" | grep -q '^-rw-------'
done
