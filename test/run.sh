#!/bin/sh
# Runs the built program, $PROGRAM, on the example that README.md uses.
set -eu
umask 022

example=$(dirname "$0")/../example
"$PROGRAM" "$example/event.txt" "$example/people.csv" --out cards > out
diff out cards/report.txt
grep -qx '34 participants, 4 spare cards, 6 tables, 3 rounds' out
grep -qx 'No shortages.' out

# The same input gives the same papers, so a lost card can be printed again.
"$PROGRAM" "$example/event.txt" "$example/people.csv" --out again > out
diff -r cards again

# The papers list people's needs, so only their user may read them.
for paper in cards/*; do
  ls -l "$paper" | grep -q '^-rw-------'
done

# A run that can't replace one paper leaves the others as they were, and no drafts.
rm cards/report.txt again/report.txt
mkdir cards/report.txt again/report.txt
code=0
"$PROGRAM" "$example/event.txt" "$example/people.csv" --out cards --seed 2 --replace > out 2>&1 || code=$?
test "$code" = 3
diff -r cards again

# A warning comes after the report, and is in none of the papers.
printf 'name,topics,interpreter,accessible,notes\nAna,,,,"tarde\nBeto,,,,18"\n' > quotes.csv
run_on_quotes() { "$PROGRAM" "$example/event.txt" quotes.csv --out quoted; }
warning='table-cards: quotes.csv:2: lines 2 to 3 were read as one row.'
echo "$warning If they are several people, check the quotes" > warning
run_on_quotes > out 2>&1
cat quoted/report.txt warning | diff - out
test "$(cat quoted/* | grep -c 'one row')" = 0

# It's still given if the report is lost, and losing it doesn't change the exit code.
code=0
run_on_quotes > /dev/full 2> out || code=$?
test "$code" = 3
head -n 1 out | diff - warning
run_on_quotes > out 2> /dev/full

# A revision is as private, and a link doesn't hide that it would replace the printed plan.
grep -v '^Luis' "$example/people.csv" > fewer.csv
revise() { "$PROGRAM" "$example/event.txt" fewer.csv --keep printed --out "$1"; }
"$PROGRAM" "$example/event.txt" "$example/people.csv" --out printed > out
cp -r printed before
revise revised > out
grep -q '^Withdraw card: Luis' out
test "$(ls -l revised/* | grep -c '^-rw-------')" = 6

ln -s printed link
code=0
revise link > out 2>&1 || code=$?
test "$code" = 2
diff -r printed before

# Of several runs at once into one folder, one saves its plan and the others are refused.
for seed in 1 2 3 4; do
  (
    code=0
    "$PROGRAM" "$example/event.txt" fewer.csv --out raced --seed $seed > report$seed 2>&1 || code=$?
    echo "$code $seed" > code$seed
  ) &
done
wait
test "$(cut -c 1 code? | sort | tr -d '\n')" = 0222
diff raced/report.txt "report$(sed -n 's/^0 //p' code?)"
