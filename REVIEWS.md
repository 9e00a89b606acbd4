# Reviews

## 2027-01-09, at 655d342
One bug, in speed. I saw no panic, lost data or broken seating rule.

### What I tried
- About 5,600 random rooms of 2 to 40 tables, each revised up to four times, with people and interpreters
  coming, going and changing. In 3,700 of them I also checked the saved plans for needless moves and
  withdrawals, listeners left behind, and (in the small rooms) anyone who could lack less by moving alone.
- 800 rooms where interpreters cancel, come back, and then nothing changes. No shortage was left over.
- 2,000 full rooms with six interpreters and up to five tables. None had an avoidable shortage.
- Odd lists: wrong separators, stray quotes, lone CRs, a byte-order mark, a repeated heading, names that
  look alike, a file cut short, and a pipe. Odd folders: links, hard links, one inside another, and a saved
  plan cut short.
- Times, for up to 3,000 people, 300 tables, 150 interpreters and 10 rounds.

I didn't see the pages in a browser, or try a kill or a full disk.

### Bug: placing four newcomers among 1,000 people takes nearly two minutes

    { echo 'title: T'; echo 'rounds: 5'; seq -f 'topic: t%g' 6; yes 'table: 11' | head -100; } > e.txt
    { echo name,topics,interpreter,accessible; seq -f 'P%g,,,' 1000; } > p.csv
    table-cards e.txt p.csv --out a

    # Six people cancel, four who need Kreyòl sign up, and four interpreters step in.
    { cat e.txt; seq -f 'interpreter: I%g | language: Kreyòl' 4; } > e2.txt
    { sed 2,7d p.csv; seq -f 'K%g,,Kreyòl,' 4; } > p2.csv
    table-cards e2.txt p2.csv --keep a --out b

**The right answer** takes seconds. README.md gives 3 to 10 for a revision of 20,000 people, and warns only
of rooms with hundreds of tables and three or more idle interpreters. Planning this list afresh takes 9
seconds, and the same revision takes 1 with five interpreters, or with 90 tables and 900 people.

**The program** took 110 seconds, and printed nothing meanwhile. With one more newcomer who needs nothing,
it took 110 seconds with three interpreters, and 22 with only two. Of 275 such revisions at 100 or 160
tables, 26 took over 20 seconds.

### For the owner to decide
README.md or NOTES.md allows each of these. I saw them all, and each could hurt someone.
1. **A colleague who comes one revision later doesn't bring the spare cards back.** Order `spare cards: 1 |
   language: Kreyòl`, remove Luc and revise, then add Marie and revise. She gets Luc's table and there are
   free seats, but the card stays withdrawn, and every later run exits with 1. A swap in one run keeps it.
2. **A closed table never opens.** With `table: 6` in use and `table: 4 | accessible` "not needed", a
   newcomer who needs access gets a shortage. Three ordinary newcomers get "no room", with four seats unused.
3. **An interpreter who steps in may get no table while listeners go without,** since they need one table
   with a free seat all day, and nobody else moves. With 114 people at 15 tables of 8, 15 listeners and four
   new interpreters, two had no table and all 15 still lacked one in some round. A fresh plan had no shortage.
4. **Forgetting `--keep` replaces the saved plan** in the output folder, with no warning. The printed cards
   can then only be revised by repeating every run with its old input.
5. **Two revisions from one folder have the same mark,** "revision 2", so their papers can't be told apart.
6. **A mistyped row can hide a need without a warning.** In a list with commas, `Beto||Kreyòl|yes` and
   `Beto;Kreyòl` are names of people who need nothing, and the report says "No shortages". A last row that's
   cut short, as `Dora,`, needs nothing too.
7. **Avoidable shortages begin at seven interpreters, even with four tables.** 16 of 200 full rooms with 4 to
   8 tables had one, in the same words as a shortage that can't be helped.

## 2027-01-09, second review, at 5c41a35
Two bugs: one in mixing, and a small one in matching names. I saw no panic, lost data or broken seating
rule. The code is as it was at the review above, and I didn't repeat its findings.

### What I tried
- Fresh plans: 4,000 small random rooms, looking for people who sit alone or never move, empty tables, topics
  with no table, and needs met out of the listed order. 140 full rooms for mixing, and 290 with their `table`
  lines in two orders.
- Times for about 180 fresh plans, with up to 16,000 people, 200 interpreters, 20 rounds, 300 topics, or
  tables of 2 and of 500. The longest took 32 seconds.
- 3,652 runs that were killed, interrupted, or given a full-disk or I/O error, at each file call in turn. No
  folder mixed two plans or had a saved plan without its papers, `--keep`'s folder never changed, and
  running again mended it. 30 times, four runs at once into one folder left one plan's papers.
- 500 revisions at up to 50 tables, half of them of plans saved by the program at d8f3bf7. None took over
  6 seconds, and revising again with no edit never changed a paper.
- Odd text: HTML, accents typed two ways, invisible characters, topics that look like numbers or lists, and
  answers like `N/A`. The largest numbers and seeds, 400 warnings, and 300 people with no room.

I didn't see the pages in a browser, or try a power cut.

### Bug 1: people who need access sit together all day, while an accessible table is closed

    { echo name,topics,interpreter,accessible; seq -f 'A%g,,,yes' 7; seq -f 'P%g,,,' 41; } > p.csv
    { echo 'title: T'; echo 'rounds: 4'; seq -f 'topic: t%g' 4
      yes 'table: 8' | head -6; yes 'table: 8 | accessible' | head -2; } > e.txt
    table-cards e.txt p.csv --out a

**The right answer** keeps both accessible tables open, and closes an ordinary one of the same size. SPEC.md
asks for as many different neighbors as possible, and no rule calls for closing this table. With the two
accessible tables listed first, the same program has A1 to A7 meet 19 to 21 people each, and the room's average
is better too (22.3 against 19.6). README.md allows a result short of the best, but no owner would want this one.

**The program** calls accessible table 8 "not needed". A1 to A7 stay at table 7 for all four rounds, and meet
only each other: 6 neighbors, where the others have up to 24. It says "No shortages" and exits with 0. Seeds 2
to 5 also leave people with 6. I tried 290 random rooms of 5 to 12 equal tables, 60 to 85% full, where one person
in ten needs access. In 110, those people met over a quarter fewer if the accessible tables were listed last.

### Bug 2: an invisible direction mark tells two names or languages apart

    printf 'title: T\nrounds: 2\ntopic: a\ntopic: b\ntable: 6\ninterpreter: Luc | language: Kreyòl\n' > e.txt
    printf 'name,topics,interpreter,accessible\n"Soto, Ana",,,\n"Soto\342\200\216, Ana",,,\n' > p.csv
    table-cards e.txt p.csv --out a

**The right answer** is to refuse the second row as already listed, as it does if the character is U+200B.
NOTES.md says that invisible characters never tell two names or languages apart. This one is U+200E, which can
come with pasted text.

**The program** gives Ana two cards and two seats, one as "Soto , Ana", with no warning. With `--keep`, a row that
only gains the mark has its good card withdrawn and a new one made. With the mark inside `Kreyòl`, the listener
"has no Krey òl interpreter", and Luc has no table.

### For the owner to decide
NOTES.md allows each of these. I saw them all, and each could hurt someone.
1. **Filling tables evenly can keep people with needs apart too.** With `table: 12 | accessible`, five tables
   of 8 and 41 people, the seven who need access meet no other participant in four rounds, though their table
   has seats for more. The room's average is 17.8 neighbors.
2. **One person's wishes can outweigh everyone else's.** Take `table: 12 | accessible`, `table: 4`, two rounds
   and four topics. Thirteen people want topics 1 and 2, and one who needs access wants 3 and 4. The large table
   gets 3 and 4, and 5 of 14 get their first choice. Without that need, 11 do.
3. **Cancellations can leave someone alone at a table, and the report doesn't say so.** With 25 people at six
   tables of 5 and three rounds, that happened once the first six had cancelled. It says "No shortages".
