# Reviews

## 2027-01-09, at 655d342
One bug, in speed. I saw no panic, lost data or broken seating rule.

### What I tried
- About 5,600 random rooms of 2 to 40 tables, each revised up to four times, with people and interpreters
  coming, going and changing. In 3,700 of them I also checked the saved plans for needless moves and
  withdrawals, listeners left behind, and (in the small rooms) anyone who could lack less by moving alone.
- 800 rooms where interpreters cancel, come back, and then nothing changes. No shortage was left over.
- 2,000 full rooms with six interpreters and up to five tables. None had an avoidable shortage.
- Odd lists: wrong separators, stray quotes, lone CRs, a byte-order mark, a repeated heading, names that
  look alike, a file cut short, and a pipe. Odd folders: links, hard links, one inside another, and a saved
  plan cut short.
- Times, for up to 3,000 people, 300 tables, 150 interpreters and 10 rounds.

I didn't see the pages in a browser, or try a kill or a full disk.

### Bug: placing four newcomers among 1,000 people takes nearly two minutes

    { echo 'title: T'; echo 'rounds: 5'; seq -f 'topic: t%g' 6; yes 'table: 11' | head -100; } > e.txt
    { echo name,topics,interpreter,accessible; seq -f 'P%g,,,' 1000; } > p.csv
    table-cards e.txt p.csv --out a

    # Six people cancel, four who need Kreyòl sign up, and four interpreters step in.
    { cat e.txt; seq -f 'interpreter: I%g | language: Kreyòl' 4; } > e2.txt
    { sed 2,7d p.csv; seq -f 'K%g,,Kreyòl,' 4; } > p2.csv
    table-cards e2.txt p2.csv --keep a --out b

**The right answer** takes seconds. README.md gives 3 to 10 for a revision of 20,000 people, and warns only
of rooms with hundreds of tables and three or more idle interpreters. Planning this list afresh takes 9
seconds, and the same revision takes 1 with five interpreters, or with 90 tables and 900 people.

**The program** took 110 seconds, and printed nothing meanwhile. With one more newcomer who needs nothing,
it took 110 seconds with three interpreters, and 22 with only two. Of 275 such revisions at 100 or 160
tables, 26 took over 20 seconds.

### For the owner to decide
README.md or NOTES.md allows each of these. I saw them all, and each could hurt someone.
1. **A colleague who comes one revision later doesn't bring the spare cards back.** Order `spare cards: 1 |
   language: Kreyòl`, remove Luc and revise, then add Marie and revise. She gets Luc's table and there are
   free seats, but the card stays withdrawn, and every later run exits with 1. A swap in one run keeps it.
2. **A closed table never opens.** With `table: 6` in use and `table: 4 | accessible` "not needed", a
   newcomer who needs access gets a shortage. Three ordinary newcomers get "no room", with four seats unused.
3. **An interpreter who steps in may get no table while listeners go without,** since they need one table
   with a free seat all day, and nobody else moves. With 114 people at 15 tables of 8, 15 listeners and four
   new interpreters, two had no table and all 15 still lacked one in some round. A fresh plan had no shortage.
4. **Forgetting `--keep` replaces the saved plan** in the output folder, with no warning. The printed cards
   can then only be revised by repeating every run with its old input.
5. **Two revisions from one folder have the same mark,** "revision 2", so their papers can't be told apart.
6. **A mistyped row can hide a need without a warning.** In a list with commas, `Beto||Kreyòl|yes` and
   `Beto;Kreyòl` are names of people who need nothing, and the report says "No shortages". A last row that's
   cut short, as `Dora,`, needs nothing too.
7. **Avoidable shortages begin at seven interpreters, even with four tables.** 16 of 200 full rooms with 4 to
   8 tables had one, in the same words as a shortage that can't be helped.
