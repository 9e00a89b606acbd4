# table-cards

Seats the participants of a consultation at discussion tables, round by round, so that they meet as
many different people as possible and get the topics that they asked for. It writes the papers for
the day, in Spanish or English.

    stet release -o out/table-cards
    out/table-cards example/event.txt example/people.csv --out tmp/papers

Open the pages in a browser, and print them on Letter or A4.

| File | What it has |
|-|-|
| route-cards.html | A card for each participant, with their table and topic for each round |
| spare-cards.html | Numbered cards for people who arrive unannounced. Each has its own seats |
| facilitator-packs.html | For each table, its rosters and a numbered note sheet for each round |
| report.txt | Shortages, how well the groups mix, and how to set up the room. It's also printed |
| plan.json | The plan itself, for `--keep`. It lists people's needs, like the papers. Don't edit it |
| reprints.html | Only with `--keep`: the new and replaced cards and rosters |

The same input always gives the same plan, and `--seed 2` gives another. Each card, roster and note
sheet shows its plan's code. Without `--keep`, any edit to the input can move everyone, so never mix
papers whose codes differ.

In a fresh plan, while people who need access or an interpreter are over half of the participants at their
tables, others take the free seats there. For access, more accessible tables stay open too. Needs, spare
cards and three participants for each table come first.

If a table has just one participant in a round, the report says so, as in `Alone in round 2: Ana Soto,
at table 1`. Spare cards and interpreters aren't company. It's no shortage, and nobody is moved for it.

A table's rosters share pages. Each gives its own table, round and plan code, in a line that the browser
is asked to repeat if the roster runs on to another page.

If the output folder has another saved plan, even a damaged one, the run is refused and changes nothing.
Write to a new folder, or give `--replace` if you no longer need that plan. Repeating a command with the
same input is always fine.

The exit code is 0 if all is well, 1 if the papers were written but there's a shortage, 2 if the input
is wrong or can't be planned or the folder holds another plan, and 3 if the output couldn't be written.

## The event file

    title: Cabildo de Temuco
    rounds: 2
    print in: English
    topic: Agua | question: ¿De quién es el agua?
    topic: Salud
    table: 8 | accessible | facilitator: Rosa Paillal
    table: 6
    interpreter: Elisa Huenchul | language: Mapudungun
    spare cards: 2
    spare cards: 1 | accessible | language: Mapudungun

- Write a line for each topic, table and interpreter. Topics and tables are numbered in order, and
  there have to be at least as many topics as rounds. Lines that begin with `#` are ignored.
- What follows a `|` is optional, apart from an interpreter's language.
- A table's number is its seats, which hold participants, spare cards and interpreters. The
  facilitator's chair is extra.
- Without `print in`, the papers are in Spanish. The report is always in English.
- Without `spare cards`, there's one ordinary card for every ten participants, as far as seats go.

## The attendance list
Save it as CSV in UTF-8, with commas or semicolons.

    name,topics,interpreter,accessible
    Ana Soto,Salud; Agua,,yes
    Rayén Catrileo,2,Mapudungun,
    Luis Flores,,,

- All four columns are required, and others are ignored. They may also be headed `nombre`, `temas`,
  `intérprete` and `accesible`.
- `topics` has names or numbers, with the favorite first, separated by `;` or `|`. If a topic's name has
  a semicolon, give its number.
- `interpreter` is the language that the person needs. It's blank or `no` if they need none.
- `accessible` is `yes`, `sí` or `x` if they need an accessible table, and otherwise blank or `no`.

Two stray quotes turn the lines between them into one cell, just as a comment of several lines does. So
if any cell of a row, even the row of headings, holds both a line break and the list's own separator,
there's a warning for that row on standard error, after the report:

    table-cards: people.csv:2: lines 2 to 4 were read as one row. If they are several people, check the quotes

**Those lines are still read as one row,** so anyone inside the quotes has no card until you mend them.
A warning changes neither the papers, the report nor the exit code, and a run that's refused gives only
its error. A cell with only a line break, or only the separator, gives no warning. So quotes can still
hide part of a row, or a line that has none of the list's separators, and `"Beto,2"` passes for a name.

## Late changes
Once the cards are printed, edit the attendance list and revise the plan into another folder:

    out/table-cards example/event.txt example/people.csv --keep tmp/papers --out tmp/papers-2

You may also edit the event file's `interpreter` lines. The rest of it has to be the same, comments and
spacing aside. The new folder gets all of the revised papers, but you only need to print reprints.html,
and do what the end of the report says:

    CHANGES
    Withdraw card: Beto
    Withdraw spare card: 1
    New card: Zoe
    Replace card: Hugo
    Replace rosters: table 2

The plan keeps its code, and each new paper shows its revision too, as in "Plan 1A710E, revision 2".
Note sheets never change. **Always give `--keep` the folder whose changes you last carried out.** Two
runs from one folder are two different revisions with the same number. A folder from before there was
`--keep` has no saved plan. The same input and seed usually write the same papers again, with one, but
check that the plan's code is the same.

- People are matched by name, in any order. Whoever has left the list frees their seats.
- The open tables and their topics stay. People keep their routes, even if their wishes change, and
  move only if they lack something that they need and another route lacks less.
- For newcomers and movers, seats for everyone come first, and then needs, spare cards, wishes and new
  neighbors. So one person's need can cost several spare cards, if an interpreter needs a seat all day.
- There's always room for as many newcomers as there are cancellations and spare cards together.
- Interpreters are matched by name and language, in any order. If one is gone, another of that language
  who has no table takes over their seat, and the cards that named them are replaced. Tables with more
  listeners are served first.
- If nobody takes over, their listeners move if another route lacks less, and otherwise it's a shortage.
  A spare card that named them is withdrawn, before anyone is placed.

It exits with 2 and writes nothing if the saved plan is missing or damaged, the two folders are the
same, the event differs in more than its interpreters, or there's no room for someone. A run without
`--keep` then plans afresh.

**The limit.** If just one person needs placing, no shortage of theirs is avoidable under these rules.
Several are placed one at a time, and then choose again in small groups. In the end nobody could lack
less by moving alone, apart from going to a table that an interpreter of their language has just left.
But a shortage or a withdrawal may remain that moving several people at once would avoid. In small, crowded
rooms with two or three people to place, that happened about 4 times in 1,000, and it's likelier with more.
Room for newcomers is counted before anyone moves, so nobody is moved to make it.

## What's proved, checked and tested
**Checked on every run,** before anything is written. It's proved that no plan, fresh or revised, can
skip this check. One that failed it would stop the run:
- Every participant and spare card has exactly one seat in each round, and never repeats a topic.
- No table exceeds its size, counting its interpreters and all the spare cards.
- A spare card that's made for an interpreter or an accessible table has one in every round.
- Each interpreter who's on duty is at an open table.
- A revision keeps the plan's code, its open tables and their topics.
- A participant keeps the very same card if it lacked nothing, names no interpreter who's gone, and their
  name and needs are the same. A spare card may be withdrawn even if nothing is wrong with it.
- Swapping an interpreter for another of the same language leaves their listeners on the same routes, with
  an interpreter in every round. This is checked for participants whose cards lacked nothing and whose
  needs are the same. For other listeners and for spare cards, it's only tested.

**Proved** of every plan that passes it:
- The topics on a route have different names.
- The list behind a roster has exactly the people whose routes lead to that table, once each. They and
  the table's interpreters fit its seats.
- Every participant and seated spare card has a card with the plan's code. For each round it has their
  table, that table's topic, and a warning if they lack an interpreter or an accessible table that they
  need.
- Every table in use has a pack with its number, and a roster for each round with the same topic.
  Everyone who sits there has a row, with those warnings and the next table on their route.
- Each roster gives the number of the table that its people's routes lead to, its round and the plan's
  code.
- The report names everyone who lacks an interpreter or an accessible table, and says which.
- The report has a line for each round in which a participant sits alone, and such a line is made for
  nobody else. That it gives the right name, round and table, and where it comes, are only tested.
- A run makes one plan. The files that it hands over to be saved are that plan's, and so is the report
  that it prints.
- A revision withdraws exactly the printed cards that the revised plan no longer has. Every card or
  roster that's new, or differs from the printed one, is in reprints.html. Each change has a line in the
  report. That the line names the right card or table, and that nothing is reprinted needlessly, are only
  tested.
- Once they're saved and printed, the exit code is 1 if someone lacks what they need or a spare card
  that the event file ordered has no seat, and otherwise 0. If saving or printing fails, it's neither.
- A run that saves its papers goes on to its warnings, after the report. Finding the rows to warn about,
  and printing a line for each, are only tested.

The proofs begin with the consultation as it was read, and end with the text that's handed over to be
saved. They say what that text contains, and not what else it has, in what order, or how a browser
draws it. They take the phrases and the escaping of HTML on trust, and don't rule out a crash.

The rules about keeping cards and routes rely on recognizing the printed plan's people, interpreters and
languages in the edited files. That matching is only tested.

**Only tested:**
- Reading the input, including that direction marks change nothing, and writing the files, including on a
  full or failing disk, through a kill or a power cut, and by two runs at once. That no run loses a saved
  plan without `--replace`.
- The rest of the papers: their wording, the note sheets, the interpreters' names and the tables that
  they're sent to, the rounds and the numbers of spare cards in the report, and that there's no extra card,
  row or warning. test/papers.py reads the papers back in both languages, and compares them with the input
  and with each other, for up to 5,000 people.
- That there's a plan whenever there are enough seats and topics.
- That a fresh plan's shortage is only reported if no seating could avoid it. The planner tries every place for up
  to six interpreters, in a room with up to five tables or three kinds of table, where a kind is a size
  with or without access. test/shortages.py tries up to six interpreters: against a search of all
  seatings at up to five tables, and at up to nine in full rooms that are known to have a seating with
  no shortage. Beyond those limits, the planner may miss a better place for them. In rooms with no seat
  to spare and 8 to 12 interpreters, it reported an avoidable shortage in 2 to 10 of every 100.
- That a saved plan reads back, and damage to it is noticed. The refusals, and that `--keep` leaves its
  folder as it was.
- Revision numbers and marks, the order and wording of the changes, and that there's no extra change or
  reprint. That note sheets never change. test/revisions.py follows the changes through chains of
  revisions, and compares the papers in hand with each revised plan's, for up to 2,000 people.
- That no revised paper names an interpreter who's gone. Who takes over their seat is compared with a plain
  model, in rooms of up to four tables.
- Who moves, where newcomers and interpreters go, which spare cards are withdrawn, and that there's room.
  One person's route is compared with every possible one, in rooms of up to four tables. In a large room,
  the search for fewer withdrawals, more wishes and more neighbors may stop early.
- Which tables stay closed, and that every interpreter on duty has a listener.
- That others join people with needs. In drawn rooms of up to eight tables, every round is searched for
  someone who could have. Moving several people or interpreters at once might give more company.
- How well the groups mix and the wishes are met. The result isn't always the best possible.

Nothing tests how the pages look, or that your browser repeats a long roster's head, so see a print
preview before the day.

A room of 50 takes under a second, 5,000 people take about 8 seconds, and 20,000 about 20. It can be up to
twice that where people with needs have to be given company. A revision of 20,000 takes 3 to 10 seconds,
or a minute and a half if every name is new. Placing a few listeners and their interpreters in a full room
of 1,000 usually takes about a second. test/speed.py and slow/long_days.py check that it's no slower than
planning that room, for up to ten rounds. It can be somewhat slower than that with twenty rounds, or with
ten newcomers in a room of 200.
