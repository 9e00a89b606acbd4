# table-cards

This program seats the participants of a public consultation at discussion tables. People change tables
between rounds, so that they meet as many others as possible and get the topics that they asked for.
Nobody discusses a topic twice. Anyone who needs an interpreter or an accessible table gets one, or the
program tells you that they didn't.

You give it an event file and an attendance list, and it writes the papers for the day, in Spanish or
English. If people cancel or sign up after you've printed them, it tells you which papers to replace.

## Making a plan
Build the program, and run it on the example:

    stet release -o out/table-cards
    out/table-cards example/event.txt example/people.csv --out tmp/papers

It prints a report, which begins like this:

    Cabildo constitucional de Temuco (plan 916FAA)
    34 participants, 4 spare cards, 6 tables, 3 rounds

    No shortages.

It also writes these files to tmp/papers. Open the pages in a browser, and print them on Letter or A4.

| File | What it has |
|-|-|
| route-cards.html | Each participant has a card, with their table and topic for each round. |
| spare-cards.html | These numbered cards are for people who arrive unannounced. Each has its own seats. |
| facilitator-packs.html | Each table has a roster and a numbered note sheet for each round. |
| report.txt | The report lists any shortages, and says how well the groups mix and how to set up the room. |
| plan.json | This is the saved plan, which `--keep` reads. It lists people's needs. Don't edit it. |

A shortage is a need that isn't met, or a spare card that you ordered and that has no seat. The papers
are still written, and a person's card and rosters warn of what they lack. The report also names anyone
who is the only participant at their table, as in `Alone in round 2: Ana Soto, at table 1`. That isn't a
shortage, and nobody is moved for it.

Where people who need access or an interpreter are over half of the participants at their tables, others
take the free seats there to keep them company. More accessible tables may stay open for that too. Needs,
spare cards and having three participants at each table come first.

The same input always gives the same plan, and `--seed 2` gives another. Each card, roster and note sheet
shows its plan's code. Any edit to the input can move everyone, unless you give `--keep`, so never mix
papers whose codes differ.

If the output folder has another saved plan, even a damaged one, the run is refused and changes nothing.
Write to a new folder, or give `--replace` if you no longer need that plan. You can always repeat a
command with the same input.

| Exit code | What it means |
|-|-|
| 0 | All is well. |
| 1 | The papers were written, but there's a shortage. |
| 2 | The input is wrong or can't be planned, or the folder holds another plan. |
| 3 | The output couldn't be written. |

## The event file

    title: Cabildo de Temuco
    rounds: 2
    print in: English
    topic: Agua | question: ¿De quién es el agua?
    topic: Salud
    table: 8 | accessible | facilitator: Rosa Paillal
    table: 6
    interpreter: Elisa Huenchul | language: Mapudungun
    spare cards: 2
    spare cards: 1 | accessible | language: Mapudungun

- Write a line for each topic, table and interpreter. Topics and tables are numbered in order, and
  there have to be at least as many topics as rounds. Lines that begin with `#` are ignored.
- What follows a `|` is optional, apart from an interpreter's language.
- A table's number is its seats, which hold participants, spare cards and interpreters. The
  facilitator's chair is extra. Tables that aren't needed stay closed, so list smaller sizes if you want
  smaller groups.
- Without `print in`, the papers are in Spanish. The report is always in English.
- Without `spare cards`, there's one ordinary card for every ten participants, as far as seats go.

## The attendance list
Save it as CSV in UTF-8, with commas or semicolons.

    name,topics,interpreter,accessible
    Ana Soto,Salud; Agua,,yes
    Rayén Catrileo,2,Mapudungun,
    Luis Flores,,,

- All four columns are required, and others are ignored. They may also be headed `nombre`, `temas`,
  `intérprete` and `accesible`.
- `topics` has names or numbers, with the favorite first, separated by `;` or `|`. If a topic's name has
  a semicolon, give its number.
- `interpreter` is the language that the person needs. It's blank or `no` if they need none.
- `accessible` is `yes`, `sí` or `x` if they need an accessible table, and otherwise blank or `no`.

Two stray quotes turn the lines between them into one cell, just as a comment of several lines does. So
if a cell holds both a line break and the list's separator, even among the headings, a warning follows the
report on standard error:

    table-cards: people.csv:2: lines 2 to 4 were read as one row. If they are several people, check the quotes

**Those lines are still read as one row,** so anyone inside the quotes has no card until you mend them.
A warning changes neither the papers, the report nor the exit code, and a run that's refused gives only
its error.

## Late changes
Once the cards are printed, edit the attendance list and revise the plan into another folder. In
example/people-late.csv, Luis Flores has canceled and Zoe Aravena has signed up:

    out/table-cards example/event.txt example/people-late.csv --keep tmp/papers --out tmp/papers-2

The report now ends with what you have to do:

    CHANGES
    Withdraw card: Luis Flores
    New card: Zoe Aravena
    Replace rosters: table 1
    Replace rosters: table 2
    Replace rosters: table 5
    Replace rosters: table 6

The new folder gets all of the revised papers, but you only need to print its reprints.html, which has
the new and replaced cards and rosters. The plan keeps its code, and each new paper shows its revision
too, as in "Plan 916FAA, revisión 2". Note sheets never change.

**Always give `--keep` the folder whose changes you last carried out.** Two runs from one folder are two
different revisions with the same number.

- People are matched by name, in any order. Whoever has left the list frees their seats.
- The open tables and their topics stay. People keep their routes, even if their wishes change, and
  move only if they lack something that they need and another route lacks less.
- There's always room for as many newcomers as there are cancellations and spare cards together.
- For newcomers and people who move, seats for everyone come first, and then needs, spare cards, wishes
  and new neighbors. So one person's need can cost several spare cards, if an interpreter needs a seat.
- You may also edit the `interpreter` lines, which are matched by name and language. The rest of the event
  file has to be the same, apart from comments and spacing.
- If an interpreter is gone, another of that language who has no table takes over their seat, and the
  cards that named them are replaced. Tables with more listeners are served first.
- If nobody takes over, the listeners move if another route lacks less, and otherwise it's a shortage. A
  spare card that named the interpreter is withdrawn, before anyone is placed.

The run exits with 2 and writes nothing if the saved plan is missing or damaged, the two folders are the
same, the event differs in more than its interpreters, or there's no room for someone. You can still plan
afresh without `--keep`, and print everything again.

## Limits
**In the attendance list**
- In a list with commas, `Beto;Kreyòl` passes for the name of someone with no needs, and so does
  `"Beto,2"`. There's no warning for these, or for quotes that hide only part of a row or a line with no
  separator. Read through the names on the cards.

**In a fresh plan**
- Someone who needs the only accessible table can decide its topics, even if most people want others.
- The mixing, the wishes and the company aren't always the best possible.
- The planner tries every place for up to six interpreters, in a room with up to five tables or three
  kinds of table. A kind is a size, with or without access. Beyond that, it may report a shortage that
  another seating would avoid. With 8 to 12 interpreters and no seat to spare, that happened in 2 to 10 of
  every 100 rooms.

**In a revision**
- `--keep` never opens a closed table or brings back a withdrawn spare card.
- After interpreters change, a fresh plan may serve listeners whom a revision can't. A revision leaves
  other people where they are, and an interpreter needs a seat at one table all day.
- If just one person needs placing, they lack as little as these rules allow. With several, a shortage or a
  withdrawal may remain that moving them all at once would avoid. In small, crowded rooms with two or three
  people to place, that happened about 4 times in 1,000, and it's likelier with more.
- Nobody is moved to make room for a newcomer.
- A folder from before there was `--keep` has no saved plan. The same input and seed usually write the
  same papers again, with one, but check that the plan's code is the same.

**Time**
- A room of 50 takes under a second, 5,000 people take about 8 seconds, and 20,000 about 20. It can take
  twice that where people with needs have to be given company.
- A small revision is usually much quicker than a fresh plan. One for 20,000 people takes 3 to 10 seconds,
  or a minute and a half if every name is new.

## What's proved and what's only tested
**These rules are checked on every run,** before anything is written. It's proved that no plan can skip
the check, and one that failed it would stop the run.
- Every participant and spare card has exactly one seat in each round, and never repeats a topic.
- No table exceeds its size, counting its interpreters and all the spare cards.
- A spare card that's made for a need has it met in every round, and interpreters are only sent to open
  tables.
- A revision keeps the plan's code, its open tables and their topics.
- A participant keeps the very same card if it lacked nothing, their name and needs are the same, and it
  names no interpreter who's gone. If that interpreter was only swapped for another of the same language,
  they keep their route, and have an interpreter all along it.

**These are proved,** for every plan that passes the check.
- Every participant and seated spare card has a card, and a row on the roster of each table that it sends
  them to. The card and the roster show the same table, round, topic and plan code.
- If someone lacks an interpreter or an accessible table, their card, their roster and the report all say
  so.
- The report has a line for each round in which a participant sits alone.
- A revision withdraws exactly the cards that the revised plan no longer has. Every new or changed card or
  roster is in reprints.html, and every change has a line in the report.
- The papers and the report of a run all come from one plan. Once they're saved and printed, the exit code
  is 1 if there's a shortage, and otherwise 0.

The proofs begin with the input as it was read, and end with the text that's handed over to be saved. They
show that this text has what it should, and not that it has nothing else. They take its wording and the
escaping of HTML on trust, and they don't rule out a crash.

**Everything else is only tested.** That includes these jobs:
- Reading the two files, warning about quotes, and recognizing a printed plan's people and interpreters in
  the edited files.
- Finding a plan whenever there are enough seats and topics, avoiding shortages, and choosing who sits
  where. In small rooms, the tests compare the shortages and a newcomer's route with a search of every
  seating.
- The wording and order of the papers and the report, the note sheets and the revision marks. The tests
  read the papers back in both languages, for up to 5,000 people, and follow chains of revisions.
- Naming the right person, card or table in a line about sitting alone or about a change, and reprinting
  nothing needlessly.
- Saving the files and reading a saved plan back, even with a failing disk, a power cut or two runs at
  once.

Nothing tests how the pages look, so see a print preview before the day. A table's rosters share pages,
and the browser is asked to repeat a roster's table, round and plan code if it runs on to another page.

## Changing the program
AGENTS.md says where things are in the code. NOTES.md has the rules that must always hold, and the finer
rules that this page leaves out.
