# Notes

## Open questions
1. Should one or two people at an ordinary table join those who lack company, if that leaves their table
   with no participant? "Three participants for each table" comes first, so for now they stay, even at a
   table that's only open for more topics. Someone who's alone there is named in the report.
2. Should an interpreter go to a larger table, or more of them work, so that listeners have company? The
   ticket only gives listeners the free seats, so for now interpreters are placed without regard to it.

## Rules that must always hold
1. I have exactly one seat in every round.
2. I never discuss the same topic twice.
3. If I need an interpreter or an accessible table, I have one in every round, or the organizers are
   told that I don't.
4. No table has more people than seats, even when every spare card is used.
5. My card and my facilitator's roster agree about where I sit and what I discuss.
6. A spare card that promises an interpreter or an accessible table has one in every round.
7. If quotes swallow somebody's row, with its separators, the list is refused or the organizers are told
   which lines to look at.
8. Every roster shows the table that its people's cards send them to, and the same plan code.
9. If I do as a revision's changes say, the papers in my hands are exactly the revised plan's, after any
   number of revisions.
10. If my card gives me all that I need, and my row hasn't changed, my card stays valid. One that names an
    interpreter who's gone doesn't give me all that I need.
11. A revised plan keeps rules 1 to 8.
12. `--keep` never changes the plan or the papers that it revises.
13. If I only swap an interpreter for a new one of the same language, none of their listeners goes without,
    or has to move for it.
14. No revised paper names an interpreter who's no longer listed.
15. Adding a direction mark to a name or language changes no paper.
16. The report names every participant who sits alone, and calls nobody else alone.
17. Without `--replace`, no run loses a saved plan, even when two run at once, or one is cut short.

## Other rules
- A table's topic changes each round.
- A shortage doesn't stop the printing. The person still gets a seat.
- Beyond the limits in README.md, a shortage that another seating would have avoided is accepted, and
  is reported like any other.
- Needs come before spare cards, and both come before topic wishes and new neighbors.
- If spare cards compete for seats, one that's made for a need counts as two ordinary ones.
- A first choice of topic weighs as much as five repeat meetings, a second four, and any other three.
  A repeat meeting with a spare card counts for half.
- Someone whose needs rule out some table, and leave no more tables than rounds, chooses the topics of
  the tables that they're tied to. That can displace a topic that more people want.
- Otherwise topics get tables in proportion to the wishes for them. Each gets at least one if there are
  enough tables and rounds. The report names any topic that no participant discusses.
- Tables that aren't needed for seats, needs or topics stay closed, smallest first, since fuller tables
  give more neighbors. The rest are filled evenly. For smaller groups, list smaller sizes.
- An accessible table never closes while an ordinary one of its size stays open.
- While people who need access are over half of the participants at the accessible tables, others join
  them: in free seats, and by keeping more accessible tables open, largest first. Likewise, others take the
  free seats at a table where an interpreter's listeners are over half. That holds in each round. It comes
  after needs, spare cards and three participants for each table, but before closing the smallest and
  filling evenly.
- Where there's no free seat for such company, a spare card that can sit elsewhere changes places with a
  participant. Nobody is taken from a table where they're the company that others would then lack. No
  accessible table opens if nobody more could join.
- A table stays open just for more topics, or so that interpreters of different languages needn't share
  one, only if that leaves three participants for each table. None stays open just to employ one.
- Someone may stay at a table for the next round, while its topic and their neighbors change.
- An interpreter has one language, and takes a seat at one table all day. A facilitator takes none.
- An interpreter who isn't needed, or for whom there's no seat, has no table, and the report says so.
  Fuller tables and spare cards come before work for a second interpreter of a language, and two of one
  language never share a table.
- If a need can't be met for everyone who has the same needs, those who are listed first get it, in
  every round. A shortage is also printed on the person's card and their facilitators' rosters.
- A spare card that has no seat, or can't meet the needs it was ordered for, isn't printed. That counts
  as a shortage, if the event file ordered it.
- A name may appear only once among the participants, facilitators and interpreters, whatever its case.
- A participant's name may have only one comma, semicolon or tab. With more, it's refused as a row
  whose separators or quotes are wrong. In a list that's separated by `|`, so is a name on one line
  with two or more of those.
- In a warning about quotes, lines count from 1, with the blank ones. LF, CR LF and a lone CR are each
  one line break.
- Warnings are given whenever the papers were saved, even if the report then can't be printed. They come
  in the file's order, and before the line about a shortage or lost output.
- Keywords, headings, topics and languages match whatever their case and accents. Invisible
  characters never tell two of them apart, or two names.
- Direction marks and controls (U+061C, U+200E, U+200F, U+202A to U+202E, U+2066 to U+2069) are read as if
  they weren't there, anywhere in either file, the title and the questions included.
- Rosters show people's needs. Note sheets name no participant.
- A run that isn't refused replaces the papers and the saved plan in its output folder, and a fresh plan
  removes any reprints there. It refuses if one of those is an input. If it's cut short, some may be
  missing, but the folder never has papers of two plans or revisions, or a saved plan without all of its
  papers.
- A folder holds another plan if its plan.json differs by even a byte from the one to be saved. If that's
  a link or a folder, or can't be read, the run changes nothing and exits with 3.
- New files can be read only by the user who made them, since they list people's needs.
- A number in the event file has to be below 2^32.

## Other rules, with `--keep`
These come before the rules above, where they differ.
- The open tables and their topics stay, even if a table is left empty.
- People are matched by name, as duplicates are. A name that's now written another way gets a new card
  with the same route. A language keeps the spelling that was printed, and names that sort alike keep
  their order, so the order of the rows alone changes no paper.
- Nobody is moved or placed for the sake of company, or so as not to be alone.
- Someone moves only if they lack something that they need, and the new route lacks less. Each need
  counts once for each round without it.
- In placing people, seats for everyone come first, and then needs, spare cards, leaving people and
  interpreters where they are, wishes, and the number of different participants met, in that order.
- There's always room for as many newcomers as there are cancellations and spare cards together. If
  there isn't room for all, the refusal names those who are listed last.
- A spare card is withdrawn only to seat someone or meet a need, even in just one round, or because its
  interpreter is gone and nobody took over. The others keep their routes and numbers. None is added or
  brought back.
- A spare card whose interpreter is gone, with nobody to take over, is withdrawn before anyone is placed,
  even if another route would have given it an interpreter.
- One spare card that's made for a need counts as two ordinary ones: two of those go before it, and it
  goes before three.
- An interpreter keeps their table while a spare card or someone who already had a card needs them there.
  Otherwise their seat is free, and they may take one, all day, for someone who needs them.
- An interpreter may follow their only listener to another table, if that meets a need or saves a spare
  card, and the listener no longer sits at the old table in any round.
- Interpreters are matched by name, as people are, and by language, in any order. One whose language
  changed is one who's gone and one who's new. A new one starts with no table.
- An interpreter whose name is now written another way, as "LUC" for "Luc", keeps the printed spelling, in
  the report too.
- If one who's gone leaves a listener at their table, an interpreter of that language who has no table
  takes over the seat, before anyone is placed. That may be one whose own listeners have just left. Tables
  with more listeners are served first, then lower numbers, and interpreters go in the order listed.
  Otherwise the seat is free, and the listeners lack an interpreter there.
- A table's listeners are the spare cards and the people still listed who need the language, and whose
  printed routes lead there. Each counts once, for however many rounds, and a spare card counts like a
  participant.
- A card that names an interpreter who's gone is replaced, even if the route stays. The changes call a
  spare card by its heading, as in "Replace card: Reserva 1".
- While the same interpreters share a table, its rosters name them in the order that was printed, so the
  order of their lines alone changes no paper. The report has them in the order listed.
- A fresh plan is revision 1, and its papers have no mark. A run with changes to list adds one. A new or
  replaced paper is marked like "Plan 1A710E, revisión 2", until it's replaced again.
- A table's rosters are replaced together, if anything on them or in their heading differs.
- With no changes, reprints.html is still written, and is empty.
- Apart from its interpreters, the event has to be the same. It is if it reads the same, so the case of
  its keywords and the case and accents of its languages don't matter either.
- A saved plan may have a space where its input had a direction mark. That text only matches if the input
  now has the space too. Otherwise a name gets a new card, and a title or a topic makes it another event.
- FOLDER may be a folder inside PRINTED, since that changes none of PRINTED's own files.
