# Notes
There are no open questions about the spec.

## Rules that must always hold
These hold for a revised plan just as they do for a fresh one.

1. I have exactly one seat in every round, and I never discuss the same topic twice.
2. If I need an interpreter or an accessible table, I have one in every round, or the organizers are
   told that I don't. A spare card that promises one has it in every round.
3. No table has more people than seats, even when every spare card is used.
4. My card and my facilitator's roster agree about my table, my topic and the plan's code.
5. The report names every participant who sits alone, and calls nobody else alone.
6. If quotes swallow somebody's row, with its separators, the list is refused or the organizers are told
   which lines to look at.
7. Adding a direction mark to a name or a language changes no paper.
8. If I do as a revision's changes say, the papers in my hands are exactly the revised plan's, after any
   number of revisions. None of them names an interpreter who's no longer listed.
9. If my card gives me all that I need, names no interpreter who's gone, and my row hasn't changed, then
   my card stays valid.
10. If I only swap an interpreter for a new one of the same language, none of their listeners goes
    without, or has to move for it.
11. `--keep` never changes the plan or the papers that it revises. Without `--replace`, no run loses a
    saved plan, even when two run at once or one is cut short.

## Other rules
These are the ones that neither SPEC.md nor README.md gives.

### Seats and topics
- Needs come before spare cards, and both come before topic wishes and new neighbors.
- If a need can't be met for everyone who has the same needs, those who are listed first get it, in
  every round. The others still get seats.
- Wherever spare cards compete for seats, one that's made for a need counts as two ordinary ones. A card
  that has no seat, or can't meet the needs that it was ordered for, isn't printed.
- A table's topic changes each round, so someone may stay at a table for the next round.
- A first choice of topic weighs as much as five repeat meetings, a second four, and any other three.
  A repeat meeting with a spare card counts for half.
- Someone whose needs rule out some table, and leave no more tables than rounds, chooses the topics of
  the tables that they're tied to. Otherwise topics get tables in proportion to the wishes for them, and
  each gets at least one if there are enough tables and rounds. The report names any topic that no
  participant discusses.

### Tables and interpreters
- Tables that aren't needed for seats, needs or topics stay closed, smallest first, since fuller tables
  give more neighbors. An accessible table never closes while an ordinary one of its size stays open. The
  open tables are filled evenly.
- A table stays open just for more topics, or so that interpreters of different languages needn't share
  one, only if that leaves three participants for each table.
- An interpreter has one language, and stays at one table all day. Two of one language never share a
  table.
- An interpreter who isn't needed, or for whom there's no seat, has no table, and the report says so.
  Fuller tables and spare cards come before work for a second interpreter of a language, and no table
  stays open just to employ one.

### Company in a fresh plan
- Company is counted in each round: at all of the accessible tables together, and at each interpreter's
  table by itself. It comes before closing the smallest tables and filling the rest evenly. Spare cards
  and interpreters aren't company.
- The accessible tables that stay open for company are the largest, and none opens if nobody more could
  join.
- Where there's no free seat for company, a spare card that can sit elsewhere changes places with a
  participant. Nobody is taken from a table where they're the company that others would then lack.
- The last one or two participants at a table don't leave it to be company, even if it's only open for
  more topics.
- Interpreters are placed without regard to company. None goes to a larger table for it, and no more of
  them work.

### Reading the input
- A name may appear only once among the participants, facilitators and interpreters, whatever its case.
  Keywords, headings, topics and languages match whatever their case and accents. Invisible characters
  never tell two of any of these apart.
- Direction marks and controls (U+061C, U+200E, U+200F, U+202A to U+202E, U+2066 to U+2069) are read as if
  they weren't there, anywhere in either file.
- A participant's name may have only one comma, semicolon or tab. With more, it's refused as a row
  whose separators or quotes are wrong. In a list that's separated by `|`, so is a name on one line
  with two or more of those.
- A number in the event file has to be below 2^32.
- Warnings about quotes are given whenever the papers were saved, even if the report then can't be
  printed. They come in the file's order, and before the line about a shortage or lost output. Their lines
  count from 1, with the blank ones, and LF, CR LF and a lone CR are each one line break.

### The output folder
- Rosters show people's needs, so new files can be read only by the user who made them. Note sheets name
  no participant.
- A run that isn't refused replaces the papers and the saved plan in its folder, and a fresh plan removes
  any reprints there. It refuses if one of those is an input. If it's cut short, some may be missing, but
  the folder never has papers of two plans or revisions, or a saved plan without all of its papers.
- A folder holds another plan if its plan.json differs by even a byte from the one to be saved. If that's
  a link or a folder, or can't be read, the run changes nothing and exits with 3.
- A revision may be written to a folder inside the one that it revises.

## Other rules, with `--keep`
These come before the rules above, where they differ.

### Matching the printed plan
- The event is the same if it reads the same, so the case of its keywords and the case and accents of its
  languages don't matter.
- Names are matched as duplicates are. A participant whose name is now written another way gets a new
  card with the same route. An interpreter's name and a language keep the spellings that were printed, in
  the report too. An interpreter whose language changed is one who's gone and one who's new.
- The order of the rows or of the `interpreter` lines alone changes no paper. Names that sort alike keep
  their order. While the same interpreters share a table, its rosters name them in the order that was
  printed, though the report has them in the order listed.
- A saved plan may have a space where its input had a direction mark. That text only matches if the input
  now has the space too. Otherwise a name gets a new card, and a title or a topic makes it another event.

### Placing people
- A table stays open even if it's left empty, and nobody is placed for the sake of company.
- In comparing what two routes lack, each need counts once for each round without it.
- Leaving people and interpreters where they are comes after spare cards, and before wishes. The last
  thing that counts is the number of different participants met.
- If there isn't room for all of the newcomers, the refusal names those who are listed last.
- In the end nobody could lack less by moving alone, except to a table that an interpreter of their
  language has just left. In a large room, the search for fewer withdrawals, more wishes and more neighbors
  may stop early.
- A spare card is withdrawn only to seat someone or meet a need, even in just one round, or because its
  interpreter is gone and nobody took over. In that last case it goes even if another route would have
  given it an interpreter. The others keep their routes and numbers, and none is added.
- Two ordinary spare cards go before one that's made for a need, and that goes before three.

### Placing interpreters
- A table's listeners are the spare cards and the people still listed who need the language, and whose
  printed routes lead there. Each counts once, for however many rounds.
- An interpreter keeps their table while it has a listener. Otherwise their seat is free, and like a new
  interpreter they have no table, and may take one for someone who needs them.
- The seat of an interpreter who's gone is only taken over if it has a listener, and that's done before
  anyone is placed. Among tables with as many listeners, the lower number is served first, and
  interpreters go in the order listed.
- An interpreter may follow their only listener to another table, if that meets a need or saves a spare
  card, and the listener no longer sits at the old table in any round.

### The changes
- A fresh plan is revision 1, and its papers have no mark. A run with changes to list adds one, and a
  paper keeps its mark until it's replaced again. With no changes, reprints.html is written, and is empty.
- A table's rosters are replaced together, if anything on them or in their heading differs.
- The changes call a spare card that's replaced by its heading, as in "Replace card: Reserva 1".
