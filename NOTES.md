# Notes

## Open questions
None.

## Rules that must always hold
1. I have exactly one seat in every round.
2. I never discuss the same topic twice.
3. If I need an interpreter or an accessible table, I have one in every round, or the organizers are
   told that I don't.
4. No table has more people than seats, even when every spare card is used.
5. My card and my facilitator's roster agree about where I sit and what I discuss.
6. A spare card that promises an interpreter or an accessible table has one in every round.
7. If quotes swallow somebody's row, with its separators, the list is refused or the organizers are told
   which lines to look at.
8. Every roster shows the table that its people's cards send them to, and the same plan code.

## Other rules
- A table's topic changes each round.
- A shortage doesn't stop the printing. The person still gets a seat.
- Beyond the limits in README.md, a shortage that another seating would have avoided is accepted, and
  is reported like any other.
- Needs come before spare cards, and both come before topic wishes and new neighbors.
- If spare cards compete for seats, one that's made for a need counts as two ordinary ones.
- A first choice of topic weighs as much as five repeat meetings, a second four, and any other three.
  A repeat meeting with a spare card counts for half.
- Someone whose needs rule out some table, and leave no more tables than rounds, chooses the topics of
  the tables that they're tied to. That can displace a topic that more people want.
- Otherwise topics get tables in proportion to the wishes for them. Each gets at least one if there are
  enough tables and rounds. The report names any topic that no participant discusses.
- Tables that aren't needed for seats, needs or topics stay closed, smallest first, since fuller tables
  give more neighbors. The rest are filled evenly. For smaller groups, list smaller sizes.
- A table stays open just for more topics, or so that interpreters of different languages needn't share
  one, only if that leaves three participants for each table. None stays open just to employ one.
- Someone may stay at a table for the next round, while its topic and their neighbors change.
- An interpreter has one language, and takes a seat at one table all day. A facilitator takes none.
- An interpreter who isn't needed, or for whom there's no seat, has no table, and the report says so.
  Fuller tables and spare cards come before work for a second interpreter of a language, and two of one
  language never share a table.
- If a need can't be met for everyone who has the same needs, those who are listed first get it, in
  every round. A shortage is also printed on the person's card and their facilitators' rosters.
- A spare card that has no seat, or can't meet the needs it was ordered for, isn't printed. That counts
  as a shortage, if the event file ordered it.
- A name may appear only once among the participants, facilitators and interpreters, whatever its case.
- A participant's name may have only one comma, semicolon or tab. With more, it's refused as a row
  whose separators or quotes are wrong. In a list that's separated by `|`, so is a name on one line
  with two or more of those.
- In a warning about quotes, lines count from 1, with the blank ones. LF, CR LF and a lone CR are each
  one line break.
- Warnings are given whenever the papers were saved, even if the report then can't be printed. They come
  in the file's order, and before the line about a shortage or lost output.
- Keywords, headings, topics and languages match whatever their case and accents. Invisible
  characters never tell two of them apart, or two names.
- Rosters show people's needs. Note sheets name no participant.
- A run replaces the four files in its output folder, and refuses if one of them is an input. If it's
  cut short, some may be missing, but the folder never has papers of two plans.
- New files can be read only by the user who made them, since they list people's needs.
- A number in the event file has to be below 2^32.
