# Notes

## Open questions
- **Does a table keep one topic all day?** The spec doesn't say. Here a table's topic changes each
  round. With fixed topics, a room with one accessible table couldn't give a wheelchair user a second
  topic, and five full tables couldn't share three topics.
- **Who counts toward a table's size?** Here participants, spare cards and interpreters do, and the
  facilitator doesn't.
- **Should a shortage stop the printing?** Here it doesn't. The person still gets a seat, and the
  shortage is reported.

## Rules that must always hold
1. I have exactly one seat in every round.
2. I never discuss the same topic twice.
3. If I need an interpreter or an accessible table, I have one in every round, or the organizers are
   told that I don't.
4. No table has more people than seats, even when every spare card is used.
5. My card and my facilitator's roster agree about where I sit and what I discuss.
6. A spare card that promises an interpreter or an accessible table has one in every round.
