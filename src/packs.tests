import ./samples { handmade_plan, revised_handmade_plan, rosters_of, sections_of }

test "each open table has its rosters and its numbered note sheets" {
  plan = handmade_plan()
  top = "Cabildo &lt;1&gt; Plan {plan.code()}"
  head = "Plan {plan.code()} Present Name Next table"
  beto = "☐ Beto Interpreter: Elisa (Kreyòl)"
  spare = "☐ Spare 1: ____________________ Accessible table"
  dalia = "☐ Dalia No interpreter (LSCh). Please tell the organizers."
  agua = "Notes taken by: Topic: Agua ¿De quién es? Agreements Disagreements Proposals"
  salud = "Notes taken by: Topic: Salud Agreements Disagreements Proposals"
  expect sections_of(facilitator_packs(plan)) == [
    "{top} Table 1 Facilitator: Rosa Seats: 4 · Accessible table · Interpreter: Elisa (Kreyòl) "
      + "Round 1: Agua (Note sheet 1) Table 1 · Round 1 · {head} "
      + "☐ Ana Accessible table 2 {beto} 1 {spare} 1 "
      + "Round 2: Salud (Note sheet 2) Table 1 · Round 2 · {head} {beto} – ☐ Cai – {spare} –",
    "{top} Note sheet 1 of 4 Table 1 · Round 1 Facilitator: Rosa {agua}",
    "{top} Note sheet 2 of 4 Table 1 · Round 2 Facilitator: Rosa {salud}",
    "{top} Table 2 Facilitator: Seats: 2 "
      + "Round 1: Agua (Note sheet 3) Table 2 · Round 1 · {head} ☐ Cai 1 {dalia} 2 "
      + "Round 2: Salud (Note sheet 4) Table 2 · Round 2 · {head} "
      + "☐ Ana No accessible table. Please tell the organizers. – {dalia} –",
    "{top} Note sheet 3 of 4 Table 2 · Round 1 Facilitator: {agua}",
    "{top} Note sheet 4 of 4 Table 2 · Round 2 Facilitator: {salud}",
  ]
}

test "a table's rosters show the revision that made them, and its note sheets don't" {
  plan = revised_handmade_plan()
  mark = "Plan {plan.code()}, revision 3 "
  packs = facilitator_packs(plan)
  expect sections_of(packs).map(page => page.count(mark)) == [0, 0, 0, 3, 0, 0]
  expect rosters_of(packs).map(roster => roster.count(mark)) == [0, 0, 1, 1]
  expect packs.count("revision") == 3
}
