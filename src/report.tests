import random
import ./consultation { Consultation, Interpreter, SpareOrder, Table }
import ./planner { make_plan }
import ./samples {
  crowd, drawn_plan, handmade_plan, needs_access, needs_lsch, numbered_topics,
  revised_handmade_plan,
}

test "the report has the shortages, the figures and the room" {
  plan = handmade_plan()
  expect report(plan) == """
    Cabildo <1> (plan {plan.code()})
    4 participants, 1 spare card, 2 tables, 2 rounds

    SHORTAGES
    - Dalia has no LSCh interpreter in rounds 1, 2. None is listed.
    - Ana has no accessible table in round 2.
    - Spare cards (accessible): 2 asked for, 1 seated.

    Different neighbors per person: 2.0 on average, from 2 to 2
    Pairs who meet more than once: 0
    First choices granted: 1 of 2
    All choices granted: 2 of 3
    Nobody discusses: Vivienda

    Table 1: 4 seats, accessible, led by Rosa, Elisa interprets Kreyòl
      Agua > Salud
    Table 2: 2 seats
      Agua > Salud
    Table 3: 2 seats
      not needed
    Iván (Aymara) has no table.

    """
}

test "a full table leaves no seat for the interpreter, and everyone meets again" {
  text = report(make_plan(Consultation {
    rounds: 2,
    topics: numbered_topics(2),
    tables: [Table { seats: 3 }],
    interpreters: [Interpreter { name: "Elisa", language: "LSCh" }],
    participants: crowd(3, needs_lsch),
  }))

  expect text.count("There's no suitable seat beside one.") == 3
  expect text.contains("Pairs who meet more than once: 3\n")
}

test "orders for the same kind of spare card are added up, and each kind that's short has a line" {
  plan = handmade_plan()
  spare_orders: List<SpareOrder> = [
    SpareOrder { count: 1, needs: needs_access },
    SpareOrder { count: 3 },
    SpareOrder { count: 0, needs: Needs { language: "Aymara" } },
    SpareOrder { count: 1, needs: Needs { access: true, language: "LSCh" } },
    SpareOrder { count: 1, needs: needs_access },
  ]
  short = Plan.of(Consultation { ..plan.event, spare_orders }, plan.draft)
    else panic("the seating is the same")
  expect shortage_lines(short)[2..] == [
    "- Spare cards (accessible): 2 asked for, 1 seated.",
    "- Spare cards: 3 asked for, 0 seated.",
    "- Spare cards (accessible, LSCh): 1 asked for, 0 seated.",
  ]
}

expect handmade_plan(:english).code() != handmade_plan(:spanish).code()

test "a revised plan's report begins with its revision" {
  expect report(revised_handmade_plan()).lines()[0]
    == "Cabildo <1> (plan {handmade_plan().code()}, revision 3)"
}

test "those who sit alone come after the pairs, by round and table, and nobody else" (seed: Int) {
  var rng = random.new(seed), expected = List<Text>()
  plan = drawn_plan(edit rng)
  for round in 0..plan.event.rounds {
    for table in 0..plan.event.tables.size {
      [only] = plan.roster(table, round).filter(guest => not plan.is_spare(guest)) else continue
      name = plan.event.participants[only].name
      expected.push("Alone in round {round + 1}: {name}, at table {table + 1}")
    }
  }

  text = report(plan)
  expect text.count("Alone") == expected.size
  if text.cut_text("Pairs who meet more than once").1 is some(rest) {
    expect rest.lines()[1..].first_items(expected.size).join("\n") == expected.join("\n")
  }
}
