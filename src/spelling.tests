import ./consultation { Interpreter, Needs, SpareOrder }
import ./samples { Sketch, crowd, needs_kreyol, numbered_topics }

// Each argument spells the one language, as its owner has it.
fn event_with(interpreter: Interpreter, spare_card: Str, listener: Str) -> Consultation {
  Consultation {
    rounds: 1,
    topics: numbered_topics(1),
    tables: [],
    interpreters: [copy interpreter],
    participants: crowd(1, Needs { language: listener }),
    spare_orders: [SpareOrder { count: 1, needs: Needs { language: spare_card } }],
  }
}

const luc = Interpreter { name: "Luc", language: "Kreyòl" }

test "a spare card's language and a listener's are spelled as their interpreter's is" {
  listener =
    each("kreyol", "\u{200b} Kreyòl", "\u{ad} Kreyòl", "\u{2060} Kreyòl", "\u{feff} Kreyòl")
  var event = event_with(luc, "KREYOL", listener)
  spell_alike(edit event)
  expect event.spare_orders == [SpareOrder { count: 1, needs: needs_kreyol }]
  expect event.participants == crowd(1, needs_kreyol)
}

test "a revision keeps the printed spellings of a language and an interpreter" {
  printed = event_with(luc, "Kreyòl", "Kreyòl")
  var event = event_with(Interpreter { name: "LUC", language: "kreyol" }, "KREYOL", "Kreyol")
  spell_as_printed(edit event, printed)
  expect event == printed
}

// No later check could notice a need that was lost or swapped for another.
test "nothing changes where each language has one spelling already" (sketch: Sketch) {
  var event = sketch.event()
  spell_alike(edit event)
  spell_as_printed(edit event, sketch.event())
  expect event == sketch.event()
}
