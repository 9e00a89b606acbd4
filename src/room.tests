import ./consultation { Interpreter, Needs, Participant, Table }
import ./samples { crowd, numbered_topics }

fn event_with(tables: [Table], languages: [Str], participants: [Participant]) -> Consultation {
  Consultation {
    rounds: 1,
    topics: numbered_topics(1),
    tables: copy tables,
    interpreters: languages.map(language => Interpreter { name: "Elisa", language }),
    participants: copy participants,
  }
}

const creole = Needs { language: "Kreyòl" }

test "an interpreter goes to the accessible table only if a listener needs it" {
  tables = [Table { seats: 3, is_accessible: true }, Table { seats: 3 }]
  walking = crowd(1, creole) + crowd(4)
  expect lay_out(event_with(tables, ["Kreyòl"], walking))?.stations == [1]

  wheeling = crowd(1, Needs { ..creole, access: true }) + crowd(4)
  expect lay_out(event_with(tables, ["Kreyòl"], wheeling))?.stations == [0]
}

test "the larger group of listeners gets the larger table" {
  participants = crowd(2, creole) + crowd(4, Needs { language: "LSCh" })
  event = event_with([Table { seats: 5 }, Table { seats: 3 }], ["Kreyòl", "LSCh"], participants)
  expect lay_out(event)?.stations == [1, 0]
}

test "two interpreters share the only accessible table if both are needed there" {
  participants =
    crowd(1, Needs { ..creole, access: true }) + crowd(1, Needs { language: "LSCh", access: true })
  tables = [Table { seats: 4 }, Table { seats: 4, is_accessible: true }]
  expect lay_out(event_with(tables, ["Kreyòl", "LSCh"], participants))?.stations == [1, 1]
}

test "an interpreter is off duty if nobody needs them, or there's no seat for them" {
  expect lay_out(event_with([Table { seats: 4 }], ["LSCh"], crowd(2, creole)))?.stations == [none]
  expect lay_out(event_with([Table { seats: 2 }], ["Kreyòl"], crowd(2, creole)))?.stations == [none]
}

expect lay_out(event_with([Table { seats: 2 }], [], crowd(3))) is none
