import random
import ./allotment { groups_of }
import ./consultation { Interpreter, Needs, Participant, SpareOrder, Table }
import ./layout { lay_out }
import ./samples { Language, Sketch, crowd, needs_kreyol, needs_lsch, one_round_event }

test "an interpreter goes to the accessible table only if a listener needs it" {
  tables = [Table { seats: 3, is_accessible: true }, Table { seats: 3 }]
  walking = crowd(1, needs_kreyol) + crowd(4)
  expect lay_out(one_round_event(tables, ["Kreyòl"], walking))?.stations == [1]

  wheeling = crowd(1, Needs { ..needs_kreyol, access: true }) + crowd(4)
  expect lay_out(one_round_event(tables, ["Kreyòl"], wheeling))?.stations == [0]
}

test "the larger group of listeners gets the larger table" {
  participants = crowd(2, needs_kreyol) + crowd(4, needs_lsch)
  event =
    one_round_event([Table { seats: 5 }, Table { seats: 3 }], ["Kreyòl", "LSCh"], participants)
  expect lay_out(event)?.stations == [1, 0]
}

test "two interpreters share the only accessible table if both are needed there" {
  participants = crowd(1, Needs { ..needs_kreyol, access: true })
    + crowd(1, Needs { language: "LSCh", access: true })
  tables = [Table { seats: 4 }, Table { seats: 4, is_accessible: true }]
  expect lay_out(one_round_event(tables, ["Kreyòl", "LSCh"], participants))?.stations == [1, 1]
}

test "three interpreters move at once if that seats the spare cards" {
  participants =
    crowd(1, Needs { language: "Aymara" }) + crowd(4, needs_lsch) + crowd(2, needs_kreyol)
  tables = [Table { seats: 7 }, Table { seats: 5 }]
  var event = one_round_event(tables, ["Aymara", "LSCh", "Kreyòl"], participants)
  event.spare_orders.push(SpareOrder { count: 2, needs: needs_lsch })
  expect lay_out(event)?.stations == [1, 0, 1]
}

test "no interpreter keeps a seat that would lessen a shortage" (sketch: Sketch, seed: Int) {
  // The room is about full, and has too many interpreters for the full search.
  var event = sketch.event(), rng = random.new(seed)
  for _ in 0..=few_interpreters {
    language = Language.all[rng.below(Language.all.size)].name
    event.interpreters.push(Interpreter { name: "Elisa", language })
    event.participants.push(Participant { name: "Ana", needs: Needs { language } })
  }

  while event.seat_count() < event.participants.size + few_interpreters {
    event.tables.push(Table { seats: 2 + rng.below(6), is_accessible: rng.chance(0.5) })
  }

  event.spare_orders.push(SpareOrder { count: rng.below(6) })
  room = lay_out(event) else panic("the participants fit")
  for interpreter in 0..event.interpreters.size {
    var without = copy room
    without.stations[interpreter] = none
    expect shortage_in(room, event) <= shortage_in(without, event)
  }
}

fn shortage_in(room: Room, event: Consultation) -> (Int, Int) {
  allotment = allot(groups_of(event), room.zones(event)) else panic("the participants fit")
  (allotment.unmet, allotment.spare_loss)
}

test "an interpreter is off duty if nobody needs them, or there's no seat for them" {
  expect lay_out(one_round_event([Table { seats: 4 }], ["LSCh"], crowd(2, needs_kreyol)))?.stations
    == [none]
  expect lay_out(
    one_round_event([Table { seats: 2 }], ["Kreyòl"], crowd(2, needs_kreyol))
  )?.stations == [none]
}
