import ./consultation { Consultation, Needs, SpareOrder, Table }
import ./layout { lay_out }
import ./samples { crowd, needs_access, needs_kreyol, needs_lsch, numbered_topics, one_round_event }

test "tables that nobody would miss stay closed, beginning with the smallest" {
  tables = [Table { seats: 2 }, Table { seats: 8 }, Table { seats: 8 }, Table { seats: 8 }]
  expect lay_out(one_round_event(tables, [], crowd(10)))?.is_open == [false, true, true, false]
}

test "a table stays open for a need, a spare card or a topic" {
  tables = [Table { seats: 8 }, Table { seats: 4, is_accessible: true }]
  event = one_round_event(tables, [], crowd(6))
  expect lay_out(event)?.is_open == [true, false]

  participants = crowd(5) + crowd(1, needs_access)
  expect lay_out(Consultation { ..event, participants })?.is_open == [true, true]
  expect lay_out(Consultation { ..event, spare_orders: [SpareOrder { count: 3 }] })?.is_open
    == [true, true]
  expect lay_out(Consultation { ..event, topics: numbered_topics(2) })?.is_open == [true, true]
}

test "an interpreter moves to let a table close" {
  tables = [Table { seats: 8 }, Table { seats: 8, is_accessible: true }]
  participants = crowd(1, needs_kreyol) + crowd(1, needs_access)
  expect lay_out(one_round_event(tables, ["Kreyòl"], participants))
    == Room { is_open: [false, true], stations: [1] }
}

test "two languages keep their own tables if there are three participants for each" {
  (others, open_tables) = each((4, 2), (3, 1))
  participants = crowd(1, needs_kreyol) + crowd(1, needs_lsch) + crowd(others)
  event = one_round_event(List.filled(2, Table { seats: 8 }), ["Kreyòl", "LSCh"], participants)
  expect lay_out(event)?.is_open.count(is_open => is_open) == open_tables
}

test "a large table isn't closed while small ones stay open for interpreters" {
  small = [4, 4, 5, 3, 5, 2, 5].map(seats => Table { seats })
  languages = "Kreyòl LSCh LSCh Kreyòl Kreyòl Aymara LSCh LSCh Kreyòl LSCh".words().list()
  listeners = crowd(5, needs_lsch) + crowd(3, needs_kreyol) + crowd(1, Needs { language: "Aymara" })
  var event = one_round_event(small, languages, crowd(9) + listeners)
  event.tables.push(Table { seats: 36, is_accessible: true })
  event.spare_orders.push(SpareOrder { count: 1, needs: needs_kreyol })
  expect lay_out(event)?.is_open.last() == true
}
