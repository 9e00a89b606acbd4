import ./consultation { Needs, SpareOrder, Table }
import ./samples { crowd, needs_access, needs_kreyol, needs_lsch, numbered_topics, one_round_event }

expect lay_out(one_round_event([Table { seats: 2 }], [], crowd(3))) is none

test "tables that nobody would miss stay closed, beginning with the smallest" {
  tables = [Table { seats: 2 }, Table { seats: 8 }, Table { seats: 8 }, Table { seats: 8 }]
  expect lay_out(one_round_event(tables, [], crowd(10)))?.is_open == [false, true, true, false]
}

test "a table stays open for a need, a spare card or a topic" {
  tables = [Table { seats: 8 }, Table { seats: 4, is_accessible: true }]
  event = one_round_event(tables, [], crowd(6))
  expect lay_out(event)?.is_open == [true, false]

  participants = crowd(5) + crowd(1, needs_access)
  expect lay_out(Consultation { ..event, participants })?.is_open == [true, true]
  expect lay_out(Consultation { ..event, spare_orders: [SpareOrder { count: 3 }] })?.is_open
    == [true, true]
  expect lay_out(Consultation { ..event, topics: numbered_topics(2) })?.is_open == [true, true]
}

test "an interpreter moves to let a table close" {
  tables = [Table { seats: 8 }, Table { seats: 8, is_accessible: true }]
  participants = crowd(1, needs_kreyol) + crowd(1, needs_access)
  expect lay_out(one_round_event(tables, ["Kreyòl"], participants))
    == Room { is_open: [false, true], stations: [1] }
}

test "two languages keep their own tables if there are three participants for each" {
  (others, open_tables) = each((4, 2), (3, 1))
  participants = crowd(1, needs_kreyol) + crowd(1, needs_lsch) + crowd(others)
  event = one_round_event(List.filled(2, Table { seats: 8 }), ["Kreyòl", "LSCh"], participants)
  expect lay_out(event)?.is_open.count(is_open => is_open) == open_tables
}

test "a large table isn't closed while small ones stay open for interpreters" {
  small = [4, 4, 5, 3, 5, 2, 5].map(seats => Table { seats })
  languages = "Kreyòl LSCh LSCh Kreyòl Kreyòl Aymara LSCh LSCh Kreyòl LSCh".words().list()
  listeners = crowd(5, needs_lsch) + crowd(3, needs_kreyol) + crowd(1, Needs { language: "Aymara" })
  var event = one_round_event(small, languages, crowd(9) + listeners)
  event.tables.push(Table { seats: 36, is_accessible: true })
  event.spare_orders.push(SpareOrder { count: 1, needs: needs_kreyol })
  expect lay_out(event)?.is_open.last() == true
}

test "an ordinary table closes before an accessible one of its size, wherever that's listed" {
  var tables = List.filled(3, Table { seats: 8 })
  at = each(0..3)
  tables[at].is_accessible = true
  expect lay_out(one_round_event(tables, [], crowd(6)))?.is_open
    == tables.map(table => table.is_accessible)
}

test "listeners who would leave an accessible table empty move there with their interpreter" {
  tables = [Table { seats: 8 }, Table { seats: 8, is_accessible: true }]
  event = one_round_event(tables, ["Kreyòl"], crowd(6, needs_kreyol))
  expect lay_out(Consultation { ..event, topics: numbered_topics(2) })
    == Room { is_open: [false, true], stations: [1] }
}

fn open_tables(ordinary: [Int], accessible: [Int], needing: Size, others: Size) -> List<Int> {
  tables = ordinary.map(seats => Table { seats })
    + accessible.map(seats => Table { seats, is_accessible: true })
  event = one_round_event(tables, [], crowd(needing, needs_access) + crowd(others))
  room = lay_out(event) else panic("the participants fit")
  indexes(tables.size).filter(at => room.is_open[at]).map(at => Int(tables[at].seats))
}

test "just enough accessible tables stay open for others to be half, and ordinary ones close" {
  expect open_tables([10, 10, 10], [8, 4, 6, 5], needing: 4, others: 24) == [10, 10, 8]
  expect open_tables([10, 10, 10], [8, 4, 6, 5], needing: 7, others: 17) == [10, 8, 6]
  expect open_tables([10, 10, 10], [8, 4, 6, 5], needing: 8, others: 21) == [10, 8, 6, 5]
}

test "no accessible table stays open if nobody could join, or it would leave fewer than three" {
  expect open_tables([], [10, 6], needing: 7, others: 2) == [10]
  expect open_tables([8], [6, 2], needing: 6, others: 8) == [8, 6]
}
