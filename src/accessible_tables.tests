import ./layout { lay_out }
import ./samples { crowd, needs_access, needs_kreyol, numbered_topics, one_round_event }

test "an ordinary table closes before an accessible one of its size, wherever that's listed" {
  var tables = List.filled(3, Table { seats: 8 })
  at = each(0..3)
  tables[at].is_accessible = true
  expect lay_out(one_round_event(tables, [], crowd(6)))?.is_open
    == tables.map(table => table.is_accessible)
}

test "listeners who would leave an accessible table empty move there with their interpreter" {
  tables = [Table { seats: 8 }, Table { seats: 8, is_accessible: true }]
  event = one_round_event(tables, ["Kreyòl"], crowd(6, needs_kreyol))
  expect lay_out(Consultation { ..event, topics: numbered_topics(2) })
    == Room { is_open: [false, true], stations: [1] }
}

fn open_tables(ordinary: [Int], accessible: [Int], needing: Size, others: Size) -> List<Int> {
  tables = ordinary.map(seats => Table { seats })
    + accessible.map(seats => Table { seats, is_accessible: true })
  event = one_round_event(tables, [], crowd(needing, needs_access) + crowd(others))
  room = lay_out(event) else panic("the participants fit")
  indexes(tables.size).filter(at => room.is_open[at]).map(at => Int(tables[at].seats))
}

test "just enough accessible tables stay open for others to be half, and ordinary ones close" {
  expect open_tables([10, 10, 10], [8, 4, 6, 5], needing: 4, others: 24) == [10, 10, 8]
  expect open_tables([10, 10, 10], [8, 4, 6, 5], needing: 7, others: 17) == [10, 8, 6]
  expect open_tables([10, 10, 10], [8, 4, 6, 5], needing: 8, others: 21) == [10, 8, 6, 5]
}

test "no accessible table stays open if nobody could join, or it would leave fewer than three" {
  expect open_tables([], [10, 6], needing: 7, others: 2) == [10]
  expect open_tables([8], [6, 2], needing: 6, others: 8) == [8, 6]
}

test "halving only returns a count that passes, and the right one if they're in order" (
  passes: List<Bool>,
) {
  counts = indexes(passes.size)
  last = last_that_passes(counts, count => passes[count])
  first = first_that_passes(counts, count => passes[count])
  expect [first, last].all(found => if found is some(count) { passes[count] } else { true })
  if passes.is_sorted() { expect first == passes.find(true) }
  if passes.reversed().is_sorted() {
    expect last == passes.find_last_where(is_passing => is_passing)
  }
}
