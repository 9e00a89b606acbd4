// One round's seating is a list of seats: the participants' in their listed order, and then the
// spare cards'.
import ./consultation { Needs }

// Where a guest with these needs sits.
pub data Seat { needs: Needs, table: Size }

pub fn headcounts(seats: [Seat], table_count: Size) -> List<Int> {
  var counts = List.filled(table_count, 0)
  for seat in seats { counts[seat.table] += 1 }
  counts
}

// Returns each table's guests.
pub fn guests_by_table(seats: [Seat], table_count: Size) -> List<List<Size>> {
  var guests = List.filled(table_count, List<Size>())
  for guest, seat in seats { guests[seat.table].push(guest) }
  guests
}
