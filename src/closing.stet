// Closes the tables that aren't needed for seats, needs or topics, since fuller tables give
// everyone more neighbors.
import ./company { smallest_discussion }
import ./rating { Demand, RatedRoom }
import ./room { Room }
import ./stationing { move_interpreters }

// Tries to close each of these tables. It begins with the smallest, and among equals with the last
// that has no interpreter.
pub fn close_unneeded_tables(demand: Demand, take rated: RatedRoom, tables: [Size]) -> Room {
  event = demand.event
  most_discussions = max(1, event.participants.size / smallest_discussion)

  // This many give every topic a table in some round, if there are people enough for them.
  keep_open = min(event.topics.size.ceil_div(event.rounds), most_discussions)
  for table in tables.sorted_by(at => (event.tables[at].seats, rated.room.stations.has(at), -at)) {
    open_count = rated.room.is_open.count(is_open => is_open)
    if open_count <= keep_open { break }
    rated =
      with_closed(demand, rated, table, may_share: open_count > most_discussions) else continue
  }

  rated.room
}

// Returns none if the table is needed. An interpreter may lose their table by this, so long as no
// shortage grows.
fn with_closed(demand: Demand, before: RatedRoom, table: Size, may_share: Bool) -> RatedRoom? {
  var room = copy before.room
  room.is_open[table] = false
  displaced = demand.wanted.filter(interpreter => room.stations[interpreter] == table)
  for interpreter in displaced { room.stations[interpreter] = none }

  after = move_interpreters(demand, try demand.rate(room), displaced)
  if after.flaws.shared_tables > before.flaws.shared_tables and not may_share { return none }
  if after.flaws.shortage() <= before.flaws.shortage() { after } else { none }
}
