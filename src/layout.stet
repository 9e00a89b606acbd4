// Lays out the room, in four stages. Another order would give other plans.
import ./accessible_tables { prefer_accessible_tables, reopen_for_company }
import ./closing { close_unneeded_tables }
import ./consultation { Consultation }
import ./lists { indexes }
import ./rating { Demand }
import ./room { Room }
import ./stationing { station_interpreters }

// Returns none if there aren't enough seats for the participants.
pub fn lay_out(event: Consultation) -> Room? {
  demand = Demand(event)
  unstaffed = try demand.rate(Room {
    is_open: List.filled(event.tables.size, true),
    stations: List.filled(event.interpreters.size, none),
  })

  staffed = station_interpreters(demand, unstaffed)
  var room = close_unneeded_tables(demand, staffed, indexes(event.tables.size))
  prefer_accessible_tables(edit room, event)
  reopen_for_company(demand, room)
}
