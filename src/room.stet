// A room as it's laid out: which tables are open, and where each interpreter stays.
import ./allotment { Zone }
import ./consultation { Consultation }

pub data Room {
  is_open: List<Bool>,
  stations: List<Size?>,  // Each interpreter's table, unless they're off duty.
}

pub fn Room.zones(self, event: Consultation) -> List<Zone> {
  List.filled_by(event.tables.size, table => @zone(event, table))
}

// Returns what a table offers its guests, once its interpreters have sat down.
pub fn Room.zone(self, event: Consultation, table: Size) -> Zone {
  var languages = List<Text>()
  for at, station in @stations {
    if station == table { languages.push(event.interpreters[at].language) }
  }

  seats = if @is_open[table] { event.tables[table].seats - languages.size } else { 0 }
  Zone { seats, is_accessible: event.tables[table].is_accessible, languages }
}
