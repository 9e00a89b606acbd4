// Lays out the room: which tables are open, and where each interpreter stays.
import ./allotment { Zone }
import ./company { smallest_discussion }
import ./consultation { Consultation, Table }
import ./homes { find_homes }
import ./lists { indexes }
import ./rating { Demand, RatedRoom }
import ./seats { headcounts }
import ./stationing { move_interpreters, station_interpreters }
import ./ushering { bring_company }

pub data Room {
  is_open: List<Bool>,
  stations: List<Size?>,  // Each interpreter's table, unless they're off duty.
}

// Returns none if there aren't enough seats for the participants.
pub fn lay_out(event: Consultation) -> Room? {
  demand = Demand(event)
  unstaffed = try demand.rate(Room {
    is_open: List.filled(event.tables.size, true),
    stations: List.filled(event.interpreters.size, none),
  })

  staffed = station_interpreters(demand, unstaffed)
  var room = close_unneeded_tables(demand, staffed, indexes(event.tables.size))
  room.prefer_accessible_tables(event)
  reopen_for_company(demand, room)
}

pub fn Room.zones(self, event: Consultation) -> List<Zone> {
  List.filled_by(event.tables.size, table => @zone(event, table))
}

// Returns what a table offers its guests, once its interpreters have sat down.
pub fn Room.zone(self, event: Consultation, table: Size) -> Zone {
  var languages = List<Text>()
  for at, station in @stations {
    if station == table { languages.push(event.interpreters[at].language) }
  }

  seats = if @is_open[table] { event.tables[table].seats - languages.size } else { 0 }
  Zone { seats, is_accessible: event.tables[table].is_accessible, languages }
}

// Fuller tables give everyone more neighbors, so this closes each of these that isn't needed. It
// begins with the smallest, and among equals with the last that has no interpreter.
fn close_unneeded_tables(demand: Demand, take rated: RatedRoom, tables: [Size]) -> Room {
  event = demand.event
  most_discussions = max(1, event.participants.size / smallest_discussion)

  // This many give every topic a table in some round, if there are people enough for them.
  keep_open = min(event.topics.size.ceil_div(event.rounds), most_discussions)
  for table in tables.sorted_by(at => (event.tables[at].seats, rated.room.stations.has(at), -at)) {
    open_count = rated.room.is_open.count(is_open => is_open)
    if open_count <= keep_open { break }
    rated =
      with_closed(demand, rated, table, may_share: open_count > most_discussions) else continue
  }

  rated.room
}

// Returns none if the table is needed. An interpreter may lose their table by this, so long as no
// shortage grows.
fn with_closed(demand: Demand, before: RatedRoom, table: Size, may_share: Bool) -> RatedRoom? {
  var room = copy before.room
  room.is_open[table] = false
  displaced = demand.wanted.filter(interpreter => room.stations[interpreter] == table)
  for interpreter in displaced { room.stations[interpreter] = none }

  after = move_interpreters(demand, try demand.rate(room), displaced)
  if after.flaws.shared_tables > before.flaws.shared_tables and not may_share { return none }
  if after.flaws.shortage() <= before.flaws.shortage() { after } else { none }
}

// An accessible table offers all that an ordinary one of its size does. So if it's closed, or
// nobody would sit there, it takes the other's place.
fn Room.prefer_accessible_tables(edit self, event: Consultation) {
  tables = indexes(event.tables.size)
  var has_changed = tables.any(table => @open_twin(event, table) is not none)
  while has_changed {
    has_changed = false
    counts = headcounts(find_homes(event, @zones(event)), tables.size)
    for table in tables.filter(at => counts[at] == 0) {
      twin = @open_twin(event, table) else continue
      @is_open[table] = true
      @is_open[twin] = false
      for edit station in @stations {
        if station == table { station = none } else if station == twin { station = table }
      }

      has_changed = true
    }
  }
}

// For an accessible table, finds the open, ordinary one of its size that would be the next to
// close.
fn Room.open_twin(self, event: Consultation, table: Size) -> Size? {
  Table { seats, is_accessible, .. } = event.tables[table]
  if not is_accessible { return none }

  var twins = List<Size>()
  for at, other in event.tables {
    if @is_open[at] and not other.is_accessible and other.seats == seats { twins.push(at) }
  }

  twins.min_by(at => (@stations.has(at), -at))
}

// How a layout does once others have joined those who lack company. Lower is better.
data Mingling { thinness: Int, company_lacking: Int }

fn Room.mingling(self, event: Consultation) -> Mingling {
  zones = @zones(event)
  company = bring_company(zones, find_homes(event, zones), event.participants.size).company
  Mingling {
    thinness: company.total_thinness(zones),
    company_lacking: company.company_lacking_for_access(),
  }
}

// Opens more accessible tables, largest first, if that gives more company to those who need them.
// It opens the fewest that do as much good as any could without making the tables thinner.
fn reopen_for_company(demand: Demand, take room: Room) -> Room {
  event = demand.event
  closed = indexes(event.tables.size)
    .filter(at => event.tables[at].is_accessible and not room.is_open[at])
    .sorted_by(at => -event.tables[at].seats)
  if closed.is_empty() { return room }

  now = room.mingling(event)
  if now.company_lacking == 0 { return room }

  counts = List.filled_by(closed.size, at => Size(at + 1))
  most = counts.partition_point(count => {
    with_open(demand, room, closed[..count]).mingling(event).thinness <= now.thinness
  })

  least_lacking = with_open(demand, room, closed[..most]).mingling(event).company_lacking
  if most == 0 or least_lacking >= now.company_lacking { return room }

  too_few = counts[..most - 1].partition_point(count => {
    trial = with_open(demand, room, closed[..count]).mingling(event)
    trial.company_lacking > least_lacking or trial.thinness > now.thinness
  })

  with_open(demand, room, closed[..too_few + 1])
}

// Returns the room with these tables open, and without the ordinary ones that it then doesn't need.
fn with_open(demand: Demand, before: Room, tables: [Size]) -> Room {
  var room = copy before
  for table in tables { room.is_open[table] = true }
  ordinary = indexes(room.is_open.size)
    .filter(at => room.is_open[at] and not demand.event.tables[at].is_accessible)
  rated = demand.rate(room) else panic("there are only more seats")
  close_unneeded_tables(demand, rated, ordinary)
}
