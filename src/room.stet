// Lays out the room: which tables are open, and where each interpreter stays.
//
// Topics play no part here. A table's topic changes each round, so a seating that meets everyone's
// needs once can meet them in every round.
import ./allotment { Group, Zone, allot, groups_of }
import ./company { smallest_discussion }
import ./consultation { Consultation, Table }
import ./homes { find_homes }
import ./lists { indexes }
import ./seats { headcounts }
import ./ushering { bring_company }

pub data Room {
  is_open: List<Bool>,
  stations: List<Size?>,  // Each interpreter's table, unless they're off duty.
}

// What a layout falls short on, with the most important first.
data Flaws {
  unmet_needs: Int = 0,
  spare_loss: Int = 0,
  off_duty: Int = 0,       // Each interpreter on duty lets their listeners meet more people.
  shared_tables: Int = 0,  // Interpreters who sit together talk over each other.
}

Flaws is Ordered

fn Flaws.shortage(self) -> (Int, Int) { (@unmet_needs, @spare_loss) }

// Before it settles for a shortage, the search tries every layout of a room that's this small.
const few_interpreters = 6
const max_layouts = 50_000

// Returns none if there aren't enough seats for the participants.
pub fn lay_out(event: Consultation) -> Room? {
  room = Room {
    is_open: List.filled(event.tables.size, true),
    stations: List.filled(event.interpreters.size, none),
  }

  groups = groups_of(event)
  wanted = wanted_interpreters(event, groups)
  flaws = try room.flaws(event, groups, wanted)

  var search = Search { event, groups, wanted, room, flaws }
  search.station_interpreters()
  if wanted.size <= few_interpreters {
    var limit = SearchLimit {
      layouts_left: max_layouts,
      spare_loss: least_spare_loss(event, groups),
    }

    search.try_every_layout(room, wanted, edit limit)
    search.station_interpreters()  // That search may have stopped short of the best.
  }

  search.close_unneeded_tables(indexes(event.tables.size))
  search.room.prefer_accessible_tables(event)
  search.reopen_for_company()
  search.room
}

pub fn Room.zones(self, event: Consultation) -> List<Zone> {
  List.filled_by(event.tables.size, table => @zone(event, table))
}

// Returns what a table offers its guests, once its interpreters have sat down.
fn Room.zone(self, event: Consultation, table: Size) -> Zone {
  var languages = List<Text>()
  for at, station in @stations {
    if station == table { languages.push(event.interpreters[at].language) }
  }

  seats = if @is_open[table] { event.tables[table].seats - languages.size } else { 0 }
  Zone { seats, is_accessible: event.tables[table].is_accessible, languages }
}

// Leaves out the interpreters of a language who would outnumber its listeners.
fn wanted_interpreters(event: Consultation, groups: [Group]) -> List<Size> {
  var wanted = List<Size>()
  for at, interpreter in event.interpreters {
    language = interpreter.language
    listeners = groups.filter(group => group.needs.language == language).sum(group => group.count)
    if event.interpreters[..at].count(other => other.language == language) < listeners {
      wanted.push(at)
    }
  }

  wanted
}

// Returns none if the layout can't be used.
fn Room.flaws(self, event: Consultation, groups: [Group], wanted: [Size]) -> Flaws? {
  // Tables with no interpreter are pooled, so that a large room takes no longer to allot.
  var zones: List<Zone> = [
    Zone { seats: 0, is_accessible: false },
    Zone { seats: 0, is_accessible: true },
  ]
  var shared_tables = 0
  for table in 0..event.tables.size {
    zone = @zone(event, table)
    if zone.languages.is_empty() {
      zones[if zone.is_accessible { 1 } else { 0 }].seats += zone.seats
      continue
    }

    if zone.seats < 1 or Set.of(zone.languages).size < zone.languages.size { return none }
    shared_tables += zone.languages.size - 1
    zones.push(zone)
  }

  allotment = try allot(groups, zones)
  Flaws {
    unmet_needs: allotment.unmet,
    spare_loss: allotment.spare_loss,
    off_duty: wanted.count(interpreter => @stations[interpreter] is none),
    shared_tables,
  }
}

// Returns the open tables that are worth trying for an interpreter: each that already has one, and
// one of each other kind. Accessible tables come last, to keep their seats for those who need them.
fn Room.possible_stations(self, event: Consultation) -> List<Size> {
  var tables = List<Size>(), kinds = Set<(Int, Bool)>()
  for at, table in event.tables {
    if not @is_open[at] { continue }
    if @stations.has(at) or kinds.add((table.seats, table.is_accessible)) { tables.push(at) }
  }

  tables.sorted_by(at => (event.tables[at].is_accessible, -event.tables[at].seats))
}

type Search { event: read Consultation, groups: [Group], wanted: [Size], room: Room, flaws: Flaws }

fn Search.adopt_if_better(edit self, take room: Room) {
  flaws = room.flaws(@event, @groups, @wanted) else return
  if flaws < @flaws {
    @room = room
    @flaws = flaws
  }
}

// Moves one interpreter to the table where they do the most good, or takes them off duty if their
// seat would do more.
fn Search.move_interpreter(edit self, interpreter: Size) {
  for table in @room.possible_stations(@event) { @try_station(interpreter, table) }
  @try_station(interpreter, none)
}

fn Search.try_station(edit self, interpreter: Size, station: Size?) {
  var room = @room
  room.stations[interpreter] = station
  @adopt_if_better(room)
}

// Moves interpreters and exchanges their places, for as long as that helps.
fn Search.station_interpreters(edit self) {
  wanted = @wanted
  while @flaws != Flaws {} {
    before = @flaws
    for interpreter in wanted { @move_interpreter(interpreter) }
    for at, interpreter in wanted {
      if @flaws == Flaws {} { return }
      for other in wanted[..at] {
        var room = @room
        room.stations.swap(interpreter, other)
        @adopt_if_better(room)
      }
    }

    if @flaws == before { return }
  }
}

// No layout that meets the participants' needs loses fewer spare cards than one great table would,
// with all that the room offers and a seat set aside for each language that they need.
fn least_spare_loss(event: Consultation, groups: [Group]) -> Int {
  needed = Set.of(event.participants.filter_map(participant => participant.needs.language))
  whole_room = Zone {
    seats: max(event.seat_count() - needed.size, 0),
    is_accessible: event.tables.any(table => table.is_accessible),
    languages: event.interpreters.map(interpreter => interpreter.language),
  }

  allot(groups, [whole_room])?.spare_loss else 0
}

// The search ends when its layouts run out, or all needs are met with no more loss than this.
data SearchLimit { layouts_left: Int, spare_loss: Int }

// Finds the layouts that can only be reached by moving several interpreters at once.
fn Search.try_every_layout(edit self, room: Room, unplaced: [Size], edit limit: SearchLimit) {
  if @flaws.unmet_needs == 0 and @flaws.spare_loss <= limit.spare_loss { return }
  if limit.layouts_left == 0 { return }

  interpreter = unplaced.first() else {
    limit.layouts_left -= 1
    return @adopt_if_better(copy room)
  }

  for table in room.possible_stations(@event) {
    var next = copy room
    next.stations[interpreter] = table
    @try_every_layout(next, unplaced[1..], edit limit)
  }

  @try_every_layout(room, unplaced[1..], edit limit)
}

// Fuller tables give everyone more neighbors, so this closes each of these that isn't needed. It
// begins with the smallest, and among equals with the last that has no interpreter.
fn Search.close_unneeded_tables(edit self, tables: [Size]) {
  event = @event
  most_discussions = max(1, event.participants.size / smallest_discussion)
  keep_open = min(event.topics.size.ceil_div(event.rounds), most_discussions)
  for table in tables.sorted_by(at => (event.tables[at].seats, @room.stations.has(at), -at)) {
    open_count = @room.is_open.count(is_open => is_open)
    if open_count <= keep_open { return }
    @try_closing(table, may_share: open_count > most_discussions)
  }
}

// An interpreter may lose their table by this, so long as no shortage grows.
fn Search.try_closing(edit self, table: Size, may_share: Bool) {
  var room = @room
  room.is_open[table] = false
  displaced = @wanted.filter(interpreter => room.stations[interpreter] == table)
  for interpreter in displaced { room.stations[interpreter] = none }
  flaws = room.flaws(@event, @groups, @wanted) else return

  var trial = Search { event: @event, groups: @groups, wanted: @wanted, room, flaws }
  for interpreter in displaced { trial.move_interpreter(interpreter) }
  if trial.flaws.shared_tables > @flaws.shared_tables and not may_share { return }
  if trial.flaws.shortage() <= @flaws.shortage() {
    @flaws = trial.flaws
    @room = take trial.room
  }
}

// An accessible table offers all that an ordinary one of its size does. So if it's closed, or
// nobody would sit there, it takes the other's place.
fn Room.prefer_accessible_tables(edit self, event: Consultation) {
  tables = indexes(event.tables.size)
  var has_changed = tables.any(table => @open_twin(event, table) is not none)
  while has_changed {
    has_changed = false
    counts = headcounts(find_homes(event, @zones(event)), tables.size)
    for table in tables.filter(at => counts[at] == 0) {
      twin = @open_twin(event, table) else continue
      @is_open[table] = true
      @is_open[twin] = false
      for edit station in @stations {
        if station == table { station = none } else if station == twin { station = table }
      }

      has_changed = true
    }
  }
}

// For an accessible table, finds the open, ordinary one of its size that would be the next to
// close.
fn Room.open_twin(self, event: Consultation, table: Size) -> Size? {
  Table { seats, is_accessible, .. } = event.tables[table]
  if not is_accessible { return none }

  var twins = List<Size>()
  for at, other in event.tables {
    if @is_open[at] and not other.is_accessible and other.seats == seats { twins.push(at) }
  }

  twins.min_by(at => (@stations.has(at), -at))
}

// How a layout does once others have joined those who lack company. Lower is better.
data Mingling { thinness: Int, company_lacking: Int }

fn Room.mingling(self, event: Consultation) -> Mingling {
  zones = @zones(event)
  company = bring_company(zones, find_homes(event, zones), event.participants.size).company
  Mingling {
    thinness: company.total_thinness(zones),
    company_lacking: company.company_lacking_for_access(),
  }
}

// Opens more accessible tables, largest first, if that gives more company to those who need them.
// It opens the fewest that do as much good as any could without making the tables thinner.
fn Search.reopen_for_company(edit self) {
  event = @event
  closed = indexes(event.tables.size)
    .filter(at => event.tables[at].is_accessible and not @room.is_open[at])
    .sorted_by(at => -event.tables[at].seats)
  if closed.is_empty() { return }

  now = @room.mingling(event)
  if now.company_lacking == 0 { return }

  counts = List.filled_by(closed.size, at => Size(at + 1))
  most = counts.partition_point(count => {
    @with_open(closed[..count]).mingling(event).thinness <= now.thinness
  })

  least_lacking = @with_open(closed[..most]).mingling(event).company_lacking
  if most == 0 or least_lacking >= now.company_lacking { return }

  too_few = counts[..most - 1].partition_point(count => {
    trial = @with_open(closed[..count]).mingling(event)
    trial.company_lacking > least_lacking or trial.thinness > now.thinness
  })

  @room = @with_open(closed[..too_few + 1])
}

// Returns the room with these tables open, and without the ordinary ones that it then doesn't need.
fn Search.with_open(self, tables: [Size]) -> Room {
  var room = @room
  for table in tables { room.is_open[table] = true }
  flaws = room.flaws(@event, @groups, @wanted) else panic("there are only more seats")
  ordinary = indexes(@event.tables.size)
    .filter(at => room.is_open[at] and not @event.tables[at].is_accessible)

  var trial = Search { event: @event, groups: @groups, wanted: @wanted, room, flaws }
  trial.close_unneeded_tables(ordinary)
  take trial.room
}
