// Chooses which accessible tables are open. Closing tables goes only by their sizes and by what the
// room would be short of, so it may close those where people who need access would meet others.
import ./closing { close_unneeded_tables }
import ./consultation { Consultation, Table }
import ./homes { find_homes }
import ./lists { indexes }
import ./rating { Demand }
import ./room { Room }
import ./seats { headcounts }
import ./ushering { bring_company }

// An accessible table offers all that an ordinary one of its size does. So if it's closed, or
// nobody would sit there, it takes the other's place.
pub fn prefer_accessible_tables(edit room: Room, event: Consultation) {
  tables = indexes(event.tables.size)
  var has_changed = tables.any(table => open_twin(room, event, table) is not none)
  while has_changed {
    has_changed = false
    counts = headcounts(find_homes(event, room.zones(event)), tables.size)
    for table in tables.filter(at => counts[at] == 0) {
      twin = open_twin(room, event, table) else continue
      room.is_open[table] = true
      room.is_open[twin] = false
      for edit station in room.stations {
        if station == table { station = none } else if station == twin { station = table }
      }

      has_changed = true
    }
  }
}

// For an accessible table, finds the open, ordinary one of its size that would be the next to
// close.
fn open_twin(room: Room, event: Consultation, table: Size) -> Size? {
  Table { seats, is_accessible, .. } = event.tables[table]
  if not is_accessible { return none }

  var twins = List<Size>()
  for at, other in event.tables {
    if room.is_open[at] and not other.is_accessible and other.seats == seats { twins.push(at) }
  }

  twins.min_by(at => (room.stations.has(at), -at))
}

// How a room does once others have joined those who lack company. Neither figure makes up for the
// other, so of two rooms, it may be that neither is as good as the other.
data Mingling { thinness: Int, company_lacking: Int }

fn Mingling.is_as_good_as(self, other: Mingling) -> Bool {
  @thinness <= other.thinness and @company_lacking <= other.company_lacking
}

fn mingling(room: Room, event: Consultation) -> Mingling {
  zones = room.zones(event)
  company = bring_company(zones, find_homes(event, zones), event.participants.size).company
  Mingling {
    thinness: company.total_thinness(zones),
    company_lacking: company.company_lacking_for_access(),
  }
}

// Opens more accessible tables, largest first, if that gives more company to those who need them.
// It finds the most that can open without making the tables thinner, and then opens the fewest that
// do as much good.
//
// Each trial seats everyone, so both searches halve the range. That assumes that more open tables
// are never less thin, and never give less company. It's nearly always so, but the ordinary tables
// that close in their place can upset it. The searches may then miss the best count. They still
// only return one that they've tried, so any change adds company, and never thins the tables.
pub fn reopen_for_company(demand: Demand, take room: Room) -> Room {
  event = demand.event
  closed = indexes(event.tables.size)
    .filter(at => event.tables[at].is_accessible and not room.is_open[at])
    .sorted_by(at => -event.tables[at].seats)
  if closed.is_empty() { return room }

  now = mingling(room, event)
  if now.company_lacking == 0 { return room }

  counts = List.filled_by(closed.size, at => Size(at + 1))
  most = last_that_passes(counts, count => {
    mingling(with_open(demand, room, closed[..count]), event).thinness <= now.thinness
  }) else return room

  least_lacking = mingling(with_open(demand, room, closed[..most]), event).company_lacking
  if least_lacking >= now.company_lacking { return room }

  goal = Mingling { thinness: now.thinness, company_lacking: least_lacking }
  fewest = first_that_passes(counts.filter(count => count < most), count => {
    mingling(with_open(demand, room, closed[..count]), event).is_as_good_as(goal)
  }) else most

  with_open(demand, room, closed[..fewest])
}

// Takes it that the counts which pass come before the others.
fn last_that_passes(counts: [Size], passes: fn(Size) -> Bool) -> Size? {
  counts[..counts.partition_point(passes)].last()
}

// Takes it that they come after the others.
fn first_that_passes(counts: [Size], passes: fn(Size) -> Bool) -> Size? {
  counts.get(counts.partition_point(count => not passes(count)))
}

// Returns the room with these tables open, and without the ordinary ones that it then doesn't need.
fn with_open(demand: Demand, before: Room, tables: [Size]) -> Room {
  var room = copy before
  for table in tables { room.is_open[table] = true }
  ordinary = indexes(room.is_open.size)
    .filter(at => room.is_open[at] and not demand.event.tables[at].is_accessible)
  rated = demand.rate(room) else panic("there are only more seats")
  close_unneeded_tables(demand, rated, ordinary)
}
