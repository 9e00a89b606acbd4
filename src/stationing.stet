// Finds a table for each interpreter, so that the room has the fewest flaws.
import ./allotment { Zone, allot }
import ./consultation { Consultation }
import ./rating { Demand, Flaws, RatedRoom }
import ./room { Room }

// Before it settles for a shortage, the search tries every layout of a room that's this small.
const few_interpreters = 6
const max_layouts = 50_000

// Takes a room in which no interpreter has a table yet.
pub fn station_interpreters(demand: Demand, unstaffed: RatedRoom) -> RatedRoom {
  var search = Search { demand, best: copy unstaffed }
  search.improve()
  if demand.wanted.size <= few_interpreters {
    var limit = SearchLimit { layouts_left: max_layouts, spare_loss: least_spare_loss(demand) }
    search.try_every_layout(unstaffed.room, demand.wanted, edit limit)
    search.improve()  // That search may have stopped short of the best.
  }

  take search.best
}

// Moves just these interpreters, once each.
pub fn move_interpreters(demand: Demand, take start: RatedRoom, interpreters: [Size]) -> RatedRoom {
  var search = Search { demand, best: start }
  for interpreter in interpreters { search.move_interpreter(interpreter) }
  take search.best
}

type Search { demand: read Demand, best: RatedRoom }

fn Search.adopt_if_better(edit self, take room: Room) {
  rated = @demand.rate(room) else return
  if rated.flaws < @best.flaws { @best = rated }
}

// Moves interpreters and exchanges their places, for as long as that helps.
fn Search.improve(edit self) {
  wanted = @demand.wanted
  while @best.flaws != Flaws {} {
    before = @best.flaws
    for interpreter in wanted { @move_interpreter(interpreter) }
    for at, interpreter in wanted {
      if @best.flaws == Flaws {} { return }
      for other in wanted[..at] {
        var room = @best.room
        room.stations.swap(interpreter, other)
        @adopt_if_better(room)
      }
    }

    if @best.flaws == before { return }
  }
}

// Moves one interpreter to the table where they do the most good, or takes them off duty if their
// seat would do more.
fn Search.move_interpreter(edit self, interpreter: Size) {
  for table in possible_stations(@best.room, @demand.event) { @try_station(interpreter, table) }
  @try_station(interpreter, none)
}

fn Search.try_station(edit self, interpreter: Size, station: Size?) {
  var room = @best.room
  room.stations[interpreter] = station
  @adopt_if_better(room)
}

// Returns the open tables that are worth trying for an interpreter: each that already has one, and
// one of each other kind. Accessible tables come last, to keep their seats for those who need them.
fn possible_stations(room: Room, event: Consultation) -> List<Size> {
  var tables = List<Size>(), kinds = Set<(Int, Bool)>()
  for at, table in event.tables {
    if not room.is_open[at] { continue }
    if room.stations.has(at) or kinds.add((table.seats, table.is_accessible)) { tables.push(at) }
  }

  tables.sorted_by(at => (event.tables[at].is_accessible, -event.tables[at].seats))
}

// The search ends when its layouts run out, or all needs are met with no more loss than this.
data SearchLimit { layouts_left: Int, spare_loss: Int }

// No layout that meets the participants' needs loses fewer spare cards than one great table would,
// with all that the room offers and a seat set aside for each language that they need.
fn least_spare_loss(demand: Demand) -> Int {
  event = demand.event
  needed = Set.of(event.participants.filter_map(participant => participant.needs.language))
  whole_room = Zone {
    seats: max(event.seat_count() - needed.size, 0),
    is_accessible: event.tables.any(table => table.is_accessible),
    languages: event.interpreters.map(interpreter => interpreter.language),
  }

  allot(demand.groups, [whole_room])?.spare_loss else 0
}

// Finds the layouts that can only be reached by moving several interpreters at once.
fn Search.try_every_layout(edit self, room: Room, unplaced: [Size], edit limit: SearchLimit) {
  if @best.flaws.unmet_needs == 0 and @best.flaws.spare_loss <= limit.spare_loss { return }
  if limit.layouts_left == 0 { return }

  interpreter = unplaced.first() else {
    limit.layouts_left -= 1
    return @adopt_if_better(copy room)
  }

  for table in possible_stations(room, @demand.event) {
    var next = copy room
    next.stations[interpreter] = table
    @try_every_layout(next, unplaced[1..], edit limit)
  }

  @try_every_layout(room, unplaced[1..], edit limit)
}
