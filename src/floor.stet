// A seating that's being mixed. It only changes by two guests swapping seats, so everyone keeps one
// seat per round, and each table keeps its headcount.
import ./allotment { Zone }
import ./company { CompanyTally, Move }
import ./consultation { Consultation, Needs }
import ./plan { Guest }
import ./seats { Seat, guests_by_table }

// Where the mixing begins. If there's a tally of the company there, no swap may undo it.
pub data Start { homes: List<Seat>, company: CompanyTally? = none }

pub type Floor {
  pub readonly event: read Consultation,
  zones: [Zone],
  pub readonly homes: [Seat],
  agendas: [List<Size>],
  tables: List<Size>,  // Each guest's table in each round, one guest after another.
  // For each round and table, the guests who sit there.
  pub readonly seated: List<List<List<Size>>>,
  company: List<CompanyTally>?,  // Each round's, if the start had one.
}

// Begins with everyone at their home table in every round.
pub fn Floor.new(event: Consultation, zones: [Zone], start: Start, agendas: [List<Size>]) -> Floor {
  tables = start.homes.flat_map(home => List.filled(event.rounds, home.table))
  seated = List.filled(event.rounds, guests_by_table(start.homes, zones.size))
  company = start.company.map(tally => List.filled(event.rounds, tally))
  Floor { event, zones, homes: start.homes, agendas, tables, seated, company }
}

pub fn Floor.guests(self) -> List<Guest> {
  List.filled_by(@homes.size, guest => Guest {
    needs: @homes[guest].needs,
    route: copy @route(guest),
  })
}

pub fn Floor.route(self, guest: Size) -> [Size] {
  @tables[guest * @event.rounds..(guest + 1) * @event.rounds]
}

pub fn Floor.table(self, guest: Size, round: Size) -> Size {
  @tables[guest * @event.rounds + round]
}

pub fn Floor.topic(self, guest: Size, round: Size) -> Size { @agendas[@table(guest, round)][round] }

pub fn Floor.is_participant(self, guest: Size) -> Bool { guest < @event.participants.size }

// If two guests swap seats in one round, either may get a topic that they have in another, so they
// have to swap in that round too, and so on. This fills `rounds` with all of those rounds, and
// returns whether the swap is allowed: it has to move them, and take away nothing that they need,
// and nobody's company if that's to be kept.
pub fn Floor.find_swap(self, a: Size, b: Size, first_round: Size, edit rounds: List<Size>) -> Bool {
  rounds.clear()
  if @table(a, first_round) == @table(b, first_round) { return false }

  rounds.push(first_round)
  var done = 0
  while rounds.get(done) is some(round) {
    done += 1
    if not @can_take_seat(a, b, round) or not @can_take_seat(b, a, round) { return false }
    if @company is some(tallies) and not tallies[round].allows(@exchange(a, b, round)) {
      return false
    }

    topic_of_a = @topic(a, round)
    topic_of_b = @topic(b, round)
    if topic_of_a == topic_of_b { continue }
    for other in 0..@event.rounds {
      if @topic(a, other) == topic_of_b or @topic(b, other) == topic_of_a {
        rounds.push_unique(other)
      }
    }
  }

  true
}

fn Floor.can_take_seat(self, guest: Size, owner: Size, round: Size) -> Bool {
  @zones[@table(owner, round)].serves_as_well_as(@zones[@table(guest, round)], @homes[guest].needs)
}

fn Floor.exchange(self, a: Size, b: Size, round: Size) -> Move {
  Move { guest: a, from: @table(a, round), to: @table(b, round), partner: b }
}

pub fn Floor.swap(edit self, a: Size, b: Size, round: Size) {
  move = @exchange(a, b, round)
  if edit @company is some(tallies) { tallies[round].record(move) }
  for (leaving, arriving) in [(a, b), (b, a)] {
    edit seated = @seated[round][@table(leaving, round)]
    seat = seated.find(leaving) else panic("a guest sits where their route says")
    seated[seat] = arriving
  }

  @tables.swap(a * @event.rounds + round, b * @event.rounds + round)
}
