// Moves people within one round, to bring company to the circles that lack it (see company.stet).
import ./allotment { Zone }
import ./company { CompanyTally, Move, smallest_discussion }
import ./seats { Seat, guests_by_table }

pub data Ushered { seats: List<Seat>, company: CompanyTally }

// Tables with too few participants are served too, since their claim to the same people comes
// first.
pub fn bring_company(zones: [Zone], take seats: List<Seat>, participant_count: Size) -> Ushered {
  var usher = Usher(zones, seats, participant_count), has_moved = true
  while has_moved {
    has_moved = false
    for table in 0..zones.size {
      is_thin = usher.company.turnouts[table] < smallest_discussion
      if not is_thin and not usher.company.lacks_company(table) { continue }
      usher.make(usher.find_company(table) else continue)
      has_moved = true
    }
  }

  Ushered { seats: take usher.seats, company: take usher.company }
}

// Whether some circle lacks company that it could have.
pub fn keeps_people_apart(zones: [Zone], seats: [Seat], participant_count: Size) -> Bool {
  usher = Usher(zones, copy seats, participant_count)
  any table in 0..zones.size {
    usher.company.lacks_company(table) and usher.find_company(table) is not none
  }
}

type Usher {
  zones: [Zone],
  seats: List<Seat>,
  seated: List<List<Size>>,  // Each table's guests.
  company: CompanyTally,
}

fn Usher.new(zones: [Zone], take seats: List<Seat>, participant_count: Size) -> Usher {
  seated = guests_by_table(seats, zones.size)
  company = CompanyTally(zones, seats, participant_count)
  Usher { zones, seats, seated, company }
}

// Finds a participant to come to this table, from the fullest that can spare one. They take a free
// seat, or else give their own to a spare card.
fn Usher.find_company(self, to: Size) -> Move? {
  var partners = List<Size?>()
  if @seated[to].size < @zones[to].seats { partners.push(none) }
  for guest in @seated[to] {
    if not @company.can_be_company(guest) { partners.push(guest) }
  }

  for partner in partners {
    var best: Move? = none, fullest = 0
    for from, turnout in @company.turnouts {
      if from == to or turnout <= fullest { continue }
      guest = @seated[from].first_where(guest => {
        @company.can_be_company(guest) and @is_worthwhile(Move { guest, from, to, partner })
      }) else continue

      best = Move { guest, from, to, partner }
      fullest = turnout
    }

    if best is not none { return best }
  }

  none
}

// Needs come before company.
fn Usher.is_worthwhile(self, move: Move) -> Bool {
  if move.partner is none and @seated[move.from].size == 1 { return false }  // That would close it.
  if not @can_sit_at(move.guest, move.to) { return false }
  if move.partner is some(partner) and not @can_sit_at(partner, move.from) { return false }
  @company.is_improved_by(move)
}

fn Usher.can_sit_at(self, guest: Size, table: Size) -> Bool {
  @zones[table].serves_as_well_as(@zones[@seats[guest].table], @seats[guest].needs)
}

fn Usher.make(edit self, move: Move) {
  if move.partner is some(partner) { @send(partner, move.from) }
  @send(move.guest, move.to)
  @company.record(move)
}

fn Usher.send(edit self, guest: Size, to: Size) {
  from = replace(edit @seats[guest].table, to)
  _ = @seated[from].swap_remove(@seated[from].find(guest) else panic("that's where they sit"))
  @seated[to].push(guest)
}
