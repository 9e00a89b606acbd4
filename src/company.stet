// Keeps people who have needs from meeting only each other.
//
// A circle is the participants at the accessible tables, all together, or at one interpreter's
// table. Its members are those who need what it offers. It lacks company while they're over half.
import ./allotment { Zone }
import ./seats { Seat }

// A table should have at least this many participants.
pub const smallest_discussion = 3

data Circle {
  language: Text?,  // The circle of the accessible tables has none.
  lead: Int = 0,    // Its members, less the other participants in it.
}

const access_circle = 0

// One round's seats, and who has company in them.
pub type Seating {
  zones: [Zone],
  participant_count: Size,
  pub readonly homes: List<Seat>,
  seated: List<List<Size>>,  // Each table's guests.
  turnouts: List<Int>,       // How many of them are participants.
  circles: List<Circle>,
  circles_at: List<List<Size>>,  // The circles that each table is in.
}

// The participants come first among the homes, and then the spare cards.
pub fn Seating.new(zones: [Zone], take homes: List<Seat>, participant_count: Size) -> Seating {
  var circles: List<Circle> = [Circle { language: none }]
  var circles_at = List.filled(zones.size, List<Size>())
  for table, zone in zones {
    if zone.is_accessible { circles_at[table].push(access_circle) }
    for language in zone.languages {
      circles_at[table].push(circles.size)
      circles.push(Circle { language })
    }
  }

  var seating = Seating {
    zones,
    participant_count,
    homes,
    seated: List.filled(zones.size, []),
    turnouts: List.filled(zones.size, 0),
    circles,
    circles_at,
  }

  for guest in 0..seating.homes.size {
    table = seating.homes[guest].table
    seating.seated[table].push(guest)
    seating.count(guest, table, 1)
  }

  seating
}

fn Seating.count(edit self, guest: Size, table: Size, times: Int) {
  @turnouts[table] += times * @head(guest)
  for at in 0..@circles_at[table].size {
    circle = @circles_at[table][at]
    @circles[circle].lead += times * @weight(guest, circle)
  }
}

// A spare card may never be used, so it's nobody's company, and nor is a free seat.
fn Seating.head(self, guest: Size?) -> Int {
  if guest is some(at) and at < @participant_count { 1 } else { 0 }
}

// What a guest adds to a circle's lead.
fn Seating.weight(self, guest: Size?, circle: Size) -> Int {
  needs = @homes[guest else return 0].needs
  language = @circles[circle].language
  is_member = if language is none { needs.access } else { needs.language == language }
  if is_member { @head(guest) } else { -@head(guest) }
}

// A guest goes to another table. They take a free seat there, or exchange seats with a partner.
data Move { guest: Size, table: Size, partner: Size? }

fn Seating.make(edit self, move: Move) {
  if move.partner is some(partner) { @send(partner, @homes[move.guest].table) }
  @send(move.guest, move.table)
}

fn Seating.send(edit self, guest: Size, table: Size) {
  from = @homes[guest].table
  _ = @seated[from].swap_remove(@seated[from].find(guest) else panic("that's where they sit"))
  @count(guest, from, -1)
  @homes[guest].table = table
  @seated[table].push(guest)
  @count(guest, table, 1)
}

// How bad it is for a table to have so few participants. Two pairs are better than three and one
// alone, and a table with none only takes its first from one that has more than three.
table thinness(turnout: Int) -> Int {
  0    => 9
  1    => 8
  2    => 2
  else => 0
}

data Effect {
  thinning: Int,        // What a move adds to the two tables' thinness.
  helps: Bool = false,  // Some circle lacks less company after it.
  hurts: Bool = false,  // Some circle lacks more.
}

fn Seating.effect(self, move: Move) -> Effect {
  from = @homes[move.guest].table
  var effect = Effect { thinning: 0 }
  for (table, other, sign) in [(from, move.table, -1), (move.table, from, 1)] {
    turnout = @turnouts[table]
    effect.thinning += thinness(turnout + sign * (@head(move.guest) - @head(move.partner)))
    effect.thinning -= thinness(turnout)
    for circle in @circles_at[table] {
      if @circles_at[other].has(circle) { continue }
      lead = @circles[circle].lead
      next = lead + sign * (@weight(move.guest, circle) - @weight(move.partner, circle))
      if next > max(lead, 0) { effect.hurts = true }
      if lead > max(next, 0) { effect.helps = true }
    }
  }

  effect
}

// Needs come first, then three participants for each table, and then company.
fn Seating.is_worthwhile(self, move: Move) -> Bool {
  from = @homes[move.guest].table
  if move.partner is none and @seated[from].size == 1 { return false }  // That would close it.
  if not @can_sit_at(move.guest, move.table) { return false }
  if move.partner is some(partner) and not @can_sit_at(partner, from) { return false }

  effect = @effect(move)
  effect.thinning < 0 or (effect.thinning == 0 and effect.helps and not effect.hurts)
}

fn Seating.can_sit_at(self, guest: Size, table: Size) -> Bool {
  @zones[table].serves_as_well_as(@zones[@homes[guest].table], @homes[guest].needs)
}

fn Seating.lacks_company(self, table: Size) -> Bool {
  @circles_at[table].any(circle => @circles[circle].lead > 0)
}

// Finds a participant to come to this table, from the fullest that can spare one. They take a free
// seat, or else give their own to a spare card.
fn Seating.find_company(self, table: Size) -> Move? {
  var partners = List<Size?>()
  if @seated[table].size < @zones[table].seats { partners.push(none) }
  for guest in @seated[table] {
    if @head(guest) == 0 { partners.push(guest) }
  }

  for partner in partners {
    var best: Move? = none, fullest = 0
    for from, turnout in @turnouts {
      if from == table or turnout <= fullest { continue }
      guest = @seated[from].first_where(guest => {
        @head(guest) == 1 and @is_worthwhile(Move { guest, table, partner })
      }) else continue

      best = Move { guest, table, partner }
      fullest = turnout
    }

    if best is not none { return best }
  }

  none
}

pub fn Seating.has_a_majority(self) -> Bool { @circles.any(circle => circle.lead > 0) }

// Whether some circle lacks company that it could have.
pub fn Seating.keeps_people_apart(self) -> Bool {
  any table in 0..@zones.size { @lacks_company(table) and @find_company(table) is not none }
}

// Brings others to the circles that lack them. Tables with too few participants are served too,
// since their claim to those same people comes first.
pub fn Seating.bring_company(edit self) {
  var has_moved = true
  while has_moved {
    has_moved = false
    for table in 0..@zones.size {
      if not @lacks_company(table) and @turnouts[table] >= smallest_discussion { continue }
      @make(@find_company(table) else continue)
      has_moved = true
    }
  }
}

// How far the tables that have seats are from three participants each.
pub fn Seating.total_thinness(self) -> Int {
  var total = 0
  for table, zone in @zones {
    if zone.seats > 0 { total += thinness(@turnouts[table]) }
  }

  total
}

// How many more others it would take to be half of the participants at the accessible tables.
pub fn Seating.company_lacking_for_access(self) -> Int { max(@circles[access_circle].lead, 0) }

// Whether two guests can swap seats without undoing what `bring_company` does.
pub fn Seating.allows_swap(self, a: Size, b: Size) -> Bool {
  if @takes_a_needed_seat(a, b) or @takes_a_needed_seat(b, a) { return false }
  effect = @effect(Move { guest: a, table: @homes[b].table, partner: b })
  effect.thinning <= 0 and not effect.hurts
}

// Whether this is a spare card that would come to sit where company is lacking.
fn Seating.takes_a_needed_seat(self, guest: Size, owner: Size) -> Bool {
  @head(guest) == 0
    and @lacks_company(@homes[owner].table)
    and not @lacks_company(@homes[guest].table)
}

pub fn Seating.swap(edit self, a: Size, b: Size) {
  @make(Move { guest: a, table: @homes[b].table, partner: b })
}
