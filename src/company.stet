// Counts who has company in one round, so that people with needs don't meet only each other.
//
// A circle is the participants at the accessible tables, all together, or at one interpreter's
// table. Its members are those who need what it offers. It lacks company while they're over half.
import ./allotment { Zone }
import ./consultation { Needs }
import ./seats { Seat }

// A table should have at least this many participants.
pub const smallest_discussion = 3

data Circle {
  language: Text?,          // The circle of the accessible tables has none.
  company_needed: Int = 0,  // Its members, less the other participants in it.
}

const access_circle = 0

// It doesn't know who sits where. Whoever does has to `record` each move.
pub type CompanyTally {
  participant_needs: Frozen<List<Needs>>,
  pub readonly turnouts: List<Int>,  // How many participants each table has.
  circles: List<Circle>,
  circles_at: List<List<Size>>,  // The circles that each table is in.
}

pub fn CompanyTally.new(zones: [Zone], seats: [Seat], participant_count: Size) -> CompanyTally {
  var circles: List<Circle> = [Circle { language: none }]
  var circles_at = List.filled(zones.size, List<Size>())
  for table, zone in zones {
    if zone.is_accessible { circles_at[table].push(access_circle) }
    for language in zone.languages {
      circles_at[table].push(circles.size)
      circles.push(Circle { language })
    }
  }

  participant_needs = Frozen.of(seats[..participant_count].map(seat => seat.needs))
  turnouts = List.filled(zones.size, 0)
  var tally = CompanyTally { participant_needs, turnouts, circles, circles_at }
  for guest, seat in seats { tally.count(guest, seat.table, 1) }
  tally
}

// A guest goes to another table. They take a free seat there, or exchange seats with a partner.
pub data Move { guest: Size, from: Size, to: Size, partner: Size? }

pub fn CompanyTally.record(edit self, move: Move) {
  @count(move.guest, move.from, -1)
  @count(move.guest, move.to, 1)
  partner = move.partner else return
  @count(partner, move.to, -1)
  @count(partner, move.from, 1)
}

fn CompanyTally.count(edit self, guest: Size, table: Size, times: Int) {
  @turnouts[table] += times * @turnout_of(guest)
  for at in 0..@circles_at[table].size {
    circle = @circles_at[table][at]
    @circles[circle].company_needed += times * @company_needed_by(guest, circle)
  }
}

// A spare card may never be used, so it's nobody's company.
pub fn CompanyTally.can_be_company(self, guest: Size) -> Bool { guest < @participant_needs.size }

// What a guest, or a free seat, adds to a table's turnout.
fn CompanyTally.turnout_of(self, guest: Size?) -> Int {
  if guest is some(at) and @can_be_company(at) { 1 } else { 0 }
}

// A member of the circle needs one person's company, and any other participant gives it.
fn CompanyTally.company_needed_by(self, guest: Size?, circle: Size) -> Int {
  needs = @participant_needs.get(guest else return 0) else return 0
  language = @circles[circle].language
  is_member = if language is none { needs.access } else { needs.language == language }
  if is_member { 1 } else { -1 }
}

pub fn CompanyTally.lacks_company(self, table: Size) -> Bool {
  @circles_at[table].any(circle => @circles[circle].company_needed > 0)
}

pub fn CompanyTally.lacks_company_anywhere(self) -> Bool {
  @circles.any(circle => circle.company_needed > 0)
}

// How many more others it would take to be half of the participants at the accessible tables.
pub fn CompanyTally.company_lacking_for_access(self) -> Int {
  max(@circles[access_circle].company_needed, 0)
}

// How bad it is for a table to have so few participants. Two pairs are better than three and one
// alone, and a table with none only takes its first from one that has more than three.
table thinness(turnout: Int) -> Int {
  0    => 9
  1    => 8
  2    => 2
  else => 0
}

// How far the tables that have seats are from three participants each.
pub fn CompanyTally.total_thinness(self, zones: [Zone]) -> Int {
  var total = 0
  for table, zone in zones {
    if zone.seats > 0 { total += thinness(@turnouts[table]) }
  }

  total
}

data Effect {
  thinning: Int,        // What a move adds to the two tables' thinness.
  helps: Bool = false,  // Some circle lacks less company after it.
  hurts: Bool = false,  // Some circle lacks more.
}

fn CompanyTally.effect(self, move: Move) -> Effect {
  Move { guest, from, to, partner } = move
  var effect = Effect { thinning: 0 }
  for (table, other, sign) in [(from, to, -1), (to, from, 1)] {
    turnout = @turnouts[table]
    effect.thinning += thinness(turnout + sign * (@turnout_of(guest) - @turnout_of(partner)))
    effect.thinning -= thinness(turnout)
    for circle in @circles_at[table] {
      if @circles_at[other].has(circle) { continue }
      before = @circles[circle].company_needed
      change = @company_needed_by(guest, circle) - @company_needed_by(partner, circle)
      after = before + sign * change
      if after > max(before, 0) { effect.hurts = true }
      if before > max(after, 0) { effect.helps = true }
    }
  }

  effect
}

// Three participants for each table come first, and then company.
pub fn CompanyTally.is_improved_by(self, move: Move) -> Bool {
  effect = @effect(move)
  effect.thinning < 0 or (effect.thinning == 0 and effect.helps and not effect.hurts)
}

// Whether a move keeps all that such improvements have gained.
pub fn CompanyTally.allows(self, move: Move) -> Bool {
  Move { guest, from, to, partner } = move
  if @takes_a_needed_seat(guest, from, to) { return false }
  if partner is some(other) and @takes_a_needed_seat(other, to, from) { return false }
  effect = @effect(move)
  effect.thinning <= 0 and not effect.hurts
}

// Whether this is a spare card that would come to sit where company is lacking.
fn CompanyTally.takes_a_needed_seat(self, guest: Size, from: Size, to: Size) -> Bool {
  not @can_be_company(guest) and @lacks_company(to) and not @lacks_company(from)
}
