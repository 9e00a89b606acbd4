// The best that one person can hope for in a hall, once some choices have been made. It assumes
// that any spare card can go unless it was chosen to stay, and that a free interpreter can come to
// every table at once. route_search.stet tries what it assumes, both ways.
//
// A prospect also gives that search its bound. No route that keeps to the choices lacks less than
// `least_lacks`, and none that lacks just that much avoids the `price`.
import ./cost { Discomfort }
import ./coverage { most_covered }
import ./hall { Hall, Setup }
import ./interpreting { speaker_at, speaks_for }
import ./matching { cheapest_topics }
import ./plan { Guest }
import ./seat_rank { SeatRank }
import ./vacancy { Vacancy }

pub data Choices {
  setup: Setup,
  is_kept: List<Bool>,      // For each spare card, whether it has to stay.
  may_invite: Bool = true,  // Whether an interpreter can be brought to a table.
  // These pairs of an interpreter's baseline table and another mean that they aren't to go there.
  declined: List<(Size?, Size)> = [],
  route: List<Size> = [],    // The tables of the first rounds.
  avoided: List<Size> = [],  // Tables that are ruled out for the round after those.
  topics: List<Size> = [],   // Each round's topic, if they're settled.
}

pub type Question =
  | withdraw(spare: Size)
  | invite(interpreter: Size, table: Size)
  | sit_at(table: Size)

pub data Prospect {
  route: List<Size>,
  least_lacks: Int,
  price: Price,
  assumption: Question?,  // The first thing that has to be settled before the route can be taken.
}

// The least that a route costs besides its lacks and the choices. One withdrawal or invitation may
// do for every round, and open the way to any wish, so nothing more is known of those routes.
pub type Price =
  | unknown     // There are too few interpreters for this route, so it says nothing of the others.
  | withdrawal  // Another spare card goes.
  | invitation  // An interpreter comes to another table.
  | discomfort(Discomfort)

// The hall as it is, or as it would be without the spare cards that can still be withdrawn.
data View { stations: List<Size?>, vacancy: Vacancy }

type Outlook { hall: read Hall, person: Size, choices: read Choices, now: View, at_best: View }

// `worth` says how much the person wants each table in each round. Returns none if there's no
// route.
pub fn best_prospect(hall: Hall, person: Size, worth: [List<Int>], choices: Choices) -> Prospect? {
  cleared = Setup { ..choices.setup, is_withdrawn: choices.is_kept.map(is_kept => not is_kept) }
  outlook = Outlook {
    hall,
    person,
    choices,
    now: View { stations: hall.stations(choices.setup), vacancy: hall.vacancy(choices.setup) },
    at_best: View { stations: hall.stations(cleared), vacancy: hall.vacancy(cleared) },
  }

  if outlook.at_best.vacancy.overfull_table() is not none { return none }
  seats = outlook.best_seats(worth)
  topics = try cheapest_topics(seats.map(offers => offers.map(seat => seat?.rank)))

  var route = List<Size>(), rank = SeatRank {}, invitation: (Size, Size)? = none
  for round, topic in topics {
    seat = seats[round][topic] else panic("only a topic with a seat is chosen")
    route.push(seat.table)
    rank = rank.plus(seat.rank, times: 1)
    if invitation is none and seat.invited is some(interpreter) {
      invitation = (interpreter, seat.table)
    }
  }

  least_lacks = if invitation is none { rank.lacks } else { max(rank.lacks, outlook.least_lacks()) }
  price = outlook.price(rank, least_lacks)
  Prospect { assumption: outlook.assumption(route, invitation), route, least_lacks, price }
}

// Takes the sum of the ranks of the best route's seats.
fn Outlook.price(self, rank: SeatRank, least_lacks: Int) -> Price {
  if least_lacks > rank.lacks { return :unknown }
  if rank.crowding > 0 or @now.vacancy.overfull_table() is not none { return :withdrawal }
  if rank.invited_rounds > 0 { :invitation } else { :discomfort(rank.discomfort) }
}

// A seat that the person could take, and the interpreter who'd have to be invited to it.
data Offer { table: Size, rank: SeatRank, invited: Size? }

// Visits each seat that the person could take, with its round and its topic.
fn Outlook.for_each_seat(self, visit: fn(Size, Size, Offer)) {
  for table, agenda in @hall.baseline.draft.agendas {
    interpreter = @interpreter_for(table)
    for round, topic in agenda {
      if not @choices.allow(round, table, topic) { continue }
      visit(round, topic, @seat(round, table, interpreter) else continue)
    }
  }
}

// Returns the best seat for each round and topic.
fn Outlook.best_seats(self, worth: [List<Int>]) -> List<List<Offer?>> {
  event = @hall.baseline.event
  strangers = @strangers()
  var best: List<List<Offer?>> = List.filled(event.rounds, List.filled(event.topics.size, none))
  @for_each_seat((round, topic, found) => {
    var seat = found
    seat.rank.discomfort = Discomfort {
      wishes: -worth[round][seat.table],
      neighbors: -strangers[round][seat.table],
      meetings: @hall.seated[round][seat.table].size,
    }

    if best[round][topic] is some(other) and other.rank <= seat.rank { return }
    best[round][topic] = seat
  })

  best
}

// The least that a round can lack, if free interpreters could be everywhere.
data RoundAtBest {
  lacks: Int,
  tables: List<Size>,       // Where it lacks only that much.
  needs_interpreter: Bool,  // Whether each of those tables counts on a free interpreter.
}

// No route lacks less than this, since each free interpreter can only go to one table. It leaves
// aside that no topic may be repeated.
fn Outlook.least_lacks(self) -> Int {
  // A round that's at its best only with a free interpreter lacks one more, unless it gets one.
  var lacks = 0, helped_rounds = Map<Size, List<Size>>()
  for round, best in @rounds_at_best() {
    lacks += best.lacks
    if not best.needs_interpreter { continue }
    lacks += 1
    for table in best.tables { helped_rounds.get_or_insert(table, []).push(round) }
  }

  lacks - most_covered(helped_rounds.values(), @free_interpreter_count())
}

fn Outlook.rounds_at_best(self) -> List<RoundAtBest> {
  var offers = List.filled(@hall.seated.size, List<Offer>())
  @for_each_seat((round, _, seat) => offers[round].push(seat))
  offers.map(seats => {
    lacks =
      seats.map(seat => seat.rank.lacks).min() else panic("the prospect has a seat in every round")
    best = seats.filter(seat => seat.rank.lacks == lacks)
    RoundAtBest {
      lacks,
      tables: best.map(seat => seat.table),
      needs_interpreter: best.all(seat => @takes_free_interpreter(seat)),
    }
  })
}

fn Outlook.takes_free_interpreter(self, seat: Offer) -> Bool {
  seat.invited is some(at) and @at_best.stations[at] is none
}

fn Outlook.free_interpreter_count(self) -> Size {
  var free: Size = 0
  for at, station in @at_best.stations {
    if station is none and @speaks_for_them(at) { free += 1 }
  }

  free
}

fn Choices.allow(self, round: Size, table: Size, topic: Size) -> Bool {
  if @route.get(round) is some(chosen) { return table == chosen }
  if @topics.get(round) is some(chosen) and topic != chosen { return false }
  round > @route.size or not @avoided.has(table)
}

// For each round and table, counts the people who aren't met in a round that's chosen before it.
fn Outlook.strangers(self) -> List<List<Int>> {
  var counts = @hall.seated.map(tables => tables.map(people => Int(people.size)))
  var met = Set<Size>()
  for round, table in @choices.route {
    for other in @hall.seated[round][table] {
      if not met.add(other) { continue }
      for later in round + 1..counts.size { counts[later][@hall.routes[other][later]] -= 1 }
    }
  }

  counts
}

fn Outlook.speaks_for_them(self, interpreter: Size) -> Bool {
  speaks_for(@hall.baseline.event.interpreters[interpreter], @hall.people[@person].needs)
}

// Returns the interpreter of the person's language whom these stations have at a table.
fn Outlook.speaker_at(self, table: Size, stations: [Size?]) -> Size? {
  speaker_at(table, @hall.people[@person].needs, @hall.baseline.event.interpreters, stations)
}

// Returns the interpreter who's at a table for the person, or could be. No other takes the place of
// one whom the baseline has there, since the two could as well stay as they were.
fn Outlook.interpreter_for(self, table: Size) -> Size? {
  if @hall.people[@person].needs.language is none { return none }
  if @speaker_at(table, @at_best.stations) is some(present) { return present }
  if not @choices.may_invite or not @at_best.vacancy.has_seat_all_day(table) { return none }

  baseline = @hall.baseline.draft.stations
  own = @speaker_at(table, baseline)
  var candidates = List<Size>()
  for at, station in @at_best.stations {
    is_free = station is none and @speaks_for_them(at) and (own is none or own == at)
    if is_free and not @choices.declined.has((baseline[at], table)) { candidates.push(at) }
  }

  candidates.min_by(at => (@now.stations[at] is not none, baseline[at] is not none))
}

// Returns none if the person can't sit there.
fn Outlook.seat(self, round: Size, table: Size, interpreter: Size?) -> Offer? {
  needs = @hall.people[@person].needs
  most_free = @at_best.vacancy.free[round][table]
  if most_free < 1 { return none }

  var seat = Offer { table, rank: SeatRank {}, invited: none }
  if @now.vacancy.free[round][table] < 1 { seat.rank.crowding = 1 }
  if needs.access and not @hall.baseline.event.tables[table].is_accessible { seat.rank.lacks += 1 }
  if interpreter is some(at) and (@at_best.stations[at] == table or most_free >= 2) {
    if @now.stations[at] != table {
      seat.invited = at
      if @hall.baseline.draft.stations[at] != table { seat.rank.invited_rounds = 1 }
      is_blocked = @now.stations[at] is not none
        or @now.vacancy.free[round][table] < 2
        or not @now.vacancy.has_seat_all_day(table)
      if is_blocked { seat.rank.crowding = 1 + @tightness(table) }
    }
  } else if needs.language is not none {
    // An interpreter never leaves someone who had a card behind at their table.
    had_a_card = @hall.origins[@person] is not none
    if had_a_card and @speaker_at(table, @hall.baseline.draft.stations) is not none { return none }
    seat.rank.lacks += 1
  }

  seat
}

// How far a table is from having two seats all day, for an interpreter and their listener. The
// search may run out of patience, so it should first try the table where the fewest spare cards are
// likely to go. Seats that no withdrawal can free count twice.
fn Outlook.tightness(self, table: Size) -> Int {
  @now.vacancy.free.sum(seats => max(2 - seats[table], 0))
    + @at_best.vacancy.free.sum(seats => max(2 - seats[table], 0))
}

// Interpreters come first, since only they can leave the person with more lacks than was hoped.
fn Outlook.assumption(self, route: [Size], invitation: (Size, Size)?) -> Question? {
  if invitation is some((interpreter, table)) {
    if @now.stations[interpreter] is none { return :invite(interpreter, table) }
    return :withdraw(@listener_of(interpreter) else panic("only spare cards hold a free one"))
  }

  var vacancy = @now.vacancy
  vacancy.fill(route)
  (round, table) = try vacancy.overfull_table()
  if @open_spare(spare => spare.route[round] == table) is some(spare) { return :withdraw(spare) }
  for at, station in @now.stations {
    if station == table and @listener_of(at) is some(spare) { return :withdraw(spare) }
  }

  panic("the route fits once the spare cards are gone")
}

fn Outlook.listener_of(self, interpreter: Size) -> Size? {
  @open_spare(spare => @hall.serves(interpreter, spare))
}

// Finds a spare card that's neither withdrawn nor kept.
fn Outlook.open_spare(self, is_wanted: fn(Guest) -> Bool) -> Size? {
  for at, spare in @hall.baseline.spares() {
    is_open = not @choices.setup.is_withdrawn[at] and not @choices.is_kept[at]
    if is_open and is_wanted(spare) { return at }
  }

  none
}
