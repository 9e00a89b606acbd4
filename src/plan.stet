// A seating plan, and the rules that it has to keep. The planner only proposes a Draft. Everything
// that's printed comes from a Plan, which can't exist unless it keeps the rules.
import codec
import sha256
import ./consultation { Consultation, Interpreter, Need, Needs, PositiveCount, Topic }
import ./lists { indexes }

// Whoever holds one card: a participant, or someone who arrives unannounced and takes a spare.
pub data Guest {
  needs: Needs,
  route: List<Size>,  // The table for each round.
}

pub data Draft {
  guests: List<Guest>,        // The participants in their listed order, and then the spare cards.
  agendas: List<List<Size>>,  // Each table's topic for each round. A closed table has none.
  stations: List<Size?>,      // The table where each interpreter stays, unless they're off duty.
}

// What a card keeps from one revision of a plan to the next.
pub data Stamp {
  // A spare card's number, less one. A participant's isn't printed, and orders names that sort
  // alike.
  serial: Size,
  revision: PositiveCount = 1,  // The one that made the card.
}

// What tells a plan's papers from those of other plans and revisions.
pub data Edition {
  code: Text,
  revision: PositiveCount,
  cards: List<Stamp>,            // One for each guest.
  rosters: List<PositiveCount>,  // For each table, the revision that made its rosters.
  // The order in which printed rosters name their interpreters. Any other table's are as listed.
  lineup: List<Interpreter> = [],
}

pub type Plan {
  pub readonly event: Consultation,
  pub readonly draft: Draft,
  pub readonly edition: Edition,
}
  claim is_complete(@event, @draft)
  claim has_one_seat_per_round(@event, @draft)
  claim has_distinct_topics(@event)
  claim uses_listed_topics(@event, @draft)
  claim never_repeats_a_topic(@event, @draft)
  claim interpreters_are_at_open_tables(@event, @draft)
  claim fits_the_tables(@event, @draft)
  claim spares_keep_their_promises(@event, @draft)
  claim @edition.cards.size == @draft.guests.size and @edition.rosters.size == @event.tables.size

// Nobody is left out, and nobody's needs are forgotten.
pub fn is_complete(event: Consultation, draft: Draft) -> Bool {
  draft.guests.size >= event.participants.size
    and draft.agendas.size == event.tables.size
    and draft.stations.size == event.interpreters.size
    and every at, participant in event.participants { draft.guests[at].needs == participant.needs }
}

fn is_open(event: Consultation, draft: Draft, table: Size) -> Bool {
  table < draft.agendas.size and draft.agendas[table].size == event.rounds
}

pub fn has_one_seat_per_round(event: Consultation, draft: Draft) -> Bool {
  draft.guests.all(guest => {
    guest.route.size == event.rounds and guest.route.all(table => is_open(event, draft, table))
  })
}

// A card shows only a topic's name, so two topics with one name would be a repeat.
pub fn has_distinct_topics(event: Consultation) -> Bool {
  every at, topic in event.topics {
    every earlier in 0..at { event.topics[earlier].name != topic.name }
  }
}

pub fn uses_listed_topics(event: Consultation, draft: Draft) -> Bool {
  draft.agendas.all(agenda => agenda.all(topic => topic < event.topics.size))
}

pub fn never_repeats_a_topic(event: Consultation, draft: Draft) -> Bool {
  require has_one_seat_per_round(event, draft)

  every at in 0..draft.guests.size {
    every round in 0..event.rounds {
      every earlier in 0..round { draft.topic_of(at, earlier) != draft.topic_of(at, round) }
    }
  }
}

fn Draft.topic_of(self, guest: Size, round: Size) -> Size {
  @agendas[@guests[guest].route[round]][round]
}

pub fn interpreters_are_at_open_tables(event: Consultation, draft: Draft) -> Bool {
  draft.stations.all(station => {
    if station is some(table) { is_open(event, draft, table) } else { true }
  })
}

// The guests include every spare card.
pub fn fits_the_tables(event: Consultation, draft: Draft) -> Bool {
  every at, table in event.tables {
    every round in 0..event.rounds {
      draft.guests.count(guest => guest.route.get(round) == at)
          + draft.stations.count(station => station == at)
        <= table.seats
    }
  }
}

// Whether a table meets one of these needs. A need that the person doesn't have is always met.
fn is_met(event: Consultation, draft: Draft, needs: Needs, need: Need, table: Size) -> Bool {
  require table < event.tables.size, draft.stations.size == event.interpreters.size

  match need {
    :access => not needs.access or event.tables[table].is_accessible
    :interpreter => needs.language is none or any at, interpreter in event.interpreters {
      draft.stations[at] == table and needs.language == interpreter.language
    }
  }
}

// A participant may have to go without, but a spare card that can't meet its needs isn't printed.
pub fn spares_keep_their_promises(event: Consultation, draft: Draft) -> Bool {
  require is_complete(event, draft), has_one_seat_per_round(event, draft)

  draft.guests[event.participants.size..].all(spare => spare.route.all(table => {
    is_met(event, draft, spare.needs, :access, table)
      and is_met(event, draft, spare.needs, :interpreter, table)
  }))
}

// Makes a fresh plan. Returns none if the draft breaks a rule.
pub fn Plan.of(take event: Consultation, take draft: Draft) -> Plan? {
  claim if result is some(plan) { plan.event == old event and plan.draft == old draft }

  people = event.participants.size
  edition = Edition {
    code: codec.hex(sha256.sha256("{event} {draft}")[..3]).upper_ascii(),
    revision: 1,
    cards: List.filled_by(draft.guests.size, at => Stamp {
      serial: if at < people { at } else { at - people },
    }),
    rosters: List.filled(event.tables.size, 1),
  }

  Plan.of_edition(event, draft, edition)
}

// Returns none if the draft breaks a rule, or the edition doesn't fit it.
pub fn Plan.of_edition(
  take event: Consultation,
  take draft: Draft,
  take edition: Edition,
) -> Plan? {
  claim if result is some(plan) {
    plan.event == old event and plan.draft == old draft and plan.edition == old edition
  }

  keeps_rules = is_complete(event, draft)
    and has_one_seat_per_round(event, draft)
    and has_distinct_topics(event)
    and uses_listed_topics(event, draft)
    and never_repeats_a_topic(event, draft)
    and interpreters_are_at_open_tables(event, draft)
    and fits_the_tables(event, draft)
    and spares_keep_their_promises(event, draft)
    and edition.cards.size == draft.guests.size
    and edition.rosters.size == event.tables.size
  if keeps_rules { Plan { event, draft, edition } } else { none }
}

// A few letters and digits that tell one plan's papers from another's. Revisions keep it.
pub fn Plan.code(self) -> Str { @edition.code }

pub fn Plan.is_spare(self, guest: Size) -> Bool { guest >= @event.participants.size }

pub fn Plan.spares(self) -> [Guest] { @draft.guests[@event.participants.size..] }

pub fn Plan.open_tables(self) -> List<Size> {
  // Every table that a guest or an interpreter is sent to is on this list, and none is on it twice.
  claim every guest in @draft.guests {
    every table in guest.route { result.has(table) }
  }

  claim every station in @draft.stations {
    if station is some(table) { result.has(table) }
  }

  claim every at in 1..result.size { result[at - 1] < result[at] }

  tables = indexes(@event.tables.size)
  prove every at in 0..tables.size { tables[at] == at and tables.has(at) }
  tables.filter(at => is_open(@event, @draft, at))
}

pub fn Plan.topic(self, table: Size, round: Size) -> read Topic {
  claim result == @event.topics[@draft.agendas[table][round]]

  @event.topics[@draft.agendas[table][round]]
}

// The topics that `Plan.topic` gives for a guest's rounds all have different names.
pub proof fn topics_on_a_route_differ(plan: Plan, guest: Size, earlier: Size, later: Size) {
  require guest < plan.draft.guests.size, earlier < later < plan.event.rounds

  spec route = plan.draft.guests[guest].route
  claim plan.topic(route[earlier], earlier).name != plan.topic(route[later], later).name
}

pub fn Plan.interpreters_at(self, table: Size) -> List<Interpreter> {
  // These are exactly the interpreters who are stationed at the table.
  claim every at, station in @draft.stations {
    if station == table { result.has(@event.interpreters[at]) }
  }

  claim every interpreter in result {
    any at, station in @draft.stations {
      station == table and @event.interpreters[at] == interpreter
    }
  }

  claim result.size == @draft.stations.count(station => station == table)

  var interpreters = List<Interpreter>()
  for at, station in @draft.stations {
    if station == table { interpreters.push(@event.interpreters[at]) }
  }

  interpreters
}

// Returns a table's interpreters in the order that its rosters name them.
pub fn Plan.lineup_at(self, table: Size) -> List<Interpreter> {
  claim is_permutation(result, @interpreters_at(table))

  @interpreters_at(table)
    .sorted_by(interpreter => @edition.lineup.find(interpreter) else @edition.lineup.size)
}

// Returns the guests who sit at a table in a round.
pub fn Plan.roster(self, table: Size, round: Size) -> List<Size> {
  require round < @event.rounds

  // A roster lists exactly those whose cards send them there, and each of them once.
  claim every at, guest in @draft.guests { result.has(at) == (guest.route[round] == table) }
  claim every at in result { at < @draft.guests.size }
  claim every at in 1..result.size { result[at - 1] < result[at] }

  // The table has a seat for each of them, spare cards included, and for each of its interpreters.
  claim if table < @event.tables.size {
    result.size + @interpreters_at(table).size <= @event.tables[table].seats
  }

  var roster = List<Size>()
  for at, guest in @draft.guests {
    invariant roster.size == @draft.guests[..at].count(other => other.route.get(round) == table)

    if guest.route[round] == table { roster.push(at) }
  }

  roster
}

// Returns the rounds in which a guest goes without something that they need.
pub fn Plan.rounds_without(self, guest: Size, need: Need) -> List<Size> {
  require guest < @draft.guests.size

  // Every shortage is found, and no other.
  claim every round in 0..@event.rounds { result.has(round) == @goes_without(guest, need, round) }
  claim every round in result { round < @event.rounds }

  Guest { needs, route } = @draft.guests[guest]
  var rounds = List<Size>()
  for round, table in route {
    if not is_met(@event, @draft, needs, need, table) { rounds.push(round) }
  }

  rounds
}

// What a shortage is, in terms that share no code with the functions above.
pub spec fn Plan.goes_without(self, guest: Size, need: Need, round: Size) -> Bool {
  needs = @draft.guests[guest].needs
  table = @draft.guests[guest].route[round]
  match need {
    :access => needs.access and not @event.tables[table].is_accessible
    :interpreter => needs.language is some(language) and every at, station in @draft.stations {
      if station == table { @event.interpreters[at].language != language }
    }
  }
}

// A guest goes without an interpreter just when `Plan.interpreters_at` has none for their language.
pub proof fn interpreter_is_there_or_missed(plan: Plan, guest: Size, round: Size) {
  require guest < plan.draft.guests.size, round < plan.event.rounds

  spec table = plan.draft.guests[guest].route[round]
  claim if plan.draft.guests[guest].needs.language is some(language) {
    plan.goes_without(guest, :interpreter, round)
      == plan.interpreters_at(table).all(interpreter => interpreter.language != language)
  }
}

// Whoever takes a spare card has what it was made for, in every round.
pub proof fn spares_never_go_without(plan: Plan, guest: Size, need: Need, round: Size) {
  require plan.event.participants.size <= guest < plan.draft.guests.size, round < plan.event.rounds

  claim not plan.goes_without(guest, need, round)
}

pub data Shortage { guest: Size, need: Need, rounds: List<Size> }

spec fn is_listed(shortages: [Shortage], guest: Size, need: Need, round: Size) -> Bool {
  any listed in shortages {
    listed.guest == guest and listed.need == need and listed.rounds.has(round)
  }
}

pub fn Plan.shortages(self) -> List<Shortage> {
  // Whoever needs an interpreter or an accessible table always has one, or is on this list.
  claim every guest in 0..@draft.guests.size {
    every need in Need.all {
      every round in 0..@event.rounds {
        if @goes_without(guest, need, round) { is_listed(result, guest, need, round) }
      }
    }
  }

  // It has no false alarm.
  claim every listed in result {
    listed.guest < @draft.guests.size
      and not listed.rounds.is_empty()
      and every round in listed.rounds {
        round < @event.rounds and @goes_without(listed.guest, listed.need, round)
      }
  }

  var shortages = List<Shortage>()
  for guest in 0..@draft.guests.size {
    for need in Need.all {
      rounds = @rounds_without(guest, need)
      if not rounds.is_empty() { shortages.push(Shortage { guest, need, rounds }) }
    }
  }

  shortages
}

// Fewer spare cards of this kind have seats than were ordered, leaving aside the optional ones.
pub spec fn Plan.is_short_of_spares(self, needs: Needs) -> Bool {
  @draft.guests[@event.participants.size..].count(spare => spare.needs == needs)
    < @event.spare_orders.sum(order => {
      if order.needs == needs and not order.is_optional { Int(order.count) } else { 0 }
    })
}

pub data SpareShortage { needs: Needs, ordered: Int, seated: Int }

// This adds up the orders itself, so that one which the planner lost would still be reported.
pub fn Plan.spare_shortages(self) -> List<SpareShortage> {
  // It lists every kind of spare card that's short, and no other.
  claim every order in @event.spare_orders {
    if @is_short_of_spares(order.needs) {
      any listed in result { listed.needs == order.needs }
    }
  }

  claim every listed in result {
    @is_short_of_spares(listed.needs)
      and any order in @event.spare_orders { order.needs == listed.needs }
  }

  var shortages = List<SpareShortage>()
  for order in @event.spare_orders {
    needs = order.needs
    ordered = @event.spare_orders.sum(other => {
      if other.needs == needs and not other.is_optional { Int(other.count) } else { 0 }
    })

    seated = @spares().count(spare => spare.needs == needs)
    if seated < ordered and not shortages.any(listed => listed.needs == needs) {
      shortages.push(SpareShortage { needs, ordered, seated })
    }
  }

  shortages
}

// Someone goes without what they need, or a spare card that was ordered has no seat.
pub spec fn Plan.has_shortage(self) -> Bool {
  (any guest in 0..@draft.guests.size {
    any round in 0..@event.rounds {
      @goes_without(guest, :access, round) or @goes_without(guest, :interpreter, round)
    }
  }) or any order in @event.spare_orders { @is_short_of_spares(order.needs) }
}

// No other participant is at their table. Spare cards and interpreters aren't company.
pub spec fn Plan.sits_alone(self, guest: Size, round: Size) -> Bool {
  guest < @event.participants.size and every other in 0..@event.participants.size {
    other == guest or @draft.guests[other].route[round] != @draft.guests[guest].route[round]
  }
}

// Returns the participants who sit alone in a round, in the order of their tables.
pub fn Plan.lone_sitters(self, round: Size) -> List<Size> {
  require round < @event.rounds

  claim every guest in 0..@event.participants.size {
    result.has(guest) == @sits_alone(guest, round)
  }

  claim every guest in result { guest < @event.participants.size }

  var seated = List.filled(@event.tables.size, List<Size>())
  for guest in 0..@event.participants.size {
    invariant every table, guests in seated {
      (every other in guests { other < guest and @draft.guests[other].route[round] == table })
        and every at in 1..guests.size { guests[at - 1] < guests[at] }
    }

    invariant every other in 0..guest { seated[@draft.guests[other].route[round]].has(other) }

    seated[@draft.guests[guest].route[round]].push(guest)
  }

  seated.filter_map(guests => if guests is [only] { only } else { none })
}
