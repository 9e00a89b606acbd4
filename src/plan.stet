// A seating plan, and the rules that it has to keep. The planner only proposes a Draft. Everything
// that's printed comes from a Plan, which can't exist unless it keeps the rules.
import ./consultation { Consultation, Need, Needs }

// Whoever holds one card: a participant, or someone who arrives unannounced and takes a spare.
pub data Guest {
  needs: Needs,
  route: List<Size>,  // The table for each round.
}

pub data Draft {
  guests: List<Guest>,        // The participants in their listed order, and then the spare cards.
  agendas: List<List<Size>>,  // Each table's topic for each round. A closed table has none.
  stations: List<Size?>,      // The table where each interpreter stays, unless they're off duty.
}

pub type Plan { pub readonly event: Consultation, pub readonly draft: Draft }
  claim is_complete(@event, @draft)
  claim has_one_seat_per_round(@event, @draft)
  claim never_repeats_a_topic(@event, @draft)
  claim fits_the_tables(@event, @draft)

// Nobody is left out, and nobody's needs are forgotten.
pub fn is_complete(event: Consultation, draft: Draft) -> Bool {
  draft.guests.size >= event.participants.size
    and draft.agendas.size == event.tables.size
    and draft.stations.size == event.interpreters.size
    and every at, participant in event.participants { draft.guests[at].needs == participant.needs }
}

fn is_open(event: Consultation, draft: Draft, table: Size) -> Bool {
  table < draft.agendas.size and draft.agendas[table].size == event.rounds
}

pub fn has_one_seat_per_round(event: Consultation, draft: Draft) -> Bool {
  draft.guests.all(guest => {
    guest.route.size == event.rounds and guest.route.all(table => is_open(event, draft, table))
  })
}

pub fn never_repeats_a_topic(event: Consultation, draft: Draft) -> Bool {
  require has_one_seat_per_round(event, draft)

  draft.guests.all(guest => {
    every round, table in guest.route {
      every earlier in 0..round {
        draft.agendas[guest.route[earlier]][earlier] != draft.agendas[table][round]
      }
    }
  })
}

// The guests include every spare card.
pub fn fits_the_tables(event: Consultation, draft: Draft) -> Bool {
  every at, table in event.tables {
    every round in 0..event.rounds {
      draft.guests.count(guest => guest.route.get(round) == at)
          + draft.stations.count(station => station == at)
        <= table.seats
    }
  }
}

// Returns none if the draft breaks a rule.
pub fn Plan.of(take event: Consultation, take draft: Draft) -> Plan? {
  claim if result is some(plan) { plan.event == old event and plan.draft == old draft }

  keeps_rules = is_complete(event, draft)
    and has_one_seat_per_round(event, draft)
    and never_repeats_a_topic(event, draft)
    and fits_the_tables(event, draft)
  if keeps_rules { Plan { event, draft } } else { none }
}

// Returns the guests who sit at a table in a round.
pub fn Plan.roster(self, table: Size, round: Size) -> List<Size> {
  require round < @event.rounds

  // A roster lists exactly those whose cards send them there, and each of them once.
  claim every at, guest in @draft.guests { result.has(at) == (guest.route[round] == table) }
  claim every at in result { at < @draft.guests.size }
  claim every at in 1..result.size { result[at - 1] < result[at] }

  var roster = List<Size>()
  for at, guest in @draft.guests {
    if guest.route[round] == table { roster.push(at) }
  }

  roster
}
