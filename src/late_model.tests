// A slow model of placing one person in a printed plan, written from the rules in README.md and
// NOTES.md. It tries every route, every set of spare cards and every table for each interpreter,
// and shares no code with the search. It also models the handover between interpreters that comes
// before.
import ./consultation { Consultation, Needs }
import ./plan { Draft, Guest, Plan, fits_the_tables }
import ./samples { has_listener }

// Lower is better.
pub data Score {
  lacks: Int,
  spare_loss: Int,
  special_spares: Int,
  has_moved: Bool,
  invitations: Int,
  wishes: Int,
  neighbors: Int,
}

pub Score is Ordered

pub fn printed_route(plan: Plan, name: Str) -> List<Size>? {
  plan.draft.guests[try plan.event.participants.find_where(other => other.name == name)].route
}

pub fn lacks_of(event: Consultation, guest: Guest, stations: [Size?]) -> Int {
  guest.route.sum(table => {
    var is_understood = guest.needs.language is none
    for at, interpreter in event.interpreters {
      if stations[at] == table and guest.needs.language == interpreter.language {
        is_understood = true
      }
    }

    lacks_access = guest.needs.access and not event.tables[table].is_accessible
    (if is_understood { 0 } else { 1 }) + (if lacks_access { 1 } else { 0 })
  })
}

// The baseline: the printed plan with the event's interpreters, before anyone is placed.
pub fn after_handover(printed: Plan, event: Consultation) -> Plan {
  var holders = copy printed.spares()
  for person in event.participants {
    holders.push(Guest {
      needs: person.needs,
      route: printed_route(printed, person.name) else continue,
    })
  }

  var stations: List<Size?> = List.filled(event.interpreters.size, none)
  for at, interpreter in event.interpreters {
    for was, other in printed.event.interpreters {
      if other == interpreter { stations[at] = printed.draft.stations[was] }
    }
  }

  // Each interpreter in turn, if they're free, goes where the most listeners have lost theirs.
  for at, interpreter in event.interpreters {
    if has_listener(holders, interpreter, stations[at]) { continue }
    var most = 0, choice = stations[at]
    for table in 0..event.tables.size {
      listeners = holders.count(guest => {
        stop = Guest { needs: Needs { language: interpreter.language }, route: [table] }
        has_listener([guest], interpreter, table)
          and lacks_of(printed.event, stop, printed.draft.stations) == 0
          and lacks_of(event, stop, stations) == 1
      })

      if listeners > most {
        most = listeners
        choice = table
      }
    }

    stations[at] = choice
  }

  guests = printed.draft.guests[..printed.event.participants.size]
    + printed.spares().filter(spare => lacks_of(event, spare, stations) == 0)
  Plan.of(
    Consultation { ..printed.event, interpreters: event.interpreters },
    Draft { ..printed.draft, guests, stations },
  ) else panic("nobody has been added to a table")
}

// Whether the revised seating keeps the rules about who may move, and about the interpreters.
pub fn is_allowed(baseline: Plan, event: Consultation, draft: Draft) -> Bool {
  var holders = copy draft.guests[event.participants.size..]
  for at, person in event.participants {
    route = printed_route(baseline, person.name) else continue
    guest = draft.guests[at]
    holders.push(guest)
    before = lacks_of(event, Guest { needs: person.needs, route }, baseline.draft.stations)
    now = lacks_of(event, guest, draft.stations)
    if now > before or (now == before and guest.route != route) { return false }
  }

  for at, interpreter in event.interpreters {
    was = baseline.draft.stations[at]
    station = draft.stations[at]
    if has_listener(holders, interpreter, was) and station != was { return false }
    if station is none { continue }
    if not has_listener(draft.guests, interpreter, station) { return false }
    for other in 0..at {
      is_alike = event.interpreters[other].language == interpreter.language
      if is_alike and draft.stations[other] == station { return false }
    }
  }

  Plan.of(event, draft) is not none
}

pub fn score(baseline: Plan, event: Consultation, draft: Draft, person: Size) -> Score {
  people = event.participants
  spares = draft.guests[people.size..]
  special_spares = baseline.spares().count(spare => spare.needs != Needs {})
    - spares.count(spare => spare.needs != Needs {})
  route = draft.guests[person].route
  var wishes = 0, met = Set<Size>(), invitations = 0
  for round, table in route {
    wishes -= people[person].worth_of(draft.agendas[table][round])
    for other in 0..people.size {
      if draft.guests[other].route[round] == table { met.add(other) }
    }
  }

  for at, station in draft.stations {
    if station is not none and station != baseline.draft.stations[at] { invitations += 1 }
  }

  Score {
    lacks: lacks_of(event, draft.guests[person], draft.stations),
    spare_loss: baseline.spares().size - spares.size + special_spares,
    special_spares,
    has_moved: printed_route(baseline, people[person].name) is some(was) and was != route,
    invitations,
    wishes,
    neighbors: -met.size,
  }
}

// Every list of `length` numbers below `limit`.
fn sequences(length: Int, limit: Int) -> List<List<Size>> {
  if length == 0 { return [[]] }
  sequences(length - 1, limit)
    .flat_map(start => List.filled_by(limit, last => start + [Size(last)]))
}

// Every way to station the interpreters that moves none but those of this language.
fn layouts(baseline: Plan, language: Text?) -> List<List<Size?>> {
  var found: List<List<Size?>> = [[]]
  for at, interpreter in baseline.event.interpreters {
    var places: List<Size?> = [none]
    for table in 0..baseline.event.tables.size {
      if language == interpreter.language or baseline.draft.stations[at] == table {
        places.push(table)
      }
    }

    found = found.flat_map(start => places.map(place => start + [place]))
  }

  found
}

// Everyone else in `guests` stays where they are. Returns none if the person can't be seated.
pub fn best_score(baseline: Plan, event: Consultation, guests: [Guest], person: Size) -> Score? {
  var draft = baseline.draft, best: Score? = none
  routes = sequences(event.rounds, event.tables.size)
  for stations in layouts(baseline, guests[person].needs.language) {
    draft.stations = stations
    for keeps in sequences(baseline.spares().size, 2) {
      draft.guests = copy guests[..event.participants.size]
      for at, spare in baseline.spares() {
        if keeps[at] == 1 { draft.guests.push(spare) }
      }

      for route in routes {
        draft.guests[person].route = route
        if not fits_the_tables(event, draft) { continue }
        found = score(baseline, event, draft, person)
        if best is some(known) and known <= found { continue }
        if is_allowed(baseline, event, draft) { best = found }
      }
    }
  }

  best
}
