// A plan's room, while late changes are made to it. The tables and their topics are settled. People
// leave seats and take them, and spare cards and interpreters make way.
//
// The changes begin from the baseline, which is the printed plan after the handover. Its routes are
// the printed ones, but it has the new interpreters, and lacks the spare cards that lost theirs.
import ./allotment { spare_worth }
import ./consultation { Needs, Participant }
import ./cost { Cost, Discomfort, Harm }
import ./interpreting { is_listener, rounds_uninterpreted, speaks_for }
import ./origins { find_origins }
import ./plan { Draft, Guest, Plan }
import ./vacancy { Vacancy }

pub data Setup {
  is_withdrawn: List<Bool>,  // For each of the baseline's spare cards.
  // The table where participants count on each interpreter. Any other interpreter is at their
  // baseline table for as long as a spare card needs them, and then has none.
  engagements: List<Size?>,
}

pub type Hall {
  pub readonly baseline: read Plan,
  pub readonly people: [Participant],
  // Each person's place in the baseline, unless they're new.
  pub readonly origins: List<Size?>,
  pub readonly routes: List<List<Size>>,        // A person's is empty while they have no seats.
  pub readonly seated: List<List<List<Size>>>,  // For each round and table, the people there.
  pub readonly setup: Setup,
  agendas: Frozen<List<List<Size>>>,  // The baseline's, for each Vacancy to share.
}

// Begins with everyone who has a card on its route.
pub fn Hall.new(baseline: Plan, people: [Participant]) -> Hall {
  var hall = Hall {
    baseline,
    people,
    origins: find_origins(baseline, people),
    routes: List.filled(people.size, []),
    seated: List.filled(baseline.event.rounds, List.filled(baseline.event.tables.size, [])),
    setup: Setup {
      is_withdrawn: List.filled(baseline.spares().size, false),
      engagements: baseline.draft.stations,
    },
    agendas: Frozen.of(baseline.draft.agendas),
  }

  for person in 0..people.size {
    if hall.origins[person] is some(was) { hall.put(person, baseline.draft.guests[was].route) }
  }

  hall.release_interpreters()
  hall
}

fn Hall.put(edit self, person: Size, route: [Size]) {
  @routes[person] = copy route
  for round, table in route { @seated[round][table].push(person) }
}

pub fn Hall.seat(edit self, person: Size, route: [Size], take setup: Setup) {
  @put(person, route)
  @setup = setup
}

pub fn Hall.unseat(edit self, person: Size) {
  for round, table in replace(edit @routes[person], []) {
    @seated[round][table].retain(other => other != person)
  }

  @release_interpreters()
}

fn Hall.release_interpreters(edit self) {
  for at, interpreter in @baseline.event.interpreters {
    table = @setup.engagements[at] else continue
    has_listener = @seated.any(tables => {
      tables[table].any(person => speaks_for(interpreter, @people[person].needs))
    })

    if not has_listener { @setup.engagements[at] = none }
  }
}

// Whether this spare card counts on this interpreter, at their baseline table.
pub fn Hall.serves(self, interpreter: Size, spare: Guest) -> Bool {
  is_listener(
    spare,
    @baseline.event.interpreters[interpreter],
    @baseline.draft.stations[interpreter],
  )
}

// Returns each interpreter's table.
pub fn Hall.stations(self, setup: Setup) -> List<Size?> {
  var stations = setup.engagements
  for at, spare in @baseline.spares() {
    if setup.is_withdrawn[at] or spare.needs.language is none { continue }
    for interpreter, edit station in stations {
      if @serves(interpreter, spare) { station = @baseline.draft.stations[interpreter] }
    }
  }

  stations
}

// A closed table has no free seat.
pub fn Hall.vacancy(self, setup: Setup) -> Vacancy {
  event = @baseline.event
  agendas = @agendas
  free = @seated.map(tables => List.filled_by(tables.size, table => {
    if agendas[table].is_empty() { 0 } else { event.tables[table].seats - tables[table].size }
  }))

  var vacancy = Vacancy { agendas, topic_count: event.topics.size, free }
  for at, spare in @baseline.spares() {
    if not setup.is_withdrawn[at] { vacancy.fill(spare.route) }
  }

  for station in @stations(setup) {
    if station is some(table) { vacancy.fill(List.filled(event.rounds, table)) }
  }

  vacancy
}

// The seats that would be free if every spare card were withdrawn.
pub fn Hall.utmost_vacancy(self, setup: Setup) -> Vacancy {
  @vacancy(Setup { ..setup, is_withdrawn: List.filled(setup.is_withdrawn.size, true) })
}

// Puts back the spare cards that this run withdrew and that now fit, with the ordinary ones last.
pub fn Hall.restore_spares(edit self) {
  var vacancy = @vacancy(@setup)
  for is_ordinary in [false, true] {
    for at, spare in @baseline.spares() {
      if not @setup.is_withdrawn[at] or (spare.needs == Needs {}) != is_ordinary { continue }
      if not @has_seats_for(spare, vacancy) or @has_lost_an_interpreter(spare) { continue }

      // Its interpreters come back with it, and need seats too.
      var setup = @setup
      setup.is_withdrawn[at] = false
      with_spare = @vacancy(setup)
      if with_spare.overfull_table() is none {
        @setup = setup
        vacancy = with_spare
      }
    }
  }
}

fn Hall.has_seats_for(self, spare: Guest, vacancy: Vacancy) -> Bool {
  every round, table in spare.route { vacancy.free[round][table] > 0 }
}

fn Hall.has_lost_an_interpreter(self, spare: Guest) -> Bool {
  any at, engagement in @setup.engagements {
    @serves(at, spare) and engagement is not none and engagement != @baseline.draft.stations[at]
  }
}

// Returns how many of a person's needs a route leaves unmet, counting each round.
pub fn Hall.lacks(self, person: Size, route: [Size], stations: [Size?]) -> Int {
  event = @baseline.event
  needs = @people[person].needs
  route.count(table => needs.access and not event.tables[table].is_accessible)
    + rounds_uninterpreted(route, needs, event.interpreters, stations)
}

// Returns none for a newcomer.
pub fn Hall.printed_route(self, person: Size) -> [Size]? {
  @baseline.draft.guests[try @origins[person]].route
}

// What someone would lack if their route and the interpreters stayed as they are in the baseline.
pub fn Hall.baseline_lacks(self, person: Size) -> Int? {
  @lacks(person, try @printed_route(person), @baseline.draft.stations)
}

pub fn Hall.harm_of_lacks(self, person: Size, lacks: Int) -> Harm {
  Harm { lacks, early_lacks: lacks * (@people.size - person) }
}

// What a route costs the person who takes it.
pub fn Hall.cost_of_route(self, person: Size, route: [Size], stations: [Size?]) -> Cost {
  var harm = @harm_of_lacks(person, @lacks(person, route, stations))
  if @printed_route(person) is some(printed) and printed != route { harm.moves = 1 }

  var discomfort = Discomfort {}, met = Set<Size>()
  for round, table in route {
    discomfort.wishes -= @people[person].worth_of(@baseline.draft.agendas[table][round])
    for other in @seated[round][table] {
      if other == person { continue }
      discomfort.meetings += 1
      if met.add(other) { discomfort.neighbors -= 1 }
    }
  }

  Cost { harm, discomfort }
}

pub fn Hall.harm_of_setup(self, setup: Setup) -> Harm {
  var harm = Harm {}
  for at, spare in @baseline.spares() {
    if not setup.is_withdrawn[at] { continue }
    harm.spare_loss += spare_worth(spare.needs)
    if spare.needs != Needs {} { harm.special_spares += 1 }
  }

  for at, engagement in setup.engagements {
    if engagement is not none and engagement != @baseline.draft.stations[at] {
      harm.invitations += 1
    }
  }

  harm
}

pub fn Hall.draft(self) -> Draft {
  var guests =
    List.filled_by(@people.size, at => Guest { needs: @people[at].needs, route: @routes[at] })

  for at, spare in @baseline.spares() {
    if not @setup.is_withdrawn[at] { guests.push(spare) }
  }

  Draft { guests, agendas: @baseline.draft.agendas, stations: @stations(@setup) }
}
