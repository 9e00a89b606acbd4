import ./consultation { Consultation, Interpreter, SpareOrder, Table }
import ./late_model { best_score, is_allowed, score }
import ./mixing { MixOptions }
import ./plan { Draft, Guest }
import ./planner { make_plan }
import ./samples { crowd, drawn_person, drawn_plan, needs_access, needs_kreyol, numbered_topics }

// The rules don't depend on how often people choose again.
const quickly = ReseatOptions { tries_per_person: 5 }

// Some cancel, and some get other needs. There's at most a newcomer for each cancellation and spare
// card, so there has to be room for them all.
fn drawn_list(edit rng: random.Rng, baseline: Plan) -> List<Participant> {
  topics = baseline.event.topics.size
  var people = baseline.event.participants.filter(_ => rng.chance(0.7))
  for edit person in people {
    if rng.chance(0.2) {
      person = drawn_person(edit rng, person.name, topics, need_rate: 0.4)
    }
  }

  for at in rng.below(2)..baseline.draft.guests.size - people.size {
    people.push(drawn_person(edit rng, "Newcomer {at}", topics, need_rate: 0.3))
  }

  rng.shuffle(edit people)
  people
}

fn check_many_changes(seed: Int) {
  var rng = random.new(seed)
  baseline = drawn_plan(edit rng)
  event = Consultation { ..baseline.event, participants: drawn_list(edit rng, baseline) }
  hall = reseat(baseline, event.participants, quickly)
  draft = hall.draft()
  expect is_allowed(baseline, event, draft)

  // No spare card was withdrawn for nothing.
  for at, spare in baseline.spares() {
    if not hall.setup.is_withdrawn[at] { continue }
    expect not is_allowed(baseline, event, Draft { ..draft, guests: draft.guests + [spare] })
  }

  // A second run would find nobody a route that lacks less. The exception is a table that their
  // interpreter has just left for another, which only the first run has to keep them away from.
  revised = Plan.of(event, draft) else panic("it's allowed")
  for person, guest in draft.guests[..event.participants.size] {
    has_left = any at, was in baseline.draft.stations {
      guest.needs.language == event.interpreters[at].language
        and was is not none
        and draft.stations[at] is not none
        and draft.stations[at] != was
    }

    lacks = score(revised, event, draft, person).lacks
    if lacks == 0 or has_left { continue }
    expect best_score(revised, event, draft.guests, person)?.lacks == lacks
  }
}

test "there's room for a newcomer for each cancellation and spare card, within the rules" (
  seed: Int,
) {
  check_many_changes(seed)
}

// Few rooms are so tight that only the safe topics leave seats for everyone.
test "that holds in 1,000 more rooms" {
  set_time_limit(120s)
  for seed in 0..1000 { check_many_changes(seed) }
}

// Each table is given as its seats, whether it's accessible, and its topics. Each of `staying` has
// a route, and no needs.
fn room(
  tables: [(Size, Bool, List<Size>)],
  staying: [List<Size>] = [],
  spares: [Guest] = [],
) -> Plan {
  event = Consultation {
    rounds: tables[0].2.size,
    topics: numbered_topics(4),
    tables: tables.map(((seats, is_accessible, _)) => Table { seats, is_accessible }),
    interpreters: [Interpreter { name: "Luc", language: "Kreyòl" }],
    participants: crowd(staying.size),
  }

  guests = staying.map(route => Guest { needs: Needs {}, route }) + spares
  Plan.of(event, Draft { guests, agendas: tables.map(table => table.2), stations: [none] })
    else panic("the room keeps the rules")
}

fn with_newcomers(baseline: Plan, newcomers: [Participant]) -> Draft {
  people = baseline.event.participants + newcomers
  reseat(baseline, people, ReseatOptions {}).draft()
}

fn routes(draft: Draft) -> List<List<Size>> { draft.guests.map(guest => guest.route) }

test "free seats are no use if they'd repeat a topic, and the last listed go without" {
  baseline = room([(1, false, [0, 1]), (1, false, [2, 0])], staying: [[1, 0]])
  expect with_newcomers(baseline, [Participant { name: "Zoe" }]) fails NoRoom { names: ["Zoe"] }

  roomy = room([(2, false, [0, 1])], staying: [[0, 0]])
  expect with_newcomers(roomy, ["X", "Y", "Z"].map(name => Participant { name })) fails NoRoom {
    names: ["Y", "Z"],
  }
}

test "a wish costs nobody their seat, and no spare card either" {
  var tables: List<(Size, Bool, List<Size>)> = [(1, false, [0, 1]), (1, false, [2, 0])]
  var spares = List<Guest>()
  if each(false, true) {
    tables.push((1, false, [3, 2]))
    spares.push(Guest { needs: Needs {}, route: [2, 2] })
  }

  newcomers = [Participant { name: "Yerko", wishes: [2, 1] }, Participant { name: "Zoe" }]
  expect routes(with_newcomers(room(tables, spares: spares), newcomers))
    == [[1, 1], [0, 0]] + spares.map(spare => spare.route)
}

test "a seat comes before an interpreter, and a need before a wish" {
  newcomers = [Participant { name: "Yerko", needs: needs_kreyol }, Participant { name: "Zoe" }]
  expect with_newcomers(room([(2, false, [0])]), newcomers).stations == [none]

  rivals = [
    Participant { name: "Yerko", wishes: [0] },
    Participant { name: "Zoe", needs: needs_access },
  ]
  expect routes(with_newcomers(room([(1, true, [0]), (1, false, [1])]), rivals)) == [[1], [0]]
}

test "an interpreter goes to the table that holds a whole family" {
  baseline = room([(2, false, [0, 1]), (3, false, [0, 1]), (5, false, [2, 3]), (4, false, [1, 0])])
  family =
    ["W", "X", "Y", "Z"].map(name => Participant { name, wishes: [0, 1], needs: needs_kreyol })
  draft = with_newcomers(baseline, family)
  expect draft.stations == [2] and routes(draft) == List.filled(4, [2, 2])
}

test "if a need can't be met for all, those who are listed first get it in every round" {
  baseline = room([(1, true, [0, 1]), (2, false, [0, 1])])
  newcomers = [
    Participant { name: "X", needs: needs_access },
    Participant { name: "Y", wishes: [0], needs: needs_access },
    Participant { name: "Z", wishes: [1], needs: needs_access },
  ]
  expect routes(with_newcomers(baseline, newcomers)) == [[0, 0], [1, 1], [1, 1]]
}

test "two people whose needs have changed exchange seats in a full room" {
  baseline = room([(1, true, [0]), (2, false, [0])], staying: [[0], [1]])
  var people = copy baseline.event.participants
  people[0].needs = needs_kreyol
  people[1].needs = needs_access
  draft = reseat(baseline, people, ReseatOptions {}).draft()
  expect routes(draft) == [[1], [0]] and draft.stations == [1]
}

test "newcomers for half of a full room take the freed seats, and no spare card's" (seed: Int) {
  var rng = random.new(seed)
  event = Consultation {
    rounds: 4,
    topics: numbered_topics(5),
    tables: List.filled(11, Table { seats: 6 }),
    participants: crowd(60),
    spare_orders: [SpareOrder { count: 6 }],
  }

  baseline = make_plan(event, MixOptions { seed, tries_per_seat: 10 })
  var people = event.participants
  for at in 0..30 {
    people[at] = drawn_person(edit rng, "Newcomer {at}", 5, need_rate: 0.0)
  }

  hall = reseat(baseline, people, ReseatOptions { tries_per_person: 0 })
  expect not hall.setup.is_withdrawn.has(true)
}
