import random
import ./consultation { Interpreter, Needs, SpareOrder, Table }
import ./late_model { lacks_of }
import ./samples { Sketch, crowd, drawn_event, needs_access, needs_lsch, numbered_topics }

// The rules don't depend on how long the mixing goes on.
const quickly = MixOptions { tries_per_seat: 10 }

// The fewest needs that can go unmet in one round, found by trying every seat for everyone. This
// shares no code with the planner. `free` has each table's free seats, and `spoken` its languages.
fn fewest_unmet(
  event: Consultation,
  placed: Size,
  edit free: List<Int>,
  edit spoken: List<List<Text>>,
) -> Int {
  interpreter = event.interpreters.get(placed)
  participant = event.participants.get(placed - event.interpreters.size)
  if interpreter is none and participant is none { return 0 }

  var fewest = 1000
  if interpreter is not none {
    fewest = fewest_unmet(event, placed + 1, edit free, edit spoken)
  }

  for at, table in event.tables {
    if free[at] == 0 { continue }
    var unmet = 0
    if participant is some(person) {
      if person.needs.access and not table.is_accessible { unmet += 1 }
      if person.needs.language is some(language) and not spoken[at].has(language) { unmet += 1 }
    }

    free[at] -= 1
    spoken[at].push(interpreter?.language else "")
    fewest = min(fewest, unmet + fewest_unmet(event, placed + 1, edit free, edit spoken))
    _ = spoken[at].pop()
    free[at] += 1
  }

  fewest
}

test "a shortage is reported only if no seating could avoid it" (sketch: Sketch) {
  var event = sketch.event()

  // The model takes exponential time.
  event.tables.truncate(3)
  event.interpreters.truncate(3)
  event.participants.truncate(min(6, event.seat_count()))

  var free = event.tables.map(table => Int(table.seats))
  var spoken = List.filled(event.tables.size, List<Text>())
  expect make_plan(event, quickly).shortages().sum(shortage => shortage.rounds.size)
    == fewest_unmet(event, 0, edit free, edit spoken) * event.rounds
}

test "there's a plan whenever the participants fit" (sketch: Sketch) {
  var event = sketch.event()
  if event.participants.size > event.seat_count() {
    expect make_plan(event) fails :too_few_seats(_, _)
    event.participants.truncate(event.seat_count())
  }

  draft = make_plan(event, quickly).draft
  spares = draft.guests[event.participants.size..]
  for spare in spares {
    orders = event.spare_orders.filter(order => order.needs == spare.needs)
    expect spares.count(other => other.needs == spare.needs)
      <= orders.sum(order => Int(order.count))
  }

  // An ordinary spare card is only left out of a full room.
  ordered =
    event.spare_orders.filter(order => order.needs == Needs {}).sum(order => Int(order.count))
  if spares.count(spare => spare.needs == Needs {}) < ordered {
    expect draft.guests.size + draft.stations.count(station => station is not none)
      == event.seat_count()
  }
}

test "a full room with one accessible table still gives a wheelchair user every topic" {
  plan = make_plan(Consultation {
    rounds: 3,
    topics: numbered_topics(3),
    tables: [Table { seats: 4, is_accessible: true }] + List.filled(4, Table { seats: 8 }),
    participants: crowd(30) + crowd(3, needs_access),
    spare_orders: [SpareOrder { count: 3 }],
  })

  expect plan.shortages() == [] and plan.draft.guests.size == 36
}

test "fewer topics than rounds can't be planned" {
  event = Consultation { rounds: 3, topics: numbered_topics(2), tables: [Table { seats: 4 }] }
  expect make_plan(event) fails :too_few_topics(2, 3)
}

fn even_room(tables: Size, seats: Size, rounds: Size, topics: Size) -> Consultation {
  Consultation {
    rounds,
    topics: numbered_topics(topics),
    tables: List.filled(tables, Table { seats }),
    participants: crowd(tables * seats),
  }
}

fn neighbor_count(plan: Plan, guest: Size) -> Int {
  var met = Set<Size>()
  for round, table in plan.draft.guests[guest].route { met.extend(plan.roster(table, round)) }
  met.size - 1
}

fn topics_of(plan: Plan, guest: Size) -> List<Size> {
  route = plan.draft.guests[guest].route
  List.filled_by(route.size, round => plan.draft.agendas[route[round]][round])
}

test "nobody meets twice in rooms where that's known to be possible" {
  (tables, seats, rounds) = each((3, 3, 4), (4, 4, 5), (5, 5, 3), (8, 8, 3))
  plan = make_plan(even_room(tables, seats, rounds, rounds))
  for guest in 0..tables * seats { expect neighbor_count(plan, guest) == rounds * (seats - 1) }
}

test "everyone gets their wishes when there's room for that" {
  var event = even_room(6, 4, 2, 4)
  for at, edit participant in event.participants { participant.wishes = [at % 4, (at + 1) % 4] }
  plan = make_plan(event)
  for at, participant in event.participants {
    expect topics_of(plan, at).sorted() == participant.wishes.sorted()
  }
}

test "one person's wish doesn't outweigh seven at the only table, whatever they need" {
  var event = even_room(1, 8, 1, 2)
  event.tables[0].is_accessible = true
  for edit participant in event.participants { participant.wishes = [0] }
  event.participants[7].wishes = [1]
  event.participants[7].needs.access = true
  expect make_plan(event).draft.agendas == [[0]]
}

test "spare cards are spread over the tables" {
  spare_orders: List<SpareOrder> = [SpareOrder { count: 4 }]
  plan = make_plan(Consultation { ..even_room(4, 5, 3, 3), participants: crowd(16), spare_orders })
  for table in 0..4 {
    for round in 0..3 {
      expect plan.roster(table, round).count(guest => guest >= 16) == 1
    }
  }
}

test "someone who stays with an interpreter gets new neighbors" {
  plan = make_plan(Consultation {
    ..even_room(5, 4, 3, 3),
    interpreters: [Interpreter { name: "Elisa", language: "Mapudungun" }],
    participants: crowd(1, Needs { language: "Mapudungun" }) + crowd(18),
  })

  expect plan.shortages() == [] and neighbor_count(plan, 0) == 6
}

// Adds a table that could hold everyone, so that no other is needed for a seat or a need.
fn with_great_table(take event: Consultation) -> Consultation {
  spares = event.spare_orders.sum(order => Int(order.count))
  seats = 7 + event.participants.size + event.interpreters.size + spares
  event.tables.push(Table { seats, is_accessible: true })
  event
}

test "people aren't spread below three to a table unless they have to be" (sketch: Sketch) {
  event = with_great_table(sketch.event())
  expect make_plan(event, quickly).open_tables().size <= max(1, event.participants.size / 3)
}

test "more interpreters of one language keep no more tables open" (sketch: Sketch) {
  var event = with_great_table(sketch.event())
  event.topics.truncate(event.rounds)
  for edit interpreter in event.interpreters { interpreter.language = "sign" }
  for edit participant in event.participants { participant.wishes.clear() }
  expect make_plan(event, quickly).open_tables().size <= 1
}

test "two listeners sit together, though there's an interpreter for each" {
  plan = make_plan(Consultation {
    ..even_room(2, 8, 2, 2),
    interpreters: ["Elisa", "Iván"].map(name => Interpreter { name, language: "LSCh" }),
    participants: crowd(2, needs_lsch),
  })

  expect plan.shortages() == [] and neighbor_count(plan, 0) == 1
}

test "a seventh interpreter doesn't cost a spare card when another could stand down" {
  languages = List.filled(6, "LSCh") + ["Aymara"]
  plan = make_plan(Consultation {
    ..even_room(6, 4, 1, 1),
    interpreters: languages.map(language => Interpreter { name: "Elisa", language }),
    participants: crowd(6, needs_lsch) + crowd(1, Needs { language: "Aymara" }),
    spare_orders: [SpareOrder { count: 11 }],
  })

  expect plan.shortages() == [] and plan.spares().size == 11
}

test "every interpreter on duty has a listener in some round" (sketch: Sketch) {
  var event = sketch.event()
  event.participants.truncate(event.seat_count())
  plan = make_plan(event, quickly)
  for table in plan.open_tables() {
    visitors = plan.draft.guests.filter(guest => guest.route.has(table))
    for interpreter in plan.interpreters_at(table) {
      expect visitors.any(guest => guest.needs.language == interpreter.language)
    }
  }
}

test "an interpreter isn't sent to a table that their listeners can't reach" {
  plan = make_plan(Consultation {
    ..even_room(2, 8, 2, 2),
    tables: [Table { seats: 8, is_accessible: true }, Table { seats: 8 }],
    interpreters: ["Elisa", "Iván"].map(name => Interpreter { name, language: "LSCh" }),
    participants: crowd(2, Needs { access: true, language: "LSCh" }) + crowd(10),
  })

  expect plan.shortages() == [] and plan.interpreters_at(1) == []
}

test "the seed decides the plan" {
  event = even_room(3, 3, 2, 2)
  expect make_plan(event).draft == make_plan(event).draft
  expect make_plan(event).draft != make_plan(event, MixOptions { seed: 2 }).draft
}

test "seven people who need access each meet at least 15, whatever tables are listed last" {
  eights = List.filled(6, Table { seats: 8 })
  accessible = [8, 6, 12].map(seats => Table { seats, is_accessible: true })
  (people, tables) = each(
    (48, eights + [accessible[0], accessible[0]]),
    (48, eights + accessible[..2]),
    (41, accessible[2..] + eights[..5]),
  )

  plan = make_plan(Consultation {
    rounds: 4,
    topics: numbered_topics(4),
    tables,
    participants: crowd(7, needs_access) + crowd(people - 7),
    spare_orders: [SpareOrder { count: 5, is_optional: true }],
  })

  expect plan.shortages() == [] and plan.spares().size == 5
  for guest in 0..7 { expect neighbor_count(plan, guest) >= 15 }
}

// What follows is written from README.md and NOTES.md, and shares no code with the planner.

// For the accessible tables together, and then for each interpreter's table, by how many those who
// need it outnumber the other participants there. `seats` has each participant's table.
fn majorities(plan: Plan, seats: [Size]) -> List<Int> {
  event = plan.event
  var leads = List.filled(1 + event.interpreters.size, 0)
  for person, table in seats {
    needs = event.participants[person].needs
    if event.tables[table].is_accessible {
      leads[0] += if needs.access { 1 } else { -1 }
    }

    for at, interpreter in event.interpreters {
      if plan.draft.stations[at] != table { continue }
      leads[1 + at] += if needs.language == interpreter.language { 1 } else { -1 }
    }
  }

  leads.map(lead => max(lead, 0))
}

// Whether a participant could come to this table and lessen a majority, at no cost to their own
// needs, to anyone else's company, or to their table's three participants.
fn has_someone_to_join(plan: Plan, round: Size, table: Size) -> Bool {
  event = plan.event
  seats = plan.draft.guests[..event.participants.size].map(guest => guest.route[round])
  before = majorities(plan, seats)
  for person, from in seats {
    needs = event.participants[person].needs
    keeps_needs = [Needs { access: needs.access }, Needs { language: needs.language }].all(need => {
      lacks_of(event, Guest { needs: need, route: [table] }, plan.draft.stations)
        <= lacks_of(event, Guest { needs: need, route: [from] }, plan.draft.stations)
    })

    if not keeps_needs or seats.count(seat => seat == from) <= 3 { continue }
    var moved = copy seats
    moved[person] = table
    after = majorities(plan, moved)
    if after != before and every at, lead in after { lead <= before[at] } { return true }
  }

  false
}

fn check_company(seed: Int) {
  var rng = random.new(seed)
  event = drawn_event(edit rng)
  plan = make_plan(event, quickly)
  open = plan.open_tables()
  for at, table in event.tables {
    if not table.is_accessible or open.has(at) { continue }
    expect open.all(other => event.tables[other] != Table { seats: table.seats })
  }

  for round in 0..event.rounds {
    seats = plan.draft.guests[..event.participants.size].map(guest => guest.route[round])
    leads = majorities(plan, seats)
    for at in open {
      is_outnumbered = (event.tables[at].is_accessible and leads[0] > 0)
        or any interpreter, station in plan.draft.stations {
          station == at and leads[1 + interpreter] > 0
        }

      taken = plan.roster(at, round).size + plan.interpreters_at(at).size
      if is_outnumbered and taken < event.tables[at].seats {
        expect not has_someone_to_join(plan, round, at)
      }
    }

    // With no interpreters to tie people down, another table can have three if there are enough.
    has_room_for_more = event.interpreters.is_empty()
      and event.tables.all(table => table.seats >= 4)
      and event.participants.size >= 3 * (open.size + 1)
    for at, table in event.tables {
      if has_room_for_more and leads[0] > 0 and table.is_accessible and not open.has(at) {
        expect not has_someone_to_join(plan, round, at)
      }
    }
  }
}

test "nobody with a need is kept apart while others could join them" (seed: Int) {
  check_company(seed)
}

test "that holds in 2,000 more rooms" {
  set_time_limit(120s)
  for seed in 0..2000 { check_company(seed) }
}

test "the seat of an interpreter who has no listener goes to someone who's company" {
  plan = make_plan(Consultation {
    ..even_room(2, 10, 2, 4),
    tables: [Table { seats: 10 }, Table { seats: 10, is_accessible: true }],
    interpreters: ["Elisa", "Iván"].map(name => Interpreter { name, language: "LSCh" }),
    participants: crowd(9, needs_access) + crowd(2, needs_lsch) + crowd(5),
  })

  expect plan.draft.stations == [0, none]
  for round in 0..2 { expect plan.roster(1, round).size == 10 }
}

test "a room too large to mix twice gives listeners their company too" {
  plan = make_plan(
    Consultation {
      ..even_room(14, 10, 3, 3),
      tables: [Table { seats: 17 }] + List.filled(13, Table { seats: 10 }),
      interpreters: [Interpreter { name: "Elisa", language: "LSCh" }],
      participants: crowd(8, needs_lsch) + crowd(few_people),
      spare_orders: [SpareOrder { count: 11 }],
    },
    quickly,
  )

  for round in 0..3 {
    expect plan.roster(0, round).count(guest => not plan.is_spare(guest)) == 16
  }
}
