import ./consultation { Interpreter, Participant, Table, Topic }
import ./samples { needs_access, needs_kreyol }

// Ana needs an accessible table, and Beto needs the interpreter.
fn small_event() -> Consultation {
  Consultation {
    rounds: 2,
    topics: [Topic { name: "Agua" }, Topic { name: "Salud" }],
    tables: [Table { seats: 3, is_accessible: true }, Table { seats: 2 }, Table { seats: 2 }],
    interpreters: [Interpreter { name: "Elisa", language: "Kreyòl" }],
    participants: [
      Participant { name: "Ana", needs: needs_access },
      Participant { name: "Beto", needs: needs_kreyol },
    ],
  }
}

// The third guest is a spare card, and the third table is closed.
fn small_draft() -> Draft {
  Draft {
    guests: [
      Guest { needs: needs_access, route: [0, 0] },
      Guest { needs: needs_kreyol, route: [0, 0] },
      Guest { needs: Needs {}, route: [1, 1] },
    ],
    agendas: [[0, 1], [1, 0], []],
    stations: [0],
  }
}

fn is_accepted(change: fn(edit Draft)) -> Bool {
  var draft = small_draft()
  change(edit draft)
  Plan.of(small_event(), draft) is not none
}

test "a sound draft becomes a plan, with rosters that match its routes" {
  plan = Plan.of(small_event(), small_draft()) else panic("the draft is sound")
  expect plan.roster(0, 1) == [0, 1]
  expect plan.roster(1, 0) == [2]
  expect plan.roster(2, 0) == []
}

test "a draft that leaves out a participant or a need is refused" {
  expect not is_accepted(draft => draft.guests.truncate(1))
  expect not is_accepted(draft => draft.guests[0].needs.access = false)
}

test "a draft without exactly one seat per round is refused" {
  expect not is_accepted(draft => draft.guests[2].route = [1])
  expect not is_accepted(draft => draft.guests[2].route = [1, 1, 1])
  expect not is_accepted(draft => draft.guests[2].route = [1, 2])
  expect not is_accepted(draft => draft.guests[2].route = [1, 3])
}

test "a draft that repeats a topic is refused" {
  expect not is_accepted(draft => draft.guests[0].route = [0, 1])
  expect not is_accepted(draft => draft.agendas[1] = [0, 0])
}

test "two topics with the same name count as a repeat" {
  var event = small_event()
  event.topics[1].name = "Agua"
  expect Plan.of(event, small_draft()) is none
}

test "a draft with a topic that isn't listed is refused" {
  expect not is_accepted(draft => draft.agendas[1] = [1, 2])
}

test "a draft that sends an interpreter to a closed or unlisted table is refused" {
  expect not is_accepted(draft => draft.stations[0] = 2)
  expect not is_accepted(draft => draft.stations[0] = 3)
  expect is_accepted(draft => draft.stations[0] = 1)
}

test "spare cards and interpreters count toward a table's size" {
  expect not is_accepted(draft => draft.guests[2].route = [0, 0])
  expect is_accepted(draft => {
    draft.guests[2].route = [0, 0]
    draft.stations[0] = none
  })
}

test "a spare card that promises what its route lacks is refused" {
  expect not is_accepted(draft => draft.guests[2].needs.access = true)
  expect not is_accepted(draft => draft.guests[2].needs.language = "Kreyòl")
}

test "each need that isn't met is a shortage, with its rounds" {
  var event = small_event(), draft = small_draft()
  expect Plan.of(event, draft)?.shortages() == []

  draft.agendas[1] = [0, 1]
  draft.guests[0].route = [0, 1]
  event.interpreters[0].language = "Mapudungun"
  expect Plan.of(event, draft)?.shortages() == [
    Shortage { guest: 0, need: :access, rounds: [1] },
    Shortage { guest: 1, need: :interpreter, rounds: [0, 1] },
  ]
}
