import ./consultation { Consultation, Interpreter, Needs, Participant, Table }
import ./plan { Draft, Plan }
import ./samples { crowd, handmade_plan, needs_access, needs_kreyol, numbered_topics }

// Zoe joins those of the handmade plan's people who stay. Its spare card sits at table 1.
fn prospect_of_zoe(staying: [Size], needs: Needs, is_spare_kept: Bool = false) -> Prospect? {
  plan = handmade_plan()
  people = staying.map(at => plan.event.participants[at]) + [Participant { name: "Zoe", needs }]
  hall = Hall(plan, people)
  worth = List.filled(2, List.filled(3, 0))
  best_prospect(hall, staying.size, worth, Choices { setup: hall.setup, is_kept: [is_spare_kept] })
}

test "free seats come before a spare card's, and needs before both" {
  free = try prospect_of_zoe([1, 2, 3], Needs {})
  expect free.route == [1, 1] and free.assumption is none and free.price is :discomfort(_)

  accessible = try prospect_of_zoe([1, 2, 3], needs_access)
  expect accessible.route == [0, 0] and accessible.assumption == :withdraw(0)
  expect accessible.price == :withdrawal

  kept = try prospect_of_zoe([1, 2, 3], needs_access, is_spare_kept: true)
  expect kept.route == [1, 1] and kept.least_lacks == 2
}

expect prospect_of_zoe([0, 1, 2, 3], Needs {}, is_spare_kept: true) is none

test "an interpreter with no table is only invited where there's a seat all day" {
  roomy = try prospect_of_zoe([2], Needs { language: "Aymara" }, is_spare_kept: true)
  expect roomy.route == [1, 1] and roomy.assumption == :invite(1, 1) and roomy.price == :invitation

  tight = try prospect_of_zoe([1, 2, 3], Needs { language: "Aymara" })
  expect tight.least_lacks == 2 and tight.assumption is none
}

test "one free interpreter can't be at two tables" {
  event = Consultation {
    rounds: 2,
    topics: numbered_topics(2),
    tables: List.filled(2, Table { seats: 2 }),
    interpreters: List.filled(each(1, 2), Interpreter { name: "Luc", language: "Kreyòl" }),
    participants: crowd(1),
  }

  // Zoe and an interpreter only fit at the table where the other person isn't.
  draft = Draft {
    guests: [Guest { needs: Needs {}, route: [0, 1] }],
    agendas: [[0, 1], [0, 1]],
    stations: event.interpreters.map(_ => none),
  }

  plan = try Plan.of(event, draft)
  people = event.participants + [Participant { name: "Zoe", needs: needs_kreyol }]
  hall = Hall(plan, people)
  choices = Choices { setup: hall.setup, is_kept: [] }
  prospect = try best_prospect(hall, 1, [[0, 0], [0, 0]], choices)
  expect prospect.route == [1, 0] and prospect.least_lacks == 2 - event.interpreters.size
  expect prospect.price == if event.interpreters.size == 1 { Price.unknown } else { :invitation }
}
