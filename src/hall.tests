import ./samples { handmade_plan }

test "people keep their routes, whatever their order and the case of their names" {
  plan = handmade_plan()
  people = ["CAI", "Zoe", "a\u{200b}na", "Dália"].map(name => Participant { name })
  hall = Hall(plan, people)
  expect hall.origins == [3, none, 1, none]
  expect hall.routes == [[1, 0], [], [0, 1], []]
}

test "with the same list, the hall is its baseline" {
  plan = handmade_plan()
  hall = Hall(plan, plan.event.participants)
  expect hall.draft() == plan.draft
  expect hall.vacancy(hall.setup).free == [[0, 0, 0], [0, 0, 0]]
  expect hall.utmost_vacancy(hall.setup).free == [[1, 0, 0], [1, 0, 0]]
  expect [0, 1, 2, 3].map(person => hall.baseline_lacks(person)) == [2, 1, 0, 0]
}

test "an interpreter's seat is freed with their last listener's" {
  plan = handmade_plan()
  var hall = Hall(plan, plan.event.participants)
  hall.unseat(2)
  expect hall.stations(hall.setup) == [none, none]
  expect hall.vacancy(hall.setup).free == [[2, 0, 0], [2, 0, 0]]
}

test "a spare card keeps its interpreter, and only comes back with them" {
  plan = handmade_plan()
  var draft = plan.draft
  draft.guests[4].needs.language = "Kreyòl"
  baseline = Plan.of(plan.event, draft) else panic("Elisa is at the spare card's table")
  var hall = Hall(baseline, plan.event.participants)
  hall.unseat(0)
  hall.unseat(1)
  hall.unseat(2)
  hall.unseat(3)
  expect hall.stations(hall.setup) == [0, none]

  hall.seat(2, [1, 1], Setup { is_withdrawn: [true], engagements: [1, none] })
  hall.restore_spares()
  expect hall.setup.is_withdrawn == [true]

  hall.unseat(2)
  hall.restore_spares()
  expect hall.setup.is_withdrawn == [false] and hall.stations(hall.setup) == [0, none]
}
