import ./mixing { MixOptions }
import ./planner { make_plan }
import ./samples { Sketch, crowd, numbered_topics }

test "unless the event says, there's a spare card for every ten people, as far as seats go" {
  (people, ordered, spares) = each((11, [], 2), (22, [], 2), (23, [], 1), (24, [], 0), (11, [0], 0))
  var event = Consultation {
    rounds: 2,
    topics: numbered_topics(3),
    tables: [Table { seats: 24 }],
    interpreters: [Interpreter { name: "Elisa", language: "Kreyòl" }],
    participants: crowd(people),
    spare_orders: ordered.map(count => SpareOrder { count }),
  }

  event.order_usual_spares()
  expect make_plan(event).spares().size == spares
}

test "the usual spare cards stop only at a full room, and are never a shortage" (sketch: Sketch) {
  var event = Consultation { ..sketch.event(), spare_orders: [] }
  event.participants.truncate(event.seat_count())
  event.order_usual_spares()

  people = event.participants.size
  plan = make_plan(event, MixOptions { tries_per_seat: 10 })
  on_duty = plan.draft.stations.count(station => station is not none)
  expect plan.spares().size == min(people.ceil_div(10), event.seat_count() - people - on_duty)
  expect plan.spare_shortages() == []
}
