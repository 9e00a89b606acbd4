import random
import ./consultation { Consultation }
import ./late_model { best_score, is_allowed, score }
import ./samples { drawn_person, drawn_plan }

// Some people cancel, and one either signs up or gets other needs.
fn check_one_change(seed: Int, patience: Size) {
  var rng = random.new(seed)
  baseline = drawn_plan(edit rng)
  var people = baseline.event.participants.filter(_ => rng.chance(0.85))
  name = if rng.chance(0.5) and people.pop() is some(last) { last.name } else { "Zoe" }
  people.push(drawn_person(edit rng, name, baseline.event.topics.size, need_rate: 0.6))
  event = Consultation { ..baseline.event, participants: people }
  person = people.size - 1

  var hall = Hall(baseline, people)
  hall.unseat(person)
  best = best_score(baseline, event, hall.draft().guests, person)
  worth = List.filled_by(event.rounds, round => {
    baseline.draft.agendas.map(agenda => people[person].worth_of(agenda[round]))
  })

  found = find_route(hall, Request { person, worth, waiting: 0, patience }) else {
    expect best is none
    return
  }

  hall.seat(person, found.route, found.setup)
  draft = hall.draft()
  expect is_allowed(baseline, event, draft)
  expect score(baseline, event, draft, person).lacks == best?.lacks
  if patience > 0 { expect score(baseline, event, draft, person) == best }
}

test "one person gets the best route that the rules allow" (seed: Int) {
  check_one_change(seed, patience: 1_000_000)
}

test "with no patience, they still lack no more than they have to" (seed: Int) {
  check_one_change(seed, patience: 0)
}

// Few rooms call for moving an interpreter whom only a spare card needs.
test "it's the best route in 3,000 more rooms" {
  set_time_limit(120s)
  for seed in 0..3000 { check_one_change(seed, patience: 1_000_000) }
}
