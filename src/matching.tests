import random
import ./samples { Few }

// Tries every topic for every round.
fn least_cost(costs: [List<Cost?>], taken: [Size]) -> Cost? {
  offers = costs.get(taken.size) else return Cost {}
  var totals = List<Cost>()
  for topic, offer in offers {
    if taken.has(topic) { continue }
    if (offer, least_cost(costs, taken + [topic])) is (some(cost), some(rest)) {
      totals.push(cost.plus(rest))
    }
  }

  totals.min()
}

test "no other choice of topics is cheaper" (extra_rounds: Few, extra_topics: Few, seed: Int) {
  var rng = random.new(seed)
  rounds = 1 + extra_rounds
  costs = List.filled_by(rounds, _ => List.filled_by(rounds + extra_topics, _ => {
    cost: Cost? = Cost { lacks: rng.below(2), wishes: -rng.below(6), neighbors: -rng.below(6) }
    if rng.chance(0.3) { none } else { cost }
  }))

  topics = cheapest_topics(costs) else {
    expect least_cost(costs, []) is none
    return
  }

  var total = Cost {}
  for round, topic in topics {
    total = total.plus(costs[round][topic] else panic("it's offered"))
  }

  expect Set.of(topics).size == rounds and least_cost(costs, []) == total
}
