import random
import ./cost { Discomfort }
import ./samples { Few }
import ./seat_rank { SeatRank }

// Tries every topic for every round.
fn least_cost(costs: [List<SeatRank?>], taken: [Size]) -> SeatRank? {
  offers = costs.get(taken.size) else return SeatRank {}
  var totals = List<SeatRank>()
  for topic, offer in offers {
    if taken.has(topic) { continue }
    if (offer, least_cost(costs, taken + [topic])) is (some(cost), some(rest)) {
      totals.push(cost.plus(rest, times: 1))
    }
  }

  totals.min()
}

test "no other choice of topics is cheaper" (extra_rounds: Few, extra_topics: Few, seed: Int) {
  var rng = random.new(seed)
  rounds = 1 + extra_rounds
  costs = List.filled_by(rounds, _ => List.filled_by(rounds + extra_topics, _ => {
    cost: SeatRank? = SeatRank {
      lacks: rng.below(2),
      discomfort: Discomfort { wishes: -rng.below(6), neighbors: -rng.below(6) },
    }

    if rng.chance(0.3) { none } else { cost }
  }))

  topics = cheapest_topics(costs) else {
    expect least_cost(costs, []) is none
    return
  }

  var total = SeatRank {}
  for round, topic in topics {
    total = total.plus(costs[round][topic] else panic("it's offered"), times: 1)
  }

  expect Set.of(topics).size == rounds and least_cost(costs, []) == total
}
