// Gives each round a different topic, at the least cost in all.

// A cost that can be added up and compared.
pub trait Additive: Ordered + Plain { plus(self, other: Self, times: Int) -> Self }

pub Int is Additive {
  fn plus(self, other: Int, times: Int) -> Int { self + times * other }
}

// The end of a chain of exchanges: `round` takes a topic, and passes on the one that it had.
data Step<C> { cost: C, round: Size }

// Takes each round's cost for each topic, which is none if it can't have that one. Returns each
// round's topic, or none if they can't all have one. The package graph does this only for costs
// that fit a u32, which is too small to keep so many ranks apart.
pub fn cheapest_topics<C: Additive>(costs: [List<C?>]) -> List<Size>? {
  var topics = List<Size>()
  for added in 0..costs.size {
    steps = cheapest_steps(costs, topics)
    var ends = List<(C, Size)>()
    for topic, step in steps {
      if step is some(end) and not topics.has(topic) { ends.push((end.cost, topic)) }
    }

    var topic = (try ends.min()).1
    topics.push(topic)
    loop {
      step = steps[topic] else panic("each step leads back to another")
      topic = replace(edit topics[step.round], topic)
      if step.round == added { break }
    }
  }

  topics
}

// For each topic, finds the cheapest chain that gives the next round a topic and ends at that one.
fn cheapest_steps<C: Additive>(costs: [List<C?>], topics: [Size]) -> List<Step<C>?> {
  var steps = costs[topics.size].map(offer => offer.map(cost => Step { cost, round: topics.size }))
  var has_improved = true
  while has_improved {
    has_improved = false
    for round, held in topics {
      (some(step), some(refund)) = (steps[held], costs[round][held]) else continue
      for topic, offer in costs[round] {
        cost = step.cost.plus(refund, times: -1).plus(offer else continue, times: 1)
        if steps[topic] is some(known) and known.cost <= cost { continue }
        steps[topic] = Step { cost, round }
        has_improved = true
      }
    }
  }

  steps
}
