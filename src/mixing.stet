// Mixes the groups by simulated annealing. It tries random swaps, and keeps those that lower the
// cost. Early on it also keeps some that raise it, so as not to get stuck.
import random
import ./floor { Floor }

pub data MixOptions {
  seed: Int = 1,
  tries_per_seat: Size = 2000,  // For each guest in each round.
}

// The costs. A spare card may never be used, so meeting one again counts for half.
const repeat_cost = 2
const spare_repeat_cost = 1
const wish_scale = repeat_cost
const lone_participant_cost = 20

// Each try reads the routes of two tables' guests. A large room gets fewer tries for each seat, to
// keep those reads within a budget of a few seconds.
const work_budget = 400_000_000
const min_tries_per_seat = 100

const first_temperature = 3.0
const last_temperature = 0.2
const cooling_steps = 100

pub fn mix(edit floor: Floor, options: MixOptions) {
  guest_count = floor.homes.size
  if guest_count == 0 { return }

  var rng = random.new(options.seed), rounds = List<Size>()
  tries = try_count(floor, options)
  for step in 0..cooling_steps {
    progress = F64(step) / F64(cooling_steps - 1)
    temperature = first_temperature * (last_temperature / first_temperature).pow(progress)
    for _ in 0..tries.ceil_div(cooling_steps) {
      a = rng.below(guest_count)
      b = rng.below(guest_count)
      if not floor.find_swap(a, b, rng.below(floor.event.rounds), edit rounds) { continue }

      var change = 0
      for round in rounds {
        change += cost_of_swap(floor, a, b, round)
        floor.swap(a, b, round)
      }

      if change > 0 and not rng.chance((-F64(change) / temperature).exp()) {
        for round in rounds { floor.swap(a, b, round) }
      }
    }
  }
}

fn try_count(floor: Floor, options: MixOptions) -> Int {
  seats = floor.homes.size * floor.event.rounds
  largest_table = floor.seated[0].map(guests => guests.size).max() else panic("there's a guest")
  affordable = work_budget / (largest_table * floor.event.rounds)
  min(options.tries_per_seat * seats, max(affordable, min_tries_per_seat * seats))
}

// Lower is better. A pair's second meeting costs once, their third twice more, and so on.
pub fn total_cost(floor: Floor) -> Int {
  var cost = 0
  for round, tables in floor.seated {
    for guests in tables {
      cost += turnout_cost(guests.count(guest => floor.is_participant(guest)))
      for at, guest in guests {
        cost -= wish_reward(floor, guest, floor.topic(guest, round))
        for other in guests[..at] {
          earlier = meetings(floor.route(guest)[..round], floor.route(other)[..round])
          cost += earlier * pair_cost(floor, guest, other)
        }
      }
    }
  }

  cost
}

// Returns what a swap of two guests at different tables would add to `total_cost`.
fn cost_of_swap(floor: Floor, a: Size, b: Size, round: Size) -> Int {
  cost_of_replacing(floor, a, b, round) + cost_of_replacing(floor, b, a, round)
}

fn cost_of_replacing(floor: Floor, leaving: Size, arriving: Size, round: Size) -> Int {
  topic = floor.topic(leaving, round)
  var change = wish_reward(floor, leaving, topic) - wish_reward(floor, arriving, topic)
  var staying_participants = 0
  for other in floor.seated[round][floor.table(leaving, round)] {
    if other == leaving { continue }
    if floor.is_participant(other) { staying_participants += 1 }
    route = floor.route(other)
    change -= (meetings(floor.route(leaving), route) - 1) * pair_cost(floor, leaving, other)
    change += meetings(floor.route(arriving), route) * pair_cost(floor, arriving, other)
  }

  before = staying_participants + (if floor.is_participant(leaving) { 1 } else { 0 })
  after = staying_participants + (if floor.is_participant(arriving) { 1 } else { 0 })
  change + turnout_cost(after) - turnout_cost(before)
}

fn meetings(route: [Size], other: [Size]) -> Int {
  var count = 0
  for round, table in route {
    count += if table == other[round] { 1 } else { 0 }
  }

  count
}

fn pair_cost(floor: Floor, a: Size, b: Size) -> Int {
  if floor.is_participant(a) and floor.is_participant(b) { repeat_cost } else { spare_repeat_cost }
}

fn wish_reward(floor: Floor, guest: Size, topic: Size) -> Int {
  if not floor.is_participant(guest) { return 0 }
  floor.event.participants[guest].worth_of(topic) * wish_scale
}

// A sum of squares is least when its numbers are even. So this spreads the spare cards out, and no
// table is left empty if they go unused.
fn turnout_cost(participants: Int) -> Int {
  participants * participants + (if participants == 1 { lone_participant_cost } else { 0 })
}
