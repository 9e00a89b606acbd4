// Places the newcomers in the baseline (see hall.stet), and those who lack something there. They go
// one at a time, each on their best route. Then a few at a time give up their seats and choose
// again in another order, which stands if it costs less.
import random
import ./consultation { Needs, Participant }
import ./cost { Cost }
import ./hall { Hall }
import ./lists { indexes }
import ./plan { Plan }
import ./route_search { Request, find_route }

pub data ReseatOptions {
  seed: Int = 1,
  tries_per_person: Size = 200,  // How often a few people choose again, for each who's placed.
}

pub data NoRoom { names: List<Text> }

// Each step of a search reads every table and spare card in every round. A large room gets fewer
// steps and tries, to keep those reads within a budget of a few seconds.
const patience_budget = 40_000_000
const tries_budget = 4_000_000
const reads_per_step = 200  // What a step costs besides.
const least_patience = 8

type Reseater {
  hall: Hall,
  waiting: Size,  // How many newcomers have yet to be placed.
  patience: Size,
  rng: random.Rng,
}

// Everyone has seats in the hall that's returned.
pub fn reseat(baseline: Plan, people: [Participant], options: ReseatOptions) -> Hall {
  hall = Hall(baseline, people)
  everyone = indexes(people.size)
  newcomers = everyone.filter(person => hall.origins[person] is none)
  room = hall.utmost_vacancy(hall.setup).room_for(newcomers.size)
  if room < newcomers.size {
    fail NoRoom { names: newcomers[room..].map(at => people[at].name) }
  }

  to_place = everyone.filter(person => hall.baseline_lacks(person) != 0)
  with_needs = to_place.filter(person => people[person].needs != Needs {})
  others = to_place.filter(person => people[person].needs == Needs {})
  patience = max(least_patience, patience_budget / step_cost(baseline) / max(to_place.size, 1))
  var reseater = Reseater { hall, waiting: newcomers.size, patience, rng: random.new(options.seed) }

  for person in with_needs { reseater.place(person) }
  reseater.shuffle(with_needs, options)
  for person in others.sorted_by(at => people[at].wishes.is_empty()) { reseater.place(person) }
  if not others.is_empty() { reseater.shuffle(to_place, options) }
  reseater.settle(with_needs)
  take reseater.hall
}

fn step_cost(baseline: Plan) -> Int {
  (baseline.event.tables.size + baseline.spares().size) * baseline.event.rounds + reads_per_step
}

fn Reseater.place(edit self, person: Size) {
  if @hall.origins[person] is not none {
    _ = @choose_again([person], @patience)
    return
  }

  @waiting -= 1
  request = Request { person, worth: wishes(@hall, person), waiting: @waiting, patience: @patience }
  if not take_route(edit @hall, request) { panic("everyone before them left room") }
  @hall.restore_spares()
}

fn take_route(edit hall: Hall, request: Request) -> Bool {
  found = find_route(hall, request) else return false
  hall.seat(request.person, found.route, found.setup)
  true
}

// How much someone wants each table in each round.
fn wishes(hall: Hall, person: Size) -> List<List<Int>> {
  var worth = List.filled(hall.seated.size, List.filled(hall.baseline.event.tables.size, 0))
  for table, agenda in hall.baseline.draft.agendas {
    for round, topic in agenda { worth[round][table] = hall.people[person].worth_of(topic) }
  }

  worth
}

// Stands in for someone's wishes, to find routes that are worse for them and better for others. It
// favors the emptier tables, where an interpreter can have more listeners.
fn whims(hall: Hall, edit rng: random.Rng) -> List<List<Int>> {
  hall.utmost_vacancy(hall.setup).free.map(tables => tables.map(seats => rng.below(2 * seats + 2)))
}

// These people give up their seats and choose in turn. Returns whether that cost less, and stands.
fn Reseater.choose_again(
  edit self,
  group: [Size],
  patience: Size,
  on_a_whim: Bool = false,
) -> Bool {
  var hall = @hall
  for person in group { hall.unseat(person) }
  hall.restore_spares()
  for turn, person in group {
    worth = if on_a_whim and turn == 0 { whims(hall, edit @rng) } else { wishes(hall, person) }
    waiting = @waiting + group.size - turn - 1
    if not take_route(edit hall, Request { person, worth, waiting, patience }) { return false }
  }

  hall.restore_spares()
  if @cost(hall, group) >= @cost(@hall, group) { return false }
  @hall = hall
  true
}

// All that can change when this group chooses again.
fn Reseater.cost(self, hall: Hall, group: [Size]) -> Cost {
  var cost = Cost { harm: hall.harm_of_setup(hall.setup) }
  cost.harm.spare_loss += @waiting - hall.vacancy(hall.setup).room_for(@waiting)
  stations = hall.stations(hall.setup)
  for person in group {
    cost = cost.plus(hall.cost_of_route(person, hall.routes[person], stations))
  }

  cost
}

fn Reseater.shuffle(edit self, people: [Size], options: ReseatOptions) {
  if people.size < 2 { return }
  var turns_left = tries_budget / step_cost(@hall.baseline)
  for _ in 0..options.tries_per_person * people.size {
    group = @draw_group(people)
    turns_left -= group.size
    if turns_left < 0 { return }
    if @choose_again(group, least_patience, on_a_whim: @rng.chance(0.5)) {
      for person in group { _ = @choose_again([person], least_patience) }
    }
  }
}

// An interpreter can only go to another table if all of their listeners choose again.
fn Reseater.draw_group(edit self, people: [Size]) -> List<Size> {
  var group = @rng.sample(people, min(@rng.between(2, 4), people.size))
  language = @hall.people[group[0]].needs.language
  if language is not none and @rng.chance(0.5) {
    for person in people {
      if @hall.people[person].needs.language == language { group.push_unique(person) }
    }
  }

  group
}

// Ends when nobody could lack less while all the others stay where they are.
fn Reseater.settle(edit self, people: [Size]) {
  var has_improved = true
  while has_improved {
    has_improved = false
    for person in people {
      if @lacks(person) > 0 and @choose_again([person], @patience) { has_improved = true }
    }
  }
}

fn Reseater.lacks(self, person: Size) -> Int {
  @hall.lacks(person, @hall.routes[person], @hall.stations(@hall.setup))
}
