// Finds one person's best route in a hall, by branch and bound. Whatever their best prospect
// assumes is tried both ways, for as long as it could beat the best route so far.
import ./consultation { Needs }
import ./cost { Cost, Discomfort, Harm }
import ./hall { Hall, Setup }
import ./interpreting { speaks_for }
import ./prospects { Choices, Prospect, Question, best_prospect }

pub data Request {
  person: Size,            // They have no seats now.
  worth: List<List<Int>>,  // How much they want each table in each round.
  waiting: Size,           // How many newcomers still have to be seated after them.
  // How often to go back on a choice. If nobody is waiting, this never stops the search from
  // finding the fewest lacks.
  patience: Size,
}

pub data Placement { route: List<Size>, setup: Setup, cost: Cost }

type Search {
  hall: read Hall,
  request: read Request,
  least_spare_loss: Int,
  best: Placement? = none,
  is_crowded: Bool = false,  // Some route was bad for those who are waiting.
  patience: Size = 0,
}

// What a part of the search asks of a route, and what each of its routes costs in moves.
data Terms { most_lacks: Int? = none, moves: Int = 0 }

// No route in a part of the search costs less. Without a discomfort, any is possible.
data Bound { harm: Harm, discomfort: Discomfort? = none }

// The route leaves room for those who are waiting. There's always one for a newcomer, if the hall
// has room for them all. Someone who had a card gets its route again, or one that lacks less.
pub fn find_route(hall: Hall, request: Request) -> Placement? {
  to_seat = request.waiting + 1
  vacancy = hall.vacancy(hall.setup)
  room = vacancy.room_for(to_seat)
  least_spare_loss = hall.harm_of_setup(hall.setup).spare_loss + to_seat - room
  var search = Search { hall, request, least_spare_loss }

  start = Choices { setup: hall.setup, is_kept: hall.setup.is_withdrawn.map(_ => false) }
  var terms = Terms {}
  if (hall.printed_route(request.person), hall.baseline_lacks(request.person))
      is (some(route), some(lacks)) {
    search.run(Choices { ..start, route: copy route }, Terms { most_lacks: lacks })
    terms = Terms { most_lacks: lacks - 1, moves: 1 }
  }

  search.run(start, terms)
  if search.is_crowded and room > 0 {
    topics = vacancy.safe_topics(room) else panic("there's room for that many")
    search.run(Choices { ..start, topics }, terms)
  }

  if search.best is none and hall.utmost_vacancy(hall.setup).safe_topics(to_seat) is some(topics) {
    search.run(without_free_interpreters(hall, request.person, Choices { ..start, topics }), terms)
  }

  search.best
}

// Leaves no way to tie down an interpreter whose seat someone who's waiting may need.
fn without_free_interpreters(hall: Hall, person: Size, take choices: Choices) -> Choices {
  choices.may_invite = false
  language = hall.people[person].needs.language else return choices
  for at, spare in hall.baseline.spares() {
    if spare.needs.language == language { choices.setup.is_withdrawn[at] = true }
  }

  choices
}

// Ordinary spare cards get a search of their own, so that patience can't run out before they're
// tried.
fn Search.run(edit self, choices: Choices, terms: Terms) {
  spares = @hall.baseline.spares()
  is_special = List.filled_by(spares.size, at => {
    spares[at].needs != Needs {} and not choices.setup.is_withdrawn[at]
  })

  if is_special.has(true) {
    @patience = @request.patience
    @explore(Choices { ..choices, is_kept: is_special }, terms)
  }

  @patience = @request.patience
  @explore(copy choices, terms)
}

fn Search.explore(edit self, take choices: Choices, terms: Terms) {
  loop {
    prospect = best_prospect(@hall, @request.person, @request.worth, choices) else return
    if terms.most_lacks is some(most) and prospect.least_lacks > most { return }
    bound = @lower_bound(choices, prospect, terms)
    if not @could_improve(bound) { return }

    question = prospect.assumption else {
      @consider(choices, prospect.route, bound)
      if not @could_improve(bound) { return }
      Question.sit_at(prospect.route.get(choices.route.size) else return)
    }

    @explore(@accept(copy choices, question), terms)
    if @patience > 0 {
      @patience -= 1
    } else if @is_crowded or (@best is some(best) and best.cost.harm.lacks <= bound.harm.lacks) {
      return
    }

    @decline(edit choices, question)
  }
}

fn Search.is_better(self, cost: Cost) -> Bool {
  if @best is some(best) { cost < best.cost } else { true }
}

fn Search.could_improve(self, bound: Bound) -> Bool {
  best = @best else return true
  discomfort = bound.discomfort else return bound.harm <= best.cost.harm
  Cost { harm: bound.harm, discomfort } < best.cost
}

fn Search.accept(self, take choices: Choices, question: Question) -> Choices {
  match question {
    :withdraw(spare) => choices.setup.is_withdrawn[spare] = true
    :invite(interpreter, table) => choices.setup.engagements[interpreter] = table
    :sit_at(table) => {
      choices.route.push(table)
      choices.avoided.clear()
    }
  }

  choices
}

fn Search.decline(self, edit choices: Choices, question: Question) {
  match question {
    :withdraw(spare) => choices.is_kept[spare] = true
    :invite(interpreter, table) =>
      choices.declined.push((@hall.baseline.draft.stations[interpreter], table))
    :sit_at(table) => choices.avoided.push(table)
  }
}

fn Search.lower_bound(self, choices: Choices, prospect: Prospect, terms: Terms) -> Bound {
  lacking = @hall.harm_of_lacks(@request.person, prospect.least_lacks)
  var bound = Bound { harm: @hall.harm_of_setup(choices.setup).plus(lacking) }
  bound.harm.moves = terms.moves
  match prospect.price {
    :unknown => {}
    :withdrawal => bound.harm.spare_loss += 1
    :invitation => bound.harm.invitations += 1
    :discomfort(discomfort) => bound.discomfort = discomfort
  }

  bound.harm.spare_loss = max(bound.harm.spare_loss, @least_spare_loss)
  bound
}

// Takes a route that fits the hall, and keeps it if it's the best so far.
fn Search.consider(edit self, choices: Choices, route: [Size], bound: Bound) {
  hall = @hall
  Request { person, waiting, .. } = @request
  stations = hall.stations(choices.setup)
  var setup = Setup { ..choices.setup, engagements: hall.setup.engagements }
  for at, interpreter in hall.baseline.event.interpreters {
    table = stations[at] else continue
    if speaks_for(interpreter, hall.people[person].needs) and route.has(table) {
      setup.engagements[at] = table
    }
  }

  var cost = hall.cost_of_route(person, route, stations)
  cost.harm = cost.harm.plus(hall.harm_of_setup(setup))

  // The request's worth may be a whim, and not the person's own wishes.
  cost.discomfort.wishes = 0
  for round, table in route { cost.discomfort.wishes -= @request.worth[round][table] }

  if waiting > 0 {
    var vacancy = hall.vacancy(setup), utmost = hall.utmost_vacancy(setup)
    vacancy.fill(route)
    utmost.fill(route)
    if utmost.room_for(waiting) < waiting {
      @is_crowded = true
      return
    }

    // Whoever is left with no free seats will take a spare card's.
    cost.harm.spare_loss += waiting - vacancy.room_for(waiting)
    if cost.harm.spare_loss > bound.harm.spare_loss { @is_crowded = true }
  }

  if @is_better(cost) { @best = Placement { route: copy route, setup, cost } }
}
