// Turns a consultation into a plan.
import ./agendas { assign_topics }
import ./consultation { Consultation }
import ./homes { find_homes }
import ./plan { Draft, Guest, Plan }
import ./room { lay_out }

pub type Impossible =
  | too_few_topics(topics: Int, rounds: Int)
  | too_few_seats(seats: Int, people: Int)

Impossible is Shown {
  fn text(self) -> LogLine {
    match self {
      :too_few_topics(topics, rounds) =>
        "too few topics ({topics}) for {rounds} rounds: someone would have to repeat one"
      :too_few_seats(seats, people) =>
        "too few seats ({seats}) for {people} participants: add a table or make one larger"
    }
  }
}

pub fn make_plan(event: Consultation) -> Plan {
  // The plan is for the consultation that was asked about.
  claim if succeeds { result.event == event }

  if event.topics.size < event.rounds {
    fail Impossible.too_few_topics(event.topics.size, event.rounds)
  }

  room =
    lay_out(event) else fail Impossible.too_few_seats(event.seat_count(), event.participants.size)
  zones = List.filled_by(event.tables.size, table => room.zone(event, table))
  homes = find_homes(event, zones)
  agendas = assign_topics(event, zones, homes, :together)
  guests =
    homes.map(home => Guest { needs: home.needs, route: List.filled(event.rounds, home.table) })

  // An interpreter has nothing to do at a table where nobody sits.
  stations = room.stations.map(station => {
    if station is some(table) and not agendas[table].is_empty() { station } else { none }
  })

  Plan.of(event, Draft { guests, agendas, stations }) else panic("the planner broke a seating rule")
}
