// Turns a consultation into a plan.
import ./agendas { Timing, assign_topics }
import ./allotment { Zone }
import ./company { CompanyTally }
import ./consultation { Consultation }
import ./floor { Floor, Start }
import ./homes { find_homes }
import ./interpreting { is_listener }
import ./layout { lay_out }
import ./mixing { MixOptions, mix, total_cost }
import ./plan { Draft, Guest, Plan }
import ./room { Room }
import ./seats { Seat }
import ./ushering { bring_company, keeps_people_apart }

pub type Impossible =
  | too_few_topics(topics: Int, rounds: Int)
  | too_few_seats(seats: Int, people: Int)

Impossible is Shown {
  fn text(self) -> LogLine {
    match self {
      :too_few_topics(topics, rounds) =>
        "too few topics ({topics}) for {rounds} rounds: someone would have to repeat one"
      :too_few_seats(seats, people) =>
        "too few seats ({seats}) for {people} participants: add a table or make one larger"
    }
  }
}

pub fn make_plan(event: Consultation, options: MixOptions = MixOptions {}) -> Plan {
  // The plan is for the consultation that was asked about.
  claim if succeeds { result.event == event }

  if event.topics.size < event.rounds {
    fail Impossible.too_few_topics(event.topics.size, event.rounds)
  }

  room =
    lay_out(event) else fail Impossible.too_few_seats(event.seat_count(), event.participants.size)
  Plan.of(event, seat_everyone(event, room, options)) else panic("the planner broke a seating rule")
}

// People are only moved for company, and the mixing only held back, in a room that calls for it.
//
// The mixing may free someone who could be company, or the seat of an interpreter who ends up with
// no listener. It then begins again from the round where that happened. That can't go on for ever,
// since each time there's more company, or fewer thin tables, or an interpreter fewer.
fn seat_everyone(event: Consultation, take room: Room, options: MixOptions) -> Draft {
  var start = first_start(event, room.zones(event))
  loop {
    draft = mixed(event, room, start, options)
    room.stations = draft.stations
    zones = room.zones(event)
    rounds = List.filled_by(event.rounds, round => seats_in(draft, round))
    seats = rounds.first_where(seats => keeps_people_apart(zones, seats, event.participants.size))
      else return draft
    start = start_with_company(event, zones, seats)
  }
}

// A room this small is quick to mix, so it's first tried without regard to company. A larger one
// doesn't risk being mixed twice, if company is lacking from the start.
const few_people = 100

fn first_start(event: Consultation, zones: [Zone]) -> Start {
  people = event.participants.size
  homes = find_homes(event, zones)
  if people > few_people and CompanyTally(zones, homes, people).lacks_company_anywhere() {
    return start_with_company(event, zones, homes)
  }

  Start { homes }
}

fn start_with_company(event: Consultation, zones: [Zone], take seats: List<Seat>) -> Start {
  ushered = bring_company(zones, seats, event.participants.size)
  Start { homes: ushered.seats, company: ushered.company }
}

fn seats_in(draft: Draft, round: Size) -> List<Seat> {
  draft.guests.map(guest => Seat { needs: guest.needs, table: guest.route[round] })
}

fn mixed(event: Consultation, room: Room, start: Start, options: MixOptions) -> Draft {
  zones = room.zones(event)

  // Which timing is better depends on the wishes and the room, so try both.
  candidates = Timing.all.map(timing => {
    agendas = assign_topics(event, zones, start.homes, timing)
    var floor = Floor(event, zones, start, agendas)
    mix(edit floor, options)
    guests = floor.guests()
    (total_cost(floor), Draft { guests, agendas, stations: on_duty(event, room, guests) })
  })

  (_, draft) = candidates.min_by(((cost, _)) => cost) else panic("there are two timings")
  draft
}

// An interpreter has nothing to do at a table where nobody who needs them ever sits.
fn on_duty(event: Consultation, room: Room, guests: [Guest]) -> List<Size?> {
  List.filled_by(event.interpreters.size, at => {
    station = try room.stations[at]
    has_listener = guests.any(guest => is_listener(guest, event.interpreters[at], station))
    if has_listener { station } else { none }
  })
}
