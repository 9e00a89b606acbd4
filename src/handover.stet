// Brings a printed plan's interpreters up to date, before anyone is placed. Those who have no table
// take over the seats of those who are gone. The result is the baseline for placing people.
import ./consultation { Consultation, Interpreter, Participant }
import ./interpreting { is_listener, rounds_uninterpreted }
import ./lists { indexes }
import ./origins { find_origins }
import ./plan { Draft, Edition, Guest, Plan }

pub data Handover {
  baseline: Plan,      // The printed participants on their routes, with the new interpreters.
  spares: List<Size>,  // The place that each of its spare cards has among the printed guests.
}

pub fn hand_over(printed: Plan, event: Consultation) -> Handover {
  stations = new_stations(printed, event)
  people = printed.event.participants.size

  // A spare card can't go without its interpreter, as a participant can.
  spares = indexes(printed.draft.guests.size)[people..]
    .filter(at => is_served(printed.draft.guests[at], event.interpreters, stations))
  guests = indexes(people) + spares
  baseline = Plan.of_edition(
    Consultation { ..printed.event, interpreters: event.interpreters },
    Draft { ..printed.draft, guests: guests.map(at => printed.draft.guests[at]), stations },
    Edition { ..printed.edition, cards: guests.map(at => printed.edition.cards[at]) },
  ) else panic("the handover broke a seating rule")
  Handover { baseline, spares }
}

// Returns the spare cards and the people who are still listed, on their printed routes and with
// the needs that they have now. Nobody else keeps an interpreter at a table.
fn remaining_guests(printed: Plan, people: [Participant]) -> List<Guest> {
  var guests = copy printed.spares()
  for person, origin in find_origins(printed, people) {
    route = printed.draft.guests[origin else continue].route
    guests.push(Guest { needs: people[person].needs, route })
  }

  guests
}

fn new_stations(printed: Plan, event: Consultation) -> List<Size?> {
  remaining = remaining_guests(printed, event.participants)
  var stations = List<Size?>(), idle = List<Size>()
  for at, interpreter in event.interpreters {
    was = printed.event.interpreters.find(interpreter)
    station = if was is some(place) { printed.draft.stations[place] } else { none }
    stations.push(station)
    if not remaining.any(guest => is_listener(guest, interpreter, station)) { idle.push(at) }
  }

  for post in vacant_posts(printed, event, remaining) {
    turn = idle.find_where(at => event.interpreters[at].language == post.language) else continue
    stations[idle.remove(turn)] = post.table
  }

  stations
}

// The seat of an interpreter who's gone, and has left listeners.
data Post { table: Size, language: Text, listeners: Size }

// Returns them in the order that they're served.
fn vacant_posts(printed: Plan, event: Consultation, remaining: [Guest]) -> List<Post> {
  var posts = List<Post>()
  for at, interpreter in printed.event.interpreters {
    if event.interpreters.has(interpreter) { continue }
    table = printed.draft.stations[at] else continue
    listeners = remaining.count(guest => is_listener(guest, interpreter, table))
    if listeners > 0 {
      posts.push(Post { table, language: interpreter.language, listeners })
    }
  }

  posts.sorted_by(post => (-post.listeners, post.table))
}

fn is_served(spare: Guest, interpreters: [Interpreter], stations: [Size?]) -> Bool {
  rounds_uninterpreted(spare.route, spare.needs, interpreters, stations) == 0
}
