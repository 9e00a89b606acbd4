// Brings a printed plan's interpreters up to date, before anyone is placed. Those who have no table
// take over the seats of those who are gone.
import ./consultation { Consultation, Interpreter }
import ./hall { Hall }
import ./interpreting { is_listener, rounds_uninterpreted }
import ./lists { indexes }
import ./plan { Draft, Edition, Guest, Plan }

pub data Handover {
  plan: Plan,          // The printed participants on their routes, with the new interpreters.
  spares: List<Size>,  // The place that each of its spare cards has among the printed guests.
}

pub fn hand_over(printed: Plan, event: Consultation) -> Handover {
  stations = new_stations(printed, event)
  people = printed.event.participants.size

  // A spare card can't go without its interpreter, as a participant can.
  spares = indexes(printed.draft.guests.size)[people..]
    .filter(at => is_served(printed.draft.guests[at], event.interpreters, stations))
  guests = indexes(people) + spares
  plan = Plan.of_edition(
    Consultation { ..printed.event, interpreters: event.interpreters },
    Draft { ..printed.draft, guests: guests.map(at => printed.draft.guests[at]), stations },
    Edition { ..printed.edition, cards: guests.map(at => printed.edition.cards[at]) },
  ) else panic("the handover broke a seating rule")
  Handover { plan, spares }
}

fn new_stations(printed: Plan, event: Consultation) -> List<Size?> {
  // Those who have left the list aren't in this, and no longer keep an interpreter at a table.
  remaining = Hall(printed, event.participants).draft()
  var stations = List<Size?>(), idle = List<Size>()
  for at, interpreter in event.interpreters {
    was = printed.event.interpreters.find(interpreter)
    stations.push(if was is some(place) { printed.draft.stations[place] } else { none })
    if was is some(place) and remaining.stations[place] is not none { continue }
    idle.push(at)
  }

  for post in vacant_posts(printed, event, remaining) {
    turn = idle.find_where(at => event.interpreters[at].language == post.language) else continue
    stations[idle.remove(turn)] = post.table
  }

  stations
}

// The seat of an interpreter who's gone, and has left listeners.
data Post { table: Size, language: Text, listeners: Size }

// Returns them in the order that they're served.
fn vacant_posts(printed: Plan, event: Consultation, remaining: Draft) -> List<Post> {
  var posts = List<Post>()
  for at, interpreter in printed.event.interpreters {
    if event.interpreters.has(interpreter) { continue }
    table = remaining.stations[at] else continue
    listeners = remaining.guests.count(guest => is_listener(guest, interpreter, table))
    posts.push(Post { table, language: interpreter.language, listeners })
  }

  posts.sorted_by(post => (-post.listeners, post.table))
}

fn is_served(spare: Guest, interpreters: [Interpreter], stations: [Size?]) -> Bool {
  rounds_uninterpreted(spare.route, spare.needs, interpreters, stations) == 0
}
