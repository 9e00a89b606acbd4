// Who listens to which interpreter, for the code that seats people. The checks in plan.stet and
// revision.stet have their own versions, so that a slip here can't get past them.
import ./consultation { Interpreter, Needs }
import ./plan { Guest }

pub fn speaks_for(interpreter: Interpreter, needs: Needs) -> Bool {
  needs.language == interpreter.language
}

// Whether a guest needs this interpreter's language, and comes to their table in some round.
pub fn is_listener(guest: Guest, interpreter: Interpreter, station: Size?) -> Bool {
  speaks_for(interpreter, guest.needs) and station is some(table) and guest.route.has(table)
}

// Finds the interpreter at a table who speaks the language of these needs.
pub fn speaker_at(
  table: Size,
  needs: Needs,
  interpreters: [Interpreter],
  stations: [Size?],
) -> Size? {
  for at, station in stations {
    if station == table and speaks_for(interpreters[at], needs) { return at }
  }

  none
}

// Counts the rounds in which a route has no interpreter for someone who needs one.
pub fn rounds_uninterpreted(
  route: [Size],
  needs: Needs,
  interpreters: [Interpreter],
  stations: [Size?],
) -> Size {
  if needs.language is none { return 0 }
  route.count(table => speaker_at(table, needs, interpreters, stations) is none)
}
