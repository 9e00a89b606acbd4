// Rates a room by what it falls short on. Topics play no part in that. A table's topic changes each
// round, so a seating that meets everyone's needs once can meet them in every round.
import ./allotment { Group, Zone, allot, groups_of }
import ./consultation { Consultation }
import ./room { Room }

// What a room has to provide for.
pub data Demand {
  event: read Consultation,
  groups: List<Group>,
  wanted: List<Size>,  // The interpreters who could have work.
}

pub fn Demand.new(event: Consultation) -> Demand {
  groups = groups_of(event)
  wanted = wanted_interpreters(event, groups)
  Demand { event, groups, wanted }
}

// Leaves out the interpreters of a language who would outnumber its listeners.
fn wanted_interpreters(event: Consultation, groups: [Group]) -> List<Size> {
  var wanted = List<Size>()
  for at, interpreter in event.interpreters {
    language = interpreter.language
    listeners = groups.filter(group => group.needs.language == language).sum(group => group.count)
    if event.interpreters[..at].count(other => other.language == language) < listeners {
      wanted.push(at)
    }
  }

  wanted
}

// The most important comes first, and lower is better.
pub data Flaws {
  unmet_needs: Int = 0,
  spare_loss: Int = 0,
  off_duty: Int = 0,       // Each interpreter on duty lets their listeners meet more people.
  shared_tables: Int = 0,  // Interpreters who sit together talk over each other.
}

pub Flaws is Ordered

pub fn Flaws.shortage(self) -> (Int, Int) { (@unmet_needs, @spare_loss) }

// Only `Demand.rate` makes one, and nothing can edit it, so the flaws are always this room's.
pub type RatedRoom { pub readonly room: Room, pub readonly flaws: Flaws }

// Returns none if the room can't be used.
pub fn Demand.rate(self, take room: Room) -> RatedRoom? {
  // Tables with no interpreter are pooled, so that a large room takes no longer to allot.
  var zones: List<Zone> = [
    Zone { seats: 0, is_accessible: false },
    Zone { seats: 0, is_accessible: true },
  ]
  var shared_tables = 0
  for table in 0..@event.tables.size {
    zone = room.zone(@event, table)
    if zone.languages.is_empty() {
      zones[if zone.is_accessible { 1 } else { 0 }].seats += zone.seats
      continue
    }

    if zone.seats < 1 or Set.of(zone.languages).size < zone.languages.size { return none }
    shared_tables += zone.languages.size - 1
    zones.push(zone)
  }

  allotment = try allot(@groups, zones)
  flaws = Flaws {
    unmet_needs: allotment.unmet,
    spare_loss: allotment.spare_loss,
    off_duty: @wanted.count(interpreter => room.stations[interpreter] is none),
    shared_tables,
  }

  RatedRoom { room, flaws }
}
