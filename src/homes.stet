// Gives everyone a home: the seat that they have in every round when the mixing begins.
import ./allotment { Zone, allot, groups_of }
import ./consultation { Consultation }
import ./seats { Seat, headcounts }

// Takes a zone for each table, with enough seats for the participants. Returns their homes in
// order, and then those of the spare cards that fit. If a need can't be met for all who have it,
// those who are listed first get it.
pub fn find_homes(event: Consultation, zones: [Zone]) -> List<Seat> {
  groups = groups_of(event)
  allotment = allot(groups, zones) else panic("the room was laid out with seats for everyone")

  // Each group's seats, with the best at the end.
  var seats = List.filled(groups.size, List<Size>())
  for share in reverse allotment.shares.sorted_by(share => share.unmet) {
    seats[share.group].grow_by(share.count, share.zone)
  }

  var homes = List<Seat>()
  for participant in event.participants {
    group = groups.find_where(group => not group.is_spare and group.needs == participant.needs)
      else panic("every participant is in a group")
    table = seats[group].pop() else panic("every participant was allotted a seat")
    homes.push(Seat { needs: participant.needs, table })
  }

  for at, group in groups {
    for table in seats[at] { homes.push(Seat { needs: group.needs, table }) }
  }

  even_out(edit homes, zones)
  homes
}

// Moves people from fuller tables to emptier ones, so that nobody is left talking to themselves.
fn even_out(edit homes: List<Seat>, zones: [Zone]) {
  var counts = headcounts(homes, zones.size), has_moved = true
  while has_moved {
    has_moved = false
    for edit home in homes {
      for table, zone in zones {
        is_emptier = counts[table] + 1 < counts[home.table] and counts[table] < zone.seats
        if is_emptier and zone.serves_as_well_as(zones[home.table], home.needs) {
          counts[home.table] -= 1
          counts[table] += 1
          home.table = table
          has_moved = true
        }
      }
    }
  }
}
