// Gives everyone a home table: a seating for one round, which every round starts from.
import ./allotment { Zone, allot, groups_of }
import ./consultation { Consultation, Needs }

pub data Home { needs: Needs, table: Size }

// Takes a zone for each table, with enough seats for the participants. Returns their homes in
// order, and then those of the spare cards that fit. If a need can't be met for all who have it,
// those who are listed first get it.
pub fn find_homes(event: Consultation, zones: [Zone]) -> List<Home> {
  groups = groups_of(event)
  allotment = allot(groups, zones) else panic("the room was laid out with seats for everyone")

  // Each group's seats, with the best at the end.
  var seats = List.filled(groups.size, List<Size>())
  for share in reverse allotment.shares.sorted_by(share => share.unmet) {
    seats[share.group].grow_by(share.count, share.zone)
  }

  var homes = List<Home>()
  for participant in event.participants {
    group = groups.find_where(group => not group.is_spare and group.needs == participant.needs)
      else panic("every participant is in a group")
    table = seats[group].pop() else panic("every participant was allotted a seat")
    homes.push(Home { needs: participant.needs, table })
  }

  for at, group in groups {
    for table in seats[at] { homes.push(Home { needs: group.needs, table }) }
  }

  even_out(edit homes, zones)
  homes
}

pub fn headcounts(homes: [Home], table_count: Size) -> List<Int> {
  var counts = List.filled(table_count, 0)
  for home in homes { counts[home.table] += 1 }
  counts
}

// Moves people from fuller tables to emptier ones, so that nobody is left talking to themselves.
fn even_out(edit homes: List<Home>, zones: [Zone]) {
  var counts = headcounts(homes, zones.size), has_moved = true
  while has_moved {
    has_moved = false
    for edit home in homes {
      for table, zone in zones {
        is_emptier = counts[table] + 1 < counts[home.table] and counts[table] < zone.seats
        if is_emptier and zone.serves_as_well_as(zones[home.table], home.needs) {
          counts[home.table] -= 1
          counts[table] += 1
          home.table = table
          has_moved = true
        }
      }
    }
  }
}
