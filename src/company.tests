import ./consultation { Needs }
import ./samples { accessible_zone, kreyol_zone, needs_access, needs_kreyol, plain_zone }

fn at(table: Size, count: Size, needs: Needs = Needs {}) -> List<Seat> {
  List.filled(count, Seat { needs, table })
}

// Returns how many participants each table ends up with.
fn turnouts(zones: [Zone], participants: [Seat], spares: [Seat] = []) -> List<Int> {
  var seating = Seating(zones, participants + spares, participants.size)
  seating.bring_company()
  expect not seating.keeps_people_apart()
  seating.turnouts
}

test "others join from the fullest tables, until they're half or the seats run out" {
  (zone, needs) = each((accessible_zone(12), needs_access), (kreyol_zone(12), needs_kreyol))
  zones = [zone, plain_zone(8), plain_zone(8)]
  expect turnouts(zones, at(0, 4, needs) + at(1, 8) + at(2, 6)) == [8, 5, 5]
  expect turnouts(zones, at(0, 9, needs) + at(1, 8) + at(2, 7)) == [12, 6, 6]
}

test "a table keeps three participants, or the fewer that it has" {
  (others, left) = each((5, 3), (3, 3), (2, 2), (1, 1))
  expect turnouts([accessible_zone(12), plain_zone(8)], at(0, 6, needs_access) + at(1, others))[1]
    == left
}

test "a spare card gives its seat to a participant, unless it needs that table" {
  zones = [accessible_zone(4), plain_zone(6)]
  people = at(0, 3, needs_access) + at(1, 6)
  expect turnouts(zones, people, spares: at(0, 1)) == [4, 5]
  expect turnouts(zones, people, spares: at(0, 1, needs_access)) == [3, 6]
}

test "nobody leaves their interpreter, or listeners whose only company they are" {
  people = at(0, 4, needs_access) + at(1, 3, needs_kreyol) + at(1, 4)
  expect turnouts([accessible_zone(8), kreyol_zone(8)], people) == [5, 6]
}

test "the accessible tables count together" {
  people = at(0, 4, needs_access) + at(1, 4) + at(2, 6)
  expect turnouts([accessible_zone(8), accessible_zone(8), plain_zone(8)], people) == [4, 4, 6]
}

test "a swap can't replace company with a spare card" {
  homes = at(0, 2, needs_access) + at(0, 2) + at(1, 3) + at(1, 1)
  seating = Seating([accessible_zone(4), plain_zone(4)], homes, participant_count: 7)
  expect seating.allows_swap(2, 4) and not seating.allows_swap(2, 7)
}

test "a table of spare cards gets participants, but a pair isn't split for it" {
  spares = at(1, 4)
  expect turnouts([plain_zone(6), plain_zone(4)], at(0, 6), spares) == [3, 3]
  expect turnouts([plain_zone(6), plain_zone(4)], at(0, 2), spares) == [2, 0]
}

test "nor can it bring a spare card to listeners who lack company" {
  homes =
    at(0, 3, needs_kreyol) + at(0, 1) + at(1, 1, needs_kreyol) + at(1, 3) + at(1, 1, needs_kreyol)
  seating = Seating([kreyol_zone(4), kreyol_zone(5)], homes, participant_count: 8)
  expect seating.allows_swap(0, 5) and not seating.allows_swap(0, 8)
}
