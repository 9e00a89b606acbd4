import ./samples { accessible_zone, kreyol_zone, needs_access, needs_kreyol, plain_zone, seated_at }

// Returns how many participants each table ends up with.
fn turnouts(zones: [Zone], participants: [Seat], spares: [Seat] = []) -> List<Int> {
  ushered = bring_company(zones, participants + spares, participants.size)
  expect not keeps_people_apart(zones, ushered.seats, participants.size)
  ushered.company.turnouts
}

test "others join from the fullest tables, until they're half or the seats run out" {
  (zone, needs) = each((accessible_zone(12), needs_access), (kreyol_zone(12), needs_kreyol))
  zones = [zone, plain_zone(8), plain_zone(8)]
  expect turnouts(zones, seated_at(0, 4, needs) + seated_at(1, 8) + seated_at(2, 6)) == [8, 5, 5]
  expect turnouts(zones, seated_at(0, 9, needs) + seated_at(1, 8) + seated_at(2, 7)) == [12, 6, 6]
}

test "a table keeps three participants, or the fewer that it has" {
  (others, left) = each((5, 3), (3, 3), (2, 2), (1, 1))
  expect turnouts(
    [accessible_zone(12), plain_zone(8)],
    seated_at(0, 6, needs_access) + seated_at(1, others),
  )[1] == left
}

test "a spare card gives its seat to a participant, unless it needs that table" {
  zones = [accessible_zone(4), plain_zone(6)]
  people = seated_at(0, 3, needs_access) + seated_at(1, 6)
  expect turnouts(zones, people, spares: seated_at(0, 1)) == [4, 5]
  expect turnouts(zones, people, spares: seated_at(0, 1, needs_access)) == [3, 6]
}

test "nobody leaves their interpreter, or listeners whose only company they are" {
  people = seated_at(0, 4, needs_access) + seated_at(1, 3, needs_kreyol) + seated_at(1, 4)
  expect turnouts([accessible_zone(8), kreyol_zone(8)], people) == [5, 6]
}

test "the accessible tables count together" {
  people = seated_at(0, 4, needs_access) + seated_at(1, 4) + seated_at(2, 6)
  expect turnouts([accessible_zone(8), accessible_zone(8), plain_zone(8)], people) == [4, 4, 6]
}

test "a table of spare cards gets participants, but a pair isn't split for it" {
  spares = seated_at(1, 4)
  expect turnouts([plain_zone(6), plain_zone(4)], seated_at(0, 6), spares) == [3, 3]
  expect turnouts([plain_zone(6), plain_zone(4)], seated_at(0, 2), spares) == [2, 0]
}
