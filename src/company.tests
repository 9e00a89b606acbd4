import ./samples { accessible_zone, kreyol_zone, needs_access, needs_kreyol, plain_zone, seated_at }

// The last of the seats is a spare card's.
fn allows_swap(zones: [Zone], seats: [Seat], a: Size, b: Size) -> Bool {
  swap = Move { guest: a, from: seats[a].table, to: seats[b].table, partner: b }
  CompanyTally(zones, seats, participant_count: seats.size - 1).allows(swap)
}

test "a swap can't replace company with a spare card" {
  seats = seated_at(0, 2, needs_access) + seated_at(0, 2) + seated_at(1, 3) + seated_at(1, 1)
  zones = [accessible_zone(4), plain_zone(4)]
  expect allows_swap(zones, seats, 2, 4) and not allows_swap(zones, seats, 2, 7)
}

test "nor can it bring a spare card to listeners who lack company" {
  seats = seated_at(0, 3, needs_kreyol)
    + seated_at(0, 1)
    + seated_at(1, 1, needs_kreyol)
    + seated_at(1, 3)
    + seated_at(1, 1, needs_kreyol)
  zones = [kreyol_zone(4), kreyol_zone(5)]
  expect allows_swap(zones, seats, 0, 5) and not allows_swap(zones, seats, 0, 8)
}

test "a tally that records a move is the tally of the new seats" {
  zones = [accessible_zone(4), kreyol_zone(4)]
  var seats = seated_at(0, 2, needs_access) + seated_at(1, 2, needs_kreyol) + seated_at(1, 2)
  var tally = CompanyTally(zones, seats, participant_count: 5)
  partner: Size? = each(none, 2, 4, 5)
  tally.record(Move { guest: 0, from: 0, to: 1, partner })

  seats[0].table = 1
  if partner is some(other) { seats[other].table = 0 }
  expect tally == CompanyTally(zones, seats, participant_count: 5)
}
