import ./samples { accessible_zone, crowd, needs_access, numbered_topics, plain_zone }

// Guest 0 sits at table 0, which is the only accessible one, and guest 1 at table 1.
fn rounds_to_swap(agendas: [List<Size>], needs: Needs = Needs {}) -> List<Size>? {
  event = Consultation { rounds: 3, topics: numbered_topics(5), tables: [], participants: crowd(2) }
  zones = [accessible_zone(1), plain_zone(1)]
  homes = [Seat { needs, table: 0 }, Seat { needs: Needs {}, table: 1 }]
  var rounds = List<Size>()
  if Floor(event, zones, Start { homes }, agendas).find_swap(0, 1, 0, edit rounds) {
    rounds.sorted()
  } else {
    none
  }
}

test "a swap takes in the rounds in which a topic would repeat" {
  expect rounds_to_swap([[0, 1, 2], [0, 2, 1]]) == [0]
  expect rounds_to_swap([[0, 1, 2], [3, 4, 1]]) == [0]
  expect rounds_to_swap([[0, 1, 2], [2, 3, 4]]) == [0, 2]
  expect rounds_to_swap([[0, 1, 2], [1, 2, 3]]) == [0, 1, 2]
}

test "nobody is swapped away from a table that they need" {
  expect rounds_to_swap([[0, 1, 2], [0, 1, 2]], needs_access) is none
}

test "a swap changes two routes in one round" {
  event = Consultation { rounds: 2, topics: numbered_topics(2), tables: [], participants: crowd(3) }
  zones = List.filled(2, plain_zone(2))
  homes = [0, 0, 1].map(table => Seat { needs: Needs {}, table })
  agendas: List<List<Size>> = [[0, 1], [0, 1]]
  start = Start { homes }
  var floor = Floor(event, zones, start, agendas)
  floor.swap(0, 2, 1)
  expect floor.guests().map(guest => guest.route) == [[0, 1], [0, 0], [1, 0]]
  expect floor.seated == [[[0, 1], [2]], [[2, 1], [0]]]
}
