import ./samples { Few, Wish }

// The table with the most rounds isn't one of the best two.
expect most_covered([[1, 2, 4, 5], [0, 1, 2], [3, 4, 5]], 2) == 6

test "no choice of tables covers more, and one covers that many" (
  drawn: List<List<Wish>>,
  count: Few,
) {
  tables = drawn.first_items(8).map(rounds => Set.of(rounds.map(round => Size(round))).keys())
  var most = 0
  for choice in 0..1 << tables.size {
    var chosen = List<List<Size>>()
    for at, rounds in tables {
      if ((choice >> at) & 1) == 1 { chosen.push(rounds) }
    }

    if chosen.size <= count {
      most = max(most, Set.of(chosen.flat_map(rounds => rounds)).size)
    }
  }

  expect most_covered(tables, count) == most
}
