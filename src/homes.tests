import ./consultation { Needs, Participant, SpareOrder }
import ./samples { accessible_zone, crowd, needs_access, numbered_topics, plain_zone }

fn homes_of(participants: [Participant], spare_orders: [SpareOrder], zones: [Zone]) -> List<Seat> {
  event = Consultation {
    rounds: 1,
    topics: numbered_topics(1),
    tables: [],
    participants: copy participants,
    spare_orders: copy spare_orders,
  }

  find_homes(event, zones)
}

test "tables are filled evenly, up to their sizes" {
  homes = homes_of(crowd(12), [], [plain_zone(8), plain_zone(0), plain_zone(2), plain_zone(8)])
  expect headcounts(homes, 4) == [5, 0, 2, 5]
}

test "evening out takes nobody from a table that they need" {
  homes = homes_of(crowd(6, needs_access) + crowd(2), [], [accessible_zone(8), plain_zone(8)])
  expect homes.map(home => home.table) == [0, 0, 0, 0, 0, 0, 1, 1]
}

test "those who are listed first get the scarce seats" {
  homes = homes_of(crowd(3, needs_access), [], [plain_zone(2), accessible_zone(2)])
  expect homes.map(home => home.table) == [1, 1, 0]
}

test "spare cards get the seats that are left" {
  orders = [SpareOrder { count: 9 }, SpareOrder { count: 1, needs: needs_access }]
  homes = homes_of(crowd(2), orders, [plain_zone(3), accessible_zone(1)])
  expect homes[2..] == [Seat { needs: Needs {}, table: 0 }, Seat { needs: needs_access, table: 1 }]
}
