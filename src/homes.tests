import ./consultation { Participant, SpareOrder }
import ./samples { crowd, numbered_topics }

const wheelchair = Needs { access: true }

fn homes_of(participants: [Participant], spare_orders: [SpareOrder], zones: [Zone]) -> List<Home> {
  event = Consultation {
    rounds: 1,
    topics: numbered_topics(1),
    tables: [],
    participants: copy participants,
    spare_orders: copy spare_orders,
  }

  find_homes(event, zones)
}

fn plain(seats: Int) -> Zone { Zone { seats, is_accessible: false } }

fn accessible(seats: Int) -> Zone { Zone { seats, is_accessible: true } }

test "tables are filled evenly, up to their sizes" {
  homes = homes_of(crowd(12), [], [plain(8), plain(0), plain(2), plain(8)])
  expect headcounts(homes, 4) == [5, 0, 2, 5]
}

test "evening out takes nobody from a table that they need" {
  homes = homes_of(crowd(6, wheelchair) + crowd(2), [], [accessible(8), plain(8)])
  expect homes.map(home => home.table) == [0, 0, 0, 0, 0, 0, 1, 1]
}

test "those who are listed first get the scarce seats" {
  homes = homes_of(crowd(3, wheelchair), [], [plain(2), accessible(2)])
  expect homes.map(home => home.table) == [1, 1, 0]
}

test "spare cards get the seats that are left" {
  orders = [SpareOrder { count: 9 }, SpareOrder { count: 1, needs: wheelchair }]
  homes = homes_of(crowd(2), orders, [plain(3), accessible(1)])
  expect homes[2..] == [Home { needs: Needs {}, table: 0 }, Home { needs: wheelchair, table: 1 }]
}
