const wheelchair = Needs { access: true }
const plain_table = Zone { seats: 2, is_accessible: false }
const accessible_table = Zone { seats: 2, is_accessible: true }

fn people(count: Int, needs: Needs = Needs {}) -> Group { Group { needs, is_spare: false, count } }

fn spares(count: Int, needs: Needs = Needs {}) -> Group { Group { needs, is_spare: true, count } }

test "accessible seats go to those who need them" {
  expect allot([people(2), people(2, wheelchair)], [accessible_table, plain_table])?.shares == [
    Share { group: 0, zone: 1, count: 2, unmet: 0 },
    Share { group: 1, zone: 0, count: 2, unmet: 0 },
  ]
}

test "someone whose need can't be met still gets a seat" {
  allotment = allot([people(3, wheelchair)], [accessible_table, plain_table]) else panic("they fit")
  expect allotment.unmet == 1 and allotment.shares.sum(share => share.count) == 3
}

test "a spare card never takes a seat that a participant needs" {
  groups = [spares(2, wheelchair), people(2, wheelchair)]
  expect allot(groups, [accessible_table, plain_table])?.shares
    == [Share { group: 1, zone: 0, count: 2, unmet: 0 }]
  expect allot([spares(5), people(2)], [plain_table])?.shares
    == [Share { group: 1, zone: 0, count: 2, unmet: 0 }]
}

test "someone with two needs gets one of them if no table has both" {
  interpreted = Zone { ..plain_table, languages: ["Kreyòl"] }
  both = Needs { access: true, language: "Kreyòl" }
  expect allot([people(1, both)], [plain_table, interpreted])?.unmet == 1
}

expect allot([people(3)], [plain_table]) is none
