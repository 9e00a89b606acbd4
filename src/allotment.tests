import ./samples { accessible_zone, kreyol_zone, needs_access, plain_zone }

fn people(count: Int, needs: Needs = Needs {}) -> Group { Group { needs, is_spare: false, count } }

fn spares(count: Int, needs: Needs = Needs {}) -> Group { Group { needs, is_spare: true, count } }

test "accessible seats go to those who need them" {
  expect allot([people(2), people(2, needs_access)], [accessible_zone(2), plain_zone(2)])?.shares
    == [
      Share { group: 0, zone: 1, count: 2, unmet: 0 },
      Share { group: 1, zone: 0, count: 2, unmet: 0 },
    ]
}

test "someone whose need can't be met still gets a seat" {
  allotment =
    allot([people(3, needs_access)], [accessible_zone(2), plain_zone(2)]) else panic("they fit")
  expect allotment.unmet == 1 and allotment.shares.sum(share => share.count) == 3
}

test "a spare card never takes a seat that a participant needs" {
  groups = [spares(2, needs_access), people(2, needs_access)]
  expect allot(groups, [accessible_zone(2), plain_zone(2)])?.shares
    == [Share { group: 1, zone: 0, count: 2, unmet: 0 }]
  expect allot([spares(5), people(2)], [plain_zone(2)])?.shares
    == [Share { group: 1, zone: 0, count: 2, unmet: 0 }]
}

test "someone with two needs gets one of them if no table has both" {
  both = Needs { access: true, language: "Kreyòl" }
  expect allot([people(1, both)], [plain_zone(2), kreyol_zone(2)])?.unmet == 1
}

expect allot([people(3)], [plain_zone(2)]) is none
