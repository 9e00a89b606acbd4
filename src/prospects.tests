import ./consultation { Needs, Participant }
import ./samples { handmade_plan }

// Zoe joins those of the handmade plan's people who stay. Its spare card sits at table 1.
fn prospect_of_zoe(staying: [Size], needs: Needs, is_spare_kept: Bool = false) -> Prospect? {
  plan = handmade_plan()
  people = staying.map(at => plan.event.participants[at]) + [Participant { name: "Zoe", needs }]
  hall = Hall(plan, people)
  worth = List.filled(2, List.filled(3, 0))
  best_prospect(hall, staying.size, worth, Choices { setup: hall.setup, is_kept: [is_spare_kept] })
}

test "free seats come before a spare card's, and needs before both" {
  free = try prospect_of_zoe([1, 2, 3], Needs {})
  expect free.route == [1, 1] and free.assumption is none

  accessible = try prospect_of_zoe([1, 2, 3], Needs { access: true })
  expect accessible.route == [0, 0] and accessible.assumption == :withdraw(0)

  kept = try prospect_of_zoe([1, 2, 3], Needs { access: true }, is_spare_kept: true)
  expect kept.route == [1, 1] and kept.cost.lacks == 2
}

expect prospect_of_zoe([0, 1, 2, 3], Needs {}, is_spare_kept: true) is none

test "an interpreter with no table is only invited where there's a seat all day" {
  roomy = try prospect_of_zoe([2], Needs { language: "Aymara" }, is_spare_kept: true)
  expect roomy.route == [1, 1] and roomy.assumption == :invite(1, 1)

  tight = try prospect_of_zoe([1, 2, 3], Needs { language: "Aymara" })
  expect tight.cost.lacks == 2 and tight.assumption is none
}
