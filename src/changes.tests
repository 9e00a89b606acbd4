import ./cards { route_cards }
import ./consultation { Needs, Participant }
import ./packs { facilitator_packs }
import ./samples { handmade_plan, sections_of }

test "a plan has no changes from itself" {
  plan = handmade_plan()
  changes = find_changes(plan, plan, [0, 1, 2, 3, 4])
  expect listing(plan, plan, changes) == "No changes to print.\n"
  expect sections_of(reprints(plan, changes)) == []
}

// Dalia, Cai and the spare card go. Zoe and Álvaro come, and Ana moves.
fn changed_plan(printed: Plan) -> Plan {
  var event = copy printed.event, draft = copy printed.draft, edition = copy printed.edition
  event.participants[0] = Participant { name: "Zoe" }
  event.participants[3] = Participant { name: "Álvaro" }
  draft.guests[0].needs = Needs {}
  draft.guests[1].route = [0, 0]
  draft.guests.truncate(4)
  edition.cards.truncate(4)
  Plan.of_edition(event, draft, edition) else panic("it keeps the rules")
}

test "the changes are listed by kind, and then in the order of the cards" {
  printed = handmade_plan(:spanish)
  plan = changed_plan(printed)
  changes = find_changes(printed, plan, [none, 1, 2, none])
  expect listing(printed, plan, changes) == """
    CHANGES
    Withdraw card: Cai
    Withdraw card: Dalia
    Withdraw spare card: 1
    New card: Álvaro
    New card: Zoe
    Replace card: Ana
    Replace rosters: table 1
    Replace rosters: table 2

    """

  cards = sections_of(route_cards(plan))
  pages = sections_of(facilitator_packs(plan))
  expect sections_of(reprints(plan, changes)) == [cards[0], cards[1], cards[3], pages[0], pages[3]]
  expect reprints(plan, changes).count(page_break.text()) == 1
}
