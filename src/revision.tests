import random
import ./cards { route_cards, spare_cards }
import ./changes { listing }
import ./consultation { Interpreter, Needs, Participant, SpareOrder }
import ./late_model { after_handover, is_allowed }
import ./packs { facilitator_packs }
import ./samples { drawn_interpreters, drawn_person, drawn_plan, handmade_plan }

fn revised(printed: Plan, change: fn(edit Consultation)) -> Revision {
  var event = copy printed.event
  change(edit event)
  revise(printed, event, ReseatOptions {})
}

fn Revision.listed(self) -> List<Text> {
  listing(@printed, @plan, @changes).lines().map(line => copy line)
}

// Nobody in it could lack less.
fn printed_plan() -> Plan {
  revised(handmade_plan(), event => event.participants[1].needs = Needs {}).plan
}

test "a paper keeps its mark until it's replaced again" {
  second = printed_plan()
  expect second.edition.revision == 2 and second.edition.rosters == [2, 2, 1]
  expect second.edition.cards.map(stamp => stamp.revision) == [1, 2, 1, 1, 1]

  third = revised(second, event => event.participants[0] = Participant { name: "Zoe" })
  expect third.listed()
    == ["CHANGES", "Withdraw card: Dalia", "New card: Zoe", "Replace rosters: table 2"]
  expect third.plan.edition.revision == 3 and third.plan.edition.rosters == [2, 3, 1]
  expect third.plan.edition.cards.map(stamp => stamp.revision) == [3, 2, 1, 1, 1]
  expect third.plan.code() == handmade_plan().code()
}

test "a name that's written another way gets a new card, with the same route" {
  printed = printed_plan()
  revision = revised(printed, event => event.participants[0].name = "DALIA")
  expect revision.listed() == ["CHANGES", "Replace card: DALIA", "Replace rosters: table 2"]
  expect revision.plan.draft == printed.draft
}

test "the order of the rows changes no paper, even for names that sort alike" {
  printed = revised(printed_plan(), event => {
    event.participants[0] = Participant { name: "José" }
    event.participants[3] = Participant { name: "Jose" }
  }).plan

  revision = revised(printed, event => event.participants.reverse())
  expect revision.listed() == ["No changes to print."]
  expect revision.plan.edition.revision == printed.edition.revision
  expect route_cards(revision.plan) == route_cards(printed)
  expect facilitator_packs(revision.plan) == facilitator_packs(printed)
}

test "a spare card that was withdrawn isn't brought back" {
  printed = printed_plan()
  full = revised(printed, event => event.participants.push(Participant { name: "Zoe" })).plan
  expect full.spares().is_empty()
  emptier = revised(full, event => event.participants.truncate(2)).plan
  expect spare_cards(emptier) == spare_cards(full)
}

test "any change to the event is refused, but for its interpreters and the usual spare cards" {
  printed = printed_plan()
  edit_number = each(0..6)
  expect revised(printed, event => match edit_number {
    0 => event.title = "Otro"
    1 => event.print_in = :spanish
    2 => event.topics[0].question = none
    3 => event.tables[2].seats = 3
    4 => event.tables[0].facilitator = "Elisa"
    else => event.spare_orders.clear()
  }) fails :other_event

  expect revised(printed, event => event.interpreters.truncate(1)).changes.is_empty()
  usual = SpareOrder { count: 1, is_optional: true }
  expect revised(printed, event => event.spare_orders.push(usual)).changes.is_empty()
}

test "a seating that moves someone whose card was good isn't a revision" {
  printed = handmade_plan()
  var draft = copy printed.draft
  draft.guests[1].route = [1, 0]
  draft.guests[3].route = [0, 1]
  plan = Plan.of_edition(printed.event, draft, printed.edition) else panic("it keeps the rules")
  expect Revision.of(printed, plan, [0, 1, 2, 3, 4]) is none
  expect Revision.of(printed, printed, [0, 1, 2, 3, 4]) is not none
}

test "a card is only spoiled by the loss of an interpreter whom it names" {
  printed = handmade_plan()
  (gone, is_fair) = each((0, true), (1, false))
  var event = copy printed.event, draft = copy printed.draft
  event.interpreters[gone].name = "Marie"
  event.interpreters.push(Interpreter { name: "Paul", language: "Kreyòl" })
  draft.stations = [none, none, 0]
  plan = Plan.of_edition(event, draft, printed.edition) else panic("it keeps the rules")
  expect (Revision.of(printed, plan, [0, 1, 2, 3, 4]) is not none) == is_fair
}

test "a seating that moves a listener for a swap, or leaves them without, isn't a revision" {
  printed = handmade_plan()
  var event = copy printed.event, draft = copy printed.draft
  event.interpreters[0].name = "Marie"
  event.participants[0].needs = Needs {}
  draft.guests[0].needs = Needs {}
  if each(true, false) {
    draft.stations[0] = none
  } else {
    // Beto and Marie take table 2, and the others table 1.
    for at, edit guest in draft.guests {
      guest.route = if at == 2 { [1, 1] } else { [0, 0] }
    }

    draft.stations[0] = 1
  }

  plan = Plan.of_edition(event, draft, printed.edition) else panic("it keeps the rules")
  origins: List<Size?> = [none, none, 2, none, 4]
  expect keeps_good_cards(printed, plan, origins) and Revision.of(printed, plan, origins) is none
}

// The rules don't depend on how often people choose again.
const quickly = ReseatOptions { tries_per_person: 5 }

test "a swap seats everyone just as a run with no change does, even those who lack something" {
  set_time_limit(120s)
  for seed in 0..500 {
    var rng = random.new(seed)
    printed = drawn_plan(edit rng)
    var event = copy printed.event
    for edit interpreter in event.interpreters {
      if rng.chance(0.6) { interpreter.name += "'s colleague" }
    }

    swapped = revise(printed, event, quickly).plan
    unchanged = revise(printed, printed.event, quickly).plan
    expect swapped.draft.guests == unchanged.draft.guests
    expect swapped.shortages() == unchanged.shortages()
  }
}

test "whoever comes and goes, the rules hold, and no paper names an interpreter who's gone" {
  set_time_limit(120s)
  for seed in 0..500 {
    var rng = random.new(seed)
    printed = drawn_plan(edit rng)
    var event = copy printed.event
    event.interpreters = drawn_interpreters(edit rng, printed)
    event.participants.retain(_ => rng.chance(0.8))
    for at in rng.below(3)..printed.draft.guests.size - event.participants.size {
      event.participants.push(drawn_person(edit rng, "Newcomer {at}", 1, need_rate: 0.3))
    }

    plan = revise(printed, event, quickly).plan
    expect is_allowed(after_handover(printed, event), event, plan.draft)
    papers = route_cards(plan) + spare_cards(plan) + facilitator_packs(plan)
    for was in printed.event.interpreters {
      expect event.interpreters.has(was) or not papers.contains("{was.name} ({was.language})")
    }
  }
}
