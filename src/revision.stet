// Revises a printed plan for a new attendance list and new interpreters. The reseating only
// proposes a seating. What's printed comes from a Revision, which can't exist unless it leaves the
// good cards alone.
import ./cards { card }
import ./changes { Changes, are_exact, find_changes }
import ./consultation { Consultation, Interpreter }
import ./handover { hand_over }
import ./paper { guest_name }
import ./plan { Draft, Edition, Plan, Stamp }
import ./reseating { ReseatOptions, reseat }

pub type Revision {
  pub readonly printed: Plan,
  pub readonly plan: Plan,
  pub readonly origins: List<Size?>,  // Each guest's place in the printed plan, unless they're new.
  pub readonly changes: Changes,
}
  claim @origins.size == @plan.draft.guests.size
  claim is_same_room(@printed, @plan)
  claim keeps_good_cards(@printed, @plan, @origins)
  claim swaps_cost_nothing(@printed, @plan, @origins)
  claim are_exact(@changes, @printed, @plan, @origins)

pub type Refusal = other_event | no_room(names: List<Text>)

Refusal is Shown {
  fn text(self) -> Text {
    reason = match self {
      :other_event => copy "the event differs from the saved one"
      :no_room(names) => "no room for {names.join("; ")}"
    }

    "{reason}, but a run without --keep plans afresh"
  }
}

pub fn revise(printed: Plan, event: Consultation, options: ReseatOptions) -> Revision {
  claim if succeeds { result.printed == printed and result.plan.event == event }

  if fixed_part(event) != fixed_part(printed.event) { fail Refusal.other_event }

  handover = hand_over(printed, event)
  hall = reseat(handover.baseline, event.participants, options) catch e {
    fail Refusal.no_room(e.names)
  }

  var origins = hall.origins
  for at, is_withdrawn in hall.setup.is_withdrawn {
    if not is_withdrawn { origins.push(handover.spares[at]) }
  }

  // With the old marks, a paper only differs if it has to be replaced.
  draft = hall.draft()
  lineup = kept_lineup(printed, event, draft)
  unmarked = Plan.of_edition(event, draft, Edition {
    ..carried_over(printed.edition, origins),
    lineup,
  }) else panic("the reseating broke a seating rule")

  edition = next_edition(unmarked, find_changes(printed, unmarked, origins))
  plan = Plan.of_edition(event, unmarked.draft, edition) else panic("only the marks are new")
  Revision.of(printed, plan, origins) else panic("the reseating spoiled a good card")
}

// What a revision can't change. The usual spare cards aren't in the event file, and depend on the
// number of participants.
fn fixed_part(event: Consultation) -> Consultation {
  spare_orders = event.spare_orders.filter(order => not order.is_optional)
  Consultation { ..event, interpreters: [], participants: [], spare_orders }
}

fn carried_over(printed: Edition, origins: [Size?]) -> Edition {
  var cards = List<Stamp>(), unused = printed.cards.map(stamp => stamp.serial + 1).max() else 0
  for origin in origins {
    if origin is some(was) {
      cards.push(printed.cards[was])
    } else {
      cards.push(Stamp { serial: unused })
      unused += 1
    }
  }

  Edition { ..printed, cards }
}

// Lists the interpreters of the tables that still have just the same ones, as they were printed.
fn kept_lineup(printed: Plan, event: Consultation, draft: Draft) -> List<Interpreter> {
  var lineup = List<Interpreter>()
  for table in printed.open_tables() {
    named = printed.lineup_at(table)
    is_same = draft.stations.count(station => station == table) == named.size
      and named.all(one => event.interpreters.find(one) is some(at) and draft.stations[at] == table)
    if is_same { lineup.extend(named) }
  }

  lineup
}

fn next_edition(plan: Plan, changes: Changes) -> Edition {
  var edition = plan.edition
  if changes.is_empty() { return edition }

  edition.revision += 1
  tables = plan.open_tables()
  for guest in changes.added + changes.replaced { edition.cards[guest].revision = edition.revision }
  for pack in changes.packs { edition.rosters[tables[pack]] = edition.revision }
  edition
}

// Returns none if the plan isn't a fair revision of the printed one.
fn Revision.of(take printed: Plan, take plan: Plan, take origins: List<Size?>) -> Revision? {
  is_fair = origins.size == plan.draft.guests.size
    and is_same_room(printed, plan)
    and keeps_good_cards(printed, plan, origins)
    and swaps_cost_nothing(printed, plan, origins)
  if not is_fair { return none }
  changes = find_changes(printed, plan, origins)
  Revision { printed, plan, origins, changes }
}

pub fn is_same_room(printed: Plan, plan: Plan) -> Bool {
  plan.code() == printed.code()
    and plan.draft.agendas == printed.draft.agendas
    and plan.event.topics == printed.event.topics
}

// If a card gives someone all that they need, and their name and needs are the same, so is the
// card. It doesn't give them that if it names an interpreter who's gone.
pub fn keeps_good_cards(printed: Plan, plan: Plan, origins: [Size?]) -> Bool {
  every guest, origin in origins {
    if origin is some(was) and is_still_good(printed, was, plan, guest) {
      card(plan, guest).text() == card(printed, was).text()
    } else {
      true
    }
  }
}

fn is_still_good(printed: Plan, was: Size, plan: Plan, guest: Size) -> Bool {
  guest_name(plan, guest) == guest_name(printed, was)
    and met_their_needs(printed, was, plan, guest)
    and not names_one_who_is_gone(printed, was, plan)
}

fn met_their_needs(printed: Plan, was: Size, plan: Plan, guest: Size) -> Bool {
  plan.draft.guests[guest].needs == printed.draft.guests[was].needs
    and printed.rounds_without(was, :access).is_empty()
    and printed.rounds_without(was, :interpreter).is_empty()
}

fn names_one_who_is_gone(printed: Plan, was: Size, plan: Plan) -> Bool {
  holder = printed.draft.guests[was]
  any at, interpreter in printed.event.interpreters {
    holder.needs.language == interpreter.language
      and printed.draft.stations[at] is some(table)
      and holder.route.has(table)
      and not plan.event.interpreters.has(interpreter)
  }
}

// If a language has as many interpreters as it had, whoever they are, then a listener whose card
// lacked nothing keeps their route, and has an interpreter all along it.
pub fn swaps_cost_nothing(printed: Plan, plan: Plan, origins: [Size?]) -> Bool {
  every guest, origin in origins {
    if origin is some(was)
        and plan.draft.guests[guest].needs.language is some(language)
        and speaker_count(plan, language) >= speaker_count(printed, language)
        and met_their_needs(printed, was, plan, guest) {
      plan.draft.guests[guest].route == printed.draft.guests[was].route
        and plan.rounds_without(guest, :interpreter).is_empty()
    } else {
      true
    }
  }
}

fn speaker_count(plan: Plan, language: Str) -> Size {
  plan.event.interpreters.count(interpreter => interpreter.language == language)
}
