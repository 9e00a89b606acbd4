// What to do with the printed papers to get a revised plan's. This compares the papers themselves,
// so whatever is printed on one counts.
import markup
import ./cards { card }
import ./packs { roster_page }
import ./paper { document, guest_name, sorted_by_name }
import ./plan { Plan }

pub data Changes {
  withdrawn: List<Size>,  // Guests of the printed plan.
  added: List<Size>,      // Guests of the revised one.
  replaced: List<Size>,   // Likewise.
  packs: List<Size>,      // The packs whose rosters are replaced, counting the open tables from 0.
}

pub fn Changes.is_empty(self) -> Bool {
  @withdrawn.is_empty() and @added.is_empty() and @replaced.is_empty() and @packs.is_empty()
}

// Doing as the changes say turns the printed cards and rosters into the plan's. A card is withdrawn
// just if it has no successor, and a paper is made just if the printed one won't do.
pub spec fn are_exact(changes: Changes, printed: Plan, plan: Plan, origins: [Size?]) -> Bool {
  are_withdrawn(changes.withdrawn, printed, origins)
    and are_made(changes.added, changes.replaced, printed, plan, origins)
    and are_replaced(changes.packs, printed, plan)
}

spec fn are_withdrawn(withdrawn: [Size], printed: Plan, origins: [Size?]) -> Bool {
  every was in 0..printed.draft.guests.size { withdrawn.has(was) == not origins.has(was) }
}

spec fn are_made(
  added: [Size],
  replaced: [Size],
  printed: Plan,
  plan: Plan,
  origins: [Size?],
) -> Bool {
  every guest, origin in origins {
    added.has(guest) == (origin is none)
      and replaced.has(guest)
        == (origin is some(was) and card(printed, was).text() != card(plan, guest).text())
  }
}

spec fn are_replaced(packs: [Size], printed: Plan, plan: Plan) -> Bool {
  tables = plan.open_tables()
  every pack in 0..tables.size {
    packs.has(pack)
      == (roster_page(printed, tables, pack).text() != roster_page(plan, tables, pack).text())
  }
}

// `origins` has each guest's place in the printed plan, unless they're new.
pub fn find_changes(printed: Plan, plan: Plan, origins: [Size?]) -> Changes {
  claim are_exact(result, printed, plan, origins)

  (added, replaced) = cards_to_make(printed, plan, origins)
  Changes {
    withdrawn: cards_to_withdraw(printed, origins),
    added,
    replaced,
    packs: packs_to_replace(printed, plan),
  }
}

fn cards_to_withdraw(printed: Plan, origins: [Size?]) -> List<Size> {
  claim are_withdrawn(result, printed, origins)

  staying = Set.of(origins)
  var withdrawn = List<Size>()
  for was in 0..printed.draft.guests.size {
    if not staying.has(was) { withdrawn.push(was) }
  }

  withdrawn
}

// Returns the new ones, and those that replace another.
fn cards_to_make(printed: Plan, plan: Plan, origins: [Size?]) -> (List<Size>, List<Size>) {
  claim are_made(result.0, result.1, printed, plan, origins)

  var added = List<Size>(), replaced = List<Size>()
  for guest, origin in origins {
    invariant added.all(at => at < guest) and replaced.all(at => at < guest)

    match origin {
      none => added.push(guest)
      some(was) => if card(printed, was).text() != card(plan, guest).text() { replaced.push(guest) }
    }
  }

  (added, replaced)
}

fn packs_to_replace(printed: Plan, plan: Plan) -> List<Size> {
  claim are_replaced(result, printed, plan)

  tables = plan.open_tables()
  var packs = List<Size>()
  for pack in 0..tables.size {
    if roster_page(printed, tables, pack).text() != roster_page(plan, tables, pack).text() {
      packs.push(pack)
    }
  }

  packs
}

// Returns the end of the report.
pub fn listing(printed: Plan, plan: Plan, changes: Changes) -> Text {
  // Every change has its line.
  claim every was in changes.withdrawn { result.contains(withdrawal(printed, was)) }
  claim every guest in changes.added { result.contains(card_line("New", plan, guest)) }
  claim every guest in changes.replaced { result.contains(card_line("Replace", plan, guest)) }
  claim every pack in changes.packs { result.contains(roster_line(plan.open_tables()[pack])) }

  if changes.is_empty() { return "No changes to print.\n" }

  tables = plan.open_tables()
  lines = sorted_by_name(printed, changes.withdrawn).map(was => withdrawal(printed, was))
    + sorted_by_name(plan, changes.added).map(guest => card_line("New", plan, guest))
    + sorted_by_name(plan, changes.replaced).map(guest => card_line("Replace", plan, guest))
    + changes.packs.map(pack => roster_line(tables[pack]))
  "CHANGES\n" + lines.join("")
}

fn withdrawal(printed: Plan, guest: Size) -> Text {
  if not printed.is_spare(guest) { return card_line("Withdraw", printed, guest) }
  "Withdraw spare card: {printed.edition.cards[guest].serial + 1}\n"
}

fn card_line(action: Str, plan: Plan, guest: Size) -> Text {
  "{action} card: {guest_name(plan, guest)}\n"
}

fn roster_line(table: Size) -> Text { "Replace rosters: table {table + 1}\n" }

// The style sheet only starts a new page between two sheets.
const page_break: Html = "<div style=\"break-before: page\"></div>\n"

pub fn reprints(plan: Plan, changes: Changes) -> Text {
  // Every paper that's new or replaced is there, just as it is in the whole set.
  claim every guest in changes.added + changes.replaced {
    result.contains(card(plan, guest).text())
  }

  claim every pack in changes.packs {
    result.contains(roster_page(plan, plan.open_tables(), pack).text())
  }

  tables = plan.open_tables()
  cards = sorted_by_name(plan, changes.added + changes.replaced).map(guest => card(plan, guest))
  pages = changes.packs.map(pack => roster_page(plan, tables, pack))
  gap: List<Html> = if cards.is_empty() or pages.is_empty() { [] } else { [page_break] }
  document(plan, :reprints, cards + gap + pages)
}
