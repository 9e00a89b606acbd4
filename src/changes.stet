// What to do with the printed papers to get a revised plan's. This compares the papers themselves,
// so whatever is printed on one counts.
import markup
import ./cards { card }
import ./packs { roster_page }
import ./paper { document, guest_name, sorted_by_name }
import ./plan { Plan }

pub data Changes {
  withdrawn: List<Size>,  // Guests of the printed plan.
  added: List<Size>,      // Guests of the revised one.
  replaced: List<Size>,   // Likewise.
  packs: List<Size>,      // The packs whose rosters are replaced, counting the open tables from 0.
}

pub fn Changes.is_empty(self) -> Bool {
  @withdrawn.is_empty() and @added.is_empty() and @replaced.is_empty() and @packs.is_empty()
}

// `origins` has each guest's place in the printed plan, unless they're new.
pub fn find_changes(printed: Plan, plan: Plan, origins: [Size?]) -> Changes {
  staying = Set.of(origins.filter_map(origin => origin))
  var withdrawn = List<Size>(), added = List<Size>(), replaced = List<Size>(), packs = List<Size>()
  for was in 0..printed.draft.guests.size {
    if not staying.has(was) { withdrawn.push(was) }
  }

  for guest, origin in origins {
    match origin {
      none => added.push(guest)
      some(was) => if card(printed, was).text() != card(plan, guest).text() { replaced.push(guest) }
    }
  }

  tables = plan.open_tables()
  for pack in 0..tables.size {
    if roster_page(printed, tables, pack).text() != roster_page(plan, tables, pack).text() {
      packs.push(pack)
    }
  }

  Changes { withdrawn, added, replaced, packs }
}

// Returns the end of the report.
pub fn listing(printed: Plan, plan: Plan, changes: Changes) -> Text {
  if changes.is_empty() { return "No changes to print.\n" }

  tables = plan.open_tables()
  lines = sorted_by_name(printed, changes.withdrawn).map(was => withdrawal(printed, was))
    + sorted_by_name(plan, changes.added).map(guest => card_line("New", plan, guest))
    + sorted_by_name(plan, changes.replaced).map(guest => card_line("Replace", plan, guest))
    + changes.packs.map(pack => roster_line(tables[pack]))
  "CHANGES\n" + lines.join("")
}

fn withdrawal(printed: Plan, guest: Size) -> Text {
  if not printed.is_spare(guest) { return card_line("Withdraw", printed, guest) }
  "Withdraw spare card: {printed.edition.cards[guest].serial + 1}\n"
}

fn card_line(action: Str, plan: Plan, guest: Size) -> Text {
  "{action} card: {guest_name(plan, guest)}\n"
}

fn roster_line(table: Size) -> Text { "Replace rosters: table {table + 1}\n" }

// The style sheet only starts a new page between two sheets.
const page_break: Html = "<div style=\"break-before: page\"></div>\n"

pub fn reprints(plan: Plan, changes: Changes) -> Text {
  tables = plan.open_tables()
  cards = sorted_by_name(plan, changes.added + changes.replaced).map(guest => card(plan, guest))
  pages = changes.packs.map(pack => roster_page(plan, tables, pack))
  gap: List<Html> = if cards.is_empty() or pages.is_empty() { [] } else { [page_break] }
  document(plan, :reprints, cards + gap + pages)
}
