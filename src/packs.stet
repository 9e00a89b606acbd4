// The facilitators' packs. Each open table has its rosters, and then a note sheet for each round.
import markup
import ./paper {
  Phrase, banner, document, escaped, guest_name, joined, mark, need_notes, say, sorted_by_name,
  warns_of_shortages,
}
import ./plan { Plan }

// One table in one round. The note sheets are numbered straight through all the packs, so that a
// missing one shows when they're collected.
data Session { table: Size, round: Size, sheet: Int, sheet_count: Int }

// The packs are counted from 0, and there's one for each of the open `tables`.
fn Session.new(plan: Plan, tables: [Size], pack: Size, round: Size) -> Session {
  claim result.table == tables[pack] and result.round == round

  rounds = plan.event.rounds
  Session {
    table: tables[pack],
    round,
    sheet: pack * rounds + round + 1,
    sheet_count: tables.size * rounds,
  }
}

pub fn facilitator_packs(plan: Plan) -> Text {
  // Every open table's pack is there.
  claim every at in 0..plan.open_tables().size {
    result.contains(table_pack(plan, plan.open_tables(), at).text())
  }

  // Wherever a card sends someone, there's a roster that says so, under the card's plan code.
  claim every guest in plan.draft.guests {
    every round, table in guest.route { result.contains(roster_label(plan, table, round)) }
  }

  tables = plan.open_tables()
  packs = List.filled_by(tables.size, at => table_pack(plan, tables, at))
  whole = document(plan, :packs, packs)
  prove every at, table in tables {
    every round in 0..plan.event.rounds {
      packs[at].text().contains(roster_label(plan, table, round))
        and whole.contains(packs[at].text())
        and whole.contains(roster_label(plan, table, round))
    }
  }

  whole
}

fn table_pack(plan: Plan, tables: [Size], at: Size) -> Html {
  claim result.text().contains(roster_page(plan, tables, at).text())
  claim every round in 0..plan.event.rounds {
    result.text().contains(roster_label(plan, tables[at], round))
  }

  note_sheets = List.filled_by(plan.event.rounds, round => {
    page(banner(plan, revision: 1), "{note_sheet(plan, Session(plan, tables, at, round))}\n")
  })

  var pack = roster_page(plan, tables, at)
  pack.add(joined(note_sheets))
  pack
}

// The part of a pack that a revision may replace.
pub fn roster_page(plan: Plan, tables: [Size], at: Size) -> Html {
  // It's headed by the table's number, as the cards give it.
  claim result.text().contains(table_title(plan, tables[at]))

  // It has the table's roster for every round.
  claim every round in 0..plan.event.rounds {
    result.text().contains(roster(plan, Session(plan, tables, at, round)).text())
  }

  claim every round in 0..plan.event.rounds {
    result.text().contains(roster_label(plan, tables[at], round))
  }

  rounds = plan.event.rounds
  body = joined(List.filled_by(rounds, round => roster(plan, Session(plan, tables, at, round))))
  page(banner(plan, plan.edition.rosters[tables[at]]), "{table_heading(plan, tables[at])}\n{body}")
}

fn page(top: Html, body: Html) -> Html {
  claim result.text().contains(body.text())

  "<section class=\"sheet\">{top}\n{body}</section>\n"
}

spec fn table_title(plan: Plan, table: Size) -> [u8] {
  "<h1>" + escaped(say(plan, :table)).text() + " {table + 1}</h1>"
}

fn table_heading(plan: Plan, at: Size) -> Html {
  claim result.text().contains(table_title(plan, at))

  table = plan.event.tables[at]
  var facts: List<Text> = ["{say(plan, :seats)}: {table.seats}"]
  if table.is_accessible { facts.push(say(plan, :accessible)) }
  for interpreter in plan.lineup_at(at) {
    facts.push("{say(plan, :interpreter)}: {interpreter.name} ({interpreter.language})")
  }

  title: Html = "<h1>{escaped(say(plan, :table))} {at + 1}</h1>"
  joined([title, facilitator(plan, at), "<p>{facts.join(" · ")}</p>"])
}

fn facilitator(plan: Plan, table: Size) -> Html {
  name = plan.event.tables[table].facilitator
    else return "<p class=\"blank\">{say(plan, :facilitator)}:</p>"
  "<p>{say(plan, :facilitator)}: {name}</p>"
}

// What tells one roster's pages from another's. A browser repeats a `thead` on each page.
spec fn roster_label(plan: Plan, table: Size, round: Size) -> [u8] {
  "<thead><tr><th colspan=\"3\"><b>"
    + escaped(say(plan, :table)).text()
    + " {table + 1} · "
    + escaped(say(plan, :round)).text()
    + " {round + 1} · Plan "
    + escaped(plan.code()).text()
    + mark(plan, plan.edition.rosters[table]).text()
    + "</b>"
}

fn roster(plan: Plan, session: Session) -> Html {
  require session.round < plan.event.rounds

  // Everyone whose route leads here has a row, under the topic that their card gives.
  claim every at, guest in plan.draft.guests {
    if guest.route[session.round] == session.table {
      result.text().contains(roster_row(plan, at, session.round).text())
    }
  }

  claim result.text().contains(roster_heading(plan, session).text())

  // It may be printed on any page, so it gives that table's number and the plan's code itself.
  claim result.text().contains(roster_label(plan, session.table, session.round))

  guests = sorted_by_name(plan, plan.roster(session.table, session.round))
  rows = guests.map(guest => roster_row(plan, guest, session.round))
  body = joined(rows)
  """
    <div class="roster">
    {roster_heading(plan, session)}
    <table>
    {repeated_head(plan, session)}
    {body}</table>
    </div>

    """
}

fn roster_heading(plan: Plan, session: Session) -> Html {
  claim result.text().contains(
    "{session.round + 1}: " + escaped(plan.topic(session.table, session.round).name).text()
  )

  Session { table, round, sheet, .. } = session
  title: Html = "{round + 1}: {escaped(plan.topic(table, round).name)}"
  "<h2>{say(plan, :round)} {title} ({say(plan, :note_sheet)} {sheet})</h2>"
}

// This leaves out the topic, which can be of any length, since a browser won't repeat a tall head.
fn repeated_head(plan: Plan, session: Session) -> Html {
  claim result.text().contains(roster_label(plan, session.table, session.round))

  table: Html = "{escaped(say(plan, :table))} {session.table + 1}"
  round: Html = "{escaped(say(plan, :round))} {session.round + 1}"
  code: Html = "{escaped(plan.code())}{mark(plan, plan.edition.rosters[session.table])}"
  columns: Html =
    "<th>{say(plan, :present)}</th><th>{say(plan, :name)}</th><th>{say(plan, :next_table)}</th>"
  """
    <thead><tr><th colspan="3"><b>{table} · {round} · Plan {code}</b></th></tr>
    <tr>{columns}</tr></thead>
    """
}

fn roster_row(plan: Plan, guest: Size, round: Size) -> Html {
  require guest < plan.draft.guests.size, round < plan.event.rounds

  // It names the guest, owns up to any shortage, and sends them on to the next table on their
  // route.
  claim result.text().starts_with("<tr><td>☐</td><td>" + escaped(guest_name(plan, guest)).text())
  claim warns_of_shortages(result.text(), plan, guest, round)
  claim if round + 1 < plan.event.rounds {
    result.text().ends_with("<td>{plan.draft.guests[guest].route[round + 1] + 1}</td></tr>\n")
  }

  blank: Html = if plan.is_spare(guest) { ": ____________________" } else { "" }
  name: Html = "{escaped(guest_name(plan, guest))}{blank}{need_notes(plan, guest, round)}"
  next: Html = if plan.draft.guests[guest].route.get(round + 1) is some(to) {
    "{to + 1}"
  } else {
    "–"
  }

  "<tr><td>☐</td><td>{name}</td><td>{next}</td></tr>\n"
}

// It names no participant, so that the notes can be shared.
fn note_sheet(plan: Plan, session: Session) -> Html {
  Session { table, round, sheet, sheet_count } = session
  topic = plan.topic(table, round)
  question: Html = if topic.question is some(text) { "<p>{text}</p>" } else { "" }
  headings: [Phrase] = [:agreements, :disagreements, :proposals]
  boxes = headings.map(heading => notes_box(say(plan, heading)))
  """
    <h1>{say(plan, :note_sheet)} {sheet} {say(plan, :of)} {sheet_count}</h1>
    <p>{say(plan, :table)} {table + 1} · {say(plan, :round)} {round + 1}</p>
    {facilitator(plan, table)}
    <p class="blank">{say(plan, :note_taker)}:</p>
    <h2>{say(plan, :topic)}: {topic.name}</h2>{question}
    {boxes}
    """
}

fn notes_box(heading: Str) -> Html { "<h2>{heading}</h2><div class=\"notes\"></div>" }
