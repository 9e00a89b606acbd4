// The facilitators' packs. Each open table has its rosters, and then a note sheet for each round.
import markup
import ./paper { Phrase, banner, document, guest_name, need_notes, say, sorted_by_name }
import ./plan { Plan }

// One table in one round. The note sheets are numbered straight through all the packs, so that a
// missing one shows when they're collected.
data Session { table: Size, round: Size, sheet: Int, sheet_count: Int }

pub fn facilitator_packs(plan: Plan) -> Text {
  top = banner(plan)
  tables = plan.open_tables()
  rounds = plan.event.rounds
  var pages = List<Html>()
  for at, table in tables {
    sessions = List.filled_by(rounds, round => {
      Session { table, round, sheet: at * rounds + round + 1, sheet_count: tables.size * rounds }
    })

    rosters = sessions.map(session => roster(plan, session))
    pages.push(
      "<section class=\"sheet\">{top}\n{table_heading(plan, table)}\n{rosters}</section>\n"
    )
    for session in sessions {
      pages.push("<section class=\"sheet\">{top}\n{note_sheet(plan, session)}\n</section>\n")
    }
  }

  document(plan, :packs, pages)
}

fn table_heading(plan: Plan, at: Size) -> Html {
  table = plan.event.tables[at]
  var facts: List<Text> = ["{say(plan, :seats)}: {table.seats}"]
  if table.is_accessible { facts.push(say(plan, :accessible)) }
  for interpreter in plan.interpreters_at(at) {
    facts.push("{say(plan, :interpreter)}: {interpreter.name} ({interpreter.language})")
  }

  "<h1>{say(plan, :table)} {at + 1}</h1>{facilitator(plan, at)}<p>{facts.join(" · ")}</p>"
}

fn facilitator(plan: Plan, table: Size) -> Html {
  name = plan.event.tables[table].facilitator
    else return "<p class=\"blank\">{say(plan, :facilitator)}:</p>"
  "<p>{say(plan, :facilitator)}: {name}</p>"
}

fn roster(plan: Plan, session: Session) -> Html {
  Session { table, round, sheet, .. } = session
  var rows = List<Html>()
  for guest in sorted_by_name(plan, plan.roster(table, round)) {
    blank = if plan.is_spare(guest) { ": ____________________" } else { "" }
    name: Html = "{guest_name(plan, guest)}{blank}{need_notes(plan, guest, round)}"
    next = if plan.draft.guests[guest].route.get(round + 1) is some(to) { "{to + 1}" } else { "–" }
    rows.push("<tr><td>☐</td><td>{name}</td><td>{next}</td></tr>\n")
  }

  """
    <div class="roster">
    <h2>{say(plan, :round)} {round + 1}: {plan.topic(table, round).name} ({say(plan, :note_sheet)} {sheet})</h2>
    <table>
    <tr><th>{say(plan, :present)}</th><th>{say(plan, :name)}</th><th>{say(plan, :next_table)}</th></tr>
    {rows}</table>
    </div>

    """
}

// It names no participant, so that the notes can be shared.
fn note_sheet(plan: Plan, session: Session) -> Html {
  Session { table, round, sheet, sheet_count } = session
  topic = plan.topic(table, round)
  question: Html = if topic.question is some(text) { "<p>{text}</p>" } else { "" }
  headings: [Phrase] = [:agreements, :disagreements, :proposals]
  boxes = headings.map(heading => notes_box(say(plan, heading)))
  """
    <h1>{say(plan, :note_sheet)} {sheet} {say(plan, :of)} {sheet_count}</h1>
    <p>{say(plan, :table)} {table + 1} · {say(plan, :round)} {round + 1}</p>
    {facilitator(plan, table)}
    <p class="blank">{say(plan, :note_taker)}:</p>
    <h2>{say(plan, :topic)}: {topic.name}</h2>{question}
    {boxes}
    """
}

fn notes_box(heading: Str) -> Html { "<h2>{heading}</h2><div class=\"notes\"></div>" }
