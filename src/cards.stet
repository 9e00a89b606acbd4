// The route cards, laid out for cutting.
import markup
import ./paper { Phrase, banner, document, guest_name, need_notes, say, sorted_by_name }
import ./plan { Plan }

pub fn route_cards(plan: Plan) -> Text {
  cards(plan, :route_cards, 0, plan.event.participants.size)
}

pub fn spare_cards(plan: Plan) -> Text {
  cards(plan, :spare_cards, plan.event.participants.size, plan.spares().size)
}

fn cards(plan: Plan, kind: Phrase, first: Size, count: Size) -> Text {
  top = banner(plan)
  guests = sorted_by_name(plan, List.filled_by(count, at => Size(first + at)))

  // A space between two cards would push the second onto the next row.
  document(plan, kind, Html.join(guests.map(guest => card(plan, guest, top))))
}

fn card(plan: Plan, guest: Size, top: Html) -> Html {
  var rows = List<Html>()
  for round, table in plan.draft.guests[guest].route {
    topic: Html = "{plan.topic(table, round).name}{need_notes(plan, guest, round)}"
    rows.push("<tr><td>{round + 1}</td><td class=\"table\">{table + 1}</td><td>{topic}</td></tr>\n")
  }

  // Whoever takes a spare card may have needs that nobody planned for.
  var blank: Html = "", advice: Html = ""
  if plan.is_spare(guest) {
    blank = "<p class=\"blank\">{say(plan, :name)}:</p>"
    advice = "<small>{say(plan, :other_needs)} {say(plan, :tell_organizers)}.</small>"
  }

  """
    <section class="card">{top}
    <h1>{guest_name(plan, guest)}</h1>{blank}
    <table>
    <tr><th>{say(plan, :round)}</th><th>{say(plan, :table)}</th><th>{say(plan, :topic)}</th></tr>
    {rows}</table>{advice}
    </section>
    """
}
