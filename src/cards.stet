// The route cards, laid out for cutting.
import markup
import ./paper {
  Phrase, banner, document, escaped, guest_name, joined, need_notes, say, sorted_by_name,
  warns_of_shortages,
}
import ./plan { Plan }

pub fn route_cards(plan: Plan) -> Text {
  // Every participant's card is there.
  claim every guest in 0..plan.event.participants.size { result.contains(card(plan, guest).text()) }

  cards(plan, :route_cards, 0, plan.event.participants.size)
}

pub fn spare_cards(plan: Plan) -> Text {
  // Every spare card that has seats is there.
  claim every guest in plan.event.participants.size..plan.draft.guests.size {
    result.contains(card(plan, guest).text())
  }

  cards(plan, :spare_cards, plan.event.participants.size, plan.spares().size)
}

fn cards(plan: Plan, kind: Phrase, first: Size, count: Size) -> Text {
  claim every guest in first..first + count { result.contains(card(plan, guest).text()) }

  listed = List.filled_by(count, at => Size(first + at))
  guests = sorted_by_name(plan, listed)
  prove every guest in first..first + count { listed[guest - first] == guest and guests.has(guest) }
  sections = guests.map(guest => card(plan, guest))
  document(plan, kind, sections)
}

fn route_row(plan: Plan, guest: Size, round: Size) -> Html {
  require guest < plan.draft.guests.size, round < plan.event.rounds

  // It gives the round, the guest's table and that table's topic, and owns up to any shortage.
  spec seat = plan.draft.guests[guest].route[round]
  claim result.text().starts_with(
    "<tr><td>{round + 1}</td><td class=\"table\">{seat + 1}</td><td>"
      + escaped(plan.topic(seat, round).name).text()
  )
  claim warns_of_shortages(result.text(), plan, guest, round)

  table = plan.draft.guests[guest].route[round]
  topic: Html = "{escaped(plan.topic(table, round).name)}{need_notes(plan, guest, round)}"
  "<tr><td>{round + 1}</td><td class=\"table\">{table + 1}</td><td>{topic}</td></tr>\n"
}

pub fn card(plan: Plan, guest: Size) -> Html {
  // It has the banner, the guest's name, and their row for every round.
  claim result.text().contains(banner(plan, plan.edition.cards[guest].revision).text())
  claim result.text().contains("<h1>" + escaped(guest_name(plan, guest)).text() + "</h1>")
  claim every round in 0..plan.event.rounds {
    result.text().contains(route_row(plan, guest, round).text())
  }

  name: Html = "<h1>{escaped(guest_name(plan, guest))}</h1>"
  rows = joined(List.filled_by(plan.event.rounds, round => route_row(plan, guest, round)))

  // Whoever takes a spare card may have needs that nobody planned for.
  var blank: Html = "", advice: Html = ""
  if plan.is_spare(guest) {
    blank = "<p class=\"blank\">{say(plan, :name)}:</p>"
    advice = "<small>{say(plan, :other_needs)} {say(plan, :tell_organizers)}.</small>"
  }

  top = banner(plan, plan.edition.cards[guest].revision)
  start: Html = "<section class=\"card\">{top}"
  prove start.text().contains(top.text())

  """
    {start}
    {name}{blank}
    <table>
    <tr><th>{say(plan, :round)}</th><th>{say(plan, :table)}</th><th>{say(plan, :topic)}</th></tr>
    {rows}</table>{advice}
    </section>
    """
}
