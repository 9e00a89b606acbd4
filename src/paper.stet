// What the printed papers share: their words, their frame and how they name people.
import markup
import ./consultation { Need }
import ./input { key_of }
import ./plan { Plan }

pub table Phrase  | spanish: Str                     | english: Str {
  route_cards     | "Tarjetas de ruta"               | "Route cards"
  spare_cards     | "Tarjetas de reserva"            | "Spare cards"
  spare_card      | "Reserva"                        | "Spare"
  reprints        | "Reimpresiones"                  | "Reprints"
  revision        | "revisión"                       | "revision"
  name            | "Nombre"                         | "Name"
  round           | "Ronda"                          | "Round"
  table           | "Mesa"                           | "Table"
  topic           | "Tema"                           | "Topic"
  interpreter     | "Intérprete"                     | "Interpreter"
  accessible      | "Mesa accesible"                 | "Accessible table"
  no_access       | "Falta mesa accesible"           | "No accessible table"
  no_interpreter  | "Falta intérprete"               | "No interpreter"
  tell_organizers | "Avise a la organización"        | "Please tell the organizers"
  other_needs     | "¿Le falta acceso o intérprete?" | "Missing access or an interpreter?"
  packs           | "Carpetas de facilitación"       | "Facilitator packs"
  facilitator     | "Facilita"                       | "Facilitator"
  seats           | "Asientos"                       | "Seats"
  present         | "Asiste"                         | "Present"
  next_table      | "Mesa siguiente"                 | "Next table"
  note_sheet      | "Hoja de notas"                  | "Note sheet"
  of              | "de"                             | "of"
  note_taker      | "Toma notas"                     | "Notes taken by"
  agreements      | "Acuerdos"                       | "Agreements"
  disagreements   | "Desacuerdos"                    | "Disagreements"
  proposals       | "Propuestas"                     | "Proposals"
}

pub fn say(plan: Plan, phrase: Phrase) -> Str {
  match plan.event.print_in {
    :spanish => phrase.spanish
    :english => phrase.english
  }
}

const style: Html = embed "style.html"

// How a text appears in a page's source.
pub fn escaped(text: Str) -> Html { "{text}" }

// `Html.join`, with the claim that lets a proof follow a row or a card into its page.
pub fn joined(parts: [Html]) -> Html {
  claim every part in parts { result.text().contains(part.text()) }

  var whole: Html = ""
  for part in parts { whole.add(part) }
  whole
}

pub fn document(plan: Plan, kind: Phrase, sections: [Html]) -> Text {
  claim every section in sections { result.contains(section.text()) }

  language = match plan.event.print_in {
    :spanish => "es"
    :english => "en"
  }

  // A space between two cards would push the second onto the next row.
  body = joined(sections)
  page: Html = """
    <!doctype html>
    <html lang="{language}">
    <head>
    <meta charset="utf-8">
    <title>{say(plan, kind)} · {plan.event.title}</title>
    {style}</head>
    <body>
    {body}</body>
    </html>

    """

  page.into_text()
}

// Follows the plan's code on a paper that this revision made.
pub fn mark(plan: Plan, revision: Int) -> Html {
  if revision == 1 { "" } else { ", {say(plan, :revision)} {revision}" }
}

// Tops every card and sheet. Papers with different codes mustn't be used together.
pub fn banner(plan: Plan, revision: Int) -> Html {
  claim result.text()
    .contains("<span>Plan " + escaped(plan.code()).text() + mark(plan, revision).text() + "</span>")

  code: Html = "<span>Plan {escaped(plan.code())}{mark(plan, revision)}</span>"
  "<header><span>{plan.event.title}</span> {code}</header>"
}

pub fn guest_name(plan: Plan, guest: Size) -> Text {
  claim if guest < plan.event.participants.size { result == plan.event.participants[guest].name }

  if plan.event.participants.get(guest) is some(participant) { return participant.name }
  "{say(plan, :spare_card)} {plan.edition.cards[guest].serial + 1}"
}

// Puts participants in alphabetical order, and the spare cards after them.
pub fn sorted_by_name(plan: Plan, guests: [Size]) -> List<Size> {
  // Nobody is lost or repeated.
  claim is_permutation(result, guests)

  keyed = guests.map(guest => {
    (
      plan.is_spare(guest),
      if plan.is_spare(guest) { "" } else { key_of(guest_name(plan, guest)) },
      plan.edition.cards[guest].serial,
      guest,
    )
  })

  keyed.sorted().map(key => key.3)
}

// Says what a guest has been given in a round, and what they need but lack.
pub fn need_notes(plan: Plan, guest: Size, round: Size) -> Html {
  require guest < plan.draft.guests.size, round < plan.event.rounds

  claim warns_of_shortages(result.text(), plan, guest, round)

  needs = plan.draft.guests[guest].needs
  var notes = List<Html>()
  if needs.access {
    notes.push(
      if lacks(plan, guest, :access, round) {
        warning(plan, :no_access)
      } else {
        "<small>{say(plan, :accessible)}</small>"
      }
    )
  }

  if needs.language is some(language) {
    if lacks(plan, guest, :interpreter, round) {
      notes.push(warning(plan, :no_interpreter, " ({language})"))
    }

    for interpreter in plan.interpreters_at(plan.draft.guests[guest].route[round]) {
      if interpreter.language == language {
        notes.push("<small>{say(plan, :interpreter)}: {interpreter.name} ({language})</small>")
      }
    }
  }

  joined(notes)
}

// The source has a warning for each thing that the guest goes without in this round.
pub spec fn warns_of_shortages(source: [u8], plan: Plan, guest: Size, round: Size) -> Bool {
  (not plan.goes_without(guest, :access, round) or source.contains(warning_start(plan, :no_access)))
    and (not plan.goes_without(guest, :interpreter, round)
      or source.contains(warning_start(plan, :no_interpreter)))
}

spec fn warning_start(plan: Plan, lack: Phrase) -> [u8] {
  "<small class=\"warning\">" + escaped(say(plan, lack)).text()
}

fn lacks(plan: Plan, guest: Size, need: Need, round: Size) -> Bool {
  plan.rounds_without(guest, need).has(round)
}

fn warning(plan: Plan, lack: Phrase, detail: Str = "") -> Html {
  claim result.text().contains(warning_start(plan, lack))

  "<small class=\"warning\">{escaped(say(plan, lack))}{detail}. {say(plan, :tell_organizers)}.</small>"
}
