// What the printed papers share: their words, their frame and how they name people.
import markup
import ./consultation { Need }
import ./input { key_of }
import ./plan { Plan }

pub table Phrase  | spanish: Str                     | english: Str {
  route_cards     | "Tarjetas de ruta"               | "Route cards"
  spare_cards     | "Tarjetas de reserva"            | "Spare cards"
  spare_card      | "Reserva"                        | "Spare"
  name            | "Nombre"                         | "Name"
  round           | "Ronda"                          | "Round"
  table           | "Mesa"                           | "Table"
  topic           | "Tema"                           | "Topic"
  interpreter     | "Intérprete"                     | "Interpreter"
  accessible      | "Mesa accesible"                 | "Accessible table"
  no_access       | "Falta mesa accesible"           | "No accessible table"
  no_interpreter  | "Falta intérprete"               | "No interpreter"
  tell_organizers | "Avise a la organización"        | "Please tell the organizers"
  other_needs     | "¿Le falta acceso o intérprete?" | "Missing access or an interpreter?"
  packs           | "Carpetas de facilitación"       | "Facilitator packs"
  facilitator     | "Facilita"                       | "Facilitator"
  seats           | "Asientos"                       | "Seats"
  present         | "Asiste"                         | "Present"
  next_table      | "Mesa siguiente"                 | "Next table"
  note_sheet      | "Hoja de notas"                  | "Note sheet"
  of              | "de"                             | "of"
  note_taker      | "Toma notas"                     | "Notes taken by"
  agreements      | "Acuerdos"                       | "Agreements"
  disagreements   | "Desacuerdos"                    | "Disagreements"
  proposals       | "Propuestas"                     | "Proposals"
}

pub fn say(plan: Plan, phrase: Phrase) -> Str {
  match plan.event.print_in {
    :spanish => phrase.spanish
    :english => phrase.english
  }
}

const style: Html = embed "style.html"

pub fn document(plan: Plan, kind: Phrase, body: Html) -> Text {
  language = match plan.event.print_in {
    :spanish => "es"
    :english => "en"
  }

  page: Html = """
    <!doctype html>
    <html lang="{language}">
    <head>
    <meta charset="utf-8">
    <title>{say(plan, kind)} · {plan.event.title}</title>
    {style}</head>
    <body>
    {body}</body>
    </html>

    """
  page.into_text()
}

// Tops every card and sheet. Papers with different codes mustn't be used together.
pub fn banner(plan: Plan) -> Html {
  "<header><span>{plan.event.title}</span> <span>Plan {plan.code()}</span></header>"
}

pub fn guest_name(plan: Plan, guest: Size) -> Text {
  if plan.event.participants.get(guest) is some(participant) { return participant.name }
  "{say(plan, :spare_card)} {guest - plan.event.participants.size + 1}"
}

// Puts participants in alphabetical order, and the spare cards after them.
pub fn sorted_by_name(plan: Plan, guests: [Size]) -> List<Size> {
  keyed = guests.map(guest => {
    (
      plan.is_spare(guest),
      if plan.is_spare(guest) { "" } else { key_of(guest_name(plan, guest)) },
      guest,
    )
  })

  keyed.sorted().map(key => key.2)
}

// Says what a guest has been given in a round, and what they need but lack.
pub fn need_notes(plan: Plan, guest: Size, round: Size) -> List<Html> {
  needs = plan.draft.guests[guest].needs
  var notes = List<Html>()
  if needs.access {
    notes.push(
      if lacks(plan, guest, :access, round) {
        warning(plan, say(plan, :no_access))
      } else {
        "<small>{say(plan, :accessible)}</small>"
      }
    )
  }

  if needs.language is some(language) {
    if lacks(plan, guest, :interpreter, round) {
      notes.push(warning(plan, "{say(plan, :no_interpreter)} ({language})"))
    }

    for interpreter in plan.interpreters_at(plan.draft.guests[guest].route[round]) {
      if interpreter.language == language {
        notes.push("<small>{say(plan, :interpreter)}: {interpreter.name} ({language})</small>")
      }
    }
  }

  notes
}

fn lacks(plan: Plan, guest: Size, need: Need, round: Size) -> Bool {
  plan.rounds_without(guest, need).has(round)
}

fn warning(plan: Plan, text: Str) -> Html {
  "<small class=\"warning\">{text}. {say(plan, :tell_organizers)}.</small>"
}
