import ./consultation { PrintLanguage }
import ./samples { handmade_plan, revised_handmade_plan, sections_of }

test "each participant has a card, in alphabetical order, that owns up to any shortage" {
  plan = handmade_plan()
  top = "Cabildo &lt;1&gt; Plan {plan.code()}"
  no_access = "No accessible table. Please tell the organizers."
  no_interpreter = "No interpreter (LSCh). Please tell the organizers."
  elisa = "Interpreter: Elisa (Kreyòl)"
  expect sections_of(route_cards(plan)) == [
    "{top} Ana Round Table Topic 1 1 Agua Accessible table 2 2 Salud {no_access}",
    "{top} Beto Round Table Topic 1 1 Agua {elisa} 2 1 Salud {elisa}",
    "{top} Cai Round Table Topic 1 2 Agua 2 1 Salud",
    "{top} Dalia Round Table Topic 1 2 Agua {no_interpreter} 2 2 Salud {no_interpreter}",
  ]
}

test "a spare card has a number, a line for a name, and what it offers" {
  plan = handmade_plan(:spanish)
  top = "Cabildo &lt;1&gt; Plan {plan.code()}"
  expect sections_of(spare_cards(plan)) == [
    "{top} Reserva 1 Nombre: Ronda Mesa Tema 1 1 Agua Mesa accesible 2 1 Salud Mesa accesible "
      + "¿Le falta acceso o intérprete? Avise a la organización.",
  ]
  expect spare_cards(plan).contains("<html lang=\"es\">")
}

test "a card shows the revision that made it, and a spare card keeps its number" {
  (print_in, mark, spare) = each(
    (PrintLanguage.english, "revision 2", "Spare 2"),
    (PrintLanguage.spanish, "revisión 2", "Reserva 2"),
  )

  plan = revised_handmade_plan(print_in)
  top = "Cabildo &lt;1&gt; Plan {plan.code()}"
  cards = sections_of(route_cards(plan))
  expect cards[0].starts_with("{top}, {mark} Ana ")
  expect cards[1..] == sections_of(route_cards(handmade_plan(print_in)))[1..]
  expect sections_of(spare_cards(plan))[0].starts_with("{top} {spare} ")
}
