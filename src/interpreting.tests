import ./samples { needs_kreyol, needs_lsch }

const luc = Interpreter { name: "Luc", language: "Kreyòl" }
const elisa = Interpreter { name: "Elisa", language: "LSCh" }

test "a listener needs the language, and comes to the table in some round" {
  guest = Guest { needs: needs_kreyol, route: [0, 2] }
  expect is_listener(guest, luc, 2) and not is_listener(guest, elisa, 2)
  expect not is_listener(guest, luc, 1) and not is_listener(guest, luc, none)
}

test "only a need for a language can go uninterpreted" {
  (needs, rounds) = each((needs_kreyol, 1), (needs_lsch, 3), (Needs {}, 0))
  expect rounds_uninterpreted([0, 2, 2], needs, [elisa, luc], [none, 2]) == rounds
}
