import ./event_file

const header = "name,topics,interpreter,accessible\n"

fn read_list(text: Str, more_lines: Str = "") -> Consultation {
  event = event_file.parse("""
    title: Cabildo
    rounds: 2
    topic: Agua
    topic: Educación, ciencia y cultura
    topic: Salud
    table: 24 | facilitator: Rosa
    interpreter: Elisa | language: Kreyòl
    {more_lines}
    """)
  add_to(event, text)
}

test "wishes are read by name or number, and languages are spelled alike" {
  rows =
    "Ana, salud; 1;3 ,kreyol,yes\n\"Soto, Beto\",\"educacion, ciencia y cultura|1\",no,no\nCai\n"
  expect read_list(header + rows).participants == [
    Participant { name: "Ana", wishes: [2, 0], needs: Needs { access: true, language: "Kreyòl" } },
    Participant { name: "Soto, Beto", wishes: [1, 0] },
    Participant { name: "Cai" },
  ]
}

test "a Chilean spreadsheet's export is read" {
  text = "\u{feff}Accesible;Nombre;Teléfono;Intérprete;Temas\r\nSí;Ñusta;555;;\"2;3\"\r\n;;;;\r\n"
  expect read_list(text).participants
    == [Participant { name: "Ñusta", wishes: [1, 2], needs: Needs { access: true } }]
}

test "a mistake is reported with its line" {
  (row, words) = each(
    (",1,,", "name is missing"),
    ("ANA,,,", "already listed"),
    ("Rosa,,,", "already listed"),
    ("Elisa,,,", "already listed"),
    ("Beto,Vivienda,,", "isn't the name or the number"),
    ("Beto,0,,", "isn't the name or the number"),
    ("Beto,4,,", "isn't the name or the number"),
    ("Beto,,sí,", "write the language"),
    ("Beto,,,maybe", "write yes or no"),
    ("Beto,,,,yes", "more cells than headings"),
    ("\"Beto,,,", "quote"),
  )
  _ = read_list("{header}Ana,,,\n{row}\n") catch mistake {
    expect mistake.line == 3 and mistake.message.contains(words)
    return
  }

  expect false
}

test "a missing or repeated column is refused" {
  text =
    each("name,topics,interpreter,acessible\nAna", "name,nombre,temas,interpreter,accessible\nAna")
  expect read_list(text) fails Mistake { line: some(1), .. }
}

expect read_list(each("", header)) fails Mistake { line: none, message: "nobody is listed" }

test "unless the event says, there's a spare card for every ten people, as far as seats go" {
  (people, more_lines, spares) =
    each((11, "", 2), (22, "", 1), (24, "", 0), (11, "spare cards: 0", 0))
  rows = List.filled_by(people, at => "Person {at}\n").join("")
  expect read_list(header + rows, more_lines).spares_ordered() == spares
}
