import random
import ./event_file
import ./samples { Sketch, needs_access, needs_kreyol }

const header = "name,topics,interpreter,accessible\n"

fn read_list(text: Str, more_lines: Str = "") -> List<Participant> {
  event = event_file.parse("""
    title: Cabildo
    rounds: 2
    topic: Agua
    topic: Educación, ciencia y cultura
    topic: Salud
    table: 24 | facilitator: Rosa
    interpreter: Elisa | language: Kreyòl
    {more_lines}
    """)
  parse(text, event)
}

test "wishes are read by name or number" {
  rows =
    "Ana, salud; 1;3 ,kreyol,yes\n\"Soto, Beto\",\"educacion, ciencia y cultura|1\",no,no\nCai\n"
  expect read_list(header + rows) == [
    Participant { name: "Ana", wishes: [2, 0], needs: Needs { access: true, language: "kreyol" } },
    Participant { name: "Soto, Beto", wishes: [1, 0] },
    Participant { name: "Cai" },
  ]
}

test "a Chilean spreadsheet's export is read" {
  text = "\u{feff}Accesible;Nombre;Teléfono;Intérprete;Temas\r\nSí;Ñusta;555;;\"2;3\"\r\n;;;;\r\n"
  expect read_list(text) == [Participant { name: "Ñusta", wishes: [1, 2], needs: needs_access }]
}

test "a list with semicolons is read though a heading has many commas" {
  text = "nombre;temas;intérprete;accesible;Calle, número, depto, comuna, región, país\nAna;;;x"
  expect read_list(text) == [Participant { name: "Ana", needs: needs_access }]
}

// No later check could notice a need that was lost in reading.
test "needs and wishes read back, however the list is laid out" (sketch: Sketch, seed: Int) {
  event = sketch.event()
  if event.participants.is_empty() { return }

  var rng = random.new(seed), order: List<Size> = [0, 1, 2, 3, 4]
  rng.shuffle(edit order)
  (separator, other_separator) = if rng.chance(0.5) { (",", ";") } else { (";", ",") }
  var rows: List<List<Text>> = [
    [
      one_of(["name", "Nombre"], edit rng),
      one_of(["topics", "TEMAS"], edit rng),
      one_of(["interpreter", "Intérprete", "interprete"], edit rng),
      one_of(["accessible", " accesible"], edit rng),
      one_of(["phone", "\"Date of\nbirth\"", "a{other_separator.repeat(6)} b"], edit rng),
    ],
  ]
  for person in event.participants {
    no = one_of(["", "no", "No ", "-"], edit rng)
    wishes = person.wishes.map(at => one_of(["{at + 1}", "topic {at + 1}"], edit rng))
    rows.push([
      person.name,
      "\"{wishes.join(one_of([";", " | "], edit rng))}\"",
      person.needs.language else no,
      if person.needs.access { one_of(["yes", "Sí", "si", " X"], edit rng) } else { no },
      one_of(["", "555"], edit rng),
    ])
  }

  top = one_of(["", "\u{feff}\n", "{separator.repeat(4)}\n"], edit rng)
  text = top + rows.map(row => order.map(at => row[at]).join(separator)).join("\n")
  expect parse(text, Consultation { ..event, participants: [] }) == event.participants
}

fn one_of(choices: [Text], edit rng: random.Rng) -> Text { choices[rng.below(choices.size)] }

type Slip = commas | semicolons | tabs | quoted_whole | quote_runs_on

test "a slip in a row never loses a person or a need unnoticed" (sketch: Sketch, slip: Slip) {
  event = Consultation { ..sketch.event(), participants: [] }
  people = sketch.event().participants
  if people.size < 2 { return }

  separator = each(",", ";")
  cells = people.map(person => [
    person.name,
    person.wishes.map(at => "{at + 1}").join("|"),
    person.needs.language else "",
    if person.needs.access { "yes" } else { "" },
  ])
  var rows = cells.map(row => row.join(separator))
  match slip {
    :commas => rows[0] = cells[0].join(",")
    :semicolons => rows[0] = cells[0].join(";")
    :tabs => rows[0] = cells[0].join("\t")
    :quoted_whole => rows[0] = "\"{rows[0]}\""
    :quote_runs_on => {
      rows[0] = "\"{rows[0]}"
      rows[1] = rows[1].replace(people[1].name, "{people[1].name}\"")
    }
  }

  listed = parse(header.replace(",", separator) + rows.join("\n"), event) catch mistake {
    expect mistake.line == 2
    return
  }

  expect listed == people
}

test "whole rows in quotes are refused or warned of, with any separator" (sketch: Sketch) {
  people = sketch.event().participants
  if people.is_empty() { return }

  separator = each(",", ";", "\t", "|")
  rows = people.first_items(each(1, 2, 3)).map(person => {
    "{person.name},,{person.needs.language else ""},{if person.needs.access { "yes" } else { "" }}"
  })

  text = "{header}\"{rows.join("\n")}\"\nAna,,,\n".replace(",", separator)
  _ = read_list(text) catch mistake {
    expect mistake.line == 2
    return
  }

  expect warnings(text) is [Mistake { line: some(2), .. }]
}

test "a mistake is reported with its line" {
  (row, words) = each(
    (",1,,", "name is missing"),
    ("ANA,,,", "already listed"),
    ("Rosa,,,", "already listed"),
    ("Elisa,,,", "already listed"),
    ("Beto,Vivienda,,", "isn't the name or the number"),
    ("Beto,0,,", "isn't the name or the number"),
    ("Beto,4,,", "isn't the name or the number"),
    ("Beto,,sí,", "write the language"),
    ("Beto,,,maybe", "write yes or no"),
    ("Beto,,,,yes", "more cells than headings"),
    ("\"Beto,,,", "quote"),
  )
  _ = read_list("{header}Ana,,,\n{row}\n") catch mistake {
    expect mistake.line == 3 and mistake.message.contains(words)
    return
  }

  expect false
}

test "an invisible character makes no new person, topic or language" {
  hidden = each("\u{200b}", "\u{ad}", "\u{2060}", "\u{feff}")
  expect read_list("{header}Ana\nAna{hidden}") fails Mistake { line: some(3), .. }
  expect read_list("{header}Ana\n{hidden},1") fails Mistake { line: some(3), .. }
  expect read_list("{header}Ana", "topic: A{hidden}gua") fails Mistake { line: some(8), .. }
  language = try read_list("{header}Ana,,{hidden} Kreyòl,")[0].needs.language
  expect key_of(language) == key_of("Kreyòl")
}

test "a row with another separator is refused, and not taken for a name" {
  expect read_list("{header}Ana,,,\nBeto;2;Kreyòl;yes\n") fails Mistake { line: some(3), .. }
}

test "a whole row in quotes is refused in a list with bars too" {
  text = "name|topics|interpreter|accessible\nAna|||\n\"Beto||Kreyòl|yes\"\n"
  expect read_list(text) fails Mistake { line: some(3), .. }
}

test "bars in a name are refused only where they could hide a row unnoticed" {
  expect read_list("{header}Ana | Anita | Soto")[0].name == "Ana | Anita | Soto"

  text = "name|topics|interpreter|accessible\n\"Ana|||\nBeto\"|||\n"
  expect read_list(text).size == 1 and warnings(text).size == 1
}

test "a missing or repeated column is refused" {
  text =
    each("name,topics,interpreter,acessible\nAna", "name,nombre,temas,interpreter,accessible\nAna")
  expect read_list(text) fails Mistake { line: some(1), .. }
}

expect read_list(each("", header)) fails Mistake { line: none, message: "nobody is listed" }
