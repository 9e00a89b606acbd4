const minimal = "title: Cabildo\nrounds: 1\ntopic: Agua\ntable: 4\n"

test "every kind of line is read" {
  text = """
    \u{feff}# A comment
    Title:  Cabildo: primera jornada\r
    rounds: 2
    print in: English

    topic: Agua | question: ¿De quién es?
    topic: Salud
    table: 8 | accessible | facilitator: Rosa  Paillal
    table: 6
    interpreter: Elisa | language: Mapudungun
    spare cards: 3
    spare cards: 1 | language: Mapudungun | accessible
    """
  expect parse(text) == Consultation {
    title: "Cabildo: primera jornada",
    print_in: :english,
    rounds: 2,
    topics: [Topic { name: "Agua", question: "¿De quién es?" }, Topic { name: "Salud" }],
    tables: [
      Table { seats: 8, is_accessible: true, facilitator: "Rosa Paillal" },
      Table { seats: 6 },
    ],
    interpreters: [Interpreter { name: "Elisa", language: "Mapudungun" }],
    spare_orders: [
      SpareOrder { count: 3 },
      SpareOrder { count: 1, needs: Needs { access: true, language: "Mapudungun" } },
    ],
  }
}

test "a mistake is reported with its line" {
  (line, words) = each(
    ("mesa: 4", "has to begin with one of"),
    ("rounds: 2", "already a \"rounds\" line"),
    ("table 4", "has to begin with one of"),
    ("table:", "needs a colon and a value"),
    ("table: 0", "at least 1"),
    ("table: eight", "isn't a whole number"),
    ("table: 99999999999", "too large"),
    ("table: 4 | acessible", "It has: accessible, facilitator"),
    ("table: 4 | accessible: no", "by itself"),
    ("table: 4 | facilitator", "needs a colon and a value"),
    ("table: 4 | facilitator: A | facilitator: B", "given twice"),
    ("spare cards: -1", "at least 0"),
    ("topic: AGUA", "already listed"),
    ("interpreter: Elisa", "add the interpreter's language"),
    ("print in: French", "Spanish or English"),
  )
  _ = parse("{minimal}{line}") catch mistake {
    expect mistake.line == 5 and mistake.message.contains(words)
    return
  }

  expect false
}

test "any line may end with any of Unicode's line breaks" {
  lines = ["title: Cabildo", "# A comment", "rounds: 1", "topic: Agua", "topic: Salud", "table: 4"]
  line_break = each("\r\n", "\r", "\u{b}", "\u{c}", "\u{85}", "\u{2028}", "\u{2029}")
  at = each(1..6)
  text = lines[..at].join("\n") + line_break + lines[at..].join("\n")
  expect parse(text) == parse(lines.join("\n"))
  expect parse("{text}\ntable: 0") fails Mistake { line: some(7), .. }
}

test "a line separator doesn't give one table's access to another" {
  text = "{minimal}table: 8 | facilitator: Rosa\u{2028}table: 6 | accessible"
  expect parse(text).tables.map(table => table.is_accessible) == [false, false, true]
}

test "one person can't have two jobs" {
  text = "{minimal}table: 4 | facilitator: Rosa\ninterpreter: ROSA | language: LSCh"
  expect parse(text) fails Mistake { line: some(6), .. }
}

test "the title, the rounds, a topic and a table are required" {
  keyword = each("title", "rounds", "topic", "table")
  expect parse(minimal.replace(keyword, "#")) fails Mistake { line: none, .. }
}
