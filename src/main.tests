// These tests run the real main on a simulated machine.
import random
import server/scenarios { CommandResult, main_host, read_file, run_command, write_file }
import ./samples { Few, rosters_of, sections_of }
import ./end_to_end/printed_plans {
  Printed, cabildo, cabildo_event, cabildo_room, five_people, ten_people, three_people, two_threes,
  with_printed,
}
import ./end_to_end/tool {
  files_in, headings, list_of, page_names, pages_in, refusal, revised_names, run_on, saved,
  small_event, small_list, with_tool,
}

test "the report is printed and saved" with scenarios {
  with_tool(() => {
    result = run_command("e.txt p.csv --out cards")
    expect result.exit_code == 0 and result.stderr == ""
    expect result.stdout.contains(
      "4 participants, 1 spare card, 2 tables, 2 rounds\n\nNo shortages."
    )
    expect read_file("cards/report.txt") == result.stdout
  })
}

test "a shortage is reported, and exits with 1" with scenarios {
  with_tool(() => {
    write_file("p.csv", small_list.replace("Dalia,,,", "Dalia,,Aymara,"))
    result = run_command("e.txt p.csv --out cards")
    expect result.exit_code == 1
    expect result.stderr == "table-cards: the cards are written, but the report has 1 shortage\n"
    expect result.stdout.contains(
      "- Dalia has no Aymara interpreter in rounds 1, 2. None is listed."
    )
    expect read_file("cards/report.txt") == result.stdout
  })
}

test "a spare card with no seat is enough to exit with 1" with scenarios {
  with_tool(() => {
    write_file("e.txt", small_event.replace("spare cards: 1", "spare cards: 2"))
    result = run_command("e.txt p.csv --out cards")
    expect result.exit_code == 1
    expect result.stdout.contains("SHORTAGES\n- Spare cards: 2 asked for, 1 seated.\n\n")
  })
}

test "an interpreter whom nobody needs doesn't cost the usual spare card" with scenarios {
  with_tool(() => {
    write_file("e.txt", small_event.replace("spare cards: 1", ""))
    write_file("p.csv", small_list.replace("Kreyòl", "") + "Eva")
    result = run_command("e.txt p.csv --out cards")
    expect result.exit_code == 0 and result.stdout.contains("5 participants, 1 spare card,")
  })
}

test "input that can't be planned exits with 2, and writes nothing" with scenarios {
  with_tool(() => {
    expect run_command("e.txt missing -o cards") == refusal("missing: no such file or folder")

    write_file("latin", [u8(0xf1)])
    expect run_command("e.txt latin -o cards").stderr.ends_with("Save it as UTF-8\n")

    write_file("typo", small_event.replace("table: 3\n", "table: tres\n"))
    expect run_command("typo p.csv -o cards") == refusal("typo:6: \"tres\" isn't a whole number")

    write_file("empty", "")
    expect run_command("e.txt empty -o cards") == refusal("empty: nobody is listed")

    write_file("twice", "{small_list}ana")
    expect run_command("e.txt twice -o cards") == refusal(
      "twice:6: \"ana\" is already listed. If these are two people, add something to one name"
    )

    write_file("crowd", "{small_list}Eva\nFlor\nGael")
    expect run_command("e.txt crowd -o cards")
      == refusal("too few seats (6) for 7 participants: add a table or make one larger")

    write_file("long", small_event.replace("rounds: 2", "rounds: 3"))
    expect run_command("long p.csv -o cards")
      == refusal("too few topics (2) for 3 rounds: someone would have to repeat one")
    expect read_file("cards/report.txt") is none
  })
}

const one_table = "title: Cabildo\nrounds: 1\ntopic: Agua\ntable: 8\n"

fn one_table_report(code: Str, participants: Int, shortages: Str = "No shortages.") -> Text {
  neighbors = participants - 1
  """
    Cabildo (plan {code})
    {participants} participants, 1 spare card, 1 table, 1 round

    {shortages}

    Different neighbors per person: {neighbors}.0 on average, from {neighbors} to {neighbors}
    Pairs who meet more than once: 0

    Table 1: 8 seats
      Agua

    """
}

fn quote_warning(first: Int, last: Int) -> Text {
  "table-cards: p.csv:{first}: lines {first} to {last} were read as one row. "
    + "If they are several people, check the quotes\n"
}

const stray_quotes = """
  {headings}
  Ana,,,,"llega tarde
  Beto,,Kreyòl,yes,
  Carla,,,,silla de 18"
  Dora,,,,

  """

test "people between two stray quotes aren't lost without a word" with scenarios {
  with_tool(() => {
    write_file("e.txt", one_table)
    expect run_on(stray_quotes, "--out cards") == CommandResult {
      exit_code: 0,
      stdout: one_table_report("82401D", 2),
      stderr: quote_warning(2, 4),
    }
  })
}

test "a warning counts CR LF once and blank lines too, and hides no shortage" with scenarios {
  with_tool(() => {
    write_file("e.txt", one_table)
    list = "{headings}\r\nAna,,,,\r\n\r\nBeto,,Kreyòl,,\"llega tarde,\r\ncon su hija\"\r\n"
      + "Carla,,,,\"agua, salud\"\r\n"
    shortages = "SHORTAGES\n- Beto has no Kreyòl interpreter in round 1. None is listed."
    expect run_on(list, "--out cards") == CommandResult {
      exit_code: 1,
      stdout: one_table_report("3F9E4C", 3, shortages),
      stderr: quote_warning(4, 5)
        + "table-cards: the cards are written, but the report has 1 shortage\n",
    }
  })
}

test "the row of headings can get a warning" with scenarios {
  with_tool(() => {
    write_file("e.txt", one_table)
    list = "name,topics,interpreter,accessible,\"notes\nAna,,,,silla de 18\"\nBeto,,,,\nCarla,,,,\n"
    expect run_on(list, "--out cards") == CommandResult {
      exit_code: 0,
      stdout: one_table_report("DF2BBE", 2),
      stderr: quote_warning(1, 2),
    }
  })
}

test "only the list's own separator brings a warning" with scenarios {
  with_tool(() => {
    write_file("e.txt", one_table)
    list = "nombre;temas;intérprete;accesible;notas\nAna;;;;\"agua, salud,\ny vivienda\"\n"
      + "Beto;;;;\"llega tarde\nCarla;;;;silla de 18\"\nDora;;;;\n"
    expect run_on(list, "--out cards") == CommandResult {
      exit_code: 0,
      stdout: one_table_report("1123C0", 3),
      stderr: quote_warning(4, 5),
    }
  })
}

test "a run that's refused gives its error, and no warning" with scenarios {
  with_tool(() => {
    write_file("e.txt", one_table)
    expect run_on(
      "{headings}\nAna,,,,\"llega tarde,\ncon su hija\"\nBeto,,,maybe,\n",
      "--out cards",
    ) == refusal("p.csv:4: under \"accessible\", write yes or no, and not \"maybe\"")
    expect run_on(stray_quotes + "A\nB\nC\nD\nE\nF\nG\n", "--out cards")
      == refusal("too few seats (8) for 9 participants: add a table or make one larger")

    write_file("report.txt", stray_quotes)
    expect run_command("e.txt report.txt -o .") == refusal("report.txt would be overwritten")
  })
}

test "a run that saves no papers gives no warning" with scenarios {
  with_tool(() => {
    write_file("e.txt", one_table)
    write_file("cards", "")
    result = run_on(stray_quotes, "--out cards")
    expect result.exit_code == 3 and result.stderr.lines().size == 1
  })
}

table Separator | text: Str {
  comma         | ","
  semicolon     | ";"
  tab           | "\t"
  bar           | "|"
}

// The space keeps a lone CR from pairing with an LF.
const line_breaks: List<Text> = ["\n", "\r\n", "\r "]

// Returns the pieces of a quoted cell in a list with this separator.
fn drawn_cell(separator: Separator, edit rng: random.Rng) -> List<Text> {
  pieces = line_breaks + ["añil", "\"\"", ",", ";", "\t", "|", separator.text]
  List.filled_by(rng.below(5), _ => pieces[rng.below(pieces.size)])
}

test "a row gets a warning just if one cell has a line break and the separator" (
  separator: Separator,
  seed: Int,
) with scenarios {
  var rng = random.new(seed), list = "", warnings = "", line = 1
  for at in 0..=8 {
    ending = if rng.chance(0.5) { "\r\n" } else { "\n" }
    blank_lines = rng.below(3)
    start = if at == 0 { "name,topics,interpreter,accessible," } else { "Person {at},,,," }
    cells = [drawn_cell(separator, edit rng), drawn_cell(separator, edit rng)]
    list.add(ending.repeat(blank_lines) + start.replace(",", separator.text))
    list.add(cells.map(cell => "\"{cell.join("")}\"").join(separator.text) + ending)

    first = line + blank_lines
    last = first + cells.sum(cell => cell.count(piece => line_breaks.has(piece)))
    if cells.any(cell => cell.has(separator.text) and cell.any(piece => line_breaks.has(piece))) {
      warnings.add(quote_warning(first, last))
    }

    line = last + 1
  }

  with_tool(() => {
    write_file("e.txt", one_table)
    result = run_on(list, "--out cards")
    expect result.exit_code == 0 and result.stdout.contains("\n8 participants,")
    expect result.stderr == warnings
  })
}

type ColumnNumber = Int where 0 <= it <= 4

// One quote opens a cell and another closes one, with whole rows between them.
test "rows that quotes swallow are refused, or their lines are named" (
  rows_before: Few,
  extra_swallowed: Few,
  opened: ColumnNumber,
  closed: ColumnNumber,
  first_column: ColumnNumber,
  separator: Separator,
) with scenarios {
  last_row = rows_before + extra_swallowed + 2
  var rows = List.filled_by(last_row + 2, at => {
    row = if at == 0 { headings } else { "Person {at},1,no,no,tarde" }
    cells = row.split(',').map(cell => copy cell)
    cells[first_column..] + cells[..first_column]
  })

  rows[rows_before][opened].insert(0, "\"")
  rows[last_row][closed].add("\"")
  with_tool(() => {
    write_file("e.txt", one_table)
    result = run_on(rows.map(row => row.join(separator.text)).join("\n"), "--out cards")
    if result.exit_code == 2 {
      expect read_file("cards/route-cards.html") is none
    } else {
      expect result.stderr.starts_with(quote_warning(rows_before + 1, last_row + 1))
    }
  })
}

fn saved_rosters() -> List<Text> { rosters_of(saved("cards/facilitator-packs.html")) }

test "each of a table's four rosters shows the table and the plan's code" with scenarios {
  with_tool(() => {
    write_file(
      "e.txt",
      """
        title: Cabildo
        rounds: 4
        topic: Salud
        topic: Vivienda
        topic: Regiones
        topic: Agua
        table: 8
        """,
    )
    list = list_of(["Ana", "Beto", "Carla", "Dora", "Eva", "Fidel", "Gloria", "Hugo"])
    expect run_on(list, "--out cards") == CommandResult {
      exit_code: 0,
      stdout: """
        Cabildo (plan 552B61)
        8 participants, 0 spare cards, 1 table, 4 rounds

        No shortages.

        Different neighbors per person: 7.0 on average, from 7 to 7
        Pairs who meet more than once: 28

        Table 1: 8 seats
          Salud > Vivienda > Regiones > Agua

        """,
    }

    expect saved_rosters().map(roster => copy roster.cut_text(" Asiste").0) == [
      "Ronda 1: Salud (Hoja de notas 1) Mesa 1 · Ronda 1 · Plan 552B61",
      "Ronda 2: Vivienda (Hoja de notas 2) Mesa 1 · Ronda 2 · Plan 552B61",
      "Ronda 3: Regiones (Hoja de notas 3) Mesa 1 · Ronda 3 · Plan 552B61",
      "Ronda 4: Agua (Hoja de notas 4) Mesa 1 · Ronda 4 · Plan 552B61",
    ]
  })
}

test "a roster shows its table's own number, though an earlier table is closed" with scenarios {
  with_tool(() => {
    write_file(
      "e.txt",
      """
        title: Cabildo
        rounds: 2
        print in: English
        topic: Agua
        topic: Salud
        table: 4
        table: 6 | accessible
        """,
    )
    expect run_on(list_of(["Ana,,,yes", "Beto", "Carla"]), "--out cards") == CommandResult {
      exit_code: 0,
      stdout: """
        Cabildo (plan 5ECC22)
        3 participants, 1 spare card, 1 table, 2 rounds

        No shortages.

        Different neighbors per person: 2.0 on average, from 2 to 2
        Pairs who meet more than once: 3

        Table 1: 4 seats
          not needed
        Table 2: 6 seats, accessible
          Agua > Salud

        """,
    }

    expect saved_rosters().map(roster => copy roster.cut_text(" Present").0) == [
      "Round 1: Agua (Note sheet 1) Table 2 · Round 1 · Plan 5ECC22",
      "Round 2: Salud (Note sheet 2) Table 2 · Round 2 · Plan 5ECC22",
    ]
  })
}

// Returns the words at the top of each card or sheet, after the plan's code.
fn tops_of(path: Str) -> List<Text> {
  sections_of(saved(path)).map(words => {
    top = words.trim_prefix("Cabildo Plan 1A710E").cut_text(" Round").0
    copy top.cut_text(" Facilitator").0.trim()
  })
}

test "another order of the rows and other wishes change no paper" with scenarios {
  with_printed(cabildo, () => {
    list = list_of([
      "Juan", "Inés", "Hugo", "Gloria", "Fidel", "Eva", "Dora", "Carla,Agua", "Beto,Regiones",
      "Ana,,,yes",
    ])
    expect run_on(list, "--keep a --out b") == CommandResult {
      exit_code: 0,
      stdout: """
        Cabildo (plan 1A710E)
        10 participants, 2 spare cards, 3 tables, 2 rounds

        No shortages.

        Different neighbors per person: 4.2 on average, from 3 to 5
        Pairs who meet more than once: 3
        First choices granted: 1 of 2
        All choices granted: 1 of 2

        {cabildo_room}

        No changes to print.

        """,
    }

    expect pages_in("b") == pages_in("a") and tops_of("b/reprints.html") == []
  })
}

test "a cancellation replaces two tables' rosters, and a newcomer then takes the seats"
    with scenarios {
  with_printed(cabildo, () => {
    without_beto = ten_people.replace("Beto\n", "")
    expect run_on(without_beto, "--keep a --out c") == CommandResult {
      exit_code: 0,
      stdout: """
        Cabildo (plan 1A710E, revision 2)
        9 participants, 2 spare cards, 3 tables, 2 rounds

        No shortages.

        Different neighbors per person: 3.6 on average, from 3 to 4
        Pairs who meet more than once: 3

        {cabildo_room}

        CHANGES
        Withdraw card: Beto
        Replace rosters: table 1
        Replace rosters: table 3

        """,
    }

    expect tops_of("c/reprints.html") == [", revision 2 Table 1", ", revision 2 Table 3"]
    expect run_on(without_beto + "Zoe,Regiones\n", "--keep c --out d") == CommandResult {
      exit_code: 0,
      stdout: """
        Cabildo (plan 1A710E, revision 3)
        10 participants, 2 spare cards, 3 tables, 2 rounds

        No shortages.

        Different neighbors per person: 4.2 on average, from 3 to 5
        Pairs who meet more than once: 3
        First choices granted: 0 of 1
        All choices granted: 0 of 1

        {cabildo_room}

        CHANGES
        New card: Zoe
        Replace rosters: table 1
        Replace rosters: table 3

        """,
    }

    expect tops_of("d/reprints.html")
      == [", revision 3 Zoe", ", revision 3 Table 1", ", revision 3 Table 3"]
    expect tops_of("d/facilitator-packs.html")[3] == "Table 2"
  })
}

test "a newcomer takes an ordinary spare card's seats, and the other keeps its number"
    with scenarios {
  with_printed(cabildo, () => {
    result = run_on(ten_people + "Zoe,,Kreyòl\n", "--keep a --out e")
    expect result.exit_code == 1 and result.stdout == saved("e/report.txt")
    expect result.stdout == """
      Cabildo (plan 1A710E, revision 2)
      11 participants, 1 spare card, 3 tables, 2 rounds

      SHORTAGES
      - Zoe has no Kreyòl interpreter in rounds 1, 2. There's no suitable seat beside one.
      - Spare cards: 1 asked for, 0 seated.

      Different neighbors per person: 4.5 on average, from 4 to 6
      Pairs who meet more than once: 5

      {cabildo_room}

      CHANGES
      Withdraw spare card: 1
      New card: Zoe
      Replace rosters: table 2

      """
    expect tops_of("e/spare-cards.html") == ["Spare 2 Name:"]
  })
}

test "someone who now needs an accessible table takes the accessible spare card's seats"
    with scenarios {
  with_printed(cabildo, () => {
    result = run_on(ten_people.replace("Hugo", "Hugo,,,yes"), "--keep a --out f")
    expect result.exit_code == 1
    expect result.stdout == """
      Cabildo (plan 1A710E, revision 2)
      10 participants, 1 spare card, 3 tables, 2 rounds

      SHORTAGES
      - Spare cards (accessible): 1 asked for, 0 seated.

      Different neighbors per person: 4.2 on average, from 3 to 5
      Pairs who meet more than once: 3

      {cabildo_room}

      CHANGES
      Withdraw spare card: 2
      Replace card: Hugo
      Replace rosters: table 1
      Replace rosters: table 3

      """
  })
}

test "an interpreter with no table takes a freed seat for a newcomer" with scenarios {
  with_printed(cabildo, () => {
    list = ten_people.replace("Ana", "Zoe,,Kreyòl\nAna").replace("Hugo\nInés\n", "")
    expect run_on(list, "--keep a --out g") == CommandResult {
      exit_code: 0,
      stdout: """
        Cabildo (plan 1A710E, revision 2)
        9 participants, 2 spare cards, 3 tables, 2 rounds

        No shortages.

        Different neighbors per person: 3.6 on average, from 3 to 4
        Pairs who meet more than once: 2

        Table 1: 4 seats, accessible
          Agua > Salud
        Table 2: 4 seats
          Agua > Regiones
        Table 3: 4 seats, Luc interprets Kreyòl
          Regiones > Salud

        CHANGES
        Withdraw card: Hugo
        Withdraw card: Inés
        New card: Zoe
        Replace rosters: table 3

        """,
    }
  })
}

test "a revision that's refused exits with 2, says why and writes nothing" with scenarios {
  with_printed(cabildo, () => {
    afresh = "but a run without --keep plans afresh"
    expect run_on(ten_people + "Ximena\nYerko\nZoe\n", "--keep a --out h")
      == refusal("no room for Zoe, {afresh}")
    expect run_on(ten_people, "--keep none --out h") == refusal("none has no saved plan")
    expect run_on(ten_people, "--keep a --out ./a/")
      == refusal("--out and --keep name the same folder. Write the revision to another")

    main_host().edit_disk(disk => {
      disk.files["torn/plan.json"] = copy disk.files["a/plan.json"][..100]
    })

    expect run_on(ten_people, "--keep torn --out h") == refusal("torn: the saved plan is damaged")

    write_file("e.txt", cabildo_event.replace("spare cards: 1\n", "spare cards: 2\n"))
    expect run_on(ten_people, "--keep a --out h")
      == refusal("the event differs from the saved one, {afresh}")
    expect files_in("h").is_empty()
  })
}

test "comments and spacing don't make another event" with scenarios {
  with_printed(cabildo, () => {
    write_file(
      "e.txt",
      "# Final\n" + cabildo_event.replace(": ", " :   ").replace("\n", "\r\n\r\n"),
    )
    expect run_on(ten_people, "--keep a --out b").stdout.ends_with("No changes to print.\n")
  })
}

test "a language keeps its printed spelling, whoever is now listed first" with scenarios {
  with_printed(cabildo, () => {
    expect run_on(list_of(["Ana,,aymara", "Beto,,AYMARA"]), "--out b").exit_code == 1
    result = run_on(list_of(["Beto,,AYMARA", "Ana,,aymara"]), "--keep b --out c")
    expect result.exit_code == 1 and result.stdout.ends_with("No changes to print.\n")
  })
}

test "an interpreter keeps their printed name and language, however they're now written"
    with scenarios {
  with_tool(() => {
    printed = run_command("e.txt p.csv --out a")
    write_file(
      "e.txt",
      small_event.replace("Elisa | language: Kreyòl", "ELI\u{200b}SA | language: kreyol"),
    )
    expect run_command("e.txt p.csv --keep a --out b")
      == CommandResult { exit_code: 0, stdout: printed.stdout + "\nNo changes to print.\n" }
    expect pages_in("b") == pages_in("a")
  })
}

const unstaffed_event = """
  title: Cabildo
  rounds: 2
  print in: English
  topic: Agua
  topic: Salud
  topic: Regiones
  table: 4
  table: 4
  table: 4
  spare cards: 1

  """

const nine_people = list_of([
  "Ana,,Kreyòl", "Beto,,Kreyòl", "Carla,,Kreyòl", "Dora,,Kreyòl", "Eva", "Fidel", "Gloria", "Hugo",
  "Inés",
])

const three_interpreters = "Luc:Kreyòl Paul:Kreyòl Elisa:Mapudungun"

// The interpreters are separated by spaces, and each is written as name:language.
fn event_with(interpreters: Str, rest: Str = unstaffed_event) -> Text {
  lines = interpreters.words().map(word => "interpreter: {word.replace(":", " | language: ")}\n")
  rest + lines.join("")
}

fn write_event(interpreters: Str, rest: Str = unstaffed_event) {
  write_file("e.txt", event_with(interpreters, rest))
}

// The report while Ana and the other eight sit as they were printed, with no shortage.
fn staffed_report(edition: Str, first_interpreter: Str, ending: Str) -> Text {
  """
    Cabildo (plan E50A3E{edition})
    9 participants, 1 spare card, 3 tables, 2 rounds

    No shortages.

    Different neighbors per person: 3.6 on average, from 3 to 4
    Pairs who meet more than once: 2

    Table 1: 4 seats, {first_interpreter} interprets Kreyòl
      Agua > Regiones
    Table 2: 4 seats, Paul interprets Kreyòl
      Salud > Regiones
    Table 3: 4 seats
      Agua > Salud
    {ending}
    """
}

const idle_elisa = "Elisa (Mapudungun) has no table.\n"

const table_1_changes =
  "\nCHANGES\nReplace card: Beto\nReplace card: Dora\nReplace rosters: table 1\n"

const staffed = Printed {
  event: event_with(three_interpreters),
  list: nine_people,
  report: staffed_report("", "Luc", idle_elisa),
}

test "another order of the interpreters, and an idle one who cancels, change no paper"
    with scenarios {
  with_printed(staffed, () => {
    write_event("Paul:Kreyòl Luc:Kreyòl")
    expect run_on(nine_people, "--keep a --out b") == CommandResult {
      exit_code: 0,
      stdout: staffed_report("", "Luc", "\nNo changes to print.\n"),
    }

    expect pages_in("b") == pages_in("a") and not saved("b/plan.json").contains("Elisa")
  })
}

test "a colleague takes over, and the papers name her in his place" with scenarios {
  with_printed(staffed, () => {
    write_event("Paul:Kreyòl Elisa:Mapudungun Marie:Kreyòl")
    expect run_on(nine_people, "--keep a --out c") == CommandResult {
      exit_code: 0,
      stdout: staffed_report(", revision 2", "Marie", idle_elisa + table_1_changes),
    }

    for name in page_names {
      expect saved("c/{name}").replace(", revision 2", "")
        == saved("a/{name}").replace("Luc", "Marie")
    }
  })
}

test "with nobody to take over, the listeners are warned, until someone steps in" with scenarios {
  with_printed(staffed, () => {
    write_event("Paul:Kreyòl Elisa:Mapudungun")
    result = run_on(nine_people, "--keep a --out d")
    expect result.exit_code == 1
    expect result.stdout == """
      Cabildo (plan E50A3E, revision 2)
      9 participants, 1 spare card, 3 tables, 2 rounds

      SHORTAGES
      - Beto has no Kreyòl interpreter in round 2. There's no suitable seat beside one.
      - Dora has no Kreyòl interpreter in rounds 1, 2. There's no suitable seat beside one.

      Different neighbors per person: 3.6 on average, from 3 to 4
      Pairs who meet more than once: 2

      Table 1: 4 seats
        Agua > Regiones
      Table 2: 4 seats, Paul interprets Kreyòl
        Salud > Regiones
      Table 3: 4 seats
        Agua > Salud
      Elisa (Mapudungun) has no table.

      CHANGES
      Replace card: Beto
      Replace card: Dora
      Replace rosters: table 1

      """
    reprints = sections_of(saved("d/reprints.html"))
    warning = "No interpreter (Kreyòl). Please tell the organizers."
    expect reprints.map(paper => paper.count(warning)) == [1, 2, 3]
    expect revised_names.all(name => not saved("d/{name}").contains("Luc"))

    write_event("Paul:Kreyòl Elisa:Kreyòl")
    expect run_on(nine_people, "--keep d --out f") == CommandResult {
      exit_code: 0,
      stdout: staffed_report(", revision 3", "Elisa", table_1_changes),
    }
  })
}

test "listeners move to another interpreter, if there are seats" with scenarios {
  with_printed(staffed, () => {
    write_event("Paul:Kreyòl Elisa:Mapudungun")
    list = nine_people.replace("Carla,,Kreyòl\n", "").replace("Inés\n", "")
    expect run_on(list, "--keep a --out g") == CommandResult {
      exit_code: 0,
      stdout: """
        Cabildo (plan E50A3E, revision 2)
        7 participants, 1 spare card, 3 tables, 2 rounds

        No shortages.

        Different neighbors per person: 2.0 on average, from 1 to 3
        Pairs who meet more than once: 4
        Alone in round 2: Gloria, at table 1

        Table 1: 4 seats
          Agua > Regiones
        Table 2: 4 seats, Paul interprets Kreyòl
          Salud > Regiones
        Table 3: 4 seats
          Agua > Salud
        Elisa (Mapudungun) has no table.

        CHANGES
        Withdraw card: Carla
        Withdraw card: Inés
        Replace card: Beto
        Replace card: Dora
        Replace rosters: table 1
        Replace rosters: table 2
        Replace rosters: table 3

        """,
    }
  })
}

test "a new interpreter takes a seat for someone who needs them" with scenarios {
  with_printed(staffed, () => {
    write_event("{three_interpreters} Marco:LSCh")
    result = run_on(nine_people.replace("Eva", "Eva,,LSCh"), "--keep a --out h")
    expect result.exit_code == 1
    expect result.stdout == """
      Cabildo (plan E50A3E, revision 2)
      9 participants, 0 spare cards, 3 tables, 2 rounds

      SHORTAGES
      - Spare cards: 1 asked for, 0 seated.

      Different neighbors per person: 3.6 on average, from 3 to 4
      Pairs who meet more than once: 2

      Table 1: 4 seats, Luc interprets Kreyòl
        Agua > Regiones
      Table 2: 4 seats, Paul interprets Kreyòl
        Salud > Regiones
      Table 3: 4 seats, Marco interprets LSCh
        Agua > Salud
      Elisa (Mapudungun) has no table.

      CHANGES
      Withdraw spare card: 1
      Replace card: Eva
      Replace rosters: table 3

      """
  })
}

test "another change to the event is still refused" with scenarios {
  with_printed(staffed, () => {
    larger = unstaffed_event.replace("Regiones\ntable: 4", "Regiones\ntable: 5")
    write_event("Paul:Kreyòl Elisa:Mapudungun Marie:Kreyòl", larger)
    expect run_on(nine_people, "--keep a --out i")
      == refusal("the event differs from the saved one, but a run without --keep plans afresh")
    expect files_in("i").is_empty()
  })
}

test "a spare card is replaced if its interpreter is, and withdrawn if he only cancels"
    with scenarios {
  with_tool(() => {
    rest = "title: T\nrounds: 1\ntopic: Agua\ntable: 4\nspare cards: 1 | language: kreyol\nspare cards: 1\n"
    write_event("Luc:Kreyòl", rest)
    expect run_on(list_of(["Ana"]), "--out a").exit_code == 0

    write_event("Marie:KREYOL", rest)
    swapped = run_on(list_of(["Ana"]), "--keep a --out b")
    expect swapped.exit_code == 0
    expect swapped.stdout.ends_with("CHANGES\nReplace card: Reserva 1\nReplace rosters: table 1\n")
    expect saved("b/spare-cards.html").replace(", revisión 2", "")
      == saved("a/spare-cards.html").replace("Luc", "Marie")

    write_event("", rest)
    canceled = run_on(list_of(["Ana"]), "--keep b --out c")
    expect canceled.exit_code == 1
    expect canceled.stdout.contains("SHORTAGES\n- Spare cards (Kreyòl): 1 asked for, 0 seated.\n\n")
    expect canceled.stdout.ends_with("CHANGES\nWithdraw spare card: 1\nReplace rosters: table 1\n")
    expect sections_of(saved("c/spare-cards.html")) == sections_of(saved("a/spare-cards.html"))[1..]

    write_event("Luc:Kreyòl", rest)
    expect run_on(list_of(["Ana"]), "--keep c --out d").stdout.ends_with("No changes to print.\n")
  })
}

const shared_table = "title: T\nrounds: 1\ntopic: Agua\ntable: 4\nspare cards: 0\n"
const two_listeners = list_of(["Ana,,Kreyòl", "Beto,,LSCh"])

test "interpreters who share a table keep their printed order, until one of them changes"
    with scenarios {
  with_tool(() => {
    write_event("Luc:Kreyòl Elisa:LSCh", shared_table)
    expect run_on(two_listeners, "--out a").exit_code == 0

    write_event("Elisa:LSCh Luc:Kreyòl", shared_table)
    for options in ["--keep a --out b", "--keep b --out c"] {
      expect run_on(two_listeners, options).stdout.ends_with("No changes to print.\n")
    }

    expect pages_in("c") == pages_in("a")

    write_event("Marco:LSCh Luc:Kreyòl", shared_table)
    expect run_on(two_listeners, "--keep c --out d").exit_code == 0
    expect saved("d/reprints.html").contains("Marco (LSCh) · Intérprete: Luc (Kreyòl)")
  })
}

// This was written before interpreters could change, for Luc and Elisa at one table.
const earlier_saved_plan: List<Text> = [
  `{"sha256":"12900feed9a7a000fd95009ad762eadaea678d842b6d1bba01d1bd875a699f67","plan":{"event"`,
  `:{"title":"T","print_in":"spanish","rounds":1,"topics":[{"name":"Agua"}],"tables":[{"seats":`,
  `4,"is_accessible":false}],"interpreters":[{"name":"Luc","language":"Kreyòl"},{"name":"Elisa"`,
  `,"language":"LSCh"}],"participants":[{"name":"Ana","wishes":[],"needs":{"access":false,"lang`,
  `uage":"Kreyòl"}},{"name":"Beto","wishes":[],"needs":{"access":false,"language":"LSCh"}}],"sp`,
  `are_orders":[{"count":0,"needs":{"access":false},"is_optional":false}]},"draft":{"guests":[{`,
  `"needs":{"access":false,"language":"Kreyòl"},"route":[0]},{"needs":{"access":false,"language`,
  `":"LSCh"},"route":[0]}],"agendas":[[0]],"stations":[0,0]},"edition":{"code":"64D70B","revisi`,
  `on":1,"cards":[{"serial":0,"revision":1},{"serial":1,"revision":1}],"rosters":[1]}}}`,
]

test "a plan that an earlier version saved can be revised" with scenarios {
  with_tool(() => {
    write_file("plan.json", earlier_saved_plan.join(""))
    write_event("Elisa:LSCh Luc:Kreyòl", shared_table)
    expect run_on(two_listeners, "--keep . --out b").stdout.ends_with("No changes to print.\n")
    expect saved("b/facilitator-packs.html").contains("Luc (Kreyòl) · Intérprete: Elisa (LSCh)")

    write_event("Elisa:LSCh Marie:Kreyòl", shared_table)
    expect run_on(two_listeners, "--keep . --out c").stdout
      .ends_with("CHANGES\nReplace card: Ana\nReplace rosters: table 1\n")
  })
}

const lucs_table = """
  title: Cabildo
  rounds: 2
  topic: Agua
  topic: Salud
  table: 6
  interpreter: Luc | language: Kreyòl
  """

test "a direction mark makes no second person, and costs nobody their interpreter" with scenarios {
  with_tool(() => {
    write_file("e.txt", lucs_table)
    write_file("p.csv", "{headings}\n\"Soto, Ana\",,,\n\"Soto\u{200e}, Ana\",,,\n")
    expect run_command("e.txt p.csv --out a") == refusal(
      "p.csv:3: \"Soto, Ana\" is already listed. If these are two people, add something to one name"
    )

    expect run_on(list_of(["Ana", "Beto,,Krey\u{200e}òl", "Carla"]), "--out a") == CommandResult {
      exit_code: 0,
      stdout: """
        Cabildo (plan 5C2EC9)
        3 participants, 1 spare card, 1 table, 2 rounds

        No shortages.

        Different neighbors per person: 2.0 on average, from 2 to 2
        Pairs who meet more than once: 3

        Table 1: 6 seats, Luc interprets Kreyòl
          Agua > Salud

        """,
    }
  })
}

const direction_marks =
  "\u{61c}\u{200e}\u{200f}\u{202a}\u{202b}\u{202c}\u{202d}\u{202e}\u{2066}\u{2067}\u{2068}\u{2069}"

// A mark may land anywhere: inside a word, beside a quote or a separator, or within a CR LF.
fn with_marks(text: Str, edit rng: random.Rng) -> Text {
  marks = direction_marks.char_list()
  rate = rng.float()
  var marked = ""
  for character in text.chars {
    if rng.chance(rate) { marked.push_char(marks[rng.below(marks.size)]) }
    marked.push_char(character)
  }

  marked
}

test "direction marks change no paper, report or warning, wherever they are" (seed: Int)
    with scenarios {
  var rng = random.new(seed)
  list = "\u{feff}" + small_list.replace("\n", "\r\n") + "\"Eva,\r\nFlor\",,,\r\n"
  with_tool(() => {
    write_file("p.csv", list)
    fresh = run_command("e.txt p.csv --out a")
    revised = run_command("e.txt p.csv --keep a --out b")
    expect fresh.exit_code == 1 and fresh.stderr.contains("lines 6 to 7 were read as one row")

    write_file("e.txt", with_marks(small_event, edit rng))
    write_file("p.csv", with_marks(list, edit rng))
    expect run_command("e.txt p.csv --out c") == fresh and files_in("c") == files_in("a")
    expect run_command("e.txt p.csv --keep a --out d") == revised
    expect files_in("d") == files_in("b")
  })
}

test "the report names those whom cancellations leave alone, and it's no shortage" with scenarios {
  with_tool(() => {
    write_file("e.txt", two_threes)
    expect run_on(five_people, "--out a").exit_code == 0
    expect run_on(three_people, "--keep a --out b") == CommandResult {
      exit_code: 0,
      stdout: """
        Cabildo (plan 7616CE, revision 2)
        3 participants, 1 spare card, 2 tables, 2 rounds

        No shortages.

        Different neighbors per person: 1.3 on average, from 1 to 2
        Pairs who meet more than once: 0
        Alone in round 1: Carla, at table 2
        Alone in round 2: Ana Soto, at table 1

        Table 1: 3 seats
          Agua > Salud
        Table 2: 3 seats
          Agua > Salud

        CHANGES
        Withdraw card: Dora
        Withdraw card: Eva
        Replace rosters: table 1
        Replace rosters: table 2

        """,
    }
  })
}
