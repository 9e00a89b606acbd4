// These tests run the real main on a simulated machine.
import random
import server/scenarios { CommandResult, read_file, run_command, write_file }
import ./samples { Few, rosters_of }
import ./end_to_end/tool {
  files_in, headings, list_of, refusal, run_on, saved, small_event, small_list, with_tool,
}

test "the report is printed and saved" with scenarios {
  with_tool(() => {
    result = run_command("e.txt p.csv --out cards")
    expect result.exit_code == 0 and result.stderr == ""
    expect result.stdout.contains(
      "4 participants, 1 spare card, 2 tables, 2 rounds\n\nNo shortages."
    )
    expect read_file("cards/report.txt") == result.stdout
  })
}

test "a shortage is reported, and exits with 1" with scenarios {
  with_tool(() => {
    write_file("p.csv", small_list.replace("Dalia,,,", "Dalia,,Aymara,"))
    result = run_command("e.txt p.csv --out cards")
    expect result.exit_code == 1
    expect result.stderr == "table-cards: the cards are written, but the report has 1 shortage\n"
    expect result.stdout.contains(
      "- Dalia has no Aymara interpreter in rounds 1, 2. None is listed."
    )
    expect read_file("cards/report.txt") == result.stdout
  })
}

test "a spare card with no seat is enough to exit with 1" with scenarios {
  with_tool(() => {
    write_file("e.txt", small_event.replace("spare cards: 1", "spare cards: 2"))
    result = run_command("e.txt p.csv --out cards")
    expect result.exit_code == 1
    expect result.stdout.contains("SHORTAGES\n- Spare cards: 2 asked for, 1 seated.\n\n")
  })
}

test "an interpreter whom nobody needs doesn't cost the usual spare card" with scenarios {
  with_tool(() => {
    write_file("e.txt", small_event.replace("spare cards: 1", ""))
    write_file("p.csv", small_list.replace("Kreyòl", "") + "Eva")
    result = run_command("e.txt p.csv --out cards")
    expect result.exit_code == 0 and result.stdout.contains("5 participants, 1 spare card,")
  })
}

test "input that can't be planned exits with 2, and writes nothing" with scenarios {
  with_tool(() => {
    expect run_command("e.txt missing -o cards") == refusal("missing: no such file or folder")

    write_file("latin", [u8(0xf1)])
    expect run_command("e.txt latin -o cards").stderr.ends_with("Save it as UTF-8\n")

    write_file("typo", small_event.replace("table: 3\n", "table: tres\n"))
    expect run_command("typo p.csv -o cards") == refusal("typo:6: \"tres\" isn't a whole number")

    write_file("empty", "")
    expect run_command("e.txt empty -o cards") == refusal("empty: nobody is listed")

    write_file("twice", "{small_list}ana")
    expect run_command("e.txt twice -o cards") == refusal(
      "twice:6: \"ana\" is already listed. If these are two people, add something to one name"
    )

    write_file("crowd", "{small_list}Eva\nFlor\nGael")
    expect run_command("e.txt crowd -o cards")
      == refusal("too few seats (6) for 7 participants: add a table or make one larger")

    write_file("long", small_event.replace("rounds: 2", "rounds: 3"))
    expect run_command("long p.csv -o cards")
      == refusal("too few topics (2) for 3 rounds: someone would have to repeat one")
    expect read_file("cards/report.txt") is none
  })
}

const one_table = "title: Cabildo\nrounds: 1\ntopic: Agua\ntable: 8\n"

fn one_table_report(code: Str, participants: Int, shortages: Str = "No shortages.") -> Text {
  neighbors = participants - 1
  """
    Cabildo (plan {code})
    {participants} participants, 1 spare card, 1 table, 1 round

    {shortages}

    Different neighbors per person: {neighbors}.0 on average, from {neighbors} to {neighbors}
    Pairs who meet more than once: 0

    Table 1: 8 seats
      Agua

    """
}

fn quote_warning(first: Int, last: Int) -> Text {
  "table-cards: p.csv:{first}: lines {first} to {last} were read as one row. "
    + "If they are several people, check the quotes\n"
}

const stray_quotes = """
  {headings}
  Ana,,,,"llega tarde
  Beto,,Kreyòl,yes,
  Carla,,,,silla de 18"
  Dora,,,,

  """

test "people between two stray quotes aren't lost without a word" with scenarios {
  with_tool(() => {
    write_file("e.txt", one_table)
    expect run_on(stray_quotes, "--out cards") == CommandResult {
      exit_code: 0,
      stdout: one_table_report("82401D", 2),
      stderr: quote_warning(2, 4),
    }
  })
}

test "a warning counts CR LF once and blank lines too, and hides no shortage" with scenarios {
  with_tool(() => {
    write_file("e.txt", one_table)
    list = "{headings}\r\nAna,,,,\r\n\r\nBeto,,Kreyòl,,\"llega tarde,\r\ncon su hija\"\r\n"
      + "Carla,,,,\"agua, salud\"\r\n"
    shortages = "SHORTAGES\n- Beto has no Kreyòl interpreter in round 1. None is listed."
    expect run_on(list, "--out cards") == CommandResult {
      exit_code: 1,
      stdout: one_table_report("3F9E4C", 3, shortages),
      stderr: quote_warning(4, 5)
        + "table-cards: the cards are written, but the report has 1 shortage\n",
    }
  })
}

test "the row of headings can get a warning" with scenarios {
  with_tool(() => {
    write_file("e.txt", one_table)
    list = "name,topics,interpreter,accessible,\"notes\nAna,,,,silla de 18\"\nBeto,,,,\nCarla,,,,\n"
    expect run_on(list, "--out cards") == CommandResult {
      exit_code: 0,
      stdout: one_table_report("DF2BBE", 2),
      stderr: quote_warning(1, 2),
    }
  })
}

test "only the list's own separator brings a warning" with scenarios {
  with_tool(() => {
    write_file("e.txt", one_table)
    list = "nombre;temas;intérprete;accesible;notas\nAna;;;;\"agua, salud,\ny vivienda\"\n"
      + "Beto;;;;\"llega tarde\nCarla;;;;silla de 18\"\nDora;;;;\n"
    expect run_on(list, "--out cards") == CommandResult {
      exit_code: 0,
      stdout: one_table_report("1123C0", 3),
      stderr: quote_warning(4, 5),
    }
  })
}

test "a run that's refused gives its error, and no warning" with scenarios {
  with_tool(() => {
    write_file("e.txt", one_table)
    expect run_on(
      "{headings}\nAna,,,,\"llega tarde,\ncon su hija\"\nBeto,,,maybe,\n",
      "--out cards",
    ) == refusal("p.csv:4: under \"accessible\", write yes or no, and not \"maybe\"")
    expect run_on(stray_quotes + "A\nB\nC\nD\nE\nF\nG\n", "--out cards")
      == refusal("too few seats (8) for 9 participants: add a table or make one larger")

    write_file("report.txt", stray_quotes)
    expect run_command("e.txt report.txt -o .") == refusal("report.txt would be overwritten")
  })
}

test "a run that saves no papers gives no warning" with scenarios {
  with_tool(() => {
    write_file("e.txt", one_table)
    write_file("cards", "")
    result = run_on(stray_quotes, "--out cards")
    expect result.exit_code == 3 and result.stderr.lines().size == 1
  })
}

table Separator | text: Str {
  comma         | ","
  semicolon     | ";"
  tab           | "\t"
  bar           | "|"
}

// The space keeps a lone CR from pairing with an LF.
const line_breaks: List<Text> = ["\n", "\r\n", "\r "]

// Returns the pieces of a quoted cell in a list with this separator.
fn drawn_cell(separator: Separator, edit rng: random.Rng) -> List<Text> {
  pieces = line_breaks + ["añil", "\"\"", ",", ";", "\t", "|", separator.text]
  List.filled_by(rng.below(5), _ => pieces[rng.below(pieces.size)])
}

test "a row gets a warning just if one cell has a line break and the separator" (
  separator: Separator,
  seed: Int,
) with scenarios {
  var rng = random.new(seed), list = "", warnings = "", line = 1
  for at in 0..=8 {
    ending = if rng.chance(0.5) { "\r\n" } else { "\n" }
    blank_lines = rng.below(3)
    start = if at == 0 { "name,topics,interpreter,accessible," } else { "Person {at},,,," }
    cells = [drawn_cell(separator, edit rng), drawn_cell(separator, edit rng)]
    list.add(ending.repeat(blank_lines) + start.replace(",", separator.text))
    list.add(cells.map(cell => "\"{cell.join("")}\"").join(separator.text) + ending)

    first = line + blank_lines
    last = first + cells.sum(cell => cell.count(piece => line_breaks.has(piece)))
    if cells.any(cell => cell.has(separator.text) and cell.any(piece => line_breaks.has(piece))) {
      warnings.add(quote_warning(first, last))
    }

    line = last + 1
  }

  with_tool(() => {
    write_file("e.txt", one_table)
    result = run_on(list, "--out cards")
    expect result.exit_code == 0 and result.stdout.contains("\n8 participants,")
    expect result.stderr == warnings
  })
}

type ColumnNumber = Int where 0 <= it <= 4

// One quote opens a cell and another closes one, with whole rows between them.
test "rows that quotes swallow are refused, or their lines are named" (
  rows_before: Few,
  extra_swallowed: Few,
  opened: ColumnNumber,
  closed: ColumnNumber,
  first_column: ColumnNumber,
  separator: Separator,
) with scenarios {
  last_row = rows_before + extra_swallowed + 2
  var rows = List.filled_by(last_row + 2, at => {
    row = if at == 0 { headings } else { "Person {at},1,no,no,tarde" }
    cells = row.split(',').map(cell => copy cell)
    cells[first_column..] + cells[..first_column]
  })

  rows[rows_before][opened].insert(0, "\"")
  rows[last_row][closed].add("\"")
  with_tool(() => {
    write_file("e.txt", one_table)
    result = run_on(rows.map(row => row.join(separator.text)).join("\n"), "--out cards")
    if result.exit_code == 2 {
      expect read_file("cards/route-cards.html") is none
    } else {
      expect result.stderr.starts_with(quote_warning(rows_before + 1, last_row + 1))
    }
  })
}

fn saved_rosters() -> List<Text> { rosters_of(saved("cards/facilitator-packs.html")) }

test "each of a table's four rosters shows the table and the plan's code" with scenarios {
  with_tool(() => {
    write_file(
      "e.txt",
      """
        title: Cabildo
        rounds: 4
        topic: Salud
        topic: Vivienda
        topic: Regiones
        topic: Agua
        table: 8
        """,
    )
    list = list_of(["Ana", "Beto", "Carla", "Dora", "Eva", "Fidel", "Gloria", "Hugo"])
    expect run_on(list, "--out cards") == CommandResult {
      exit_code: 0,
      stdout: """
        Cabildo (plan 552B61)
        8 participants, 0 spare cards, 1 table, 4 rounds

        No shortages.

        Different neighbors per person: 7.0 on average, from 7 to 7
        Pairs who meet more than once: 28

        Table 1: 8 seats
          Salud > Vivienda > Regiones > Agua

        """,
    }

    expect saved_rosters().map(roster => copy roster.cut_text(" Asiste").0) == [
      "Ronda 1: Salud (Hoja de notas 1) Mesa 1 · Ronda 1 · Plan 552B61",
      "Ronda 2: Vivienda (Hoja de notas 2) Mesa 1 · Ronda 2 · Plan 552B61",
      "Ronda 3: Regiones (Hoja de notas 3) Mesa 1 · Ronda 3 · Plan 552B61",
      "Ronda 4: Agua (Hoja de notas 4) Mesa 1 · Ronda 4 · Plan 552B61",
    ]
  })
}

test "a roster shows its table's own number, though an earlier table is closed" with scenarios {
  with_tool(() => {
    write_file(
      "e.txt",
      """
        title: Cabildo
        rounds: 2
        print in: English
        topic: Agua
        topic: Salud
        table: 4
        table: 6 | accessible
        """,
    )
    expect run_on(list_of(["Ana,,,yes", "Beto", "Carla"]), "--out cards") == CommandResult {
      exit_code: 0,
      stdout: """
        Cabildo (plan 5ECC22)
        3 participants, 1 spare card, 1 table, 2 rounds

        No shortages.

        Different neighbors per person: 2.0 on average, from 2 to 2
        Pairs who meet more than once: 3

        Table 1: 4 seats
          not needed
        Table 2: 6 seats, accessible
          Agua > Salud

        """,
    }

    expect saved_rosters().map(roster => copy roster.cut_text(" Present").0) == [
      "Round 1: Agua (Note sheet 1) Table 2 · Round 1 · Plan 5ECC22",
      "Round 2: Salud (Note sheet 2) Table 2 · Round 2 · Plan 5ECC22",
    ]
  })
}

const lucs_table = """
  title: Cabildo
  rounds: 2
  topic: Agua
  topic: Salud
  table: 6
  interpreter: Luc | language: Kreyòl
  """

test "a direction mark makes no second person, and costs nobody their interpreter" with scenarios {
  with_tool(() => {
    write_file("e.txt", lucs_table)
    write_file("p.csv", "{headings}\n\"Soto, Ana\",,,\n\"Soto\u{200e}, Ana\",,,\n")
    expect run_command("e.txt p.csv --out a") == refusal(
      "p.csv:3: \"Soto, Ana\" is already listed. If these are two people, add something to one name"
    )

    expect run_on(list_of(["Ana", "Beto,,Krey\u{200e}òl", "Carla"]), "--out a") == CommandResult {
      exit_code: 0,
      stdout: """
        Cabildo (plan 5C2EC9)
        3 participants, 1 spare card, 1 table, 2 rounds

        No shortages.

        Different neighbors per person: 2.0 on average, from 2 to 2
        Pairs who meet more than once: 3

        Table 1: 6 seats, Luc interprets Kreyòl
          Agua > Salud

        """,
    }
  })
}

const direction_marks =
  "\u{61c}\u{200e}\u{200f}\u{202a}\u{202b}\u{202c}\u{202d}\u{202e}\u{2066}\u{2067}\u{2068}\u{2069}"

// A mark may land anywhere: inside a word, beside a quote or a separator, or within a CR LF.
fn with_marks(text: Str, edit rng: random.Rng) -> Text {
  marks = direction_marks.char_list()
  rate = rng.float()
  var marked = ""
  for character in text.chars {
    if rng.chance(rate) { marked.push_char(marks[rng.below(marks.size)]) }
    marked.push_char(character)
  }

  marked
}

test "direction marks change no paper, report or warning, wherever they are" (seed: Int)
    with scenarios {
  var rng = random.new(seed)
  list = "\u{feff}" + small_list.replace("\n", "\r\n") + "\"Eva,\r\nFlor\",,,\r\n"
  with_tool(() => {
    write_file("p.csv", list)
    fresh = run_command("e.txt p.csv --out a")
    revised = run_command("e.txt p.csv --keep a --out b")
    expect fresh.exit_code == 1 and fresh.stderr.contains("lines 6 to 7 were read as one row")

    write_file("e.txt", with_marks(small_event, edit rng))
    write_file("p.csv", with_marks(list, edit rng))
    expect run_command("e.txt p.csv --out c") == fresh and files_in("c") == files_in("a")
    expect run_command("e.txt p.csv --keep a --out d") == revised
    expect files_in("d") == files_in("b")
  })
}
