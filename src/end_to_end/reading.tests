// Input that hides something: rows between stray quotes, and direction marks.
import random
import server/scenarios { CommandResult, read_file, run_command, write_file }
import ../samples { Few }
import ./tool { files_in, list_of, refusal, run_on, small_event, small_list, with_tool }

const one_table = "title: Cabildo\nrounds: 1\ntopic: Agua\ntable: 8\n"
const headings = "name,topics,interpreter,accessible,notes"

fn one_table_report(code: Str, participants: Int, shortages: Str = "No shortages.") -> Text {
  neighbors = participants - 1
  """
    Cabildo (plan {code})
    {participants} participants, 1 spare card, 1 table, 1 round

    {shortages}

    Different neighbors per person: {neighbors}.0 on average, from {neighbors} to {neighbors}
    Pairs who meet more than once: 0

    Table 1: 8 seats
      Agua

    """
}

fn quote_warning(first: Int, last: Int) -> Text {
  "table-cards: p.csv:{first}: lines {first} to {last} were read as one row. "
    + "If they are several people, check the quotes\n"
}

const stray_quotes = """
  {headings}
  Ana,,,,"llega tarde
  Beto,,Kreyòl,yes,
  Carla,,,,silla de 18"
  Dora,,,,

  """

test "people between two stray quotes aren't lost without a word" with scenarios {
  with_tool(one_table, () => {
    expect run_on(stray_quotes, "--out cards") == CommandResult {
      exit_code: 0,
      stdout: one_table_report("82401D", 2),
      stderr: quote_warning(2, 4),
    }
  })
}

test "a warning counts CR LF once and blank lines too, and hides no shortage" with scenarios {
  with_tool(one_table, () => {
    list = "{headings}\r\nAna,,,,\r\n\r\nBeto,,Kreyòl,,\"llega tarde,\r\ncon su hija\"\r\n"
      + "Carla,,,,\"agua, salud\"\r\n"
    shortages = "SHORTAGES\n- Beto has no Kreyòl interpreter in round 1. None is listed."
    expect run_on(list, "--out cards") == CommandResult {
      exit_code: 1,
      stdout: one_table_report("3F9E4C", 3, shortages),
      stderr: quote_warning(4, 5)
        + "table-cards: the cards are written, but the report has 1 shortage\n",
    }
  })
}

test "the row of headings can get a warning" with scenarios {
  with_tool(one_table, () => {
    list = "name,topics,interpreter,accessible,\"notes\nAna,,,,silla de 18\"\nBeto,,,,\nCarla,,,,\n"
    expect run_on(list, "--out cards") == CommandResult {
      exit_code: 0,
      stdout: one_table_report("DF2BBE", 2),
      stderr: quote_warning(1, 2),
    }
  })
}

test "only the list's own separator brings a warning" with scenarios {
  with_tool(one_table, () => {
    list = "nombre;temas;intérprete;accesible;notas\nAna;;;;\"agua, salud,\ny vivienda\"\n"
      + "Beto;;;;\"llega tarde\nCarla;;;;silla de 18\"\nDora;;;;\n"
    expect run_on(list, "--out cards") == CommandResult {
      exit_code: 0,
      stdout: one_table_report("1123C0", 3),
      stderr: quote_warning(4, 5),
    }
  })
}

test "a run that's refused gives its error, and no warning" with scenarios {
  with_tool(one_table, () => {
    list = "{headings}\nAna,,,,\"llega tarde,\ncon su hija\"\nBeto,,,maybe,\n"
    expect run_on(list, "--out cards")
      == refusal("p.csv:4: under \"accessible\", write yes or no, and not \"maybe\"")
    expect run_on(stray_quotes + "A\nB\nC\nD\nE\nF\nG\n", "--out cards")
      == refusal("too few seats (8) for 9 participants: add a table or make one larger")

    write_file("report.txt", stray_quotes)
    expect run_command("e.txt report.txt -o .") == refusal("report.txt would be overwritten")
  })
}

test "a run that saves no papers gives no warning" with scenarios {
  with_tool(one_table, () => {
    write_file("cards", "")
    result = run_on(stray_quotes, "--out cards")
    expect result.exit_code == 3 and result.stderr.lines().size == 1
  })
}

table Separator | text: Str {
  comma         | ","
  semicolon     | ";"
  tab           | "\t"
  bar           | "|"
}

// The space keeps a lone CR from pairing with an LF.
const line_breaks: List<Text> = ["\n", "\r\n", "\r "]

// Returns the pieces of a quoted cell in a list with this separator.
fn drawn_cell(separator: Separator, edit rng: random.Rng) -> List<Text> {
  pieces = line_breaks + ["añil", "\"\"", ",", ";", "\t", "|", separator.text]
  List.filled_by(rng.below(5), _ => pieces[rng.below(pieces.size)])
}

test "a row gets a warning just if one cell has a line break and the separator" (
  separator: Separator,
  seed: Int,
) with scenarios {
  var rng = random.new(seed), list = "", warnings = "", line = 1
  for at in 0..=8 {
    ending = if rng.chance(0.5) { "\r\n" } else { "\n" }
    blank_lines = rng.below(3)
    start = if at == 0 { "name,topics,interpreter,accessible," } else { "Person {at},,,," }
    cells = [drawn_cell(separator, edit rng), drawn_cell(separator, edit rng)]
    list.add(ending.repeat(blank_lines) + start.replace(",", separator.text))
    list.add(cells.map(cell => "\"{cell.join("")}\"").join(separator.text) + ending)

    first = line + blank_lines
    last = first + cells.sum(cell => cell.count(piece => line_breaks.has(piece)))
    if cells.any(cell => cell.has(separator.text) and cell.any(piece => line_breaks.has(piece))) {
      warnings.add(quote_warning(first, last))
    }

    line = last + 1
  }

  with_tool(one_table, () => {
    result = run_on(list, "--out cards")
    expect result.exit_code == 0 and result.stdout.contains("\n8 participants,")
    expect result.stderr == warnings
  })
}

type ColumnNumber = Int where 0 <= it <= 4

// One quote opens a cell and another closes one, with whole rows between them.
test "rows that quotes swallow are refused, or their lines are named" (
  rows_before: Few,
  extra_swallowed: Few,
  opened: ColumnNumber,
  closed: ColumnNumber,
  first_column: ColumnNumber,
  separator: Separator,
) with scenarios {
  last_row = rows_before + extra_swallowed + 2
  var rows = List.filled_by(last_row + 2, at => {
    row = if at == 0 { headings } else { "Person {at},1,no,no,tarde" }
    cells = row.split(',').map(cell => copy cell)
    cells[first_column..] + cells[..first_column]
  })

  rows[rows_before][opened].insert(0, "\"")
  rows[last_row][closed].add("\"")
  with_tool(one_table, () => {
    result = run_on(rows.map(row => row.join(separator.text)).join("\n"), "--out cards")
    if result.exit_code == 2 {
      expect read_file("cards/route-cards.html") is none
    } else {
      expect result.stderr.starts_with(quote_warning(rows_before + 1, last_row + 1))
    }
  })
}

const lucs_table = """
  title: Cabildo
  rounds: 2
  topic: Agua
  topic: Salud
  table: 6
  interpreter: Luc | language: Kreyòl
  """

test "a direction mark makes no second person, and costs nobody their interpreter" with scenarios {
  with_tool(lucs_table, () => {
    write_file("p.csv", "{headings}\n\"Soto, Ana\",,,\n\"Soto\u{200e}, Ana\",,,\n")
    expect run_command("e.txt p.csv --out a") == refusal(
      "p.csv:3: \"Soto, Ana\" is already listed. If these are two people, add something to one name"
    )

    expect run_on(list_of(["Ana", "Beto,,Krey\u{200e}òl", "Carla"]), "--out a") == CommandResult {
      exit_code: 0,
      stdout: """
        Cabildo (plan 5C2EC9)
        3 participants, 1 spare card, 1 table, 2 rounds

        No shortages.

        Different neighbors per person: 2.0 on average, from 2 to 2
        Pairs who meet more than once: 3

        Table 1: 6 seats, Luc interprets Kreyòl
          Agua > Salud

        """,
    }
  })
}

const direction_marks =
  "\u{61c}\u{200e}\u{200f}\u{202a}\u{202b}\u{202c}\u{202d}\u{202e}\u{2066}\u{2067}\u{2068}\u{2069}"

// A mark may land anywhere: inside a word, beside a quote or a separator, or within a CR LF.
fn with_marks(text: Str, edit rng: random.Rng) -> Text {
  marks = direction_marks.char_list()
  rate = rng.float()
  var marked = ""
  for character in text.chars {
    if rng.chance(rate) { marked.push_char(marks[rng.below(marks.size)]) }
    marked.push_char(character)
  }

  marked
}

test "direction marks change no paper, report or warning, wherever they are" (seed: Int)
    with scenarios {
  var rng = random.new(seed)
  list = "\u{feff}" + small_list.replace("\n", "\r\n") + "\"Eva,\r\nFlor\",,,\r\n"
  with_tool(() => {
    write_file("p.csv", list)
    fresh = run_command("e.txt p.csv --out a")
    revised = run_command("e.txt p.csv --keep a --out b")
    expect fresh.exit_code == 1 and fresh.stderr.contains("lines 6 to 7 were read as one row")

    write_file("e.txt", with_marks(small_event, edit rng))
    write_file("p.csv", with_marks(list, edit rng))
    expect run_command("e.txt p.csv --out c") == fresh and files_in("c") == files_in("a")
    expect run_command("e.txt p.csv --keep a --out d") == revised
    expect files_in("d") == files_in("b")
  })
}
