// Reads the attendance list, a CSV file with a row for each participant.
import csv
import ./consultation { Consultation, Needs, Participant, Topic }
import ./input { Mistake, Names, key_of, tidy }

// Every column is required, so that a misspelled heading can't hide anyone's needs.
table Column  | spanish: Str {
  name        | "nombre"
  topics      | "temas"
  interpreter | "intérprete"
  accessible  | "accesible"
}

fn Column.is_headed(self, key: Str) -> Bool { key == @name or key == key_of(@spanish) }

// The event has the topics that people may wish for, and the staff whose names they can't have.
pub fn parse(text: Str, event: Consultation) -> List<Participant> {
  participants = read_participants(text, event) catch csv.ParseError(e) { fail invalid_csv(e) }
  if participants.is_empty() { fail Mistake { line: none, message: "nobody is listed" } }
  participants
}

fn invalid_csv(error: csv.ParseError) -> Mistake {
  Mistake { line: error.line, message: "{error.kind.message()}" }
}

// Two stray quotes make one cell of all the rows between them. A comment of several lines can look
// just the same, so these are only possible mistakes.
pub fn warnings(text: Str) -> List<Mistake> {
  separator = separator_of(text)

  // Quotes may hold a lone CR, which an editor shows as a new line, but the reader doesn't count.
  unix = text.replace("\r\n", "\n").replace("\r", "\n")
  var reader = csv.reader(unix, separator), found = List<Mistake>()
  while (reader.next() catch e { fail invalid_csv(e) }) {
    if reader.row.any(cell => cell.has('\n') and cell.has(separator)) {
      first = reader.line
      last = first + reader.row.sum(cell => cell.count("\n"))
      advice = "If they are several people, check the quotes"
      found.push(Mistake {
        line: first,
        message: "lines {first} to {last} were read as one row. {advice}",
      })
    }
  }

  found
}

fn read_participants(text: Str, event: Consultation) -> List<Participant> {
  separator = separator_of(text)
  var reader = csv.reader(text, separator)
  header = read_header(edit reader) else return []
  positions = Column.all.map(column => find_column(header, column, reader.line))

  var names = staff_names(event), participants = List<Participant>()
  while reader.next() {
    row = Row { line: reader.line, cells: reader.row.map(cell => tidy(cell)), positions }
    last_filled = row.cells.find_last_where(cell => not cell.is_empty()) else continue
    if last_filled >= header.size { fail row.mistake("there are more cells than headings") }

    if reader.row.get(positions[Int(Column.name)]) is some(name)
        and looks_like_a_row(name, separator) {
      fail row.mistake("the name looks like a whole row. Check its separators and quotes")
    }

    participant = row.participant(event.topics)
    names.add(participant.name, row.line)
    participants.push(participant)
  }

  participants
}

// Returns the keys of the first row that isn't blank.
fn read_header(edit reader: csv.Reader) -> List<Text>? {
  while reader.next() {
    header = reader.row.map(heading => key_of(heading))
    if header.any(heading => not heading.is_empty()) { return header }
  }

  none
}

// The separator is the one that reveals the most columns, since any cell may hold the others.
fn separator_of(text: Str) -> csv.Separator {
  separators: [csv.Separator] = [',', ';', '\t', '|']
  separators.max_by(separator => {
    var reader = csv.reader(text, separator)
    header = (read_header(edit reader) catch csv.ParseError(_) { none }) else return 0
    Column.all.count(column => header.any(heading => column.is_headed(heading)))
  }) else panic("there are separators")
}

// A row with the wrong separator or a stray quote ends up in one cell, and would pass for the name
// of someone with no needs. One comma is ordinary, as in "Soto, Beto". Bars only count in a
// list that they separate, and on one line, since several lines get a warning.
fn looks_like_a_row(name: Str, separator: csv.Separator) -> Bool {
  name.bytes.count(byte => byte is ',' | ';' | '\t') > 1
    or (separator == '|' and name.count("|") > 1 and not name.has('\n'))
}

fn find_column(header: [Text], column: Column, line: Int) -> Size {
  if header.count(heading => column.is_headed(heading)) == 1 {
    return header.find_where(heading => column.is_headed(heading)) else panic("there's one")
  }

  fail Mistake {
    line,
    message: "one column has to be headed \"{column.name}\" or \"{column.spanish}\"",
  }
}

fn staff_names(event: Consultation) -> Names {
  var names = Names()
  for name in event.tables.filter_map(table => table.facilitator) { names.add(name, none) }
  for interpreter in event.interpreters { names.add(interpreter.name, none) }
  names
}

type Row { line: Int, cells: List<Text>, positions: [Size] }

fn Row.mistake(self, take message: Text) -> Mistake { Mistake { line: @line, message } }

// A row may leave off blank cells at its end.
fn Row.cell(self, column: Column) -> Str { @cells.get(@positions[Int(column)]) else "" }

fn Row.participant(self, topics: [Topic]) -> Participant {
  name = @cell(:name)
  if key_of(name).is_empty() { fail @mistake("the name is missing") }

  access = yes_or_no(@cell(:accessible))
    else fail @mistake("under \"accessible\", write yes or no, and not \"{@cell(:accessible)}\"")
  language: Text? = match yes_or_no(@cell(:interpreter)) {
    none => @cell(:interpreter)
    some(false) => none
    some(true) => fail @mistake("under \"interpreter\", write the language")
  }

  Participant { name, wishes: @wishes(topics), needs: Needs { access, language } }
}

fn yes_or_no(cell: Str) -> Bool? {
  match key_of(cell) {
    "yes" | "si" | "x" => true
    "no" | "-" | "" => false
    else => none
  }
}

fn Row.wishes(self, topics: [Topic]) -> List<Size> {
  var wishes = List<Size>()
  for wish in @cell(:topics).replace("|", ";").split(';') {
    if wish.is_blank() { continue }
    wishes.push_unique(
      find_topic(topics, wish.trim())
        else fail @mistake("\"{wish.trim()}\" isn't the name or the number of a topic")
    )
  }

  wishes
}

fn find_topic(topics: [Topic], wish: Str) -> Size? {
  key = key_of(wish)
  if topics.find_where(topic => key_of(topic.name) == key) is some(at) { return at }
  number = try wish.to_int()
  if 1 <= number <= topics.size { number - 1 } else { none }
}
