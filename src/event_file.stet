// Reads the event file, which lists all but the participants. Each line is `keyword: value`, and
// may go on with options, as in `table: 8 | accessible | facilitator: Rosa Paillal`.
import unicode
import ./consultation {
  Consultation, Count, Interpreter, Needs, PositiveCount, PrintLanguage, SpareOrder, Table, Topic,
}
import ./input { Mistake, Names, key_of, tidy }

pub fn parse(text: Str) -> Consultation {
  var event = Consultation { rounds: 1, topics: [], tables: [] }
  var names = Names(), seen = Set<Keyword>()
  for at, written in lines_of(text.trim_prefix("\u{feff}")) {
    content = tidy(written)
    if content.is_empty() or content.starts_with("#") { continue }

    line = parse_line(content, at + 1)
    if not seen.add(line.keyword) and not line.keyword.can_repeat {
      fail line.mistake("there's already a \"{line.keyword.text}\" line")
    }

    line.apply(edit event, edit names)
  }

  for keyword in Keyword.all {
    if keyword.is_required and not seen.has(keyword) {
      fail Mistake { line: none, message: "there's no \"{keyword.text}\" line" }
    }
  }

  event
}

// Splits wherever an editor may show a new line, which `Str.lines` doesn't.
fn lines_of(text: Str) -> List<Text> {
  unix = text.replace("\r\n", "\n")
  lines = unicode.split_where(unix, c => c is '\n'..='\r' | '\u{85}' | '\u{2028}' | '\u{2029}')
  lines.map(line => copy line)
}

table Keyword | text: Str     | is_required: Bool | can_repeat: Bool | options: [Option] {
  title       | "title"       | true              | false            | []
  rounds      | "rounds"      | true              | false            | []
  print_in    | "print in"    | false             | false            | []
  topic       | "topic"       | true              | true             | [:question]
  table       | "table"       | true              | true             | [:accessible, :facilitator]
  interpreter | "interpreter" | false             | true             | [:language]
  spare_cards | "spare cards" | false             | true             | [:accessible, :language]
}

type Option = accessible | facilitator | language | question

type Line { number: Int, keyword: Keyword, value: Text, options: Map<Option, Text> = Map() }

fn Line.mistake(self, take message: Text) -> Mistake { Mistake { line: @number, message } }

// Splits `name: value`. The value is empty if there's no colon.
fn name_and_value(field: Str) -> (Text, Text) {
  (name, value) = field.cut(':')
  (key_of(name), tidy(value else ""))
}

fn parse_line(content: Str, number: Int) -> Line {
  fields = content.split('|').list()
  (name, value) = name_and_value(fields[0])
  keyword = Keyword.all.first_where(keyword => keyword.text == name) else {
    choices = Keyword.all.map(keyword => keyword.text).join(", ")
    fail Mistake { line: number, message: "a line has to begin with one of: {choices}" }
  }

  var line = Line { number, keyword, value }
  if line.value.is_empty() {
    fail line.mistake("\"{keyword.text}\" needs a colon and a value")
  }

  for field in fields[1..] { line.add_option(field) }
  line
}

fn Line.add_option(edit self, field: Str) {
  (name, value) = name_and_value(field)
  option = @keyword.options.first_where(option => option.name == name) else {
    choices = @keyword.options.map(option => option.name).join(", ")
    hint = if choices.is_empty() { "It has none" } else { "It has: {choices}" }
    fail @mistake("\"{tidy(field)}\" isn't an option of \"{@keyword.text}\". {hint}")
  }

  if @options.has(option) { fail @mistake("\"{name}\" is given twice") }
  if option == :accessible {
    // Otherwise `accessible: no` would make a table accessible.
    if not value.is_empty() {
      fail @mistake("write \"accessible\" by itself, or leave it out")
    }
  } else if value.is_empty() {
    fail @mistake("\"{name}\" needs a colon and a value")
  }

  @options[option] = value
}

fn Line.apply(self, edit event: Consultation, edit names: Names) {
  is_accessible = @options.has(:accessible)
  match @keyword {
    :title => event.title = @value
    :rounds => event.rounds = @count(1)
    :print_in => event.print_in = PrintLanguage.from_name(key_of(@value))
      else fail @mistake("the cards can be printed in Spanish or English")
    :topic => {
      if event.topics.any(topic => key_of(topic.name) == key_of(@value)) {
        fail @mistake("the topic \"{@value}\" is already listed")
      }

      event.topics.push(Topic { name: @value, question: @options.get(:question) })
    }
    :table => {
      facilitator = @options.get(:facilitator)
      if facilitator is some(name) { names.add(name, @number) }
      event.tables.push(Table { seats: @count(1), is_accessible, facilitator })
    }
    :interpreter => {
      language = @options.get(:language)
        else fail @mistake("add the interpreter's language, as in \"| language: Mapudungun\"")
      names.add(@value, @number)
      event.interpreters.push(Interpreter { name: @value, language })
    }
    :spare_cards => {
      needs = Needs { access: is_accessible, language: @options.get(:language) }
      event.spare_orders.push(SpareOrder { count: @count(0), needs })
    }
  }
}

fn Line.count(self, least: Int) -> Count {
  claim if succeeds { result >= least }

  number = @value.to_int() else fail @mistake("\"{@value}\" isn't a whole number")
  if number < least {
    fail @mistake("\"{@keyword.text}\" has to be at least {least}")
  }

  Count.of(number) else fail @mistake("{number} is too large")
}
