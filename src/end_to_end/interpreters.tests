// Revising a plan with --keep, when its interpreters have changed.
import server/scenarios { CommandResult, run_command, write_file }
import ../samples { sections_of }
import ./printed_plans { Printed, with_printed }
import ./tool {
  files_in, list_of, page_names, pages_in, refusal, revised_names, run_on, saved, small_event,
  with_tool,
}

const unstaffed_event = """
  title: Cabildo
  rounds: 2
  print in: English
  topic: Agua
  topic: Salud
  topic: Regiones
  table: 4
  table: 4
  table: 4
  spare cards: 1

  """

const nine_people = list_of([
  "Ana,,Kreyòl", "Beto,,Kreyòl", "Carla,,Kreyòl", "Dora,,Kreyòl", "Eva", "Fidel", "Gloria", "Hugo",
  "Inés",
])

const three_interpreters = "Luc:Kreyòl Paul:Kreyòl Elisa:Mapudungun"

// The interpreters are separated by spaces, and each is written as name:language.
fn event_with(interpreters: Str, rest: Str = unstaffed_event) -> Text {
  lines = interpreters.words().map(word => "interpreter: {word.replace(":", " | language: ")}\n")
  rest + lines.join("")
}

fn write_event(interpreters: Str, rest: Str = unstaffed_event) {
  write_file("e.txt", event_with(interpreters, rest))
}

// The report while Ana and the other eight sit as they were printed, with no shortage.
fn staffed_report(edition: Str, first_interpreter: Str, ending: Str) -> Text {
  """
    Cabildo (plan E50A3E{edition})
    9 participants, 1 spare card, 3 tables, 2 rounds

    No shortages.

    Different neighbors per person: 3.6 on average, from 3 to 4
    Pairs who meet more than once: 2

    Table 1: 4 seats, {first_interpreter} interprets Kreyòl
      Agua > Regiones
    Table 2: 4 seats, Paul interprets Kreyòl
      Salud > Regiones
    Table 3: 4 seats
      Agua > Salud
    {ending}
    """
}

const idle_elisa = "Elisa (Mapudungun) has no table.\n"

const table_1_changes =
  "\nCHANGES\nReplace card: Beto\nReplace card: Dora\nReplace rosters: table 1\n"

const staffed = Printed {
  event: event_with(three_interpreters),
  list: nine_people,
  report: staffed_report("", "Luc", idle_elisa),
}

test "another order of the interpreters, and an idle one who cancels, change no paper"
    with scenarios {
  with_printed(staffed, () => {
    write_event("Paul:Kreyòl Luc:Kreyòl")
    expect run_on(nine_people, "--keep a --out b") == CommandResult {
      exit_code: 0,
      stdout: staffed_report("", "Luc", "\nNo changes to print.\n"),
    }

    expect pages_in("b") == pages_in("a") and not saved("b/plan.json").contains("Elisa")
  })
}

test "an interpreter keeps their printed name and language, however they're now written"
    with scenarios {
  with_tool(() => {
    printed = run_command("e.txt p.csv --out a")
    write_file(
      "e.txt",
      small_event.replace("Elisa | language: Kreyòl", "ELI\u{200b}SA | language: kreyol"),
    )
    expect run_command("e.txt p.csv --keep a --out b")
      == CommandResult { exit_code: 0, stdout: printed.stdout + "\nNo changes to print.\n" }
    expect pages_in("b") == pages_in("a")
  })
}

test "a colleague takes over, and the papers name her in his place" with scenarios {
  with_printed(staffed, () => {
    write_event("Paul:Kreyòl Elisa:Mapudungun Marie:Kreyòl")
    expect run_on(nine_people, "--keep a --out c") == CommandResult {
      exit_code: 0,
      stdout: staffed_report(", revision 2", "Marie", idle_elisa + table_1_changes),
    }

    for name in page_names {
      expect saved("c/{name}").replace(", revision 2", "")
        == saved("a/{name}").replace("Luc", "Marie")
    }
  })
}

test "with nobody to take over, the listeners are warned, until someone steps in" with scenarios {
  with_printed(staffed, () => {
    write_event("Paul:Kreyòl Elisa:Mapudungun")
    result = run_on(nine_people, "--keep a --out d")
    expect result.exit_code == 1
    expect result.stdout == """
      Cabildo (plan E50A3E, revision 2)
      9 participants, 1 spare card, 3 tables, 2 rounds

      SHORTAGES
      - Beto has no Kreyòl interpreter in round 2. There's no suitable seat beside one.
      - Dora has no Kreyòl interpreter in rounds 1, 2. There's no suitable seat beside one.

      Different neighbors per person: 3.6 on average, from 3 to 4
      Pairs who meet more than once: 2

      Table 1: 4 seats
        Agua > Regiones
      Table 2: 4 seats, Paul interprets Kreyòl
        Salud > Regiones
      Table 3: 4 seats
        Agua > Salud
      Elisa (Mapudungun) has no table.

      CHANGES
      Replace card: Beto
      Replace card: Dora
      Replace rosters: table 1

      """
    reprints = sections_of(saved("d/reprints.html"))
    warning = "No interpreter (Kreyòl). Please tell the organizers."
    expect reprints.map(paper => paper.count(warning)) == [1, 2, 3]
    expect revised_names.all(name => not saved("d/{name}").contains("Luc"))

    write_event("Paul:Kreyòl Elisa:Kreyòl")
    expect run_on(nine_people, "--keep d --out f") == CommandResult {
      exit_code: 0,
      stdout: staffed_report(", revision 3", "Elisa", table_1_changes),
    }
  })
}

test "listeners move to another interpreter, if there are seats" with scenarios {
  with_printed(staffed, () => {
    write_event("Paul:Kreyòl Elisa:Mapudungun")
    list = nine_people.replace("Carla,,Kreyòl\n", "").replace("Inés\n", "")
    expect run_on(list, "--keep a --out g") == CommandResult {
      exit_code: 0,
      stdout: """
        Cabildo (plan E50A3E, revision 2)
        7 participants, 1 spare card, 3 tables, 2 rounds

        No shortages.

        Different neighbors per person: 2.0 on average, from 1 to 3
        Pairs who meet more than once: 4
        Alone in round 2: Gloria, at table 1

        Table 1: 4 seats
          Agua > Regiones
        Table 2: 4 seats, Paul interprets Kreyòl
          Salud > Regiones
        Table 3: 4 seats
          Agua > Salud
        Elisa (Mapudungun) has no table.

        CHANGES
        Withdraw card: Carla
        Withdraw card: Inés
        Replace card: Beto
        Replace card: Dora
        Replace rosters: table 1
        Replace rosters: table 2
        Replace rosters: table 3

        """,
    }
  })
}

test "a new interpreter takes a seat for someone who needs them" with scenarios {
  with_printed(staffed, () => {
    write_event("{three_interpreters} Marco:LSCh")
    result = run_on(nine_people.replace("Eva", "Eva,,LSCh"), "--keep a --out h")
    expect result.exit_code == 1
    expect result.stdout == """
      Cabildo (plan E50A3E, revision 2)
      9 participants, 0 spare cards, 3 tables, 2 rounds

      SHORTAGES
      - Spare cards: 1 asked for, 0 seated.

      Different neighbors per person: 3.6 on average, from 3 to 4
      Pairs who meet more than once: 2

      Table 1: 4 seats, Luc interprets Kreyòl
        Agua > Regiones
      Table 2: 4 seats, Paul interprets Kreyòl
        Salud > Regiones
      Table 3: 4 seats, Marco interprets LSCh
        Agua > Salud
      Elisa (Mapudungun) has no table.

      CHANGES
      Withdraw spare card: 1
      Replace card: Eva
      Replace rosters: table 3

      """
  })
}

test "another change to the event is still refused" with scenarios {
  with_printed(staffed, () => {
    larger = unstaffed_event.replace("Regiones\ntable: 4", "Regiones\ntable: 5")
    write_event("Paul:Kreyòl Elisa:Mapudungun Marie:Kreyòl", larger)
    expect run_on(nine_people, "--keep a --out i")
      == refusal("the event differs from the saved one, but a run without --keep plans afresh")
    expect files_in("i").is_empty()
  })
}

test "a spare card is replaced if its interpreter is, and withdrawn if he only cancels"
    with scenarios {
  with_tool(() => {
    rest = "title: T\nrounds: 1\ntopic: Agua\ntable: 4\nspare cards: 1 | language: kreyol\nspare cards: 1\n"
    write_event("Luc:Kreyòl", rest)
    expect run_on(list_of(["Ana"]), "--out a").exit_code == 0

    write_event("Marie:KREYOL", rest)
    swapped = run_on(list_of(["Ana"]), "--keep a --out b")
    expect swapped.exit_code == 0
    expect swapped.stdout.ends_with("CHANGES\nReplace card: Reserva 1\nReplace rosters: table 1\n")
    expect saved("b/spare-cards.html").replace(", revisión 2", "")
      == saved("a/spare-cards.html").replace("Luc", "Marie")

    write_event("", rest)
    canceled = run_on(list_of(["Ana"]), "--keep b --out c")
    expect canceled.exit_code == 1
    expect canceled.stdout.contains("SHORTAGES\n- Spare cards (Kreyòl): 1 asked for, 0 seated.\n\n")
    expect canceled.stdout.ends_with("CHANGES\nWithdraw spare card: 1\nReplace rosters: table 1\n")
    expect sections_of(saved("c/spare-cards.html")) == sections_of(saved("a/spare-cards.html"))[1..]

    write_event("Luc:Kreyòl", rest)
    expect run_on(list_of(["Ana"]), "--keep c --out d").stdout.ends_with("No changes to print.\n")
  })
}

test "a swap and then a cancellation each list just the papers that they change" with scenarios {
  rest = """
    title: Cabildo
    rounds: 2
    topic: Agua
    topic: Salud
    table: 6
    spare cards: 1 | language: Kreyòl
    spare cards: 1

    """
  list = list_of(["Ana", "Beto", "Carla"])
  with_tool(event_with("Luc:Kreyòl", rest), () => {
    expect run_on(list, "--out a") == CommandResult {
      exit_code: 0,
      stdout: """
        Cabildo (plan 2AF861)
        3 participants, 2 spare cards, 1 table, 2 rounds

        No shortages.

        Different neighbors per person: 2.0 on average, from 2 to 2
        Pairs who meet more than once: 3

        Table 1: 6 seats, Luc interprets Kreyòl
          Agua > Salud

        """,
    }

    write_event("Marie:KREYOL", rest)
    expect run_on(list, "--keep a --out b") == CommandResult {
      exit_code: 0,
      stdout: """
        Cabildo (plan 2AF861, revision 2)
        3 participants, 2 spare cards, 1 table, 2 rounds

        No shortages.

        Different neighbors per person: 2.0 on average, from 2 to 2
        Pairs who meet more than once: 3

        Table 1: 6 seats, Marie interprets Kreyòl
          Agua > Salud

        CHANGES
        Replace card: Reserva 1
        Replace rosters: table 1

        """,
    }

    write_event("", rest)
    expect run_on(list, "--keep b --out c") == CommandResult {
      exit_code: 1,
      stdout: """
        Cabildo (plan 2AF861, revision 3)
        3 participants, 1 spare card, 1 table, 2 rounds

        SHORTAGES
        - Spare cards (Kreyòl): 1 asked for, 0 seated.

        Different neighbors per person: 2.0 on average, from 2 to 2
        Pairs who meet more than once: 3

        Table 1: 6 seats
          Agua > Salud

        CHANGES
        Withdraw spare card: 1
        Replace rosters: table 1

        """,
      stderr: "table-cards: the cards are written, but the report has 1 shortage\n",
    }

    write_event("Marie:KREYOL", rest)
    expect run_on(list, "--keep a --out a --replace")
      == refusal("--out and --keep name the same folder. Write the revision to another")
  })
}

const shared_table = "title: T\nrounds: 1\ntopic: Agua\ntable: 4\nspare cards: 0\n"
const two_listeners = list_of(["Ana,,Kreyòl", "Beto,,LSCh"])

test "interpreters who share a table keep their printed order, until one of them changes"
    with scenarios {
  with_tool(() => {
    write_event("Luc:Kreyòl Elisa:LSCh", shared_table)
    expect run_on(two_listeners, "--out a").exit_code == 0

    write_event("Elisa:LSCh Luc:Kreyòl", shared_table)
    for options in ["--keep a --out b", "--keep b --out c"] {
      expect run_on(two_listeners, options).stdout.ends_with("No changes to print.\n")
    }

    expect pages_in("c") == pages_in("a")

    write_event("Marco:LSCh Luc:Kreyòl", shared_table)
    expect run_on(two_listeners, "--keep c --out d").exit_code == 0
    expect saved("d/reprints.html").contains("Marco (LSCh) · Intérprete: Luc (Kreyòl)")
  })
}

// This was written before interpreters could change, for Luc and Elisa at one table.
const earlier_saved_plan: List<Text> = [
  `{"sha256":"12900feed9a7a000fd95009ad762eadaea678d842b6d1bba01d1bd875a699f67","plan":{"event"`,
  `:{"title":"T","print_in":"spanish","rounds":1,"topics":[{"name":"Agua"}],"tables":[{"seats":`,
  `4,"is_accessible":false}],"interpreters":[{"name":"Luc","language":"Kreyòl"},{"name":"Elisa"`,
  `,"language":"LSCh"}],"participants":[{"name":"Ana","wishes":[],"needs":{"access":false,"lang`,
  `uage":"Kreyòl"}},{"name":"Beto","wishes":[],"needs":{"access":false,"language":"LSCh"}}],"sp`,
  `are_orders":[{"count":0,"needs":{"access":false},"is_optional":false}]},"draft":{"guests":[{`,
  `"needs":{"access":false,"language":"Kreyòl"},"route":[0]},{"needs":{"access":false,"language`,
  `":"LSCh"},"route":[0]}],"agendas":[[0]],"stations":[0,0]},"edition":{"code":"64D70B","revisi`,
  `on":1,"cards":[{"serial":0,"revision":1},{"serial":1,"revision":1}],"rosters":[1]}}}`,
]

test "a plan that an earlier version saved can be revised" with scenarios {
  with_tool(() => {
    write_file("plan.json", earlier_saved_plan.join(""))
    write_event("Elisa:LSCh Luc:Kreyòl", shared_table)
    expect run_on(two_listeners, "--keep . --out b").stdout.ends_with("No changes to print.\n")
    expect saved("b/facilitator-packs.html").contains("Luc (Kreyòl) · Intérprete: Elisa (LSCh)")

    write_event("Elisa:LSCh Marie:Kreyòl", shared_table)
    expect run_on(two_listeners, "--keep . --out c").stdout
      .ends_with("CHANGES\nReplace card: Ana\nReplace rosters: table 1\n")
  })
}
