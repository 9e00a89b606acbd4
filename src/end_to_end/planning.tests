// A fresh plan's report, rosters and exit code, and whole plans for a few rooms.
import server/scenarios { CommandResult, read_file, run_command, write_file }
import ../samples { rosters_of }
import ./tool { list_of, refusal, run_on, saved, small_event, small_list, with_tool }

test "the report is printed and saved" with scenarios {
  with_tool(() => {
    result = run_command("e.txt p.csv --out cards")
    expect result.exit_code == 0 and result.stderr == ""
    expect result.stdout.contains(
      "4 participants, 1 spare card, 2 tables, 2 rounds\n\nNo shortages."
    )
    expect read_file("cards/report.txt") == result.stdout
  })
}

test "a shortage is reported, and exits with 1" with scenarios {
  with_tool(() => {
    write_file("p.csv", small_list.replace("Dalia,,,", "Dalia,,Aymara,"))
    result = run_command("e.txt p.csv --out cards")
    expect result.exit_code == 1
    expect result.stderr == "table-cards: the cards are written, but the report has 1 shortage\n"
    expect result.stdout.contains(
      "- Dalia has no Aymara interpreter in rounds 1, 2. None is listed."
    )
    expect read_file("cards/report.txt") == result.stdout
  })
}

test "a spare card with no seat is enough to exit with 1" with scenarios {
  with_tool(() => {
    write_file("e.txt", small_event.replace("spare cards: 1", "spare cards: 2"))
    result = run_command("e.txt p.csv --out cards")
    expect result.exit_code == 1
    expect result.stdout.contains("SHORTAGES\n- Spare cards: 2 asked for, 1 seated.\n\n")
  })
}

test "an interpreter whom nobody needs doesn't cost the usual spare card" with scenarios {
  with_tool(() => {
    write_file("e.txt", small_event.replace("spare cards: 1", ""))
    write_file("p.csv", small_list.replace("Kreyòl", "") + "Eva")
    result = run_command("e.txt p.csv --out cards")
    expect result.exit_code == 0 and result.stdout.contains("5 participants, 1 spare card,")
  })
}

test "input that can't be planned exits with 2, and writes nothing" with scenarios {
  with_tool(() => {
    expect run_command("e.txt missing -o cards") == refusal("missing: no such file or folder")

    write_file("latin", [u8(0xf1)])
    expect run_command("e.txt latin -o cards").stderr.ends_with("Save it as UTF-8\n")

    write_file("typo", small_event.replace("table: 3\n", "table: tres\n"))
    expect run_command("typo p.csv -o cards") == refusal("typo:6: \"tres\" isn't a whole number")

    write_file("empty", "")
    expect run_command("e.txt empty -o cards") == refusal("empty: nobody is listed")

    write_file("twice", "{small_list}ana")
    expect run_command("e.txt twice -o cards") == refusal(
      "twice:6: \"ana\" is already listed. If these are two people, add something to one name"
    )

    write_file("crowd", "{small_list}Eva\nFlor\nGael")
    expect run_command("e.txt crowd -o cards")
      == refusal("too few seats (6) for 7 participants: add a table or make one larger")

    write_file("long", small_event.replace("rounds: 2", "rounds: 3"))
    expect run_command("long p.csv -o cards")
      == refusal("too few topics (2) for 3 rounds: someone would have to repeat one")
    expect read_file("cards/report.txt") is none
  })
}

fn saved_rosters() -> List<Text> { rosters_of(saved("cards/facilitator-packs.html")) }

test "each of a table's four rosters shows the table and the plan's code" with scenarios {
  event = """
    title: Cabildo
    rounds: 4
    topic: Salud
    topic: Vivienda
    topic: Regiones
    topic: Agua
    table: 8
    """
  with_tool(event, () => {
    list = list_of(["Ana", "Beto", "Carla", "Dora", "Eva", "Fidel", "Gloria", "Hugo"])
    expect run_on(list, "--out cards") == CommandResult {
      exit_code: 0,
      stdout: """
        Cabildo (plan 552B61)
        8 participants, 0 spare cards, 1 table, 4 rounds

        No shortages.

        Different neighbors per person: 7.0 on average, from 7 to 7
        Pairs who meet more than once: 28

        Table 1: 8 seats
          Salud > Vivienda > Regiones > Agua

        """,
    }

    expect saved_rosters().map(roster => copy roster.cut_text(" Asiste").0) == [
      "Ronda 1: Salud (Hoja de notas 1) Mesa 1 · Ronda 1 · Plan 552B61",
      "Ronda 2: Vivienda (Hoja de notas 2) Mesa 1 · Ronda 2 · Plan 552B61",
      "Ronda 3: Regiones (Hoja de notas 3) Mesa 1 · Ronda 3 · Plan 552B61",
      "Ronda 4: Agua (Hoja de notas 4) Mesa 1 · Ronda 4 · Plan 552B61",
    ]
  })
}

test "a roster shows its table's own number, though an earlier table is closed" with scenarios {
  event = """
    title: Cabildo
    rounds: 2
    print in: English
    topic: Agua
    topic: Salud
    table: 4
    table: 6 | accessible
    """
  with_tool(event, () => {
    expect run_on(list_of(["Ana,,,yes", "Beto", "Carla"]), "--out cards") == CommandResult {
      exit_code: 0,
      stdout: """
        Cabildo (plan 5ECC22)
        3 participants, 1 spare card, 1 table, 2 rounds

        No shortages.

        Different neighbors per person: 2.0 on average, from 2 to 2
        Pairs who meet more than once: 3

        Table 1: 4 seats
          not needed
        Table 2: 6 seats, accessible
          Agua > Salud

        """,
    }

    expect saved_rosters().map(roster => copy roster.cut_text(" Present").0) == [
      "Round 1: Agua (Note sheet 1) Table 2 · Round 1 · Plan 5ECC22",
      "Round 2: Salud (Note sheet 2) Table 2 · Round 2 · Plan 5ECC22",
    ]
  })
}

test "two accessible tables stay open, so that those who need them have company" with scenarios {
  event = """
    title: Cabildo
    rounds: 2
    print in: English
    topic: Agua
    topic: Salud
    table: 4
    table: 4
    table: 4 | accessible
    table: 4 | accessible
    spare cards: 0
    """
  list = list_of([
    "Ana,,,yes", "Beto,,,yes", "Carla,,,yes", "Dora,,,yes", "Eva", "Fidel", "Gloria", "Hugo",
    "Inés", "Juan", "Karen", "Luis",
  ])
  with_tool(event, () => {
    expect run_on(list, "--out a") == CommandResult {
      exit_code: 0,
      stdout: """
        Cabildo (plan 74987F)
        12 participants, 0 spare cards, 3 tables, 2 rounds

        No shortages.

        Different neighbors per person: 5.5 on average, from 5 to 6
        Pairs who meet more than once: 3

        Table 1: 4 seats
          Agua > Salud
        Table 2: 4 seats
          not needed
        Table 3: 4 seats, accessible
          Agua > Salud
        Table 4: 4 seats, accessible
          Agua > Salud

        """,
    }
  })
}

test "others take the free seats at an interpreter's table" with scenarios {
  event = """
    title: Cabildo
    rounds: 2
    print in: English
    topic: Agua
    topic: Salud
    table: 9
    table: 6
    interpreter: Luc | language: Kreyòl
    spare cards: 0
    """
  list = list_of([
    "Ana,,Kreyòl", "Beto,,Kreyòl", "Carla,,Kreyòl", "Dora,,Kreyòl", "Eva", "Fidel", "Gloria",
    "Hugo", "Inés", "Juan", "Karen",
  ])
  with_tool(event, () => {
    expect run_on(list, "--out a") == CommandResult {
      exit_code: 0,
      stdout: """
        Cabildo (plan 8589ED)
        11 participants, 0 spare cards, 2 tables, 2 rounds

        No shortages.

        Different neighbors per person: 8.4 on average, from 7 to 10
        Pairs who meet more than once: 16

        Table 1: 9 seats, Luc interprets Kreyòl
          Agua > Salud
        Table 2: 6 seats
          Agua > Salud

        """,
    }
  })
}

test "the last listed goes without access, and those who are tied choose the topic" with scenarios {
  event = """
    title: Cabildo
    rounds: 1
    topic: Agua
    topic: Salud
    topic: Regiones
    table: 3 | accessible | facilitator: Rosa Paillal
    table: 3
    spare cards: 0
    """
  list = """
    nombre;temas;intérprete;accesible
    Ana;2;;sí
    Beto;salud;no;x
    Carla;Salud;;yes
    Dora;1;;sí
    Eva;AGUA;;
    Fidel;1|3;;no

    """
  with_tool(event, () => {
    expect run_on(list, "--out a") == CommandResult {
      exit_code: 1,
      stdout: """
        Cabildo (plan EBDEFB)
        6 participants, 0 spare cards, 2 tables, 1 round

        SHORTAGES
        - Dora has no accessible table in round 1.

        Different neighbors per person: 2.0 on average, from 2 to 2
        Pairs who meet more than once: 0
        First choices granted: 6 of 6
        All choices granted: 6 of 6
        Nobody discusses: Regiones

        Table 1: 3 seats, accessible, led by Rosa Paillal
          Salud
        Table 2: 3 seats
          Agua

        """,
      stderr: "table-cards: the cards are written, but the report has 1 shortage\n",
    }
  })
}
