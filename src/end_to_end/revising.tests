// Revising a plan with --keep, when the attendance list has changed.
import server/scenarios { CommandResult, main_host, write_file }
import ../samples { sections_of }
import ./printed_plans {
  cabildo, cabildo_event, cabildo_room, five_people, ten_people, three_people, two_threes,
  with_printed,
}
import ./tool { files_in, list_of, pages_in, refusal, run_on, saved, with_tool }

// Returns the words at the top of each card or sheet, after the plan's code.
fn tops_of(path: Str) -> List<Text> {
  sections_of(saved(path)).map(words => {
    top = words.trim_prefix("Cabildo Plan 1A710E").cut_text(" Round").0
    copy top.cut_text(" Facilitator").0.trim()
  })
}

test "another order of the rows and other wishes change no paper" with scenarios {
  with_printed(cabildo, () => {
    list = list_of([
      "Juan", "Inés", "Hugo", "Gloria", "Fidel", "Eva", "Dora", "Carla,Agua", "Beto,Regiones",
      "Ana,,,yes",
    ])
    expect run_on(list, "--keep a --out b") == CommandResult {
      exit_code: 0,
      stdout: """
        Cabildo (plan 1A710E)
        10 participants, 2 spare cards, 3 tables, 2 rounds

        No shortages.

        Different neighbors per person: 4.2 on average, from 3 to 5
        Pairs who meet more than once: 3
        First choices granted: 1 of 2
        All choices granted: 1 of 2

        {cabildo_room}

        No changes to print.

        """,
    }

    expect pages_in("b") == pages_in("a") and tops_of("b/reprints.html") == []
  })
}

test "a cancellation replaces two tables' rosters, and a newcomer then takes the seats"
    with scenarios {
  with_printed(cabildo, () => {
    without_beto = ten_people.replace("Beto\n", "")
    expect run_on(without_beto, "--keep a --out c") == CommandResult {
      exit_code: 0,
      stdout: """
        Cabildo (plan 1A710E, revision 2)
        9 participants, 2 spare cards, 3 tables, 2 rounds

        No shortages.

        Different neighbors per person: 3.6 on average, from 3 to 4
        Pairs who meet more than once: 3

        {cabildo_room}

        CHANGES
        Withdraw card: Beto
        Replace rosters: table 1
        Replace rosters: table 3

        """,
    }

    expect tops_of("c/reprints.html") == [", revision 2 Table 1", ", revision 2 Table 3"]
    expect run_on(without_beto + "Zoe,Regiones\n", "--keep c --out d") == CommandResult {
      exit_code: 0,
      stdout: """
        Cabildo (plan 1A710E, revision 3)
        10 participants, 2 spare cards, 3 tables, 2 rounds

        No shortages.

        Different neighbors per person: 4.2 on average, from 3 to 5
        Pairs who meet more than once: 3
        First choices granted: 0 of 1
        All choices granted: 0 of 1

        {cabildo_room}

        CHANGES
        New card: Zoe
        Replace rosters: table 1
        Replace rosters: table 3

        """,
    }

    expect tops_of("d/reprints.html")
      == [", revision 3 Zoe", ", revision 3 Table 1", ", revision 3 Table 3"]
    expect tops_of("d/facilitator-packs.html")[3] == "Table 2"
  })
}

test "a newcomer takes an ordinary spare card's seats, and the other keeps its number"
    with scenarios {
  with_printed(cabildo, () => {
    result = run_on(ten_people + "Zoe,,Kreyòl\n", "--keep a --out e")
    expect result.exit_code == 1 and result.stdout == saved("e/report.txt")
    expect result.stdout == """
      Cabildo (plan 1A710E, revision 2)
      11 participants, 1 spare card, 3 tables, 2 rounds

      SHORTAGES
      - Zoe has no Kreyòl interpreter in rounds 1, 2. There's no suitable seat beside one.
      - Spare cards: 1 asked for, 0 seated.

      Different neighbors per person: 4.5 on average, from 4 to 6
      Pairs who meet more than once: 5

      {cabildo_room}

      CHANGES
      Withdraw spare card: 1
      New card: Zoe
      Replace rosters: table 2

      """
    expect tops_of("e/spare-cards.html") == ["Spare 2 Name:"]
  })
}

test "someone who now needs an accessible table takes the accessible spare card's seats"
    with scenarios {
  with_printed(cabildo, () => {
    result = run_on(ten_people.replace("Hugo", "Hugo,,,yes"), "--keep a --out f")
    expect result.exit_code == 1
    expect result.stdout == """
      Cabildo (plan 1A710E, revision 2)
      10 participants, 1 spare card, 3 tables, 2 rounds

      SHORTAGES
      - Spare cards (accessible): 1 asked for, 0 seated.

      Different neighbors per person: 4.2 on average, from 3 to 5
      Pairs who meet more than once: 3

      {cabildo_room}

      CHANGES
      Withdraw spare card: 2
      Replace card: Hugo
      Replace rosters: table 1
      Replace rosters: table 3

      """
  })
}

test "an interpreter with no table takes a freed seat for a newcomer" with scenarios {
  with_printed(cabildo, () => {
    list = ten_people.replace("Ana", "Zoe,,Kreyòl\nAna").replace("Hugo\nInés\n", "")
    expect run_on(list, "--keep a --out g") == CommandResult {
      exit_code: 0,
      stdout: """
        Cabildo (plan 1A710E, revision 2)
        9 participants, 2 spare cards, 3 tables, 2 rounds

        No shortages.

        Different neighbors per person: 3.6 on average, from 3 to 4
        Pairs who meet more than once: 2

        Table 1: 4 seats, accessible
          Agua > Salud
        Table 2: 4 seats
          Agua > Regiones
        Table 3: 4 seats, Luc interprets Kreyòl
          Regiones > Salud

        CHANGES
        Withdraw card: Hugo
        Withdraw card: Inés
        New card: Zoe
        Replace rosters: table 3

        """,
    }
  })
}

test "the report names those whom cancellations leave alone, and it's no shortage" with scenarios {
  with_tool(two_threes, () => {
    expect run_on(five_people, "--out a").exit_code == 0
    expect run_on(three_people, "--keep a --out b") == CommandResult {
      exit_code: 0,
      stdout: """
        Cabildo (plan 7616CE, revision 2)
        3 participants, 1 spare card, 2 tables, 2 rounds

        No shortages.

        Different neighbors per person: 1.3 on average, from 1 to 2
        Pairs who meet more than once: 0
        Alone in round 1: Carla, at table 2
        Alone in round 2: Ana Soto, at table 1

        Table 1: 3 seats
          Agua > Salud
        Table 2: 3 seats
          Agua > Salud

        CHANGES
        Withdraw card: Dora
        Withdraw card: Eva
        Replace rosters: table 1
        Replace rosters: table 2

        """,
    }
  })
}

test "a revision that's refused exits with 2, says why and writes nothing" with scenarios {
  with_printed(cabildo, () => {
    afresh = "but a run without --keep plans afresh"
    expect run_on(ten_people + "Ximena\nYerko\nZoe\n", "--keep a --out h")
      == refusal("no room for Zoe, {afresh}")
    expect run_on(ten_people, "--keep none --out h") == refusal("none has no saved plan")
    expect run_on(ten_people, "--keep a --out ./a/")
      == refusal("--out and --keep name the same folder. Write the revision to another")

    main_host().edit_disk(disk => {
      disk.files["torn/plan.json"] = copy disk.files["a/plan.json"][..100]
    })

    expect run_on(ten_people, "--keep torn --out h") == refusal("torn: the saved plan is damaged")

    write_file("e.txt", cabildo_event.replace("spare cards: 1\n", "spare cards: 2\n"))
    expect run_on(ten_people, "--keep a --out h")
      == refusal("the event differs from the saved one, {afresh}")
    expect files_in("h").is_empty()
  })
}

test "comments and spacing don't make another event" with scenarios {
  with_printed(cabildo, () => {
    write_file(
      "e.txt",
      "# Final\n" + cabildo_event.replace(": ", " :   ").replace("\n", "\r\n\r\n"),
    )
    expect run_on(ten_people, "--keep a --out b").stdout.ends_with("No changes to print.\n")
  })
}

test "a language keeps its printed spelling, whoever is now listed first" with scenarios {
  with_printed(cabildo, () => {
    expect run_on(list_of(["Ana,,aymara", "Beto,,AYMARA"]), "--out b").exit_code == 1
    result = run_on(list_of(["Beto,,AYMARA", "Ana,,aymara"]), "--keep b --out c")
    expect result.exit_code == 1 and result.stdout.ends_with("No changes to print.\n")
  })
}
