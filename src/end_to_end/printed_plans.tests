// Plans for a test to revise or to save over.
import server/scenarios { CommandResult, write_file }
import ./tool { files_in, list_of, run_on, with_tool }

// A plan that's been printed: its input, and the report that it gave.
pub data Printed { event: Text, list: Text, report: Text }

// The folder a has the plan, and the scene has to leave it as it is.
pub fn with_printed(plan: Printed, scene: fn()) {
  with_tool(plan.event, () => {
    expect run_on(plan.list, "--out a") == CommandResult { exit_code: 0, stdout: plan.report }
    printed = files_in("a")
    scene()
    expect files_in("a") == printed
  })
}

pub const cabildo_event = """
  title: Cabildo
  rounds: 2
  print in: English
  topic: Agua
  topic: Salud
  topic: Regiones
  table: 4 | accessible
  table: 4
  table: 4
  interpreter: Luc | language: Kreyòl
  spare cards: 1
  spare cards: 1 | accessible

  """

pub const ten_people =
  list_of(["Ana,,,yes", "Beto", "Carla", "Dora", "Eva", "Fidel", "Gloria", "Hugo", "Inés", "Juan"])

pub const cabildo_room = """
  Table 1: 4 seats, accessible
    Agua > Salud
  Table 2: 4 seats
    Agua > Regiones
  Table 3: 4 seats
    Regiones > Salud
  Luc (Kreyòl) has no table.
  """

pub const cabildo = Printed {
  event: cabildo_event,
  list: ten_people,
  report: """
    Cabildo (plan 1A710E)
    10 participants, 2 spare cards, 3 tables, 2 rounds

    No shortages.

    Different neighbors per person: 4.2 on average, from 3 to 5
    Pairs who meet more than once: 3

    {cabildo_room}

    """,
}

pub const two_threes = """
  title: Cabildo
  rounds: 2
  print in: English
  topic: Agua
  topic: Salud
  table: 3
  table: 3
  spare cards: 1
  """

pub const five_people = list_of(["Ana Soto", "Beto", "Carla", "Dora", "Eva"])
pub const three_people = five_people.replace("Dora\nEva\n", "")
