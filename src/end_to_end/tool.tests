// Runs the real main on a simulated machine, for the tests in this folder.
import server/scenarios { CommandResult, read_file, run_command, write_file }
import ../main

pub const small_event = """
  title: Cabildo
  rounds: 2
  topic: Agua | question: ¿De quién es?
  topic: Salud
  table: 3 | accessible | facilitator: Rosa
  table: 3
  interpreter: Elisa | language: Kreyòl
  spare cards: 1
  """

pub const small_list = """
  name,topics,interpreter,accessible
  Ana,Salud; 1,,yes
  "Soto, Beto",,Kreyòl,
  Cai,2,no,no
  Dalia,,,

  """

// The machine begins with the event as e.txt, and the small list as p.csv.
pub fn with_tool(event: Str = small_event, scene: fn()) {
  scenarios.run(
    main.main,
    autostart: false,
    files: [("e.txt", event), ("p.csv", small_list)],
    scene,
  )
}

pub fn list_of(rows: [Str]) -> Text { "name,topics,interpreter,accessible\n{rows.join("\n")}\n" }

// Runs the command on e.txt, and on this list as p.csv.
pub fn run_on(list: Str, options: Str) -> CommandResult {
  write_file("p.csv", list)
  run_command("e.txt p.csv {options}")
}

pub fn refusal(message: Str) -> CommandResult {
  CommandResult { exit_code: 2, stderr: "table-cards: {message}\n" }
}

pub const page_names: List<Text> = [
  "route-cards.html", "spare-cards.html", "facilitator-packs.html",
]

pub const fresh_names: List<Text> = page_names + ["report.txt", "plan.json"]
pub const revised_names: List<Text> = fresh_names + ["reprints.html"]

pub fn saved(path: Str) -> Text { read_file("./" + path) else panic("it's saved") }

// Returns the text of each of the program's files that's in a folder, by its name.
pub fn files_in(folder: Str) -> Map<Text, Text> {
  var files = Map<Text, Text>()
  for name in revised_names { files[name] = read_file("{folder}/{name}") else continue }

  files
}

// Returns the cards and the packs.
pub fn pages_in(folder: Str) -> List<Text> { page_names.map(name => saved("{folder}/{name}")) }
