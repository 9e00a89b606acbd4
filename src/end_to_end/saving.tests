// What a run leaves in its output folder: when all is well, when it's refused, when the disk or
// the power fails, and when another run wants the folder too.
import server/scenarios {
  CommandResult, check_concurrent, main_host, read_file, run_command, write_file,
}
import ./printed_plans {
  cabildo, cabildo_event, five_people, ten_people, three_people, two_threes, with_printed,
}
import ./tool { files_in, fresh_names, list_of, refusal, run_on, saved, small_event, with_tool }

// Runs that may compete for a folder. Each saves another plan, but for the revision with no change,
// which saves the fresh one again.
table Rival  | command: Str {
  fresh      | "e.txt p.csv"
  other_seed | "e.txt p.csv --seed 2"
  revised    | "e.txt fewer.csv --keep a"
  unchanged  | "e.txt p.csv --keep a"
}

fn Rival.into(self, folder: Str) -> Text { "{@command} --out {folder}" }

fn with_rivals(scene: fn()) {
  with_printed(cabildo, () => {
    write_file("fewer.csv", saved("p.csv").replace("Beto\n", ""))
    scene()
  })
}

fn files_on_disk() -> Map<Text, List<u8>> { main_host().edit_disk(disk => copy disk.files) }

// Whichever files are in the folder, they're whole, and all from one of these plans.
fn has_files_of_one(folder: Str, plans: [Map<Text, Text>]) -> Bool {
  left = files_in(folder)
  plans.any(files => left.all((name, text) => files.get(name) == text))
}

data TwoPlans { first: Map<Text, Text>, second: Map<Text, Text> }

// Returns the files of seeds 1 and 2, and leaves the first plan in the folder.
fn two_plans() -> TwoPlans {
  expect run_command("e.txt p.csv -o cards --seed 2").exit_code == 0
  second = files_in("cards")
  expect run_command("e.txt p.csv -o cards --replace").exit_code == 0
  first = files_in("cards")
  expect first.keys() == fresh_names and second.keys() == fresh_names
  TwoPlans { first, second }
}

fn holds_another_plan(folder: Str) -> CommandResult {
  refusal(
    "{folder} holds another plan. Write to a new folder, with --keep to revise it, or give --replace"
  )
}

test "another seating replaces every paper, under another code" with scenarios {
  with_tool(() => {
    codes = [1, 2].map(seed => {
      heading = run_command("e.txt p.csv -o cards --seed {seed} --replace").stdout
      copy heading.cut(')').0.trim_prefix("Cabildo (plan ")
    })

    for paper in fresh_names.map(name => saved("cards/{name}")) {
      expect paper.contains(codes[1]) and not paper.contains(codes[0])
    }
  })
}

test "a fresh plan leaves no old reprints, unless they're its input" with scenarios {
  with_printed(cabildo, () => {
    expect run_on(ten_people.replace("Beto", "Zoe"), "--keep a --out b").exit_code == 0
    expect run_on(ten_people, "--out b --replace").exit_code == 0
    expect files_in("b") == files_in("a") and read_file("b/reprints.html") is none

    write_file("reprints.html", cabildo_event)
    expect run_command("reprints.html p.csv -o .") == refusal("reprints.html would be overwritten")
  })
}

test "an input is never overwritten" with scenarios {
  with_tool(() => {
    write_file("report.txt", small_event)
    expect run_command("report.txt p.csv -o .") == refusal("report.txt would be overwritten")
    expect read_file("report.txt") == small_event
  })
}

test "repeating a command keeps the printed plan, whether or not the list has changed"
    with scenarios {
  with_tool(two_threes, () => {
    first = run_on(five_people, "--out a")
    printed = files_in("a")
    expect first.exit_code == 0 and first.stdout.starts_with("Cabildo (plan 7616CE)\n")
    expect run_on(five_people, "--out a") == first
    expect run_on(three_people, "--out a") == holds_another_plan("a")
    expect files_in("a") == printed

    marked = list_of(["Ana Soto", "Be\u{200e}to", "Carla", "\u{202a}Do\u{202c}ra", "Eva"])
    expect run_on(marked, "--keep a --out c")
      == CommandResult { exit_code: 0, stdout: first.stdout + "\nNo changes to print.\n" }

    expect run_on(five_people.replace("Eva", "Zoe"), "--out a --replace")
      == CommandResult { exit_code: 0, stdout: first.stdout.replace("7616CE", "7E3118") }
    expect fresh_names.all(name => saved("a/{name}").contains("7E3118"))
  })
}

test "a folder with any other saved plan, even a damaged one, is left just as it is"
    with scenarios {
  with_rivals(() => {
    rivals = [Rival.fresh, :other_seed, :revised]
    (first, second) = (each(rivals), each(rivals))
    expect run_command(first.into("b")).exit_code == 0
    if first == second {
      whole = saved("b/plan.json")
      write_file("b/plan.json", each("", whole[..100], whole + "\n"))
    }

    write_file("b/.report.txt.draft~", "from a run that was killed")
    before = files_on_disk()
    expect run_command(second.into("b")) == holds_another_plan("b")
    expect files_on_disk() == before
  })
}

test "a saved plan that's cut short counts as another, even with no papers beside it"
    with scenarios {
  event = "title: Cabildo\nrounds: 2\nprint in: English\ntopic: Agua\ntopic: Salud\ntable: 4\n"
  with_tool(event, () => {
    main_host().edit_disk(disk => disk.files["a/plan.json"] = copy `{"sha256":"12900f`.bytes)
    expect run_on(list_of(["Ana", "Beto", "Carla"]), "--out a") == holds_another_plan("a")
    expect files_in("a").keys() == ["plan.json"]
  })
}

test "--replace lifts no other refusal" with scenarios {
  with_rivals(() => {
    expect run_command("e.txt fewer.csv --keep a --out a --replace")
      == refusal("--out and --keep name the same folder. Write the revision to another")

    write_file("report.txt", cabildo_event)
    expect run_command("report.txt p.csv --out . --replace")
      == refusal("report.txt would be overwritten")
  })
}

test "a folder that can't be written exits with 3" with scenarios {
  with_tool(() => {
    write_file("taken", "")
    expect run_command("e.txt p.csv -o taken").exit_code == 3
  })
}

test "a disk that fills up partway leaves all of the earlier plan's papers" with scenarios {
  with_tool(() => {
    expect run_command("e.txt p.csv -o cards").exit_code == 0
    earlier = files_in("cards")
    written = fresh_names[..each(0..fresh_names.size)]
    room = written.sum(name => saved("cards/{name}").size) + 100
    main_host().edit_disk(disk => disk.free_bytes = room)
    expect run_command("e.txt p.csv -o cards --seed 2 --replace").exit_code == 3
    expect files_in("cards") == earlier
  })
}

test "a kill between two renames doesn't leave new cards beside old rosters" with scenarios {
  with_tool(() => {
    TwoPlans { first, second } = two_plans()
    result = simulate(replay: "crash(Fs.rename, 2)", () => {
      run_command("e.txt p.csv -o cards --seed 2 --replace")
    })

    expect result.exit_code == 137 and has_files_of_one("cards", [first, second])
  })
}

test "whatever fails, the folder never has papers of two plans" with scenarios {
  with_tool(() => {
    TwoPlans { first, second } = two_plans()
    result = simulate(() => run_command("e.txt p.csv -o cards --seed 2 --replace"))
    expect has_files_of_one("cards", [first, second])
    if read_file("cards/plan.json") is not none { expect [first, second].has(files_in("cards")) }
    if result.exit_code == 0 { expect files_in("cards") == second }

    expect run_command("e.txt p.csv -o cards --seed 2 --replace").exit_code == 0
    expect files_in("cards") == second
  })
}

test "whatever fails, a folder with a saved plan has all of its revision's papers" with scenarios {
  with_printed(cabildo, () => {
    versions = ["Yerko", "Zoe"].map(name => {
      list = ten_people.replace("Beto", name)
      expect run_on(list, "--keep a --out b --replace").exit_code == 0
      files_in("b")
    })

    write_file("yerko.csv", ten_people.replace("Beto", "Yerko"))
    result = simulate(() => run_command("e.txt yerko.csv --keep a --out b --replace"))
    left = files_in("b")
    expect has_files_of_one("b", versions)
    if read_file("b/plan.json") is not none { expect versions.has(left) }
    if result.exit_code == 0 { expect left == versions[0] }
  })
}

test "whatever fails, a run that saves the same plan again doesn't lose it" with scenarios {
  with_rivals(() => {
    expect run_command(Rival.unchanged.into("b")).exit_code == 0
    printed = files_in("b")
    _ = simulate(() => run_command(Rival.fresh.into("b")))
    for name in fresh_names {
      left = saved("b/{name}")
      expect left == printed.get(name) or left == saved("a/{name}")
    }
  })
}

test "two runs at once leave the papers of just one plan" with scenarios {
  with_tool(
    () => check_concurrent(
      "e.txt p.csv -o cards --replace",
      "e.txt p.csv -o cards --seed 2 --replace",
    )
  )
}

test "a revision and a fresh plan at once leave the papers of just one" with scenarios {
  with_printed(
    cabildo,
    () => check_concurrent(
      "e.txt p.csv --keep a -o b --replace",
      "e.txt p.csv -o b --seed 2 --replace",
    ),
  )
}

test "two runs at once into one folder end as if one had come first" with scenarios {
  set_time_limit(120s)
  with_rivals(() => {
    check_concurrent(Rival.fresh.into("b"), each(Rival.other_seed, :revised, :unchanged).into("b"))
  })
}
