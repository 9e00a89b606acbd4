// table-cards EVENT PEOPLE --out FOLDER
//
// Reads the two input files, makes a plan, saves its papers and prints its report.
import cli
import io
import system
import ./attendance
import ./cards
import ./consultation { Consultation }
import ./event_file
import ./input { Mistake }
import ./mixing { MixOptions }
import ./packs
import ./planner
import ./report
import ./saved_plan

// Seats a consultation's participants, and writes their cards and the facilitators' packs.
data Options {
  event: cli.File,   // the rounds, topics, tables, interpreters and spare cards
  people: cli.File,  // a CSV file with the columns name, topics, interpreter and accessible
  out: cli.File,     // the folder to write to
  seed: Int = 1,     // another number gives another plan
}

Options is cli.Cli {
  event as "EVENT", people as "PEOPLE", out as "-o --out FOLDER"
}

table Trouble | exit_code: u8 {
  shortage    | 1
  bad_input   | 2
  lost_output | 3
}

type Failure { trouble: Trouble, message: Text }

fn read_text(file: cli.File) -> Text {
  io.read_text(file.path()) catch e {
    advice = if e.reason is :not_utf8 { ". Save it as UTF-8" } else { "" }
    fail Failure { trouble: :bad_input, message: "{e.unquoted()}{advice}" }
  }
}

fn located(file: cli.File, mistake: Mistake) -> Text {
  place = if mistake.line is some(line) { "{file.text()}:{line}" } else { "{file.text()}" }
  "{place}: {mistake.message}"
}

fn mistake_in(file: cli.File, mistake: Mistake) -> Failure {
  Failure { trouble: :bad_input, message: located(file, mistake) }
}

// The warnings are kept out of the consultation, since the plan's code covers all of that.
data Input { event: Consultation, warnings: List<Mistake> }

fn read_input(options: Options) -> Input {
  event_text = read_text(options.event)
  event = event_file.parse(event_text) catch e { fail mistake_in(options.event, e) }
  people_text = read_text(options.people)
  {
    Input {
      event: attendance.add_to(event, people_text),
      warnings: attendance.warnings(people_text),
    }
  } catch e {
    fail mistake_in(options.people, e)
  }
}

fn warn(file: cli.File, warnings: [Mistake]) {
  for warning in warnings {
    Log.line("table-cards: {system.unquoted_line(located(file, warning))}")
  }
}

fn lost_output(error: io.Error) -> Failure {
  Failure { trouble: :lost_output, message: "{error.unquoted()}" }
}

data Paper { name: Text, contents: Text }

// What it's called until it's put in place.
fn Paper.draft_name(self) -> Text { ".{@name}.draft~" }

fn save(papers: [Paper], options: Options) {
  out = options.out.path()
  io.make_folders(out)
  for name in papers.flat_map(paper => [paper.name, paper.draft_name()]) {
    for input in [options.event, options.people] {
      if io.is_same_file(input.path(), "{out}/{name}") {
        fail Failure { trouble: :bad_input, message: "{input.text()} would be overwritten" }
      }
    }
  }

  folder = io.Folder.open_to_edit(out)
  _lock = folder.lock()
  replace_papers(folder, papers) catch e {
    remove_drafts(folder, papers) catch _ {}  // The next run tries again.
    fail e
  }
}

// The new papers are all written before an old one goes, so that a full disk loses none. The old
// ones all go before a new one appears, so that a kill can't leave papers of two plans together.
// The last paper goes first and appears last, so it's only there with all of the others.
fn replace_papers(folder: io.Folder, papers: [Paper]) {
  remove_drafts(folder, papers)
  for paper in papers {
    // This refuses a folder, a link or a read-only file.
    if folder.stat(paper.name) is not none { _ = folder.open_to_write(paper.name, create: false) }
    folder.stage(paper.name, paper.contents, at: paper.draft_name(), mode: 0o600)
  }

  for paper in reverse papers { folder.remove(paper.name) }
  for paper in papers { folder.rename(paper.draft_name(), paper.name) }
}

fn remove_drafts(folder: io.Folder, papers: [Paper]) {
  for paper in papers { folder.remove(paper.draft_name()) }
}

// A run makes one plan, for the consultation that it read.
claim before planner.make_plan(event, _) {
  not planner.make_plan called and last read_input returned input and event == input.event
}

// What's saved and printed is that plan's papers, each under its own name.
claim before save(papers, _) {
  last planner.make_plan returned plan
    and papers.size == 5
    and includes(papers, "route-cards.html", cards.route_cards(plan))
    and includes(papers, "spare-cards.html", cards.spare_cards(plan))
    and includes(papers, "facilitator-packs.html", packs.facilitator_packs(plan))
    and includes(papers, "report.txt", report.report(plan))
    and includes(papers, saved_plan.file_name, saved_plan.encode(plan))
}

claim before io.write_stdout(text) {
  last planner.make_plan returned plan and text == report.report(plan).bytes
}

// The warnings are those of the list that was read, and come after the papers and the report.
claim before warn(_, warnings) {
  save returned _
    and io.write_stdout called
    and last read_input returned input
    and warnings == input.warnings
}

claim never uses files except [files.read, save]

spec fn includes(papers: [Paper], name: [u8], contents: [u8]) -> Bool {
  any paper in papers { paper.name == name and paper.contents == contents }
}

fn run(options: Options) {
  Input { event, warnings } = read_input(options)
  plan = planner.make_plan(event, MixOptions { seed: options.seed }) catch e {
    fail Failure { trouble: :bad_input, message: "{e}" }
  }

  summary = report.report(plan)
  papers = [
    Paper { name: "route-cards.html", contents: cards.route_cards(plan) },
    Paper { name: "spare-cards.html", contents: cards.spare_cards(plan) },
    Paper { name: "facilitator-packs.html", contents: packs.facilitator_packs(plan) },
    Paper { name: "report.txt", contents: summary },
    Paper { name: saved_plan.file_name, contents: saved_plan.encode(plan) },
  ]
  save(papers, options) catch io.Error(e) { fail lost_output(e) }
  io.write_stdout(summary) catch e {
    warn(options.people, warnings)  // The papers are saved, so someone may print them.
    fail lost_output(e)
  }

  warn(options.people, warnings)

  shortages = report.shortage_lines(plan).size
  if shortages > 0 {
    counted = shortages.with_noun("shortage", "shortages")
    fail Failure {
      trouble: :shortage,
      message: "the cards are written, but the report has {counted}",
    }
  }
}

fn main() -> u8 {
  // A shortage never ends in 0, and 1 is only for a shortage.
  claim every planner.make_plan(_, _) returned plan {
    if plan.has_shortage() { result != 0 } else { result != 1 }
  }

  // Once there's a plan, the code is 0 or 1 just when its papers were saved and its report printed.
  claim if planner.make_plan returned _ {
    (result <= 1) == (save returned _ and io.write_stdout returned _)
  }

  claim if result == 1 { planner.make_plan returned _ }

  // A run that saves its papers never keeps its warnings back.
  claim after save(_, _) returned _ { warn called }

  options = cli.read<Options>("table-cards") catch e { return cli.report(e) }
  run(options) catch failure {
    message = system.unquoted_line(failure.message)
    return io.report(failure.trouble.exit_code, "table-cards: {message}")
  }

  0
}
