// table-cards EVENT PEOPLE [--keep PRINTED] --out FOLDER [--replace]
//
// Reads the two input files, makes or revises a plan, saves its papers and prints its report.
import cli
import io
import system
import ./attendance
import ./cards
import ./changes
import ./consultation { Consultation }
import ./event_file
import ./input { Mistake, without_direction_marks }
import ./mixing { MixOptions }
import ./output_folder { Action, Destination, Output, Update, save }
import ./packs
import ./plan { Plan }
import ./planner
import ./report
import ./reseating { ReseatOptions }
import ./revision { Revision }
import ./saved_plan
import ./spelling

// Seats a consultation's participants, and writes their cards and the facilitators' packs.
data Options {
  event: cli.File,   // the rounds, topics, tables, interpreters and spare cards
  people: cli.File,  // a CSV file with the columns name, topics, interpreter and accessible
  out: cli.File,     // the folder to write to
  keep: cli.File?,   // revise the plan in this folder, and keep as many of its papers as possible
  replace: Bool,     // replace another plan that's saved in the folder to write to
  seed: Int = 1,     // another number gives another plan
}

Options is cli.Cli {
  event as "EVENT", people as "PEOPLE", out as "-o --out FOLDER", keep as "--keep PRINTED"
}

table Trouble | exit_code: u8 {
  shortage    | 1
  bad_input   | 2
  lost_output | 3
}

type Failure { trouble: Trouble, message: Text }

fn read_text(file: cli.File) -> Text {
  text = io.read_text(file.path()) catch e {
    advice = if e.reason is :not_utf8 { ". Save it as UTF-8" } else { "" }
    fail Failure { trouble: :bad_input, message: "{e.unquoted()}{advice}" }
  }

  without_direction_marks(text)
}

fn located(file: cli.File, mistake: Mistake) -> Text {
  place = if mistake.line is some(line) { "{file.text()}:{line}" } else { "{file.text()}" }
  "{place}: {mistake.message}"
}

fn mistake_in(file: cli.File, mistake: Mistake) -> Failure {
  Failure { trouble: :bad_input, message: located(file, mistake) }
}

fn read_printed(folder: cli.File) -> Plan {
  file = io.read("{folder.path()}/{saved_plan.file_name}") catch e {
    is_absent = e.reason is :missing | :not_folder
    message: Text = if is_absent { "{folder.text()} has no saved plan" } else { "{e.unquoted()}" }
    fail Failure { trouble: :bad_input, message }
  }

  saved_plan.decode(file)
    else fail Failure { trouble: :bad_input, message: "{folder.text()}: the saved plan is damaged" }
}

// The warnings are kept out of the consultation, since the plan's code covers all of that.
data Input { event: Consultation, warnings: List<Mistake>, printed: Plan? }

fn read_input(options: Options) -> Input {
  printed = options.keep.map(folder => read_printed(folder))
  event_text = read_text(options.event)
  var event = event_file.parse(event_text) catch e { fail mistake_in(options.event, e) }
  list = read_text(options.people)
  event.participants = attendance.parse(list, event) catch e { fail mistake_in(options.people, e) }
  warnings = attendance.warnings(list) catch e { fail mistake_in(options.people, e) }

  event.order_usual_spares()
  match printed {
    none => spelling.spell_alike(edit event)
    some(plan) => spelling.spell_as_printed(edit event, plan.event)
  }

  Input { event, warnings, printed }
}

fn warn(file: cli.File, warnings: [Mistake]) {
  for warning in warnings {
    Log.line("table-cards: {system.unquoted_line(located(file, warning))}")
  }
}

fn lost_output(error: io.Error) -> Failure {
  Failure { trouble: :lost_output, message: "{error.unquoted()}" }
}

type Outcome = fresh(Plan) | revised(Revision)

fn decide(input: Input, seed: Int) -> Outcome {
  // The plan is for the consultation that was read, and revises the printed plan if there's one.
  claim if succeeds { result.plan().event == input.event }
  claim if succeeds {
    match result {
      :fresh(_) => input.printed is none
      :revised(revised) => input.printed == revised.printed
    }
  }

  printed = input.printed
    else return :fresh(planner.make_plan(input.event, MixOptions { seed }) catch e {
      fail Failure { trouble: :bad_input, message: "{e}" }
    })

  :revised(revision.revise(printed, input.event, ReseatOptions { seed }) catch e {
    fail Failure { trouble: :bad_input, message: e.text() }
  })
}

fn Outcome.plan(self) -> read Plan {
  match self {
    :fresh(plan) => plan
    :revised(revised) => revised.plan
  }
}

fn Outcome.summary(self) -> Text {
  claim result.starts_with(report.report(@plan()))
  claim match self {
    :fresh(plan) => result == report.report(plan)
    :revised(revised) =>
      result.ends_with(changes.listing(revised.printed, revised.plan, revised.changes))
  }

  :revised(revised) = self else return report.report(@plan())
  report.report(revised.plan)
    + "\n"
    + changes.listing(revised.printed, revised.plan, revised.changes)
}

// A fresh plan has no reprints, and an earlier revision's mustn't be left among its papers.
fn Outcome.reprints(self) -> Action {
  claim match self {
    :fresh(_) => result is :remove
    :revised(revised) => result == :write(changes.reprints(revised.plan, revised.changes))
  }

  :revised(revised) = self else return :remove
  :write(changes.reprints(revised.plan, revised.changes))
}

fn Options.destination(self) -> Destination {
  Destination { folder: @out, inputs: [@event, @people], printed: @keep, may_replace: @replace }
}

// A run makes one plan, for the input that it read.
claim before decide(given, _) {
  not decide called and last read_input returned input and given == input
}

claim never uses planner.make_plan except [decide]
claim never uses revision.revise except [decide]

// What's saved and printed is that plan's papers, each under its own name.
claim before save(output, _) {
  last decide returned outcome
    and output.papers.size == 5
    and writes(output, "route-cards.html", cards.route_cards(outcome.plan()))
    and writes(output, "spare-cards.html", cards.spare_cards(outcome.plan()))
    and writes(output, "facilitator-packs.html", packs.facilitator_packs(outcome.plan()))
    and output.papers.has(Update { name: "reprints.html", action: outcome.reprints() })
    and writes(output, "report.txt", outcome.summary())
    and output.plan_file == saved_plan.encode(outcome.plan())
}

claim before io.write_stdout(text) {
  last decide returned outcome and text == outcome.summary().bytes
}

// The warnings are those of the list that was read, and come after the papers and the report.
claim before warn(_, warnings) {
  save returned _
    and io.write_stdout called
    and last read_input returned input
    and warnings == input.warnings
}

claim never uses files except [files.read, save]

spec fn writes(output: Output, name: [u8], contents: [u8]) -> Bool {
  any paper in output.papers {
    paper.name == name and paper.action is :write(text) and text == contents
  }
}

fn run(options: Options) {
  input = read_input(options)
  warnings = input.warnings
  outcome = decide(input, options.seed)
  plan = outcome.plan()
  summary = outcome.summary()
  papers: List<Update> = [
    Update { name: "route-cards.html", action: :write(cards.route_cards(plan)) },
    Update { name: "spare-cards.html", action: :write(cards.spare_cards(plan)) },
    Update { name: "facilitator-packs.html", action: :write(packs.facilitator_packs(plan)) },
    Update { name: "reprints.html", action: outcome.reprints() },
    Update { name: "report.txt", action: :write(summary) },
  ]
  save(Output { papers, plan_file: saved_plan.encode(plan) }, options.destination()) catch e {
    fail match e {
      output_folder.Refusal(refusal) => Failure { trouble: :bad_input, message: refusal.text() }
      io.Error(error) => lost_output(error)
    }
  }

  io.write_stdout(summary) catch e {
    warn(options.people, warnings)  // The papers are saved, so someone may print them.
    fail lost_output(e)
  }

  warn(options.people, warnings)

  shortages = report.shortage_lines(plan).size
  if shortages > 0 {
    counted = shortages.with_noun("shortage", "shortages")
    fail Failure {
      trouble: :shortage,
      message: "the cards are written, but the report has {counted}",
    }
  }
}

fn main() -> u8 {
  // A shortage never ends in 0, and 1 is only for a shortage.
  claim every decide(_, _) returned outcome {
    if outcome.plan().has_shortage() { result != 0 } else { result != 1 }
  }

  // Once there's a plan, the code is 0 or 1 just when its papers were saved and its report printed.
  claim if decide returned _ {
    (result <= 1) == (save returned _ and io.write_stdout returned _)
  }

  claim if result == 1 { decide returned _ }

  // A run that saves its papers never keeps its warnings back.
  claim after save(_, _) returned _ { warn called }

  options = cli.read<Options>("table-cards") catch e { return cli.report(e) }
  run(options) catch failure {
    message = system.unquoted_line(failure.message)
    return io.report(failure.trouble.exit_code, "table-cards: {message}")
  }

  0
}
