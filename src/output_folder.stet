// Saves a plan and its papers in a folder. Whatever fails, the folder never has papers of two
// plans, or a saved plan without all of its papers.
import cli
import io
import ./saved_plan

// What to do with one file of the folder.
pub data Update { name: Text, action: Action }
pub type Action = write(Text) | remove

// The plan's own file is kept apart from the papers, since it has to be put in place after them.
pub data Output { papers: List<Update>, plan_file: Text }

pub data Destination {
  folder: cli.File,
  inputs: List<cli.File>,
  printed: cli.File?,  // The folder of the plan that's being revised.
  may_replace: Bool,   // Whether another saved plan may be lost.
}

pub type Refusal = same_folder | overwrites_input(file: Text) | holds_another_plan(folder: Text)

Refusal is Shown {
  fn text(self) -> Text {
    match self {
      :same_folder => "--out and --keep name the same folder. Write the revision to another"
      :overwrites_input(file) => "{file} would be overwritten"
      :holds_another_plan(folder) => {
        advice = "Write to a new folder, with --keep to revise it, or give --replace"
        "{folder} holds another plan. {advice}"
      }
    }
  }
}

pub fn save(output: Output, to: Destination) {
  io.make_folders(to.folder.path())
  to.protect_printed_plan()
  to.protect_inputs(output.names())

  // The lock comes first, so that no other run can save a plan once this one has looked.
  folder = io.Folder.open_to_edit(to.folder.path())
  _lock = folder.lock()
  is_same_plan = to.protect_saved_plan(folder, output.plan_file)
  replace_files(folder, output, is_same_plan)
}

fn Output.names(self) -> List<Text> { @papers.map(paper => paper.name) + [saved_plan.file_name] }

// What a file is called until it's put in place.
fn draft_name(name: Str) -> Text { ".{name}.draft~" }

fn Destination.protect_printed_plan(self) {
  if @printed is some(printed) and io.is_same_file(printed.path(), @folder.path()) {
    fail Refusal.same_folder
  }
}

fn Destination.protect_inputs(self, names: [Text]) {
  for name in names.flat_map(name => [name, draft_name(name)]) {
    for input in @inputs {
      if io.is_same_file(input.path(), "{@folder.path()}/{name}") {
        fail Refusal.overwrites_input("{input.text()}")
      }
    }
  }
}

// Returns whether the folder is known to have this very plan already.
fn Destination.protect_saved_plan(self, folder: io.Folder, plan_file: Str) -> Bool {
  if @may_replace { return false }

  // Only a missing file is no plan. One that can't be read may still be one.
  held = folder.read(saved_plan.file_name) catch io.Error { reason: :missing, .. } { return false }
  if held != plan_file.bytes { fail Refusal.holds_another_plan("{@folder.text()}") }
  true
}

// The new files are all written before an old one goes, so that a full disk loses none. The old
// ones all go before a new one appears, so that a kill can't leave papers of two plans together.
fn replace_files(folder: io.Folder, output: Output, is_same_plan: Bool) {
  {
    remove_drafts(folder, output)
    write_drafts(folder, output)
    remove_old_files(folder, output, is_same_plan)
    put_in_place(folder, output)
  } catch e {
    remove_drafts(folder, output) catch _ {}  // The next run tries again.
    fail e
  }
}

fn remove_drafts(folder: io.Folder, output: Output) {
  for name in output.names() { folder.remove(draft_name(name)) }
}

fn write_drafts(folder: io.Folder, output: Output) {
  for paper in output.papers {
    match paper.action {
      :write(text) => write_draft(folder, paper.name, text)
      :remove => check_replaceable(folder, paper.name)
    }
  }

  write_draft(folder, saved_plan.file_name, output.plan_file)
}

fn write_draft(folder: io.Folder, name: Str, text: Str) {
  check_replaceable(folder, name)
  folder.stage(name, text, at: draft_name(name), mode: 0o600)
}

// Fails for a folder, a link or a read-only file.
fn check_replaceable(folder: io.Folder, name: Str) {
  if folder.stat(name) is not none { _ = folder.open_to_write(name, create: false) }
}

// The saved plan goes first, so that it's never there without all of its papers. But if it's the
// same plan, each file stays until its copy takes its place, so that a kill can't lose the plan.
fn remove_old_files(folder: io.Folder, output: Output, is_same_plan: Bool) {
  if not is_same_plan { folder.remove(saved_plan.file_name) }
  for paper in reverse output.papers {
    if paper.action is :remove or not is_same_plan { folder.remove(paper.name) }
  }
}

// The saved plan appears last, for the same reason that it went first.
fn put_in_place(folder: io.Folder, output: Output) {
  for paper in output.papers {
    if paper.action is :write(_) { folder.rename(draft_name(paper.name), paper.name) }
  }

  folder.rename(draft_name(saved_plan.file_name), saved_plan.file_name)
}
