// unspill: lifts an accidentally unpacked bundle out of the folder that it spilled into.
import cli
import file_details
import io
import sockets
import system
import unix
import zone { Zone }
import ./archives
import ./backups { Source }
import ./destinations { Target }
import ./lifting
import ./paths
import ./plans
import ./records
import ./report
import ./scanning
import ./survey { Question, Survey }
import ./undoing
import ./verdicts

// These are the only ways in which the program changes the disk. Apart from the last, which works
// in a temporary folder, none writes into a file that it hasn't just made or removes a folder that
// holds anything, and only `rename` replaces a file.
claim never uses files except [
  files.read,
  io.Folder.open_to_edit,
  io.Folder.lock,
  io.Folder.sync,
  io.Folder.sync_all,
  io.Folder.sync_tree,
  io.Folder.make_folders,
  file_details.make_folder,
  io.Folder.save_new,
  io.Folder.create_new,
  io.File.add,
  unix.FileControl.any_link_in,
  io.Folder.rename_new,
  io.Folder.rename,
  io.Folder.remove_folder_if_empty,
  io.remove_folder_if_empty,
  file_details.set_metadata,
  unix.FileControl.set_attribute,
  io.Folder.remove,
  archives.with_unpacked,
]

// The only file that's replaced is the program's own record.
claim before io.Folder.rename(_, _, replaced, _, _) { replaced == records.file_name }

// The only names of files that are removed: that record, the program's drafts, and a duplicate
// name.
claim before io.Folder.remove(_, removed, _) {
  removed == records.file_name
    or removed.starts_with(records.drafts_prefix)
    or last undoing.is_second_name(path: removed) returned true
}

// No other command can start a cleanup, and so skip the checks in `lift`.
claim never uses lifting.lift except [lift]

// Only a cleanup and its undo move or remove anything.
claim never uses io.Folder.rename_new except [lifting.lift, undoing.undo]
claim never uses io.Folder.remove_folder_if_empty except [lifting.lift, undoing.undo]

// Lifts an accidentally unpacked or copied bundle out of the folder that it spilled into.
type Command =
  | show(stray: cli.File, Search)  // list what came with this stray file, and change nothing
  | lift(stray: cli.File, Lift)    // list it, and move it to a folder of its own
  | undo(lifted: cli.File, Undo)   // put back all that was moved to this folder

Command is cli.Cli

type Gap = Duration where it >= 0s, "can't be negative"

data Search {
  bundle: cli.File?,     // a clean copy of the bundle: a folder, a zip or a tar
  backup: cli.File?,     // an earlier copy of your project, to restore overwritten files from
  folder: cli.File?,     // the folder that it spilled into, if that isn't found by itself
  keep: List<cli.File>,  // a file or folder to leave in place
  gap: Gap = 1s,         // the longest pause within the spill
  all: Bool,             // list every file
}

Search is cli.Cli {
  bundle as "--bundle COPY",
  backup as "--backup COPY",
  folder as "--in FOLDER",
  keep as "--keep PATH"
}

data Lift {
  search: Search,
  into: cli.File?,  // the folder to move them to, new or not; by default, FOLDER-spill
  yes: Bool,        // confirm the files that only their times tie to the spill
}

Lift is cli.Cli { into as "--into FOLDER" }

data Undo {
  folder: cli.File?,  // the folder that was cleaned, if it has moved since
}

Undo is cli.Cli { folder as "--in FOLDER" }

// The command can't go on, for the reason given.
data Stopped { message: Text }

// Only the file's folder is resolved, so the file may be a link, or not exist yet.
fn absolute(file: cli.File) -> Text {
  folder = scanning.resolve("{file.setting().parent_folder()}")
  "{folder}/{paths.name(file.text().trim_suffix("/"))}"
}

fn resolved(file: cli.File?) -> Text? { scanning.resolve((try file).path()) }

fn not_unpacked(archive: Str, failure: archives.NotUnpacked) -> Stopped {
  Stopped { message: "{archive} couldn't be unpacked as a zip or a tar: {failure.why}" }
}

// An archive stays unpacked for as long as `f` runs.
fn with_backup<E>(search: Search, f: fn(Source?) -> u8 fails E) -> u8 {
  path = resolved(search.backup) else return f(none)
  archives.with_unpacked(path, folder => f(Source { path, folder })) catch archives.NotUnpacked(e) {
    fail not_unpacked(path, e)
  }
}

fn examine(stray: cli.File, search: Search, clean_folder: Text?, backup: Source?) -> Survey {
  claim never uses files except [files.read]

  question = Question {
    stray: absolute(stray),
    folder: resolved(search.folder),
    bundle: clean_folder,
    backup,
    gap: search.gap,
  }

  survey.survey(question) catch e {
    match e {
      survey.Refusal(refusal) => fail Stopped { message: "{stray.text()} {refusal.message}" }
      survey.AlreadyLifted(lifted) => fail Stopped {
        message: "{stray.text()} has already been lifted, according to {lifted.record}; "
          + "deleting that file gives up the undo, and lets you lift",
      }
      survey.MayBeOwners(doubt) => fail Stopped {
        message: "{stray.text()} may be a file of yours that the spill overwrote; "
          + report.suggest_stray(doubt.later),
      }
      backups.Refusal(refusal) => fail Stopped { message: "the backup {refusal.message}" }
      io.Error(failure) => fail failure
    }
  }
}

// With a slash at its end, a link's name also stands for the folder that it leads to.
fn paths_to_keep(kept: cli.File) -> List<Text> {
  claim if succeeds { last absolute returned path and result.has(path) }

  var named: List<Text> = [absolute(kept)]
  if kept.text().ends_with("/") { named.push_unique(scanning.resolve(kept.path())) }
  named
}

// Surveys the spill, and prints the report.
fn investigate(stray: cli.File, search: Search, backup: Source?) -> Survey {
  claim never uses files except [files.read, archives.with_unpacked]

  // The plan keeps all that --keep names.
  claim if succeeds { paths_to_keep.calls.size == search.keep.size }
  claim if succeeds {
    every paths_to_keep(_) returned named {
      every path in named { result.keeps(path) }
    }
  }

  var found = if resolved(search.bundle) is some(bundle) {
    archives.with_unpacked(
      bundle,
      folder => examine(stray, search, folder, backup),
    ) catch archives.NotUnpacked(failure) {
      fail not_unpacked(bundle, failure)
    }
  } else {
    examine(stray, search, none, backup)
  }

  for kept in search.keep {
    for path in paths_to_keep(kept) {
      // A mistyped name mustn't let the file that was meant go.
      if not found.keep(path) {
        fail Stopped { message: "--keep: there's no {kept.text()} inside {found.root}/" }
      }
    }
  }

  local = zone.local(system.time_zone()) catch _ { Zone.new_utc() }
  io.write_stdout(report.describe(found, local, search.all))
  found
}

// Ctrl-C at the question mustn't leave a whole unpacked backup in the temporary folder.
fn read_answer(backup: Source?) -> List<u8>? {
  is_unpacked = backup is some(source) and source.is_archive()
  if not is_unpacked { return io.read_stdin_line(system.no_limit) }

  (answer, signal) =
    sockets.until_signal([:int, :term, :hup], 5s, () => io.read_stdin_line(system.no_limit))
  if signal is not none { fail Stopped { message: "interrupted" } }
  answer
}

// Anything but a yes is a no, and so is the end of the input.
fn confirm(backup: Source?) -> Bool {
  io.write_stdout("\nMove the files that need your confirmation? [y/N] ")
  answer = read_answer(backup) else return false
  answer.trim().equals_no_case_ascii("y") or answer.trim().equals_no_case_ascii("yes")
}

// Says what was done, even if standard output has failed, and returns the exit code.
fn conclude(summary: Str, is_complete: Bool) -> u8 {
  io.write_stdout(summary) catch e {
    io.print_error("unspill: {e.unquoted()}\n{summary}")
    return 1
  }

  if is_complete { 0 } else { 1 }
}

// A link to a folder stands for that folder.
fn target_of(given: cli.File, backup: Source?) -> Target {
  is_folder = io.stat(given.path())?.kind == :folder
  path = if is_folder { scanning.resolve(given.path()) } else { absolute(given) }
  if backup is some(source) and paths.is_within(path, source.path) {
    fail Stopped { message: "--into can't be inside the backup" }
  }

  Target { path, backup: backup?.path }
}

fn lift(stray: cli.File, options: Lift, backup: Source?) -> u8 {
  // Timing alone never moves a file without confirmation.
  claim before plans.Plan.select(_, is_confirmed) {
    not is_confirmed or options.yes or confirm returned true
  }

  // The owner isn't asked until the folder that he named has been checked.
  claim before confirm(_) { options.into is none or Target.check returned _ }

  // What's carried out is the plan that was shown.
  claim before plans.Plan.select(plan, _) { last investigate returned shown and shown.plan == plan }
  claim before lifting.lift(root, selection, _, saved) {
    (last investigate returned shown and shown.root == root and shown.backup == saved)
      and (last plans.Plan.select returned selected and selected == selection)
  }

  into: Target? = if options.into is some(given) { target_of(given, backup) } else { none }
  found = investigate(stray, options.search, backup)
  if into is some(target) { _ = target.check(found.root) }

  has_suspects = found.plan.findings.any(each => verdicts.needs_a_yes(each.verdict))
  is_confirmed = options.yes or (has_suspects and confirm(backup))
  lifted = lifting.lift(found.root, found.plan.select(is_confirmed), into, found.backup)
  is_complete = lifted.problems.is_empty() and (is_confirmed or not has_suspects)
  conclude(report.describe_lift(lifted, backup is not none), is_complete)
}

fn undo(lifted: cli.File, options: Undo) -> u8 {
  folder = scanning.resolve(lifted.path())
  undone = undoing.undo(folder, resolved(options.folder)) catch undoing.Refusal(refusal) {
    fail Stopped { message: "{lifted.text()} {refusal.message}" }
  }

  conclude(
    report.describe_undo(undone, folder),
    undone.blocked.is_empty() and undone.flaws.is_empty(),
  )
}

fn run(command: Command) -> u8 {
  claim if command is :show(_, _) { lifting.lift never called and undoing.undo never called }

  match command {
    :show(stray, search) => with_backup(search, backup => {
      _ = investigate(stray, search, backup)
      0
    })
    :lift(stray, options) => with_backup(options.search, backup => lift(stray, options, backup))
    :undo(lifted, options) => undo(lifted, options)
  }
}

fn main() -> u8 {
  command = cli.read<Command>("unspill") catch e { return cli.report(e) }
  run(command) catch e {
    message = match e {
      Stopped(stopped) => stopped.message
      destinations.Refusal(refusal) => "--into: {refusal.path} {refusal.why}"
      io.Error(failure) => failure.unquoted()
    }

    io.report(2, "unspill: {system.unquoted_line(message)}")
  }
}
