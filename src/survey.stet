// Goes from a stray file to a plan for the folder that it spilled into. It changes nothing.
import file_details
import io
import ./backups { Backup, Source }
import ./bundles { Bundle }
import ./detours { Detour }
import ./entries { Entry, Tree }
import ./origins
import ./paths
import ./plans { Plan }
import ./records
import ./scanning
import ./spill
import ./surroundings
import ./verdicts { Likeness }

// The paths are absolute, as `scanning.resolve` gives them.
pub data Question { stray: Text, folder: Text?, bundle: Text?, backup: Source?, gap: Duration }

// `wider` is a folder above the root that the spill may also have reached.
pub data Survey {
  root: Text,
  tree: Tree,
  plan: Plan,
  has_bundle: Bool,
  detours: List<Detour>,
  wider: Text? = none,
  backup: Backup? = none,
}

pub spec fn Survey.keeps(self, absolute: Str) -> Bool {
  paths.below(absolute, @root) is some(path) and @plan.kept.has(path)
}

// Holds back what's at this path, or returns false if the survey found nothing there.
pub fn Survey.keep(edit self, absolute: Str) -> Bool {
  claim if result { @keeps(absolute) }

  path = paths.below(absolute, @root) else return false
  if not @tree.entries.any(entry => entry.path == path) { return false }

  @plan.keep(path)
  true
}

pub table Refusal | message: Str {
  not_a_file      | "isn't a regular file; point to one of the bundle's files"
  outside_folder  | "isn't inside the folder given by --in"
  inside_bundle   | "is part of the clean copy; point to a file in your project"
  inside_backup   | "is part of the backup; point to a file in your project"
  not_in_bundle   | "isn't in the clean copy of the bundle"
  unlike_bundle   | "differs from the clean copy; point to a stray that you haven't touched"
  edited          | "has been edited since it arrived; point to an untouched stray, or settle it with --bundle"
  unclear         | "changed just as other files arrived; point to another stray, or lower --gap"
}

// The stray is in a folder that counts as a lifted one, because of the file at this absolute path.
pub data AlreadyLifted { record: Text }

// The stray may be a file of the owner's that the spill overwrote. `later` is the absolute path of
// a better one to point to.
pub data MayBeOwners { later: Text? }

pub fn survey(question: Question) -> Survey {
  stray_path = scanning.to_path(question.stray)
  metadata =
    file_details.metadata(stray_path, follow: false) else fail io.error(stray_path, :missing)
  if metadata.kind is not :file { fail Refusal.not_a_file }

  if question.backup is some(source) and paths.below(question.stray, source.path) is not none {
    fail Refusal.inside_backup
  }

  var found = find_spill(question)
  if question.backup is some(source) {
    found.consult(backups.line_up(source, found.root, question.stray, found.plan.spill.span.start))

    // An archive that was made just before the spill may look like part of it.
    _ = found.keep(source.path)
  }

  found
}

fn Survey.consult(edit self, backup: Backup) {
  root = io.Folder.open_to_read(scanning.to_path(@root))
  saved = backup.open()
  @plan.settle(entry => backups.compare(root, entry, saved, backup.path_of("{@root}/{entry.path}")))
  @backup = backup
}

fn find_spill(question: Question) -> Survey {
  var bundle: Bundle? = none
  if question.bundle is some(path) {
    if paths.below(question.stray, path) is not none { fail Refusal.inside_bundle }
    bundle = bundles.line_up(path, question.stray) else fail Refusal.not_in_bundle
  }

  if question.folder is some(given) { return survey_folder(given, question, bundle) }

  var found = survey_folder(bundle?.base else paths.parent(question.stray), question, bundle)
  while reaches_higher(found) {
    found = survey_folder(paths.parent(found.root), question, bundle)
  }

  if bundle is none {
    found.wider = surroundings.wider_folder(found.root, found.plan.spill)
  }

  found
}

fn reaches_higher(found: Survey) -> Bool {
  traced = found.plan.spill
  is_new = surroundings.is_new(found.root, found.tree, traced)

  // A clean copy shows where the spill ends, unless its own folder was copied along with it.
  if found.has_bundle {
    is_new and found.plan.findings.all(each => verdicts.may_move(each.verdict, true))
  } else {
    is_new or surroundings.has_stray_beside(found.root, traced)
  }
}

fn survey_folder(root: Str, question: Question, bundle: Bundle?) -> Survey {
  // The plan covers the tree that was scanned, and is for the spill that was traced in it.
  claim if succeeds {
    result.plan.findings.map(found => found.entry) == result.tree.entries
  }

  claim if succeeds {
    any spill.trace_spill(_, entries, gap, _) returned spilled {
      entries == result.tree.entries and gap == question.gap and spilled == result.plan.spill
    }
  }

  relative = paths.below(question.stray, root) else fail Refusal.outside_folder
  folder = io.Folder.open_to_read(scanning.to_path(root))
  for above in paths.ancestors(relative) {
    if records.holds_record(folder, above) {
      fail AlreadyLifted { record: "{root}/{paths.join(above, records.file_name)}" }
    }
  }

  tree = scanning.scan(folder, entry => {
    path = "{root}/{entry.path}"
    if bundle?.path == path { return "it's the clean copy" }
    if question.backup?.path == path { "it's the backup" } else { none }
  })

  stray = tree.entries.first_where(entry => entry.path == relative) else fail Refusal.outside_folder
  if compare(bundle, folder, root, stray) is :different { fail Refusal.unlike_bundle }

  traced = spill.trace_spill(
    stray,
    tree.entries,
    question.gap,
    entry => compare(bundle, folder, root, entry),
  ) catch e {
    match e {
      spill.EditedStray(_) => fail Refusal.edited
      spill.UnclearStray(_) => fail Refusal.unclear
      io.Error(failure) => fail failure
    }
  }

  plan = plans.make_plan(tree, traced, entry => compare(bundle, folder, root, entry))
  if bundle is some(clean)
      and not traced.span.has(stray.changed())
      and origins.may_be_owners(stray, plan, clean.count_files()) {
    fail MayBeOwners { later: plan.last_later_match().map(path => "{root}/{path}") }
  }

  Survey { root, tree, plan, has_bundle: bundle is not none, detours: detours.find(root, plan) }
}

fn compare(bundle: Bundle?, folder: io.Folder, root: Str, entry: Entry) -> Likeness {
  if bundle is some(clean) { clean.compare(folder, root, entry) } else { :unknown }
}
