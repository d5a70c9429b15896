// Guesses which of the spill's files took the place of one of the owner's. tar and unzip delete a
// file before they write its replacement, so its times show nothing, and only its neighbors can.
// What cp wrote into does show, unless that looks like a slow copy.
import ./paths
import ./plans { Finding, Plan }

pub type Clue =
  | leftover(path: Text)  // an older backup or editor's file has its name
  | usual_name
  | among_kin    // it's one of a few that landed among at least as many older files of its type
  | slow_write   // it may have been made before the spill, and written into by it
  | second_name  // it looks new, but the backup has the very same file

pub data Replacement { path: Text, clue: Clue }

// With more than this in one folder, the clue says too little about any one of them.
const max_among_kin = 10

// Without their extensions, and in lower case.
const usual_stems: List<Text> = [
  "readme", "license", "licence", "copying", "changelog", "credits", "authors", "notes", "todo",
  "makefile", "index", "manifest", "package", "config", "settings", ".gitignore",
]

// What editors and people put before and after a file's name, for a copy of it.
const leftover_forms: List<(Text, Text)> = [
  ("", "~"),
  ("", ".bak"),
  ("", ".orig"),
  ("", ".old"),
  (".", ".swp"),
  ("#", "#"),
  (".~lock.", "#"),
]

pub fn find(plan: Plan) -> List<Replacement> {
  slow = plan.findings.filter(each => {
    plan.spill.may_have_overwritten(each.entry) and each.likeness is not :absent
  })

  slow.map(each => Replacement { path: each.entry.path, clue: :slow_write })
    + find_by_neighbors(plan)
}

fn find_by_neighbors(plan: Plan) -> List<Replacement> {
  files = plan.findings.filter(each => not each.entry.is_folder() and each.home is not :new_folder)
  older = files.filter(each => each.entry.arrived() < plan.spill.span.start)
  spilled = files.filter(each => each.was_brought_by(plan.spill))
  older_paths = Set.of(older.map(each => each.entry.path))
  older_kin = count_kin(older)
  spilled_kin = count_kin(spilled)

  spilled.filter_map(found => {
    if plan.spill.may_have_overwritten(found.entry) { return none }

    path = found.entry.path
    clue: Clue = if leftover_of(path, older_paths) is some(leftover) {
      :leftover(leftover)
    } else if usual_stems.has(split_name(path).0.lower_ascii()) {
      :usual_name
    } else if spilled_kin[kin_of(path)] <= min(older_kin.get(kin_of(path)) else 0, max_among_kin) {
      :among_kin
    } else {
      return none
    }

    Replacement { path, clue }
  })
}

// A backup settles the rest of the guesses, but it knows nothing of the owner's later work.
pub fn find_beyond_backup(plan: Plan) -> List<Replacement> {
  saved = plan.findings.filter(each => each.original is not :lacking)
  saved_paths = Set.of(saved.map(each => each.entry.path))
  linked =
    saved.filter(each => each.original is :second_name and each.verdict is :unchanged | :kept)
  find(plan)
      .filter(each => each.clue is :leftover(_) | :slow_write and not saved_paths.has(each.path))
    + linked.map(each => Replacement { path: each.entry.path, clue: :second_name })
}

fn leftover_of(path: Str, older_paths: Set<Text>) -> Text? {
  leftover_forms
    .map(((before, after)) => paths.join(paths.parent(path), "{before}{paths.name(path)}{after}"))
    .first_where(candidate => older_paths.has(candidate))
}

// The stem and the extension of the path's last name.
fn split_name(path: Str) -> (Str, Str) {
  name = paths.name(path)
  if name.cut_last('.') is (stem, some(extension)) and not stem.is_empty() {
    (stem, extension)
  } else {
    (name, "")
  }
}

// Files are kin if they have the same folder and the same extension.
fn kin_of(path: Str) -> (Text, Text) { (paths.parent(path), split_name(path).1.lower_ascii()) }

fn count_kin(files: [Finding]) -> Map<(Text, Text), Int> {
  var counts = Map<(Text, Text), Int>()
  for found in files { counts.increment(kin_of(found.entry.path)) }
  counts
}
