// Judges a whole tree, and selects what a cleanup moves and removes.
import ./entries { Entry, Tree }
import ./paths
import ./spill { Spill }
import ./verdicts { Home, Likeness, Verdict, judge_file, judge_folder, may_move }

pub data Finding { entry: Entry, verdict: Verdict, home: Home }

// Each folder comes before its contents.
pub data Plan { spill: Spill, findings: List<Finding> }

// The files to move, and the folders to remove once that has emptied them.
pub data Selection { files: List<Entry>, folders: List<Entry> }

pub fn make_plan<E>(tree: Tree, spill: Spill, compare: fn(Entry) -> Likeness fails E) -> Plan {
  // No plan would move a file that's older than the spill, or that was written to after it.
  claim if succeeds {
    every found in result.findings { not endangers_owners_work(found, spill) }
  }

  var lived_in = folders_above(tree.entries.filter(entry => entry.arrived() < spill.span.start))
  lived_in.extend(tree.unexplored.keys())

  // With no birth times at all, a sweep can't be told from a spill.
  has_births = tree.entries.any(entry => entry.born is not none)
  unswept = folders_with_untouched(tree.entries, spill)

  var findings = List<Finding>(), new_folders = Set<Text>()
  for entry in tree.entries {
    folder = paths.parent(entry.path)
    home = home_of(folder, new_folders)
    verdict = if entry.is_folder() {
      judge_folder(entry, spill, compare(entry), lived_in.has(entry.path))
    } else {
      may_be_swept = has_births and not new_folders.has(folder) and not unswept.has(folder)
      judge_file(entry, spill, compare(entry), home, may_be_swept)
    }

    if entry.is_folder() and verdict is not :owners { new_folders.add(entry.path) }
    findings.push(Finding { entry, verdict, home })
  }

  Plan { spill, findings }
}

spec fn endangers_owners_work(found: Finding, spill: Spill) -> Bool {
  file = found.entry
  not file.is_folder()
    and may_move(found.verdict, true)
    and (file.arrived() < spill.span.start or spill.span.end < file.modified() <= file.changed())
}

// The folders in which something has kept its status since well before the spill.
fn folders_with_untouched(entries: [Entry], spill: Spill) -> Set<Text> {
  var folders = Set<Text>()
  for entry in entries {
    if entry.changed() < spill.span.start - spill.gap { folders.add(paths.parent(entry.path)) }
  }

  folders
}

fn home_of(folder: Str, new_folders: Set<Text>) -> Home {
  is_in_hidden = paths.is_hidden(folder)
    and ([Text(folder)] + paths.ancestors(folder)).any(
      above => paths.name(above).starts_with(".") and not new_folders.has(above)
    )
  if is_in_hidden { return :owners_hidden_folder }
  if new_folders.has(folder) { :new_folder } else { :owners_folder }
}

// Every folder that holds one of these entries, at any depth.
pub fn folders_above(held: [Entry]) -> Set<Text> {
  var folders = Set<Text>()
  for entry in held { folders.extend(paths.ancestors(entry.path)) }
  folders
}

// Holds back the file at `path`, or the folder with all that's in it.
pub fn Plan.keep(edit self, path: Str) {
  for edit found in @findings {
    is_named = found.entry.path == path or paths.below(found.entry.path, path) is not none
    if is_named and may_move(found.verdict, true) { found.verdict = :kept }
  }
}

pub fn Plan.select(self, is_confirmed: Bool) -> Selection {
  // The files that move are exactly those whose verdicts allow it.
  claim every file in result.files {
    @findings.any(found => found.entry == file and may_move(found.verdict, is_confirmed))
  }

  claim every found in @findings {
    if may_move(found.verdict, is_confirmed) and not found.entry.is_folder() {
      result.files.has(found.entry)
    }
  }

  // A folder is never moved whole, so it can't carry one of the owner's files away.
  claim every file in result.files { not file.is_folder() }

  going = @findings.filter(found => may_move(found.verdict, is_confirmed)).map(found => found.entry)
  staying = @findings.filter(found => not may_move(found.verdict, is_confirmed))
  occupied = folders_above(staying.map(found => found.entry))
  Selection {
    files: going.filter(entry => not entry.is_folder()),
    folders: going.filter(entry => entry.is_folder() and not occupied.has(entry.path)),
  }
}

pub fn Selection.is_empty(self) -> Bool { @files.is_empty() and @folders.is_empty() }
