// Judges a whole tree, and selects what a cleanup moves and removes.
import ./entries { Entry, Tree }
import ./paths
import ./spill { Spill }
import ./verdicts {
  Home, Likeness, Original, Verdict, is_altered, is_stray, judge_file, judge_folder, may_move,
  shows_an_edit,
}

pub data Finding {
  entry: Entry,
  likeness: Likeness,
  verdict: Verdict,
  home: Home,
  original: Original = :lacking,
}

pub fn Finding.is_restored(self, is_confirmed: Bool) -> Bool {
  @original is :different(_) and may_move(@verdict, is_confirmed)
}

// Whether it came with the spill, though the owner may have kept or changed it since.
pub fn Finding.was_brought_by(self, spill: Spill) -> Bool {
  is_stray(@verdict)
    or @verdict is :kept
    or (is_altered(@verdict) and spill.span.has(@entry.arrived()))
}

// Whether it's a file with the clean copy's contents that arrived after the spill.
fn is_later_match(entry: Entry, likeness: Likeness, spill: Spill) -> Bool {
  entry.kind is :file and likeness is :same and entry.arrived() > spill.span.end
}

// Each folder comes before its contents. `kept` has the paths that the owner has asked to keep.
pub type Plan {
  pub readonly spill: Spill,
  pub readonly findings: List<Finding>,
  pub readonly kept: List<Text> = [],
}
  // Wherever a plan is made or changed, it endangers none of the owner's work.
  claim every found in @findings { not endangers_owners_work(found, @spill) }

  // What may be his doesn't move unasked.
  claim every found in @findings {
    if @spill.is_unsure_of(found.entry) { not may_move(found.verdict, false) }
  }

  // If more of the bundle came later, that may be the real spill, and all this his own copies.
  claim every later in @findings {
    every found in @findings {
      if is_bundled_later(later, @spill) { not may_move(found.verdict, false) }
    }
  }

  // Only what's older than the spill can have been written into by it.
  claim every found in @findings {
    if found.verdict is :overwritten { found.entry.arrived() < @spill.span.start }
  }

  // It doesn't move what the backup shows to be just what he had, or the very file.
  claim every found in @findings {
    if found.original is :same | :second_name { not may_move(found.verdict, true) }
  }

  // Nor does it move what he has asked to keep.
  claim every found in @findings {
    every path in @kept {
      if paths.is_at_or_below(found.entry.path, path) { not may_move(found.verdict, true) }
    }
  }

// The files to move, and the folders to remove once that has emptied them. `restores` has the paths
// of those files whose place a copy from the backup takes.
pub data Selection { files: List<Entry>, folders: List<Entry>, restores: Set<Text> = Set() }

pub fn make_plan<E>(tree: Tree, spill: Spill, compare: fn(Entry) -> Likeness fails E) -> Plan {
  // The plan is for this spill, and leaves out nothing that could hold a folder back.
  claim if succeeds {
    result.spill == spill and result.findings.map(found => found.entry) == tree.entries
  }

  // It does move each untouched file that the clean copy confirms, with no need to ask, unless
  // more of the bundle came later.
  claim if succeeds and result.findings.all(found => not is_bundled_later(found, spill)) {
    every found in result.findings {
      if is_plainly_spilled(found, spill) { may_move(found.verdict, false) }
    }
  }

  // And a yes moves one that has been written or touched since.
  claim if succeeds {
    every found in result.findings {
      if not found.entry.is_folder()
          and found.likeness == :same
          and spill.span.has(found.entry.arrived()) {
        may_move(found.verdict, true)
      }
    }
  }

  var lived_in = folders_above(tree.entries.filter(entry => entry.arrived() < spill.span.start))
  lived_in.extend(tree.unexplored.keys())

  // With no birth times at all, a sweep can't be told from a spill.
  has_births = tree.entries.any(entry => entry.born is not none)
  unswept = folders_with_untouched(tree.entries, spill)

  // No match can be judged until it's known whether another came later.
  compared = tree.entries.map(entry => (entry, compare(entry)))
  prove every at in 0..compared.size { compared[at].0 == tree.entries[at] }
  has_later_match = compared.any(((entry, likeness)) => is_later_match(entry, likeness, spill))

  var findings = List<Finding>(), new_folders = Set<Text>()
  for index, (entry, likeness) in compared {
    invariant findings.size == index and every at in 0..index {
      findings[at].entry == compared[at].0 and findings[at].likeness == compared[at].1
    }

    invariant every found in findings {
      if has_later_match { not may_move(found.verdict, false) }
    }

    invariant every found in findings {
      if is_plainly_spilled(found, spill) { has_later_match or may_move(found.verdict, false) }
    }

    folder = paths.parent(entry.path)
    home = home_of(folder, new_folders)
    verdict = if entry.is_folder() {
      judge_folder(entry, spill, likeness, lived_in.has(entry.path), has_later_match)
    } else {
      may_be_swept = has_births and not new_folders.has(folder) and not unswept.has(folder)
      judge_file(entry, spill, likeness, home, may_be_swept, has_later_match)
    }

    if entry.is_folder() and verdict is not :owners { new_folders.add(entry.path) }
    findings.push(Finding { entry, likeness, verdict, home })
  }

  prove has_later_match == findings.any(found => is_bundled_later(found, spill))
  Plan { spill, findings }
}

spec fn is_bundled_later(found: Finding, spill: Spill) -> Bool {
  found.entry.kind == :file and found.likeness == :same and spill.span.end < found.entry.arrived()
}

spec fn is_plainly_spilled(found: Finding, spill: Spill) -> Bool {
  not found.entry.is_folder()
    and found.likeness == :same
    and spill.span.has(found.entry.arrived())
    and spill.span.has(found.entry.changed())
    and not spill.is_unsure_of(found.entry)
}

// The main safety rule, which is false for each finding of every plan. A verdict endangers the
// owner's work if a yes would move what has to stay, or if it moves unasked what needs a yes. This
// is worded from the entry's times and likeness, apart from the code that judges, so that one slip
// can't change both.
spec fn endangers_owners_work(found: Finding, spill: Spill) -> Bool {
  entry = found.entry
  is_matched = found.likeness == :same

  // Its date shows a later write, and the clean copy doesn't show that to have been harmless.
  has_later_date = spill.span.end < entry.modified() <= entry.changed()
  is_edited = (has_later_date and not verdicts.is_as_spilled(entry, spill, found.likeness))
    or (shows_an_edit(entry) and not is_matched)

  // With no birth time, a link of his seems to arrive whenever its status changes.
  may_be_old_link = verdicts.has_only_an_old_date(entry, spill)
    and not spill.span.has(entry.changed())
    and not is_matched

  // What he had before stays, and so does what's unlike the bundle or may be his own work.
  has_to_stay = entry.arrived() < spill.span.start
    or found.likeness is :different | :absent
    or (not entry.is_folder() and (is_edited or may_be_old_link))

  // The one exception is a file of his that has the bundle's contents, if the backup has his own.
  may_be_swapped = found.verdict is :swappable
    and not entry.is_folder()
    and entry.arrived() < spill.span.start
    and is_matched
    and found.original is :different(_)

  // Only a match moves unasked, and a file only if it's untouched since the spill.
  needs_a_yes =
    has_to_stay or not is_matched or (not entry.is_folder() and not spill.span.has(entry.changed()))

  (has_to_stay and not may_be_swapped and may_move(found.verdict, true))
    or (needs_a_yes and may_move(found.verdict, false))
}

// The folders in which something has kept its status since well before the spill.
fn folders_with_untouched(entries: [Entry], spill: Spill) -> Set<Text> {
  var folders = Set<Text>()
  for entry in entries {
    if entry.changed() < spill.span.start - spill.gap { folders.add(paths.parent(entry.path)) }
  }

  folders
}

fn home_of(folder: Str, new_folders: Set<Text>) -> Home {
  is_in_hidden = paths.is_hidden(folder)
    and ([Text(folder)] + paths.ancestors(folder)).any(
      above => paths.name(above).starts_with(".") and not new_folders.has(above)
    )
  if is_in_hidden { return :owners_hidden_folder }
  if new_folders.has(folder) { :new_folder } else { :owners_folder }
}

// Every folder that holds one of these entries, at any depth.
pub fn folders_above(held: [Entry]) -> Set<Text> {
  claim every entry in held {
    every folder: Text {
      if paths.is_below(entry.path, folder) { result.has(folder) }
    }
  }

  var folders = Set<Text>()
  for entry in held { folders.extend(paths.ancestors(entry.path)) }
  folders
}

// The last file to arrive with the clean copy's contents, if that was after the traced spill. The
// stray may then be the owner's own copy, which the real spill skipped.
pub fn Plan.last_later_match(self) -> Text? {
  later = @findings.filter(found => is_later_match(found.entry, found.likeness, @spill))
  later.max_by(found => found.entry.arrived())?.entry.path
}

// Looks up in the backup what the spill wrote, and settles what becomes of it.
pub fn Plan.settle(edit self, look_up: fn(Entry) -> Original) {
  require @kept.is_empty()  // This may clear a file to move, so `keep` has to come after it.

  // A verdict only changes if the backup has just the same, or the spill wrote into the file.
  claim @spill == old @spill and @kept == old @kept and @findings.size == old @findings.size
  claim every index in 0..@findings.size {
    (before, after) = ((old @findings)[index], @findings[index])
    after.entry == before.entry
      and (after.verdict == before.verdict
        or after.original is :same | :second_name
        or before.verdict is :overwritten)
  }

  // What was listed as overwritten still is, or is to be restored, unless a copy is just the same.
  claim every index in 0..@findings.size {
    (before, after) = ((old @findings)[index], @findings[index])
    if before.verdict is :overwritten {
      after.verdict is :overwritten or after.is_restored(true) or after.original is :same
    }
  }

  for edit found in @findings {
    if not was_written_by(found, @spill) { continue }

    found.original = look_up(found.entry)
    found.verdict = verdicts.settle(found.verdict, found.likeness, found.original)
  }
}

// Whether the spill wrote a file at this path, though the owner may have changed it since.
fn was_written_by(found: Finding, spill: Spill) -> Bool {
  // Once an editor has saved it anew, only the clean copy ties its name to the spill.
  is_saved_anew = is_altered(found.verdict)
    and found.entry.arrived() > spill.span.end
    and found.likeness is :same | :different
  not found.entry.is_folder()
    and (found.was_brought_by(spill) or found.verdict is :overwritten or is_saved_anew)
}

// Holds back the file at `path`, or the folder with all that's in it.
pub fn Plan.keep(edit self, path: Str) {
  claim @kept == old @kept + [Text(path)]

  // It holds back nothing else.
  claim @findings.size == old @findings.size
  claim every index in 0..@findings.size {
    before = (old @findings)[index]
    paths.is_at_or_below(before.entry.path, path) or @findings[index] == before
  }

  @kept.push(path)
  for edit found in @findings {
    is_named = paths.is_within(found.entry.path, path)
    if is_named and (may_move(found.verdict, true) or found.verdict is :unchanged) {
      found.verdict = :kept
    }
  }
}

pub fn Plan.select(self, is_confirmed: Bool) -> Selection {
  // The files that move are exactly those whose verdicts allow it.
  claim every file in result.files {
    @findings.any(found => found.entry == file and may_move(found.verdict, is_confirmed))
  }

  claim every found in @findings {
    if may_move(found.verdict, is_confirmed) and not found.entry.is_folder() {
      result.files.has(found.entry)
    }
  }

  // Each of them that differs from the backup's is restored, and nothing else is.
  claim every found in @findings {
    if may_move(found.verdict, is_confirmed) and found.original is :different(_) {
      result.restores.has(found.entry.path)
    }
  }

  claim every path in result.restores.keys() {
    @findings.any(
      found => found.entry.path == path
        and may_move(found.verdict, is_confirmed)
        and found.original is :different(_)
    )
  }

  // A folder is never moved whole, so it can't carry one of the owner's files away.
  claim every file in result.files { not file.is_folder() }

  // Nothing that the owner has asked to keep is moved or removed.
  claim every entry in result.files + result.folders {
    every path in @kept { not paths.is_at_or_below(entry.path, path) }
  }

  // Only a folder that the spill made is removed, and only if all that was found in it goes too.
  claim every folder in result.folders {
    folder.is_folder()
      and folder.arrived() >= @spill.span.start
      and @findings.any(found => found.entry == folder and may_move(found.verdict, is_confirmed))
  }

  claim every folder in result.folders {
    every found in @findings {
      if paths.is_below(found.entry.path, folder.path) { may_move(found.verdict, is_confirmed) }
    }
  }

  going = @findings.filter(found => may_move(found.verdict, is_confirmed)).map(found => found.entry)
  staying = @findings.filter(found => not may_move(found.verdict, is_confirmed))
  occupied = folders_above(staying.map(found => found.entry))
  Selection {
    files: going.filter(entry => not entry.is_folder()),
    folders: going.filter(entry => entry.is_folder() and not occupied.has(entry.path)),
    restores: Set.of(
      @findings.filter(found => found.is_restored(is_confirmed)).map(found => found.entry.path)
    ),
  }
}

pub fn Selection.is_empty(self) -> Bool { @files.is_empty() and @folders.is_empty() }

// The selected folders, and all those that hold something that's selected.
pub fn Selection.folders_used(self) -> Set<Text> {
  folders_above(@files + @folders).union(Set.of(@folders.map(folder => folder.path)))
}
