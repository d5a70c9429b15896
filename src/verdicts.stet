// Decides whose each file and folder is.
import ./entries { Entry }
import ./spill { Spill, writing_micros }
import ./timing { is_dated_after_first_write, is_dated_at_birth, was_written_after_birth }

// How an entry compares with the one at the same path in the clean copy of the bundle. That's
// unknown if there's no clean copy, or if either of the two can't be read.
pub type Likeness = unknown | absent | different | same

// What the backup has in place of something that the spill wrote. If it can't be read, it counts as
// different, and may have no date. A second name for the very same file, as `cp -al` makes, shows
// that the owner had the file, but not what was in it.
pub type Original = lacking | second_name | same | different(modified: Moment?)

// The folder that an entry is in: one that the spill made, or one of the owner's. His hidden ones,
// such as .git, are where his own programs write at any time.
pub type Home = new_folder | owners_folder | owners_hidden_folder

pub type Verdict =
  | intruder     // it arrived in the spill, and the clean copy confirms it
  | suspect      // only its times tie it to the spill
  | unsure       // the clean copy confirms it, but the spill may have come after it
  | swappable    // it's the owner's, with the bundle's contents, and the backup has his
  | edited       // it's from the bundle, or in one of its folders, but has changed since
  | bystander    // it arrived during the spill, but doesn't look like part of it
  | doubtful     // it has no birth time, and its other times fit one of the owner's just as well
  | twin         // it's the same as the bundle's, but arrived at another time
  | kept         // it would move, but the owner has asked to keep it
  | unchanged    // it would move, but the backup shows that the owner had just the same
  | overwritten  // it's older than the spill, which probably wrote over it
  | owners

pub fn may_move(verdict: Verdict, is_confirmed: Bool) -> Bool {
  match verdict {
    :intruder => true
    :suspect | :unsure | :swappable => is_confirmed
    :edited | :bystander | :doubtful | :twin | :kept | :unchanged | :overwritten | :owners => false
  }
}

pub fn needs_a_yes(verdict: Verdict) -> Bool {
  may_move(verdict, true) and not may_move(verdict, false)
}

// The spill brought it, and it's to move, on a yes if need be.
pub fn is_stray(verdict: Verdict) -> Bool { verdict is :intruder | :suspect | :unsure }

// It stays because it has changed since the spill, or isn't the file that the spill left there.
pub fn is_altered(verdict: Verdict) -> Bool { verdict is :edited | :twin }

// The owner has to decide about it, or to check whether he has lost it.
pub fn needs_attention(verdict: Verdict) -> Bool { needs_a_yes(verdict) or verdict is :overwritten }

// The file's own times show a write too long after its birth to be the one that made it.
pub spec fn shows_an_edit(file: Entry) -> Bool {
  file.born is some(birth)
    and (file.modified() - birth).micros() > writing_micros(file)
    and file.modified() <= file.changed()
}

// Nothing shows that the file came after the spill began: not a birth time, nor its date.
pub spec fn has_only_an_old_date(file: Entry, spill: Spill) -> Bool {
  file.born is none and file.modified() < spill.span.start
}

// It arrived in the spill, and has the clean copy's contents. With no birth time, the only sign of
// the first may be that its status changed along with the stray's.
pub spec fn is_as_spilled(file: Entry, spill: Spill, likeness: Likeness) -> Bool {
  changed_with_stray = spill.disturbance is some(span) and span.has(file.changed())
  likeness == :same
    and (spill.span.has(file.arrived()) or (file.born is none and changed_with_stray))
}

// Judges anything but a folder. `may_be_swept` says that all that the owner had beside it may have
// changed status during the spill, as it does in `tar xf icons.tar && chown -R me .`.
// `has_later_match` says that a file with the clean copy's contents arrived after the spill.
pub fn judge_file(
  file: Entry,
  spill: Spill,
  likeness: Likeness,
  home: Home,
  may_be_swept: Bool,
  has_later_match: Bool,
) -> Verdict {
  // Timing alone never moves a file without confirmation.
  claim if may_move(result, false) { likeness == :same and spill.span.has(file.changed()) }

  // A file that's been edited since the spill stays, and so does one that the bundle lacks.
  claim if spill.span.end < file.modified() <= file.changed() {
    not may_move(result, true) or is_as_spilled(file, spill, likeness)
  }

  claim if likeness is :different | :absent { not may_move(result, true) }

  // That doesn't depend on where the spill is thought to end.
  claim if shows_an_edit(file) and likeness is not :same { not may_move(result, true) }

  // A file that the owner had before the spill stays.
  claim if file.arrived() < spill.span.start { not may_move(result, true) }

  // So does an old link of his, which a later `chown -R` makes look as new as the bundle's.
  claim if has_only_an_old_date(file, spill) and likeness is not :same and may_move(result, true) {
    spill.span.has(file.changed()) and not may_be_swept
  }

  // An untouched copy of a bundle file is lifted. He's asked just if it may be his own.
  claim if likeness == :same and spill.span.has(file.arrived()) and spill.span.has(file.changed()) {
    result == if has_later_match or spill.is_unsure_of(file) { :unsure } else { :intruder }
  }

  // Whatever its date, one that still has the bundle's contents isn't edited, and a yes moves it.
  claim if likeness == :same and spill.span.has(file.arrived()) { may_move(result, true) }

  if file.arrived() < spill.span.start {
    judge_older(file, spill, likeness)
  } else if file.arrived() <= spill.span.end {
    judge_arrival(file, spill, likeness, home, may_be_swept, has_later_match)
  } else {
    judge_newer(file, spill, likeness, home)
  }
}

fn judge_older(file: Entry, spill: Spill, likeness: Likeness) -> Verdict {
  around = spill.reach.widened(spill.gap)

  // The reach may take in new files, beyond a run of overwrites.
  is_new = spill.reach.has(file.arrived())
    and not was_written_after_birth(file, may_keep_dates: spill.has_old_dates)
  is_changed = file.changed() >= around.start and not is_new

  // A chmod or a rename changes its status too, so its date has to fit as well.
  written = if spill.has_old_dates { file.changed() } else { file.modified() }
  is_written = is_changed and written >= around.start and not is_dated_at_birth(file)
  match likeness {
    // The bundle's contents were written into it, even if that was before a pause, as with `cp -i`.
    :same if is_dated_after_first_write(file) => :overwritten
    :same => if is_written or (is_changed and spill.has_old_dates) { :overwritten } else { :twin }
    :different => if is_written { :overwritten } else { :owners }
    :absent => :owners
    // A hidden folder is no excuse here, since a lost .git/config is worth a false alarm.
    :unknown => if is_written
        and written <= around.end
        and not looks_homemade(file, spill, :owners_folder) {
      :overwritten
    } else {
      :owners
    }
  }
}

fn judge_arrival(
  file: Entry,
  spill: Spill,
  likeness: Likeness,
  home: Home,
  may_be_swept: Bool,
  has_later_match: Bool,
) -> Verdict {
  if likeness is :absent { return :bystander }
  if likeness is :different { return :edited }

  is_untouched = spill.span.has(file.changed())
  if likeness is :same {
    return if is_untouched { judge_match(file, spill, has_later_match) } else { :suspect }
  }

  if file.was_written_after(spill.span.end) or is_dated_after_first_write(file) { return :edited }
  if may_be_swept and file.born is none and not spill.span.has(file.modified()) { return :doubtful }

  // A change to this file alone may be an edit that kept the date, or a rename that adopted it.
  if not is_untouched and not spill.was_disturbed_at(file.changed()) { return :edited }
  if looks_homemade(file, spill, home) { :bystander } else { :suspect }
}

// Judges what arrived in the spill and is confirmed by the clean copy. It may still be the owner's
// own copy, if the real spill came later, or if only a slow write ties it to the rest.
fn judge_match(entry: Entry, spill: Spill, has_later_match: Bool) -> Verdict {
  if has_later_match or spill.is_unsure_of(entry) { :unsure } else { :intruder }
}

fn judge_newer(file: Entry, spill: Spill, likeness: Likeness, home: Home) -> Verdict {
  // A link has no birth time here, so a disturbance makes it look newer than it is. That goes for
  // the owner's too, so only its date or the clean copy can tie it to the spill.
  may_be_from_spill = file.born is none
    and spill.was_disturbed_at(file.changed())
    and (likeness is :same or not file.was_written_after(spill.span.end))
  match likeness {
    :same => if may_be_from_spill { :suspect } else { :twin }
    :different => :edited
    :absent => :owners
    :unknown if may_be_from_spill => if spill.span.has(file.modified()) {
      :suspect
    } else {
      :doubtful
    }
    :unknown => if home is :new_folder { :edited } else { :owners }
  }
}

// Whether one of the owner's programs seems to have written the file while the spill went on.
// Links don't count, since unzip gives them fresh dates.
fn looks_homemade(file: Entry, spill: Spill, home: Home) -> Bool {
  file.kind is :file
    and spill.has_fresh_date(file)
    and (spill.has_old_dates or home is :owners_hidden_folder)
}

// Says whether the spill made the folder. Whether it may go also depends on what stays in it.
pub fn judge_folder(
  folder: Entry,
  spill: Spill,
  likeness: Likeness,
  holds_older_entries: Bool,
  has_later_match: Bool,
) -> Verdict {
  claim if may_move(result, false) { likeness == :same }

  // A folder that's older than the spill stays.
  claim if folder.arrived() < spill.span.start { result == :owners }

  if holds_older_entries or likeness is :absent | :different { return :owners }
  if folder.arrived() < spill.span.start { return :owners }
  if folder.arrived() <= spill.span.end {
    return if likeness is :same { judge_match(folder, spill, has_later_match) } else { :suspect }
  }

  // An undo makes the bundle's folders anew, just before it moves the files, and then gives them
  // back their dates. A folder that the owner made at that time has no such date.
  is_remade = spill.was_disturbed_at(folder.arrived(), margin: spill.gap)
    and folder.modified() < folder.arrived()
  if is_remade { :suspect } else { :owners }
}

// Judges again a file that the spill wrote, now that it has been looked up in the backup.
pub fn settle(verdict: Verdict, likeness: Likeness, original: Original) -> Verdict {
  match original {
    :same | :second_name if is_stray(verdict) => :unchanged
    :same if verdict is :overwritten => :owners
    :different(_) if verdict is :overwritten and likeness is :same => :swappable
    else => verdict
  }
}
