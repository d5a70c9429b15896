// What one file's own times say about when it was written, whenever the spill was.
//
// Making a file takes a moment, and a large one takes longer. A date may fall like this:
//
//     birth ------ + time_per_file ------ + time_for_bytes ------>
//       |-- is_dated_at_birth --|
//       |------- is_dated_within_first_write -------|-- is_dated_after_first_write
//
// A date before the birth, or ahead of the status change, is one that the file came with.
import ./entries { Entry }

// Writing a file and setting its date may take this long, plus `time_per_kilobyte` (10 MB/s).
pub const time_per_file = 500ms
const time_per_kilobyte = 100us

pub fn time_for_bytes(entry: Entry) -> Duration { time_per_kilobyte * (entry.stamp.size / 1000) }

pub fn longest_write(entry: Entry) -> Duration { time_per_file + time_for_bytes(entry) }

fn birth_to_date(entry: Entry) -> Duration { entry.modified() - entry.arrived() }

// This allows no time for the size, which may be that of a bundle's file that was written into it.
pub fn is_dated_at_birth(file: Entry) -> Bool { 0s <= birth_to_date(file) <= time_per_file }

// Whether its date may be from the writing that made it, however slow that was.
pub fn is_dated_within_first_write(file: Entry) -> Bool {
  0s <= birth_to_date(file) <= longest_write(file)
}

// Whether its date shows a write that's too late to be the one that made it.
pub fn is_dated_after_first_write(file: Entry) -> Bool {
  birth_to_date(file) > longest_write(file) and file.modified() <= file.changed()
}

// Whether its date is one that it came with, and not that of a write on this disk.
fn has_brought_date(entry: Entry) -> Bool {
  not (entry.arrived() <= entry.modified() <= entry.changed())
}

// When it was last written, even if its date doesn't say. A status change may be a chmod, so it
// only stands for a write if the tool may have hidden that under the bundle's date.
pub fn last_write(entry: Entry, may_keep_dates: Bool) -> Moment {
  if not has_brought_date(entry) { return entry.modified() }
  if may_keep_dates { entry.changed() } else { entry.arrived() }
}

// This and the next go by `last_write`, and not by the date alone. They decide warnings, so they
// allow no time for the size either.
pub fn was_written_after_birth(file: Entry, may_keep_dates: Bool) -> Bool {
  last_write(file, may_keep_dates) - file.arrived() > time_per_file
}

pub fn was_written_slowly(file: Entry, gap: Duration) -> Bool {
  is_slow(last_write(file, may_keep_dates: true) - file.arrived(), gap)
}

// Whether a write that took this long may as well have been a pause, and then an overwrite.
pub fn is_slow(writing: Duration, gap: Duration) -> Bool { writing > max(gap, time_per_file) }
