// Moves one file out of the project, unless it has changed since it was looked at.
import file_details
import io
import ./entries { Stamp }
import ./scanning

pub const changed_meanwhile = "it changed after it was examined"

pub fn stamp_at(folder: io.Folder, path: Str) -> Stamp? {
  scanning.stamp_of(try file_details.metadata_in(folder, path))
}

pub data Stayed { why: Text }

// Moves the file at `path` to `aside` in the destination, and returns its new stamp.
pub fn move_file(
  root: io.Folder,
  path: Str,
  destination: io.Folder,
  aside: Str,
  expected: Stamp,
) -> Stamp {
  if root.is_open_for_writing(path) == true { fail Stayed { why: "a program is writing to it" } }
  if stamp_at(root, path) != expected { fail Stayed { why: changed_meanwhile } }

  root.rename_new(path, aside, durable: false, into: destination)

  // Linux can't check a file and rename it in one step, so an edit may have come in between.
  moved = stamp_at(destination, aside) else fail destination.error(aside, :missing)
  if Stamp { ..moved, changed: expected.changed } != expected {
    destination.rename_new(aside, path, into: root)
    fail Stayed { why: changed_meanwhile }
  }

  moved
}
