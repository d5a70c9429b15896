// What the disk says about one file or folder.
import system { FileKind, FileTime }

// Tells one state of a file from another. No program can write to a file and keep its stamp.
pub data Stamp { inode: Int, size: Int, modified: FileTime, changed: FileTime }

// `path` is relative to the folder that was scanned. `born` is none if the disk keeps no birth
// times, and for whatever can't be opened, such as a symbolic link.
pub data Entry { path: Text, kind: FileKind, stamp: Stamp, born: Moment? }

pub fn Entry.is_folder(self) -> Bool { @kind is :folder }

// The modification date, which tar, unzip and `cp -p` carry over from the bundle.
pub fn Entry.modified(self) -> Moment { @stamp.modified.moment() }

// The status change time, which only the kernel sets.
pub fn Entry.changed(self) -> Moment { @stamp.changed.moment() }

// The best guess at when the entry came to this disk.
pub fn Entry.arrived(self) -> Moment { @born else @changed() }

// Whether it was written to after `time`. A write sets both times at once, so a date that's
// ahead of the status change came with the file, as in a zip from another time zone.
pub fn Entry.was_written_after(self, time: Moment) -> Bool { time < @modified() <= @changed() }

// All that's below a folder, with each folder before its contents. `unexplored` has the folders
// whose contents are left out, and why.
pub data Tree { entries: List<Entry>, unexplored: Map<Text, Text> = Map() }
