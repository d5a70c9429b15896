// Reads the times of files and folders from the disk. No symbolic link is followed.
import file_details
import io
import system
import unix { FileInfo, Metadata }
import ./entries { Entry, Stamp, Tree }
import ./paths
import ./records

// The absolute form of a path, with its links resolved. The top of the file system is "".
pub fn resolve(path: Path) -> Text { io.real_path(path).trim_suffix("/") }

// Turns a resolved path back into one that can be opened. The spilled-into folder is found by
// climbing from the stray, so it can't be built from the command line's paths alone.
pub fn to_path(absolute: Str) -> Path {
  system.any_path(if absolute.is_empty() { "/" } else { absolute })
}

// What went wrong, without the path.
pub fn reason_of(failure: io.Error) -> Text { failure.unquoted().cut_last(':').1?.trim() else "" }

pub fn stamp_of(metadata: Metadata) -> Stamp {
  Stamp {
    inode: metadata.inode,
    size: metadata.size,
    modified: metadata.modified,
    changed: metadata.changed,
  }
}

fn birth_of(handle: system.OpenFile) -> Moment? {
  :ok(identity) = FileInfo.id_of(handle) else return none
  system.FileTime.from_nanos(try identity.created).moment()
}

// Describes `name` in `folder` under the given path, or returns none if it has vanished.
pub fn describe(folder: io.Folder, name: Str, path: Str) -> (Entry, Metadata)? {
  metadata = try file_details.metadata_in(folder, name)
  born = match metadata.kind {
    :file => birth_of(folder.open(name).handle)
    :folder => birth_of(folder.subfolder(name).handle)
    else => none
  } catch io.Error { reason: :denied | :missing | :busy, .. } {
    none
  }

  (Entry { path, kind: metadata.kind, stamp: stamp_of(metadata), born }, metadata)
}

// A folder that can't be looked into is left out anyway, and for that reason.
fn shows_record(folder: io.Folder, name: Str) -> Bool {
  records.holds_record(folder, name) catch io.Error { reason: :denied, .. } { false }
}

// Lists all that's below `top` on the same disk, but for the contents of any folder that `excuse`
// gives a reason to leave out.
pub fn scan(top: io.Folder, excuse: fn(Entry) -> Text?) -> Tree {
  var tree = Tree { entries: [] }
  scan_into(edit tree, top, "", excuse)
  tree
}

fn scan_into(edit tree: Tree, folder: io.Folder, folder_path: Str, excuse: fn(Entry) -> Text?) {
  device = file_details.metadata_of(folder).device
  for name in folder.list_names() {
    path = paths.join(folder_path, name)
    (entry, metadata) = describe(folder, name, path) else continue
    tree.entries.push(entry)
    if not entry.is_folder() { continue }

    if metadata.device != device {
      tree.unexplored[path] = "it's on another disk"
    } else if excuse(entry) is some(reason) {
      tree.unexplored[path] = reason
    } else if shows_record(folder, name) {
      tree.unexplored[path] = "it holds an earlier cleanup"
    } else {
      scan_into(edit tree, folder.subfolder(name), path, excuse) catch e {
        tree.unexplored[path] = reason_of(e)
      }
    }
  }
}
