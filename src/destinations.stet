// The folder that the lifted files go to: checks it, makes it, and clears it away again.
import file_details
import io
import unix { FileInfo }
import ./copies
import ./folder_states { folder_mode, restore_dates, sync_paths }
import ./paths
import ./plans { Selection }
import ./records { Dates, OwnersFolder, Record }
import ./scanning

pub const private_mode = 0o700

// The folder that the owner has named, and his backup, which may be inside it. The paths are
// absolute, with no links in them.
pub data Target { path: Text, backup: Text? }

pub data Refusal { path: Text, why: Text }

fn Target.refusal(self, why: Str) -> Refusal { Refusal { path: @path, why } }

// Refuses a target that can't take the files from `root`. Returns whether it's already there.
pub fn Target.check(self, root: Str) -> Bool {
  facts = file_details.metadata(scanning.to_path(@path), follow: false)
  if facts is some(found) and found.kind is not :folder { fail @refusal("isn't a folder") }

  nearest = if facts is none { paths.parent(@path) } else { @path[..] }
  if not is_on_same_disk(nearest, root) { fail @refusal("is on another disk") }
  if facts is none { return false }

  if @path == root { fail @refusal("is the folder that was spilled into") }
  if not can_write_in(@path) { fail @refusal("can't be written to") }

  folder = io.Folder.open_to_read(scanning.to_path(@path))
  if records.holds_record(folder, "") { fail @refusal("holds an earlier cleanup") }
  true
}

fn can_write_in(folder: Str) -> Bool {
  FileInfo.check_access(scanning.to_path(folder), :write) is not :failed(_)
}

// What the destination holds where the lifted files are to go. `obstacles` says why a path can't be
// lifted. A new destination has neither.
pub data Room { existing: OwnersFolder? = none, obstacles: Map<Text, Text> = Map() }

pub fn Room.has_folder(self, path: Str) -> Bool {
  @existing is some(folder) and folder.has_folder(path)
}

pub fn Target.find_room(self, root: Str, selection: Selection) -> Room {
  if not @check(root) { return Room {} }

  top = io.Folder.open_to_read(scanning.to_path(@path))
  var existing = OwnersFolder { dates: records.dates_of(top), subfolders: Map() }

  // The folders in which nothing can be put, and why.
  var closed = Map<Text, Text>()
  for path in selection.folders_used().keys().sorted() {
    if path.is_empty() { continue }

    parent = paths.parent(path)
    {
      if not existing.has_folder(parent) or not top.exists(path) {
        if closed.get(parent) is some(why) { closed[path] = why }
      } else if @reason_to_stay_out(top, path) is some(why) {
        closed[path] = "{path} in the destination {why}"
      } else {
        existing.subfolders[path] = records.dates_of(top.subfolder(path))
        if not can_write_in("{@path}/{path}") {
          closed[path] = "{path} in the destination can't be written to"
        }
      }
    } catch io.Error { reason: :denied, .. } {
      closed[path] = "{path} in the destination can't be read"
    }
  }

  var obstacles = Map<Text, Text>()
  for folder in selection.folders {
    if closed.get(folder.path) is some(why) and not existing.has_folder(folder.path) {
      obstacles[folder.path] = why
    }
  }

  for file in selection.files {
    parent = paths.parent(file.path)
    if closed.get(parent) is some(why) {
      obstacles[file.path] = why
    } else if existing.has_folder(parent) and top.exists(file.path) {
      obstacles[file.path] = "the destination already has that name"
    }
  }

  Room { existing, obstacles }
}

// Why nothing may be lifted to or below what's at `path` in the destination, `top`.
fn Target.reason_to_stay_out(self, top: io.Folder, path: Str) -> Str? {
  absolute = "{@path}/{path}"
  if file_details.metadata_in(top, path)?.kind != :folder { return "isn't a folder" }
  if absolute == @backup { return "is the backup" }
  if not is_on_same_disk(absolute, @path) { return "is on another disk" }
  if records.holds_record(top, path) { "holds an earlier cleanup" } else { none }
}

// Files are only ever renamed, which keeps all that there is to them, so the destination has to be
// on the root's disk. This makes it, unless the owner already has it, and returns its path.
pub fn make_if_new(record: Record, into: Target?) -> Text {
  target = into else return make_default(record.root)
  if record.existing is none {
    file_details.make_folder(scanning.to_path(target.path), private_mode)
  }

  target.path
}

// By default it's beside the root, or inside if that can't be done.
fn make_default(root: Str) -> Text {
  if root.is_empty() or not is_on_same_disk(paths.parent(root), root) {
    return make_numbered("{root}/spill")
  }

  make_numbered("{root}-spill") catch io.Error { reason: :denied | :read_only, .. } {
    make_numbered("{root}/spill")
  }
}

fn make_numbered(first_choice: Str) -> Text {
  var path = Text(first_choice), number = 1
  while io.exists(scanning.to_path(path)) {
    number += 1
    path = "{first_choice}-{number}"
  }

  file_details.make_folder(scanning.to_path(path), private_mode)
  path
}

// Removes what the cleanup made, and returns false if that's the lifted folder, and it has to stay.
pub fn clear_away(lifted: io.Folder, lifted_path: Str, record: Record) -> Bool {
  if record.drafts is some(number) { copies.clear_drafts(lifted, number) }
  remove_made_folders(lifted, record, Set())
  existing = record.existing else {
    lifted.remove(records.file_name)
    return io.remove_folder_if_empty(scanning.to_path(lifted_path))
  }

  // All but the lifted folder's own date can be put back while there's a record to try again with.
  restore_owners_dates(lifted, existing)
  sync_paths(lifted, [Text("")] + existing.subfolders.keys() + record.made)
  lifted.remove(records.file_name)
  restore_dates_if_allowed(lifted, "", existing.dates)
  lifted.sync()
  true
}

// Removes the empty folders that the cleanup made in the lifted folder, unless they're `needed`.
pub fn remove_made_folders(lifted: io.Folder, record: Record, needed: Set<Text>) {
  for path in reverse record.made {
    if not needed.has(path) and folder_mode(lifted, path) is not none {
      _ = lifted.remove_folder_if_empty(path, durable: false)
    }
  }
}

pub fn restore_owners_dates(lifted: io.Folder, existing: OwnersFolder) {
  restore_dates_if_allowed(lifted, "", existing.dates)
  for path, dates in existing.subfolders { restore_dates_if_allowed(lifted, path, dates) }
}

// The folder may be another user's, or be gone by now.
fn restore_dates_if_allowed(lifted: io.Folder, path: Str, before: Dates) {
  records.with_folder(lifted, path, folder => {
    restore_dates(folder, records.dates_of(folder), before)
  }) catch io.Error { reason: :denied | :unsupported | :missing | :not_folder | :link, .. } {}
}

// Compares mounts where it can, since a rename can't cross even two mounts of one disk.
fn is_on_same_disk(first: Str, second: Str) -> Bool { disk_of(first) == disk_of(second) }

fn disk_of(path: Str) -> (Int, Int?) {
  folder = io.Folder.open_to_read(scanning.to_path(path))
  mount = if FileInfo.id_of(folder.handle) is :ok(identity) { identity.mount } else { none }
  (file_details.metadata_of(folder).device, mount)
}
