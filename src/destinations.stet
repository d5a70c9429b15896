// The folder that the lifted files go to.
import file_details
import io
import unix { FileInfo }
import ./paths
import ./plans { Selection }
import ./records { DatedFolder }
import ./scanning

// The folder that the owner has named, as an absolute path with no links in it.
pub data Target { path: Text }

pub data Refusal { path: Text, why: Text }

fn Target.refusal(self, why: Str) -> Refusal { Refusal { path: @path, why } }

// Refuses a target that can't take the files from `root`. Returns whether it's already there.
pub fn Target.check(self, root: Str) -> Bool {
  facts = file_details.metadata(scanning.to_path(@path), follow: false)
  if facts is some(found) and found.kind is not :folder { fail @refusal("isn't a folder") }

  nearest = if facts is none { paths.parent(@path) } else { @path[..] }
  if not is_on_same_disk(nearest, root) { fail @refusal("is on another disk") }
  if facts is none { return false }

  if @path == root { fail @refusal("is the folder that was spilled into") }
  if not can_write_in(@path) { fail @refusal("can't be written to") }
  if is_lifted(@path) { fail @refusal("holds an earlier cleanup") }
  true
}

fn can_write_in(folder: Str) -> Bool {
  FileInfo.check_access(scanning.to_path(folder), :write) is not :failed(_)
}

fn is_lifted(folder: Str) -> Bool {
  io.Folder.open_to_read(scanning.to_path(folder)).exists(records.file_name)
}

// What the destination holds where the lifted files are to go. `had` has the folders that are there
// already, each before those inside it. A new destination has nothing.
pub data Room { had: Map<Text, DatedFolder> = Map() }

pub fn Target.find_room(self, root: Str, selection: Selection) -> Room {
  var room = Room {}
  if not @check(root) { return room }

  top = io.Folder.open_to_read(scanning.to_path(@path))
  room.had[""] = records.date_of(top, "")
  for path in selection.folders_used().keys().sorted() {
    if path.is_empty() or not room.had.has(paths.parent(path)) or not top.exists(path) { continue }

    room.had[path] = records.date_of(top.subfolder(path), path)
  }

  room
}

// Gives the owner's folders their dates back, unless he has used them since or isn't allowed to.
pub fn restore_dates(lifted: io.Folder, had: [DatedFolder]) {
  for before in had {
    records.with_folder(lifted, before.path, folder => {
      now = records.date_of(folder, before.path)
      if now.contents == before.contents and now.modified != before.modified {
        file_details.set_metadata(folder, modified: before.modified, accessed: before.accessed)
      }
    }) catch io.Error { reason: :denied | :unsupported | :missing | :not_folder | :link, .. } {}
  }
}

// Compares mounts where it can, since a rename can't cross even two mounts of one disk.
pub fn is_on_same_disk(first: Str, second: Str) -> Bool { disk_of(first) == disk_of(second) }

fn disk_of(path: Str) -> (Int, Int?) {
  folder = io.Folder.open_to_read(scanning.to_path(path))
  mount = if FileInfo.id_of(folder.handle) is :ok(identity) { identity.mount } else { none }
  (file_details.metadata_of(folder).device, mount)
}
