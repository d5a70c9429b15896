// Syncs the folders that a record lists, and puts them back as they were. Any of them may be gone,
// or have been replaced by something else.
import file_details
import io
import unix { FileControl }
import ./records { Attribute, Dates, FolderState }

// Returns none unless there's a folder at `path`, with no link on the way to it.
pub fn folder_mode(root: io.Folder, path: Str) -> Int? {
  metadata =
    try (file_details.metadata_in(root, path) catch io.Error { reason: :link, .. } { none })
  if metadata.kind is :folder { metadata.mode } else { none }
}

pub fn sync_folders(top: io.Folder, folders: [FolderState]) {
  sync_paths(top, folders.map(each => each.path))
}

pub fn sync_paths(top: io.Folder, folders: [Text]) {
  top.sync_all(folders.filter(path => folder_mode(top, path) is not none))
}

// Returns what this user isn't allowed to put back.
pub fn restore_folders(root: io.Folder, folders: [FolderState], reopened: Set<Text>) -> List<Text> {
  var flaws = List<Text>()
  for state in reverse folders {
    if folder_mode(root, state.path) is none {
      flaws.push("{state.path}/: something else has this folder's name")
      continue
    }

    records.with_folder(
      root,
      state.path,
      folder => restore(folder, state, reopened.has(state.path)),
    ) catch io.Error { reason: :denied | :unsupported, .. } {
      flaws.push("{state.path}/: its date or permissions couldn't be put back")
    }
  }

  sync_folders(root, folders)
  flaws
}

// A folder that the owner has used since the cleanup keeps the date and mode that he gave it.
fn restore(folder: io.Folder, state: FolderState, is_reopened: Bool) {
  now = records.state_of(folder, state.path, state.is_to_remove)
  if is_reopened or (state.is_to_remove and now.dates.contents == state.dates.contents) {
    if (now.user, now.group) != (state.user, state.group) {
      file_details.set_metadata(folder, user: state.user, group: state.group)
    }

    restore_attributes(folder, now.attributes, state.attributes)
    file_details.set_metadata(folder, mode: state.mode)
  }

  restore_dates(folder, now.dates, state.dates)
}

// Gives the folder the dates that it had `before`, unless the owner has used it since.
pub fn restore_dates(folder: io.Folder, now: Dates, before: Dates) {
  if now.contents == before.contents and now.modified != before.modified {
    file_details.set_metadata(folder, modified: before.modified, accessed: before.accessed)
  }
}

// A new folder inherits these from the one above it. Linux removes one that's set to nothing.
const access_lists: List<Text> = ["system.posix_acl_access", "system.posix_acl_default"]

fn restore_attributes(folder: io.Folder, present: [Attribute], wanted: [Attribute]) {
  inherited = access_lists.filter(name => {
    present.any(each => each.name == name) and not wanted.any(each => each.name == name)
  })

  missing = wanted.filter(attribute => not present.has(attribute))
  for attribute in inherited.map(name => Attribute { name, value: [] }) + missing {
    outcome = FileControl.set_attribute(folder.handle, attribute.name, attribute.value)
    if outcome is :failed(reason) { fail folder.error("", reason) }
  }
}
