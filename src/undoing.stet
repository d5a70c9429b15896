// Undoes a cleanup, whether or not it finished. If an undo is cut short, it can be run again.
import file_details
import io
import ./copies
import ./destinations
import ./folder_states { folder_mode, restore_folders, sync_folders }
import ./moves
import ./paths
import ./records { Copy, FolderState, Record }
import ./saved_records
import ./scanning

// `put_back` counts the bundle's files. `blocked` ones are still in the lifted folder, and the
// record is kept for another try. `flaws` are differences from before the cleanup that another try
// wouldn't mend. `copies` came from the backup, and are now in the lifted folder.
pub data Undone {
  root: Text,
  put_back: Int = 0,
  copies: List<Text> = [],
  blocked: List<Text> = [],
  flaws: List<Text> = [],
}

pub table Refusal | message: Str {
  no_record       | "holds no record of a cleanup"
  damaged_record  | "holds a record that can't be read, so it can't be undone, even with --in"
  foreign_record  | "may not be the folder that your lift filled; if you trust it, say with --in where its files go"
  is_root         | "is the lifted folder, so --in has to name another"
  root_is_gone    | "was lifted from a folder that has been moved or replaced; name it with --in"
}

pub fn undo(lifted_path: Str, moved_root: Text?) -> Undone {
  // Without --in, it moves nothing until it has found the very folders that the record is of.
  claim before io.Folder.rename_new(_, _, _, _, _) {
    moved_root is not none or open_cleaned_folder returned _
  }

  // It removes no folder but the drafts' and those that the record says the cleanup made.
  claim before io.Folder.remove_folder_if_empty(_, path, _) {
    path.starts_with(records.drafts_prefix)
      or (last read_record returned saved and saved.made.has(path))
  }

  // That includes the lifted folder itself.
  claim before io.remove_folder_if_empty(_, _) {
    last read_record returned saved and saved.existing is none
  }

  lifted = io.Folder.open_to_edit(scanning.to_path(lifted_path))
  record = read_record(lifted)
  var undone = Undone { root: moved_root else record.root }
  root = if moved_root is some(given) {
    io.Folder.open_to_edit(scanning.to_path(given))
  } else {
    open_cleaned_folder(record, lifted)
  }

  if file_details.metadata_of(root).is_same_file(file_details.metadata_of(lifted)) {
    fail Refusal.is_root
  }

  _lock = root.lock()
  if not records.holds_record(lifted, "") { fail Refusal.no_record }  // Another undo went first.

  reopened = reopen_folders(root, record.folders)
  skipped = take_out_copies(root, lifted, record, edit undone)
  move_back(root, lifted, record, skipped, edit undone)
  name_copies(lifted, record, edit undone)
  undone.flaws.append(restore_folders(root, record.folders, reopened))
  if not undone.blocked.is_empty() { return undone }

  if not destinations.clear_away(lifted, lifted_path, record) {
    if undone.copies.is_empty() {
      undone.flaws.push("{lifted_path}/: it stays, since something else has been put in it")
    }
  } else if paths.below(lifted_path, undone.root) is not none {
    // Only now does the folder above it hold just what it did before.
    undone.flaws.append(restore_folders(root, record.folders, Set()))
  }

  undone
}

fn read_record(lifted: io.Folder) -> Record {
  facts = file_details.metadata_in(lifted, records.file_name) else fail Refusal.no_record
  if facts.kind is not :file { fail Refusal.damaged_record }

  saved = lifted.read(records.file_name)
  saved_records.decode(saved) catch _ { fail Refusal.damaged_record }
}

// A record may have come in a stranger's bundle, or with a copy of the project. So it only gets to
// say where files go if it's of these very folders.
fn open_cleaned_folder(record: Record, lifted: io.Folder) -> io.Folder {
  if record.lifted_identity != records.identity_of(lifted) { fail Refusal.foreign_record }

  path = scanning.to_path(record.root)
  if io.stat(path)?.kind != :folder { fail Refusal.root_is_gone }

  root = io.Folder.open_to_edit(path)
  if records.identity_of(root) != record.root_identity { fail Refusal.root_is_gone }

  // A snapshot of a whole disk has the same inodes and birth times.
  if file_details.metadata_of(root).device != file_details.metadata_of(lifted).device {
    fail Refusal.foreign_record
  }

  root
}

// Makes the missing folders, and lets files into the read-only ones. Returns the paths of both.
fn reopen_folders(root: io.Folder, folders: [FolderState]) -> Set<Text> {
  var reopened = Set<Text>()
  for folder in folders {
    mode = folder_mode(root, folder.path)
    if mode is none {
      // If something else has the name, the files that belong there are reported as blocked.
      root.make_folders(folder.path, mode: folder.working_mode(), durable: false) catch io.Error {
        reason: :exists | :not_folder | :link,
        ..,
      } {
        continue
      }

      reopened.add(folder.path)
    } else if folder.is_to_remove and folder.is_read_only() and mode == folder.mode {
      file_details.set_metadata(root, folder.path, mode: folder.mode | records.owner_may_write)
      reopened.add(folder.path)
    }
  }

  sync_folders(root, folders)
  reopened
}

// Turns the restored files that haven't changed back into drafts, which frees their names. Returns
// the paths that aren't to be moved back.
fn take_out_copies(
  root: io.Folder,
  lifted: io.Folder,
  record: Record,
  edit undone: Undone,
) -> Set<Text> {
  var skipped = Set<Text>()
  if record.copies.is_empty() { return skipped }

  drafts = records.drafts_folder(record.drafts else return skipped)
  lifted.make_folders(drafts)
  for mine in record.copies {
    if copies.find_unchanged(lifted, mine) is not none {
      undone.copies.push(mine.path)  // An earlier undo got that far.
      skipped.add(mine.path)
      continue
    }

    take_out_copy(root, lifted, mine, edit undone) catch e {
      why = match e {
        moves.Stayed(stayed) => stayed.why
        io.Error(failure) => scanning.reason_of(failure)
      }

      undone.blocked.push("{mine.path}: {why}")
      skipped.add(mine.path)
    }
  }

  lifted.sync(drafts)
  sync_folders(root, record.folders)
  skipped
}

fn take_out_copy(root: io.Folder, lifted: io.Folder, mine: Copy, edit undone: Undone) {
  if is_second_name(root, mine.path, lifted, mine.draft) {
    root.sync(paths.parent(mine.path))
    lifted.remove(mine.draft)
  }

  stamp = copies.find_unchanged(root, mine) else return
  if lifted.exists(mine.path) {
    _ = moves.move_file(root, mine.path, lifted, mine.draft, stamp)
  } else {
    undone.flaws.push("{mine.path}: the bundle's version is gone, so yours stays")
  }
}

// Gives each copy its own name in the lifted folder, once the bundle's version has left that.
fn name_copies(lifted: io.Folder, record: Record, edit undone: Undone) {
  if record.copies.is_empty() { return }

  for mine in record.copies {
    {
      if lifted.exists(mine.draft) and not lifted.exists(mine.path) {
        lifted.rename_new(mine.draft, mine.path, durable: false)
        undone.copies.push(mine.path)
      }
    } catch e {
      undone.blocked.push("{mine.path}: {scanning.reason_of(e)}")
    }
  }

  sync_folders(lifted, record.folders)
}

fn move_back(
  root: io.Folder,
  lifted: io.Folder,
  record: Record,
  skipped: Set<Text>,
  edit undone: Undone,
) {
  for path in record.files {
    if skipped.has(path) { continue }

    {
      if is_second_name(root, path, lifted, path) {
        root.sync(paths.parent(path))
        lifted.remove(path)
      } else if lifted.exists(path) {
        lifted.rename_new(path, path, durable: false, into: root)
        undone.put_back += 1
      } else if not root.exists(path) {
        undone.flaws.push("{path}: it's in neither folder")
      }
    } catch e {
      undone.blocked.push("{path}: {scanning.reason_of(e)}")
    }
  }

  sync_folders(root, record.folders)
  sync_folders(lifted, record.folders)
}

// A rename that's cut short can leave both names, on NFS or on a disk with no journal.
fn is_second_name(root: io.Folder, first_path: Str, lifted: io.Folder, path: Str) -> Bool {
  aside = file_details.metadata_in(lifted, path) else return false
  in_place = file_details.metadata_in(root, first_path) else return false
  aside.is_same_file(in_place)
}
