// Carries out a cleanup: moves the selected files to another folder, puts the owner's own back from
// his backup, and removes the emptied folders.
import file_details
import io
import system { FileTime }
import ./backups { Backup }
import ./copies
import ./destinations { Room, Target, private_mode }
import ./entries { Entry, Stamp }
import ./moves { Stayed, move_file }
import ./plans { Selection }
import ./rechecking
import ./recording { make_record, replace_record, save_record }
import ./records { Copy, FolderState, Record }
import ./scanning
import ./shortfalls { Attempt }

// `destination` is none if there turned out to be nothing to do. `moved` counts the bundle's files,
// `restored` the owner's and `removed` folders. Each problem says what was left undone, and why.
pub data Lifted {
  destination: Text? = none,
  moved: Int = 0,
  restored: Int = 0,
  removed: Int = 0,
  problems: List<Text> = [],
}

pub fn lift(root_path: Str, selection: Selection, into: Target?, backup: Backup?) -> Lifted {
  // Nothing is moved or removed until the record that undoes it has been saved.
  claim before io.Folder.rename_new(_, _, _, _, _) { io.Folder.save_new returned _ }
  claim before io.Folder.remove_folder_if_empty(_, _, _) { io.Folder.save_new returned _ }

  // Only the selected files move, under their own names, and only the selected folders are removed.
  // Beyond those there are just the drafts, which only take the names that are selected for them.
  claim before io.Folder.rename_new(_, from, to, _, _) {
    selection.files.any(file => file.path == to)
      and (from == to or (from.starts_with(records.drafts_prefix) and selection.restores.has(to)))
  }

  // The folder that --into names may also lose those that were made in it.
  claim before io.Folder.remove_folder_if_empty(top, path, _) {
    selection.folders.any(folder => folder.path == path)
      or path.starts_with(records.drafts_prefix)
      or ((into is some(target) and was_opened_at(top, target.path))
        and (last make_record returned saved and saved.made.has(path)))
  }

  // It's only removed itself if the owner didn't have it.
  claim before io.remove_folder_if_empty(_, _) {
    last make_record returned saved and saved.existing is none
  }

  // A file that was found to have no room there is left out of the record, and so doesn't move.
  claim before make_record(_, _, planned, _, room) {
    (into is none or (last Target.find_room returned found and found == room))
      and planned.files.all(file => not room.obstacles.has(file.path))
  }

  // The record names each file that moves.
  claim before io.Folder.rename_new(_, _, to, _, _) {
    last make_record returned saved and saved.files.has(to)
  }

  // A file that's to be restored stays until its copy is whole and the record has been saved again.
  claim before move_file(_, path, _, _, _) {
    not selection.restores.has(path)
      or (copies.make_draft(path: path) returned _ and io.Folder.rename returned _)
  }

  // Nobody else is let into a new destination, whoever the root and the folders above it kept out.
  claim before file_details.make_folder(_, mode, _) { (mode & 0o077) == 0 }

  root = io.Folder.open_to_edit(scanning.to_path(root_path))
  _lock = root.lock()
  room = if into is some(target) { target.find_room(root_path, selection) } else { Room {} }

  var lifted = Lifted {}
  current = rechecking.recheck(root, selection, room, edit lifted.problems)
  if current.is_empty() { return lifted }

  var record = make_record(root, root_path, current, into, room)
  destination_path = destinations.make_if_new(record, into)
  destination = io.Folder.open_to_edit(scanning.to_path(destination_path))
  record.lifted_identity = records.identity_of(destination)
  save_record(destination, destination_path, record)
  lifted.destination = destination_path

  // From here on, the owner needs to hear where his files went, whatever fails.
  attempt = carry_out(root, destination, record, current, backup, edit lifted)
  is_short = lifted.moved < current.files.size or lifted.removed < current.folders.size
  if into is some(target) and is_short {
    repair = shortfalls.repair(root, destination, target.path, record, attempt)
    lifted.problems.append(repair.problems)
    if repair.is_withdrawn { lifted.destination = none }
  }

  lifted
}

spec fn was_opened_at(folder: io.Folder, absolute: Str) -> Bool {
  any scanning.to_path(named) returned path {
    named == absolute and any io.Folder.open_to_edit(at) returned opened {
      identical(at, path) and opened.name == folder.name
    }
  }
}

// Does all that the saved record says, as far as it can. A failure is added to the problems.
fn carry_out(
  root: io.Folder,
  destination: io.Folder,
  record: Record,
  selection: Selection,
  backup: Backup?,
  edit lifted: Lifted,
) -> Attempt {
  var made = Map<Text, Copy>(), ready = List<Entry>()
  {
    prepare_folders(root, destination, record)
    made = make_copies(backup, destination, record, selection.restores, edit lifted)
    ready =
      selection.files.filter(file => made.has(file.path) or not selection.restores.has(file.path))
    move_files(root, destination, ready, made, edit lifted)
    if record.drafts is some(number) { copies.clear_drafts(destination, number) }
    remove_folders(root, record.folders, edit lifted)
  } catch e {
    lifted.problems.push("the cleanup stopped early: {e.unquoted()}")
    close_folders(root, record.folders, edit lifted)
  }

  Attempt { files: ready, copies: made.values() }
}

fn prepare_folders(root: io.Folder, destination: io.Folder, record: Record) {
  to_make = Set.of(record.made)
  for folder in record.folders {
    if to_make.has(folder.path) {
      destination.make_folders(folder.path, mode: folder.working_mode(), durable: false)
    }

    if folder.is_to_remove and folder.is_read_only() {
      file_details.set_metadata(root, folder.path, mode: folder.mode | records.owner_may_write)
    }
  }

  destination.sync_all(record.folders.map(folder => folder.path))
}

// Drafts a copy for each path to restore, and adds them to the saved record. Returns them by path.
fn make_copies(
  backup: Backup?,
  destination: io.Folder,
  record: Record,
  restores: Set<Text>,
  edit lifted: Lifted,
) -> Map<Text, Copy> {
  claim if succeeds {
    every path, mine in result {
      restores.has(path) and mine.draft.starts_with(records.drafts_prefix)
    }
  }

  var made = Map<Text, Copy>()
  if restores.is_empty() { return made }

  drafts = records.drafts_folder(record.drafts else panic("a restore has a folder of drafts"))
  source = backup else panic("only a backup gives files to restore")
  destination.make_folders(drafts, mode: private_mode)
  for index, path in restores.keys() {
    invariant every done, mine in made {
      restores.has(done)
        and mine.draft.starts_with(records.drafts_prefix)
        and copies.make_draft(path: done) returned _
    }

    draft = "{drafts}/{index}"
    original = source.path_of("{record.root}/{path}")
    made[path] = copies.make_draft(source.open(), original, destination, draft, path) catch e {
      lifted.problems.push(
        "{path}: yours couldn't be copied from the backup: {scanning.reason_of(e)}"
      )
      destination.remove(draft, durable: false)  // The others may need the room.
      continue
    }
  }

  destination.sync_tree(drafts)
  replace_record(destination, drafts, Record { ..record, copies: made.values() })
  made
}

fn move_files(
  root: io.Folder,
  destination: io.Folder,
  files: [Entry],
  made: Map<Text, Copy>,
  edit lifted: Lifted,
) {
  // A rename changes a file's status, and so that of its other hard links.
  var renamed_at = Map<Int, FileTime>()
  for file in files {
    expected = Stamp {
      ..file.stamp,
      changed: renamed_at.get(file.stamp.inode) else file.stamp.changed,
    }

    moved = move_file(root, file.path, destination, file.path, expected) catch e {
      why = match e {
        Stayed(stayed) => stayed.why
        io.Error(failure) => scanning.reason_of(failure)
      }

      lifted.problems.push("{file.path}: {why}")
      if made.has(file.path) { _ = put_back(root, destination, file.path) }
      continue
    }

    renamed_at[moved.inode] = moved.changed
    if made.get(file.path) is some(mine) {
      // This replaces nothing, not even a file that the owner has saved just now.
      destination.rename_new(mine.draft, file.path, durable: false, into: root) catch e {
        lifted.problems.push("{file.path}: yours couldn't take its place: {scanning.reason_of(e)}")
        if not put_back(root, destination, file.path) { lifted.moved += 1 }
        continue
      }

      lifted.restored += 1
    }

    lifted.moved += 1
  }

  sources = plans.folders_above(files).keys()
  destination.sync_all(sources)
  root.sync_all(sources)
}

// After a failure that has been reported, tries not to leave the path with neither version.
fn put_back(root: io.Folder, destination: io.Folder, path: Str) -> Bool {
  destination.rename_new(path, path, durable: false, into: root) catch _ { return false }
  true
}

// The kernel refuses to remove a folder that holds anything, even a file that has just arrived.
fn remove_folders(root: io.Folder, folders: [FolderState], edit lifted: Lifted) {
  for folder in reverse folders {
    if not folder.is_to_remove { continue }

    is_removed = root.remove_folder_if_empty(folder.path, durable: false) catch e {
      lifted.problems.push("{folder.path}/: {scanning.reason_of(e)}")
      false
    }

    if is_removed {
      lifted.removed += 1
    } else if folder.is_read_only() {
      file_details.set_metadata(root, folder.path, mode: folder.mode)
    }
  }

  root.sync_all(folders.map(folder => folder.path))
}

// After a failure, gives their modes back to the read-only folders that are still there.
fn close_folders(root: io.Folder, folders: [FolderState], edit lifted: Lifted) {
  for folder in folders {
    if not folder.is_to_remove or not folder.is_read_only() { continue }

    file_details.set_metadata(root, folder.path, mode: folder.mode) catch e {
      if e.reason is not :missing {
        lifted.problems.push("{folder.path}/: its mode couldn't be put back")
      }
    }
  }
}
