// Repairs the folder that --into named, after a cleanup that fell short. It and the record are
// cleared of what wasn't lifted, so that an undo takes nothing of the owner's for that.
import io
import ./copies
import ./destinations { private_mode }
import ./entries { Entry }
import ./folder_states { restore_folders, sync_folders }
import ./moves { stamp_at }
import ./paths
import ./recording { replace_record }
import ./records { Copy, Record }
import ./scanning

// How far a cleanup got: the files that it set out to move, and the copies that it had made.
pub data Attempt { files: List<Entry>, copies: List<Copy> }

// A cleanup that moved and removed nothing is withdrawn, and then there's nothing to undo.
pub data Repair { is_withdrawn: Bool = false, problems: List<Text> = [] }

pub fn repair(
  root: io.Folder,
  destination: io.Folder,
  destination_path: Str,
  record: Record,
  attempt: Attempt,
) -> Repair {
  {
    // The record mustn't lose a file that a power cut could bring back to the destination.
    if not attempt.files.is_empty() {
      sync_folders(root, record.folders)
      sync_folders(destination, record.folders)
    }

    withdraw_or_trim(root, destination_path, record, attempt)
  } catch e {
    Repair { problems: ["the destination couldn't be tidied: {e.unquoted()}"] }
  }
}

fn withdraw_or_trim(
  root: io.Folder,
  destination_path: Str,
  record: Record,
  attempt: Attempt,
) -> Repair {
  // It's opened anew, since no sync succeeds through a handle once one has failed.
  destination = io.Folder.open_to_edit(scanning.to_path(destination_path))
  arrived = attempt.files.filter(file => has_moved(root, destination, file))
  moved = Set.of(arrived.map(file => file.path))
  removed = record.folders.filter(folder => folder.is_to_remove and not root.exists(folder.path))
  if moved.is_empty() and removed.is_empty() {
    flaws = withdraw(root, destination, destination_path, record)
    return Repair { is_withdrawn: true, problems: flaws }
  }

  var needed = Set.of(removed.map(folder => folder.path))
  for path in moved.keys() + needed.keys() { needed.extend(paths.ancestors(path)) }

  number = record.drafts else panic("a cleanup with --into has a folder of drafts")
  copies.clear_drafts(destination, number)
  destinations.remove_made_folders(destination, record, needed)
  sync_folders(destination, record.folders)

  drafts = records.drafts_folder(number)
  destination.make_folders(drafts, mode: private_mode)
  replace_record(destination, drafts, Record {
    ..record,
    files: moved.keys(),
    copies: attempt.copies.filter(mine => moved.has(mine.path)),
    made: record.made.filter(path => needed.has(path)),
  })

  copies.clear_drafts(destination, number)
  Repair {}
}

// Takes back a cleanup that has moved and removed nothing. Returns what couldn't be put back.
fn withdraw(root: io.Folder, lifted: io.Folder, lifted_path: Str, record: Record) -> List<Text> {
  _ = restore_folders(root, record.folders, Set())
  _ = destinations.clear_away(lifted, lifted_path, record)
  restore_folders(root, record.folders, Set())  // The lifted folder may have been in one of them.
}

// A move that reported a failure may still have happened, so this goes by the disk.
fn has_moved(root: io.Folder, destination: io.Folder, file: Entry) -> Bool {
  aside = stamp_at(destination, file.path) else return false
  aside.inode == file.stamp.inode or stamp_at(root, file.path)?.inode != file.stamp.inode
}
