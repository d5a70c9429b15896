// Works out the record of a cleanup that's about to begin, and saves it in the destination.
import file_details
import io
import ./destinations { Room, Target }
import ./paths
import ./plans { Selection }
import ./records { Record }
import ./saved_records
import ./scanning

pub fn make_record(
  root: io.Folder,
  root_path: Str,
  selection: Selection,
  into: Target?,
  room: Room,
) -> Record {
  claim if succeeds {
    every state in result.folders {
      if state.is_to_remove { selection.folders.any(folder => folder.path == state.path) }
    }
  }

  claim if succeeds { result.files == selection.files.map(file => file.path) }

  // No folder that was found in the destination is recorded as the cleanup's own.
  claim if succeeds { result.existing == room.existing }
  claim if succeeds { result.made.all(path => not room.has_folder(path)) }

  to_remove = Set.of(selection.folders.map(folder => folder.path))
  var affected = selection.folders_used()
  made = affected.keys().sorted().filter(path => not path.is_empty() and not room.has_folder(path))

  // Making the destination changes the date of the folder that it's in.
  if into is some(target)
      and room.existing is none
      and paths.below(target.path, root_path) is some(inside) {
    affected.extend(paths.ancestors(inside))
  }

  Record {
    root: root_path,
    root_identity: records.identity_of(root),
    lifted_identity: none,  // It may not have been made yet.
    files: selection.files.map(file => file.path),
    folders: affected.keys().sorted().map(path => {
      records.with_folder(root, path, folder => records.state_of(folder, path, to_remove.has(path)))
    }),
    drafts: if selection.restores.is_empty() and into is none {
      none
    } else {
      unused_drafts_number(root_path, into)
    },
    copies: [],
    existing: room.existing,
    made,
  }
}

// No file that's lifted may land among the drafts, and none of the owner's may be taken for one.
fn unused_drafts_number(root: Str, into: Target?) -> Int {
  tops = [Text(root), into?.path else root]
  var number = 1
  while tops.any(top => is_taken("{top}/{records.drafts_folder(number)}")) { number += 1 }
  number
}

fn is_taken(path: Str) -> Bool {
  file_details.metadata(scanning.to_path(path), follow: false) is not none
}

// If it fails, the destination is left as it was.
pub fn save_record(destination: io.Folder, path: Str, record: Record) {
  encoded = saved_records.encode(record)
  destination.save_new(records.file_name, encoded, mode: record.mode()) catch e {
    // A save can fail after it has named the file, or because another cleanup has just begun there.
    found = destination.read(records.file_name) catch _ { [] }
    if found == encoded.bytes { destination.remove(records.file_name, durable: false) }

    if record.existing is some(folder) {
      destinations.restore_owners_dates(destination, folder)
    } else {
      _ = io.remove_folder_if_empty(scanning.to_path(path))
    }

    fail e
  }
}

// Saves it again, by way of the folder `drafts`, so that there's always a whole record.
pub fn replace_record(destination: io.Folder, drafts: Str, record: Record) {
  destination.save_new("{drafts}/record", saved_records.encode(record), mode: record.mode())
  destination.rename("{drafts}/record", records.file_name)
}
