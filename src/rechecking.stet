// Looks at the selection again just before a cleanup. The owner may have taken a while to confirm,
// and another run may have gone first.
import io
import ./destinations { Room }
import ./entries { Entry }
import ./moves { changed_meanwhile, stamp_at }
import ./plans { Selection }

// What's still as it was listed, and has room in the destination. `problems` gets the reason for
// each file that's left out.
pub fn recheck(
  root: io.Folder,
  selection: Selection,
  room: Room,
  edit problems: List<Text>,
) -> Selection {
  claim if succeeds {
    every file in result.files {
      selection.files.has(file)
        and not room.obstacles.has(file.path)
        and result.restores.has(file.path) == selection.restores.has(file.path)
    }
  }

  claim if succeeds { selection.restores.has_all(result.restores) }
  claim if succeeds {
    every folder in result.folders { selection.folders.has(folder) }
  }

  var current = Selection { files: [], folders: [] }
  for file in selection.files {
    invariant selection.restores.has_all(current.restores)

    if stamp_at(root, file.path) != file.stamp {
      problems.push("{file.path}: {changed_meanwhile}")
    } else if room.obstacles.get(file.path) is some(why) {
      problems.push("{file.path}: {why}")
    } else {
      current.files.push(file)
      if selection.restores.has(file.path) { current.restores.add(file.path) }
    }
  }

  current.folders = removable_folders(root, selection, current.files, room, edit problems)
  current
}

// Those of the selected folders that are still worth a try, now that only `files` are to move.
fn removable_folders(
  root: io.Folder,
  selection: Selection,
  files: [Entry],
  room: Room,
  edit problems: List<Text>,
) -> List<Entry> {
  claim if succeeds {
    every folder in result { selection.folders.has(folder) }
  }

  selected = selection.files + selection.folders
  holders = plans.folders_above(selected)
  for folder in selection.folders {
    if room.obstacles.get(folder.path) is some(why) and not holders.has(folder.path) {
      problems.push("{folder.path}/: {why}")
    }
  }

  // A folder that can't be emptied may still have to be opened up, for what does move out of it.
  held_back = plans.folders_above(selected.filter(entry => room.obstacles.has(entry.path)))
  unhindered = selection.folders.filter(folder => {
    not room.obstacles.has(folder.path) and not held_back.has(folder.path)
  })

  used = Selection { files, folders: unhindered }.folders_used()
  selection.folders.filter(folder => {
    used.has(folder.path) and stamp_at(root, folder.path)?.inode == folder.stamp.inode
  })
}
