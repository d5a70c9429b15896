// Looks at a folder on the simulated machine.
import file_details
import io
import system
import unix { Metadata }
import server/scenarios { main_host }
import ./records

// What's at each path below the folder, and at "", which is the folder itself.
pub fn listing(folder: Str) -> Map<Text, Metadata> {
  main_host().run_function(() => {
    top = io.Folder.open_to_read(system.any_path(folder))
    Map.of([""] + top.walk(enter: _ => true).map(entry => entry.name), path => {
      (path, file_details.metadata_in(top, path) else panic("it was just listed"))
    })
  })
}

// All that an undo has to put back: names, modes, owners and dates, each folder's extended
// attributes, and the inode and contents of everything else.
pub fn snapshot(folder: Str) -> List<Text> {
  found = listing(folder)
  main_host().run_function(() => {
    top = io.Folder.open_to_read(system.any_path(folder))
    found.map((path, facts) => {
      contents = match facts.kind {
        :folder => "{records.with_folder(top, path, inner => records.attributes_of(inner))}"
        :file => "{facts.inode} {facts.links} {top.read_text(path)}"
        :link => "{facts.inode} {file_details.link_target_in(top, path).utf8_lossy()}"
        else => "{facts.inode}"
      }

      "{path} {facts.mode.to_radix(8, 4)} {facts.user}:{facts.group} {facts.modified} {contents}"
    })
  })
}

// The mode and contents of each file below the folder, and the target of each link.
pub fn versions(folder: Str) -> List<Text> {
  found = listing(folder)
  main_host().run_function(() => {
    top = io.Folder.open_to_read(system.any_path(folder))
    found.filter_map((path, facts) => match facts.kind {
      :file => "{path} {facts.mode.to_radix(8, 4)} {top.read_text(path)}"
      :link => "{path} -> {file_details.link_target_in(top, path).utf8_lossy()}"
      else => none
    })
  })
}
