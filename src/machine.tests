// Starts the simulated machine with birth times, and changes its files as the owner would.
import file_details
import io
import sim
import system { FileTime }
import unix { FileInfo }
import server/scenarios { main_host, wait }
import ./main
import ./workshop { Births, Thing, Tool, Workshop }

// Runs the scene on a machine whose disk keeps birth times.
pub fn run_with_births(scene: fn()) {
  sim.set_max_delay(0ms)  // The scene says how long each pause is.
  scenarios.run(() => with FileInfo = Births {} { main.main() }, autostart: false, scene)
}

// Makes a file anew, as an editor saves, or a link whose target is `text`.
pub fn make(path: Str, text: Str, thing: Thing = :file) {
  main_host().run_function(() => {
    var shop = Workshop { game: io.Folder.open_to_edit("/here") }
    shop.make(path, thing, text, :owners)
  })
}

pub fn write_into(path: Str, text: Str) {
  main_host().run_function(() => {
    Workshop { game: io.Folder.open_to_edit("/here") }.write_into(path, text)
  })
}

pub fn set_metadata(path: Str, mode: Int? = none, date: FileTime? = none) {
  main_host().run_function(() => {
    file_details.set_metadata(io.Folder.open_to_edit("/here"), path, mode: mode, modified: date)
  })
}

// Unpacks a bundle of these files, with an hour's pause before and after.
pub fn unpack(folder: Str, tool: Tool, names: [Text]) {
  wait(1h)
  main_host().run_function(() => {
    var shop = Workshop { game: io.Folder.open_or_create(system.any_path(folder)) }
    shop.unpack(names.map(path => (path, Thing.file)), tool)
    io.sync_tree("/here")
  })

  wait(1h)
}
