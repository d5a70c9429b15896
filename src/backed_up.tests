// A project on a simulated machine, with a backup of it in old/ and a bundle in icons/.
import file_details
import io
import sim
import system { FileTime }
import unix { FileInfo }
import server/scenarios { main_host, run_command, wait }
import ./main
import ./snapshots
import ./workshop { Births, Thing, Tool, Workshop }

pub const my_files: List<Text> = [
  "LICENSE", "README.md", "art/axe.png", "art/map.png", "cards/a.txt", "rules.md",
]

const icon_files: List<Text> = [
  "LICENSE", "README.md", "art/axe.png", "big/orc.png", "bow.png", "credits.txt",
]

pub const in_2020 = FileTime.from_seconds(1_590_000_000, 5)

// Makes a file anew, as an editor saves, or a link whose target is `text`.
pub fn make(path: Str, text: Str, thing: Thing = :file) {
  main_host().run_function(() => {
    var shop = Workshop { game: io.Folder.open_to_edit("/here") }
    shop.make(path, thing, text, :owners)
  })
}

pub fn write_into(path: Str, text: Str) {
  main_host().run_function(() => {
    Workshop { game: io.Folder.open_to_edit("/here") }.write_into(path, text)
  })
}

pub fn set_metadata(path: Str, mode: Int? = none, date: FileTime? = none) {
  main_host().run_function(() => {
    file_details.set_metadata(io.Folder.open_to_edit("/here"), path, mode: mode, modified: date)
  })
}

// The LICENSE is the very same as the bundle's.
pub fn make_project(folder: Str) {
  for path in my_files {
    make("{folder}/{path}", if path == "LICENSE" { "picture of LICENSE" } else { "my {path}" })
  }

  set_metadata("{folder}/README.md", mode: 0o600, date: in_2020)
}

pub fn unpack(folder: Str, tool: Tool, names: [Text] = icon_files) {
  wait(1h)
  main_host().run_function(() => {
    var shop = Workshop { game: io.Folder.open_or_create(system.any_path(folder)) }
    shop.unpack(names.map(path => (path, Thing.file)), tool)
    io.sync_tree("/here")
  })

  wait(1h)
}

// Runs the scene before anything has been spilled.
pub fn with_project(scene: fn()) {
  sim.set_max_delay(0ms)
  scenarios.run(() => with FileInfo = Births {} { main.main() }, autostart: false, () => {
    make_project("game")
    wait(1h)
    make_project("old")
    unpack("icons", :tar)
    scene()
  })
}

// The lines under the heading that begins with these words.
pub fn listed(report: Str, heading: Str) -> List<Text> {
  section = report.cut_text("\n{heading}").1 else return []
  section.cut_text("\n\n").0.lines()[1..].map(line => Text(line.trim()))
}

pub fn refusal(command: Str) -> Text {
  result = run_command(command)
  expect result.exit_code == 2
  result.stderr
}

// The mode and contents of each file below the folder, and the target of each link.
pub fn versions(folder: Str) -> List<Text> {
  found = snapshots.listing(folder)
  main_host().run_function(() => {
    top = io.Folder.open_to_read(system.any_path(folder))
    found.filter_map((path, facts) => match facts.kind {
      :file => "{path} {facts.mode.to_radix(8, 4)} {top.read_text(path)}"
      :link => "{path} -> {file_details.link_target_in(top, path).utf8_lossy()}"
      else => none
    })
  })
}
