// The owner's game/ on the simulated machine, with a backup of it in old/ and a bundle in icons/.
import system { FileTime }
import server/scenarios { wait }
import ./machine { make, run_with_births, set_metadata, unpack }

pub const my_files: List<Text> = [
  "LICENSE", "README.md", "art/axe.png", "art/map.png", "cards/a.txt", "rules.md",
]

pub const icon_files: List<Text> = [
  "LICENSE", "README.md", "art/axe.png", "big/orc.png", "bow.png", "credits.txt",
]

pub const in_2020 = FileTime.from_seconds(1_590_000_000, 5)

// The LICENSE is the very same as the bundle's.
pub fn make_project(folder: Str) {
  for path in my_files {
    make("{folder}/{path}", if path == "LICENSE" { "picture of LICENSE" } else { "my {path}" })
  }

  set_metadata("{folder}/README.md", mode: 0o600, date: in_2020)
}

// Runs the scene before anything has been spilled.
pub fn with_project(scene: fn()) {
  run_with_births(() => {
    make_project("game")
    wait(1h)
    make_project("old")
    unpack("icons", :tar, icon_files)
    scene()
  })
}
