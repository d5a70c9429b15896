// Lifts into the folder that --into names.
import server/scenarios { run_command }
import ./backed_up { make, set_metadata, unpack, with_project }
import ./snapshots { snapshot }

const icons: List<Text> = ["art/axe.png", "big/orc.png", "bow.png", "credits.txt"]

// The project has an empty folder for the icons, and store/ beside it has things of the owner's.
fn before_spill(scene: fn()) {
  with_project(() => {
    for path in ["game/assets/icons", "store/drafts"] { make(path, "", :folder) }
    for path in ["store/notes.txt", "store/art/elf.png"] { make(path, "mine") }
    make("shelf", "store", :link)
    set_metadata("store", mode: 0o775)
    set_metadata("store/art", mode: 0o750)
    scene()
  })
}

fn after_spill(scene: fn()) {
  before_spill(() => {
    unpack("game", :tar, icons)
    scene()
  })
}

test "a destination that won't do is refused before the question" with scenarios {
  after_spill(() => {
    make("dangling", "nowhere", :link)
    make("to_file", "store/notes.txt", :link)
    make("to_tmp", "/tmp", :link)
    make("to_old", "old/art", :link)
    before = snapshot(".")
    for (arguments, why) in [
      ("store/notes.txt", "isn't a folder"),
      ("store/notes.txt/", "isn't a folder"),
      ("store/notes.txt/new", "store/notes.txt"),
      ("dangling", "isn't a folder"),
      ("to_file", "isn't a folder"),
      ("/tmp", "another disk"),
      ("/tmp/new", "another disk"),
      ("to_tmp", "another disk"),
      ("old --backup old", "inside the backup"),
      ("to_old --backup old", "inside the backup"),
    ] {
      refused = run_command("lift game/bow.png --into {arguments}", input: "y\n")
      expect refused.exit_code == 2 and refused.stderr.contains(why)
      expect not refused.stdout.contains("[y/N]")
    }

    expect snapshot(".") == before
  })
}
