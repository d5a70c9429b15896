// Lifts into the folder that --into names.
import sim
import server/scenarios {
  CommandResult, main_host, power_loss, read_file, remove_file, run_command, wait,
}
import ./faults { interrupt, run_with_one_change_refused, undo_if_recorded }
import ./machine { make, set_metadata, unpack }
import ./output { listed }
import ./records
import ./sample_project { with_project }
import ./snapshots { listing, snapshot }

const icons: List<Text> = ["art/axe.png", "big/orc.png", "bow.png", "credits.txt"]

// The project has an empty folder for the icons, and store/ beside it has things of the owner's.
fn before_spill(scene: fn()) {
  with_project(() => {
    for path in ["game/assets/icons", "store/drafts"] { make(path, "", :folder) }
    for path in ["store/notes.txt", "store/art/elf.png"] { make(path, "mine") }
    make("shelf", "store", :link)
    set_metadata("store", mode: 0o775)
    set_metadata("store/art", mode: 0o750)
    scene()
  })
}

fn after_spill(scene: fn()) {
  before_spill(() => {
    unpack("game", :tar, icons)
    scene()
  })
}

test "a destination that won't do is refused before the question" with scenarios {
  after_spill(() => {
    make("dangling", "nowhere", :link)
    make("to_file", "store/notes.txt", :link)
    make("to_tmp", "/tmp", :link)
    make("to_old", "old/art", :link)
    make("lifted/{records.file_name}", "another cleanup's")
    set_metadata("store/drafts", mode: 0o555)
    before = snapshot(".")
    for (arguments, why) in [
      ("store/notes.txt", "isn't a folder"),
      ("store/notes.txt/", "isn't a folder"),
      ("store/notes.txt/new", "store/notes.txt"),
      ("dangling", "isn't a folder"),
      ("to_file", "isn't a folder"),
      ("/tmp", "another disk"),
      ("/tmp/new", "another disk"),
      ("to_tmp", "another disk"),
      ("game", "was spilled into"),
      ("game/art/..", "was spilled into"),
      ("lifted", "earlier cleanup"),
      ("store/drafts", "can't be written to"),
      ("old --backup old", "inside the backup"),
      ("to_old --backup old", "inside the backup"),
    ] {
      refused = run_command("lift game/bow.png --into {arguments}", input: "y\n")
      expect refused.exit_code == 2 and refused.stderr.contains(why)
      expect not refused.stdout.contains("[y/N]")
    }

    expect snapshot(".") == before
  })
}

const lift_into = "lift game/bow.png --yes --into"

// The paths that the folder has now, and didn't have `before`.
fn gained(folder: Str, before: [Text]) -> List<Text> {
  listing(folder).keys().filter(path => not before.has(path))
}

fn expect_exact_undo(folder: Str, before: List<Text>) {
  wait(1h)
  expect run_command("undo {folder}")
    == CommandResult { stdout: "Put 4 files back in /here/game/.\n" }
  power_loss()
  expect snapshot(".")[1..] == before[1..]  // The first is the folder that holds them all.
}

test "an empty folder in the project gains only what's lifted, and stays after the undo"
    with scenarios {
  after_spill(() => {
    before = snapshot(".")
    lifted = run_command("lift game/bow.png --bundle icons --into game/assets/icons")
    expect lifted.exit_code == 0 and not lifted.stdout.contains("[y/N]")
    expect lifted.stdout.contains("Moved 4 files to /here/game/assets/icons/")
    expect lifted.stdout.ends_with("unspill undo /here/game/assets/icons\n")
    found = listing("game/assets/icons")
    expect found.keys().sorted() == (["", records.file_name, "art", "big"] + icons).sorted()
    expect found[""].mode == 0o755 and not listing("game").has("big")
    expect run_command("show game/assets/icons/bow.png").stderr.contains("already been lifted")
    expect_exact_undo("game/assets/icons", before)
  })
}

test "the folders that I already have are used, and keep their modes" with scenarios {
  after_spill(() => {
    (before, had) = (snapshot("."), listing("store").keys())
    lifted = run_command("{lift_into} {each("store", "store/", "store/art/..", "shelf", "shelf/")}")
    expect lifted.exit_code == 0 and lifted.stdout.ends_with("unspill undo /here/store\n")
    expect gained("store", had).sorted() == ([records.file_name, "big"] + icons).sorted()
    found = listing("store")
    expect found[""].mode == 0o775 and found["art"].mode == 0o750
    expect found[records.file_name].mode == 0o600
    expect_exact_undo(each("store", "shelf"), before)
  })
}

test "an empty folder of mine that held lifted files stays too" with scenarios {
  after_spill(() => {
    make("store/big", "", :folder)
    before = snapshot(".")
    expect run_command("{lift_into} store").exit_code == 0
    expect_exact_undo("store", before)
  })
}

test "the folder may be above the project, or one that the spill made or reached" with scenarios {
  after_spill(() => {
    before = snapshot(".")
    folder = each(".", "game/big", "game/art")
    expect run_command("{lift_into} {folder}").exit_code == 0
    for path in icons {
      expect read_file("{folder}/{path}") == "picture of {paths.name(path)}"
    }

    expect_exact_undo(folder, before)
  })
}

test "after a no, the folder is as it was" with scenarios {
  after_spill(() => {
    before = snapshot(".")
    expect run_command("lift game/bow.png --into store", input: "n\n").exit_code == 1
    expect snapshot(".") == before
  })
}

test "a folder that the lift makes is private, holds no spare folder, and goes with the undo"
    with scenarios {
  after_spill(() => {
    before = snapshot(".")
    folder = each("fresh", "game/assets/fresh")
    expect run_command("{lift_into} {folder}").exit_code == 0
    expect listing(folder)[""].mode == 0o700 and not listing(folder).has("assets")
    expect_exact_undo(folder, before)
  })
}

test "what I put in the folder after the lift stays, with no complaint" with scenarios {
  after_spill(() => {
    had = listing("store").keys()
    expect run_command("{lift_into} store").exit_code == 0
    for path in ["store/big/mine.png", "store/todo.txt"] { make(path, "mine") }
    expect run_command("undo store")
      == CommandResult { stdout: "Put 4 files back in /here/game/.\n" }
    expect gained("store", had) == ["big", "big/mine.png", "todo.txt"]
  })
}

test "an undo leaves my restored copies there, and takes nothing of mine for a draft"
    with scenarios {
  before_spill(() => {
    make("store/{records.drafts_folder(1)}/0", "mine")
    unpack("game", :tar, ["README.md", "big/orc.png", "bow.png"])
    folder = each("game/assets/icons", "store")
    had = listing(folder).keys()
    lifted = run_command("lift game/bow.png --bundle icons --backup old --into {folder}")
    expect lifted.exit_code == 0 and read_file("game/README.md") == "my README.md"
    expect read_file("{folder}/README.md") == "picture of README.md"
    expect listing(folder)[records.file_name].mode == 0o600

    undone = run_command("undo {folder}")
    expect undone.exit_code == 0 and undone.stdout.ends_with("in /here/{folder}/:\n  README.md\n")
    expect read_file("game/README.md") == "picture of README.md"
    expect gained(folder, had) == ["README.md"]
      and read_file("{folder}/README.md") == "my README.md"
    expect read_file("store/{records.drafts_folder(1)}/0") == "mine"
  })
}

type Obstacle = file | folder | link | second_name

test "a name that's taken there is left undone, and the undo leaves what has it" with scenarios {
  before_spill(() => {
    unpack("game", :tar, icons)
    match each(Obstacle.all) {
      :file => make("store/art/axe.png", "picture of axe.png")
      :folder => make("store/art/axe.png", "", :folder)
      :link => make("store/art/axe.png", "nowhere", :link)
      :second_name => main_host().run_function(() => {
        file_details.make_hard_link("game/art/axe.png", "store/art/axe.png")
      })
    }

    before = listing("store")
    lifted = run_command("{lift_into} store --bundle icons")
    expect lifted.exit_code == 1 and lifted.stdout.contains("Moved 3 files")
    expect listed(lifted.stdout, "Left undone")
      == ["art/axe.png: the destination already has that name"]
    expect read_file("game/art/axe.png") == "picture of axe.png"

    if each(false, true) { remove_file("game/art/axe.png") }
    expect run_command("undo store").exit_code == 0
    expect listing("store").map((path, facts) => (path, facts.inode))
      == before.map((path, facts) => (path, facts.inode))
  })
}

type Barrier = file | link | other_disk | lifted | read_only | unreadable

test "nothing is lifted through what isn't a usable folder" with scenarios {
  after_spill(() => {
    barrier = each(Barrier.all)
    match barrier {
      :file => make("store/big", "mine")
      :link => make("store/big", "drafts", :link)
      :lifted => make("store/big/{records.file_name}", "another cleanup's")
      :other_disk | :read_only | :unreadable => make("store/big", "", :folder)
    }

    if barrier is :other_disk { main_host().edit_disk(disk => disk.mount("store/big")) }
    if barrier is :read_only { set_metadata("store/big", mode: 0o555) }
    before = snapshot(".")
    if barrier is :unreadable { set_metadata("store/big", mode: 0) }
    lifted = run_command("{lift_into} store")
    expect lifted.exit_code == 1 and lifted.stdout.contains("Moved 3 files")
    expect listed(lifted.stdout, "Left undone") is [line]
      and line.starts_with("big/orc.png: big in the destination ")
    expect read_file("game/big/orc.png") == "picture of orc.png"
    expect run_command("undo store").exit_code == 0
    if barrier is :unreadable { set_metadata("store/big", mode: 0o755) }
    expect snapshot(".") == before
  })
}

test "an empty folder of the bundle's is lifted too, unless a file has its name" with scenarios {
  before_spill(() => {
    wait(1h)
    for path in ["game/empty", "game/notes.txt"] { make(path, "", :folder) }
    make("game/bow.png", "picture of bow.png")
    had = listing("store").keys()
    lifted = run_command("{lift_into} store")
    expect lifted.exit_code == 1
      and listed(lifted.stdout, "Left undone")
        == ["notes.txt/: notes.txt in the destination isn't a folder"]
    expect gained("store", had) == [records.file_name, "bow.png", "empty"]
    expect listing("game").has("notes.txt") and not listing("game").has("empty")
  })
}

test "nothing lands in a backup that's inside the folder" with scenarios {
  before_spill(() => {
    unpack("game", :tar, ["bow.png", "old/new.png", "old/art/more/new.png"])
    before = snapshot("old")
    lifted = run_command("{lift_into} . --backup old")
    expect lifted.exit_code == 1 and listed(lifted.stdout, "Left undone").size == 2
    expect snapshot("old") == before and read_file("bow.png") == "picture of bow.png"
  })
}

test "a file whose name is taken there isn't restored" with scenarios {
  before_spill(() => {
    make("store/README.md", "mine")
    unpack("game", :tar, ["README.md", "art/axe.png", "bow.png"])
    before = snapshot("game")
    lifted = run_command("{lift_into} store --backup old")
    expect lifted.exit_code == 1 and lifted.stdout.contains("Restored 1 file ")
    expect read_file("game/README.md") == "picture of README.md"
    expect run_command("undo store").exit_code == 0 and snapshot("game") == before
    expect read_file("store/README.md") == "mine"
  })
}

test "if every name is taken, the folder isn't touched" with scenarios {
  after_spill(() => {
    unpack("store", :tar, icons)
    before = (snapshot("."), listing("store")[""].changed)
    lifted = run_command("{lift_into} store")
    expect lifted.exit_code == 1 and lifted.stdout.ends_with("Nothing was moved.\n")
    expect (snapshot("."), listing("store")[""].changed) == before
  })
}

test "a file that can't be moved leaves no folder there, and its name is mine to use"
    with scenarios {
  after_spill(() => {
    make("store/drafts/first.txt", "mine")
    folder = each("store/drafts", "fresh")
    set_metadata("game/art", mode: 0o555)
    lifted = run_command("{lift_into} {folder}")
    expect lifted.exit_code == 1 and lifted.stdout.contains("Moved 3 files")
    expect gained(folder, ["", "first.txt"])
      == [records.file_name, "big", "big/orc.png", "bow.png", "credits.txt"]

    mine = each("art", "art/axe.png")
    make("{folder}/{mine}", "mine", if mine == "art" { :folder } else { :file })
    undone = run_command("undo {folder}")
    expect undone.stdout.starts_with("Put 3 files back") and not undone.stdout.contains("Not put")
    expect undone.exit_code == (if folder == "fresh" { 1 } else { 0 })
    expect listing(folder).has(mine) and not listing(folder).has(records.file_name)
  })
}

test "a lift that moves and removes nothing leaves the folder as it was" with scenarios {
  before_spill(() => {
    unpack("game", :tar, ["art/bow.png", "cards/a.txt", "cards/big/orc.png"])
    for path in ["art", "cards"] { set_metadata("game/{path}", mode: 0o555) }
    before = snapshot(".")
    folder = each("store", "game/assets/icons", "game/assets/fresh")
    options = "--in game --keep game/cards/big {each("", "--backup old")}"
    lifted = run_command("lift game/art/bow.png --yes --into {folder} {options}")
    expect lifted.exit_code == 1 and lifted.stdout.ends_with("Nothing was moved.\n")
    expect listed(lifted.stdout, "Left undone").size == 2
    power_loss()
    expect snapshot(".") == before
  })
}

test "so does one that can't save its record" with scenarios {
  after_spill(() => {
    before = snapshot(".")
    main_host().edit_disk(disk => { disk.free_bytes = 0 })
    expect run_command("{lift_into} {each("store", "game/assets/icons")}").exit_code == 2
    expect snapshot(".") == before
  })
}

// Runs the scene after a spill that has replaced one of the owner's files.
fn after_overwrite(scene: fn()) {
  before_spill(() => {
    unpack("game", :tar, ["art/axe.png", "big/deep/orc.png", "bow.png"])
    scene()
  })
}

const restore_into_store = "{lift_into} store --backup old"

// All that's in the store, but for the dates that a restored copy or a kill may have changed.
fn stock() -> List<Text> {
  listing("store").filter_map((path, facts) => {
    is_copy = path == "art/axe.png" and read_file("store/{path}") == "my art/axe.png"
    if is_copy { none } else { "{path} {facts.inode} {facts.mode}" }
  })
}

test "whatever stops a lift or its undo, an undo leaves me all that I had there" with scenarios {
  set_time_limit(120s)
  after_overwrite(() => {
    before = (snapshot("game"), stock())
    stops_undo = each(false, true)
    if stops_undo { expect run_command(restore_into_store).exit_code == 0 }
    simulate(() => {
      _ = run_command(if stops_undo { "undo store" } else { restore_into_store })
    })

    // A kill as the record is saved can leave a temporary file, which the next lift removes.
    if not stops_undo and read_file("store/{records.file_name}") is none {
      expect run_command(restore_into_store).exit_code == 0
    }

    undo_if_recorded("store")
    expect (snapshot("game"), stock()) == before
  })
}

// More changes to the disk than these lifts make.
const change_limit = 100

test "whichever change the disk refuses, the folder has just what the lift says" with scenarios {
  set_time_limit(120s)
  after_overwrite(() => {
    before = (snapshot("game"), snapshot("store"), stock(), listing("store").keys())
    lifted = run_with_one_change_refused(restore_into_store, change_limit)
    arrived = gained("store", before.3).filter(path => path.ends_with(".png"))
    if arrived.is_empty() {
      expect snapshot("store") == before.1 and not lifted.stdout.contains("Moved")
    } else {
      expect lifted.stdout.contains("Moved {arrived.size} file")
    }

    undo_if_recorded("store")
    expect (snapshot("game"), stock()) == (before.0, before.2)
  })
}

// More file operations than these lifts make.
const operation_limit = 700

test "a file that I save there during the lift, under a bundle's name, stays" with scenarios {
  set_time_limit(120s)
  after_overwrite(() => {
    before = snapshot("game")
    interrupt(restore_into_store, operation_limit, () => main_host().run_function(() => {
      io.save_new("store/art/axe.png", "my work") catch io.Error { reason: :exists, .. } {
        io.save_new("store/art/work.png", "my work")
      }
    }))

    undo_if_recorded("store")
    expect snapshot("game") == before
    expect ["axe", "work"].any(name => read_file("store/art/{name}.png") == "my work")
  })
}

test "of two lifts into one folder at once, one is refused" with scenarios {
  set_time_limit(120s)
  after_overwrite(() => {
    unpack("other", :tar, ["big/imp.png", "bow.png"])
    before = (snapshot("game"), snapshot("other"), stock())
    interrupt("{lift_into} store", operation_limit, () => {
      _ = run_command("lift other/bow.png --in other --yes --into store")
    })

    expect listing("game").has("big") != listing("other").has("big")
    undo_if_recorded("store")
    expect (snapshot("game"), snapshot("other"), stock()) == before
  })
}
