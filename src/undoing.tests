// Lifts drawn trees on a simulated machine, and checks what the lift and its undo leave.
import system { FileTime }
import unix
import server/scenarios { becomes_true, main_host, run_command, start_command, wait }
import ./faults { undo_if_recorded }
import ./main
import ./snapshots { listing, snapshot }

// Each folder comes before those inside it.
const folder_paths: [Text; 6] = ["", "a", "a/b", "a/b/c", "a b", ".d\né"]

const file_paths: [Text; 8] = [
  "f", "a/f", "a/b.f", "a/b/f", "a/b/c/f", "a/b/c/-g", "a b/f", ".d\né/\"f\\",
]

type Maker = bundle | owner
type Kind = file | link | pipe | second_name

table Mode  | bits: Int {
  usual     | 0o755
  private   | 0o700
  read_only | 0o555
  shared    | 0o2775
  sticky    | 0o1777
}

data DrawnFolder { maker: Maker, mode: Mode, group: u8, date: u16?, attribute: u8? }
data DrawnFile { maker: Maker, kind: Kind }
data Drawn { folders: [DrawnFolder; 6], files: [DrawnFile?; 8] }

table Place | path: Text {
  beside    | "aside"
  inside    | "game/aside"
  deep      | "game/a/aside"
}

// Makes this maker's part of the tree, with the folders that it needs.
fn build(drawn: Drawn, maker: Maker, top: Str = "game") {
  game = io.Folder.open_or_create(system.any_path(top))
  game.save(maker.name, "first")
  for index, path in folder_paths {
    if drawn.folders[index].maker == maker and not path.is_empty() { game.make_folders(path) }
  }

  for index, path in file_paths {
    some(file) = drawn.files[index] else continue
    if file.maker != maker { continue }

    io.make_folders(system.any_path(paths.parent("{top}/{path}")))
    match file.kind {
      :file => game.save(path, "contents of {path}")
      :link => file_details.make_symlink("nowhere", system.any_path("{top}/{path}"))
      :pipe => file_details.make_pipe(system.any_path("{top}/{path}"), 0o600)
      :second_name => file_details.make_hard_link_in(game, maker.name, path)
    }
  }
}

// Gives the folders all that's easy to lose when they're emptied or made anew.
fn decorate(drawn: Drawn) {
  for index, path in folder_paths {
    wanted = drawn.folders[index]
    folder = io.Folder.open_to_edit(system.any_path("game/{path}"))
    if wanted.attribute is some(value) {
      expect FileControl.set_attribute(folder.handle, "user.tag", [value]) == :done
    }

    date = wanted.date.map(seconds => FileTime.from_seconds(seconds, 123_456_789))
    mode = if index == 0 and wanted.mode is :read_only { 0o755 } else { wanted.mode.bits }
    file_details.set_metadata(folder, mode: mode, modified: date, group: Int(wanted.group))
  }
}

fn after_drawn_spill(drawn: Drawn, scene: fn()) {
  scenarios.run(main.main, autostart: false, () => {
    main_host().run_function(() => build(drawn, :owner))
    wait(1h)
    main_host().run_function(() => {
      build(drawn, :bundle)
      decorate(drawn)
      io.sync_tree("/here")
    })

    wait(1h)
    scene()
  })
}

test "an undo puts any tree back exactly" (drawn: Drawn, place: Place) with scenarios {
  after_drawn_spill(drawn, () => {
    before = snapshot("game")
    lifted = run_command("lift game/bundle --in game --yes --into {place.path}")
    if place is :deep and drawn.folders[1].mode is :read_only {
      expect lifted.exit_code == 2
    } else {
      expect listing(place.path).has("bundle") and not listing("game").has("bundle")
      wait(1h)
      expect run_command("undo {place.path}").exit_code == 0
    }

    expect snapshot("game") == before
    expect not listing(".").has(place.path)
  })
}

test "so it does if the lift or the undo is cut short" (drawn: Drawn, stops_undo: Bool)
    with scenarios {
  set_time_limit(120s)
  after_drawn_spill(drawn, () => {
    before = snapshot("game")
    lift = "lift game/bundle --in game --yes --into aside"
    if stops_undo { _ = run_command(lift) }
    simulate(() => {
      _ = run_command(if stops_undo { "undo aside" } else { lift })
    })

    undo_if_recorded("aside")
    expect snapshot("game") == before
  })
}

table Shelf | path: Text {
  beside    | "store"
  above     | "."
  inside    | "game/a"
  deep      | "game/a/b"
}

// The folder beside the project has the owner's part of a second tree, with the same names.
test "a lift into a folder that exists adds only what it says, and an undo takes just that out" (
  drawn: Drawn,
  stock: Drawn,
  shelf: Shelf,
) with scenarios {
  after_drawn_spill(drawn, () => {
    main_host().run_function(() => build(stock, :owner, "store"))
    (exact, before, had) = (snapshot("."), listing("game"), listing(shelf.path))
    lifted = run_command("lift game/bundle --in game --yes --into {shelf.path}")
    if (had[""].mode & records.owner_may_write) == 0 {
      expect lifted.exit_code == 2 and snapshot(".") == exact
      return
    }

    (after, found) = (listing("game"), listing(shelf.path))
    gone = before.keys().filter(path => not after.has(path))
    moved = gone.filter(path => before[path].kind is not :folder)
    expect lifted.stdout.contains("Moved {moved.size} file")
    for path in moved {
      expect found.get(path)?.inode == before[path].inode and not had.has(path)
    }

    for path, facts in found {
      if had.get(path) is some(earlier) {
        expect (facts.inode, facts.mode, facts.group)
          == (earlier.inode, earlier.mode, earlier.group)
      } else {
        expect path == records.file_name or gone.any(each => paths.is_within(each, path))
      }
    }

    wait(1h)
    expect run_command("undo {shelf.path}").exit_code == 0
    expect snapshot(".") == exact
  })
}

// The folders in the project that have another mode than they had `before`.
fn folders_with_new_modes(before: Map<Text, unix.Metadata>) -> List<Text> {
  listing("game").filter_map((path, now) => {
    if now.kind is :folder and now.mode != before[path].mode { path } else { none }
  })
}

// In a sticky folder, the runtime won't change a file by name if it has a second one.
fn touch(path: Str, kind: system.FileKind) {
  game = io.Folder.open_to_edit("game")
  if kind is :file {
    file_details.set_metadata(game.open(path), group: 7)
  } else {
    file_details.set_metadata(game, path, group: 7)
  }
}

test "a folder that stays keeps its mode, whichever file holds it back" (drawn: Drawn)
    with scenarios {
  after_drawn_spill(drawn, () => {
    before = listing("game")
    process = start_command("lift game/bundle --in game --into aside")
    expect becomes_true(1m, () => process.stdout().contains("[y/N]"))
    held = each("a/f", "a/b/c/f", "a b/f")
    if before.get(held) is some(facts) { main_host().run_function(() => touch(held, facts.kind)) }

    process.type_text("y\n")
    expect process.wait_for_exit(1m) is some(0 | 1)
    expect listing("game").has(held) == before.has(held)
    expect folders_with_new_modes(before) == []
  })
}
