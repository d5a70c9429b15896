// Stops and disturbs lifts that restore from a backup, and their undos.
import sim
import server/scenarios { main_host, power_loss, read_file, run_command }
import ./faults { interrupt, run_with_one_change_refused, undo_if_recorded }
import ./machine { make, unpack, write_into }
import ./sample_project { with_project }
import ./snapshots { listing, snapshot, versions }
import ./paths

const lift_all = "lift game/bow.png --backup old --yes"
const undo_all = "undo game-spill"
const replaced: List<Text> = ["README.md", "art/axe.png"]

fn after_spill(scene: fn()) {
  with_project(() => {
    unpack("game", :tar, replaced + ["bow.png"])
    scene()
  })
}

fn is_whole(path: Str) -> Bool {
  read_file("game/{path}") is some(text)
    and (text == "my {path}" or text == "picture of {paths.name(path)}")
}

test "whatever stops a lift, no file is half written, and an undo puts all back" with scenarios {
  set_time_limit(120s)
  after_spill(() => {
    before = (snapshot("game"), snapshot("old"))

    // The destination is named, since a fault in telling disks apart would put it inside the game.
    simulate(() => { _ = run_command("{lift_all} --into game-spill") })
    for path in replaced { expect is_whole(path) or read_file("game/{path}") is none }

    restored = replaced.filter(path => read_file("game/{path}") == "my {path}")
    undo_if_recorded("game-spill")
    expect (snapshot("game"), snapshot("old")) == before
    for path in restored { expect read_file("game-spill/{path}") == "my {path}" }
  })
}

test "whatever stops an undo, another one finishes it and keeps my copies" with scenarios {
  set_time_limit(120s)
  after_spill(() => {
    before = snapshot("game")
    expect run_command(lift_all).exit_code == 0
    simulate(() => { _ = run_command(undo_all) })
    undo_if_recorded("game-spill")
    expect snapshot("game") == before
    expect versions("game-spill") == versions("old").filter(line => replaced.has(line.cut(' ').0))
  })
}

test "a finished restore or undo survives a power cut" with scenarios {
  after_spill(() => {
    before = snapshot("game")
    expect run_command(lift_all).exit_code == 0
    power_loss()
    expect versions("game") == versions("old")
    expect run_command(undo_all).exit_code == 0
    power_loss()
    expect snapshot("game") == before and versions("game-spill").size == 2
  })
}

// More changes to the disk than this lift makes.
const change_limit = 70

test "each path still has a whole file, whichever change the disk refuses" with scenarios {
  set_time_limit(120s)
  after_spill(() => {
    before = snapshot("game")
    lifted = run_with_one_change_refused(lift_all, change_limit)
    expect replaced.all(path => is_whole(path))
    if lifted.exit_code == 0 { expect versions("game") == versions("old") }
    undo_if_recorded("game-spill")
    expect snapshot("game") == before
  })
}

test "a copy that doesn't fit on the disk leaves room for the others" with scenarios {
  after_spill(() => {
    write_into("old/README.md", "x".repeat(300_000))
    main_host().edit_disk(disk => { disk.free_bytes = 200_000 })
    lifted = run_command(lift_all)
    expect lifted.exit_code == 1 and lifted.stdout.contains("Restored 1 file ")
    expect read_file("game/README.md") == "picture of README.md"
  })
}

// More file operations than this lift or its undo makes.
const operation_limit = 500

test "my work stays in place, at whatever moment of a restore I save it" with scenarios {
  set_time_limit(120s)
  after_spill(() => {
    interrupt(lift_all, operation_limit, () => make("game/README.md", "my work"))
    expect read_file("game/README.md") == "my work"
  })
}

test "so it does during an undo" with scenarios {
  set_time_limit(120s)
  after_spill(() => {
    expect run_command(lift_all).exit_code == 0
    interrupt(undo_all, operation_limit, () => make("game/README.md", "my work"))
    expect read_file("game/README.md") == "my work"
  })
}

test "a second command during a restore leaves a cleanup that can be undone" with scenarios {
  set_time_limit(120s)
  after_spill(() => {
    before = snapshot("game")
    second = each(lift_all, undo_all)
    interrupt(lift_all, operation_limit, () => { _ = run_command(second) })
    expect replaced.all(path => is_whole(path))
    undo_if_recorded("game-spill")
    expect snapshot("game") == before
  })
}

test "a copy that a cut-short rename left with two names is kept once" with scenarios {
  after_spill(() => {
    before = snapshot("game")
    expect run_command(lift_all).exit_code == 0
    main_host().run_function(() => {
      drafts = "game-spill/{records.drafts_folder(1)}"
      io.make_folders(system.any_path(drafts))
      file_details.make_hard_link("game/README.md", system.any_path("{drafts}/0"))
    })

    expect run_command(undo_all).exit_code == 0 and snapshot("game") == before
    expect listing("game-spill").keys() == ["", "README.md", "art", "art/axe.png"]
  })
}
