// These tests run the real main on a simulated machine, whose disk keeps no birth times.
import file_details
import sim
import system { FileTime }
import unix { FileControl }
import server/scenarios {
  CommandResult, becomes_true, main_host, power_loss, read_file, remove_file, run_command,
  start_command, wait,
}
import ./faults { interrupt, run_with_one_change_refused, undo_if_recorded }
import ./output { refusal }
import ./records
import ./snapshots { snapshot }

fn write(path: Str, text: Str, is_dated: Bool = false) {
  main_host().run_function(() => {
    io.make_folders(system.any_path(paths.parent(path)))
    io.save(system.any_path(path), text)
    long_ago = FileTime.from_seconds(1_500_000_000)
    if is_dated {
      file_details.set_times(system.any_path(path), long_ago, long_ago)
    }
  })
}

const bundle_files: List<Text> = ["axe.png", "cards/back.png", "icons/big/elf.png", "icons/orc.png"]

fn unpack(folder: Str) {
  for path in bundle_files {
    write("{folder}/{path}", "picture of {path}", is_dated: true)
  }
}

fn do_nothing() {}

// Runs the scene an hour after the bundle was unpacked into the owner's game.
fn after_spill(finish_spill: fn() = do_nothing, scene: fn()) {
  scenarios.run(main, autostart: false, () => {
    write("game/rules.txt", "my rules")
    write("game/cards/goblin.txt", "my goblin")
    wait(1h)
    unpack("game")
    finish_spill()
    main_host().run_function(() => io.sync_tree("/here"))
    wait(1h)
    scene()
  })
}

// What a command printed after its first line, which has the time in it.
fn findings(command: Str) -> Text { run_command(command).stdout.cut('\n').1 else "" }

test "show lists the spill, and a folder of its own as one line" with scenarios {
  sim.set_max_delay(0ms)  // The report has the exact time.
  after_spill(() => {
    expect run_command("show game/axe.png") == CommandResult {
      stdout: """
        Spilled into /here/game/ on 2027-03-01 10:00:00, in 0.0 s.

        To move if you confirm, going by their times alone (4 files):
          icons/ (2 files)
          axe.png
          cards/back.png

        """,
    }

    expect findings("show game/icons/orc.png --all").contains("  icons/big/elf.png\n")
  })
}

test "a pause is pointed out, and --gap bridges it" with scenarios {
  after_spill(() => {
    write("other/a.png", "a", is_dated: true)
    wait(7500ms)
    write("other/b.png", "b", is_dated: true)
    expect findings("show other/a.png").contains("(1 file)")
    expect findings("show other/a.png")
      .contains("\nb.png arrived close in time. If it's the bundle's, try --gap 8s")
    expect findings("show other/a.png --gap 8s").contains("(2 files)")
  })
}

test "a name can't control the terminal" with scenarios {
  after_spill(() => {
    write("other/a.png", "a", is_dated: true)
    write("other/b\u{1b}[2J\n.png", "b", is_dated: true)
    expect findings("show other/a.png --all").contains("/b\u{fffd}[2J\u{fffd}.png\n")
  })
}

test "a stray has to be a file in the folder" with scenarios {
  after_spill(() => {
    expect refusal("show game/nothing") == "unspill: /here/game/nothing: no such file or folder\n"
    expect refusal("show game/icons").contains("isn't a regular file")
    expect refusal("show game/axe.png --in game/cards").contains("isn't inside the folder")
    expect refusal("show game/axe.png --gap -1s").contains("--gap")
  })
}

// Every name below the folder, with a slash after each folder's.
fn names_in(folder: Str) -> Text {
  entries = main_host().run_function(() => io.walk(system.any_path(folder), _ => true))
  entries.map(entry => "{entry.name}{if entry.stat.kind is :folder { "/" } else { "" }}").join(" ")
}

const owners_files = "cards/ cards/goblin.txt rules.txt"

test "lift moves the spill beside the project once it's confirmed" with scenarios {
  after_spill(() => {
    result = run_command("lift game/axe.png", input: each("y\n", " Yes\r\n"))
    expect result.exit_code == 0
    expect result.stdout.contains(
      "Moved 4 files to /here/game-spill/ and removed 2 emptied folders"
    )
    expect names_in("game") == owners_files
    for path in bundle_files { expect read_file("game-spill/{path}") == "picture of {path}" }
  })
}

test "without a yes, nothing moves" with scenarios {
  after_spill(() => {
    before = names_in(".")
    result = run_command("lift game/axe.png", input: each("", "\n", "n\n", "yesterday\n"))
    expect result.exit_code == 1 and result.stdout.ends_with("Nothing was moved.\n")
    expect names_in(".") == before
  })
}

test "the destination is on the same disk, and by default a new folder" with scenarios {
  after_spill(() => {
    write("game-spill/mine.txt", "mine")
    expect refusal("lift game/axe.png --yes --into /tmp/out").contains("/tmp/out")
    expect run_command("lift game/axe.png --yes").exit_code == 0
    expect names_in("game-spill") == "mine.txt"
    expect read_file("game-spill-2/axe.png") is not none
    expect refusal("show game-spill-2/axe.png").contains("already been lifted")
  })
}

test "if the project's parent is read-only, the destination goes inside" with scenarios {
  after_spill(() => {
    main_host().run_function(() => file_details.chmod("/here", 0o555))
    expect run_command("lift game/axe.png --yes").stdout.contains("to /here/game/spill/")
  })
}

test "a file that's edited or added while the question waits stays, with its folder"
    with scenarios {
  after_spill(() => {
    process = start_command("lift game/axe.png")
    expect becomes_true(1m, () => process.stdout().contains("[y/N]"))
    write("game/axe.png", "my axe")
    write("game/icons/big/mine.png", "my icon")
    process.type_text("y\n")
    expect process.wait_for_exit(1m) == 1
    expect process.stdout().contains("axe.png: it changed after it was examined")
    expect names_in("game")
      == "axe.png cards/ cards/goblin.txt icons/ icons/big/ icons/big/mine.png rules.txt"
  })
}

// Gives the bundle's folders all that's easy to lose when they're made anew.
fn decorate_folders() {
  main_host().run_function(() => {
    icons = io.Folder.open_to_edit("game/icons")
    file_details.set_metadata(icons, mode: 0o2750, group: 7)
    expect FileControl.set_attribute(icons.handle, "user.artist", "Ann") == :done
    file_details.chmod("game/icons/big", 0o555)
  })
}

test "undo puts everything back, wherever it was moved to" with scenarios {
  after_spill(decorate_folders, () => {
    before = snapshot("game")
    lifted = each("aside", "game/aside", "game/cards/aside")
    expect run_command("lift game/axe.png --yes --into {lifted}").exit_code == 0
    expect not names_in("game/").starts_with("axe.png") and not names_in(".").contains("game/icons")
    wait(1h)
    expect run_command("undo {lifted}")
      == CommandResult { stdout: "Put 4 files back in /here/game/.\n" }
    expect snapshot("game") == before
    expect not names_in(".").contains("aside")
    expect main_host()
        .run_function(() => records.attributes_of(io.Folder.open_to_read("game/icons")))
      == [records.Attribute { name: "user.artist", value: "Ann".bytes }]
  })
}

test "undo replaces nothing, and finishes once the way is clear" with scenarios {
  after_spill(() => {
    expect run_command("lift game/axe.png --yes").exit_code == 0
    obstacle = each("game/axe.png", "game/icons")
    write(obstacle, "mine")
    result = run_command("undo game-spill")
    expect result.exit_code == 1 and result.stdout.contains("Not put back")
    expect read_file(obstacle) == "mine"

    remove_file(obstacle)
    expect run_command("undo game-spill").exit_code == 0
    for path in bundle_files { expect read_file("game/{path}") == "picture of {path}" }
  })
}

test "undo keeps what the owner has done since, and says what's missing" with scenarios {
  after_spill(() => {
    expect run_command("lift game/axe.png --yes").exit_code == 0
    write("game/cards/troll.txt", "my troll")
    write("game-spill/icons/notes.txt", "my notes")
    remove_file("game-spill/axe.png")
    owners_last_change = Clock.now()
    wait(1h)
    expect run_command("undo game-spill") == CommandResult {
      exit_code: 1,
      stdout: """
        Put 3 files back in /here/game/.

        Not as it was before:
          axe.png: it's in neither folder
          /here/game-spill/: it stays, since something else has been put in it

        """,
    }

    expect names_in("game-spill") == "icons/ icons/notes.txt"
    cards = main_host().run_function(() => file_details.metadata("game/cards", follow: false))
    expect cards is some(folder) and folder.modified.moment() > owners_last_change
  })
}

test "undo needs its record, and the very folder that was cleaned" with scenarios {
  after_spill(() => {
    expect run_command("lift game/axe.png --yes").exit_code == 0
    expect refusal("undo game-spill --in game-spill").contains("has to name another")
    expect refusal("undo game").contains("no record")
    write("fake/.unspill-undo.json", "\{")
    expect refusal("undo fake").contains("can't be read")

    main_host().run_function(() => io.rename("game", "renamed"))
    write("game/new.txt", "another project")
    expect refusal("undo game-spill").contains("--in")
    expect run_command("undo game-spill --in renamed").exit_code == 0
    expect read_file("renamed/axe.png") is not none and names_in("game") == "new.txt"
  })
}

const lift_all = "lift game/axe.png --yes"

test "whatever stops a lift, an undo puts everything back" with scenarios {
  after_spill(decorate_folders, () => {
    before = snapshot("game")
    simulate(() => {
      result = run_command(lift_all)
      if result.exit_code == 2 { expect read_file("game-spill/axe.png") is none }
    })

    undo_if_recorded("game-spill")
    expect snapshot("game") == before
  })
}

test "whatever stops an undo, another one finishes it" with scenarios {
  after_spill(decorate_folders, () => {
    before = snapshot("game")
    expect run_command(lift_all).exit_code == 0
    simulate(() => { _ = run_command("undo game-spill") })
    undo_if_recorded("game-spill")
    expect snapshot("game") == before
  })
}

test "a file that a cut-short rename left in both folders keeps its place" with scenarios {
  after_spill(() => {
    before = snapshot("game")
    expect run_command(lift_all).exit_code == 0
    main_host()
      .run_function(() => file_details.make_hard_link("game-spill/axe.png", "game/axe.png"))
    expect run_command("undo game-spill").exit_code == 0
    expect snapshot("game") == before and not names_in(".").contains("spill")
  })
}

test "if the record can't be saved, nothing changes" with scenarios {
  after_spill(() => {
    before = names_in(".")
    main_host().edit_disk(disk => { disk.free_bytes = 0 })
    expect refusal(lift_all).contains(".unspill-undo.json")
    expect names_in(".") == before
  })
}

test "a finished lift or undo survives a power cut" with scenarios {
  after_spill(() => {
    before = snapshot("game")
    expect run_command(lift_all).exit_code == 0
    power_loss()
    expect names_in("game") == owners_files
    expect run_command("undo game-spill").exit_code == 0
    power_loss()
    expect snapshot("game") == before
  })
}

// More file operations than a lift or an undo of the sample bundle makes.
const operation_limit = 250

// More changes to the disk than a lift of it makes.
const change_limit = 60

test "the owner's work stays in his project, at whatever moment of a lift he saves it"
    with scenarios {
  set_time_limit(120s)
  after_spill(() => {
    path = each("game/icons/orc.png", "game/icons/big/mine.png")
    interrupt(lift_all, operation_limit, () => write(path, "my work"))
    expect read_file(path) == "my work"
  })
}

test "a folder that stays keeps its mode, whichever change the disk refuses" with scenarios {
  set_time_limit(120s)
  after_spill(decorate_folders, () => {
    _ = run_with_one_change_refused(lift_all, change_limit)
    if snapshots.listing("game").get("icons/big") is some(big) { expect big.mode == 0o555 }
  })
}

test "two commands at once leave a cleanup that can be undone" with scenarios {
  set_time_limit(120s)
  after_spill(() => {
    before = snapshot("game")
    (first, second) = each(
      (lift_all, lift_all),
      (lift_all, "undo game-spill"),
      ("undo game-spill", "undo game-spill"),
    )
    if first != lift_all { expect run_command(lift_all).exit_code == 0 }
    interrupt(first, operation_limit, () => { _ = run_command(second) })
    undo_if_recorded("game-spill")
    expect snapshot("game") == before
    expect not names_in(".").contains("spill")
  })
}

test "a clean copy confirms the spill, wherever it's kept, so there's no question" with scenarios {
  after_spill(() => {
    clean = each("clean", "game/zz")
    unpack(clean)
    before = snapshot(clean)
    result = run_command("lift game/icons/big/elf.png --bundle {clean}")
    expect result.exit_code == 0 and not result.stdout.contains("[y/N]")
    expect names_in("game").cut_text(" zz/").0 == owners_files
    expect snapshot(clean) == before
  })
}

// The edit keeps the file's size and date, and comes too soon for its times to show it.
fn meddle_during_spill() {
  write("game/icons/orc.png", "PICTURE of icons/orc.png", is_dated: true)
  write("game/download.pdf", "mine", is_dated: true)
}

test "with a clean copy, not even --yes moves what differs from it" with scenarios {
  after_spill(meddle_during_spill, () => {
    unpack("clean")
    expect findings("lift game/axe.png --bundle clean --yes") == """

      To move, confirmed by the clean copy (3 files):
        icons/big/ (1 file)
        axe.png
        cards/back.png

      Staying, changed or added since the spill (1 file):
        icons/orc.png

      Staying, from the same moment but unlike the bundle (1 file):
        download.pdf

      Moved 3 files to /here/game-spill/ and removed 1 emptied folder.
      To take it back: unspill undo /here/game-spill

      """
    expect names_in("game") == "cards/ cards/goblin.txt download.pdf icons/ icons/orc.png rules.txt"
  })
}

test "the owner's own copy of a bundle file stays" with scenarios {
  after_spill(() => {
    unpack("clean")
    write("clean/rules.txt", "my rules")
    expect run_command("lift game/axe.png --bundle clean").stdout.contains("another time (1 file)")
    expect names_in("game") == owners_files
  })
}

test "a name that the bundle has at two levels is lined up by its neighbors" with scenarios {
  after_spill(() => {
    unpack("clean")
    write("clean/orc.png", "picture of icons/orc.png")
    expect run_command("lift game/icons/orc.png --bundle clean").exit_code == 0
    expect names_in("game") == owners_files
  })
}

test "so it is after the owner has deleted some strays by hand" with scenarios {
  after_spill(() => {
    write("other/mine", "mine")
    wait(1h)
    for top in ["clean", "other"] {
      for path in ["a", "b", "c", "large/a", "large/b", "large/c"] {
        write("{top}/{path}", "picture of {path}", is_dated: true)
      }
    }

    for path in ["other/a", "other/b"] { remove_file(path) }
    expect run_command("lift other/large/c --bundle clean").exit_code == 0
    expect names_in("other") == "mine"
  })
}

type Presence = never_bundled | deleted | present

const repeated_names: [Text; 9] = ["a", "b", "c", "x/a", "x/b", "x/c", "x/x/a", "x/x/b", "x/x/c"]

test "any untouched stray lines the clean copy up, whatever else is left" (presence: [Presence; 9])
    with scenarios {
  after_spill(() => {
    stray = each("a", "x/a", "x/x/a")
    write("other/mine", "mine")
    wait(1h)
    for index, path in repeated_names {
      state = if path == stray { Presence.present } else { presence[index] }
      if state is not :never_bundled { write("clean/{path}", "picture of {path}", is_dated: true) }
      if state is :present { write("other/{path}", "picture of {path}", is_dated: true) }
    }

    expect run_command("lift other/{stray} --bundle clean").exit_code == 0
    expect names_in("other") == "mine"
  })
}

test "a difference in the last byte of a large file is found" with scenarios {
  after_spill(() => {
    for folder in ["clean", "other"] {
      write("{folder}/same", "x".repeat(600_000), is_dated: true)
      write("{folder}/video", "x".repeat(600_000) + folder[..1], is_dated: true)
    }

    expect run_command("lift other/same --bundle clean").exit_code == 0
    expect names_in("other") == "video"
  })
}

test "the stray has to match the clean copy" with scenarios {
  after_spill(() => {
    unpack("clean")
    write("clean/axe.png", "another version")
    expect refusal("lift game/axe.png --bundle clean").contains("differs from the clean copy")
    expect refusal("lift game/rules.txt --bundle clean").contains("isn't in the clean copy")
    expect refusal("lift game/axe.png --bundle game").contains("is part of the clean copy")
  })
}

test "any stray leads to the whole spill" with scenarios {
  after_spill(() => {
    expect run_command("lift game/{each(bundle_files)} --yes").exit_code == 0
    expect names_in("game") == owners_files
  })
}

fn write_beside_game() {
  write("./.shell_history", "unzip icons.zip", is_dated: true)
  write("./log.txt", "unpacked")
  write("backup/axe.png", "a backup", is_dated: true)
}

test "what arrived in another project is only pointed out" with scenarios {
  after_spill(write_beside_game, () => {
    listed = run_command("show game/axe.png").stdout
    expect listed.starts_with("Spilled into /here/game/") and listed.ends_with("try --in /here\n")
    expect findings("show game/axe.png --in /here").contains("  backup/ (1 file)\n")
  })
}

test "a bundle that was copied with its own folder leaves no empty one" with scenarios {
  after_spill(() => {
    unpack("clean")
    wait(1h)
    unpack("game/cards/pack")
    expect run_command("lift game/cards/pack/axe.png --bundle clean").exit_code == 0
    expect names_in("game/cards") == "back.png goblin.txt"
    expect read_file("game/cards-spill/pack/axe.png") is not none
  })
}

test "--keep holds back files and folders, and refuses a name that isn't there" with scenarios {
  after_spill(() => {
    expect refusal("{lift_all} --keep game/icons/ork.png").contains("no game/icons/ork.png")
    result = run_command("{lift_all} --keep game/icons/big/ --keep game/axe.png")
    expect result.stdout.contains(
      "Staying, as you asked (2 files):\n  icons/big/ (1 file)\n  axe.png"
    )
    expect names_in("game")
      == "axe.png cards/ cards/goblin.txt icons/ icons/big/ icons/big/elf.png rules.txt"
  })
}

test "--keep with a link's name and a slash keeps the folder that it leads to" with scenarios {
  after_spill(() => {
    main_host().run_function(() => file_details.make_symlink("icons/big", "game/shortcut"))
    expect run_command("{lift_all} --keep game/shortcut/").exit_code == 0
    expect names_in("game")
      == "cards/ cards/goblin.txt icons/ icons/big/ icons/big/elf.png rules.txt shortcut"
  })
}

test "undo gives its date back to a folder that only held the destination" with scenarios {
  after_spill(() => {
    write("game/old/drafts/first.txt", "my draft")
    before = snapshot("game")
    expect run_command("{lift_all} --into game/old/drafts/aside").exit_code == 0
    expect run_command("undo game/old/drafts/aside").exit_code == 0
    expect snapshot("game") == before
  })
}

test "the lifted folder isn't open to a group that the project was closed to" with scenarios {
  after_spill(() => {
    main_host().run_function(() => {
      file_details.set_metadata(io.Folder.open_to_edit("game"), mode: 0o750, group: 7)
    })

    expect run_command(lift_all).exit_code == 0
    lifted = snapshots.listing("game-spill")[""]
    expect lifted.group == 7 or lifted.mode == 0o700
  })
}
