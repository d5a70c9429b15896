// These tests run the real main on a simulated machine, whose disk keeps no birth times.
import file_details
import sim
import system { FileTime }
import server/scenarios {
  CommandResult, becomes_true, main_host, read_file, run_command, start_command, wait,
}

fn write(path: Str, text: Str, is_dated: Bool = false) {
  main_host().run_function(() => {
    io.make_folders(system.any_path(paths.parent(path)))
    io.save(system.any_path(path), text)
    long_ago = FileTime.from_seconds(1_500_000_000)
    if is_dated {
      file_details.set_times(system.any_path(path), long_ago, long_ago)
    }
  })
}

const bundle_files: List<Text> = ["axe.png", "cards/back.png", "icons/big/elf.png", "icons/orc.png"]

fn unpack(folder: Str) {
  for path in bundle_files {
    write("{folder}/{path}", "picture of {path}", is_dated: true)
  }
}

// Runs the scene an hour after the bundle was unpacked into the owner's game.
fn after_spill(scene: fn()) {
  scenarios.run(main, autostart: false, () => {
    write("game/rules.txt", "my rules")
    write("game/cards/goblin.txt", "my goblin")
    wait(1h)
    unpack("game")
    wait(1h)
    scene()
  })
}

// What a command printed after its first line, which has the time in it.
fn findings(command: Str) -> Text { run_command(command).stdout.cut('\n').1 else "" }

test "show lists the spill, and a folder of its own as one line" with scenarios {
  sim.set_max_delay(0ms)  // The report has the exact time.
  after_spill(() => {
    expect run_command("show game/axe.png") == CommandResult {
      stdout: """
        Spilled into /here/game/ on 2027-03-01 10:00:00, in 0.0 s.

        To move if you confirm, going by their times alone (4 files):
          icons/ (2 files)
          axe.png
          cards/back.png

        """,
    }

    expect findings("show game/icons/orc.png --in game --all").contains("  icons/big/elf.png\n")
  })
}

test "a pause is pointed out, and --gap bridges it" with scenarios {
  after_spill(() => {
    write("other/a.png", "a", is_dated: true)
    wait(7500ms)
    write("other/b.png", "b", is_dated: true)
    expect findings("show other/a.png").contains("(1 file)")
    expect findings("show other/a.png").contains("try --gap 8s")
    expect findings("show other/a.png --gap 8s").contains("(2 files)")
  })
}

test "a name can't control the terminal" with scenarios {
  after_spill(() => {
    write("other/a.png", "a", is_dated: true)
    write("other/b\u{1b}[2J\n.png", "b", is_dated: true)
    expect findings("show other/a.png").contains("  b\u{fffd}[2J\u{fffd}.png\n")
  })
}

fn refusal(command: Str) -> Text {
  result = run_command(command)
  expect result.exit_code == 2
  result.stderr
}

test "a stray has to be a file in the folder" with scenarios {
  after_spill(() => {
    expect refusal("show game/nothing") == "unspill: /here/game/nothing: no such file or folder\n"
    expect refusal("show game/icons").contains("isn't a regular file")
    expect refusal("show game/axe.png --in game/cards").contains("isn't inside the folder")
    expect refusal("show game/axe.png --gap -1s").contains("--gap")
  })
}

// Every name below the folder, with a slash after each folder's.
fn names_in(folder: Str) -> Text {
  entries = main_host().run_function(() => io.walk(system.any_path(folder), _ => true))
  entries.map(entry => "{entry.name}{if entry.stat.kind is :folder { "/" } else { "" }}").join(" ")
}

const owners_files = "cards/ cards/goblin.txt rules.txt"

test "lift moves the spill beside the project once it's confirmed" with scenarios {
  after_spill(() => {
    result = run_command("lift game/axe.png", input: each("y\n", " Yes\r\n"))
    expect result.exit_code == 0
    expect result.stdout.contains(
      "Moved 4 files to /here/game-spill/ and removed 2 emptied folders"
    )
    expect names_in("game") == owners_files
    for path in bundle_files { expect read_file("game-spill/{path}") == "picture of {path}" }
  })
}

test "without a yes, nothing moves" with scenarios {
  after_spill(() => {
    before = names_in(".")
    result = run_command("lift game/axe.png", input: each("", "\n", "n\n", "yesterday\n"))
    expect result.exit_code == 1 and result.stdout.ends_with("Nothing was moved.\n")
    expect names_in(".") == before
  })
}

test "the destination is always a new folder on the same disk" with scenarios {
  after_spill(() => {
    write("game-spill/mine.txt", "mine")
    expect refusal("lift game/axe.png --yes --into game-spill/").contains("exists")
    expect refusal("lift game/axe.png --yes --into /tmp/out").contains("/tmp/out")
    expect run_command("lift game/axe.png --yes").exit_code == 0
    expect names_in("game-spill") == "mine.txt"
    expect read_file("game-spill-2/axe.png") is not none
    expect refusal("show game-spill-2/axe.png").contains("already been lifted")
  })
}

test "if the project's parent is read-only, the destination goes inside" with scenarios {
  after_spill(() => {
    main_host().run_function(() => file_details.chmod("/here", 0o555))
    expect run_command("lift game/axe.png --yes").stdout.contains("to /here/game/spill/")
  })
}

test "a file that's edited or added while the question waits stays, with its folder"
    with scenarios {
  after_spill(() => {
    process = start_command("lift game/axe.png")
    expect becomes_true(1m, () => process.stdout().contains("[y/N]"))
    write("game/axe.png", "my axe")
    write("game/icons/big/mine.png", "my icon")
    process.type_text("y\n")
    expect process.wait_for_exit(1m) == 1
    expect process.stdout().contains("axe.png: it changed after it was examined")
    expect names_in("game")
      == "axe.png cards/ cards/goblin.txt icons/ icons/big/ icons/big/mine.png rules.txt"
  })
}
