// These tests run the real main on a simulated machine, whose disk keeps no birth times.
import file_details
import sim
import system { FileTime }
import server/scenarios { CommandResult, main_host, run_command, wait }

fn write(path: Str, text: Str, is_dated: Bool = false) {
  main_host().run_function(() => {
    io.make_folders(system.any_path(paths.parent(path)))
    io.save(system.any_path(path), text)
    long_ago = FileTime.from_seconds(1_500_000_000)
    if is_dated {
      file_details.set_times(system.any_path(path), long_ago, long_ago)
    }
  })
}

const bundle_files: List<Text> = ["axe.png", "cards/back.png", "icons/big/elf.png", "icons/orc.png"]

fn unpack(folder: Str) {
  for path in bundle_files {
    write("{folder}/{path}", "picture of {path}", is_dated: true)
  }
}

// Runs the scene an hour after the bundle was unpacked into the owner's game.
fn after_spill(scene: fn()) {
  scenarios.run(main, autostart: false, () => {
    write("game/rules.txt", "my rules")
    write("game/cards/goblin.txt", "my goblin")
    wait(1h)
    unpack("game")
    wait(1h)
    scene()
  })
}

// What a command printed after its first line, which has the time in it.
fn findings(command: Str) -> Text { run_command(command).stdout.cut('\n').1 else "" }

test "show lists the spill, and a folder of its own as one line" with scenarios {
  sim.set_max_delay(0ms)  // The report has the exact time.
  after_spill(() => {
    expect run_command("show game/axe.png") == CommandResult {
      stdout: """
        Spilled into /here/game/ on 2027-03-01 10:00:00, in 0.0 s.

        To move if you confirm, going by their times alone (4 files):
          icons/ (2 files)
          axe.png
          cards/back.png

        """,
    }

    expect findings("show game/icons/orc.png --in game --all").contains("  icons/big/elf.png\n")
  })
}

test "a pause is pointed out, and --gap bridges it" with scenarios {
  after_spill(() => {
    write("other/a.png", "a", is_dated: true)
    wait(7500ms)
    write("other/b.png", "b", is_dated: true)
    expect findings("show other/a.png").contains("(1 file)")
    expect findings("show other/a.png").contains("try --gap 8s")
    expect findings("show other/a.png --gap 8s").contains("(2 files)")
  })
}

test "a name can't control the terminal" with scenarios {
  after_spill(() => {
    write("other/a.png", "a", is_dated: true)
    write("other/b\u{1b}[2J\n.png", "b", is_dated: true)
    expect findings("show other/a.png").contains("  b\u{fffd}[2J\u{fffd}.png\n")
  })
}

fn refusal(command: Str) -> Text {
  result = run_command(command)
  expect result.exit_code == 2
  result.stderr
}

test "a stray has to be a file in the folder" with scenarios {
  after_spill(() => {
    expect refusal("show game/nothing") == "unspill: /here/game/nothing: no such file or folder\n"
    expect refusal("show game/icons").contains("isn't a regular file")
    expect refusal("show game/axe.png --in game/cards").contains("isn't inside the folder")
    expect refusal("show game/axe.png --gap -1s").contains("--gap")
  })
}
