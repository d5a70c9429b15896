import server/scenarios { run_command, wait }
import ./backed_up { listed, make, make_project, refusal, set_metadata, unpack, with_project }
import ./snapshots { listing, snapshot }

fn folder_taken_for(stray: Str, backup: Str) -> Text {
  report = run_command("show {stray} --backup {backup}").stdout
  (report.cut_text("\nThe backup is of ").1 else "").cut_text(".\n").0
}

test "a backup is of the folder that was spilled into or one above, wrapped or not" with scenarios {
  with_project(() => {
    // A wrapper may have the name of the project, or of a copy that's still beside it.
    (backup, wrapper) = each(("old", "old"), ("saved", "saved/game"), ("saved", "saved/old"))
    make_project(wrapper)
    folder = each("game", "game/art", "game/made/since")
    make("{folder}/younger.txt", "mine")
    unpack(folder, :tar, ["elf.png"])
    expect folder_taken_for("{folder}/elf.png", backup) == "/here/game/"
  })
}

test "older files above the spill line a backup up, if none is left beside it" with scenarios {
  with_project(() => {
    unpack("game/cards", :tar, ["a.txt", "b.txt"])
    expect folder_taken_for("game/cards/b.txt", "old") == "/here/game/"
  })
}

test "a backup's one folder may be part of the project" with scenarios {
  with_project(() => {
    make("saved/art/map.png", "my map")
    unpack("game", :tar)
    expect folder_taken_for("game/bow.png", "saved") == "/here/game/"
  })
}

test "the folder with most of the backup's files is taken, and a tie is refused" with scenarios {
  with_project(() => {
    make("game/art/rules.md", "how to draw")
    unpack("game/art", :tar, ["elf.png"])
    make("saved/rules.md", "either")
    expect refusal("show game/art/elf.png --backup saved").contains("fits two folders")
    make("saved/map.png", "my map")
    expect folder_taken_for("game/art/elf.png", "saved") == "/here/game/art/"
  })
}

test "a backup that doesn't fit, or has the stray, is refused" with scenarios {
  with_project(() => {
    for path in ["other.txt", "unrelated/other.txt", "closed/rules.md"] { make(path, "other") }
    set_metadata("closed", mode: 0)
    unpack("game", :tar)
    make_project("newer")
    unpack("newer", :tar)
    before = (snapshot("game"), snapshot("old"))
    for (arguments, why) in [
      ("game/README.md --backup old", "has the stray's path"),
      ("game/bow.png --backup newer", "has the stray's path"),
      ("game/bow.png --backup icons", "has none of the paths"),
      ("game/bow.png --backup unrelated", "has none of the paths"),
      ("game/bow.png --backup nothing", "no such file"),
      ("game/bow.png --backup closed", "denied"),
      ("game/bow.png --backup game", "is part of the backup"),
      ("game/bow.png --backup old --into old/aside", "inside the backup"),
    ] {
      expect refusal("lift {arguments} --yes").contains(why)
    }

    expect (snapshot("game"), snapshot("old")) == before
  })
}

test "a backup inside the project stays whole, even one made just as the spill came"
    with scenarios {
  with_project(() => {
    make_project("game/saved")
    make("game/bow.png", "picture of bow.png")
    wait(1h)
    before = snapshot("game/saved")
    report = run_command("lift game/bow.png --backup game/saved --yes").stdout
    expect listed(report, "Not looked into") == ["saved/ (it's the backup)"]
    expect snapshot("game/saved") == before and not listing("game").has("bow.png")
  })
}
