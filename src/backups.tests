import file_details
import server/scenarios { main_host, read_file, remove_file, run_command, wait }
import ./machine { make, set_metadata, unpack, write_into }
import ./main
import ./output { listed, listed_paths, refusal }
import ./sample_project { icon_files, make_project, my_files, with_project }
import ./snapshots { listing, snapshot }
import ./workshop

fn folder_taken_for(stray: Str, backup: Str) -> Text {
  report = run_command("show {stray} --backup {backup}").stdout
  (report.cut_text("\nThe backup is of ").1 else "").cut_text(".\n").0
}

test "a backup is of the folder that was spilled into or one above, wrapped or not" with scenarios {
  with_project(() => {
    // A wrapper may have the name of the project, or of a copy that's still beside it.
    (backup, wrapper) = each(("old", "old"), ("saved", "saved/game"), ("saved", "saved/old"))
    make_project(wrapper)
    folder = each("game", "game/art", "game/made/since")
    make("{folder}/younger.txt", "mine")
    unpack(folder, :tar, ["elf.png"])
    expect folder_taken_for("{folder}/elf.png", backup) == "/here/game/"
  })
}

test "older files above the spill line a backup up, if none is left beside it" with scenarios {
  with_project(() => {
    unpack("game/cards", :tar, ["a.txt", "b.txt"])
    expect folder_taken_for("game/cards/b.txt", "old") == "/here/game/"
  })
}

test "a backup's one folder may be part of the project" with scenarios {
  with_project(() => {
    make("saved/art/map.png", "my map")
    unpack("game", :tar, icon_files)
    expect folder_taken_for("game/bow.png", "saved") == "/here/game/"
  })
}

test "the folder with most of the backup's files is taken, and a tie is refused" with scenarios {
  with_project(() => {
    make("game/art/rules.md", "how to draw")
    unpack("game/art", :tar, ["elf.png"])
    make("saved/rules.md", "either")
    expect refusal("show game/art/elf.png --backup saved").contains("fits two folders")
    make("saved/map.png", "my map")
    expect folder_taken_for("game/art/elf.png", "saved") == "/here/game/art/"
  })
}

test "a backup of one folder isn't taken for an expansion that has that folder too" with scenarios {
  with_project(() => {
    for path in ["saved/art/map.png", "saved/art/axe.png", "game/expansion/art/map.png"] {
      make(path, "mine")
    }

    unpack("game/expansion", :tar, ["art/axe.png", "elf.png"])
    expect refusal("show game/expansion/elf.png --backup saved").contains("is unclear")
  })
}

test "a backup that doesn't fit, or has the stray, is refused" with scenarios {
  with_project(() => {
    for path in ["other.txt", "unrelated/other.txt", "closed/rules.md"] { make(path, "other") }
    set_metadata("closed", mode: 0)
    unpack("game", :tar, icon_files)
    make_project("newer")
    unpack("newer", :tar, icon_files)
    before = (snapshot("game"), snapshot("old"))
    for (arguments, why) in [
      ("game/README.md --backup old", "has the stray's path"),
      ("game/bow.png --backup newer", "has the stray's path"),
      ("game/bow.png --backup icons", "has none of the paths"),
      ("game/bow.png --backup unrelated", "has none of the paths"),
      ("game/bow.png --backup nothing", "no such file"),
      ("game/bow.png --backup closed", "denied"),
      ("game/bow.png --backup game", "is part of the backup"),
      ("game/bow.png --backup old --into old/aside", "inside the backup"),
    ] {
      expect refusal("lift {arguments} --yes").contains(why)
    }

    expect (snapshot("game"), snapshot("old")) == before
  })
}

test "a backup inside the project stays whole, even one made just as the spill came"
    with scenarios {
  with_project(() => {
    make_project("game/saved")
    make("game/bow.png", "picture of bow.png")
    wait(1h)
    before = snapshot("game/saved")
    report = run_command("lift game/bow.png --backup game/saved --yes").stdout
    expect listed(report, "Not looked into") == ["saved/ (it's the backup)"]
    expect snapshot("game/saved") == before and not listing("game").has("bow.png")
  })
}

const same = "Staying, the same as in your backup"
const staying = "Overwritten, but staying; yours is in the backup"

test "a file that's the same as in the backup stays, and isn't called overwritten" with scenarios {
  with_project(() => {
    tool = each(workshop.Tool.all)
    unpack("game", tool, icon_files)
    before = listing("game")["LICENSE"]
    lifted = run_command("lift game/bow.png --backup old --yes {each("", "--bundle icons")}")
    expect lifted.exit_code == 0 and listing("game")["LICENSE"].inode == before.inode
    if tool.writes_in_place {
      expect not lifted.stdout.contains("LICENSE")
    } else {
      expect listed(lifted.stdout, same) == ["LICENSE"]
      expect lifted.stdout.count("LICENSE") == 1
    }
  })
}

test "what I've edited or kept stays, and what I changed myself is left alone" with scenarios {
  with_project(() => {
    unpack("game", :tar, icon_files)
    if each(false, true) {
      make("game/README.md", "edited")
    } else {
      write_into("game/README.md", "edited")
    }

    write_into("game/rules.md", "edited")
    remove_file("game/cards/a.txt")
    lifted = run_command("lift game/bow.png --bundle icons --backup old --keep game/art/axe.png")
    expect lifted.exit_code == 0 and lifted.stdout.contains("Moved 3 files")
    expect listed(lifted.stdout, staying) == ["README.md", "art/axe.png"]
    expect read_file("game/README.md") == "edited" and read_file("game/rules.md") == "edited"
    expect read_file("game/art/axe.png") == "picture of axe.png"
    expect read_file("game/cards/a.txt") is none
  })
}

test "a kept file that's the same as in the backup is listed as kept" with scenarios {
  with_project(() => {
    unpack("game", :tar, icon_files)
    report = run_command("show game/bow.png --backup old --keep game/LICENSE").stdout
    expect listed(report, "Staying, as you asked") == ["LICENSE"]
    expect listed(report, same) == [] and listed(report, staying) == []
  })
}

test "the only guess that's left is a leftover of a file that the backup lacks" with scenarios {
  with_project(() => {
    for path in ["game/README.md~", "game/bow.png~"] { make(path, "my draft") }
    unpack("game", :tar, icon_files)
    expect listed(run_command("show game/bow.png").stdout, "Possibly overwritten").size == 5
    expect listed(run_command("show game/bow.png --backup old").stdout, "Possibly overwritten")
      == ["bow.png (your bow.png~ is older than the spill)"]
  })
}

const common_names: [Text; 4] = ["README.md", "rules.md", "art/map.png", "art/expansion"]

// Which of game/, game/expansion/ and the bundle have a name. I may delete mine after the backup.
data Holders { game: Bool, expansion: Bool, bundle: Bool, is_deleted: Bool }

type Subject = game_before_expansion | game | expansion

data Nesting { names: [Holders; 4], subject: Subject, is_wrapped: Bool }

// Each file's contents say which folder it's from. Returns the paths that the backup has.
fn make_nested(nesting: Nesting) -> List<Text> {
  var mine = List<Text>()
  for folder in ["game", "game/expansion"] {
    wait(1h)
    make(folder, "", :folder)
    for index, name in common_names {
      holders = nesting.names[index]
      if not (if folder == "game" { holders.game } else { holders.expansion }) { continue }

      make("{folder}/{name}", "my {folder}/{name}")
      mine.push("{folder}/{name}")
    }
  }

  top = if nesting.is_wrapped { "saved/copy" } else { "saved" }
  make(top, "", :folder)
  if nesting.subject is :game { make("{top}/expansion", "", :folder) }
  saved = mine.filter(path => match nesting.subject {
    :game => true
    :game_before_expansion => not paths.is_within(path, "game/expansion")
    :expansion => paths.is_within(path, "game/expansion")
  })

  base = if nesting.subject is :expansion { "game/expansion" } else { "game" }
  for path in saved { make("{top}{path.trim_prefix(base)}", "my {path}") }
  saved
}

test "whichever folder a backup is of, it's refused or gives me back my own files" (
  nesting: Nesting,
) with scenarios {
  with_project(() => {
    main_host().run_function(() => io.remove_tree("game"))
    saved = make_nested(nesting)
    var bundle: List<Text> = ["bow.png"]
    for index, name in common_names {
      holders = nesting.names[index]
      if holders.expansion and holders.is_deleted { remove_file("game/expansion/{name}") }
      if holders.bundle { bundle.push(name) }
    }

    unpack("game/expansion", :tar, bundle)
    before = snapshot("game")
    lifted = run_command(
      "lift game/expansion/bow.png --in game/expansion --backup saved --yes --into aside"
    )
    if lifted.exit_code == 2 {
      expect snapshot("game") == before
      expect nesting.subject is not :game or not nesting.names.any(each => each.game)
      return
    }

    for path in bundle.map(name => "game/expansion/{name}") {
      expected: Text? = if saved.has(path) { "my {path}" } else { none }
      expect read_file(path) == expected
    }
  })
}

fn link_into_backup(name: Str) {
  main_host().run_function(() => {
    file_details.make_hard_link_in(io.Folder.open_to_edit("/here"), "game/{name}", "old/{name}")
  })
}

// With no birth times, a file that cp wrote into looks like one that it made.
test "a file that looks new stays, with a warning, if the backup has a second name for it"
    with scenarios {
  scenarios.run(main.main, autostart: false, () => {
    make_project("game")
    make("old/rules.md", "my rules.md")
    link_into_backup("README.md")
    unpack("game", :cp_r, ["README.md", "bow.png"])
    lifted = run_command("lift game/bow.png --backup old --yes")
    expect lifted.exit_code == 0 and lifted.stdout.contains("Moved 1 file ")
    expect listed(lifted.stdout, "Possibly overwritten")
      == ["README.md (the backup has only a second name for it)"]
  })
}

// What the backup has for a file of mine.
type Saved = nothing | separate_copy | second_name | bundles_version

test "a backup takes no file off the list of overwrites, but by a separate copy that's the same" (
  kinds: [Saved; 3],
  tool: workshop.Tool,
  has_clean_copy: Bool,
  keeps_art: Bool,
) with scenarios {
  with_project(() => {
    names = my_files[..3]
    for index, name in names {
      if kinds[index] is not :separate_copy { remove_file("old/{name}") }
      if kinds[index] is :bundles_version { make("old/{name}", "picture of {paths.name(name)}") }
      if kinds[index] is :second_name { link_into_backup(name) }
    }

    unpack("game", tool, icon_files)
    var command = "show game/bow.png"
    if has_clean_copy { command += " --bundle icons" }
    if keeps_art { command += " --keep game/art" }
    report = run_command("{command} --backup old").stdout
    warned = ["Probably overwritten", staying, "Overwritten, to restore"].flat_map(
      heading => listed_paths(report, heading)
    )
    for name in listed(run_command(command).stdout, "Probably overwritten") {
      is_separate = listing("old").get(name)?.inode != listing("game")[name].inode
      is_unchanged = is_separate and read_file("old/{name}") == read_file("game/{name}")
      expect warned.has(name) != is_unchanged
    }
  })
}
