// Restores overwritten files from a backup, and undoes that.
import server/scenarios { main_host, read_file, remove_file, run_command, wait }
import ./machine { make, set_metadata, unpack, write_into }
import ./output { listed, refusal }
import ./paths
import ./sample_project { icon_files, in_2020, with_project }
import ./snapshots { listing, snapshot, versions }

const lift = "lift game/bow.png --bundle icons --backup old"
const to_restore = "Overwritten, to restore from your backup"
const set_aside = "Your versions from the backup are now in /here/game-spill/"
const my_versions: List<Text> = ["README.md 0600 my README.md", "art/axe.png 0644 my art/axe.png"]

fn after_tar(scene: fn()) {
  with_project(() => {
    unpack("game", :tar, icon_files)
    scene()
  })
}

test "what the spill replaced is listed, and comes back with its mode and date" with scenarios {
  after_tar(() => {
    before = (snapshot("game"), snapshot("old"))
    shown = run_command("show game/bow.png --bundle icons --backup old").stdout
    expect listed(shown, to_restore) == [
      "README.md (yours is from 2020-05-20 18:40:00)",
      "art/axe.png (yours is from 2027-03-01 10:00:00)",
    ]

    expect not shown.contains("Possibly overwritten") and snapshot("game") == before.0

    lifted = run_command(lift)
    expect lifted.exit_code == 0 and lifted.stdout == shown + """

      Moved 5 files to /here/game-spill/ and removed 1 emptied folder.
      Restored 2 files from your backup.
      To take it back: unspill undo /here/game-spill

      """
    expect versions("game") == versions("old") and snapshot("old") == before.1
    expect listing("game")["README.md"].modified == in_2020
    expect listing("game-spill").keys().filter(path => path.starts_with(".")) == [records.file_name]
  })
}

test "with no clean copy, a restore takes a yes" with scenarios {
  after_tar(() => {
    before = snapshot("game")
    expect run_command("lift game/bow.png --backup old", input: "n\n").exit_code == 1
    expect snapshot("game") == before
    expect run_command("lift game/bow.png --backup old", input: "y\n").exit_code == 0
    expect versions("game") == versions("old")
  })
}

test "the list of files to restore is never cut short" with scenarios {
  with_project(() => {
    names = List.filled_by(20, index => "new/{index}.png")
    for name in names { make("old/{name}", "mine") }
    unpack("game", :tar, names + ["bow.png"])
    lifted = run_command("lift game/bow.png --backup old --yes")
    expect lifted.exit_code == 0 and listed(lifted.stdout, to_restore).size == 20
    expect versions("game") == versions("old")
  })
}

test "a link is restored as a link, and nothing is read through one" with scenarios {
  with_project(() => {
    for top in ["game", "old"] { make("{top}/art/logo.png", "../rules.md", :link) }
    make("old/art/more", "../cards", :link)
    unpack("game/art", :tar, ["axe.png", "elf.png", "logo.png", "more/a.txt"])
    before = snapshot("game")
    lifted = run_command("lift game/art/elf.png --backup old --yes --into aside")
    expect lifted.exit_code == 0 and lifted.stdout.contains("Restored 2 files")
    expect versions("game") == versions("old").filter(line => not line.starts_with("art/more"))
    expect listing("game")["art/logo.png"].modified == listing("old")["art/logo.png"].modified
    expect run_command("undo aside").exit_code == 0 and snapshot("game") == before
    expect versions("aside") == ["axe.png 0644 my art/axe.png", "logo.png -> ../rules.md"]
  })
}

test "if a copy can't be made, the bundle's file stays" with scenarios {
  after_tar(() => {
    (closed, stuck, restored) =
      each(("README.md", "README.md", "art/axe.png"), ("art", "art/axe.png", "README.md"))
    set_metadata("old/{closed}", mode: 0)
    before = snapshot("game")
    lifted = run_command(lift)
    expect lifted.exit_code == 1
    expect lifted.stdout.contains("Moved 4 files") and lifted.stdout.contains("Restored 1 file ")
    expect listed(lifted.stdout, "Left undone")
      == ["{stuck}: yours couldn't be copied from the backup: access is denied"]
    expect read_file("game/{stuck}") == "picture of {paths.name(stuck)}"
    expect read_file("game/{restored}") == "my {restored}"
    expect run_command("undo game-spill").exit_code == 0 and snapshot("game") == before
  })
}

test "an undo needs no backup, and leaves my copies in the lifted folder" with scenarios {
  after_tar(() => {
    before = snapshot("game")
    expect run_command(lift).exit_code == 0
    main_host().run_function(() => io.remove_tree("old"))
    wait(1h)
    undone = run_command("undo game-spill")
    expect undone.exit_code == 0 and undone.stdout.starts_with("Put 5 files back")
    expect listed(undone.stdout, set_aside) == ["README.md", "art/axe.png"]
    expect snapshot("game") == before
    expect versions("game-spill") == my_versions and listing("game-spill").size == 4
  })
}

type Change = edited | edited_keeping_date | saved_anew | chmodded

test "a restored file that I've changed stays, until I clear the way" with scenarios {
  after_tar(() => {
    expect run_command(lift).exit_code == 0
    wait(1h)
    match each(Change.all) {
      :edited => write_into("game/README.md", "edited")
      :edited_keeping_date => {
        write_into("game/README.md", "MY README.md")
        set_metadata("game/README.md", date: in_2020)
      }
      :saved_anew => make("game/README.md", "edited")
      :chmodded => set_metadata("game/README.md", mode: 0o640)
    }

    changed = (listing("game")["README.md"].inode, read_file("game/README.md"))
    undone = run_command("undo game-spill")
    expect undone.exit_code == 1 and undone.stdout.starts_with("Put 4 files back")
    expect listed(undone.stdout, "Not put back") == ["README.md: it already exists"]
    expect (listing("game")["README.md"].inode, read_file("game/README.md")) == changed

    // My other copy is in the lifted folder by now, and isn't taken for the bundle's.
    remove_file("game/README.md")
    again = run_command("undo game-spill")
    expect again.exit_code == 0 and listed(again.stdout, set_aside) == ["art/axe.png"]
    expect read_file("game/README.md") == "picture of README.md"
    expect read_file("game/art/axe.png") == "picture of axe.png"
    expect versions("game-spill") == my_versions[1..]
  })
}

test "a restored file stays if the bundle's version is gone" with scenarios {
  after_tar(() => {
    expect run_command(lift).exit_code == 0
    remove_file("game-spill/README.md")
    undone = run_command("undo game-spill")
    expect undone.exit_code == 1 and read_file("game/README.md") == "my README.md"
    expect listed(undone.stdout, "Not as it was")
      == ["README.md: the bundle's version is gone, so yours stays"]
  })
}

test "a bundle's file isn't taken for a draft" with scenarios {
  with_project(() => {
    unpack("game", :tar, ["{records.drafts_folder(1)}/0", "README.md", "bow.png"])
    before = snapshot("game")
    expect run_command("lift game/bow.png --backup old --yes").exit_code == 0
    expect versions("game") == versions("old")
    expect run_command("undo game-spill").exit_code == 0 and snapshot("game") == before
  })
}

test "a record from before there were backups can still be undone, with --in" with scenarios {
  after_tar(() => {
    before = snapshot("game")
    expect run_command("lift game/bow.png --bundle icons").exit_code == 0
    path = "game-spill/{records.file_name}"
    (old_fields, some(_)) = (read_file(path) else "").cut_text(`,"copies":`) else panic("no copies")
    write_into(path, old_fields + "}")
    expect refusal("undo game-spill").contains("--in")
    expect run_command("undo game-spill --in game").exit_code == 0 and snapshot("game") == before
  })
}

const probably = "Probably overwritten"

test "a file of mine that cp wrote into is swapped only on a yes" with scenarios {
  with_project(() => {
    unpack("game", each(:cp_r, :cp_a), icon_files)
    before = snapshot("game")
    is_confirmed = each(false, true)
    lifted = run_command(lift, input: if is_confirmed { "y\n" } else { "n\n" })
    expect listed(lifted.stdout, "To move if you confirm") == ["README.md", "art/axe.png"]
    expect listed(lifted.stdout, to_restore).size == 2 and listed(lifted.stdout, probably) == []
    if is_confirmed {
      expect lifted.exit_code == 0 and lifted.stdout.contains("Moved 5 files")
      expect versions("game") == versions("old")
    } else {
      expect lifted.exit_code == 1 and lifted.stdout.contains("Moved 3 files")
      expect lifted.stdout.contains("Restored 0 files")
      expect read_file("game/README.md") == "picture of README.md"
    }

    expect run_command("undo game-spill").exit_code == 0 and snapshot("game") == before
  })
}

test "with no clean copy, it stays" with scenarios {
  with_project(() => {
    unpack("game", each(:cp_r, :cp_a), icon_files)
    lifted = run_command("lift game/bow.png --backup old --yes")
    expect lifted.exit_code == 0 and lifted.stdout.contains("Moved 3 files")
    expect listed(lifted.stdout, probably) == ["README.md", "art/axe.png"]
    expect not lifted.stdout.contains("\nOverwritten")
    expect read_file("game/README.md") == "picture of README.md"
  })
}

test "so it does if I've edited or kept it" with scenarios {
  with_project(() => {
    unpack("game", each(:cp_r, :cp_a), icon_files)
    write_into("game/README.md", "edited")
    lifted = run_command("{lift} --keep game/art --yes")
    expect lifted.exit_code == 0 and lifted.stdout.contains("Restored 0 files")
    expect listed(lifted.stdout, probably) == ["README.md"]
    expect listed(lifted.stdout, "Overwritten, but staying") == ["README.md", "art/axe.png"]
    expect read_file("game/README.md") == "edited"
    expect read_file("game/art/axe.png") == "picture of axe.png"
  })
}

test "a file that had the bundle's contents before the spill isn't swapped" with scenarios {
  with_project(() => {
    make("game/README.md", "picture of README.md")
    unpack("game", :cp_r, ["bow.png"])
    expect run_command("{lift} --yes").stdout.contains("Restored 0 files")
    expect read_file("game/README.md") == "picture of README.md"
  })
}
