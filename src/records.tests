// Undoes from records that a stranger has forged, and checks that nothing gets out.
import server/scenarios { read_file, run_command, wait }
import ./machine { make, unpack }
import ./output { refusal }
import ./paths
import ./sample_project { icon_files, with_project }
import ./saved_records
import ./snapshots { listing, snapshot }

// The folder that the forged record lands in. A real lift has filled game/cards/.
table Place | path: Text {
  top       | "game"
  inner     | "game/art"
  lifted    | "game/cards"
}

// The folder that it says was cleaned. Each `out` is a link of the bundle's to elsewhere/.
table Aim | path: Text        | folder: Text {
  project | "/here/game"      | "game"
  beside  | "/here/elsewhere" | "elsewhere"
  above   | "/here"           | "."
  linked  | "/here/game/out"  | "elsewhere"
}

// What it lists as a lifted file and as a removed folder.
table Name | path: Text {
  plain    | "planted"
  nested   | "elsewhere/planted"
  linked   | "out/planted"
  climbing | "../elsewhere/planted"
  absolute | "/here/elsewhere/planted"
  empty    | ""
}

// The stranger has seen the real lift's record, and may guess any folder's inode.
data Forgery { place: Place, aim: Aim, file: Name, folder: Name?, guesses_inodes: Bool }

fn inode_of(folder: Str) -> Int { listing(folder)[""].inode }

fn forge(forgery: Forgery, real: Text) -> Text {
  seen = saved_records.decode(real)
  folders = forgery.folder.map(name => FolderState { ..seen.folders[0], path: name.path })
  forged = saved_records.encode(Record {
    ..seen,
    root: forgery.aim.path,
    files: [forgery.file.path],
    folders: if folders is some(folder) { [folder] } else { [] },
  })

  if not forgery.guesses_inodes { return forged }
  forged
    .replace("inode\":{inode_of("game/cards")},", "inode\":{inode_of(forgery.place.path)},")
    .replace("root_inode\":{inode_of("game")},", "root_inode\":{inode_of(forgery.aim.folder)},")
}

fn after_planting(forgery: Forgery, scene: fn()) {
  with_project(() => {
    for folder in ["elsewhere", "given"] { make("{folder}/notes.txt", "mine") }
    unpack("game", :tar, ["bow.png"])
    expect run_command("lift game/bow.png --yes --into game/cards").exit_code == 0
    wait(1h)

    place = forgery.place.path
    real = read_file("game/cards/{file_name}") else panic("the lift saved a record")
    make("{place}/{file_name}", forge(forgery, real))
    for path in ["planted", "elsewhere/planted", "out/planted"] { make("{place}/{path}", "his") }
    for folder in ["game", "given"] {
      if folder != place { make("{folder}/out", "/here/elsewhere", :link) }
    }

    scene()
  })
}

fn outside(folders: [Text]) -> List<Text> {
  snapshot(".").filter(line => not folders.any(top => paths.is_within(line.cut(' ').0, top)))
}

test "no record makes an undo reach outside the folder that I cleaned" (forgery: Forgery)
    with scenarios {
  after_planting(forgery, () => {
    before = (snapshot("."), outside(["game"]))
    undone = run_command("undo {forgery.place.path}")
    expect outside(["game"]) == before.1
    if forgery.place is not :lifted or forgery.aim is not :project {
      expect undone.exit_code == 2 and undone.stderr.contains("--in")
      expect snapshot(".") == before.0
    }
  })
}

test "with --in, only that folder and the lifted one change" (forgery: Forgery) with scenarios {
  after_planting(forgery, () => {
    before = outside(["given", forgery.place.path])
    _ = run_command("undo {forgery.place.path} --in given")
    expect outside(["given", forgery.place.path]) == before
  })
}

test "a stray that's refused because of a record is told which, whatever that is" with scenarios {
  with_project(() => {
    unpack("game", :tar, icon_files)
    folder = each("game", "game/big")
    make("{folder}/{file_name}", "nowhere", each(:file, :link, :folder))
    why = refusal("{each("show", "lift")} game/big/orc.png {each("--bundle icons", "--in game")}")
    expect why.contains("/here/{folder}/{file_name}; deleting that file gives up the undo")
    expect refusal("undo {folder}").contains("--in")
  })
}
