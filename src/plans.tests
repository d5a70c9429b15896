import ./samples { file, folder, unpacking }

fn spilled(path: Str) -> Entry { file(path, 50_500, modified: 7) }

// The clean copy has nothing at the path `lacked`.
fn selected(tree: Tree, likeness: Likeness, is_confirmed: Bool, lacked: Str = "") -> Text {
  plan =
    make_plan(tree, unpacking(), entry => if entry.path == lacked { :absent } else { likeness })
  selection = plan.select(is_confirmed)
  (selection.files.map(each => each.path) + selection.folders.map(each => "{each.path}/")).join(" ")
}

fn project() -> Tree {
  Tree {
    entries: [
      folder("cards", 10_000, changed: 50_500),
      spilled("cards/back.png"),
      folder("icons", 50_000),
      folder("icons/empty", 50_000),
      folder("icons/large", 50_000),
      spilled("icons/large/axe.png"),
      folder("icons/small", 50_000, changed: 70_000),
      spilled("icons/small/axe.png"),
      file("icons/small/mine.png", 70_000),
      file("rules.txt", 10_000),
    ],
  }
}

const whole_cleanup =
  "cards/back.png icons/large/axe.png icons/small/axe.png icons/empty/ icons/large/"

test "the owner's folders stay, and so do new ones that he has used" {
  expect selected(project(), :unknown, true) == whole_cleanup
}

test "only what a clean copy confirms is selected without asking" {
  expect selected(project(), :unknown, false) == ""
  expect selected(project(), :same, false, lacked: "icons/small/mine.png") == whole_cleanup
}

test "and not even that, if a later file matches it too" {
  expect selected(project(), :same, false) == ""
  expect selected(project(), :same, true) == whole_cleanup
}

test "a folder that couldn't be read stays, with those above it" {
  tree = Tree {
    entries: [folder("a", 50_000), folder("a/b", 50_000)],
    unexplored: Map.of_pairs([("a/b", "denied")]),
  }

  expect selected(tree, :unknown, true) == ""
}

test "what git wrote during a copy stays, but a hidden folder of the bundle's goes" {
  tree = Tree {
    entries: [
      folder(".git", 10_000),
      folder(".git/refs", 50_500),
      file(".git/refs/main", 50_500),
      folder(".thumbnails", 50_500),
      file(".thumbnails/axe", 50_500),
    ],
  }

  plan = make_plan(tree, Spill { ..unpacking(), has_old_dates: false }, _ => :unknown)
  expect plan.select(true).files.map(each => each.path) == [".thumbnails/axe"]
}

test "a link with an old date moves only from beside something untouched, or from a new folder" {
  var tree = Tree {
    entries: [
      folder("cards", 10_000, changed: 50_500),
      file("cards/goblin.txt", 10_000, changed: each(49_000, 50_500, 70_000)),
      folder("icons", 50_000),
      file("rules.txt", 10_000),
    ],
  }

  for path in ["link", "cards/link", "icons/link"] {
    tree.entries.push(Entry { ..spilled(path), kind: :link, born: none })
  }

  expect selected(tree, :unknown, true) == "link icons/link icons/"
}

table Age | born: Int {
  earlier | 10_000
  spill   | 50_500
  later   | 70_000
}

test "a selected folder holds nothing that stays" (ages: [Age; 7], is_confirmed: Bool) {
  var tree = Tree { entries: [] }
  for index, path in ["a", "a/b", "a/b/f", "a/f", "ab", "ab/c", "ab/f"] {
    born = ages[index].born
    tree.entries.push(if path.ends_with("f") { file(path, born, 7) } else { folder(path, born) })
  }

  selection = make_plan(tree, unpacking(), _ => :same).select(is_confirmed)
  has_later_file =
    tree.entries.any(each => not each.is_folder() and each.arrived() > samples.at(51_000))
  for entry in tree.entries.filter(each => each.is_folder()) {
    is_all_spilled = tree.entries.all(each => {
      not "{each.path}/".starts_with("{entry.path}/") or each.arrived() == samples.at(50_500)
    })

    expect selection.folders.has(entry) == (is_all_spilled and (is_confirmed or not has_later_file))
  }
}
