import ./entries { Tree }
import ./samples { file, folder, unpacking }

fn replaced(owners: [Text], spilled: [Text]) -> List<Replacement> {
  entries = [folder("cards", 10_000), folder("icons", 50_000)]
    + owners.map(path => file(path, 10_000))
    + spilled.map(path => file(path, 50_500, modified: 7))
  find(plans.make_plan(Tree { entries }, unpacking(), _ => :unknown))
}

test "an older backup shows that the name was in use" {
  backup = each("cards/elf.svg~", "cards/.elf.svg.swp", "cards/elf.svg.bak")
  expect replaced([backup], ["cards/elf.svg", "elf.svg"])
    == [Replacement { path: "cards/elf.svg", clue: :leftover(backup) }]
}

test "a usual name counts only in a folder of the owner's" {
  name = each("README.md", "Makefile", ".gitignore")
  expect replaced([], [name, "icons/{name}"]) == [Replacement { path: name, clue: :usual_name }]
}

test "a few files among the owner's of the same type are pointed out, but not a flood" {
  owners: List<Text> = ["cards/elf.txt", "logo.png"]
  expect replaced(owners, ["cards/orc.TXT", "cards/orc.png", "a.png", "b.png"])
    == [Replacement { path: "cards/orc.TXT", clue: :among_kin }]

  many = List.filled_by(11, index => "{index}.png")
  expect replaced(many.map(name => "mine-{name}"), many[..10]).size == 10
  expect replaced(many.map(name => "mine-{name}"), many).is_empty()
}

test "a README that the owner keeps is still pointed out" {
  tree = Tree { entries: [file("README.md", 50_500, modified: 7)] }
  var plan = plans.make_plan(tree, unpacking(), _ => :unknown)
  plan.keep("README.md")
  expect find(plan) == [Replacement { path: "README.md", clue: :usual_name }]
}

type Afterward = left_alone | kept | edited | chmodded

const spilled_names: [Text; 5] = ["README.md", "a.png", "b.png", "cards/elf.svg", "cards/orc.txt"]

test "nothing that the owner does with the spilled files changes the guesses" (
  afterward: [Afterward; 5],
  has_clean_copy: Bool,
) {
  owners: List<Text> = ["logo.png", "cards/elf.svg~", "cards/imp.txt"]
  var entries = [folder("cards", 10_000)] + owners.map(path => file(path, 10_000))
  for index, path in spilled_names {
    entries.push(match afterward[index] {
      :left_alone | :kept => file(path, 50_500, modified: 7)
      :edited => file(path, 50_500, modified: 70_000)
      :chmodded => file(path, 50_500, modified: 7, changed: 70_000)
    })
  }

  var plan = plans.make_plan(Tree { entries }, unpacking(), entry => {
    if not has_clean_copy { return :unknown }
    if owners.has(entry.path) { return :absent }
    if entry.modified() == samples.at(70_000) { :different } else { :same }
  })

  for index, path in spilled_names {
    if afterward[index] is :kept { plan.keep(path) }
  }

  expect find(plan) == replaced(owners, spilled_names)
}
