// Draws whole histories of a project, and judges each cleanup by who really made each file.
import file_details
import io
import system { FileTime }
import unix { Metadata }
import server/scenarios { main_host, run_command, wait }
import ./machine { run_with_births }
import ./paths
import ./snapshots { listing, snapshot, versions }
import ./workshop { Sweep, Thing, Tool, Truth, Workshop, note_birth }

// The owner and the bundle draw from the same few names, so that they often collide.
table Spot | path: Text {
  bow      | "bow.png"
  notes    | "notes"
  back     | "cards/back.png"
  goblin   | "cards/goblin"
  elf      | "icons/big/elf.png"
  imp      | "icons/imp.png"
  setting  | ".settings/theme"
}

// These are in every bundle, and the owner leaves them alone.
table Stray | path: Text {
  top       | "axe.png"
  inner     | "icons/orc.png"
}

table Delay | time: Duration {
  later     | 1h
  soon      | 5s
  at_once   | 700ms
}

table Gap | time: Duration {
  usual   | 1s
  wide    | 11s
}

type Step =
  | write_into(Spot)
  | write_keeping_date(Spot)
  | make(Spot, Thing)  // as an editor saves, if the name is taken
  | rename(Spot, Spot)
  | chmod(Spot)
  | sweep(Sweep)
  | lift_and_undo

type Steps = List<(Delay, Step)> where it.size <= 6

data History {
  owned: [Thing?; 7],
  bundle: [Thing?; 7],
  tool: Tool,
  swept_at_once: Sweep?,
  steps: Steps,
  stray: Stray,
  gap: Gap,
  has_clean_copy: Bool,
  kept: Spot?,
}

fn at_spots(things: [Thing?]) -> List<(Text, Thing)> {
  Spot.all.filter_map(spot => (Text(spot.path), try things[Int(spot)]))
}

fn History.owned_things(self) -> List<(Text, Thing)> {
  [(Text("rules.txt"), Thing.file)] + at_spots(@owned)
}

fn History.is_swept(self) -> Bool {
  @swept_at_once is not none or @steps.any(((_, step)) => step is :sweep(_))
}

fn History.has_undo(self) -> Bool { @steps.any(((_, step)) => step is :lift_and_undo) }

// Whether any step changes the status of the whole spill.
fn History.is_disturbed(self) -> Bool { @is_swept() or @has_undo() }

fn set_up(history: History) -> Workshop {
  bundle = Stray.all.map(stray => (Text(stray.path), Thing.file)) + at_spots(history.bundle)
  var shop = main_host().run_function(() => {
    var clean = Workshop { game: io.Folder.open_or_create("clean") }
    clean.unpack(bundle, :tar)
    var shop = Workshop { game: io.Folder.open_or_create("game") }
    note_birth(file_details.metadata_of(shop.game).inode, FileTime.of(Clock.now()))
    shop.mark("", :owners)
    for (path, thing) in history.owned_things() { shop.make(path, thing, "mine", :owners) }

    shop
  })

  wait(1h)
  main_host().run_function(() => {
    shop.unpack(bundle, history.tool)
    if history.swept_at_once is some(sweep) { shop.sweep(sweep) }
  })

  shop
}

fn Workshop.note_touch(edit self, path: Str) {
  if @truth_at(path) == :spilled { @mark(path, :touched) }
  if @truth_at(path) == :overwritten { @mark(path, :owners) }
}

// `is_close` says that no pause longer than the gap has passed since the spill.
fn take_step(edit shop: Workshop, step: Step, is_close: Bool) {
  match step {
    :write_into(spot) | :write_keeping_date(spot) => {
      before = shop.look(spot.path) else return
      if before.kind is not :file { return }

      shop.write_into(spot.path, "my drawing")
      keeps_date = step is :write_keeping_date(_)
      if keeps_date {
        file_details.set_metadata(shop.game, spot.path, modified: before.modified)
      }

      shop.note_touch(spot.path)
      if shop.truth_at(spot.path) is some(:touched | :edited_keeping_date) {
        shop.mark(spot.path, if keeps_date { :edited_keeping_date } else { :edited })
      }
    }
    :make(spot, thing) =>
      shop.make(spot.path, thing, "mine", if is_close { :unknowable } else { :owners })
    :rename(from, to) => {
      kind = shop.look(from.path)?.kind else return
      if kind is :folder
          or shop.look(to.path) is not none
          or shop.look(paths.parent(to.path)) is none {
        return
      }

      shop.game.rename_new(from.path, to.path)
      shop.note_touch(to.path)
      if shop.truth_at(to.path) == :owners and kind is :link and is_close {
        shop.mark(to.path, :unknowable)
      }
    }
    :chmod(spot) => if shop.look(spot.path)?.kind == :file {
      file_details.set_metadata(shop.game, spot.path, mode: 0o600)
      shop.note_touch(spot.path)
    }
    :sweep(sweep) => shop.sweep(sweep)
    :lift_and_undo => panic("the caller runs commands")
  }
}

type Fate = stays | goes | goes_if_emptied | either

// What the rules ask of a confirmed cleanup. NOTES.md gives the reason for each `either`.
fn fate(history: History, path: Str, kind: system.FileKind, truth: Truth) -> Fate {
  if history.kept is some(spot) and spot.path == path { return :stays }

  by_times = not history.has_clean_copy
  match truth {
    :owners | :overwritten | :edited => :stays
    :edited_keeping_date => if by_times and history.is_disturbed() { :either } else { :stays }
    :unknowable => if by_times or kind is :folder { :either } else { :stays }
    :touched => :either
    :spilled if kind is :folder => if history.has_undo() { :either } else { :goes_if_emptied }
    :spilled if kind is :link and history.is_disturbed() => :either

    // Only the top folder is sure to have something untouched beside the link.
    :spilled if kind is :link and by_times and history.tool.dates_links and path.contains("/") =>
      :either
    :spilled if by_times and history.tool is :cp_r and paths.is_hidden(path) => :either
    :spilled => :goes
  }
}

fn lift_command(history: History, present: Map<Text, Metadata>) -> Text {
  var command = "lift game/{history.stray.path} --into aside --all --gap {history.gap.time}"
  if history.has_clean_copy { command += " --bundle clean" }
  if history.kept is some(spot) and present.has(spot.path) { command += " --keep game/{spot.path}" }
  command
}

// Lifts the spill, judges what that did, and undoes it.
fn lift_and_undo(history: History, shop: Workshop) {
  before = listing("game")
  exact = snapshot("game")
  command = lift_command(history, before)
  if not history.has_clean_copy {
    expect run_command(command, input: "n\n").exit_code == 1
    expect snapshot("game") == exact
  }

  lifted = run_command("{command} --yes")
  expect lifted.exit_code == 0
  after = listing("game")
  overwrites = "{(lifted.stdout.cut_text("Probably overwritten").1 else "").cut_text("\n\n").0}\n"
  var mistakes = List<Text>()
  for path, facts in before {
    truth = shop.ledger.get(facts.inode) else Truth.spilled  // An undo makes folders anew.
    is_in_place = after.get(path)?.inode == facts.inode
    match fate(history, path, facts.kind, truth) {
      :stays => if not is_in_place { mistakes.push("{path} was {truth}, and has gone") }
      :goes => if is_in_place { mistakes.push("{path} was left behind") }
      :goes_if_emptied => if is_in_place
          and not after.any((other, _) => paths.below(other, path) is not none) {
        mistakes.push("{path}/ was left behind, empty")
      }
      :either => {}
    }

    // A later change of status wipes out the only sign that `cp -a` leaves.
    if truth is :overwritten
        and not history.is_swept()
        and not overwrites.contains("\n  {path}\n") {
      mistakes.push("{path} isn't listed as overwritten")
    }
  }

  expect mistakes == []

  undone_at = FileTime.of(Clock.now())
  expect run_command("undo aside").exit_code == 0
  expect snapshot("game") == exact
  for path, facts in listing("game") {
    if facts.kind is :folder and not after.has(path) {
      main_host().run_function(() => note_birth(facts.inode, undone_at))
    }
  }
}

// Lifts the spill with a backup of what the owner had, judges what that did, and undoes it.
fn restore_and_undo(history: History, shop: Workshop) {
  main_host().run_function(() => {
    var backup = Workshop { game: io.Folder.open_or_create("old") }
    for (path, thing) in history.owned_things() { backup.make(path, thing, "mine", :owners) }
  })

  (before, saved) = (listing("game"), listing("old"))
  exact = (snapshot("game"), snapshot("old"))
  lifted = run_command("{lift_command(history, before)} --backup old --yes")
  expect lifted.exit_code == 0
  after = listing("game")
  (present, wanted) = (versions("game"), versions("old"))
  var mistakes =
    after.keys().filter(path => not before.has(path)).map(path => "{path} has appeared")
  for path, facts in before {
    if facts.kind is :folder { continue }

    truth = shop.ledger[facts.inode]
    is_in_place = after.get(path)?.inode == facts.inode
    is_saved = saved.get(path)?.kind is some(:file | :link)
    is_restored = wanted.any(line => line.starts_with("{path} ") and present.has(line))
    if is_saved and not is_in_place and not is_restored { mistakes.push("{path} wasn't restored") }
    if not is_saved and not is_in_place and after.has(path) { mistakes.push("{path} was replaced") }

    // An overwritten file that he has renamed or given a mode since counts as his in the ledger.
    may_be_swapped = is_saved
      and history.has_clean_copy
      and history.kept?.path != path
      and exact.0.any(
        line => line.starts_with("{path} ") and line.ends_with("picture of {paths.name(path)}")
      )
    expected: Fate = match truth {
      :overwritten if may_be_swapped => :goes
      :owners if may_be_swapped and facts.kind is :file => :either
      else => fate(history, path, facts.kind, truth)
    }

    if expected is :stays and not is_in_place { mistakes.push("{path} was {truth}, and has gone") }
    if expected is :goes and is_in_place { mistakes.push("{path} was left behind") }
  }

  expect mistakes == []
  expect run_command("undo aside").exit_code == 0
  expect (snapshot("game"), snapshot("old")) == exact
}

fn play(history: History, finish: fn(History, Workshop) = lift_and_undo) {
  run_with_births(() => {
    var shop = set_up(history), is_close = true
    for (delay, step) in history.steps {
      wait(delay.time)
      is_close = is_close and delay.time <= history.gap.time
      if step is :lift_and_undo {
        lift_and_undo(history, shop)
      } else {
        main_host().run_function(() => take_step(edit shop, step, is_close))
      }
    }

    wait(1h)
    finish(history, shop)
  })
}

test "a cleanup moves what was spilled, and nothing of the owner's" (history: History)
    with scenarios {
  play(history)
}

test "with a backup, it restores what was overwritten, and nothing else" (history: History)
    with scenarios {
  play(history, restore_and_undo)
}

test "an edit stays, whichever tool spilled and whatever comes after it" with scenarios {
  change: Step = each(:write_into(:bow), :write_keeping_date(:bow))
  after_edit: Step = each(:make(:notes, :file), :sweep(:chown), :lift_and_undo)
  play(History {
    owned: [none, none, none, :link, none, none, :file],
    bundle: [:file, none, :file, none, :link, :folder, :file],
    tool: each(Tool.all),
    swept_at_once: each(none, Sweep.chown),
    steps: [(:soon, change), (:soon, after_edit)],
    stray: :top,
    gap: each(Gap.all),
    has_clean_copy: each(false, true),
    kept: none,
  })
}
