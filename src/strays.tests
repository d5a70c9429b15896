// Points to any of the bundle's files, with a clean copy, after more has happened to them.
import io
import system { FileTime }
import server/scenarios { CommandResult, main_host, run_command, wait }
import ./machine { run_with_births }
import ./snapshots { listing }
import ./workshop { Thing, Tool, Workshop }

table Name | path: Text {
  readme   | "README.md"
  license  | "LICENSE"
  axe      | "axe.png"
  elf      | "big/elf.png"
  orc      | "big/orc.png"
}

// Whether the owner had a file of that name, and whether it was born with the rest of his project.
type Before = lacked | from_the_start | added_alone

type Step =
  | spill_again
  | touch(Name)
  | backdate(Name)
  | write_into(Name)
  | save(Name)  // as an editor does, by putting a new file in its place
  | delete(Name)
  | chmod_all

type Steps = List<Step> where it.size <= 5

data Story {
  before: [Before; 5] = [:from_the_start, :lacked, :lacked, :lacked, :lacked],
  tool: Tool,
  is_dated_ahead: Bool = false,  // the bundle's dates are still to come when it's first spilled
  steps: Steps,
  is_busy: Bool = false,  // a program of the owner's saves a new file along with each step
}

fn bundle() -> List<(Text, Thing)> { Name.all.map(name => (Text(name.path), Thing.file)) }

fn take_step(edit shop: Workshop, step: Step, tool: Tool) {
  match step {
    :spill_again => shop.unpack(bundle(), tool)
    :touch(name) => if shop.look(name.path) is not none {
      shop.write_into(name.path, shop.game.read_text(name.path))
    }
    :backdate(name) => if shop.look(name.path) is not none { shop.backdate(name.path) }
    :write_into(name) => if shop.look(name.path) is not none {
      shop.write_into(name.path, "my drawing")
    }
    :save(name) => shop.make(name.path, :file, "my drawing", :owners)
    :delete(name) => shop.game.remove(name.path)
    :chmod_all => shop.sweep(:chmod)
  }
}

// Three seconds pass between steps.
fn tell(story: Story) {
  var shop = main_host().run_function(() => {
    var clean = Workshop { game: io.Folder.open_or_create("clean") }
    clean.unpack(bundle(), :tar)
    var shop = Workshop { game: io.Folder.open_or_create("game") }
    for path in ["rules.md", "cards/a.txt"] { shop.make(path, :file, "mine", :owners) }
    shop
  })

  for moment in [Before.from_the_start, Before.added_alone] {
    for name in Name.all.filter(each => story.before[Int(each)] == moment) {
      if moment is :added_alone { wait(3s) }
      main_host().run_function(() => shop.make(name.path, :file, "mine", :owners))
    }
  }

  wait(3s)
  if story.is_dated_ahead { shop.date = FileTime.of(Clock.now() + 2s) }
  main_host().run_function(() => shop.unpack(bundle(), story.tool))
  for index, step in story.steps {
    wait(3s)
    main_host().run_function(() => {
      take_step(edit shop, step, story.tool)
      if story.is_busy { shop.make("autosave{index}", :file, "mine", :owners) }
    })
  }

  wait(3s)
}

// Passes `check` the lift's result, and the files that it moved.
fn lift_after(story: Story, stray: Name, says_yes: Bool, check: fn(CommandResult, List<Text>)) {
  run_with_births(() => {
    tell(story)
    before = listing("game")
    command = "lift game/{stray.path} --bundle clean --into aside"
    result = run_command(command, input: if says_yes { "y\n" } else { "n\n" })
    after = listing("game")
    check(result, before.keys().filter(path => before[path].kind is :file and not after.has(path)))
  })
}

test "the owner's README stays if he points to it after cp -a has been run twice" with scenarios {
  lift_after(Story { tool: :cp_a, steps: [:spill_again] }, :readme, true, (result, moved) => {
    expect moved == [] and result.exit_code == 2
  })
}

// Whether the file that had this name after the first spill still has it.
fn Story.still_has(self, name: Name) -> Bool {
  not @steps.any(step => {
    step == :save(name)
      or step == :delete(name)
      or (step is :spill_again and not @tool.writes_in_place)
  })
}

fn Story.is_edited(self, name: Name) -> Bool {
  @steps.last_where(step => step == :spill_again or step == :write_into(name)) == :write_into(name)
}

fn Story.is_his(self, name: Name) -> Bool {
  @before[Int(name)] is not :lacked and @tool.writes_in_place and @still_has(name)
}

fn Story.is_touched(self, name: Name) -> Bool {
  @steps.any(step => {
    step == :touch(name) or step == :backdate(name) or step is :spill_again | :chmod_all
  })
}

// Whether a file that the spill added is left to tell by. NOTES.md gives the limit.
fn Story.has_witness(self) -> Bool {
  // Only an old date on each of them hides that cp -r wrote into several of his files.
  backdated = Name.all.count(name => @is_his(name) and @steps.has(:backdate(name)))
  if backdated > 1 and not @tool.dates_files { return false }

  has_old_dates = @tool.dates_files or backdated > 0
  Name.all.any(name => {
    not @is_his(name) and @still_has(name) and not (has_old_dates and @is_edited(name))
  })
}

fn check_his_files_stay(story: Story) {
  says_yes = each(false, true)
  lift_after(story, each(Name.all), says_yes, (_, moved) => {
    may_move = Name.all.filter(name => {
      not story.is_his(name) or (says_yes and not story.has_witness())
    })

    expect moved.filter(path => not may_move.any(name => name.path == path)) == []
  })
}

test "what the owner had before the spill stays, whichever file he points to" (story: Story)
    with scenarios {
  check_his_files_stay(story)
}

test "so it does if he had one of the names, all but one, or all" with scenarios {
  check_his_files_stay(Story {
    before: each(
      [Before.added_alone, :lacked, :lacked, :lacked, :lacked],
      [Before.from_the_start, :from_the_start, :lacked, :from_the_start, :from_the_start],
      [Before.from_the_start; 5],
    ),
    tool: each(:cp_r, :cp_a),
    steps: [each(Step.spill_again, Step.chmod_all, Step.backdate(:readme))],
  })
}

fn delete_all(names: [Name]) -> List<Step> { names.map(name => Step.delete(name)) }

test "what he made with the rest of his project stays, even with all that the spill added gone"
    with scenarios {
  story = Story {
    before: [:from_the_start, each(:lacked, :from_the_start), :lacked, :lacked, :lacked],
    tool: each(:cp_r, :cp_a),
    steps: [Step.spill_again] + delete_all([:axe, :elf, :orc]),
  }

  lift_after(story, :readme, true, (result, moved) => {
    expect moved == [] and result.exit_code == 2
  })
}

// A file that he saved anew and then wrote into looks like one that a later spill added.
fn Story.is_reworked(self, name: Name) -> Bool {
  saved = @steps.find_last_where(step => step == :save(name)) else return false
  @steps[saved..].any(step => {
    step == :touch(name) or step == :backdate(name) or step == :write_into(name)
  })
}

// Whether the times tell the files that the first spill added from ones that he had before a later
// spill. They don't if a later one did make files, or once half of them have gone.
fn Story.is_traceable(self) -> Bool {
  gone = Name.all.count(name => not @still_has(name))
  left = Name.all.count(name => @still_has(name) and not @is_his(name))
  is_remade = @steps.has(:spill_again) and gone > 0
  left > gone and not is_remade and not Name.all.any(name => @is_reworked(name))
}

fn check_matching_files_move(story: Story) {
  matching = Name.all.filter(name => {
    story.still_has(name) and not story.is_his(name) and not story.is_edited(name)
  })

  if matching.is_empty() or not story.is_traceable() { return }

  says_yes = each(false, true)
  lift_after(story, matching[each(0..matching.size)], says_yes, (result, moved) => {
    going = matching.filter(name => says_yes or not story.is_touched(name))
    expect moved.sorted() == going.map(name => name.path).sorted()
    expect result.exit_code == if going == matching { 0 } else { 1 }
  })
}

test "he can point to any spilled file that matches, and the touched ones need a yes" (story: Story)
    with scenarios {
  check_matching_files_move(story)
}

test "so he can after each kind of later date" with scenarios {
  steps: Steps = each(
    [:spill_again],
    [:touch(:axe)],
    [:chmod_all],
    [:save(:orc), :touch(:axe)],
    [:delete(:orc), :chmod_all],
  )
  tool = each(:cp_r, Tool.cp_a)
  check_matching_files_move(Story { tool, is_dated_ahead: true, steps, is_busy: each(false, true) })
}

test "a stray that shows a write is refused on any one sign that it may be his" with scenarios {
  most: [Before; 5] = [:from_the_start, :from_the_start, :lacked, :from_the_start, :from_the_start]
  story = each(
    // It's the last of the bundle's names.
    Story {
      before: [:added_alone, :lacked, :lacked, :lacked, :lacked],
      tool: :cp_r,
      steps: delete_all([:license, :axe, :elf, :orc]),
    },
    // It was born along with files that the bundle lacks.
    Story { before: most, tool: :cp_r, steps: [each(Step.delete(:axe), Step.save(:axe))] },
    // A younger one may have come with the write, and been edited since.
    Story {
      before: [:lacked; 5],
      tool: :cp_r,
      steps: [:save(:axe), :write_into(:axe), :touch(:readme)],
    },
  )

  lift_after(story, :readme, true, (result, moved) => {
    expect moved == [] and result.stderr.contains("may be a file of yours")
  })
}

test "what cp -a overwrote is listed even if the stray has lost its old date" with scenarios {
  lift_after(Story { tool: :cp_a, steps: [:touch(:axe)] }, :axe, true, (result, _) => {
    expect result.stdout.contains("restore yours from a backup (1 file):\n  README.md\n")
  })
}

// He had copied some of the bundle's files on purpose, and the tool was told to skip those.
test "his own copies never move unasked, and he's led to the real spill" (
  before: [Before; 5],
  tool: Tool,
  stray: Name,
  ends_with_chmod: Bool,
) with scenarios {
  his = Name.all.filter(name => before[Int(name)] is not :lacked).map(name => Text(name.path))
  spilled = bundle().filter(((path, _)) => not his.has(path))
  if spilled.is_empty() { return }  // Then nothing was spilled.

  run_with_births(() => {
    machine.unpack("clean", :tar, bundle().map(((path, _)) => path))
    machine.make("game/rules.md", "mine")
    for moment in [Before.from_the_start, Before.added_alone] {
      names = Name.all.filter(name => before[Int(name)] == moment)
      machine.unpack("game", :cp_r, names.map(name => name.path))
    }

    machine.unpack("game", tool, spilled.map(((path, _)) => path))
    if ends_with_chmod {
      main_host()
        .run_function(() => Workshop { game: io.Folder.open_to_edit("game") }.sweep(:chmod))
    }

    first = run_command("lift game/{stray.path} --bundle clean", input: "n\n")
    expect his.all(path => listing("game").has(path))
    if not his.has(stray.path) { return }

    advice = (first.stdout + first.stderr).cut_text("such as /here/").1
    expect first.exit_code != 0 and advice is not none
    expect run_command("lift {(advice else "").cut('\n').0} --bundle clean --yes").exit_code == 0
    left =
      listing("game").filter_map((path, facts) => if facts.kind is :file { path } else { none })
    expect left.sorted().join(" ") == "{his.sorted().join(" ")} rules.md"
  })
}
