// Points to any of the bundle's files, with a clean copy, after more has happened to them.
import file_details
import io
import sim
import unix { FileInfo }
import server/scenarios { CommandResult, main_host, run_command, wait }
import ./main
import ./snapshots { listing }
import ./workshop { Births, Thing, Tool, Workshop }

table Name | path: Text {
  readme   | "README.md"
  license  | "LICENSE"
  axe      | "axe.png"
  elf      | "big/elf.png"
  orc      | "big/orc.png"
}

// Whether the owner had a file of that name, and whether it was born with the rest of his project.
type Before = lacked | from_the_start | added_alone

type Step =
  | spill_again
  | write_into(Name)
  | save(Name)  // as an editor does, by putting a new file in its place
  | delete(Name)
  | chmod_all

type Steps = List<Step> where it.size <= 5

data Story {
  before: [Before; 5] = [:from_the_start, :lacked, :lacked, :lacked, :lacked],
  tool: Tool,
  steps: Steps,
}

fn bundle() -> List<(Text, Thing)> { Name.all.map(name => (Text(name.path), Thing.file)) }

fn take_step(edit shop: Workshop, step: Step, tool: Tool) {
  match step {
    :spill_again => shop.unpack(bundle(), tool)
    :write_into(name) => if shop.look(name.path) is not none {
      shop.write_into(name.path, "my drawing")
    }
    :save(name) => shop.make(name.path, :file, "my drawing", :owners)
    :delete(name) => shop.game.remove(name.path)
    :chmod_all => shop.sweep(:chmod)
  }
}

// Three seconds pass between steps.
fn tell(story: Story) {
  var shop = main_host().run_function(() => {
    var clean = Workshop { game: io.Folder.open_or_create("clean") }
    clean.unpack(bundle(), :tar)
    var shop = Workshop { game: io.Folder.open_or_create("game") }
    for path in ["rules.md", "cards/a.txt"] { shop.make(path, :file, "mine", :owners) }
    shop
  })

  for moment in [Before.from_the_start, Before.added_alone] {
    for name in Name.all.filter(each => story.before[Int(each)] == moment) {
      if moment is :added_alone { wait(3s) }
      main_host().run_function(() => shop.make(name.path, :file, "mine", :owners))
    }
  }

  for step in [Step.spill_again] + story.steps {
    wait(3s)
    main_host().run_function(() => take_step(edit shop, step, story.tool))
  }

  wait(3s)
}

// Passes `check` the lift's result, and the files that it moved.
fn lift_after(story: Story, stray: Name, says_yes: Bool, check: fn(CommandResult, List<Text>)) {
  sim.set_max_delay(0ms)  // The story says how long each pause is.
  scenarios.run(() => with FileInfo = Births {} { main.main() }, autostart: false, () => {
    tell(story)
    before = listing("game")
    command = "lift game/{stray.path} --bundle clean --into aside"
    result = run_command(command, input: if says_yes { "y\n" } else { "n\n" })
    after = listing("game")
    check(result, before.keys().filter(path => before[path].kind is :file and not after.has(path)))
  })
}

test "the owner's README stays if he points to it after cp -a has been run twice" with scenarios {
  lift_after(Story { tool: :cp_a, steps: [:spill_again] }, :readme, true, (result, moved) => {
    expect moved == [] and result.exit_code == 2
  })
}
