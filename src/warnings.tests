// Spills a bundle over the owner's files, and checks that the report warns of what he really lost.
import file_details
import io
import system
import server/scenarios { main_host, run_command, wait }
import ./machine { run_with_births }
import ./output { listed_paths }
import ./workshop { Thing, Tool, Workshop }

// What the owner had under one of the bundle's names. The tool was told to skip a spared file.
type Slot = free | taken | spared

// How long the tool takes for each file.
table Pace | time: Duration {
  quick    | 0s
  slow     | 700ms
  asking   | 5s
}

// Where the owner's link, link.png, leads. The bundle has a file of that name.
table Target | path: Text {
  inside     | "rules.txt"
  outside    | "../shared.txt"
}

// The tool writes the files in this order. The stray, axe.png, comes between the two lists.
data Mishap {
  before: [Slot; 4] = [:free; 4],
  after: [Slot; 4] = [:free; 4],
  link: Target? = none,
  has_revised: Bool = false,  // the owner had edited his files in place, before the spill
  tool: Tool,
  pace: Pace = :quick,
  ends_with_chmod: Bool = false,  // of the whole project
  has_clean_copy: Bool = false,
}

fn Mishap.slots(self) -> List<(Text, Slot)> {
  var slots = List<(Text, Slot)>()
  for index, slot in @before { slots.push(("a{index}.png", slot)) }
  slots.push(("axe.png", :free))
  for index, slot in @after { slots.push(("b{index}.png", slot)) }
  slots
}

fn Mishap.owned(self) -> List<Text> {
  @slots().filter(((_, slot)) => slot is not :free).map(((path, _)) => path) + ["rules.txt"]
}

// An unpacker replaces a link to a file, and cp writes through it.
fn write_at_link(edit shop: Workshop, target: Target, tool: Tool) {
  if not tool.writes_in_place { return shop.unpack([("link.png", Thing.file)], tool) }

  file = io.open_to_write(system.any_path("game/{target.path}"))
  file.write_at(0, "picture of link.png")
  if tool.dates_files { file_details.set_metadata(file, modified: workshop.long_ago) }
}

fn spill(mishap: Mishap) {
  var shop = main_host().run_function(() => {
    var clean = Workshop { game: io.Folder.open_or_create("clean") }
    var shop = Workshop { game: io.Folder.open_or_create("game") }
    for (path, _) in mishap.slots() { clean.unpack([(path, Thing.file)], :tar) }
    for path in mishap.owned() { shop.make(path, :file, "mine", :owners) }
    if mishap.link is some(target) {
      clean.unpack([("link.png", Thing.file)], :tar)
      io.save("shared.txt", "mine")
      shop.make("link.png", :link, target.path, :owners)
    }

    shop
  })

  wait(1h)
  if mishap.has_revised {
    main_host().run_function(() => {
      for path in mishap.owned() { shop.write_into(path, "my second draft") }
    })
  }

  wait(1h)
  for (path, slot) in mishap.slots() {
    if slot is :spared { continue }

    wait(mishap.pace.time)
    main_host().run_function(() => shop.unpack([(path, Thing.file)], mishap.tool))
    if path == "axe.png" and mishap.link is some(target) {
      main_host().run_function(() => write_at_link(edit shop, target, mishap.tool))
    }
  }

  if mishap.ends_with_chmod { main_host().run_function(() => shop.sweep(:chmod)) }
  wait(1h)
}

fn with_report(mishap: Mishap, check: fn(Text)) {
  run_with_births(() => {
    spill(mishap)
    var command = "show game/axe.png --in game"
    if mishap.has_clean_copy { command += " --bundle clean" }

    // As README.md says, a pause needs a wider gap. A chmod wipes out the times at which `cp -a`
    // wrote into files, which leaves one.
    if mishap.pace is not :quick and mishap.tool is :cp_a and mishap.ends_with_chmod {
      command += " --gap 30s"
    } else if mishap.pace is :asking and not (mishap.has_clean_copy and mishap.tool is :cp_r) {
      command += " --gap 6s"
    }

    shown = run_command(command)
    expect shown.stderr == ""
    check(shown.stdout)
  })
}

test "a run of overwrites that outlasts the gap is listed to its end" with scenarios {
  run: [Slot; 4] = [:free, :taken, :taken, :taken]
  with_report(
    Mishap { before: run, after: run, tool: :cp_r, pace: :slow, has_clean_copy: each(false, true) },
    report => {
      expect listed_paths(report, "Probably overwritten").join(" ")
        == "a1.png a2.png a3.png b1.png b2.png b3.png"
    },
  )
}

test "the clean copy shows what cp -i overwrote before it stopped to ask" with scenarios {
  with_report(
    Mishap {
      before: [:taken, :free, :free, :free],
      tool: :cp_r,
      pace: :asking,
      has_clean_copy: true,
    },
    report => {
      expect listed_paths(report, "Probably overwritten") == ["a0.png"]
    },
  )
}

test "a chmod -R right after the spill doesn't make the owner's files look overwritten"
    with scenarios {
  with_report(Mishap { tool: each(Tool.all), ends_with_chmod: true }, report => {
    expect listed_paths(report, "Probably overwritten") == []
  })
}

test "the report warns of each file that was written into, and of no other" (mishap: Mishap)
    with scenarios {
  with_report(mishap, report => {
    warned = listed_paths(report, "Probably overwritten")
    taken = mishap.slots().filter(((_, slot)) => slot is :taken).map(((path, _)) => path)
    var lost: List<Text> = if mishap.tool.writes_in_place { taken } else { [] }
    expect lost.filter(path => not warned.has(path)) == []

    // What was lost through a link may be listed under either name.
    links = listed_paths(report, "Links that the spill")
    if mishap.link is some(target) and mishap.tool.writes_in_place {
      expect links == ["link.png"] or (links == [] and warned.has(target.path))
      lost.push(target.path)
    } else {
      expect links == []
    }

    // A chmod leaves a revised file with just the times that `cp -a` would.
    looks_lost = mishap.ends_with_chmod and mishap.has_revised and mishap.tool.dates_files
    expect warned.all(path => lost.has(path) or (looks_lost and mishap.owned().has(path)))
  })
}
