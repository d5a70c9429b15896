import ./samples { at, file, folder, unpacking }
import ./spill { Span }

// The verdicts with no bundle, and then if the bundle lacks the file, has another or has the same.
fn verdicts(
  entry: Entry,
  spill: Spill = unpacking(),
  home: Home = :owners_folder,
  may_be_swept: Bool = false,
  has_later_match: Bool = false,
) -> Text {
  Likeness.all
    .map(likeness => judge_file(entry, spill, likeness, home, may_be_swept, has_later_match).name)
    .join(" ")
}

fn folder_verdict(entry: Entry, spill: Spill, likeness: Likeness, holds_older: Bool) -> Verdict {
  judge_folder(entry, spill, likeness, holds_older, has_later_match: false)
}

fn copying() -> Spill { Spill { ..unpacking(), has_old_dates: false } }

fn disturbed() -> Spill {
  Spill { ..unpacking(), disturbance: Span { start: at(90_000), end: at(90_100) } }
}

test "a file that arrived in the spill" {
  expect verdicts(file("f", each(50_000, 51_000), modified: 7))
    == "suspect bystander edited intruder"
  expect verdicts(file("f", 50_500, modified: 99_000, changed: 50_500))
    == "suspect bystander edited intruder"
}

test "a match needs a yes if more of the bundle came later, or it came before a doubtful write" {
  in_doubt = Spill { ..unpacking(), unsure_until: at(50_500) }
  (spill, has_later_match) = each((unpacking(), true), (in_doubt, false))
  expect verdicts(file("f", 50_500, modified: 7), spill, has_later_match: has_later_match)
    == "suspect bystander edited unsure"
  expect judge_folder(folder("d", 50_500), spill, :same, false, has_later_match) == :unsure
  expect verdicts(file("f", 50_501, modified: 7), in_doubt) == "suspect bystander edited intruder"
}

test "a fresh date stands out among old ones, and in a hidden folder of the owner's" {
  fresh = file("f", 50_500)
  expect verdicts(fresh) == "bystander bystander edited intruder"
  expect verdicts(fresh, copying()) == "suspect bystander edited intruder"
  expect verdicts(fresh, copying(), :owners_hidden_folder) == "bystander bystander edited intruder"
  expect verdicts(Entry { ..fresh, kind: :link, born: none }) == "suspect bystander edited intruder"
}

test "a bundle file that has changed since" {
  expect verdicts(file("f", 50_500, modified: 51_001)) == "edited bystander edited suspect"

  // An edit that put the date back, a chmod or a rename
  expect verdicts(file("f", 50_500, modified: 7, changed: 70_000))
    == "edited bystander edited suspect"

  // An editor that saves by renaming a new file into place
  expect verdicts(file("f", 70_000)) == "owners owners edited twin"
  expect verdicts(file("f", 70_000), home: :new_folder) == "edited owners edited twin"
}

test "an edit shows by the file's own birth, even if the span takes it in" {
  wide = Spill { ..copying(), span: Span { start: at(50_000), end: at(60_000) } }
  expect verdicts(file("f", 50_000, modified: 50_500), wide) == "suspect bystander edited intruder"
  expect verdicts(file("f", 50_000, modified: each(50_501, 55_000)), wide)
    == "edited bystander edited intruder"

  var video = file("f", 50_000, modified: 55_000)
  video.stamp.size = 45_000_000
  expect verdicts(video, wide) == "suspect bystander edited intruder"
}

test "a file that's older than the spill" {
  expect verdicts(file("f", 10_000)) == "owners owners owners twin"
  expect verdicts(file("f", 10_000, modified: 7, changed: each(49_900, 50_500, 51_100)))
    == "overwritten owners overwritten overwritten"
  expect verdicts(file("f", 10_000, modified: 50_500), copying(), each(Home.all))
    == "overwritten owners overwritten overwritten"
  expect verdicts(file("f", 10_000, modified: 50_500)) == "owners owners overwritten overwritten"
  expect verdicts(file("f", 10_000, modified: 70_000)) == "owners owners overwritten overwritten"
}

test "a large file that was overwritten soon after its birth isn't taken for a slow write" {
  var video = file("f", 40_000, modified: 50_500)
  video.stamp.size = 200_000_000
  spill = Spill { ..copying(), reach: Span { start: at(30_500), end: at(51_000) } }
  expect verdicts(video, spill) == "overwritten owners overwritten overwritten"
}

test "nor is it taken for a new file, if cp -a gave it an old date" {
  spill = Spill { ..unpacking(), reach: Span { start: at(30_500), end: at(51_000) } }
  expect verdicts(file("f", 40_000, modified: 7, changed: 50_500), spill)
    == "overwritten owners overwritten overwritten"
}

test "nor is the owner's own copy of it, which was slow to write, taken for an overwrite" {
  var video = file("f", 10_000, modified: 12_000)
  video.stamp.size = 200_000_000
  expect verdicts(video, copying()) == "owners owners owners twin"
}

test "after a chmod of everything, the spill is found but has to be confirmed" {
  spilled = file("f", 50_500, modified: 7, changed: 90_050)
  expect verdicts(spilled, disturbed()) == "suspect bystander edited suspect"
  expect verdicts(file("f", 50_500, modified: 70_000, changed: 90_050), disturbed())
    == "edited bystander edited suspect"
  expect verdicts(file("f", 10_000, changed: 90_050), disturbed()).starts_with("owners owners")
}

fn link(modified: Int, changed: Int) -> Entry {
  Entry { ..file("link", changed, modified, changed), kind: :link, born: none }
}

test "after a chown of everything, a link needs its date or the clean copy to tie it to the spill" {
  expect verdicts(link(50_500, changed: 90_050), disturbed()) == "suspect owners edited suspect"
  old = link(each(7, 49_999, 99_000), changed: 90_050)
  expect verdicts(Entry { ..old, kind: each(:link, :file) }, disturbed(), each(Home.all))
    == "doubtful owners edited suspect"
}

test "so it does if the chown came during the spill" {
  expect verdicts(link(7, changed: 50_500)) == "suspect bystander edited intruder"
  expect verdicts(link(7, changed: 50_500), may_be_swept: true)
    == "doubtful bystander edited intruder"
  expect verdicts(
    each(link(50_400, changed: 50_500), file("f", 50_500, modified: 7)),
    may_be_swept: true,
  ) == "suspect bystander edited intruder"
}

test "a link with a later date, as a second cp -r leaves it, needs the clean copy" {
  expect verdicts(link(each(70_000, 90_050), changed: 90_050), disturbed())
    == "owners owners edited suspect"
  expect verdicts(link(70_000, changed: 70_000), disturbed()) == "owners owners edited twin"
}

test "a folder is the spill's only if the spill made it" {
  made = folder("d", 50_500, changed: 70_000)
  expect Likeness.all.map(likeness => folder_verdict(made, unpacking(), likeness, false))
    == [:suspect, :owners, :owners, :intruder]
  expect folder_verdict(made, unpacking(), :same, true) == :owners
  expect folder_verdict(folder("d", 10_000, changed: 50_500), unpacking(), :same, false) == :owners

  remade = folder("d", each(89_990, 90_050), changed: 50_500)
  expect folder_verdict(remade, disturbed(), each(:same, :unknown), false) == :suspect
}

test "a folder that the owner made near the time of a chmod isn't taken for one that an undo made" {
  expect folder_verdict(folder("d", 89_990), disturbed(), each(Likeness.all), false) == :owners

  // His edits just before the spill, and a chmod just after it, make one long disturbance.
  busy = Spill { ..unpacking(), disturbance: Span { start: at(49_200), end: at(51_500) } }
  expect folder_verdict(folder("d", 48_500), busy, each(Likeness.all), false) == :owners
}
