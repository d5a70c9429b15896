// Words a survey for the owner.
import printf
import shlex
import system
import zone { Zone }
import ./lifting { Lifted }
import ./paths
import ./plans { Finding, Plan }
import ./replacements { Clue }
import ./survey { Survey }
import ./undoing { Undone }
import ./verdicts { Original, Verdict, is_altered, needs_attention }

// A list that needs no decision from the owner is cut to this many lines, unless he asks for all.
const brief_lines = 12

// A pause up to this long may have been part of the spill, as when unzip waits for an answer.
const suspicious_pause = 2m

const time_format = "%Y-%m-%d %H:%M:%S"

// A bundle's author chose its names, so they mustn't be able to control the terminal.
pub fn shown(path: Str) -> Text { printf.replace_control_chars(path) }

// The path as a word that bash reads back exactly, and that's still safe to show.
fn pasteable(path: Str) -> Text {
  if shown(path) == path { return shlex.quote(path) }

  var word = "$'"
  for byte in system.raw_name_bytes(path) {
    if byte.is_letter() or byte.is_digit() or byte is '/' | '.' | '-' | '_' | ' ' {
      word.push_char(Char(byte))
    } else {
      word.add("\\x{byte.hex(2)}")
    }
  }

  word + "'"
}

expect pasteable("/my game") == "'/my game'" and pasteable("/it's\t1") == `$'/it\x27s\x091'`

pub fn files(count: Int) -> Text { count.with_noun("file", "files") }

pub fn describe(survey: Survey, local: Zone, lists_all: Bool) -> Text {
  introduction(survey, local)
    + Verdict.all.map(verdict => verdict_section(survey, verdict, lists_all)).join("")
    + restores_section(survey.plan, local)
    + unrestored_section(survey.plan)
    + guesses_section(survey)
    + detours_section(survey)
    + unexplored_section(survey, lists_all)
    + gap_hint(survey)
    + later_match_hint(survey)
    + wider_folder_hint(survey)
}

fn introduction(survey: Survey, local: Zone) -> Text {
  span = survey.plan.spill.span
  start = local.format(time_format, span.start)
  seconds = (span.end - span.start).float_seconds().to_fixed(1)
  var text = "Spilled into {shown(survey.root)}/ on {start}, in {seconds} s.\n"
  if survey.backup is some(backup) { text.add("The backup is of {shown(backup.base)}/.\n") }
  text
}

fn verdict_section(survey: Survey, verdict: Verdict, lists_all: Bool) -> Text {
  title = heading(verdict, survey.has_bundle) else return ""
  count = survey.plan.findings.count(each => each.verdict == verdict and not each.entry.is_folder())
  is_cut = not lists_all and not needs_attention(verdict)
  section("{title} ({files(count)})", lines_for(survey, verdict, lists_all), is_cut)
}

fn restores_section(plan: Plan, local: Zone) -> Text {
  to_restore = plan.findings.filter(each => each.is_restored(true))
  lines = to_restore.map(each => "{each.entry.path} ({describe_original(each.original, local)})")
  section("Overwritten, to restore from your backup", lines, is_cut: false)
}

fn unrestored_section(plan: Plan) -> Text {
  lines = plan.findings.filter(each => stays_overwritten(each)).map(each => each.entry.path)
  section("Overwritten, but staying; yours is in the backup", lines, is_cut: false)
}

fn guesses_section(survey: Survey) -> Text {
  guesses = if survey.backup is none {
    replacements.find(survey.plan)
  } else {
    replacements.find_beyond_backup(survey.plan)
  }

  lines = guesses.map(each => "{each.path} ({explain(each.clue)})")
  title = "Possibly overwritten: if you had these, restore them from a backup"
  section(title, lines, is_cut: false)
}

fn detours_section(survey: Survey) -> Text {
  lines = survey.detours.map(each => "{each.link} -> {each.target}")
  section("Links that the spill may have gone through; check there", lines, is_cut: false)
}

fn unexplored_section(survey: Survey, lists_all: Bool) -> Text {
  lines = survey.tree.unexplored.map((path, why) => "{path}/ ({why})")
  section("Not looked into", lines, is_cut: not lists_all)
}

fn gap_hint(survey: Survey) -> Text {
  pause = survey.plan.spill.nearest_pause(survey.tree.entries) else return ""
  if pause.length > suspicious_pause { return "" }

  option = "--gap {pause.length.seconds() + 1}s"
  "\n{shown(pause.path)} arrived close in time. If it's the bundle's, try {option}.\n"
}

fn later_match_hint(survey: Survey) -> Text {
  later = survey.plan.last_later_match() else return ""
  "\nMore of the bundle came later. If that was the spill, the earlier files are yours:\n"
    + "{suggest_stray("{survey.root}/{later}")}\n"
}

fn wider_folder_hint(survey: Survey) -> Text {
  folder = survey.wider else return ""
  option = "--in {pasteable(folder)}"
  "\nFiles arrived nearby at the same time. If they're part of it, try {option}\n"
}

pub fn suggest_stray(better: Text?) -> Text {
  path = better else return "point to another stray"
  "point to another stray, such as {pasteable(path)}"
}

fn describe_original(original: Original, local: Zone) -> Text {
  :different(some(date)) = original else return "the backup can't be read there"
  "yours is from {local.format(time_format, date)}"
}

// Whether the backup has another version, and the file stays because it's been edited or kept.
fn stays_overwritten(found: Finding) -> Bool {
  is_edited =
    is_altered(found.verdict) or (found.verdict is :overwritten and found.likeness is :different)
  found.original is :different(_) and (is_edited or found.verdict is :kept)
}

pub fn describe_lift(lifted: Lifted, has_backup: Bool) -> Text {
  problems = section("Left undone", lifted.problems, is_cut: false)
  destination = lifted.destination else return "{problems}\nNothing was moved.\n"
  folders = lifted.removed.with_noun("emptied folder", "emptied folders")
  restored = if has_backup { "Restored {files(lifted.restored)} from your backup.\n" } else { "" }
  "{problems}\nMoved {files(lifted.moved)} to {shown(destination)}/ and removed {folders}.\n"
    + restored
    + "To take it back: unspill undo {pasteable(if destination.is_empty() { "/" } else { destination })}\n"
}

pub fn describe_undo(undone: Undone, lifted: Str) -> Text {
  set_aside = "Your versions from the backup are now in {shown(lifted)}/"
  "Put {files(undone.put_back)} back in {shown(undone.root)}/.\n"
    + section(set_aside, undone.copies, is_cut: false)
    + section("Not put back; clear the way and undo again", undone.blocked, is_cut: false)
    + section("Not as it was before", undone.flaws, is_cut: false)
}

table heading(verdict: Verdict, has_bundle: Bool) -> Str? {
  :intruder    | _     => "To move, confirmed by the clean copy"
  :suspect     | false => "To move if you confirm, going by their times alone"
  :suspect     | true  => "To move if you confirm, being unreadable or touched since the spill"
  :unsure      | _     => "To move if you confirm, though you may have had them before the spill"
  :swappable   | _     => "To move if you confirm, being yours but with the bundle's contents"
  :edited      | _     => "Staying, changed or added since the spill"
  :bystander   | _     => "Staying, from the same moment but unlike the bundle"
  :doubtful    | _     => "Staying, as only a clean copy can tell whose they are"
  :twin        | _     => "Staying, the same as the bundle's but from another time"
  :kept        | _     => "Staying, as you asked"
  :unchanged   | _     => "Staying, the same as in your backup"
  :overwritten | _     => "Probably overwritten, and staying; restore yours from a backup"
  :owners      | _     => none
}

fn explain(clue: Clue) -> Text {
  match clue {
    :leftover(path) => "your {paths.name(path)} is older than the spill"
    :usual_name => "many projects have a file of this name"
    :among_kin => "it landed among your own files of this type"
    :slow_write => "either it was slow to copy, or it and what came before it are yours"
    :second_name => "the backup has only a second name for it"
  }
}

fn section(title: Str, lines: [Text], is_cut: Bool) -> Text {
  if lines.is_empty() { return "" }

  listed = if is_cut and lines.size > brief_lines + 1 { lines[..brief_lines] } else { lines }
  var text = "\n{title}:\n"
  for line in listed { text.add("  {shown(line)}\n") }
  if listed.size < lines.size {
    text.add("  and {lines.size - listed.size} more (--all lists them)\n")
  }

  text
}

// A line for each entry with this verdict. A folder that has it throughout takes just one.
fn lines_for(survey: Survey, verdict: Verdict, lists_all: Bool) -> List<Text> {
  others = survey.plan.findings.filter(each => each.verdict != verdict)
  mixed = plans.folders_above(others.map(each => each.entry))
  var lines = List<Text>(), file_counts = Map<Text, Int>()
  for found in survey.plan.findings {
    path = found.entry.path
    if found.verdict != verdict or mixed.has(path) { continue }

    if paths.ancestors(path).first_where(above => file_counts.has(above)) is some(whole) {
      if not found.entry.is_folder() { file_counts.increment(whole) }
    } else if found.entry.is_folder() and not lists_all {
      file_counts[path] = 0
    } else {
      lines.push(name_of(found))
    }
  }

  file_counts.map((path, count) => "{path}/ ({files(count)})") + lines
}

fn name_of(found: Finding) -> Text {
  if found.entry.is_folder() { "{found.entry.path}/" } else { found.entry.path }
}
