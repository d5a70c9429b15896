// Draws files of mine and a spill soon after them, in which any file may be large. The entries are
// made up, since the simulated disk would have to hold every byte.
import system { FileTime }
import ./entries { Entry, Tree }
import ./plans { Plan }
import ./replacements
import ./samples { at, file }
import ./spill
import ./verdicts { Likeness, may_move }
import ./workshop { Tool }

table Bulk | bytes: Int  | ms: Int {
  small    | 100         | 4
  large    | 300_000_000 | 300
  slow     | 300_000_000 | 5000
}

table Lead | ms: Int {
  seconds  | 3000
  twenty   | 20_000
  hour     | 3_600_000
}

// `bundled` is the bundle's file of that name. `mine` is dated as `cp -p` leaves it, or is fresh.
data Slot { mine: Bulk?, is_dated: Bool = false, bundled: Bulk? }

// The tool goes through the slots in order, and writes the stray before the one at `stray_at`.
data Case {
  slots: [Slot; 3],
  stray_at: Position,
  lead: Lead,
  tool: Tool,
  ends_with_chmod: Bool,
  has_clean_copy: Bool,
}

type Position = Int where 0 <= it <= 3

const stray = "stray"

// Writes a file from `now` on, into `older` if there is one.
fn write(path: Str, bulk: Bulk, is_dated: Bool, older: Entry?, edit now: Int) -> Entry {
  born = older?.born else at(now)
  now += bulk.ms
  var entry = file(path, born.ms(), modified: if is_dated { 7 } else { now }, changed: now)
  entry.stamp.size = bulk.bytes
  entry
}

fn Case.entries(self) -> List<Entry> {
  var files = Map<Text, Entry>(), now = 10_000
  for index, slot in @slots {
    if slot.mine is some(bulk) {
      files["{index}"] = write("{index}", bulk, slot.is_dated, none, edit now)
    }
  }

  now += @lead.ms
  for index in 0..=3 {
    if index == @stray_at {
      files[stray] = write(stray, :small, @tool.dates_files, none, edit now)
    }

    bulk = @slots.get(index)?.bundled else continue
    older = if @tool.writes_in_place { files.get("{index}") } else { none }
    files["{index}"] = write("{index}", bulk, @tool.dates_files, older, edit now)
  }

  files.values().map(entry => if @ends_with_chmod {
    Entry { ..entry, stamp: entries.Stamp { ..entry.stamp, changed: FileTime.of(at(now)) } }
  } else {
    entry
  })
}

fn Case.slot_of(self, path: Str) -> Slot {
  if path.to_int() is some(index) { @slots[index] } else { Slot { mine: none, bundled: :small } }
}

fn Case.compare(self, entry: Entry) -> Likeness {
  if not @has_clean_copy { return :unknown }
  if @slot_of(entry.path).bundled is none { :absent } else { :same }
}

fn Case.plan(self) -> Plan {
  found = @entries()
  pointed = found.first_where(entry => entry.path == stray) else panic("it's always written")
  traced = spill.trace_spill(pointed, found, 1s, entry => @compare(entry))
  plans.make_plan(Tree { entries: found }, traced, entry => @compare(entry))
}

fn Case.is_overwritten(self, slot: Slot) -> Bool {
  slot.mine is not none and slot.bundled is not none and @tool.writes_in_place
}

// Whether a file of mine has just the times that a slow copy would leave. NOTES.md gives the limit.
fn Case.mimics_slow_copy(self, slot: Slot) -> Bool {
  if @lead is :hour { return false }
  if @is_overwritten(slot) { return slot.bundled != :small }

  slot.mine is some(:large | :slow) and slot.is_dated and @tool.dates_files and @ends_with_chmod
}

// A chmod wipes out the only sign that `cp -a` leaves. And it makes the slow copy of a new file
// look like an edit, which ends the spill. NOTES.md gives both limits.
fn Case.hides_overwrites(self) -> Bool {
  has_slow_copy = @slots.any(slot => slot.mine is none and slot.bundled == :slow)
  @ends_with_chmod and not @has_clean_copy and (@tool is :cp_a or has_slow_copy)
}

fn check(case: Case) {
  plan = case.plan() catch spill.UnclearStray(_) { return }
  guesses = replacements.find(plan).map(each => each.path)
  for found in plan.findings {
    slot = case.slot_of(found.entry.path)
    is_mine = slot.mine is not none and (slot.bundled is none or case.tool.writes_in_place)
    if not is_mine { continue }

    expect not may_move(found.verdict, false)
    if may_move(found.verdict, true) {
      expect case.slots.any(each => case.mimics_slow_copy(each)) and not guesses.is_empty()
    }

    if case.is_overwritten(slot) and not case.hides_overwrites() {
      expect found.verdict is :overwritten or guesses.has(found.entry.path)
    }
  }
}

test "no size of file gets mine moved unasked or unwarned, or hides an overwrite" (case: Case) {
  check(case)
}

test "so it is with a large file that's the last that I made" {
  last = Slot {
    mine: each(Bulk.all),
    is_dated: each(false, true),
    bundled: each(none, Bulk.large, Bulk.slow),
  }

  check(Case {
    slots: [Slot { mine: :small, bundled: none }, Slot { mine: none, bundled: none }, last],
    stray_at: each(0, 3),
    lead: :twenty,
    tool: each(Tool.all),
    ends_with_chmod: each(false, true),
    has_clean_copy: each(false, true),
  })
}

fn added(bulk: Bulk) -> Slot { Slot { mine: none, bundled: bulk } }

test "a slow copy moves whole, and unasked if a confirmed file came before it" {
  case = Case {
    slots: [added(:small), added(each(Bulk.all)), added(:slow)],
    stray_at: each(0..=3),
    lead: :hour,
    tool: each(Tool.all),
    ends_with_chmod: false,
    has_clean_copy: each(false, true),
  }

  expect case.plan().findings.all(found => may_move(found.verdict, not case.has_clean_copy))
}
