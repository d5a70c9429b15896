import ./samples { at, file, folder }

fn span(start: Int, end: Int) -> Span { Span { start: at(start), end: at(end) } }

fn trace_by_times(stray: Entry, entries: [Entry], gap: Duration) -> Spill {
  trace_spill(stray, entries, gap, _ => :unknown)
}

fn trace_first(entries: [Entry]) -> Spill { trace_by_times(entries[0], entries, 1s) }

test "a spill reaches both ways from the stray, up to the first pause" {
  entries = [51_000, 10_000, 52_000, 50_000, 53_001, 48_999].map(born => file("f", born))
  spill = trace_first(entries)
  whole = span(50_000, 52_000)
  expect spill
    == Spill { span: whole, reach: whole, gap: 1s, disturbance: none, has_old_dates: false }
  expect spill.nearest_pause(entries)?.length == 1001ms
}

test "an old date, or one from the future, came with the bundle" {
  expect trace_first([file("f", 50_000, modified: each(7, 90_000), changed: 50_000)]).has_old_dates
}

test "the owner's own work just before an unpacking isn't taken for a pause in it" {
  entries = [file("icon", 50_000, modified: 7), file("mine", 48_000)]
  expect trace_first(entries).nearest_pause(entries) is none
}

test "nor is a file that the spill overwrote" {
  entries = [file("icon", 50_000), file("README", 48_000, modified: 50_000)]
  expect trace_first(entries).nearest_pause(entries) is none
}

test "the time that a large file takes isn't a pause, but a later edit doesn't bridge one" {
  var slow = file("video", 50_100, modified: 58_000)
  others = [file("a", 50_000), file("b", 58_100)]
  expect trace_first([others[0], slow, others[1]]).span == span(50_000, 50_100)

  slow.stamp.size = 200_000_000
  expect trace_first([others[0], slow, others[1]]).span == span(50_000, 58_100)
}

test "a large file that was written into after another's birth is left out, and no gap is suggested" {
  var board = file("board", 30_000, modified: 50_300)
  board.stamp.size = 300_000_000
  entries = [file("axe", 50_000), board, file("bow", 50_300)]
  expect trace_first(entries).span == span(50_000, 50_300)
  expect trace_first(entries).nearest_pause(entries) is none
}

test "a chmod of a large file isn't taken for the end of its writing" {
  var rulebook = file("rulebook", 30_000, modified: each(30_300, 7), changed: 50_010)
  rulebook.stamp.size = 300_000_000
  expect trace_first([file("bow", 50_000, changed: 50_010), rulebook]).span == span(50_000, 50_010)
}

test "an edit of a large file isn't taken for a slow write, if others were born in between" {
  var video = file("video", 50_100, modified: 58_000)
  video.stamp.size = 200_000_000
  entries = [file("a", 50_000), video, file("b", 50_200), file("notes", 58_900)]
  expect trace_by_times(entries[0], entries, each(1s, 11s)).span == span(50_000, 50_200)
  expect trace_by_times(video, entries, 1s) fails EditedStray {}
}

test "no gap reaches past the owner's first change to a spilled file, and none is suggested" {
  // An edit, and then a chmod or an edit that kept the date
  bow = file("bow", 50_100, modified: each(55_000, 50_100), changed: 55_000)
  entries = [file("axe", 50_000), bow, file("notes", 60_000)]
  spill = trace_by_times(entries[0], entries, each(1s, 11s, 1h))
  expect spill.span == span(50_000, 50_100)
  expect spill.nearest_pause(entries) is none
}

test "a write that stalled isn't the owner's, since the next file comes right after it" {
  entries = [file("axe", 50_000), file("bow", 50_100, modified: 55_000), file("elf", 55_010)]
  expect trace_first(entries).nearest_pause(entries) == Pause { length: 4910ms, path: "elf" }
  expect trace_by_times(entries[0], entries, 5s).span == span(50_000, 55_010)
}

test "writes into older files extend the reach and not the span, until the owner is back" {
  var video = file("video", 10_000, modified: 53_000)
  video.stamp.size = 20_000_000
  entries = [file("axe", 50_000), video, file("rules", 10_000, modified: 53_900)]
  expect trace_first(entries).span == span(50_000, 50_000)
  expect trace_first(entries).reach == span(50_000, 53_900)

  edited = file("bow", 50_000, modified: 53_500)
  expect trace_first(entries + [edited]).reach == span(50_000, 53_000)
}

test "a stray that was overwritten in place leads to the spill, and not to its own birth" {
  spill = trace_first([file("README", 10_000, modified: 50_000), file("icon", 50_001)])
  expect spill.span == span(50_000, 50_001)
}

test "after a chmod or an undo, birth times still lead to the spill" {
  spill = trace_first([
    file("a", 50_000, changed: 90_000),
    file("b", 50_100, changed: 90_050),
    folder("icons", 89_990),
  ])

  expect spill.span == span(50_000, 50_100)
  expect spill.disturbance == span(89_990, 90_050)
}

test "a file that the owner saved just before an undo isn't taken for the spill" {
  stray = file("a", 50_000, modified: each(7, 50_000), changed: 90_000)
  expect trace_first([stray, file("mine", 89_800)]).span == span(50_000, 50_000)
}

test "nor is one with an old date, which he downloaded then" {
  download = file("mine", 89_800, modified: 7)
  expect trace_first([file("a", 50_000, changed: 90_000), download]).span == span(50_000, 50_000)

  unpacked = ["a", "b"].map(name => file(name, 50_000, modified: 7, changed: 90_000))
  expect trace_first(unpacked + [download]) fails UnclearStray {}
  expect trace_first(unpacked + [file("mine", 89_400, modified: 7)]).span == span(50_000, 50_000)
}

test "a stray that cp -a overwrote leads to the spill too" {
  stray = file("README", 10_000, modified: 7, changed: 50_000)
  entries = [stray, file("rules", 10_000), file("icon", 50_001, modified: 7)]
  expect trace_first(entries).span == span(50_000, 50_001)
}

test "a date just after a file's birth doesn't become an edit by a later chmod" {
  stray = file("a", 50_000, modified: 50_004, changed: 90_000)
  expect trace_first([stray]).span == span(50_000, 50_004)
}

test "an edited stray is refused" {
  expect trace_first([file("a", 50_000, modified: 90_000), file("b", 50_100)]) fails EditedStray {}
}

test "unless it matches the clean copy, and then its peers show what kind of date it had" {
  has_old_dates = each(false, true)
  peer = file("b", 50_100, modified: if has_old_dates { 7 } else { 50_100 })
  entries = [file("a", 50_000, modified: 90_000), peer, file("mine", 90_000)]
  spill = trace_spill(entries[0], entries, 1s, entry => if entry.path == "mine" {
    :absent
  } else {
    :same
  })

  expect spill.span == span(50_000, 50_100) and spill.has_old_dates == has_old_dates
}

// The model adds one event at a time, until none is within reach.
test "a burst matches a simple model" (seed: u8, times: List<(u8, u8)>, gap_ms: u8) {
  events = times.map(((start, length)) => span(start, Int(start) + length % 8))
  gap = 1ms * (gap_ms % 16)
  var expected = span(seed, seed)
  for _ in events {
    for event in events {
      if event.start <= expected.end + gap and event.end >= expected.start - gap {
        expected = Span {
          start: min(expected.start, event.start),
          end: max(expected.end, event.end),
        }
      }
    }
  }

  expect burst(span(seed, seed), events, gap) == expected
}
