// Finds when the spill happened: the burst of arrivals that the stray file belongs to.
import ./entries { Entry }
import ./timing {
  is_dated_after_first_write, is_dated_at_birth, is_dated_within_first_write, is_slow, last_write,
  longest_write, time_for_bytes, time_per_file, was_written_after_birth, was_written_slowly,
}
import ./verdicts { Likeness }

// The first and the last moment of something, both included.
pub data Span { start: Moment, end: Moment }

pub fn Span.has(self, time: Moment) -> Bool { @start <= time <= @end }

pub fn Span.widened(self, margin: Duration) -> Span {
  Span { start: @start - margin, end: @end + margin }
}

pub data Spill {
  span: Span,
  // The span, extended over the writes into older files that run on from it. Those aren't arrivals,
  // and may be the owner's own, so this only decides what he's warned of.
  reach: Span,
  gap: Duration,  // the longest pause that counts as part of one burst
  // The later burst that changed the stray's status without writing to it, as `chmod -R` or an
  // undone cleanup does to the whole spill.
  disturbance: Span?,
  has_old_dates: Bool,      // the stray kept the modification date that it had in the bundle
  resumed: Moment? = none,  // when the owner was back at work, so that the spill was surely over
  // What was born in the span up to this time may be the owner's. It's tied to the rest by a large
  // file, which was either slow to copy, or his, and overwritten or given a mode soon afterward.
  unsure_until: Moment? = none,
}

// The stray was written to after it arrived, and no clean copy shows that it's still the bundle's.
pub data EditedStray {}

// The stray's status changed just as other files arrived, so the spill may be either event.
pub data UnclearStray {}

fn instant(time: Moment) -> Span { Span { start: time, end: time } }

pub fn are_born_together(first: Entry, second: Entry) -> Bool {
  instant(first.arrived()).widened(time_per_file).has(second.arrived())
}

// Whether something else was born before the file's last write, or well before its last change.
// Files are unpacked one at a time, so this one was complete by then. `births` is sorted.
fn was_overtaken(file: Entry, births: [Moment]) -> Bool {
  if file.changed() - file.arrived() <= time_per_file { return false }

  next = births.get(births.partition_point(birth => birth <= file.arrived())) else return false
  file.changed() - next > time_per_file
    or (was_written_after_birth(file, may_keep_dates: false) and next < file.modified())
}

// The time that it took to write the entry. A large file would otherwise look like a pause.
fn arrival(entry: Entry, births: [Moment], may_keep_dates: Bool) -> Span {
  if not entry.is_folder()
      and 0s <= entry.changed() - entry.arrived() <= longest_write(entry)
      and not was_overtaken(entry, births) {
    written = last_write(entry, may_keep_dates)
    end = if entry.changed() - written <= time_per_file { entry.changed() } else { written }
    Span { start: entry.arrived(), end }
  } else if not entry.is_folder() and is_dated_at_birth(entry) {
    Span { start: entry.arrived(), end: last_write(entry, may_keep_dates: false) }
  } else {
    instant(entry.arrived())
  }
}

// The same by the entry's own times alone, whatever the tool was.
fn lone_arrival(entry: Entry) -> Span { arrival(entry, births: [], may_keep_dates: true) }

// When a tool that keeps the bundle's dates, or one that doesn't, may have written into the file.
fn overwriting(file: Entry, keeps_dates: Bool) -> Span? {
  is_fresh = is_dated_from(file, instant(file.changed()))
  if file.kind is not :file or is_dated_at_birth(file) or (keeps_dates and is_fresh) { return none }

  end = if keeps_dates { file.changed() } else { file.modified() }
  Span { start: end - time_for_bytes(file), end }
}

// Grows `seed` over the events that can be reached from it with no pause longer than `gap`.
fn burst(seed: Span, events: [Span], gap: Duration) -> Span {
  claim result.start <= seed.start and seed.end <= result.end
  claim every began: Moment {
    if seed.start >= began and events.all(each => each.start >= began or began - each.end > gap) {
      result.start >= began
    }
  }

  claim every ended: Moment {
    if seed.end <= ended and events.all(each => each.end <= ended or each.start - ended > gap) {
      result.end <= ended
    }
  }

  var span = seed
  for event in events.sorted_by(each => each.start) {
    if event.start - span.end > gap { break }
    span.end = max(span.end, event.end)
  }

  for event in reverse events.sorted_by(each => each.end) {
    if span.start - event.end > gap { break }
    span.start = min(span.start, event.start)
  }

  span
}

// The first change after `since` to a file that arrived in `span`, at a time when nothing was being
// written. No unpacker goes back to a file in the middle of a pause, so that was the owner.
fn first_touch(entries: [Entry], births: [Moment], span: Span, since: Moment) -> Moment? {
  var touches = List<Moment>(), writes = List<Span>()
  for entry in entries {
    if entry.born is none { continue }

    written = arrival(entry, births, may_keep_dates: true)
    writes.push(written.widened(time_per_file))
    if not entry.is_folder() and span.has(written.start) and not written.has(entry.changed()) {
      was_edited = entry.was_written_after(written.start + time_per_file)
      touches.push(if was_edited { entry.modified() } else { entry.changed() })
    }
  }

  if touches.is_empty() { return none }

  writes.sort_by(each => each.start)
  var busy_until = since, next = 0
  for time in touches.sorted() {
    while next < writes.size and writes[next].start <= time {
      busy_until = max(busy_until, writes[next].end)
      next += 1
    }

    if time > busy_until { return time }
  }

  none
}

// An older stray was overwritten by the spill if it changed while files with the same kind of date
// were arriving. `nearby` is the burst of arrivals around that change.
fn is_overwritten<E>(
  stray: Entry,
  entries: [Entry],
  nearby: Span,
  gap: Duration,
  compare: fn(Entry) -> Likeness fails E,
) -> Bool {
  if nearby.has(stray.arrived()) or is_dated_within_first_write(stray) { return false }

  is_fresh = is_dated_from(stray, nearby)
  newcomers = entries.filter(entry => {
    entry.kind is :file and nearby.has(entry.arrived()) and is_dated_from(entry, nearby) == is_fresh
  })

  if is_fresh { return newcomers.any(entry => compare(entry) is not :absent) }

  // An old date shows no write, so an undo or a chmod next to a download leaves the same times.
  writing = instant(stray.changed()).widened(longest_write(stray))
  if not newcomers.any(entry => writing.has(entry.arrived()) and compare(entry) is not :absent) {
    return false
  }

  changed_with_its_peers = entries.any(entry => {
    entry.kind is :file
      and entry.path != stray.path
      and lone_arrival(stray).widened(gap).has(entry.arrived())
      and writing.has(entry.changed())
  })

  if changed_with_its_peers { fail UnclearStray {} }
  true
}

// When the last slow write in the span began that came before all that's known to be the bundle's.
fn last_unsure_start<E>(
  stray: Entry,
  entries: [Entry],
  arrivals: [Span],
  span: Span,
  gap: Duration,
  compare: fn(Entry) -> Likeness fails E,
) -> Moment? {
  slow = arrivals.filter(each => span.has(each.start) and is_slow(each.end - each.start, gap))
  if slow.is_empty() { return none }

  starts = slow.map(each => each.start)
  quick = entries.filter(
    each => each.kind is :file and span.has(each.arrived()) and not was_written_slowly(each, gap)
  )
  for file in quick.sorted_by(each => each.arrived()) {
    if file.path == stray.path or compare(file) is :same {
      return starts.filter(start => start < file.arrived()).max()
    }
  }

  starts.max()
}

// The microseconds that writing a file may take: half a second, plus a second for each 10 MB.
pub spec fn writing_micros(file: Entry) -> Int { 500_000 + max(file.stamp.size, 0) / 10 }

// Whether the entry had been written more than `gap` before `time`. If it's dated by a write of its
// own, that says when, whatever its size is and whatever has changed its status since.
spec fn was_settled(entry: Entry, gap: Duration, time: Moment) -> Bool {
  (time - entry.arrived()).micros() > writing_micros(entry) + gap.micros()
    or (entry.arrived() <= entry.modified() <= entry.changed()
      and (time - entry.modified()).micros() > 500_000 + gap.micros())
}

pub fn trace_spill<E>(
  stray: Entry,
  entries: [Entry],
  gap: Duration,
  compare: fn(Entry) -> Likeness fails E,
) -> Spill {
  claim if succeeds {
    result.span.has(stray.arrived()) or result.span.has(stray.changed())
  }

  // Whenever the spill really began, the span starts no earlier, if a pause came before it.
  claim if succeeds {
    every began: Moment {
      if stray.arrived() >= began
          and stray.changed() >= began
          and entries.all(each => each.arrived() >= began or was_settled(each, gap, began)) {
        result.span.start >= began
      }
    }
  }

  // And it ends no later than the spill really did, if a pause came after it.
  claim if succeeds {
    every ended: Moment {
      if stray.arrived() <= ended
          and stray.changed() <= ended
          and entries.all(each => was_settled(each, 0s, ended) or each.arrived() - ended > gap) {
        result.span.end <= ended
      }
    }
  }

  births = entries.filter_map(entry => entry.born).sorted()
  arrivals =
    entries.map(entry => arrival(entry, births, may_keep_dates: not is_dated_at_birth(stray)))
  (span, resumed) = find_span(stray, entries, births, arrivals, gap, compare)
  if stray.was_written_after(span.end) and compare(stray) is not :same { fail EditedStray {} }

  has_old_dates = came_with_old_dates(stray, entries, span)
  writes = arrivals + overwrites_of_older(entries, span, has_old_dates)
  Spill {
    span,
    reach: find_reach(span, writes, resumed, gap),
    gap,
    disturbance: find_disturbance(stray, entries, span, gap),
    has_old_dates,
    resumed,
    unsure_until: last_unsure_start(stray, entries, arrivals, span, gap, compare),
  }
}

// The burst of arrivals that brought or overwrote the stray, and when the owner was back at work.
fn find_span<E>(
  stray: Entry,
  entries: [Entry],
  births: [Moment],
  arrivals: [Span],
  gap: Duration,
  compare: fn(Entry) -> Likeness fails E,
) -> (Span, Moment?) {
  last_change = instant(stray.changed())
  nearby = burst(last_change, arrivals, gap)
  was_overwritten = is_overwritten(stray, entries, nearby, gap, compare)
  seed = if was_overwritten { last_change } else { arrival(stray, births, may_keep_dates: true) }
  var span = if was_overwritten { nearby } else { burst(seed, arrivals, gap) }

  // A wide gap can carry the burst on into the owner's own work. His first change to a spilled file
  // shows that, but it takes a span to know which files those are. So if the change lies within
  // that span, it's traced a second time, over only what had arrived before he was back.
  resumed = first_touch(entries, births, span, seed.end)
  if resumed is some(time) and time <= span.end {
    span = burst(seed, arrivals.filter(each => each.end < time - time_per_file), gap)
  }

  (span, resumed)
}

fn came_with_old_dates(stray: Entry, entries: [Entry], span: Span) -> Bool {
  if not stray.was_written_after(span.end) { return not is_dated_from(stray, span) }

  // A later date hides the one that the stray came with, but those that came with it may show it.
  entries.any(each => {
    each.kind is :file and span.has(each.arrived()) and not is_dated_from(each, span)
  })
}

// When each file from before the span may have been written into.
fn overwrites_of_older(entries: [Entry], span: Span, has_old_dates: Bool) -> List<Span> {
  older = entries.filter(entry => entry.arrived() < span.start)
  older.filter_map(entry => overwriting(entry, has_old_dates))
}

// Extends the span over the writes that run on from it, until the owner was back at work.
fn find_reach(span: Span, take writes: List<Span>, resumed: Moment?, gap: Duration) -> Span {
  if resumed is some(time) { writes.retain(each => each.end <= time) }
  burst(span, writes, gap)
}

// The burst of status changes around the stray's last one, unless that was in the spill.
fn find_disturbance(stray: Entry, entries: [Entry], span: Span, gap: Duration) -> Span? {
  if span.has(stray.changed()) { return none }

  burst(instant(stray.changed()), entries.map(entry => instant(entry.changed())), gap)
}

// Whether the entry may be older than the spill, though it's in the span.
pub fn Spill.is_unsure_of(self, entry: Entry) -> Bool {
  @unsure_until is some(time) and @span.start <= entry.arrived() <= time
}

// Whether it may be such a file, and then have been written into.
pub fn Spill.may_have_overwritten(self, entry: Entry) -> Bool {
  entry.kind is :file and @is_unsure_of(entry) and was_written_slowly(entry, @gap)
}

pub fn Spill.was_disturbed_at(self, time: Moment, margin: Duration = 0s) -> Bool {
  @disturbance is some(span) and span.widened(margin).has(time)
}

fn is_dated_from(entry: Entry, span: Span) -> Bool {
  entry.was_written_after(span.start - time_per_file)
}

// Whether the entry's date is from the spill or later, and not one that a bundle brought along.
pub fn Spill.has_fresh_date(self, entry: Entry) -> Bool { is_dated_from(entry, @span) }

// The time between the spill and the file at `path`.
pub data Pause { length: Duration, path: Text }

// The shortest pause between the spill and a file outside it that may be part of it: an unedited
// one with the same kind of date, from before the owner was back at work.
pub fn Spill.nearest_pause(self, entries: [Entry]) -> Pause? {
  // A link only seems to arrive when its status changes.
  entries
    .filter(entry => entry.kind is :file and not @span.has(entry.arrived()))
    .filter(entry => not is_dated_after_first_write(entry))
    .filter(entry => not (@resumed is some(time) and entry.arrived() >= time - time_per_file))
    .filter(entry => is_dated_from(entry, lone_arrival(entry)) != @has_old_dates)
    .map(entry => Pause {
      length: max(lone_arrival(entry).start - @span.end, @span.start - lone_arrival(entry).end),
      path: entry.path,
    })
    .filter(pause => pause.length > @gap)  // A nearer one is left out for another reason.
    .min_by(pause => pause.length)
}
