// A stray that has changed since its birth is traced to that birth. But if it's a file of the
// owner's that the spill wrote over, that's when he made it. The bundle's other files tell which.
import ./entries { Entry }
import ./plans { Finding, Plan }
import ./spill { are_born_together }
import ./timing { is_dated_at_birth }

// The plan was made with a clean copy, which has `bundle_files` regular files.
pub fn may_be_owners(stray: Entry, plan: Plan, bundle_files: Int) -> Bool {
  span = plan.spill.span
  files = plan.findings.filter(found => found.entry.kind is :file)
  bundled = files.filter(found => is_bundled(found))
  peers = bundled.filter(found => span.has(found.entry.arrived()))
  younger = bundled.filter(found => found.entry.arrived() > span.end)
  is_peer_redated = peers.any(found => found.entry.was_written_after(span.end))
  shows_write = stray.was_written_after(span.end)

  // A spill that overwrote the stray would have added younger files.
  has_rival = younger.any(found => {
    if found.likeness is :same {
      // A tool that dates the files that it makes also dates those that it overwrites.
      is_peer_redated or not is_dated_at_birth(found.entry)
    } else {
      // It may have matched until he edited it.
      shows_write
        and not is_dated_at_birth(found.entry)
        and found.entry.arrived() <= stray.changed() + plan.spill.gap
    }
  })

  if has_rival { return true }

  // A file that has had the bundle's contents ever since shows that the bundle was written then.
  around = span.widened(plan.spill.gap)
  if bundled.any(found => found.likeness is :same and around.has(found.entry.changed())) {
    return false
  }

  // What the spill added may have been deleted or saved anew since, which leaves weaker signs.
  gone = bundle_files - (bundled.size - younger.size)
  is_outnumbered = peers.size <= gone
  has_strangers = files.any(found => {
    found.likeness is :absent
      and are_born_together(found.entry, stray)
      and is_dated_at_birth(found.entry)  // A spilled file that he has renamed isn't.
  })

  if shows_write {
    // A later copy or undo makes links and folders anew, so they only count against a lone file.
    has_newer = plan.findings.any(found => is_bundled(found) and found.entry.arrived() > span.end)
    is_outnumbered or (has_strangers and gone > 0) or (peers.size == 1 and has_newer)
  } else {
    // No write shows, and a `chmod -R` or an undo leaves these times too, so it takes two signs.
    is_outnumbered
      and (has_strangers or younger.any(found => found.likeness is :same))
      and not is_dated_at_birth(stray)
  }
}

fn is_bundled(found: Finding) -> Bool { found.likeness is :same | :different }
