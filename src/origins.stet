// A stray that has changed since its birth is traced to that birth. But if it's a file of the
// owner's that the spill wrote over, that's when he made it. The bundle's other files tell which.
import ./entries { Entry }
import ./plans { Finding, Plan }
import ./spill { are_born_together, is_dated_at_birth }

// The plan was made with a clean copy, which has `bundle_files` regular files.
pub fn may_be_owners(stray: Entry, plan: Plan, bundle_files: Int) -> Bool {
  span = plan.spill.span
  files = plan.findings.filter(found => found.entry.kind is :file)
  bundled = files.filter(found => found.likeness is :same | :different)
  later = bundled.filter(found => found.entry.arrived() > span.end)
  if later.any(found => may_have_come_with_overwrite(found)) { return true }

  // What the spill added may have been deleted or saved anew since, which leaves weaker signs.
  gone = bundle_files - (bundled.size - later.size)
  together = bundled.count(found => span.has(found.entry.arrived()))
  has_strangers = files.any(found => {
    found.likeness is :absent
      and are_born_together(found.entry, stray)
      and is_dated_at_birth(found.entry)  // A spilled file that he has renamed isn't.
  })

  has_strangers and together <= gone and not is_dated_at_birth(stray)
}

// Whether a younger file of the bundle's may have been added by a spill that overwrote the stray.
// A tool that dates the files that it makes would have dated the stray too.
fn may_have_come_with_overwrite(found: Finding) -> Bool {
  found.likeness is :same and not is_dated_at_birth(found.entry)
}
