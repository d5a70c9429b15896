// Finds the owner's links that the spill may have gone through. cp writes through a link to a file,
// and unzip through a link to a folder, and neither leaves a trace on the link.
import file_details
import unix { Metadata }
import ./paths
import ./plans { Finding, Plan }
import ./scanning
import ./spill { Spill }
import ./verdicts { Likeness }

// `target` is absolute.
pub data Detour { link: Text, target: Text }

pub fn find(root: Str, plan: Plan) -> List<Detour> {
  var detours = List<Detour>()
  for found in plan.findings {
    if not may_have_been_in_the_way(found, plan.spill) { continue }

    (target, metadata) = follow("{root}/{found.entry.path}") else continue

    // With only the times to go by, the plan already says all that's known of what's in the root.
    if found.likeness is :unknown and paths.is_within(target, root) { continue }

    if was_reached(metadata, plan.spill, found.likeness) {
      detours.push(Detour { link: found.entry.path, target })
    }
  }

  detours
}

fn may_have_been_in_the_way(found: Finding, spill: Spill) -> Bool {
  found.entry.kind is :link
    and found.entry.modified() < spill.span.start
    and found.likeness is :different | :unknown
    and not verdicts.may_move(found.verdict, true)
}

// Where the link leads, and what's there. A link may dangle, loop or lead where this user can't
// look, and none of those is a reason to stop.
fn follow(link: Str) -> (Text, Metadata)? {
  {
    target = scanning.resolve(scanning.to_path(link))
    (target, try file_details.metadata(scanning.to_path(target), follow: false))
  } catch _ {
    none
  }
}

// `likeness` is the link's, and says whether the bundle is known to have that name.
fn was_reached(target: Metadata, spill: Spill, likeness: Likeness) -> Bool {
  around = spill.reach.widened(spill.gap)
  if likeness is :unknown { return around.has(target.changed.moment()) }

  // What lands in its subfolders doesn't change a folder's times.
  target.kind is :folder or target.changed.moment() >= around.start
}
