// Looks above a folder for signs that the spill is wider than it.
import file_details
import io
import ./entries { Entry, Tree }
import ./paths
import ./scanning
import ./spill { Spill }

const sticky = 0o1000

// The folder above, unless it can't be part of the same project: it's the top of the file system,
// shared like /tmp, another user's, on another disk or closed to this user.
fn open_above(folder: Str) -> io.Folder? {
  if paths.parent(folder).is_empty() { return none }

  here = try file_details.metadata(scanning.to_path(folder), follow: false)
  above = io.Folder.open_to_read(
    scanning.to_path(paths.parent(folder))
  ) catch io.Error { reason: :denied, .. } {
    return none
  }

  there = file_details.metadata_of(above)
  is_related =
    (there.mode & sticky) == 0 and there.user == here.user and there.device == here.device
  if is_related { above } else { none }
}

// Whether the spill made this folder, whose contents are `tree`.
pub fn is_new(folder: Str, tree: Tree, spill: Spill) -> Bool {
  above = open_above(folder) else return false
  (entry, _) = scanning.describe(above, paths.name(folder), "") else return false

  // A folder is made just before its first file.
  is_timely = spill.span.widened(spill.gap).has(entry.arrived())
    or spill.was_disturbed_at(entry.arrived(), margin: spill.gap)
  is_timely and tree.entries.all(each => each.arrived() >= spill.span.start)
}

// Whether a file like the spill's arrived right beside this folder.
pub fn has_stray_beside(folder: Str, spill: Spill) -> Bool {
  above = open_above(folder) else return false
  scanning.scan(above, _ => "too deep").entries.any(entry => resembles_stray(entry, spill))
}

// The nearest folder above this one that has such a file in it or one level down. That's weak
// evidence, since the file may be in another project.
pub fn wider_folder(folder: Str, spill: Spill) -> Text? {
  var inner = folder
  while open_above(inner) is some(above) {
    nearby = scanning.scan(above, entry => {
      is_worth_a_look = not entry.path.contains("/")
        and entry.path != paths.name(inner)
        and entry.changed() >= spill.span.start - spill.gap
      if is_worth_a_look { none } else { "not a neighbor that has changed" }
    })

    inner = paths.parent(inner)
    if nearby.entries.any(entry => resembles_stray(entry, spill)) { return inner }
  }

  none
}

// Hidden files don't count, since shells and desktops write those all the time.
fn resembles_stray(entry: Entry, spill: Spill) -> Bool {
  entry.kind is :file
    and not paths.is_hidden(entry.path)
    and spill.span.widened(spill.gap).has(entry.arrived())
    and spill.has_fresh_date(entry) != spill.has_old_dates
}
