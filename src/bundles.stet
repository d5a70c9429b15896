// Compares what's in the project with a clean copy of the bundle.
import io
import ./comparing { has_same_contents, have_same_bytes, look_up }
import ./entries { Entry }
import ./paths
import ./scanning
import ./verdicts { Likeness }

// `path` is where the clean copy is, and `base` is the folder where its top landed in the spill.
// Both are absolute.
pub type Bundle { folder: io.Folder, pub readonly path: Text, pub readonly base: Text }

// Lines the clean copy up with the stray, or returns none if it has no such file.
pub fn line_up(path: Str, stray: Str) -> Bundle? {
  folder = io.Folder.open_to_read(scanning.to_path(path))
  top_names = folder.list_names()

  // With both a.png and icons/a.png in the bundle, the stray's contents tell which it is, or else
  // its neighbors.
  var best: Text? = none, best_fit = (false, 0)
  for base in paths.ancestors(stray) {
    inside = paths.below(stray, base) else panic("a path is below its ancestors")
    if look_up(folder, inside)?.kind != :file { continue }

    var found = 0
    for name in top_names {
      if io.exists(scanning.to_path("{base}/{name}")) { found += 1 }
    }

    fit = (is_copy_of(stray, folder, inside), found)
    if fit > best_fit { (best, best_fit) = (base, fit) }
  }

  Bundle { folder, path, base: try best }
}

fn is_copy_of(file: Str, folder: io.Folder, original: Str) -> Bool {
  {
    have_same_bytes(io.open(scanning.to_path(file)), folder.open(original))
  } catch io.Error { reason: :denied, .. } {
    false
  }
}

pub fn Bundle.count_files(self) -> Int {
  // What can't be read is never compared either.
  @folder.walk(enter: _ => true, on_failure: (_, _) => {}).count(each => each.stat.kind is :file)
}

// Compares an entry of the folder `root`, whose absolute path is `root_path`.
pub fn Bundle.compare(self, root: io.Folder, root_path: Str, entry: Entry) -> Likeness {
  absolute = "{root_path}/{entry.path}"
  if paths.is_within(@base, absolute) { return :same }

  inside = paths.below(absolute, @base) else return :absent
  {
    original = look_up(@folder, inside) else return :absent
    if has_same_contents(root, entry, @folder, inside, original) { :same } else { :different }
  } catch io.Error { reason: :denied | :missing, .. } {
    :unknown  // What can't be read can't be confirmed, which leaves only its times.
  }
}
