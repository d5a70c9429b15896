// Lines an earlier copy of the project up with the spill, and compares the two.
import io
import ./comparing { has_same_contents, look_up }
import ./entries { Entry }
import ./paths
import ./scanning
import ./verdicts { Original }

// `path` is the backup that the owner named, and `folder` has its files.
pub data Source { path: Text, folder: Text }

// An archive's files are in a temporary folder.
pub fn Source.is_archive(self) -> Bool { @folder != @path }

// `top` is the folder of the backup's that's a copy of the project's folder `base`. Both are
// absolute.
pub data Backup { top: Text, base: Text }

pub table Refusal | message: Str {
  unrelated       | "has none of the paths of your files that are older than the stray"
  ambiguous       | "fits two folders equally well; use a backup that has more of your project"
  unclear         | "is unclear: it fits a folder above best, but may be of a nearer one; use a backup that has both, or none"
  has_stray       | "has the stray's path, so either that file is yours or the backup is too new"
}

pub fn Backup.open(self) -> io.Folder { io.Folder.open_to_read(scanning.to_path(@top)) }

// Where the backup would have what's at this absolute path.
pub fn Backup.path_of(self, absolute: Str) -> Text {
  paths.below(absolute, @base) else panic("the backup is of the root, or of a folder above it")
}

// How well one reading of the backup fits. Of the project's files whose paths it has, `older` says
// when those arrived that are older than the spill.
data Fit { backup: Backup, shares_a_path: Bool, older: List<Moment> }

fn Backup.fit(self, began: Moment) -> Fit {
  arrivals = @arrivals()
  older = arrivals.filter(time => time < began)
  Fit { backup: self, shares_a_path: not arrivals.is_empty(), older }
}

// `began` is when the spill into `root` did.
pub fn line_up(source: Source, root: Str, stray: Str, began: Moment) -> Backup {
  fits = readings(source.folder, root).map(backup => backup.fit(began))
  best = fits.max_by(fit => fit.older.size) else panic("the root is a reading")
  oldest = best.older.min() else fail Refusal.unrelated
  if fits.count(fit => fit.older.size == best.older.size) > 1 { fail Refusal.ambiguous }
  if best.backup.may_be_of_nearer_folder(fits) { fail Refusal.unclear }
  if best.backup.fits_by_chance(root, oldest) { fail Refusal.unrelated }
  if best.backup.has(stray) { fail Refusal.has_stray }
  best.backup
}

// This rule and the next both doubt a backup that's taken for a folder above the root, and lacks
// some of the way down. This one goes by names: a folder that it lacks, of any age, also has one of
// its paths. The spill may have overwritten the very files that would have shown that one to fit.
fn Backup.may_be_of_nearer_folder(self, fits: [Fit]) -> Bool {
  fits.any(other => other.shares_a_path and @lacks_folder(other.backup.base))
}

// This one goes by age: it lacks the next folder down, though that's as old as the `oldest` file
// whose path it has. A real backup would have that folder, so it only has a chance name in common.
fn Backup.fits_by_chance(self, root: Str, oldest: Moment) -> Bool {
  next = (paths.below(root, @base) else return false).cut('/').0
  if @has("{@base}/{next}") { return false }

  base = io.Folder.open_to_read(scanning.to_path(@base))
  (folder, _) = scanning.describe(base, next, next) else fail base.error(next, :missing)
  folder.arrived() <= oldest
}

fn Backup.has(self, absolute: Str) -> Bool { look_up(@open(), @path_of(absolute)) is not none }

// Whether this folder is inside the one that the backup is taken for, and isn't in the backup.
fn Backup.lacks_folder(self, absolute: Str) -> Bool {
  paths.below(absolute, @base) is some(path) and look_up(@open(), path)?.kind != :folder
}

// Each folder that the backup may be of.
fn readings(folder: Str, root: Str) -> List<Backup> {
  bases = [Text(root)] + paths.ancestors(root)
  top = io.Folder.open_to_read(scanning.to_path(folder))
  if top.list_names() is [name] and look_up(top, name)?.kind == :folder {
    // The one folder is a wrapper, or else all that the root had. If that's possible, it may as
    // well be all that a folder above had. On the way down to the root, it's as good as a wrapper.
    is_in_root = look_up(io.Folder.open_to_read(scanning.to_path(root)), name) is not none
    holders = bases.filter(base => is_in_root and not paths.is_within(root, "{base}/{name}"))
    bases.map(base => Backup { top: "{folder}/{name}", base })
      + holders.map(base => Backup { top: folder, base })
  } else {
    bases.map(base => Backup { top: folder, base })
  }
}

// When each file arrived whose path the backup has.
fn Backup.arrivals(self) -> List<Moment> {
  saved = @open()
  base = io.Folder.open_to_read(scanning.to_path(@base)) catch io.Error { reason: :denied, .. } {
    return []
  }

  shared_arrivals(saved, base)
}

fn shared_arrivals(saved: io.Folder, present: io.Folder) -> List<Moment> {
  var arrivals = List<Moment>()
  for name in saved.list_names() {
    {
      (entry, _) = scanning.describe(present, name, name) else continue
      if entry.is_folder() != (look_up(saved, name)?.kind == :folder) { continue }

      if entry.is_folder() {
        arrivals.append(shared_arrivals(saved.subfolder(name), present.subfolder(name)))
      } else {
        arrivals.push(entry.arrived())
      }
    } catch io.Error { reason: :denied, .. } {}  // What can't be read says nothing either way.
  }

  arrivals
}

// Compares an entry of `root` with what's at `path` in the backup's open folder.
pub fn compare(root: io.Folder, entry: Entry, saved: io.Folder, path: Str) -> Original {
  facts = (look_up(saved, path) catch _ { return :different(none) }) else return :lacking
  if facts.kind is not :file | :link { return :lacking }

  {
    if look_up(root, entry.path) is some(mine) and mine.is_same_file(facts) { return :second_name }
    if has_same_contents(root, entry, saved, path, facts) { return :same }
  } catch _ {}

  :different(facts.modified.moment())
}
