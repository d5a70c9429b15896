// Lets the clean copy or the backup be an archive. It's unpacked by the same tools that made the
// spill, so the names come out the same.
import exec { any_argument }
import file_details
import io
import ./copies { set_id_bits }
import ./listings { Owner }
import ./scanning

pub data NotUnpacked { why: Text }

// Calls `f` with the absolute path of a folder that holds the copy's files. For an archive,
// that's a private temporary folder, which is removed afterward.
pub fn with_unpacked<T: Owned, E>(source: Str, f: fn(Text) -> T fails E) -> T {
  path = scanning.to_path(source)
  if io.stat(path)?.kind == :folder { return f(source) }

  io.with_temp_folder(scratch => {
    // unzip takes an archive's name as a pattern, so it only gets to see a plain one.
    alias: Path = "{scratch}/archive"
    file_details.make_symlink(path, alias)

    folder: Path = "{scratch}/files"
    file_details.make_folder(folder, 0o700, durable: false)
    unpack(alias, folder)
    f(scanning.resolve(folder))
  })
}

fn unpack(archive: Path, folder: Path) {
  signature = file_details.open_regular_file(archive).read_exact(0, 4) else []
  is_zip = signature == "PK\u{3}\u{4}".bytes
  command: Command = if is_zip {
    "unzip -qq -o -d {any_argument(folder)} {any_argument(archive)}"
  } else {
    "tar -x --no-same-owner --same-permissions -C {any_argument(folder)} -f {any_argument(archive)}"
  }

  result = exec.run(command) catch e { fail NotUnpacked { why: "{e}" } }
  top = io.Folder.open_to_edit(folder)
  unpacked = open_up(top)

  // unzip exits with 1 after a mere warning, such as one about backslashes in names.
  if not (result.status == :exited(0) or (is_zip and result.status == :exited(1))) {
    fail NotUnpacked { why: result.error.utf8_lossy().trim().cut('\n').0 }
  }

  // The files now belong to whoever runs this, and a set-ID bit mustn't come to stand for him.
  set_id_files = unpacked.filter_map(entry => {
    facts = try file_details.metadata_in(top, entry.name)
    if facts.kind is :file and (facts.mode & set_id_bits) != 0 { (entry.name, facts) } else { none }
  })

  owners = if is_zip or set_id_files.is_empty() { Map() } else { owners_in_tar(archive) }
  for (path, facts) in set_id_files {
    if owners.get(path) != Owner { user: facts.user, group: facts.group } {
      file_details.set_metadata(top, path, mode: facts.mode & ~set_id_bits)
    }
  }
}

// A tar that can't list them in this way vouches for none.
fn owners_in_tar(archive: Path) -> Map<Text, Owner> {
  command: Command = "tar -tv --numeric-owner --quoting-style=c -f {any_argument(archive)}"
  result = exec.run(command) catch e { fail NotUnpacked { why: "{e}" } }
  listings.owners_in(result.output_if_ok() else return Map())
}

// The temporary folder couldn't be removed if the archive had left a read-only folder in it.
// Returns all that's below `top`.
fn open_up(top: io.Folder) -> List<io.Entry> {
  file_details.set_metadata(top, mode: 0o700)
  top.walk(enter: path => {
    file_details.set_metadata(top, path, mode: 0o700)
    true
  })
}
