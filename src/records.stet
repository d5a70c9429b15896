// The record of a cleanup, which is saved among the lifted files before anything moves. It says
// what was planned. How far the cleanup got shows in where each file is.
import codec
import file_details
import io
import json { Json }
import sha256
import system { FileTime }
import unix { FileInfo }

pub const file_name = ".unspill-undo.json"
pub const drafts_prefix = ".unspill-drafts-"

// `root` is the absolute path of the folder that was cleaned, and the other paths are relative to
// it. `folders` has every folder that the cleanup may change, each before those inside it.
// If there are files to restore, `drafts` numbers the folder that their copies are made in, and the
// record is saved again with `copies`, before anything moves. With --into, it's saved again by way
// of that folder if the cleanup falls short, and then has only the files that did move.
// `had` and `made` are the folders in the lifted folder that the cleanup uses: those that were
// already there, starting with the lifted folder itself, and those that it makes.
// `lifted` is the folder that the record was saved in. Records from early versions don't say.
pub data Record {
  root: Text,
  root_inode: Int,
  files: List<Text>,
  folders: List<FolderState>,
  drafts: Int? = none,
  copies: List<Copy> = [],
  had: List<DatedFolder> = [],
  made: List<Text>? = none,
  root_born: FileTime? = none,
  lifted: Identity? = none,
}

pub Record is Json { is_saved = true }

// Tells a folder from the others on its disk, whatever it's renamed to. No copy or archive can
// carry either part, and the birth time is too fine for a stranger to guess.
pub data Identity { inode: Int, born: FileTime? }

pub fn identity_of(folder: io.Folder) -> Identity {
  born = match FileInfo.id_of(folder.handle) {
    :ok(facts) => facts.created.map(nanos => FileTime.from_nanos(nanos))
    :unsupported => none
    :failed(reason) => fail folder.error("", reason)
  }

  Identity { inode: file_details.metadata_of(folder).inode, born }
}

pub fn Record.root_identity(self) -> Identity { Identity { inode: @root_inode, born: @root_born } }

pub fn Record.is_in_owners_folder(self) -> Bool { not @had.is_empty() }

// In a folder that others can open, the record would tell them what's in the project.
pub fn Record.mode(self) -> Int? {
  if @is_in_owners_folder() { 0o600 } else { none }
}

// A record from before `made` has a new folder for each of its `folders`.
pub fn Record.made_folders(self) -> List<Text> {
  claim if @made is some(listed) { result == listed }

  @made else @folders.map(folder => folder.path).filter(path => not path.is_empty())
}

type Mode = Int where 0 <= it <= 0o7777
type Id = Int where 0 <= it < 0xffff_ffff

// A folder as it was before the cleanup.
pub data FolderState {
  path: Text,
  is_to_remove: Bool,
  contents: Text,  // from `fingerprint`
  mode: Mode,
  user: Id,
  group: Id,
  modified: FileTime,
  accessed: FileTime,
  attributes: List<Attribute>,  // the extended ones, which include access control lists
}

// One of the owner's folders as it was before files were lifted into it, which changes its date.
pub data DatedFolder { path: Text, contents: Text, modified: FileTime, accessed: FileTime }

// A copy from the backup, which takes the place of the file that's moved from `path`. While it's on
// its way in or out, it's at `draft` in the lifted folder. `contents` is a hash.
pub data Copy { path: Text, draft: Text, mode: Int, modified: FileTime, contents: Text }

pub fn drafts_folder(number: Int) -> Text { "{drafts_prefix}{number}" }

pub data Attribute { name: Text, value: List<u8> }

// Calls `f` with the folder at `path`, which may be the root itself.
pub fn with_folder<T: Owned>(
  root: io.Folder,
  path: Str,
  f: fn(io.Folder) -> T fails io.Error,
) -> T {
  if path.is_empty() { f(root) } else { f(root.subfolder(path)) }
}

pub fn state_of(folder: io.Folder, path: Str, is_to_remove: Bool) -> FolderState {
  claim if succeeds { result.path == path and result.is_to_remove == is_to_remove }

  metadata = file_details.metadata_of(folder)
  FolderState {
    path,
    is_to_remove,
    contents: fingerprint(folder),
    mode: metadata.mode,
    user: metadata.user,
    group: metadata.group,
    modified: metadata.modified,
    accessed: metadata.accessed,
    attributes: attributes_of(folder),
  }
}

pub fn date_of(folder: io.Folder, path: Str) -> DatedFolder {
  metadata = file_details.metadata_of(folder)
  DatedFolder {
    path,
    contents: fingerprint(folder),
    modified: metadata.modified,
    accessed: metadata.accessed,
  }
}

pub fn attributes_of(folder: io.Folder) -> List<Attribute> {
  names = file_details.attributes(folder) catch io.Error { reason: :unsupported, .. } { [] }
  var attributes = List<Attribute>()
  for raw_name in names {
    name = raw_name.utf8() else fail folder.error("", :not_utf8)
    match FileInfo.get_attribute(folder.handle, name) {
      :ok(value) => attributes.push(Attribute { name, value })
      :failed(reason) => fail folder.error("", reason)
    }
  }

  attributes
}

// A hash of which files have which names in the folder. Subfolders count by name alone, since an
// undo makes them anew.
pub fn fingerprint(folder: io.Folder) -> Text {
  var hash = sha256.Sha256.new()
  for name in folder.list_names() {
    metadata = file_details.metadata_in(folder, name) else continue
    hash.add("{name}/{if metadata.kind is :folder { 0 } else { metadata.inode }}/")
  }

  codec.hex(hash.digest())
}

// Files can't be moved into or out of a folder that lacks this bit.
pub const owner_may_write = 0o200

pub fn FolderState.is_read_only(self) -> Bool { (@mode & owner_may_write) == 0 }

// The mode for a folder that stands in for this one: as private, but open to work in.
pub fn FolderState.working_mode(self) -> Int {
  claim 0 <= result <= 0o777

  (@mode & 0o077) | 0o700
}
