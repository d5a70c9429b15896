// The record of a cleanup, which is saved among the lifted files before anything moves. It says
// what was planned. How far the cleanup got shows in where each file is.
import codec
import file_details
import io
import sha256
import system { FileTime }
import unix { FileInfo, Metadata }
import ./paths

pub const file_name = ".unspill-undo.json"
pub const drafts_prefix = ".unspill-drafts-"

// The paths are relative to `root`, and each folder comes before those inside it.
pub data Record {
  root: Text,  // the absolute path of the folder that was cleaned
  root_identity: Identity,
  lifted_identity: Identity?,  // of the folder that this was saved in; early versions don't say
  // If a cleanup with --into falls short, it's saved again with only the files that did move.
  files: List<Text>,
  folders: List<FolderState>,  // every folder that the cleanup may change
  // Numbers the folder in which restored files are copied, and by way of which this is saved again.
  drafts: Int?,
  copies: List<Copy>,       // it's saved again with these, before anything moves
  existing: OwnersFolder?,  // the lifted folder, if the cleanup didn't make it
  made: List<Text>,         // the folders that the cleanup makes in the lifted folder
}

// Whether the folder at `path` counts as a lifted one. Anything with the record's name will do.
pub fn holds_record(top: io.Folder, path: Str) -> Bool { top.exists(paths.join(path, file_name)) }

// Tells a folder from the others on its disk, whatever it's renamed to. No copy or archive can
// carry either part, and the birth time is too fine for a stranger to guess.
pub data Identity { inode: Int, born: FileTime? }

pub fn identity_of(folder: io.Folder) -> Identity {
  born = match FileInfo.id_of(folder.handle) {
    :ok(facts) => facts.created.map(nanos => FileTime.from_nanos(nanos))
    :unsupported => none
    :failed(reason) => fail folder.error("", reason)
  }

  Identity { inode: file_details.metadata_of(folder).inode, born }
}

// In a folder that others can open, the record would tell them what's in the project.
pub fn Record.mode(self) -> Int? {
  if @existing is none { none } else { 0o600 }
}

pub type Mode = Int where 0 <= it <= 0o7777
pub type Id = Int where 0 <= it < 0xffff_ffff

// A folder's dates, which only go back while it has the `contents` that it had then.
pub data Dates { contents: Text, modified: FileTime, accessed: FileTime }

// A folder of the project as it was before the cleanup.
pub data FolderState {
  path: Text,
  is_to_remove: Bool,
  mode: Mode,
  user: Id,
  group: Id,
  dates: Dates,
  attributes: List<Attribute>,  // the extended ones, which include access control lists
}

// A folder of the owner's as it was before files were lifted into it, which changes its dates.
// `subfolders` has those that the cleanup uses.
pub data OwnersFolder { dates: Dates, subfolders: Map<Text, Dates> }

pub fn OwnersFolder.has_folder(self, path: Str) -> Bool { path.is_empty() or @subfolders.has(path) }

// A copy from the backup, which takes the place of the file that's moved from `path`. While it's on
// its way in or out, it's at `draft` in the lifted folder. `contents` is a hash.
pub data Copy { path: Text, draft: Text, mode: Int, modified: FileTime, contents: Text }

pub fn drafts_folder(number: Int) -> Text { "{drafts_prefix}{number}" }

pub data Attribute { name: Text, value: List<u8> }

// Calls `f` with the folder at `path`, which may be the root itself.
pub fn with_folder<T: Owned>(
  root: io.Folder,
  path: Str,
  f: fn(io.Folder) -> T fails io.Error,
) -> T {
  if path.is_empty() { f(root) } else { f(root.subfolder(path)) }
}

pub fn state_of(folder: io.Folder, path: Str, is_to_remove: Bool) -> FolderState {
  claim if succeeds { result.path == path and result.is_to_remove == is_to_remove }

  metadata = file_details.metadata_of(folder)
  FolderState {
    path,
    is_to_remove,
    mode: metadata.mode,
    user: metadata.user,
    group: metadata.group,
    dates: dates_from(folder, metadata),
    attributes: attributes_of(folder),
  }
}

pub fn dates_of(folder: io.Folder) -> Dates { dates_from(folder, file_details.metadata_of(folder)) }

// Listing a folder can change its access date, so `metadata` has to be read first.
fn dates_from(folder: io.Folder, metadata: Metadata) -> Dates {
  Dates { contents: fingerprint(folder), modified: metadata.modified, accessed: metadata.accessed }
}

pub fn attributes_of(folder: io.Folder) -> List<Attribute> {
  names = file_details.attributes(folder) catch io.Error { reason: :unsupported, .. } { [] }
  var attributes = List<Attribute>()
  for raw_name in names {
    name = raw_name.utf8() else fail folder.error("", :not_utf8)
    match FileInfo.get_attribute(folder.handle, name) {
      :ok(value) => attributes.push(Attribute { name, value })
      :failed(reason) => fail folder.error("", reason)
    }
  }

  attributes
}

// A hash of which files have which names in the folder. Subfolders count by name alone, since an
// undo makes them anew.
fn fingerprint(folder: io.Folder) -> Text {
  var hash = sha256.Sha256.new()
  for name in folder.list_names() {
    metadata = file_details.metadata_in(folder, name) else continue
    hash.add("{name}/{if metadata.kind is :folder { 0 } else { metadata.inode }}/")
  }

  codec.hex(hash.digest())
}

// Files can't be moved into or out of a folder that lacks this bit.
pub const owner_may_write = 0o200

pub fn FolderState.is_read_only(self) -> Bool { (@mode & owner_may_write) == 0 }

// The mode for a folder that stands in for this one: as private, but open to work in.
pub fn FolderState.working_mode(self) -> Int {
  claim 0 <= result <= 0o777

  (@mode & 0o077) | 0o700
}
