// A record as it's saved. Each version has only added fields, so that any record can be undone.
// The rest of the program sees just a Record.
import json { Json }
import system { FileTime }
import ./records { Attribute, Copy, Dates, FolderState, Id, Identity, Mode, OwnersFolder, Record }

data SavedRecord {
  root: Text,
  root_inode: Int,
  files: List<Text>,
  folders: List<SavedState>,
  drafts: Int? = none,
  copies: List<Copy> = [],
  had: List<SavedDates> = [],  // empty for a new lifted folder, and else that folder comes first
  made: List<Text>? = none,
  root_born: FileTime? = none,
  lifted: Identity? = none,
}

SavedRecord is Json { is_saved = true }

data SavedState {
  path: Text,
  is_to_remove: Bool,
  contents: Text,
  mode: Mode,
  user: Id,
  group: Id,
  modified: FileTime,
  accessed: FileTime,
  attributes: List<Attribute>,
}

data SavedDates { path: Text, contents: Text, modified: FileTime, accessed: FileTime }

pub fn encode(record: Record) -> Text { json.encode(to_saved(record)) }

pub fn decode(text: [u8]) -> Record { from_saved(json.decode_saved<SavedRecord>(text)) }

fn to_saved(record: Record) -> SavedRecord {
  // What may be removed is saved as it was recorded.
  claim result.made == record.made and result.had.is_empty() == (record.existing is none)

  SavedRecord {
    root: record.root,
    root_inode: record.root_identity.inode,
    files: record.files,
    folders: record.folders.map(state => save_state(state)),
    drafts: record.drafts,
    copies: record.copies,
    had: if record.existing is some(folder) { save_existing(folder) } else { [] },
    made: record.made,
    root_born: record.root_identity.born,
    lifted: record.lifted_identity,
  }
}

fn from_saved(take saved: SavedRecord) -> Record {
  // And it's read as it was saved.
  claim if saved.made is some(listed) { result.made == listed }
  claim (result.existing is none) == saved.had.is_empty()

  // A record from before `made` has a new folder for each of its `folders`.
  made = saved.made else saved.folders.map(state => state.path).filter(path => not path.is_empty())
  Record {
    root: saved.root,
    root_identity: Identity { inode: saved.root_inode, born: saved.root_born },
    lifted_identity: saved.lifted,
    files: take saved.files,
    folders: saved.folders.map(state => load_state(state)),
    drafts: saved.drafts,
    copies: take saved.copies,
    existing: load_existing(saved.had),
    made,
  }
}

fn save_state(state: FolderState) -> SavedState {
  FolderState { path, is_to_remove, mode, user, group, dates, attributes } = state
  Dates { contents, modified, accessed } = dates
  SavedState { path, is_to_remove, contents, mode, user, group, modified, accessed, attributes }
}

fn load_state(saved: SavedState) -> FolderState {
  SavedState { path, is_to_remove, contents, mode, user, group, modified, accessed, attributes } =
    saved
  dates = Dates { contents, modified, accessed }
  FolderState { path, is_to_remove, mode, user, group, dates, attributes }
}

fn save_existing(folder: OwnersFolder) -> List<SavedDates> {
  [save_dates("", folder.dates)] + folder.subfolders.map((path, dates) => save_dates(path, dates))
}

fn load_existing(had: [SavedDates]) -> OwnersFolder? {
  dates = load_dates(try had.first())
  OwnersFolder { dates, subfolders: Map.of(had[1..], each => (each.path, load_dates(each))) }
}

fn save_dates(path: Str, dates: Dates) -> SavedDates {
  SavedDates { path, contents: dates.contents, modified: dates.modified, accessed: dates.accessed }
}

fn load_dates(saved: SavedDates) -> Dates {
  Dates { contents: saved.contents, modified: saved.modified, accessed: saved.accessed }
}
