// Copies of the owner's files from his backup. Each is made as a draft in the lifted folder, and
// only gets his file's name once it's whole.
import codec
import file_details
import io
import sha256
import system
import unix { FileControl, Metadata }
import ./entries { Stamp }
import ./records { Copy }
import ./scanning

pub const set_id_bits = 0o6000

// Copies the file or link at `original` in the backup to `draft`, to stand in for `path`.
pub fn make_draft(
  saved: io.Folder,
  original: Str,
  lifted: io.Folder,
  draft: Str,
  path: Str,
) -> Copy {
  facts = file_details.metadata_in(saved, original) else fail saved.error(original, :missing)
  if facts.kind is :link {
    make_link(lifted, draft, file_details.link_target_in(saved, original))
    file_details.set_metadata(lifted, draft, modified: facts.modified)
  } else {
    copy_file(saved.open(original), lifted.create_new(draft, none, mode: 0o600))
  }

  // The disk may not keep a mode or a date exactly, so they're read back.
  made = file_details.metadata_in(lifted, draft) else fail lifted.error(draft, :missing)
  Copy {
    path,
    draft,
    mode: made.mode,
    modified: made.modified,
    contents: digest(lifted, draft, made),
  }
}

fn make_link(folder: io.Folder, path: Str, target: [u8]) {
  folder.with_parent(path, (parent, name) => {
    outcome = FileControl.any_link_in(target, parent.handle, system.raw_name_bytes(name))
    if outcome is :failed(reason) { fail reason }
  })
}

fn copy_file(from: io.File, to: io.File) {
  facts = file_details.metadata_of(from)
  from.fail_if_changed(() => from.read_with(chunk => to.add(chunk)))

  // A set-ID bit mustn't come to stand for someone else.
  made = file_details.metadata_of(to)
  has_same_owner = (made.user, made.group) == (facts.user, facts.group)
  mode = if has_same_owner { facts.mode } else { facts.mode & ~set_id_bits }
  file_details.set_metadata(to, mode: mode, modified: facts.modified)
}

fn digest(folder: io.Folder, path: Str, facts: Metadata) -> Text {
  var hash = sha256.Sha256.new()
  if facts.kind is :link {
    hash.add(file_details.link_target_in(folder, path))
  } else {
    folder.open(path).read_with(chunk => hash.add(chunk))
  }

  codec.hex(hash.digest())
}

// The stamp of what's at the copy's path in this folder, if that's the copy as it was made.
pub fn find_unchanged(folder: io.Folder, wanted: Copy) -> Stamp? {
  facts = try file_details.metadata_in(folder, wanted.path)
  is_unchanged = facts.kind is :file | :link
    and (facts.mode, facts.modified) == (wanted.mode, wanted.modified)
    and digest(folder, wanted.path, facts) == wanted.contents
  if is_unchanged { scanning.stamp_of(facts) } else { none }
}

// Removes the folder of drafts, with any that were never finished or never used.
pub fn clear_drafts(lifted: io.Folder, number: Int) {
  folder = records.drafts_folder(number)
  if not lifted.exists(folder) { return }

  for name in lifted.list_names(folder) { lifted.remove("{folder}/{name}", durable: false) }
  _ = lifted.remove_folder_if_empty(folder)
}
