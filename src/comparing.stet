// Compares files and links with those in another folder, such as a clean copy or a backup.
import file_details
import io
import unix { Metadata }
import ./entries { Entry }

const chunk_bytes = 256 << 10

// Nothing is found through a link.
pub fn look_up(folder: io.Folder, path: Str) -> Metadata? {
  file_details.metadata_in(folder, path) catch io.Error { reason: :link, .. } { none }
}

// Compares an entry of `root` with what's at `path` in `other`, which `facts` describes.
pub fn has_same_contents(
  root: io.Folder,
  entry: Entry,
  other: io.Folder,
  path: Str,
  facts: Metadata,
) -> Bool {
  facts.kind == entry.kind and match entry.kind {
    :file =>
      facts.size == entry.stamp.size and have_same_bytes(root.open(entry.path), other.open(path))
    :link =>
      file_details.link_target_in(root, entry.path) == file_details.link_target_in(other, path)
    else => true
  }
}

pub fn have_same_bytes(first: io.File, second: io.File) -> Bool {
  size = first.size()
  if second.size() != size { return false }

  for at in 0..size by chunk_bytes {
    length = min(chunk_bytes, size - at)
    chunk = first.read_exact(at, length) else return false
    if second.read_exact(at, length) != chunk { return false }
  }

  true
}
