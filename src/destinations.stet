// The folder that the lifted files go to.
import file_details
import io
import unix { FileInfo }
import ./paths
import ./scanning

// The folder that the owner has named, as an absolute path with no links in it.
pub data Target { path: Text }

pub data Refusal { path: Text, why: Text }

fn Target.refusal(self, why: Str) -> Refusal { Refusal { path: @path, why } }

// Refuses a target that can't take the files from `root`.
pub fn Target.check(self, root: Str) {
  facts = file_details.metadata(scanning.to_path(@path), follow: false)
  if facts is some(found) and found.kind is not :folder { fail @refusal("isn't a folder") }

  nearest = if facts is none { paths.parent(@path) } else { @path[..] }
  if not is_on_same_disk(nearest, root) { fail @refusal("is on another disk") }
}

// Compares mounts where it can, since a rename can't cross even two mounts of one disk.
pub fn is_on_same_disk(first: Str, second: Str) -> Bool { disk_of(first) == disk_of(second) }

fn disk_of(path: Str) -> (Int, Int?) {
  folder = io.Folder.open_to_read(scanning.to_path(path))
  mount = if FileInfo.id_of(folder.handle) is :ok(identity) { identity.mount } else { none }
  (file_details.metadata_of(folder).device, mount)
}
