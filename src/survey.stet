// Goes from a stray file to a plan for the folder that it spilled into. It changes nothing.
import file_details
import io
import ./entries { Tree }
import ./paths
import ./plans { Plan }
import ./records
import ./scanning
import ./spill

// `stray` and `folder` are absolute paths, as `scanning.resolve` gives them.
pub data Question { stray: Text, folder: Text?, gap: Duration }

pub data Survey { root: Text, tree: Tree, plan: Plan }

pub table Refusal | message: Str {
  not_a_file      | "isn't a regular file; point to one of the bundle's files"
  outside_folder  | "isn't inside the folder given by --in"
  already_lifted  | "has already been lifted"
  edited          | "has been edited since it arrived; point to a stray that you haven't touched"
}

pub fn survey(question: Question) -> Survey {
  stray_path = scanning.to_path(question.stray)
  metadata =
    file_details.metadata(stray_path, follow: false) else fail io.error(stray_path, :missing)
  if metadata.kind is not :file { fail Refusal.not_a_file }

  root = question.folder else Text(paths.parent(question.stray))
  relative = paths.below(question.stray, root) else fail Refusal.outside_folder
  tree = scanning.scan(io.Folder.open_to_read(scanning.to_path(root)))
  if tree.entries.any(entry => entry.path == records.file_name) { fail Refusal.already_lifted }

  stray = tree.entries.first_where(entry => entry.path == relative) else fail Refusal.outside_folder
  traced = spill.trace_spill(stray, tree.entries, question.gap) catch _ { fail Refusal.edited }
  plan = plans.make_plan(tree, traced, _ => :no_bundle)
  Survey { root, tree, plan }
}
