// The owner's project on a simulated machine, with a ledger of who really made each thing in it.
import file_details
import io
import system { FileTime }
import unix { FileIdentity, FileInfo, Metadata }
import ./paths

// Adds birth times to the simulated disk, which keeps none. Each is the date of a file in /births.
pub data Births {}

pub fn note_birth(inode: Int, time: FileTime) {
  io.make_folders("/births")
  io.save("/births/{inode}", "")
  file_details.set_times("/births/{inode}", time, time)
}

pub Births is FileInfo {
  fn id_of(self, f: system.OpenFile) -> FileInfo.id_of {
    :ok(facts) = FileInfo.stat_of(f) else return :failed(:other)
    marker = file_details.metadata("/births/{facts.inode}", follow: false) catch e {
      return :failed(e.reason)
    }

    :ok(FileIdentity { mount: facts.device, created: marker?.modified.to_nanos() })
  }

  forward stat,
    stat_of,
    open_parent,
    read_folder,
    read_names,
    read_link_in,
    disk_space,
    get_attribute,
    read_attributes,
    check_access,
    has_writer_in,
    real_path_of,
    take_cause,
    forget_causes,
    are_new_files_private
}

pub type Thing = file | dated_file | link | folder

// An unpacker deletes a file that's in its way, and cp writes into it.
pub table Tool | dates_files: Bool | dates_links: Bool | writes_in_place: Bool {
  tar          | true              | true              | false
  unzip        | true              | false             | false
  cp_r         | false             | false             | true
  cp_a         | true              | true              | true
}

pub type Truth =
  | owners
  | spilled
  | overwritten
  | edited
  | edited_keeping_date
  | touched     // spilled, and then renamed or given a mode of its own
  | unknowable  // the owner's, but it came within the gap, when it may as well have been spilled

// The ledger goes by inode. `date` is the one that dated things come with.
pub data Workshop { game: io.Folder, ledger: Map<Int, Truth> = Map(), date: FileTime = long_ago }

pub const long_ago = FileTime.from_seconds(1_500_000_000)

pub fn Workshop.look(self, path: Str) -> Metadata? { file_details.metadata_in(@game, path) }

pub fn Workshop.truth_at(self, path: Str) -> Truth? { @ledger.get((try @look(path)).inode) }

pub fn Workshop.mark(edit self, path: Str, truth: Truth) {
  facts = @look(path) else panic("{path} is missing")
  @ledger[facts.inode] = truth
}

pub fn Workshop.backdate(self, path: Str) {
  file_details.set_metadata(@game, path, modified: @date)
}

// Makes something new, and the folders above it, in place of any file that had its name.
pub fn Workshop.make(edit self, path: Str, thing: Thing, text: Str, truth: Truth) {
  if path.is_empty() or @look(path)?.kind == :folder { return }

  @make(paths.parent(path), :folder, "", truth)
  @game.remove(path)
  match thing {
    :folder => @game.make_folders(path)
    :link =>
      file_details.make_symlink(system.any_path(text), system.any_path("{@game.name}/{path}"))
    :file | :dated_file => @game.save_new(path, text)
  }

  facts = @look(path) else panic("it was just made")
  note_birth(facts.inode, facts.modified)
  @mark(path, truth)
  if thing is :dated_file { @backdate(path) }
}

pub fn Workshop.write_into(self, path: Str, text: Str) {
  file = @game.open_to_write(path)
  file.resize(0)
  file.write_at(0, text)
}

// Does with each of the bundle's things what the real tool does.
pub fn Workshop.unpack(edit self, bundle: [(Text, Thing)], tool: Tool) {
  for (path, thing) in bundle {
    in_the_way = @look(path)?.kind
    if (in_the_way == :folder and thing is not :folder)
        or (in_the_way is some(kind) and kind is not :folder and thing is :folder) {
      continue
    }

    text = "picture of {paths.name(path)}"
    if tool.writes_in_place and in_the_way == :file and thing is not :link {
      @write_into(path, text)
      @mark(path, :overwritten)
    } else {
      @make(path, if thing is :dated_file { :file } else { thing }, text, :spilled)
    }

    is_dated = if thing is :link { tool.dates_links } else { tool.dates_files }
    if is_dated { @backdate(path) }
  }
}

// `chown -R` reaches links, and `chmod -R` doesn't.
pub type Sweep = chmod | chown

pub fn Workshop.sweep(self, sweep: Sweep) {
  for entry in @game.walk(enter: _ => true) {
    facts = @look(entry.name) else panic("it was just listed")
    if sweep is :chown {
      file_details.set_metadata(@game, entry.name, user: facts.user)
    } else if facts.kind is not :link {
      file_details.set_metadata(@game, entry.name, mode: facts.mode)
    }
  }
}
