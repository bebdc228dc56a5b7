// Saves a file by the same steps as `file_changes.save_by_writer`, but lets several threads work on
// it meanwhile.
import file_details
import io
import system { Disk, FileId, Fs, FsError, OpenFile }
import ./clashes { check_output_replaceable, is_replaceable }

// A hidden file beside the one that it's to replace, which has to be published or discarded.
pub type Draft { folder: OpenFile, file: OpenFile, target: Path }

// Returns none unless the output leads to an ordinary file or a new name, and a draft can be made
// there. `save_by_writer` knows what to do with a device, and what to say about a failure.
pub fn Draft.open(output: Path) -> Draft? {
  path = file_details.resolve_link(output) catch _ { return none }
  text = path.display()
  is_special = text.starts_with("/sys/") or text.starts_with("/dev/")
  if (is_special and not text.starts_with("/dev/shm/")) or text.ends_with("/") { return none }

  old_file = io.stat_no_follow(path) catch _ { return none }
  if old_file is some(stat) and stat.kind != :file { return none }

  name = try path.name()
  :ok(folder) = Disk.open_to_change(:path(path)) else return none
  :ok(file) = Disk.draft(folder, name.bytes, :writable, none) else return none
  Draft { folder, file, target: path }
}

// Any thread may write and sync through this.
pub fn Draft.id(self) -> FileId { @file.id() }

// Overwrites the draft's first bytes. `path` is the name that a failure gives it.
pub fn Draft.rewrite_start(self, bytes: [u8], path: Path) {
  claim if succeeds {
    any Disk.write_at(_, at, data) returned :done { at == 0 and data == bytes }
  }

  if Disk.write_at(@file, 0, bytes) is :failed(reason) { fail io.error(path, reason) }
}

// What the draft would replace now. That's not what the output's name leads to, if a folder or a
// link has been moved since the draft was made.
fn Draft.replaced(self, output: Path) -> io.Stat? {
  match Fs.stat_path(:in_parent(@folder.id(), @target)) {
    :ok(found) => found
    :failed(:missing) => none
    :failed(reason) => fail io.error(output, reason)
  }
}

// Puts the draft in the file's place, durably, unless audio from `origin` has to spare what's there
// by now. No other thread may still be using it.
pub fn Draft.publish(self, path: Path, origin: io.Stat) {
  claim before Disk.publish(_, _, _) { last Disk.sync(_, _) returned :done }

  // The sync is the slow step, so the looks come after it.
  claim before io.stat(_) { Disk.sync(_, _) returned :done }
  claim before Draft.replaced(_, _) { Disk.sync(_, _) returned :done }
  claim before Disk.publish(_, _, _) {
    (any io.stat(named) returned found { named == path and is_replaceable(found, origin) })
      and any Draft.replaced(_, _) returned found { is_replaceable(found, origin) }
  }

  if Disk.sync(@file, true) is :failed(reason) { fail io.error(path, reason) }
  check_output_replaceable(io.stat(path), origin)
  check_output_replaceable(@replaced(path), origin)
  match Disk.publish(@file, false, false) {
    :done => io.sync_parent(@target)
    :failed(reason) => fail io.error(path, reason)
    else => fail io.error(path, FsError.other)
  }
}

// If this fails too, the next save of the file removes what's left.
pub fn Draft.discard(self) { _ = Disk.unlink(@file) }
