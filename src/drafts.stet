// Saves a file by the same steps as `file_changes.save_by_writer`, but lets several threads work on
// it meanwhile.
import file_trees
import io
import system { Disk, FileId, FsError, OpenFile }

// A hidden file beside the output, which has to be published or discarded.
pub type Draft { folder: OpenFile, file: OpenFile }

// Returns none unless the path is an ordinary file or a new name, and a draft can be made there.
// `save_by_writer` knows what to do with a link or a device, and what to say about a failure.
pub fn Draft.open(path: Path) -> Draft? {
  text = path.display()
  is_special = text.starts_with("/sys/") or text.starts_with("/dev/")
  if (is_special and not text.starts_with("/dev/shm/")) or text.ends_with("/") { return none }

  old_file = io.stat_no_follow(path) catch _ { return none }
  if old_file is some(stat) and stat.kind != :file { return none }

  name = try path.name()
  :ok(folder) = Disk.open_to_change(:path(path)) else return none
  :ok(file) = Disk.draft(folder, name.bytes, :writable, none) else return none
  Draft { folder, file }
}

// Any thread may write and sync through this.
pub fn Draft.id(self) -> FileId { @file.id() }

// Overwrites the draft's first bytes. `path` is the name that a failure gives it.
pub fn Draft.rewrite_start(self, bytes: [u8], path: Path) {
  claim if succeeds {
    any Disk.write_at(_, at, data) returned :done { at == 0 and data == bytes }
  }

  if Disk.write_at(@file, 0, bytes) is :failed(reason) { fail io.error(path, reason) }
}

// Puts the draft in the file's place, durably. No other thread may still be using it.
pub fn Draft.publish(self, path: Path) {
  claim before Disk.publish(_, _, _) { last Disk.sync(_, _) returned :done }

  if Disk.sync(@file, true) is :failed(reason) { fail io.error(path, reason) }
  match Disk.publish(@file, false, false) {
    :done => io.sync_parent(path)
    :failed(reason) => fail io.error(path, reason)
    else => fail io.error(path, FsError.other)
  }
}

// If this fails too, the next save of the file removes what's left.
pub fn Draft.discard(self) { _ = Disk.unlink(@file) }

// Whether the path leads to a draft, which may be one that a killed run has left. Any save of its
// file removes that.
pub fn is_draft(path: Path) -> Bool {
  // A pipe or a deleted file has no real path, and nor has one whose folders can't all be searched.
  real = io.real_path(path) catch _ { path.display() }
  (before, after) = real.cut_last('/')
  file_trees.is_unfinished(after else before)
}
