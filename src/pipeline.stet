// Trims an episode on three threads, so that the disk is never idle. One reads and trims, one
// writes, and one has the disk store what's been written. Without that last one, a program that has
// threads leaves all of the storing until the end, which takes as long again.
import cores
import io
import queue { Queue, Request, Response }
import system { Disk, FileId, FsError }
import ./audio_files { TrimError, read_trimmed }
import ./splicer { Kept }
import ./trimming { Outcome, Settings }

// The system takes writes fastest if they all have one size, which is a power of two.
pub type BlockSize = Size where it > 0
pub const usual_block_size = 1 << 18

const block_count = 3
const blocks_per_sync = 32

locked port Full = Queue<List<u8>> { handle }   // blocks of trimmed audio, in order
locked port Spare = Queue<List<u8>> { handle }  // blocks that have been written, and emptied
locked port Syncs = Queue<FileId> { handle }    // a request for a sync, if one is waiting

fn full(take request: Request<List<u8>>) -> Response<List<u8>> { Full.handle(request) }
fn spare(take request: Request<List<u8>>) -> Response<List<u8>> { Spare.handle(request) }
fn syncs(take request: Request<FileId>) -> Response<FileId> { Syncs.handle(request) }

// What the threads leave for their caller.
type Ending { outcome: Outcome? = none, disk_failure: FsError? = none }

fn Ending.finish(edit self, take outcome: Outcome) { @outcome = outcome }
fn Ending.note_failure(edit self, reason: FsError) { @disk_failure = @disk_failure else reason }
fn Ending.has_failed(self) -> Bool { @disk_failure is not none }
fn Ending.collect(edit self) -> Ending { replace(edit self, Ending {}) }

locked port Ended = Ending { finish, note_failure, has_failed, collect }

// Only the reader fails, or closes `full`. So while it runs, the writer takes every block.
fn send(take block: List<u8>) {
  if not queue.put(full, block) { panic("the writer outlasts the reader") }
}

// Adds the audio to the block, and swaps the block for an empty one whenever it's full.
fn keep(audio: [u8], edit block: List<u8>, block_size: BlockSize) {
  var rest = audio
  while block.size + rest.size >= block_size {
    room = block_size - block.size
    block.extend(rest[..room])
    rest = rest[room..]
    send(replace(edit block, []))
    :ok(empty) = take queue.pop(spare) else panic("the writer outlasts the reader")
    block = empty
    block.reserve(block_size)
  }

  block.extend(rest)
}

fn run_reader(input: Path, settings: Settings, block_size: BlockSize) {
  var block = List<u8>(), kept = Kept.new()
  block.reserve(block_size)
  Ended.finish(
    read_trimmed(input, settings, edit kept, audio => keep(audio, edit block, block_size))
  )
  send(block)
  queue.close(full)
}

// After a failure it only drops the blocks, so that the reader still gets to the end.
fn run_writer(file: FileId) {
  var at: Size = 0, count = 0
  while take queue.pop(full) is :ok(block) {
    if not Ended.has_failed() and Disk.write_at(file, at, block) is :failed(reason) {
      Ended.note_failure(reason)
    }

    at += block.size
    count += 1
    if count % blocks_per_sync == 0 { _ = queue.try_put(syncs, file) }

    var empty = block
    empty.clear()
    _ = queue.try_put(spare, empty)
  }

  queue.close(syncs)
}

fn run_syncer() {
  while queue.pop(syncs) is :ok(file) {
    if Disk.sync(file, false) is :failed(reason) { Ended.note_failure(reason) }
  }
}

// Writes the input less its cuts to an empty file, which the caller has yet to sync in full.
// `output` is the name that a failure gives it.
pub fn write_trimmed(
  input: Path,
  file: FileId,
  output: Path,
  settings: Settings,
  block_size: BlockSize,
) -> Outcome {
  with Full = Queue<List<u8>>.new(block_count),
      Spare = Queue<List<u8>>.new(block_count),
      Syncs = Queue<FileId>.new(1),
      Ended = Ending {} {
    for _ in 1..block_count { _ = queue.try_put(spare, List<u8>()) }  // The reader starts with one.

    cores.each(3, core => match core {
      0 => run_reader(input, settings, block_size)
      1 => run_writer(file)
      else => run_syncer()
    })

    Ending { outcome, disk_failure } = take Ended.collect()
    if disk_failure is some(reason) { fail TrimError.unsaved(io.error(output, reason)) }
    outcome else panic("the reader has finished, or else failed")
  }
}
