// Trims an episode on three threads, so that the disk is never idle. One reads and trims, one
// writes, and one has the disk store what's been written. Without that last one, a program that has
// threads leaves all of the storing until the end, which takes as long again.
import cores
import io
import queue { Queue, Request, Response }
import system { Disk, FileId, FsError }
import ./episodes { Episode }
import ./reading { Trimmed, read_trimmed }
import ./splicer { Kept }

// The system takes writes fastest if they all have one size, which is a power of two.
pub type BlockSize = Size where it > 0
pub const usual_block_size = 1 << 18

const block_count = 3
const blocks_per_sync = 32

locked port Full = Queue<List<u8>> { handle }   // blocks of trimmed audio, in order
locked port Spare = Queue<List<u8>> { handle }  // blocks that have been written
locked port Syncs = Queue<FileId> { handle }    // a request for a sync, if one is waiting

fn full(take request: Request<List<u8>>) -> Response<List<u8>> { Full.handle(request) }
fn spare(take request: Request<List<u8>>) -> Response<List<u8>> { Spare.handle(request) }
fn syncs(take request: Request<FileId>) -> Response<FileId> { Syncs.handle(request) }

// The episode, until the reader takes it to its thread.
type Handover { episode: Episode? }

fn Handover.hand_over(edit self) -> Episode? { @episode.take() }

locked port Opened = Handover { hand_over }

// What the threads leave for their caller.
type Ending { trimmed: Trimmed? = none, written: Size = 0, disk_failure: FsError? = none }
  claim every method except [collect] { old @disk_failure is none or @disk_failure is not none }

fn Ending.finish(edit self, take trimmed: Trimmed) { @trimmed = trimmed }
fn Ending.note_written(edit self, size: Size) { @written = size }

fn Ending.note_failure(edit self, reason: FsError) {
  claim @disk_failure is not none

  @disk_failure = @disk_failure else reason
}

fn Ending.has_failed(self) -> Bool { @disk_failure is not none }

fn Ending.collect(edit self) -> Ending {
  claim result.disk_failure == old @disk_failure

  replace(edit self, Ending {})
}

locked port Ended = Ending { finish, note_written, note_failure, has_failed, collect }

// The reader's end of the queue: the block that it's filling, and a record of those that it has
// sent.
type Sender {
  block_size: BlockSize,
  block: List<u8> = [],
  sent: ProofOnly<List<u8>> = proof_only([]),
}
  claim @block.size <= @block_size

// Only the reader fails, or closes `full`. So while it runs, the writer takes every block.
fn Sender.send(edit self) {
  claim queue.put<List<u8>>.calls.size == 1
  claim before queue.put<List<u8>>(_, block) { block == old @block }
  claim @sent == old @sent + old @block and @block.is_empty() and @block_size == old @block_size

  @sent = proof_only(@sent + @block)
  if not queue.put(full, replace(edit @block, [])) { panic("the writer outlasts the reader") }
}

// Adds the audio to the block, and swaps the block for an empty one whenever it's full.
fn Sender.keep(edit self, audio: [u8]) {
  claim @sent + @block == old @sent + old @block + audio

  var rest = audio
  while @block.size + rest.size >= @block_size {
    // Each byte has been sent, or is in the block, or is still to come.
    invariant @sent + @block + rest == old @sent + old @block + audio

    room = @block_size - @block.size
    @block.extend(rest[..room])
    rest = rest[room..]
    @send()
    :ok(written) = take queue.pop(spare) else panic("the writer outlasts the reader")
    @block = written
    @block.clear()
    @block.reserve(@block_size)
  }

  @block.extend(rest)
}

// Reads the episode, and sends blocks that add up to it less exactly its cuts, after room for any
// header.
fn Sender.send_trimmed(edit self, take episode: Episode) -> Trimmed {
  proved require @sent.is_empty() and @block.is_empty()
  claim if succeeds { result.is_of(old episode) }
  claim if succeeds {
    result.header.size <= @sent.size and @sent[result.header.size..] == result.outcome.kept_audio()
  }

  var kept = Kept.new()
  trimmed = read_trimmed(episode, edit kept, audio => {
    invariant @sent + @block == kept.header + kept.audio

    @keep(audio)
  })

  // The first step comes from the closure, and the second from the claims of `read_trimmed`.
  prove @sent + @block == kept.header + kept.audio
  prove kept.audio == trimmed.outcome.kept_audio()
  @send()
  trimmed
}

fn run_reader(block_size: BlockSize) {
  episode = take Opened.hand_over() else panic("there's one reader")
  var sender = Sender { block_size }
  sender.block.reserve(block_size)
  Ended.finish(sender.send_trimmed(episode))
  queue.close(full)
}

// After a failure it only drops the blocks, so that the reader still gets to the end.
fn run_writer(file: FileId) {
  // Each write is of the block that has just come, and goes straight after the write before.
  claim before Disk.write_at(to, at, bytes) {
    to == file
      and (last queue.pop<List<u8>> returned :ok(block) and block == bytes)
      and at == Disk.write_at.calls.sum(call => call.args.data.size)
  }

  // No block is left unwritten, unless a failure has been noted.
  claim Ended.has_failed returned true
    or Disk.write_at.calls.size == queue.pop<List<u8>>.calls.size - 1
  claim not Disk.write_at returned :failed(_) or Ended.note_failure called

  var at: Size = 0, count = 0
  while take queue.pop(full) is :ok(block) {
    invariant Ended.has_failed returned true
      or Disk.write_at.calls.size == queue.pop<List<u8>>.calls.size

    if not Ended.has_failed() {
      if Disk.write_at(file, at, block) is :failed(reason) { Ended.note_failure(reason) }
      at = Size.of(at + block.size) else panic("the output is no longer than the input")
    }

    count += 1
    if count % blocks_per_sync == 0 { _ = queue.try_put(syncs, file) }
    _ = queue.try_put(spare, block)
  }

  Ended.note_written(at)
  queue.close(syncs)
}

fn run_syncer() {
  // The system reports a failure to store only once, so the last sync wouldn't show it.
  claim not Disk.sync returned :failed(_) or Ended.note_failure called

  while queue.pop(syncs) is :ok(file) {
    if Disk.sync(file, false) is :failed(reason) { Ended.note_failure(reason) }
  }
}

// Whether each episode reached the reader's thread as it was given, and its result came back as it
// was made. No proof can follow a value through a locked port, so claims have this as a condition.
pub spec fn crosses_intact() -> Bool {
  not any write_trimmed(given, _, _, _) returned got {
    not any Sender.send_trimmed(_, taken) returned made {
      identical(taken, given) and identical(made, got)
    }
  }
}

// Writes the input less its cuts to an empty file, which the caller has yet to sync in full, and
// to give its true header. `output` is the name that a failure gives it.
pub fn write_trimmed(
  take episode: Episode,
  file: FileId,
  output: Path,
  block_size: BlockSize,
) -> Trimmed {
  claim if succeeds {
    any Ending.collect(_) returned ending { ending.disk_failure is none }
  }

  with Full = Queue<List<u8>>.new(block_count),
      Spare = Queue<List<u8>>.new(block_count),
      Syncs = Queue<FileId>.new(1),
      Opened = Handover { episode },
      Ended = Ending {} {
    for _ in 1..block_count { _ = queue.try_put(spare, List<u8>()) }  // The reader starts with one.

    cores.each(3, core => match core {
      0 => run_reader(block_size)
      1 => run_writer(file)
      else => run_syncer()
    })

    Ending { trimmed, written, disk_failure } = take Ended.collect()
    if disk_failure is some(reason) { fail io.error(output, reason) }
    done = take trimmed else panic("the reader has finished, or else failed")

    // No proof follows a block through the queue, so this checks that all of them arrived.
    if written != done.header.size + done.outcome.kept_size() { panic("audio was lost on its way") }
    done
  }
}
