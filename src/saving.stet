// Saves a trimmed episode, and its labels. A save that fails leaves the old file, or the whole new
// one if only its folder couldn't be synced. Bad input is reported ahead of output that couldn't be
// saved, so all of the input is read either way.
import file_changes { Writer }
import io
import ./clashes { is_replaceable }
import ./cut_lists { CutList }
import ./drafts { Draft }
import ./episodes { Episode }
import ./labels { is_track, write_track }
import ./pipeline { BlockSize }
import ./reading { Trimmed, read_trimmed }
import ./splicer { Kept }
import ./wav { Rate }

// Below this many bytes, starting threads takes longer than they save.
const worth_threads = 1 << 22

fn read_without_saving(take episode: Episode) -> Trimmed {
  var kept = Kept.new()
  read_trimmed(episode, edit kept, _ => {})
}

// For output that has failed before the audio was read. This reads it first, in case it's bad too.
pub fn give_up(take episode: Episode, take reason: io.Error) -> never {
  _ = read_without_saving(episode)
  fail reason
}

fn save_on_one_thread(take episode: Episode, output: Path) -> Trimmed {
  claim if succeeds { result.is_of(old episode) }
  claim if succeeds and result.format is not none and output.display() != "/dev/null" {
    any Writer.rewrite(_, at, bytes) returned _ { at == 0 and bytes == result.header }
  }

  // Once the audio is on the disk, the output has to be found to be something that it may replace.
  claim before io.stat(_) { Writer.sync returned _ }
  claim if succeeds and output.display() != "/dev/null" {
    any io.stat(path) returned found {
      path == output and is_replaceable(found, (old episode).source.input.origin)
    }
  }

  // A Writer can go back to the header, so it has to have a file.
  if output.display() == "/dev/null" { return read_without_saving(episode) }

  origin = episode.source.input.origin
  var unread: Episode? = episode, trimmed: Trimmed? = none
  file_changes.save_by_writer(output, (edit writer) => {
    opened = unread.take() else panic("a save calls its function once")
    var kept = Kept.new()

    // Once a write has failed, so does the save.
    trimmed = read_trimmed(opened, edit kept, bytes => writer.add(bytes) catch _ {})
    if trimmed is some(done) and done.format is not none { writer.rewrite(0, done.header) }
    writer.sync()
    clashes.check_output_replaceable(io.stat(output), origin)
  }) catch io.Error(e) {
    opened = unread.take() else fail e
    give_up(opened, e)
  }

  trimmed else panic("a save that succeeds has called its function")
}

fn save_on_threads(take episode: Episode, output: Path, block_size: BlockSize) -> Trimmed {
  claim if succeeds and pipeline.crosses_intact() { result.is_of(old episode) }
  claim before Draft.publish(_, path, from) {
    path == output
      and from == (old episode).source.input.origin
      and pipeline.write_trimmed returned _
  }

  // A WAV isn't published until it has its true header.
  claim before Draft.publish(_, _, _) {
    any pipeline.write_trimmed returned trimmed {
      trimmed.format is none
        or any Draft.rewrite_start(_, bytes, _) returned _ { bytes == trimmed.header }
    }
  }

  origin = episode.source.input.origin
  draft = Draft.open(output) else return save_on_one_thread(episode, output)
  {
    trimmed = pipeline.write_trimmed(episode, draft.id(), output, block_size)
    if trimmed.format is not none { draft.rewrite_start(trimmed.header, output) }
    draft.publish(output, origin)
    trimmed
  } catch e {
    draft.discard()
    fail e
  }
}

pub fn save_trimmed(take episode: Episode, output: Path) -> Trimmed {
  claim if succeeds and pipeline.crosses_intact() { result.is_of(old episode) }
  claim never uses files except [files.read, save_on_threads, save_on_one_thread]

  clashes.check_before_audio(episode.source, output)

  // A pipe doesn't say how long it is.
  origin = episode.source.input.origin
  {
    if origin.kind != :file or origin.size >= worth_threads {
      save_on_threads(episode, output, pipeline.usual_block_size)
    } else {
      save_on_one_thread(episode, output)
    }
  } catch io.Error { reason: :exists, .. } {
    fail clashes.OutputTaken {}  // Some disks refuse by themselves to replace a file.
  }
}

// Replaces the labels' file whole or not at all, and only if it's still a track by then.
pub fn save_track(path: Path, cuts: CutList, rate: Rate) {
  claim never uses files except [files.read, file_changes.save_by_writer, write_track, Writer.sync]
  claim never uses Writer.add except [write_track]
  claim before file_changes.save_by_writer(to) { to == path }
  claim before write_track(_, given, given_rate) {
    given.listed == cuts.listed and given_rate == rate
  }

  claim if succeeds and path.display() != "/dev/null" {
    write_track.calls.size == 1 and write_track returned _
  }

  // Once the new labels are on the disk, what they would replace has to be found to be a track.
  claim if succeeds and path.display() != "/dev/null" { last is_track(path) returned true }
  claim before is_track(_) { write_track returned _ and Writer.sync returned _ }

  // A Writer has to have a file.
  if path.display() == "/dev/null" { return }
  file_changes.save_by_writer(path, (edit writer) => {
    write_track(edit writer, cuts, rate)
    writer.sync()  // This is the slow step, so the look comes after it.
    clashes.check_labels_replaceable(path)
  })
}
