// Reads an episode a piece at a time, to trim it or to time it.
import io
import ./pcm { Mono, frame_size }
import ./sources { BadAudio, Source }
import ./splicer { Kept }
import ./trimming { Outcome, Settings, Trimmer }
import ./wav { AudioSize, Format }

const bytes_per_read = 1 << 16

pub type TrimError = unreadable(io.Error) | bad_audio(BadAudio) | too_long | unsaved(io.Error)

// The start of an episode's mono recording, and how long all of it is.
pub data Opening { samples: List<i16>, frame_count: Size }

// Reads and checks the whole episode, but only keeps this many samples.
pub fn read_opening(take source: Source, length: Size) -> Opening {
  channels = source.channels()
  var samples = List<i16>(), frame_count: Size = 0
  loop {
    has_more = source.fill(bytes_per_read)
    if not has_more { source.check_end() }

    count = source.buffered().size / frame_size(channels)
    wanted = source.buffered()[..frame_size(channels) * min(count, length - samples.size)]
    pcm.decode(Mono(wanted, channels).audio(), edit samples)
    frame_count += count
    if not has_more { break }
    source.skip(frame_size(channels) * count)
  }

  _ = source.finish()
  Opening { samples, frame_count }
}

// What was done to an input.
pub type Trimmed {
  pub readonly outcome: Outcome,
  pub readonly format: Format?,     // raw audio has none
  pub readonly header: List<u8>,    // what goes before the kept audio, which is nothing if it's raw
  pub readonly other_chunks: Size,  // how many were left out
}

// Passes `keep` the output as it reads the episode, which is the audio that's outside the cuts. A
// WAV's comes after a header with no sizes, which the caller has to overwrite with the result's.
pub fn read_trimmed(path: Path, settings: Settings, edit kept: Kept, keep: fn([u8])) -> Trimmed {
  proved require kept.header.is_empty() and kept.audio.is_empty()
  claim never uses files except [files.read, keep]
  claim if succeeds {
    result.outcome.detector == settings.detector and result.outcome.pauses == settings.pauses
  }

  claim if succeeds {
    kept.header.size == result.header.size and kept.audio == result.outcome.kept_audio()
  }

  {
    var source = Source.open(path)
    format = source.format
    if format is some(known) { kept.begin(known.header(none), keep) }
    outcome = trim_audio(edit source, settings, edit kept, keep)
    other_chunks = source.finish()
    Trimmed { header: header_for(format, outcome), outcome, format, other_chunks }
  } catch e {
    fail match e {
      io.Error(reason) => TrimError.unreadable(reason)
      BadAudio(reason) => TrimError.bad_audio(reason)
      TrimError(reason) => reason
    }
  }
}

fn header_for(format: Format?, outcome: Outcome) -> List<u8> {
  known = format else return []
  size = AudioSize.of(outcome.kept_size()) else fail TrimError.too_long
  known.header(size)
}

fn trim_audio(edit source: Source, settings: Settings, edit kept: Kept, keep: fn([u8])) -> Outcome {
  var trimmer = Trimmer.new(source.channels(), settings.detector, settings.pauses)
  loop {
    invariant trimmer.planner.detector == settings.detector
      and trimmer.planner.pauses == settings.pauses
    invariant trimmer.has_kept(kept)

    // Reading at least as much as is held keeps the work linear, however long the window is.
    held = source.buffered().size
    if not source.fill(held + max(held, bytes_per_read)) { break }
    source.skip(trimmer.add(source.buffered(), edit kept, keep))
  }

  source.check_end()
  trimmer.finish(source.buffered(), edit kept, keep)
}
