// Reads raw audio, a piece at a time.
import io
import system
import ./pcm { Mono, frame_size }
import ./rules { without_cuts }
import ./sources { Source }
import ./splicer { Kept }
import ./trimming { Outcome, Settings, Trimmer }

const bytes_per_read = 1 << 16

pub type HalfSample { name: Text }

HalfSample is Shown {
  fn text(self) -> LogLine { "{@name} isn't 16-bit audio: it has an odd number of bytes" }
}

pub type TrimError = unreadable(io.Error) | half_sample(HalfSample) | unsaved(io.Error)

// The start of an episode's mono recording, and how long all of it is.
pub data Opening { samples: List<i16>, frame_count: Size }

// Reads and checks the whole episode, but only keeps this many samples.
pub fn read_opening(take source: Source, length: Size) -> Opening {
  channels = source.channels()
  var samples = List<i16>(), frame_count: Size = 0
  loop {
    has_more = source.fill(bytes_per_read)
    if not has_more { source.check_end() }

    count = source.buffered().size / frame_size(channels)
    wanted = source.buffered()[..frame_size(channels) * min(count, length - samples.size)]
    pcm.decode(Mono(wanted, channels).audio(), edit samples)
    frame_count += count
    if not has_more { break }
    source.skip(frame_size(channels) * count)
  }

  _ = source.finish()
  Opening { samples, frame_count }
}

// Passes `keep` the audio that's outside the cuts, as it reads the episode.
pub fn read_trimmed(path: Path, settings: Settings, edit kept: Kept, keep: fn([u8])) -> Outcome {
  proved require kept.audio.is_empty()
  claim never uses files except [files.read, keep]
  claim if succeeds {
    result.detector == settings.detector and result.pauses == settings.pauses
  }

  claim if succeeds {
    kept.audio == without_cuts(result.heard, result.channels, result.cuts.listed)
  }

  // The Outcome's claims are about the whole file, if nothing changes it meanwhile.
  claim every contents: List<u8> {
    if succeeds and io.holds(path.display(), contents) { result.heard == contents }
  }

  var trimmer = Trimmer.new(1, settings.detector, settings.pauses)
  var reader = io.reader(path) catch e { fail TrimError.unreadable(e) }
  loop {
    invariant reader.name == path.display() and reader.end == system.no_limit
    invariant trimmer.planner.detector == settings.detector
      and trimmer.planner.pauses == settings.pauses
    invariant reader.position() == trimmer.position()
      and trimmer.heard[trimmer.position()..] == reader.buffered()
    invariant trimmer.has_kept(kept)
    invariant every contents: List<u8> {
      if io.holds(path.display(), contents) { trimmer.heard.is_prefix_of(contents) }
    }

    // Reading at least as much as is held keeps the work linear, however long the window is.
    held = reader.buffered().size
    wanted = held + max(held, bytes_per_read)
    available = reader.fill(wanted) catch e { fail TrimError.unreadable(e) }
    if available < wanted { break }
    reader.skip(trimmer.add(reader.buffered(), edit kept, keep))
  }

  if reader.buffered().size % 2 != 0 {
    fail TrimError.half_sample(HalfSample { name: reader.name })
  }

  trimmer.finish(reader.buffered(), edit kept, keep)
}
