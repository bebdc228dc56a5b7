// Reads raw audio, a piece at a time.
import io
import system
import ./pcm
import ./rules { without_cuts }
import ./splicer { Kept }
import ./trimming { Outcome, Settings, Trimmer }

const bytes_per_read = 1 << 16

pub type HalfSample { name: Text }

HalfSample is Shown {
  fn text(self) -> LogLine { "{@name} isn't 16-bit audio: it has an odd number of bytes" }
}

pub type TrimError = unreadable(io.Error) | half_sample(HalfSample) | unsaved(io.Error)

// Returns the whole episode.
pub fn read(path: Path) -> List<i16> {
  var reader = io.reader(path), samples = List<i16>()
  while reader.fill(2) >= 2 {
    whole = reader.buffered().size.round_down(2)
    pcm.decode(reader.buffered()[..whole], edit samples)
    reader.skip(whole)
  }

  if not reader.buffered().is_empty() { fail HalfSample { name: reader.name } }
  samples
}

// Passes `keep` the audio that's outside the cuts, as it reads the episode.
pub fn read_trimmed(path: Path, settings: Settings, edit kept: Kept, keep: fn([u8])) -> Outcome {
  proved require kept.audio.is_empty()
  claim never uses files except [files.read, keep]
  claim if succeeds {
    result.detector == settings.detector and result.pauses == settings.pauses
  }

  claim if succeeds {
    kept.audio == without_cuts(result.heard, result.channels, result.cuts.listed)
  }

  // The Outcome's claims are about the whole file, if nothing changes it meanwhile.
  claim every contents: List<u8> {
    if succeeds and io.holds(path.display(), contents) { result.heard == contents }
  }

  var trimmer = Trimmer.new(1, settings.detector, settings.pauses)
  var reader = io.reader(path) catch e { fail TrimError.unreadable(e) }
  loop {
    invariant reader.name == path.display() and reader.end == system.no_limit
    invariant trimmer.planner.detector == settings.detector
      and trimmer.planner.pauses == settings.pauses
    invariant reader.position() == trimmer.position()
      and trimmer.heard[trimmer.position()..] == reader.buffered()
    invariant trimmer.has_kept(kept)
    invariant every contents: List<u8> {
      if io.holds(path.display(), contents) { trimmer.heard.is_prefix_of(contents) }
    }

    // Reading at least as much as is held keeps the work linear, however long the window is.
    held = reader.buffered().size
    wanted = held + max(held, bytes_per_read)
    available = reader.fill(wanted) catch e { fail TrimError.unreadable(e) }
    if available < wanted { break }
    reader.skip(trimmer.add(reader.buffered(), edit kept, keep))
  }

  if reader.buffered().size % 2 != 0 {
    fail TrimError.half_sample(HalfSample { name: reader.name })
  }

  trimmer.finish(reader.buffered(), edit kept, keep)
}
