// Reads raw audio, a piece at a time.
import io
import ./pcm
import ./trimming { Outcome, Trimmer }

const bytes_per_read = 1 << 16

pub type HalfSample { name: Text }

HalfSample is Shown {
  fn text(self) -> LogLine { "{@name} isn't 16-bit audio: it has an odd number of bytes" }
}

pub type TrimError = unreadable(io.Error) | half_sample(HalfSample) | unsaved(io.Error)

// Returns the whole episode.
pub fn read(path: Path) -> List<i16> {
  var reader = io.reader(path), samples = List<i16>()
  while reader.fill(2) >= 2 {
    whole = reader.buffered().size.round_down(2)
    pcm.decode(reader.buffered()[..whole], edit samples)
    reader.skip(whole)
  }

  if not reader.buffered().is_empty() { fail HalfSample { name: reader.name } }
  samples
}

// Passes `keep` the audio that's outside the cuts, as it reads the episode.
pub fn read_trimmed(path: Path, take trimmer: Trimmer, keep: fn([u8])) -> Outcome {
  var reader = io.reader(path) catch e { fail TrimError.unreadable(e) }
  loop {
    // Reading at least as much as is held keeps the work linear, however long the window is.
    held = reader.buffered().size
    wanted = held + max(held, bytes_per_read)
    available = reader.fill(wanted) catch e { fail TrimError.unreadable(e) }
    if available < wanted { break }
    reader.skip(trimmer.add(reader.buffered(), keep))
  }

  if reader.buffered().size % 2 != 0 {
    fail TrimError.half_sample(HalfSample { name: reader.name })
  }

  trimmer.finish(reader.buffered(), keep)
}
