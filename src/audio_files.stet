// Reads and writes raw audio a piece at a time.
import io
import ./pcm
import ./trimming { Outcome, Trimmer }

const bytes_per_read = 1 << 16

pub type HalfSample { name: Text }

HalfSample is Shown {
  fn text(self) -> LogLine { "{@name} isn't 16-bit audio: it has an odd number of bytes" }
}

pub type TrimError = unreadable(io.Error) | half_sample(HalfSample) | unsaved(io.Error)

pub fn read(path: Path) -> List<i16> {
  var reader = io.reader(path), samples = List<i16>()
  while reader.fill(2) >= 2 {
    whole = reader.buffered().size.round_down(2)
    pcm.decode(reader.buffered()[..whole], edit samples)
    reader.skip(whole)
  }

  if not reader.buffered().is_empty() { fail HalfSample { name: reader.name } }
  samples
}

// Reads the whole episode, and passes `keep` the audio that's outside the cuts.
fn read_trimmed(edit reader: io.Reader, take trimmer: Trimmer, keep: fn([u8])) -> Outcome {
  loop {
    // Reading at least as much as is held keeps the work linear, however long the window is.
    held = reader.buffered().size
    wanted = held + max(held, bytes_per_read)
    if reader.fill(wanted) < wanted { break }
    reader.skip(trimmer.add(reader.buffered(), keep))
  }

  if reader.buffered().size % 2 != 0 { fail HalfSample { name: reader.name } }
  trimmer.finish(reader.buffered(), keep)
}

// Saves the input less its cuts. If that fails, the output is left as it was. Bad input is reported
// ahead of output that couldn't be saved, so all of the input is read either way.
pub fn save_trimmed(input: Path, output: Path, trimmer: Trimmer) -> Outcome {
  var reader = io.reader(input) catch e { fail TrimError.unreadable(e) }
  var outcome: Outcome? = none
  io.save_with(output, add => {
    // Once a write has failed, so does the save.
    outcome = read_checked(edit reader, trimmer, audio => add(audio) catch _ {})
  }) catch io.Error(e) {
    if outcome is none {
      _ = read_checked(edit reader, trimmer, _ => {})
    }

    fail TrimError.unsaved(e)
  }

  outcome else panic("a save that succeeds has called its function")
}

fn read_checked(edit reader: io.Reader, trimmer: Trimmer, keep: fn([u8])) -> Outcome {
  read_trimmed(edit reader, trimmer, keep) catch e {
    match e {
      io.Error(reason) => fail TrimError.unreadable(reason)
      HalfSample(reason) => fail TrimError.half_sample(reason)
    }
  }
}
