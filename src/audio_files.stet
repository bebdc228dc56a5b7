// Reads and writes raw audio a piece at a time, so that an episode is only in memory once.
import io
import ./pcm
import ./silences { Span }

const samples_per_write = 1 << 16

pub type HalfSample { name: Text }

HalfSample is Shown {
  fn text(self) -> LogLine { "{@name} isn't 16-bit audio: it has an odd number of bytes" }
}

pub fn read(path: Path) -> List<i16> {
  var reader = io.reader(path), samples = List<i16>()
  while reader.fill(2) >= 2 {
    whole = reader.buffered().size.round_down(2)
    pcm.decode(reader.buffered()[..whole], edit samples)
    reader.skip(whole)
  }

  if not reader.buffered().is_empty() { fail HalfSample { name: reader.name } }
  samples
}

fn write(samples: [i16], add: fn([u8]) fails io.Error) {
  for piece in samples.chunks(samples_per_write) { add(pcm.encode(piece)) }
}

// Saves the samples that are outside the cuts. If that fails, the file is left as it was.
pub fn save_trimmed(path: Path, samples: [i16], cuts: [Span]) {
  io.save_with(path, add => {
    var start = 0
    for cut in cuts {
      write(samples[start..cut.start], add)
      start = cut.end
    }

    write(samples[start..], add)
  })
}
