// Reads a recording's frames a piece at a time, from raw audio or from among a WAV's chunks.
import io
import ./pcm { Channels, frame_size }
import ./wav { Format, Problem }

pub type BadAudio { name: Text, problem: Problem }

BadAudio is Shown {
  fn text(self) -> LogLine { "{@name} {@problem.message}" }
}

pub type Source {
  reader: io.Reader,
  pub readonly format: Format? = none,  // raw audio has none
  start: Size = 0,                      // where in the input the audio begins
  size: Size? = none,                   // its bytes, unless it runs to the end of the input
  other_chunks: Size = 0,               // how many came before it
}

// Reads the input as far as its first frame.
pub fn Source.open(path: Path) -> Source {
  var reader = io.reader(path)
  if reader.fill(riff_size) < riff_size or reader.buffered()[8..riff_size] != "WAVE".bytes {
    return Source { reader }
  }

  match reader.buffered()[..4] {
    "RIFF" => find_audio(reader)
    "RF64" | "RIFX" => fail refusal(reader, :other_container)
    else => Source { reader }
  }
}

pub fn Source.channels(self) -> Channels { @format?.channels else 1 }

// The audio that has been read, and not yet skipped.
pub fn Source.buffered(self) -> [u8] {
  size = @size else return @reader.buffered()
  @reader.buffered().first_items(@start + size - @reader.position())
}

// Reads until this many bytes of audio are buffered, and returns false if it ends first.
pub fn Source.fill(edit self, wanted: Int) -> Bool {
  _ = @reader.fill(wanted)
  @buffered().size >= wanted
}

pub fn Source.skip(edit self, size: Size) {
  require size <= @buffered().size

  @reader.skip(size)
}

// Once `fill` has found the end, checks that the audio is whole.
pub fn Source.check_end(self) {
  size = @reader.position() + @buffered().size - @start
  if size % frame_size(@channels()) != 0 or size != (@size else size) {
    fail refusal(@reader, if @format is none { :half_sample } else { :cut_short })
  }
}

// After that, checks the rest of the input. Returns how many chunks it had besides its format and
// its audio.
pub fn Source.finish(take self) -> Size {
  @reader.skip(@buffered().size)
  if @size is none { return @other_chunks }

  var count = @other_chunks
  while @reader.fill(1) > 0 {
    chunk = next_chunk(edit @reader) else fail refusal(@reader, :stray_bytes)

    // A second WAV is a whole chunk too, and silence would pass for empty chunks with no name.
    if chunk.name is "data" | "RIFF" { fail refusal(@reader, :second_audio) }
    if not chunk.name.all(byte => byte is ' '..='~') or not skip_body(edit @reader, chunk.size) {
      fail refusal(@reader, :stray_bytes)
    }

    count += 1
  }

  count
}

fn refusal(reader: io.Reader, problem: Problem) -> BadAudio {
  BadAudio { name: reader.name, problem }
}

const riff_size = 12  // "RIFF", a size that's ignored, and "WAVE"
const chunk_header_size = 8

type Chunk { name: [u8; 4], size: u32 }

// Reads a chunk's header, or returns none if the input ends first.
fn next_chunk(edit reader: io.Reader) -> Chunk? {
  if reader.fill(chunk_header_size) < chunk_header_size { return none }
  header = reader.buffered()
  chunk = Chunk { name: [header[0], header[1], header[2], header[3]], size: header.load_le32(4) }
  reader.skip(chunk_header_size)
  chunk
}

// Passes over a chunk's body and its padding. Returns false if the input ends inside the body.
fn skip_body(edit reader: io.Reader, size: u32) -> Bool {
  var left = Int(size) + size % 2
  while left > 0 {
    step = min(reader.fill(1), left)
    if step == 0 { return left <= size % 2 }
    reader.skip(step)
    left -= step
  }

  true
}

// Reads the format from the body of a `fmt ` chunk, without passing over it.
fn peek_format(edit reader: io.Reader, size: u32) -> Format {
  wanted = min(Int(size), wav.extensible_size)
  if reader.fill(wanted) < wanted { fail refusal(reader, :no_audio) }
  Format.parse(reader.buffered()[..wanted]) catch problem { fail refusal(reader, problem) }
}

// Goes through a WAV's chunks, as far as the body of its `data` chunk.
fn find_audio(take reader: io.Reader) -> Source {
  reader.skip(riff_size)
  var format: Format? = none, other_chunks = 0
  loop {
    chunk = next_chunk(edit reader) else fail refusal(reader, :no_audio)
    if chunk.name is "data" {
      if format is none { fail refusal(reader, :bad_format) }
      start = reader.position()
      size = if chunk.size is 0 | 0xffff_ffff { none } else { some(Int(chunk.size)) }
      return Source { reader, format, start, size, other_chunks }
    }

    if chunk.name is not "fmt " {
      other_chunks += 1
    } else if format is none {
      format = peek_format(edit reader, chunk.size)
    } else if format == peek_format(edit reader, chunk.size) {
      other_chunks += 1
    } else {
      fail refusal(reader, :two_formats)
    }

    if not skip_body(edit reader, chunk.size) { fail refusal(reader, :no_audio) }
  }
}
