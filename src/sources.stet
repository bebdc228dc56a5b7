// Reads a recording's frames a piece at a time, from raw audio or from among a WAV's chunks.
import io
import ./inputs { BadAudio, Input, holds_piped }
import ./pcm { Channels, frame_size }
import ./wav { Format, Problem }
import ./wav_rules {
  after_chunk, are_other_chunks, body_size, describes, find_chunk, has_format, has_layout, has_name,
  is_raw,
}

pub type Source {
  pub readonly input: Input,
  pub readonly format: Format? = none,  // raw audio has none
  pub readonly start: Size = 0,         // where in the input the audio begins
  pub readonly size: Size? = none,      // its bytes, unless it runs to the end of the input
  other_chunks: Size = 0,               // how many came before it
}
  claim @start <= @input.position()
  claim if @size is some(stated) { @input.position() <= @start + stated }

pub spec fn Source.name(self) -> Str { @input.name() }

// How many bytes of audio have been skipped.
pub spec fn Source.position(self) -> Int { @input.position() - @start }

// The audio that it gives, if the input has these contents.
pub spec fn Source.audio_in(self, contents: [u8]) -> [u8] {
  rest = contents[min(@start, contents.size)..]
  rest[..min(@size else rest.size, rest.size)]
}

pub spec fn Source.reads_as(self, other: Source) -> Bool {
  @name() == other.name()
    and @input.origin == other.input.origin
    and @format == other.format
    and @start == other.start
    and @size == other.size
}

// Whether all that's left of the stated size is buffered.
pub spec fn Source.has_stated_size(self) -> Bool {
  if @size is some(stated) { @position() + @buffered().size == stated } else { true }
}

// Reads any header, and stops where the audio begins. There may yet turn out to be none.
pub fn Source.open(path: Path) -> Source {
  claim if succeeds { result.input.comes_from(path) and result.position() == 0 }
  claim if succeeds {
    any io.File.stat(file) returned stat {
      file.name == path.display() and stat == result.input.origin
    }
  }

  claim every contents: List<u8> {
    if succeeds and io.holds(result.name(), contents) {
      has_layout(contents, result.format, result.start, result.size)
    }
  }

  // Raw audio is never refused for how it begins.
  claim every contents: List<u8> {
    if fails BadAudio and io.holds(path.display(), contents) and holds_piped(contents) {
      not is_raw(contents)
    }
  }

  var input = Input.open(path)
  is_wave = input.fill(riff_size) >= riff_size and input.buffered()[8..riff_size] == "WAVE".bytes
  head = input.buffered()
  if is_wave and head[..4] is "RIFF" { return find_audio(input) }
  if has_signature(head) { fail input.refusal(:not_wav) }
  if is_wave and head[..4] is "RF64" | "RIFX" { fail input.refusal(:other_container) }
  Source { input }
}

// Whether these first bytes are those of an ID3 tag, BW64, FLAC, Ogg, AIFF, CAF or MP4.
fn has_signature(head: [u8]) -> Bool {
  head.starts_with("ID3")
    or head.first_items(4) is "BW64" | "fLaC" | "OggS" | "FORM" | "caff"
    or (head.size >= 8 and head[4..8] is "ftyp")
}

pub fn Source.channels(self) -> Channels { @format?.channels else 1 }

// The audio that has been read, and not yet skipped.
pub fn Source.buffered(self) -> [u8] {
  size = @size else return @input.buffered()
  @input.buffered().first_items(@start + size - @input.position())
}

// Reads until this many bytes of audio are buffered, and returns false if it ends first.
pub fn Source.fill(edit self, wanted: Int) -> Bool {
  claim @reads_as(old self) and @position() == (old self).position()
  claim (old self).buffered().is_prefix_of(@buffered())
  claim @position() + @buffered().size <= 1 << 56
  claim every contents: List<u8> {
    if succeeds and io.holds(@name(), contents) and @start + @position() <= contents.size {
      appears_at(@audio_in(contents), @buffered(), @position())
        and (result or @position() + @buffered().size == @audio_in(contents).size)
    }
  }

  _ = @input.fill(wanted)
  @buffered().size >= wanted
}

pub fn Source.skip(edit self, size: Size) {
  require size <= @buffered().size
  claim @reads_as(old self) and @position() == (old self).position() + size
  claim @buffered() == (old self).buffered()[size..]

  @input.skip(size)
}

// Once `fill` has found the end, checks that the audio is whole.
pub fn Source.check_end(self) {
  claim if succeeds {
    @has_stated_size() and (@position() + @buffered().size) % frame_size(@channels()) == 0
  }

  size = @input.position() + @buffered().size - @start
  if size % frame_size(@channels()) != 0 or size != (@size else size) {
    fail @input.refusal(if @format is none { :half_sample } else { :cut_short })
  }
}

// After that, checks the rest of the input. Returns how many chunks it had besides its format and
// its audio.
pub fn Source.finish(take self) -> Size {
  proved require @has_stated_size()
  claim every contents: List<u8> {
    if succeeds and io.holds(@name(), contents) and @size is some(stated) {
      are_other_chunks(contents, @start + stated)
    }
  }

  stated = @size else return @other_chunks
  spec end = @start + stated
  spec name = @name()
  rest = @buffered().size
  var input = take @input, count = @other_chunks
  input.skip(rest)
  while input.fill(1) > 0 {
    invariant every contents: List<u8> {
      if io.holds(name, contents) {
        are_other_chunks(contents, end) == are_other_chunks(contents, input.position())
      }
    }

    chunk = next_chunk(edit input) else fail input.refusal(:stray_bytes)

    // A second WAV is a whole chunk too, and silence would pass for empty chunks with no name.
    if chunk.name is "data" | "RIFF" { fail input.refusal(:second_audio) }
    if not chunk.name.all(byte => byte is ' '..='~') or not skip_body(edit input, chunk.size) {
      fail input.refusal(:stray_bytes)
    }

    count += 1
  }

  count
}

const riff_size = 12  // "RIFF", a size that's ignored, and "WAVE"
const chunk_header_size = 8

type Chunk { name: [u8; 4], size: u32 }

// Reads a chunk's header, or returns none if the input ends first.
fn next_chunk(edit input: Input) -> Chunk? {
  spec at = old input.position()
  claim input.name() == (old input).name()
  claim if succeeds and result is not none { input.position() == at + 8 }
  claim every contents: List<u8> {
    if succeeds and result is some(chunk) and io.holds(input.name(), contents) {
      at + 8 <= contents.size
        and has_name(contents, at, chunk.name)
        and chunk.size == body_size(contents, at)
    }
  }

  if input.fill(chunk_header_size) < chunk_header_size { return none }
  header = input.buffered()
  chunk = Chunk { name: [header[0], header[1], header[2], header[3]], size: header.load_le32(4) }
  input.skip(chunk_header_size)
  chunk
}

// Passes over a chunk's body and its padding. Returns false if the input ends inside the body.
fn skip_body(edit input: Input, size: u32) -> Bool {
  spec start = old input.position()
  spec end = start + size + size % 2
  claim input.name() == (old input).name()
  claim every contents: List<u8> {
    if succeeds and result and io.holds(input.name(), contents) and start <= contents.size {
      start + size <= contents.size and input.position() == min(end, contents.size)
    }
  }

  var left = Int(size) + size % 2
  while left > 0 {
    invariant input.name() == (old input).name()
    invariant left >= 0 and input.position() + left == end
    invariant every contents: List<u8> {
      if io.holds(input.name(), contents) and start <= contents.size {
        input.position() <= contents.size
      }
    }

    step = min(input.fill(1), left)
    if step == 0 { return left <= size % 2 }
    input.skip(step)
    left -= step
  }

  true
}

// Reads the format from the body of a `fmt ` chunk, without passing over it.
fn peek_format(edit input: Input, size: u32) -> Format {
  spec at = old input.position()
  claim input.name() == (old input).name() and input.position() == at
  claim every contents: List<u8> {
    if succeeds and io.holds(input.name(), contents) {
      at <= contents.size and describes(contents[at..min(at + size, contents.size)], result)
    }
  }

  wanted = min(Int(size), wav.extensible_size)
  if input.fill(wanted) < wanted { fail input.refusal(:no_audio) }
  Format.parse(input.buffered()[..wanted]) catch problem { fail input.refusal(problem) }
}

// Goes through a WAV's chunks, as far as the body of its `data` chunk.
fn find_audio(take input: Input) -> Source {
  require input.buffered().size >= riff_size
  proved require input.position() == 0
  spec name = (old input).name()
  claim if succeeds {
    result.name() == name and result.input.origin == (old input).origin and result.position() == 0
  }

  claim every contents: List<u8> {
    if succeeds
        and io.holds(name, contents)
        and has_name(contents, 0, "RIFF")
        and has_name(contents, 8, "WAVE") {
      has_layout(contents, result.format, result.start, result.size)
    }
  }

  input.skip(riff_size)
  var format: Format? = none, other_chunks = 0
  loop {
    spec at = input.position()

    invariant input.name() == name and 0 <= other_chunks <= at
    invariant every contents: List<u8> {
      if io.holds(name, contents) {
        find_chunk(contents, "data", 12) == find_chunk(contents, "data", at)
          and if format is some(known) {
            has_format(contents, known, at)
          } else {
            find_chunk(contents, "fmt ", 12) == find_chunk(contents, "fmt ", at)
          }
      }
    }

    chunk = next_chunk(edit input) else fail input.refusal(:no_audio)
    if chunk.name is "data" {
      if format is none { fail input.refusal(:bad_format) }
      start = input.position()
      size = if chunk.size is 0 | 0xffff_ffff { none } else { some(Int(chunk.size)) }
      return Source { input, format, start, size, other_chunks }
    }

    if chunk.name is not "fmt " {
      other_chunks += 1
    } else if format is none {
      format = peek_format(edit input, chunk.size)
    } else if format == peek_format(edit input, chunk.size) {
      other_chunks += 1
    } else {
      fail input.refusal(:two_formats)
    }

    if not skip_body(edit input, chunk.size) { fail input.refusal(:no_audio) }
  }
}
