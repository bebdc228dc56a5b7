// Goes through a WAV's chunks: those before its audio, and those after it.
import io
import ./inputs { Input }
import ./wav { Format, riff_header_size }
import ./wav_rules {
  are_other_chunks, body_size, describes, find_chunk, has_format, has_layout, has_name,
}

const chunk_header_size = 8

type Chunk { name: [u8; 4], size: u32 }

// Reads a chunk's header, or returns none if the input ends first.
fn next_chunk(edit input: Input) -> Chunk? {
  spec at = old input.position()
  claim input.name() == (old input).name()
  claim if succeeds and result is not none { input.position() == at + 8 }
  claim every contents: List<u8> {
    if succeeds and result is some(chunk) and io.holds(input.name(), contents) {
      at + 8 <= contents.size
        and has_name(contents, at, chunk.name)
        and chunk.size == body_size(contents, at)
    }
  }

  if input.fill(chunk_header_size) < chunk_header_size { return none }
  header = input.buffered()
  chunk = Chunk { name: [header[0], header[1], header[2], header[3]], size: header.load_le32(4) }
  input.skip(chunk_header_size)
  chunk
}

// Passes over a chunk's body and its padding. Returns false if the input ends inside the body.
fn skip_body(edit input: Input, size: u32) -> Bool {
  spec start = old input.position()
  spec end = start + size + size % 2
  claim input.name() == (old input).name()
  claim every contents: List<u8> {
    if succeeds and result and io.holds(input.name(), contents) and start <= contents.size {
      start + size <= contents.size and input.position() == min(end, contents.size)
    }
  }

  var left = Int(size) + size % 2
  while left > 0 {
    invariant input.name() == (old input).name()
    invariant left >= 0 and input.position() + left == end
    invariant every contents: List<u8> {
      if io.holds(input.name(), contents) and start <= contents.size {
        input.position() <= contents.size
      }
    }

    step = min(input.fill(1), left)
    if step == 0 { return left <= size % 2 }
    input.skip(step)
    left -= step
  }

  true
}

// Reads the format from the body of a `fmt ` chunk, without passing over it.
fn peek_format(edit input: Input, size: u32) -> Format {
  spec at = old input.position()
  claim input.name() == (old input).name() and input.position() == at
  claim every contents: List<u8> {
    if succeeds and io.holds(input.name(), contents) {
      at <= contents.size and describes(contents[at..min(at + size, contents.size)], result)
    }
  }

  wanted = min(Int(size), wav.extensible_size)
  if input.fill(wanted) < wanted { fail input.refusal(:no_audio) }
  Format.parse(input.buffered()[..wanted]) catch problem { fail input.refusal(problem) }
}

// What the chunks before the audio say.
pub data Header {
  format: Format,
  size: Size?,  // the audio's bytes, unless it runs to the end of the input
  other_chunks: Size,
}

// Reads a WAV from its start, as far as the body of its `data` chunk.
pub fn read_header(edit input: Input) -> Header {
  require input.buffered().size >= riff_header_size
  proved require input.position() == 0
  spec name = (old input).name()
  claim input.name() == name and input.origin == old input.origin
  claim every contents: List<u8> {
    if succeeds
        and io.holds(name, contents)
        and has_name(contents, 0, "RIFF")
        and has_name(contents, 8, "WAVE") {
      has_layout(contents, result.format, input.position(), result.size)
    }
  }

  input.skip(riff_header_size)
  var format: Format? = none, other_chunks = 0
  loop {
    spec at = input.position()

    invariant input.name() == name and 0 <= other_chunks <= at
    invariant every contents: List<u8> {
      if io.holds(name, contents) {
        find_chunk(contents, "data", 12) == find_chunk(contents, "data", at)
          and if format is some(known) {
            has_format(contents, known, at)
          } else {
            find_chunk(contents, "fmt ", 12) == find_chunk(contents, "fmt ", at)
          }
      }
    }

    chunk = next_chunk(edit input) else fail input.refusal(:no_audio)
    if chunk.name is "data" {
      known = format else fail input.refusal(:bad_format)
      size = if chunk.size is 0 | 0xffff_ffff { none } else { some(Int(chunk.size)) }
      return Header { format: known, size, other_chunks }
    }

    if chunk.name is not "fmt " {
      other_chunks += 1
    } else if format is none {
      format = peek_format(edit input, chunk.size)
    } else if format == peek_format(edit input, chunk.size) {
      other_chunks += 1
    } else {
      fail input.refusal(:two_formats)
    }

    if not skip_body(edit input, chunk.size) { fail input.refusal(:no_audio) }
  }
}

// Checks the chunks from the end of a WAV's audio to the end of the input, and counts them.
pub fn read_ending(edit input: Input, edit count: Size) {
  spec name = (old input).name()
  spec end = old input.position()
  claim every contents: List<u8> {
    if succeeds and io.holds(name, contents) { are_other_chunks(contents, end) }
  }

  while input.fill(1) > 0 {
    invariant every contents: List<u8> {
      if io.holds(name, contents) {
        are_other_chunks(contents, end) == are_other_chunks(contents, input.position())
      }
    }

    chunk = next_chunk(edit input) else fail input.refusal(:stray_bytes)

    // A second WAV is a whole chunk too, and silence would pass for empty chunks with no name.
    if chunk.name is "data" | "RIFF" { fail input.refusal(:second_audio) }
    if not chunk.name.all(byte => byte is ' '..='~') or not skip_body(edit input, chunk.size) {
      fail input.refusal(:stray_bytes)
    }

    count += 1
  }
}
