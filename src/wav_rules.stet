// Says which of an input's bytes are its audio, and what a header has to hold, in words that only
// claims use.
import ./wav { Format }

// The number in the `size` bytes from `at`.
spec fn has_number(bytes: [u8], at: Int, size: Int, number: Int) -> Bool {
  0 <= at <= bytes.size - size
    and if size == 2 {
      bytes.load_le16(at) == number
    } else {
      size == 4 and bytes.load_le32(at) == number
    }
}

pub spec fn has_name(bytes: [u8], at: Int, name: [u8]) -> Bool {
  0 <= at <= bytes.size - 4 and bytes[at..at + 4] == name
}

// Whether the input may be taken for raw audio: it doesn't begin as a WAV or another format does.
pub spec fn is_raw(input: [u8]) -> Bool {
  not ((has_name(input, 8, "WAVE")
      and (has_name(input, 0, "RIFF") or has_name(input, 0, "RF64") or has_name(input, 0, "RIFX")))
    or (input.size >= 3 and input[..3] == "ID3".bytes)
    or has_name(input, 0, "BW64")
    or has_name(input, 0, "fLaC")
    or has_name(input, 0, "OggS")
    or has_name(input, 0, "FORM")
    or has_name(input, 0, "caff")
    or has_name(input, 4, "ftyp"))
}

// Whether this is the body of a `fmt ` chunk for 16-bit PCM, with the format's channels and rate.
pub spec fn describes(body: [u8], format: Format) -> Bool {
  (has_number(body, 0, 2, 1) or (has_number(body, 0, 2, 0xfffe) and has_number(body, 24, 4, 1)))
    and has_number(body, 2, 2, format.channels)
    and has_number(body, 4, 4, format.rate)
    and has_number(body, 12, 2, 2 * format.channels)
    and has_number(body, 14, 2, 16)
}

// Whether this is the plain header for `size` bytes of audio.
pub spec fn is_header(header: [u8], format: Format, size: Int) -> Bool {
  header.size == 44
    and has_name(header, 0, "RIFF")
    and has_number(header, 4, 4, header.size + size - 8)
    and has_name(header, 8, "WAVE")
    and has_name(header, 12, "fmt ")
    and has_number(header, 16, 4, 16)
    and has_number(header, 20, 2, 1)
    and describes(header[20..36], format)
    and has_number(header, 28, 4, 2 * format.channels * format.rate)
    and has_name(header, 36, "data")
    and has_number(header, 40, 4, size)
}

// A chunk has a name, the size of its body, the body, and a byte of padding if that size is odd.
pub spec fn body_size(input: [u8], chunk: Int) -> Int {
  claim 0 <= result <= 0xffff_ffff

  if 0 <= chunk <= input.size - 8 { input.load_le32(chunk + 4) } else { 0 }
}

pub spec fn after_chunk(input: [u8], chunk: Int) -> Int {
  chunk + 8 + body_size(input, chunk) + body_size(input, chunk) % 2
}

// Where the first chunk with this name is, from the one at `from` on.
pub spec fn find_chunk(input: [u8], name: [u8], from: Int) -> Int? {
  decreases input.size - from
  claim if result is some(chunk) { 0 <= from <= chunk <= input.size - 8 }

  if from < 0 or from > input.size - 8 { return none }
  if has_name(input, from, name) { from } else { find_chunk(input, name, after_chunk(input, from)) }
}

// Whether the input ends with whole chunks from `from` on, none of which is a `data` chunk.
pub spec fn are_other_chunks(input: [u8], from: Int) -> Bool {
  decreases input.size - from

  from >= input.size
    or (0 <= from
      and from + 8 + body_size(input, from) <= input.size
      and not has_name(input, from, "data")
      and are_other_chunks(input, after_chunk(input, from)))
}

// Whether the first `fmt ` chunk gives this format, and is before the position `limit`.
pub spec fn has_format(input: [u8], format: Format, limit: Int) -> Bool {
  find_chunk(input, "fmt ", 12) is some(chunk)
    and chunk < limit
    and describes(input[chunk + 8..min(chunk + 8 + body_size(input, chunk), input.size)], format)
}

// Whether the input says that it has this format, and that its audio begins at `start` and has
// `size` bytes. Raw audio has no format, and audio with no size runs to the end of the input.
pub spec fn has_layout(input: [u8], format: Format?, start: Int, size: Size?) -> Bool {
  known = format else return is_raw(input) and start == 0 and size is none
  stated = body_size(input, start - 8)
  has_name(input, 0, "RIFF")
    and has_name(input, 8, "WAVE")
    and find_chunk(input, "data", 12) == start - 8
    and has_format(input, known, start - 8)
    and if stated == 0 or stated == 0xffff_ffff {
      size is none
    } else {
      size is some(n) and n == stated
    }
}

// Whether this is all of the input's audio, in this format, with nothing after it that may be more.
pub spec fn is_recording(input: [u8], format: Format?, audio: [u8]) -> Bool {
  if not (has_name(input, 0, "RIFF") and has_name(input, 8, "WAVE")) {
    return is_raw(input) and format is none and audio == input
  }

  chunk = find_chunk(input, "data", 12) else return false
  stated = body_size(input, chunk)
  end = if stated == 0 or stated == 0xffff_ffff { input.size } else { chunk + 8 + stated }
  format is some(known)
    and has_format(input, known, chunk)
    and end <= input.size
    and audio == input[chunk + 8..end]
    and are_other_chunks(input, end)
}

// By the rules for reading, a header and its audio are a recording of just that audio.
pub proof fn reads_back(header: [u8], format: Format, audio: [u8]) {
  require is_header(header, format, audio.size)
  claim is_recording(header + audio, format, audio)
}
