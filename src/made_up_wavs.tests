// Builds WAV files for the tests, with none of the tool's code.
import codec

// A number in this many bytes, low byte first.
pub fn field(number: Int, size: Size) -> List<u8> {
  List.filled_by(size, at => u8(number / 256.pow(at) % 256))
}

// The body of a `fmt ` chunk.
pub fn plain_format(channels: Int, rate: Int, bits: Int = 16, tag: Int = 1) -> List<u8> {
  frame = channels * bits / 8
  concat([
    field(tag, 2),
    field(channels, 2),
    field(rate, 4),
    field(rate * frame, 4),
    field(frame, 2),
    field(bits, 2),
  ])
}

// The same for an extensible format, whose tag begins a longer id.
pub fn extensible_format(channels: Int, rate: Int, bits: Int = 16, tag: Int = 1) -> List<u8> {
  rest_of_id = codec.from_hex("00001000800000aa00389b71") else panic("that's hex")
  extension = concat([field(22, 2), field(bits, 2), field(3, 4), field(tag, 4), rest_of_id])
  plain_format(channels, rate, bits, 0xfffe) + extension
}

pub fn chunk(name: [u8], body: [u8]) -> List<u8> {
  concat([name, field(body.size, 4), body, field(0, body.size % 2)])
}

pub fn riff(chunks: [List<u8>]) -> List<u8> { chunk("RIFF", concat(["WAVE", chunks.join([])])) }

// A WAV with the plain header, and no other chunks.
pub fn plain_wav(channels: Int, rate: Int, audio: [u8]) -> List<u8> {
  riff([chunk("fmt ", plain_format(channels, rate)), chunk("data", audio)])
}

pub fn overwritten(bytes: [u8], at: Size, part: [u8]) -> List<u8> {
  concat([bytes[..at], part, bytes[at + part.size..]])
}
