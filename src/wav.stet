// Reads a WAV's format, and writes its header. Every number in a WAV has its low byte first.
import ./pcm { Channels, frame_size }
import ./wav_rules { describes, is_header }

pub const riff_header_size = 12  // "RIFF", a size that's ignored, and "WAVE"
const largest_field = 0xffff_ffff

pub type Rate = Int where 1 <= it <= largest_field  // in frames per second

// A header gives the bytes per second too, so those have to fit in it.
pub data Format { channels: Channels, rate: Rate }
  where frame_size(channels) * rate <= largest_field

// Why an input is refused. Each message follows the name of the input.
pub table Problem      | message: LogLine {
  foreign_signature    | "is in another format: a WAV or raw 16-bit audio is needed"
  unsupported_encoding | "is in another format: 16-bit PCM is needed, with one or two channels"
  bad_format           | "has no valid \"fmt \" chunk before its audio: 16-bit PCM is needed"
  two_formats          | "has \"fmt \" chunks that disagree"
  rf64_or_rifx         | "is RF64 or RIFX: a RIFF WAV of 16-bit PCM is needed"
  no_audio             | "has no \"data\" chunk, or is cut short before it"
  second_audio         | "has more than one \"data\" chunk, or another WAV joined on"
  cut_short            | "is cut short: its audio ends early, or partway through a frame"
  stray_bytes          | "has something other than whole chunks after its audio, which may be more audio"
  half_sample          | "isn't 16-bit audio: it has an odd number of bytes"
}

const plain_pcm = 1
const plain_size = 16

// An extensible format has 22 more bytes, which end with an id for the kind of audio.
const extensible = 0xfffe
pub const extensible_size = 40
const pcm_id: [u8; 16] = [1, 0, 0, 0, 0, 0, 0x10, 0, 0x80, 0, 0, 0xaa, 0, 0x38, 0x9b, 0x71]

fn is_pcm(body: [u8]) -> Bool {
  require body.size >= plain_size

  if body.load_le16(0) != extensible { return body.load_le16(0) == plain_pcm }
  if body.size < extensible_size or body.load_le16(16) < 22 { fail Problem.bad_format }
  used_bits = body.load_le16(18)
  used_bits <= 16 and body[24..extensible_size] == pcm_id
}

// Reads the body of a `fmt ` chunk. Only its first `extensible_size` bytes matter.
pub fn Format.parse(body: [u8]) -> Format {
  claim if succeeds { describes(body, result) }

  if body.size < plain_size { fail Problem.bad_format }
  if not is_pcm(body) or body.load_le16(14) != 16 { fail Problem.unsupported_encoding }
  channels = Channels.of(body.load_le16(2)) else fail Problem.unsupported_encoding

  rate = Int(body.load_le32(4))
  frame = frame_size(channels)
  if rate == 0 or frame * rate > largest_field or body.load_le16(12) != frame {
    fail Problem.bad_format
  }

  Format { channels, rate }
}

// The size after `RIFF` counts the rest of the header, as well as the audio.
const rest_of_header = 36
pub type AudioSize = Int where 0 <= it <= largest_field - rest_of_header

// The plain header for this many bytes of audio. With none, it says that the audio runs to the end.
pub fn Format.header(self, size: AudioSize?) -> List<u8> {
  claim result.size == 44
  claim if size is some(known) { is_header(result, self, known) }

  frame = frame_size(@channels)
  var header = copy "RIFF".bytes
  header.put_le32(if size is some(known) { u32(rest_of_header + known) } else { largest_field })
  header.extend("WAVEfmt ")
  header.put_le32(plain_size)
  header.put_le16(plain_pcm)
  header.put_le16(u16(@channels))
  header.put_le32(u32(@rate))
  header.put_le32(u32(frame * @rate))
  header.put_le16(u16(frame))
  header.put_le16(16)
  header.extend("data")
  header.put_le32(if size is some(known) { u32(known) } else { largest_field })
  header
}
