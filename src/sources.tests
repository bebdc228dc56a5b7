import system
import ./made_up_wavs { chunk, field, overwritten, plain_format, plain_wav, riff }

data Contents { format: Format?, audio: List<u8>, other_chunks: Size = 0 }

fn read_in_pieces(piece_size: Int) -> Contents {
  var source = Source.open("in"), audio = List<u8>()
  while source.fill(piece_size) {
    audio.extend(source.buffered()[..piece_size])
    source.skip(piece_size)
  }

  source.check_end()
  audio.extend(source.buffered())
  Contents { format: source.format, audio, other_chunks: source.finish() }
}

fn read(input: [u8]) -> Contents {
  Fs.files["in"] = input
  read_in_pieces(each(1, 5, 1 << 16))
}

with Fs, Disk, FileInfo, FileControl = system.FakeDisk.new()

const stereo = Format { channels: 2, rate: 8000 }
const frames: [u8] = "LLRRllrrLLRR"

fn format_chunk() -> List<u8> { chunk("fmt ", plain_format(2, 8000)) }
fn audio_chunk() -> List<u8> { chunk("data", frames) }

test "input that doesn't begin as a WAV does is raw" {
  input = each("", "RIFF", "RIFF....WA", "RIFF....AVI ..", "RF64....wave", "riff....WAVE..")
  expect read(input) == Contents { format: none, audio: input.bytes }
}

test "another format's signature is refused, however little follows it" {
  signature = each("ID3", "BW64", "fLaC", "OggS", "FORM", "caff", "....ftyp", "RIFFftyp")
  expect read(concat([signature, frames[..each(0, 1, 12)]])) fails BadAudio {
    problem: :foreign_signature,
    ..,
  }
}

test "a signature that's partial or out of place is raw" {
  input = each("ID", "id3.", ".ID3", "fLa.", "....fLaC", "ftyp....", "....ft", "..ftyp..")
  expect read(input) == Contents { format: none, audio: input.bytes }
}

test "a WAV's size may spell a signature" {
  expect read(overwritten(plain_wav(2, 8000, frames), 4, "ftyp"))
    == Contents { format: stereo, audio: frames }
}

test "RF64 and RIFX are refused" {
  input = overwritten(plain_wav(2, 8000, frames), 0, each("RF64", "RIFX"))
  expect read(input) fails BadAudio { problem: :rf64_or_rifx, .. }
}

test "only the data chunk is audio, whatever the size after RIFF is" (
  before: List<List<u8>>,
  after: List<List<u8>>,
  format_at: u8,
  riff_size: u32,
) {
  var chunks = before.map(body => chunk("JUNK", body))
  chunks.insert(Int(format_at) % (chunks.size + 1), format_chunk())
  chunks += [audio_chunk()] + after.map(body => chunk("id3 ", body))
  expect read(overwritten(riff(chunks), 4, field(riff_size, 4)))
    == Contents { format: stereo, audio: frames, other_chunks: before.size + after.size }
}

test "a chunk may be longer than a read" {
  long = chunk("JUNK", List.filled(200_001, u8('d')))
  long_format = chunk("fmt ", plain_format(2, 8000) + List.filled(70_001, u8(0)))
  input = riff([long, long_format, audio_chunk(), long])
  expect read(input) == Contents { format: stereo, audio: frames, other_chunks: 2 }
}

test "the last chunk may lack its padding, but nothing else" {
  input = riff([format_chunk(), audio_chunk(), chunk("note", "odd")])
  expect read(input[..input.size - 1]).other_chunks == 1
  expect read(input[..input.size - each(2..12)]) fails BadAudio { problem: :stray_bytes, .. }
}

test "audio with no stated size runs to the end of the input" {
  header = overwritten(plain_wav(2, 8000, []), 40, field(each(0, 0xffff_ffff), 4))
  audio = each(List<u8>(), copy frames, frames + chunk("note", "more"))
  expect read(header + audio) == Contents { format: stereo, audio }
  expect read(header + audio + frames[..each(1..4)]) fails BadAudio { problem: :cut_short, .. }
}

test "audio that ends early, or partway through a frame, is cut short" {
  whole = plain_wav(2, 8000, frames)
  missing = each(1..frames.size + 1)
  expect read(whole[..whole.size - missing]) fails BadAudio { problem: :cut_short, .. }
  expect read(plain_wav(2, 8000, frames[..each(1, 2, 11)])) fails BadAudio {
    problem: :cut_short,
    ..,
  }
}

test "a WAV that ends before its audio begins is refused" {
  input = riff([chunk("JUNK", "odd"), format_chunk(), chunk("data", [])])
  expect read(input[..each(12..input.size)]) fails BadAudio { problem: :no_audio, .. }
}

test "the format has to come before the audio" {
  input = each(riff([audio_chunk()]), riff([audio_chunk(), format_chunk()]))
  expect read(input) fails BadAudio { problem: :bad_format, .. }
}

test "a format may be repeated, but not changed" {
  expect read(riff([format_chunk(), format_chunk(), audio_chunk()]))
    == Contents { format: stereo, audio: frames, other_chunks: 1 }
  expect read(riff([
    format_chunk(),
    chunk("fmt ", plain_format(1, 8000)),
    audio_chunk(),
  ])) fails BadAudio { problem: :two_formats, .. }
}

test "a second data chunk is refused, even in a WAV that's joined on" {
  first = plain_wav(2, 8000, frames) + each(List<u8>(), chunk("note", "odd"))
  second = each(audio_chunk(), chunk("data", []), plain_wav(2, 8000, frames))
  expect read(first + second) fails BadAudio { problem: :second_audio, .. }
}

test "audio past the stated size isn't taken for chunks, even if it's silent" {
  more = each(copy frames, List.filled(16, u8(0)), field(0x7fff_8000, 4) + field(0, 4))
  expect read(plain_wav(2, 8000, frames) + more) fails BadAudio { problem: :stray_bytes, .. }
}
