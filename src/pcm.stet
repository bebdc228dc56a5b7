// Converts between samples and raw audio, which has two bytes for each, low byte first.

// A frame has one sample of each channel, and the left one comes first.
pub type Channels = Int where 1 <= it <= 2

// How many bytes a frame has.
pub inline fn frame_size(channels: Channels) -> Size { 2 * channels }

pub inline fn sample_count(audio: [u8]) -> Size { audio.size / 2 }

pub inline fn sample_at(audio: [u8], at: Size) -> i16 {
  require at < sample_count(audio)

  i16.wrap(audio.load_le16(2 * at))
}

// The samples that raw audio stands for, in claims.
pub spec fn samples_of(audio: [u8]) -> [i16] {
  claim result.size == audio.size / 2
  claim every at in 0..audio.size / 2 { result[at] == i16.wrap(audio.load_le16(2 * at)) }

  range_list(0, audio.size / 2).map(at => i16.wrap(audio.load_le16(2 * at)))
}

spec fn larger_of(left: i16, right: i16) -> i16 {
  if Int(right).abs() > Int(left).abs() { right } else { left }
}

// The mono recording that decides the cuts: for each frame, its sample that's largest in size.
pub spec fn mono_of(audio: [u8], channels: Channels) -> [i16] {
  claim result.size == audio.size / (2 * channels)
  claim if channels == 1 { result == samples_of(audio) }
  claim if channels == 2 {
    every at in 0..audio.size / 4 {
      result[at] == larger_of(samples_of(audio)[2 * at], samples_of(audio)[2 * at + 1])
    }
  }

  samples = samples_of(audio)
  if channels == 1 { return samples }
  range_list(0, audio.size / 4).map(at => larger_of(samples[2 * at], samples[2 * at + 1]))
}

// Whether the audio holds these samples, from `offset` on. No input has more than 2^56 bytes.
pub spec fn is_tail(audio: [u8], offset: Int, samples: [i16]) -> Bool {
  0 <= offset <= samples.size <= 1 << 55 and samples[offset..] == samples_of(audio)
}

simd fn pick_larger(stereo: [u8], edit mono: [u8]) {
  require mono.size == 2 * (stereo.size / 4)
  claim never allocates
  claim never frees
  claim samples_of(mono) == mono_of(stereo, 2)

  for at in 0..stereo.size / 4 {
    invariant every done in 0..at { sample_at(mono, done) == mono_of(stereo, 2)[done] }

    (left, right) = (sample_at(stereo, 2 * at), sample_at(stereo, 2 * at + 1))
    larger = if i32(right).abs() > i32(left).abs() { right } else { left }
    mono.store_le16(2 * at, u16.wrap(larger))
  }
}

// The mono recording of some frames, which only has to be a copy if they're stereo.
pub type Mono = same([u8]) | picked(List<u8>)

pub fn Mono.new(audio: [u8], channels: Channels) -> Mono {
  claim samples_of(result.audio()) == mono_of(audio, channels)

  if channels == 1 { return :same(audio) }
  var picked = List.filled(2 * (audio.size / 4), u8(0))
  pick_larger(audio, edit picked)
  :picked(picked)
}

pub fn Mono.audio(self) -> [u8] {
  match self {
    :same(audio) => audio
    :picked(audio) => audio
  }
}

simd fn decode_into(bytes: [u8], edit samples: [i16]) {
  require bytes.size == 2 * samples.size
  claim samples == samples_of(bytes)

  for at in 0..samples.size { samples[at] = i16.wrap(bytes.load_le16(2 * at)) }
}

// Adds the samples that the bytes hold.
pub fn decode(bytes: [u8], edit samples: List<i16>) {
  require bytes.size % 2 == 0
  claim samples == old samples + samples_of(bytes)

  start = samples.size
  samples.grow_by(bytes.size / 2, 0)
  decode_into(bytes, edit samples[start..])
}

// Only tests make audio from samples.
pub simd fn encode(samples: [i16]) -> List<u8> {
  claim samples_of(result) == samples

  var bytes = List.filled(2 * samples.size, u8(0))
  for at, sample in samples {
    invariant every done in 0..at { sample_at(bytes, done) == samples[done] }

    bytes.store_le16(2 * at, u16.wrap(sample))
  }

  bytes
}

expect encode([1, -2, 32_767, -32_768]) == [1, 0, 0xfe, 0xff, 0xff, 0x7f, 0, 0x80]

test "decoding undoes encoding, a piece at a time" (first: List<i16>, second: List<i16>) {
  var samples = List<i16>()
  decode(encode(first), edit samples)
  decode(encode(second), edit samples)
  expect samples == first + second
}

test "the larger sample of a frame is the one that's further from zero" {
  stereo = encode([5, 1, 1, 5, -7, 6, 9, -9, 32_767, -32_768, 4])
  expect Mono(stereo, 2).audio() == encode([5, 5, -7, 9, -32_768])
  expect Mono(stereo, 1).audio() == stereo
}
