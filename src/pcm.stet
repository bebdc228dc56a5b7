// Converts between samples and raw audio, which has two bytes for each, low byte first.

pub inline fn sample_count(audio: [u8]) -> Size { audio.size / 2 }

pub inline fn sample_at(audio: [u8], at: Size) -> i16 {
  require at < sample_count(audio)

  i16.wrap(audio.load_le16(2 * at))
}

// The samples that raw audio stands for, in claims.
pub spec fn samples_of(audio: [u8]) -> [i16] {
  claim result.size == audio.size / 2
  claim every at in 0..audio.size / 2 { result[at] == i16.wrap(audio.load_le16(2 * at)) }

  range_list(0, audio.size / 2).map(at => i16.wrap(audio.load_le16(2 * at)))
}

// Whether the audio holds these samples, from `offset` on. No input has more than 2^56 bytes.
pub spec fn is_tail(audio: [u8], offset: Int, samples: [i16]) -> Bool {
  0 <= offset <= samples.size <= 1 << 55 and samples[offset..] == samples_of(audio)
}

simd fn decode_into(bytes: [u8], edit samples: [i16]) {
  require bytes.size == 2 * samples.size

  for at in 0..samples.size { samples[at] = i16.wrap(bytes.load_le16(2 * at)) }
}

// Adds the samples that the bytes hold.
pub fn decode(bytes: [u8], edit samples: List<i16>) {
  require bytes.size % 2 == 0

  start = samples.size
  samples.grow_by(bytes.size / 2, 0)
  decode_into(bytes, edit samples[start..])
}

pub simd fn encode(samples: [i16]) -> List<u8> {
  var bytes = List.filled(2 * samples.size, u8(0))
  for at, sample in samples { bytes.store_le16(2 * at, u16.wrap(sample)) }
  bytes
}

expect encode([1, -2, 32_767, -32_768]) == [1, 0, 0xfe, 0xff, 0xff, 0x7f, 0, 0x80]

test "decoding undoes encoding, a piece at a time" (first: List<i16>, second: List<i16>) {
  var samples = List<i16>()
  decode(encode(first), edit samples)
  decode(encode(second), edit samples)
  expect samples == first + second
}
