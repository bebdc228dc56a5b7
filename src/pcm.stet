// Converts between samples and raw audio, which has two bytes for each, low byte first.

pub inline fn sample_count(audio: [u8]) -> Size { audio.size / 2 }

pub inline fn sample_at(audio: [u8], at: Size) -> i16 {
  require at < sample_count(audio)

  i16.wrap(audio.load_le16(2 * at))
}

// The samples that raw audio stands for, in claims.
pub spec fn samples_of(audio: [u8]) -> [i16] {
  claim result.size == audio.size / 2
  claim every at in 0..audio.size / 2 { result[at] == i16.wrap(audio.load_le16(2 * at)) }

  range_list(0, audio.size / 2).map(at => i16.wrap(audio.load_le16(2 * at)))
}

// The raw audio that stands for these samples, in claims.
pub spec fn bytes_of(samples: [i16]) -> [u8] {
  claim result.size == 2 * samples.size
  claim every at in 0..result.size { result[at] == byte_of(samples[at / 2], at % 2) }

  range_list(0, 2 * samples.size).map(at => byte_of(samples[at / 2], at % 2))
}

spec fn byte_of(sample: i16, index: Int) -> u8 {
  if index == 0 { u8.wrap(sample) } else { u8.wrap(sample >> 8) }
}

pub proof fn bytes_of_joined(first: [i16], samples: [i16], from: Int, to: Int) {
  require 0 <= from <= to <= samples.size
  claim bytes_of(first + samples[from..to]) == bytes_of(first) + bytes_of(samples)[2 * from..2 * to]
}

// Whether the audio holds these samples, from `offset` on. No input has more than 2^56 bytes.
pub spec fn is_tail(audio: [u8], offset: Int, samples: [i16]) -> Bool {
  0 <= offset <= samples.size <= 1 << 55 and samples[offset..] == samples_of(audio)
}

simd fn decode_into(bytes: [u8], edit samples: [i16]) {
  require bytes.size == 2 * samples.size

  for at in 0..samples.size { samples[at] = i16.wrap(bytes.load_le16(2 * at)) }
}

// Adds the samples that the bytes hold.
pub fn decode(bytes: [u8], edit samples: List<i16>) {
  require bytes.size % 2 == 0

  start = samples.size
  samples.grow_by(bytes.size / 2, 0)
  decode_into(bytes, edit samples[start..])
}

pub simd fn encode(samples: [i16]) -> List<u8> {
  claim result == bytes_of(samples) and samples_of(result) == samples

  var bytes = List.filled(2 * samples.size, u8(0))
  for at, sample in samples { bytes.store_le16(2 * at, u16.wrap(sample)) }
  bytes
}

expect encode([1, -2, 32_767, -32_768]) == [1, 0, 0xfe, 0xff, 0xff, 0x7f, 0, 0x80]

test "decoding undoes encoding, a piece at a time" (first: List<i16>, second: List<i16>) {
  var samples = List<i16>()
  decode(encode(first), edit samples)
  decode(encode(second), edit samples)
  expect samples == first + second
}
