import codec
import ./made_up_wavs { extensible_format, field, overwritten, plain_format, plain_wav }

test "16-bit PCM is accepted, plain or extensible, in mono or stereo" {
  channels = each(1, 2)
  rate = each(1, 11_025, 48_000, (1 << 30) - 1)
  body = each(plain_format(channels, rate), extensible_format(channels, rate))
  expect Format.parse(body + List.filled(each(0, 2, 30), u8(0))) == Format { channels, rate }
}

test "the bytes per second are ignored, and so are unused bits" {
  body = extensible_format(2, 8000)
  expect Format.parse(each(overwritten(body, 8, field(0, 4)), overwritten(body, 18, [12])))
    == Format { channels: 2, rate: 8000 }
}

test "other formats are refused" {
  (channels, bits, tag) =
    each((1, 8, 1), (2, 24, 1), (1, 32, 3), (1, 16, 3), (0, 16, 1), (3, 16, 1))
  body = each(plain_format(channels, 8000, bits, tag), extensible_format(channels, 8000, bits, tag))
  expect Format.parse(body) fails :unsupported_encoding
}

test "an extensible format needs the whole id of PCM, and no more than 16 bits" {
  body = overwritten(extensible_format(1, 8000), each(18, 26, 39), [24])
  expect Format.parse(body) fails :unsupported_encoding
}

test "a format that's incomplete or makes no sense is refused" {
  body = each(
    copy plain_format(1, 8000)[..15],
    copy extensible_format(1, 8000)[..39],
    overwritten(extensible_format(1, 8000), 16, [0]),
    overwritten(plain_format(2, 8000), 12, [2]),
    plain_format(1, 0),
    plain_format(1, 1 << 31),
    plain_format(2, 1 << 30),
  )

  expect Format.parse(body) fails :bad_format
}

test "a header is the usual 44 bytes" {
  expect codec.hex(Format { channels: 2, rate: 44_100 }.header(2048))
    == "524946462408000057415645666d74201000000001000200"
      + "44ac000010b10200040010006461746100080000"
}

test "a header gives any format, and the sizes of its audio" (format: Format, audio: List<u32>) {
  bytes = audio.flat_map(number => field(number, 4))
  expect format.header(bytes.size) + bytes == plain_wav(format.channels, format.rate, bytes)
}

test "a header may give the largest sizes, or leave them unknown" {
  format = Format { channels: 1, rate: 8000 }
  (size, riff_size, data_size) =
    each((some(0xffff_ffda), 0xffff_fffe, 0xffff_ffda), (none, 0xffff_ffff, 0xffff_ffff))
  expect format.header(size).le32(4) == u32(riff_size)
    and format.header(size).le32(40) == u32(data_size)
  expect AudioSize.of(0xffff_ffdc) is none
}
