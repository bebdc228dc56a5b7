// Lengths as the command line gives them, which can't be counted in frames until the rate is known.
import ./loudness { WindowLength }
import ./wav { Format }

pub table Unit | suffix: Str {
  frames       | ""
  milliseconds | "ms"
}

pub data Length { count: Int, unit: Unit = :frames }

pub Length is Shown {
  fn text(self) -> Text { "{@count}{@unit.suffix}" }
}

pub Length is FromText {
  misfit = "has to be a whole number of frames, or of milliseconds as in 20ms"

  fn read(text: Str) -> Length? {
    digits = text.strip_suffix("ms") else return Length { count: try text.to_int() }
    Length { count: try digits.to_int(), unit: :milliseconds }
  }
}

// These are checked before the input is read. Milliseconds may still come to too many frames.
pub type WindowOption = Length
  where if it.unit == :frames { 1 <= it.count <= 1 << 32 } else { 1 <= it.count },
    "must be 1 to 4294967296 frames"

pub type PauseOption = Length
  where if it.unit == :frames { 0 <= it.count <= 1 << 56 } else { 0 <= it.count },
    "must be at least 0, and not too large"

pub table BadLength | message: LogLine {
  raw_milliseconds  | "raw audio has no rate, so its lengths can't be in milliseconds"
  long_window       | "--window must be 1 to 4294967296 frames, at this WAV's rate"
  long_pause        | "--target or --minimum is too large, at this WAV's rate"
}

pub BadLength is Shown {
  fn text(self) -> LogLine { @message }
}

// Whether the length is this many frames: for milliseconds, the fewest that last as long.
pub spec fn Length.comes_to(self, frames: Int, format: Format?) -> Bool {
  if @unit == :frames { return frames == @count }
  format is some(known) and 1000 * (frames - 1) < @count * known.rate <= 1000 * frames
}

fn Length.in_frames(self, format: Format?) -> i128 {
  require @count >= 0
  claim if succeeds { @comes_to(result, format) }
  claim fails == (@unit == :milliseconds and format is none)

  if @unit == :frames { return @count }
  rate = format?.rate else fail BadLength.raw_milliseconds
  (i128(@count) * rate + 999) / 1000
}

pub fn window_in_frames(length: WindowOption, format: Format?) -> WindowLength {
  claim if succeeds { length.comes_to(result, format) }

  WindowLength.of(length.in_frames(format)) else fail BadLength.long_window
}

pub fn pause_in_frames(length: PauseOption, format: Format?) -> Size {
  claim if succeeds { length.comes_to(result, format) }

  Size.of(length.in_frames(format)) else fail BadLength.long_pause
}

test "milliseconds are rounded up, and then have the limits of frames" {
  ms = Length { count: 1, unit: :milliseconds }
  mono = Format { channels: 1, rate: 1000 }
  (rate, frames) = each((1, 1), (8000, 8), (8001, 9), (11_025, 12), (44_100, 45))
  expect window_in_frames(ms, Format { channels: each(1, 2), rate }) == frames
  expect pause_in_frames(Length { ..ms, count: 0 }, mono) == 0

  expect window_in_frames(Length { ..ms, count: 1 << 32 }, mono) == 1 << 32
  expect window_in_frames(Length { ..ms, count: (1 << 32) + 1 }, mono) fails :long_window
  expect window_in_frames(Length { ..ms, count: 1 << 33 }, Format { ..mono, rate: 500 }) == 1 << 32
  expect pause_in_frames(Length { ..ms, count: 1 << 56 }, mono) == 1 << 56
  expect pause_in_frames(Length { ..ms, count: Int.max_value() }, mono) fails :long_pause
}
