// The settings of `trim`, and what they come to once the input's rate is known.
import ./lengths { PauseOption, WindowOption, pause_in_frames, window_in_frames }
import ./loudness { Level, WindowLength }
import ./wav { Format }

pub data Settings {
  window: WindowOption,
  low: Level,
  high: Level,
  target: PauseOption,
  minimum: PauseOption,
  has_labels: Bool = false,
} where low < high

// What finds silences: a window, in frames, and the two thresholds.
pub data Detector { window: WindowLength, low: Level, high: Level } where low < high

// Pause lengths, in frames.
pub data Pauses { target: Size, minimum: Size }

// The length that silences are shortened toward.
pub fn Pauses.goal(self) -> Size { max(@target, @minimum) }

// Half of the minimum is kept on each side of a soft sound, so two of them have all of it between.
pub fn Pauses.before_sound(self) -> Size { @minimum - @minimum / 2 }
pub fn Pauses.after_sound(self) -> Size { @minimum / 2 }

pub type RawLabels {}

pub RawLabels is Shown {
  fn text(self) -> LogLine { "raw audio has no rate, so it can't have --labels" }
}

// Whether the settings accept audio in this format, and come to this detector and these pauses.
pub spec fn Settings.come_to(self, detector: Detector, pauses: Pauses, format: Format?) -> Bool {
  detector.low == @low
    and detector.high == @high
    and (format is not none or not @has_labels)
    and @window.comes_to(detector.window, format)
    and @target.comes_to(pauses.target, format)
    and @minimum.comes_to(pauses.minimum, format)
}

pub fn Settings.in_frames(self, format: Format?) -> (Detector, Pauses) {
  claim if succeeds { @come_to(result.0, result.1, format) }

  if @has_labels and format is none { fail RawLabels {} }
  detector = Detector { window: window_in_frames(@window, format), low: @low, high: @high }
  pauses = Pauses {
    target: pause_in_frames(@target, format),
    minimum: pause_in_frames(@minimum, format),
  }

  (detector, pauses)
}
