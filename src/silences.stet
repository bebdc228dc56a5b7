// Finds an episode's silences, with hysteresis.
//
// `find_silences` is the plain version, which needs the whole episode. The tool runs planner.stet,
// and both are proved to find the silences that `are_the_silences` describes.
import ./loudness { Level, Window, WindowLength, energy_at, energy_of_level }

// The samples from `start` up to `end`, which isn't included.
pub data Span { start: Size, end: Size } where start < end

pub fn Span.size(self) -> Size { @end - @start }

pub data Detector { window: WindowLength, low: Level, high: Level } where low < high

// Whether a window begins at `start`, and its RMS is below the low threshold.
pub spec fn is_quiet(samples: [i16], detector: Detector, start: Int) -> Bool {
  0 <= start <= samples.size - detector.window
    and energy_at(samples, detector.window, start) < detector.low * detector.low * detector.window
}

// Whether a window begins at `start`, and its RMS is above the high threshold.
pub spec fn is_loud(samples: [i16], detector: Detector, start: Int) -> Bool {
  0 <= start <= samples.size - detector.window
    and energy_at(samples, detector.window, start) > detector.high * detector.high * detector.window
}

// A silence begins where a quiet window does. It lasts until the next loud window begins, or else
// until the episode ends.
pub spec fn is_silence(samples: [i16], detector: Detector, span: Span) -> Bool {
  is_quiet(samples, detector, span.start)
    and (every at in span.start..span.end { not is_loud(samples, detector, at) })
    and (span.end == samples.size or is_loud(samples, detector, span.end))
}

// Whether the spans are in order, don't overlap, and all end by `limit`.
pub spec fn are_in_order(spans: [Span], limit: Int) -> Bool {
  (every span in spans { span.end <= limit }) and every later in 0..spans.size {
    every earlier in 0..later { spans[earlier].end <= spans[later].start }
  }
}

pub spec fn covers(spans: [Span], at: Int) -> Bool {
  any span in spans { span.start <= at < span.end }
}

// Whether these are the episode's silences, in order. None is missed, or begins late.
pub spec fn are_the_silences(samples: [i16], detector: Detector, silences: [Span]) -> Bool {
  are_in_order(silences, samples.size)
    and (every silence in silences { is_silence(samples, detector, silence) })
    and every at in 0..samples.size {
      if is_quiet(samples, detector, at) { covers(silences, at) }
    }
}

pub fn find_silences(samples: [i16], detector: Detector) -> List<Span> {
  claim never panics
  claim terminates
  claim are_the_silences(samples, detector, result)

  var silences = List<Span>()
  if samples.size < detector.window { return silences }

  low = energy_of_level(detector.low, detector.window)
  high = energy_of_level(detector.high, detector.window)
  var window = Window.first(samples, detector.window)
  loop {
    invariant are_in_order(silences, window.start)
    invariant every silence in silences { is_silence(samples, detector, silence) }
    invariant every at in 0..window.start {
      if is_quiet(samples, detector, at) { covers(silences, at) }
    }

    if not window.seek_outside(low, Int.max_value()) { return silences }
    start = window.start
    if not window.seek_outside(Int.min_value(), high) {
      silences.push(Span { start, end: samples.size })
      return silences
    }

    silences.push(Span { start, end: window.start })
  }
}
