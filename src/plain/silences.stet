// The plain version of finding the silences, which is only for checking. The tool runs
// planner.stet, and both are proved to find the silences that rules.stet describes.
must only panic explicitly

import ../loudness { Window, energy_of_level }
import ../rules { are_the_silences, is_quiet, is_silence }
import ../settings { Detector }
import ../spans { Span, are_in_order, covers }

pub fn find_silences(samples: [i16], detector: Detector) -> List<Span> {
  claim never panics
  claim terminates
  claim are_the_silences(samples, detector, result)

  var silences = List<Span>()
  if samples.size < detector.window { return silences }

  low = energy_of_level(detector.low, detector.window)
  high = energy_of_level(detector.high, detector.window)
  var window = Window.first(samples, detector.window)
  loop {
    invariant are_in_order(silences, window.start)
    invariant every silence in silences { is_silence(samples, detector, silence) }
    invariant every at in 0..window.start {
      if is_quiet(samples, detector, at) { covers(silences, at) }
    }

    if not window.seek_outside(low, Int.max_value()) { return silences }
    start = window.start
    if not window.seek_outside(Int.min_value(), high) {
      silences.push(Span { start, end: samples.size })
      return silences
    }

    silences.push(Span { start, end: window.start })
  }
}
