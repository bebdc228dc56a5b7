// Says what the silences are and what has to be cut from them, in words that only claims use.
part proofs/rules

import ./loudness { energy_at }
import ./pcm { Channels, mono_of, samples_of }
import ./settings { Detector, Pauses }
import ./spans { Span, are_in_order, covers }

// What an editor relies on, whichever cuts are chosen.
pub spec fn follows_the_rules(
  samples: [i16],
  detector: Detector,
  pauses: Pauses,
  silences: [Span],
  cuts: [Span],
) -> Bool {
  opaque

  // Silences follow both thresholds, and none is missed.
  are_the_silences(samples, detector, silences)
    // Cuts never overlap, and each lies wholly inside a silence.
    and are_in_order(cuts, samples.size)
    and (every cut in cuts {
      any silence in silences { silence.start <= cut.start and cut.end <= silence.end }
    })
    // No sample above the low threshold is removed.
    and (every at, sample in samples {
      if covers(cuts, at) { -detector.low <= sample <= detector.low }
    })
    // No pause is left shorter than the minimum or the target, unless it was already, and then it's
    // left whole.
    and (every silence in silences {
      left_of(silence.start, silence.end, cuts)
        >= min(max(pauses.minimum, pauses.target), silence.end - silence.start)
    })
    // The same goes for the minimum and the pauses that soft sounds divide a silence into, and
    // those sounds are left whole.
    and (every silence in silences {
      spares_soft_sounds(samples, detector, pauses.minimum, silence.start, silence.end, cuts)
    })
    // A silence that has no noise in it is shortened all the way.
    and every silence in silences {
      if has_none_above(samples, silence.start, silence.end, detector.low) {
        left_of(silence.start, silence.end, cuts) <= max(pauses.minimum, pauses.target)
      }
    }
}

// Whether no sample above the level is cut, whichever channel it's in.
pub spec fn spares_each_channel(audio: [u8], channels: Channels, level: Int, cuts: [Span]) -> Bool {
  every at, sample in samples_of(audio) {
    if covers(cuts, frame_of(2 * at, channels)) { -level <= sample <= level }
  }
}

// Whether a window begins at `start`, and its RMS is below the low threshold.
pub spec fn is_quiet(samples: [i16], detector: Detector, start: Int) -> Bool {
  0 <= start <= samples.size - detector.window
    and energy_at(samples, detector.window, start) < detector.low * detector.low * detector.window
}

// Whether a window begins at `start`, and its RMS is above the high threshold.
pub spec fn is_loud(samples: [i16], detector: Detector, start: Int) -> Bool {
  0 <= start <= samples.size - detector.window
    and energy_at(samples, detector.window, start) > detector.high * detector.high * detector.window
}

// A silence begins where a quiet window does. It lasts until the next loud window begins, or else
// until the episode ends.
pub spec fn is_silence(samples: [i16], detector: Detector, span: Span) -> Bool {
  is_quiet(samples, detector, span.start)
    and (every at in span.start..span.end { not is_loud(samples, detector, at) })
    and (span.end == samples.size or is_loud(samples, detector, span.end))
}

// Whether these are the episode's silences, in order. None is missed, or begins late.
pub spec fn are_the_silences(samples: [i16], detector: Detector, silences: [Span]) -> Bool {
  are_in_order(silences, samples.size)
    and (every silence in silences { is_silence(samples, detector, silence) })
    and every at in 0..samples.size {
      if is_quiet(samples, detector, at) { covers(silences, at) }
    }
}

// Whether a soft sound begins at `at`, in the silence `start..end`: a window that's wholly inside
// it, and whose RMS is above the low threshold.
pub spec fn is_soft(samples: [i16], detector: Detector, start: Int, end: Int, at: Int) -> Bool {
  0 <= start <= at
    and at + detector.window <= min(end, samples.size)
    and energy_at(samples, detector.window, at) > detector.low * detector.low * detector.window
}

// A pause runs from the silence's start or a soft sound's end, to a soft sound or the silence's
// end.
spec fn spares_soft_sounds(
  samples: [i16],
  detector: Detector,
  minimum: Int,
  start: Int,
  end: Int,
  cuts: [Span],
) -> Bool {
  (every sound in start..end {
    if is_soft(samples, detector, start, end, sound) {
      every at in sound..sound + detector.window { not covers(cuts, at) }
    }
  })
    and every from in start..end {
      every to in from..end + 1 {
        if (from == start or is_soft(samples, detector, start, end, from - detector.window))
            and (to == end or is_soft(samples, detector, start, end, to)) {
          left_of(from, to, cuts) >= min(minimum, to - from)
        }
      }
    }
}

pub spec fn has_none_above(samples: [i16], from: Int, to: Int, level: Int) -> Bool {
  0 <= from and to <= samples.size and every at in from..to { -level <= samples[at] <= level }
}

// How many of the samples in `from..to` are still there after the cuts.
spec fn left_of(from: Int, to: Int, cuts: [Span]) -> Int {
  decreases to - from
  claim 0 <= result <= max(to - from, 0)

  if to <= from { return 0 }
  left_of(from, to - 1, cuts) + if covers(cuts, to - 1) { 0 } else { 1 }
}

// Which frame a byte of audio belongs to.
pub spec fn frame_of(at: Int, channels: Channels) -> Int {
  if channels == 1 { at / 2 } else { at / 4 }
}

// The audio less all the bytes of each frame that's cut.
pub spec fn without_cuts(audio: [u8], channels: Channels, cuts: [Span]) -> [u8] {
  if audio.size == 0 { return [] }
  last = audio.size - 1
  without_cuts(audio[..last], channels, cuts)
    + if covers(cuts, frame_of(last, channels)) { [] } else { [audio[last]] }
}

// Exactly which cuts the tool chooses. Each is as long as it can be, so no two touch.
pub spec fn are_the_cuts(
  samples: [i16],
  detector: Detector,
  pauses: Pauses,
  silences: [Span],
  cuts: [Span],
) -> Bool {
  are_apart(cuts, samples.size) and every at: Int {
    covers(cuts, at) == is_cut(samples, detector, pauses, silences, at)
  }
}

// Whether the spans are in order, with a gap after each, and all end by `limit`.
pub spec fn are_apart(spans: [Span], limit: Int) -> Bool {
  (every span in spans { span.end <= limit }) and every later in 0..spans.size {
    every earlier in 0..later { spans[earlier].end < spans[later].start }
  }
}

// Whether the spans are in order, and all inside `from..to`.
pub spec fn are_between(spans: [Span], from: Int, to: Int) -> Bool {
  from <= to and are_in_order(spans, to) and every span in spans { from <= span.start }
}

pub spec fn is_cut(
  samples: [i16],
  detector: Detector,
  pauses: Pauses,
  silences: [Span],
  at: Int,
) -> Bool {
  any silence in silences {
    is_cut_from(samples, detector, pauses, silence.start, silence.end, at)
  }
}

// A silence keeps half of the goal at each end, and the rest is its middle. A sample is cut if it's
// in a clean stretch of the middle that lasts a window, or that's the whole of the middle.
pub spec fn is_cut_from(
  samples: [i16],
  detector: Detector,
  pauses: Pauses,
  start: Int,
  end: Int,
  at: Int,
) -> Bool {
  goal = max(pauses.target, pauses.minimum)
  from = start + goal / 2
  to = end - (goal - goal / 2)
  is_in_clean(samples, detector, pauses, start, end, min(detector.window, to - from), from, to, at)
}

// Whether `at` is in a clean stretch of `from..to` that has this length, in the silence
// `start..end`.
pub spec fn is_in_clean(
  samples: [i16],
  detector: Detector,
  pauses: Pauses,
  start: Int,
  end: Int,
  length: Int,
  from: Int,
  to: Int,
  at: Int,
) -> Bool {
  claim if result {
    from <= at < to and is_clean(samples, detector, pauses, start, end, at, at + 1)
  }

  any first in from..to - length + 1 {
    first <= at < first + length
      and is_clean(samples, detector, pauses, start, end, first, first + length)
  }
}

// A stretch is clean if it has no sample above the low threshold, and none that's kept for a soft
// sound: the sound's own, and half of the minimum on each side, with an odd sample going before it.
pub spec fn is_clean(
  samples: [i16],
  detector: Detector,
  pauses: Pauses,
  start: Int,
  end: Int,
  from: Int,
  to: Int,
) -> Bool {
  has_none_above(samples, from, to, detector.low) and every sound in start..end {
    if is_soft(samples, detector, start, end, sound) {
      to <= sound - (pauses.minimum + 1) / 2 or sound + detector.window + pauses.minimum / 2 <= from
    }
  }
}
