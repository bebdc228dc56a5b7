part of rules

pub proof fn the_cuts_follow_the_rules(
  samples: [i16],
  detector: Detector,
  pauses: Pauses,
  silences: [Span],
  cuts: [Span],
) {
  goal = max(pauses.target, pauses.minimum)

  require are_the_silences(samples, detector, silences)
  require are_the_cuts(samples, detector, pauses, silences, cuts)

  claim follows_the_rules(samples, detector, pauses, silences, cuts)

  // Silences don't touch, so a cut can't run from one into the next.
  silences_are_apart(samples, detector, silences)
  prove every cut in cuts {
    any silence in silences { silence.start <= cut.start and cut.end <= silence.end }
  } by {
    is_inside_one(cut, silences, samples.size)
  }

  prove every silence in silences {
    left_of(silence.start, silence.end, cuts) >= min(goal, silence.end - silence.start)
  } by {
    ends_are_left(samples, detector, pauses, silences, cuts, silence)
  }

  prove every silence in silences {
    spares_soft_sounds(samples, detector, pauses.minimum, silence.start, silence.end, cuts)
  } by {
    soft_sounds_are_left(samples, detector, pauses, silences, cuts, silence)
  }

  prove every silence in silences {
    if has_none_above(samples, silence.start, silence.end, detector.low) {
      left_of(silence.start, silence.end, cuts) <= goal
    }
  } by {
    clean_middle_goes(samples, detector, pauses, silences, cuts, silence)
  }
}

// One silence ends at a loud window, and the next begins at a quiet one.
proof fn silences_are_apart(samples: [i16], detector: Detector, silences: [Span]) {
  require are_the_silences(samples, detector, silences)
  claim are_apart(silences, samples.size)
}

// The rules allow only one list of silences.
pub proof fn one_list_of_silences(
  samples: [i16],
  detector: Detector,
  first: [Span],
  second: [Span],
) {
  require are_the_silences(samples, detector, first), are_the_silences(samples, detector, second)
  claim first == second

  // The second list covers all that the first does.
  covers_as_much(samples, detector, first, second)

  // And the other way round.
  covers_as_much(samples, detector, second, first)
  one_list_of_spans(first, second, samples.size)
}

proof fn covers_as_much(samples: [i16], detector: Detector, first: [Span], second: [Span]) {
  require are_the_silences(samples, detector, first), are_the_silences(samples, detector, second)
  claim every at: Int {
    if covers(first, at) { covers(second, at) }
  }
}

// Spans that don't touch are fixed by the frames that they cover.
pub proof fn one_list_of_spans(first: [Span], second: [Span], limit: Int) {
  require are_apart(first, limit), are_apart(second, limit)
  require every at: Int { covers(first, at) == covers(second, at) }
  decreases first.size
  claim first == second

  if first.size > 0 { prove covers(first, first[0].start) }
  if second.size > 0 { prove covers(second, second[0].start) }
  if first.size == 0 or second.size == 0 { return }

  prove not covers(first, first[0].end) and not covers(second, second[0].end)

  one_list_of_spans(first[1..], second[1..], limit)
}

proof fn is_inside_one(cut: Span, silences: [Span], limit: Int) {
  require are_apart(silences, limit), every at in cut.start..cut.end { covers(silences, at) }
  claim any silence in silences { silence.start <= cut.start and cut.end <= silence.end }

  if silences.first_where(silence => silence.start <= cut.start < silence.end) is some(silence) {
    prove not covers(silences, silence.end)
  }
}

proof fn ends_are_left(
  samples: [i16],
  detector: Detector,
  pauses: Pauses,
  silences: [Span],
  cuts: [Span],
  silence: Span,
) {
  goal = max(pauses.target, pauses.minimum)

  require are_apart(silences, samples.size), silences.has(silence)
  require are_the_cuts(samples, detector, pauses, silences, cuts)

  claim left_of(silence.start, silence.end, cuts) >= min(goal, silence.end - silence.start)

  from = silence.start + goal / 2
  to = silence.end - (goal - goal / 2)
  left_at_least(silence.start, silence.end, cuts, from, to)
}

proof fn soft_sounds_are_left(
  samples: [i16],
  detector: Detector,
  pauses: Pauses,
  silences: [Span],
  cuts: [Span],
  silence: Span,
) {
  (start, end) = (silence.start, silence.end)

  require are_apart(silences, samples.size), silences.has(silence)
  require are_the_cuts(samples, detector, pauses, silences, cuts)

  claim spares_soft_sounds(samples, detector, pauses.minimum, start, end, cuts)

  // Each side of a pause keeps its half of the minimum, for a soft sound or as the silence's end.
  prove every from in start..end {
    every to in from..end + 1 {
      if (from == start or is_soft(samples, detector, start, end, from - detector.window))
          and (to == end or is_soft(samples, detector, start, end, to)) {
        left_of(from, to, cuts) >= min(pauses.minimum, to - from)
      }
    }
  } by {
    left_at_least(from, to, cuts, from + pauses.minimum / 2, to - (pauses.minimum + 1) / 2)
  }
}

proof fn clean_middle_goes(
  samples: [i16],
  detector: Detector,
  pauses: Pauses,
  silences: [Span],
  cuts: [Span],
  silence: Span,
) {
  goal = max(pauses.target, pauses.minimum)

  require silences.has(silence), are_the_cuts(samples, detector, pauses, silences, cuts)
  require has_none_above(samples, silence.start, silence.end, detector.low)

  claim left_of(silence.start, silence.end, cuts) <= goal

  from = silence.start + goal / 2
  to = silence.end - (goal - goal / 2)
  if from < to {
    clean_stretch(samples, detector, pauses, silence, min(detector.window, to - from), from, to)
  }

  left_at_most(silence.start, silence.end, cuts, from, to)
}

// Each sample of a clean stretch is in a clean one of any shorter length.
proof fn clean_stretch(
  samples: [i16],
  detector: Detector,
  pauses: Pauses,
  silence: Span,
  length: Int,
  from: Int,
  to: Int,
) {
  require 0 < length <= to - from
  require is_clean(samples, detector, pauses, silence.start, silence.end, from, to)
  claim every at in from..to {
    is_in_clean(samples, detector, pauses, silence.start, silence.end, length, from, to, at)
  }
}

// How many positions the ranges `from..to` and `start..end` share.
spec fn overlap(from: Int, to: Int, start: Int, end: Int) -> Int {
  max(min(to, end) - max(from, start), 0)
}

// If nothing is cut outside `start..end`, the rest of `from..to` is left.
proof fn left_at_least(from: Int, to: Int, cuts: [Span], start: Int, end: Int) {
  require from <= to,
    every at in from..to {
      if covers(cuts, at) { start <= at < end }
    }

  decreases to - from
  claim left_of(from, to, cuts) >= to - from - overlap(from, to, start, end)

  if from < to { left_at_least(from, to - 1, cuts, start, end) }
}

// If all of `start..end` is cut, no more than the rest of `from..to` is left.
proof fn left_at_most(from: Int, to: Int, cuts: [Span], start: Int, end: Int) {
  require from <= to
  decreases to - from
  claim if every at in start..end { covers(cuts, at) } {
    left_of(from, to, cuts) <= to - from - overlap(from, to, start, end)
  }

  if from < to { left_at_most(from, to - 1, cuts, start, end) }
}

// A frame's other sample is no larger than the one that decides its cut.
pub proof fn each_channel_is_spared(
  audio: [u8],
  channels: Channels,
  detector: Detector,
  pauses: Pauses,
  silences: [Span],
  cuts: [Span],
) {
  samples = mono_of(audio, channels)

  require follows_the_rules(samples, detector, pauses, silences, cuts)
  require audio.size % (2 * channels) == 0

  claim spares_each_channel(audio, channels, detector.low, cuts)
}
