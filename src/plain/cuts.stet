// The plain version of choosing the cuts, which is only for checking. The tool runs planner.stet,
// and both are proved to make the cuts that rules.stet describes.
must only panic explicitly

import ../loudness { Level, Window, energy_at, energy_of_level }
import ../rules {
  are_apart, are_the_cuts, are_the_silences, follows_the_rules, has_none_above, is_clean, is_cut,
  is_in_clean,
}
import ../settings { Detector, Pauses }
import ../spans { Span, covers }

// Returns the part of a silence that may be cut, if it's longer than the goal. Half of the goal is
// kept at each end, so that speech fades out and comes in as it was recorded.
fn middle_of(silence: Span, goal: Size) -> Span? {
  if silence.size() <= goal { return none }
  start = silence.start + goal / 2
  Span { start, end: start + silence.size() - goal }
}

// Returns the position of the first sample in `from..to` that's above the level, or else `to`.
// `stet prove` warns that its claims about memory weren't checked, since the tool doesn't import
// this folder. It still fails if they're broken.
simd fn find_above(samples: [i16], from: Size, to: Size, level: Level) -> Size {
  require from <= to <= samples.size
  claim never allocates
  claim never frees
  claim from <= result <= to and has_none_above(samples, from, result, level)
  claim result == to or not (-level <= samples[result] <= level)

  for at in from..to {
    if i32(samples[at]).abs() > i32(level) { return at }
  }

  to
}

// Returns the position of the first sample in `from..to` that has to be kept, or else `to`.
fn find_kept(
  samples: [i16],
  silence: Span,
  from: Size,
  to: Size,
  detector: Detector,
  pauses: Pauses,
) -> Size {
  require from <= to <= silence.end <= samples.size
  claim from <= result <= to
  claim result == from
    or is_clean(samples, detector, pauses, silence.start, silence.end, from, result)
  claim result == to
    or not is_clean(samples, detector, pauses, silence.start, silence.end, result, result + 1)

  above = find_above(samples, from, to, detector.low)

  // Only a soft sound in `first..last` can keep any of the samples before that one.
  first = max(from + 1 - pauses.after_sound() - detector.window, silence.start)
  last = min(above + pauses.before_sound() + detector.window - 1, silence.end)
  if last - first < detector.window { return above }

  prove every at in first..last - detector.window + 1 {
    energy_at(samples, detector.window, at)
      == energy_at(samples[first..last], detector.window, at - first)
  }

  var window = Window.first(samples[first..last], detector.window)
  if not window.seek_outside(0, energy_of_level(detector.low, detector.window)) { return above }
  max(first + window.start - pauses.before_sound(), from)
}

// Returns the stretches of a silence's middle that have no sample that has to be kept.
fn cut_middle(
  samples: [i16],
  silence: Span,
  middle: Span,
  detector: Detector,
  pauses: Pauses,
) -> List<Span> {
  require middle.end <= silence.end <= samples.size
  spec length = min(detector.window, middle.end - middle.start)
  claim are_apart(result, middle.end) and every cut in result { middle.start <= cut.start }
  claim every at: Int {
    covers(result, at) == is_in_clean(
      samples, detector, pauses, silence.start, silence.end, length, middle.start, middle.end, at,
    )
  }

  // A noise dips below the threshold at each of its zero crossings. Cutting those out would turn it
  // into a buzz, so a stretch has to last a window, unless it's the whole of the middle.
  shortest = min(detector.window, middle.size())
  var cuts = List<Span>(), start = middle.start
  while start < middle.end {
    invariant middle.start <= start and are_apart(cuts, min(start - 1, middle.end))
    invariant start == middle.start
      or start > middle.end
      or not is_clean(samples, detector, pauses, silence.start, silence.end, start - 1, start)
    invariant every at: Int {
      covers(cuts, at)
        == (at < start
          and is_in_clean(
            samples, detector, pauses, silence.start, silence.end, length, middle.start, middle.end,
            at,
          ))
    }

    end = find_kept(samples, silence, start, middle.end, detector, pauses)
    if end - start >= shortest { cuts.push(Span { start, end }) }
    start = end + 1
  }

  cuts
}

pub fn plan_cuts(
  samples: [i16],
  silences: [Span],
  detector: Detector,
  pauses: Pauses,
) -> List<Span> {
  proved require are_the_silences(samples, detector, silences)
  claim never panics
  claim terminates
  claim are_the_cuts(samples, detector, pauses, silences, result)
  claim follows_the_rules(samples, detector, pauses, silences, result)

  goal = pauses.goal()
  var cuts = List<Span>()
  for done, silence in silences {
    // The cuts so far end before this silence, so its own come after them.
    invariant are_apart(cuts, if done == 0 { 0 } else { silences[done - 1].end })
    invariant every at: Int {
      covers(cuts, at) == is_cut(samples, detector, pauses, silences[..done], at)
    }

    if middle_of(silence, goal) is some(middle) {
      cuts.append(cut_middle(samples, silence, middle, detector, pauses))
    }
  }

  proof rules.the_cuts_follow_the_rules(samples, detector, pauses, silences, cuts)
  cuts
}
