// Chooses what to cut out of each silence.
//
// `plan_cuts` is the plain version, which the rules are proved of. The tool runs planner.stet,
// which is compared with it in trimming.stet.
import ./loudness { Level }
import ./silences { Detector, Span, are_in_order, covers }

// Pause lengths, in samples.
pub data Pauses { target: Size, minimum: Size }

// The length that silences are shortened toward.
pub fn Pauses.goal(self) -> Size { max(@target, @minimum) }

spec fn is_inside(inner: Span, outer: Span) -> Bool {
  outer.start <= inner.start and inner.end <= outer.end
}

spec fn has_none_above(samples: [i16], from: Int, to: Int, level: Int) -> Bool {
  0 <= from and to <= samples.size and every at in from..to { -level <= samples[at] <= level }
}

// How many of the samples in `from..to` are still there after the cuts.
spec fn left_of(from: Int, to: Int, cuts: [Span]) -> Int {
  decreases to - from
  claim 0 <= result <= max(to - from, 0)

  if to <= from { return 0 }
  left_of(from, to - 1, cuts) + if covers(cuts, to - 1) { 0 } else { 1 }
}

// Returns the part of a silence that may be cut, if it's longer than the goal. Half of the goal is
// kept at each end, so that speech fades out and comes in as it was recorded.
fn middle_of(silence: Span, goal: Size) -> Span? {
  if silence.size() <= goal { return none }
  start = silence.start + goal / 2
  Span { start, end: start + silence.size() - goal }
}

// Returns the position of the first sample in `from..to` that's above the level, or else `to`.
simd fn find_above(samples: [i16], from: Size, to: Size, level: Level) -> Size {
  require from <= to <= samples.size
  claim never allocates
  claim never frees
  claim from <= result <= to and has_none_above(samples, from, result, level)
  claim result == to or not (-level <= samples[result] <= level)

  for at in from..to {
    if i32(samples[at]).abs() > i32(level) { return at }
  }

  to
}

// Returns the stretches of a silence's middle that have no sample above the low threshold.
fn cut_middle(samples: [i16], middle: Span, detector: Detector) -> List<Span> {
  require middle.end <= samples.size
  claim are_in_order(result, middle.end)
  claim every cut in result {
    is_inside(cut, middle) and has_none_above(samples, cut.start, cut.end, detector.low)
  }

  claim if has_none_above(samples, middle.start, middle.end, detector.low) { result == [middle] }

  // A noise dips below the threshold at each of its zero crossings. Cutting those out would turn it
  // into a buzz, so a stretch has to last a window, unless it's the whole of the middle.
  shortest = min(detector.window, middle.size())
  var cuts = List<Span>(), start = middle.start
  while start < middle.end {
    invariant middle.start <= start and are_in_order(cuts, min(start, middle.end))

    end = find_above(samples, start, middle.end, detector.low)
    if end - start >= shortest { cuts.push(Span { start, end }) }
    start = end + 1
  }

  cuts
}

// Whether the cut is inside the silence, and clear of half of the goal at each end.
spec fn spares_ends(cut: Span, silence: Span, goal: Int) -> Bool {
  silence.start + goal / 2 <= cut.start and cut.end <= silence.end - (goal - goal / 2)
}

pub fn plan_cuts(
  samples: [i16],
  silences: [Span],
  detector: Detector,
  pauses: Pauses,
) -> List<Span> {
  proved require are_in_order(silences, samples.size)

  claim never panics
  claim terminates

  // Cuts never overlap, and each lies wholly inside a silence.
  claim are_in_order(result, samples.size)
  claim every cut in result {
    any silence in silences { is_inside(cut, silence) }
  }

  // No sample above the low threshold is removed.
  claim every at, sample in samples {
    if covers(result, at) { -detector.low <= sample <= detector.low }
  }

  // No pause is left shorter than the minimum or the target, unless it was already, and then it's
  // left whole.
  claim every silence in silences {
    left_of(silence.start, silence.end, result)
      >= min(max(pauses.minimum, pauses.target), silence.end - silence.start)
  }

  // A silence that has no noise in it is shortened all the way.
  claim every silence in silences {
    if has_none_above(samples, silence.start, silence.end, detector.low) {
      left_of(silence.start, silence.end, result) <= max(pauses.minimum, pauses.target)
    }
  }

  goal = pauses.goal()
  var cuts = List<Span>()
  for done, silence in silences {
    // The cuts so far end before this silence, so its own come after them.
    invariant are_in_order(cuts, if done == 0 { 0 } else { silences[done - 1].end })

    // This is why enough of each pause is left: its two ends add up to the goal.
    invariant every cut in cuts {
      any i in 0..done { spares_ends(cut, silences[i], goal) }
    }

    invariant every each in silences[..done] {
      if has_none_above(samples, each.start, each.end, detector.low) {
        if middle_of(each, goal) is some(middle) { cuts.has(middle) }
      }
    }

    if middle_of(silence, goal) is some(middle) {
      cuts.append(cut_middle(samples, middle, detector))
    }
  }

  prove every silence in silences {
    left_of(silence.start, silence.end, cuts) >= min(goal, silence.end - silence.start)
  } by {
    ends_are_left(silence, silences, cuts, goal, samples.size)
  }

  prove every silence in silences {
    if has_none_above(samples, silence.start, silence.end, detector.low) {
      left_of(silence.start, silence.end, cuts) <= goal
    }
  } by {
    left_at_most(
      silence.start,
      silence.end,
      cuts,
      silence.start + goal / 2,
      silence.end - (goal - goal / 2),
    )
  }

  cuts
}

proof fn ends_are_left(silence: Span, silences: [Span], cuts: [Span], goal: Int, limit: Int) {
  require goal >= 0, are_in_order(silences, limit), silences.has(silence)
  require every cut in cuts {
    any each in silences { spares_ends(cut, each, goal) }
  }

  claim left_of(silence.start, silence.end, cuts) >= min(goal, silence.end - silence.start)

  left_at_least(
    silence.start,
    silence.end,
    cuts,
    silence.start + goal / 2,
    silence.end - (goal - goal / 2),
  )
}

// How many positions the ranges `from..to` and `start..end` share.
spec fn overlap(from: Int, to: Int, start: Int, end: Int) -> Int {
  max(min(to, end) - max(from, start), 0)
}

// If nothing is cut outside `start..end`, the rest of `from..to` is left.
proof fn left_at_least(from: Int, to: Int, cuts: [Span], start: Int, end: Int) {
  require from <= to,
    every at in from..to {
      if covers(cuts, at) { start <= at < end }
    }

  decreases to - from
  claim left_of(from, to, cuts) >= to - from - overlap(from, to, start, end)

  if from < to { left_at_least(from, to - 1, cuts, start, end) }
}

// If all of `start..end` is cut, no more than the rest of `from..to` is left.
proof fn left_at_most(from: Int, to: Int, cuts: [Span], start: Int, end: Int) {
  require from <= to
  decreases to - from
  claim if every at in start..end { covers(cuts, at) } {
    left_of(from, to, cuts) <= to - from - overlap(from, to, start, end)
  }

  if from < to { left_at_most(from, to - 1, cuts, start, end) }
}
