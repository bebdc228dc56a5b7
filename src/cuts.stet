// Chooses what to cut out of each silence.
import ./loudness { Level }
import ./silences { Detector, Span }

// Pause lengths, in samples.
pub data Pauses { target: Size, minimum: Size }

// The length that silences are shortened toward.
pub fn Pauses.goal(self) -> Size { max(@target, @minimum) }

// Returns the part of a silence that may be cut, if it's longer than the goal. Half of the goal is
// kept at each end, so that speech fades out and comes in as it was recorded.
fn middle_of(silence: Span, goal: Size) -> Span? {
  if silence.size() <= goal { return none }
  start = silence.start + goal / 2
  Span { start, end: start + silence.size() - goal }
}

// Returns the position of the first sample in `from..to` that's above the level, or else `to`.
simd fn find_above(samples: [i16], from: Size, to: Size, level: Level) -> Size {
  require from <= to <= samples.size
  claim never allocates
  claim never frees

  for at in from..to {
    if i32(samples[at]).abs() > i32(level) { return at }
  }

  to
}

// Cuts the stretches of a silence's middle that have no sample above the low threshold.
fn cut_middle(samples: [i16], middle: Span, detector: Detector, edit cuts: List<Span>) {
  require middle.end <= samples.size

  // A noise dips below the threshold at each of its zero crossings. Cutting those out would turn it
  // into a buzz, so a stretch has to last a window, unless it's the whole of the middle.
  shortest = min(detector.window, middle.size())
  var start = middle.start
  while start < middle.end {
    end = find_above(samples, start, middle.end, detector.low)
    if end - start >= shortest { cuts.push(Span { start, end }) }
    start = end + 1
  }
}

pub fn plan_cuts(
  samples: [i16],
  silences: [Span],
  detector: Detector,
  pauses: Pauses,
) -> List<Span> {
  var cuts = List<Span>()
  for silence in silences {
    if middle_of(silence, pauses.goal()) is some(middle) {
      cut_middle(samples, middle, detector, edit cuts)
    }
  }

  cuts
}
