import ../model { Repeats, Short, Sound, episode }
import ./silences { find_silences }

fn cuts_in(samples: [i16], window: Short, target: Size, minimum: Size) -> List<(Int, Int)> {
  detector = Detector { window, low: model.low, high: model.high }
  plan_cuts(samples, find_silences(samples, detector), detector, Pauses { target, minimum })
    .map(cut => (Int(cut.start), Int(cut.end)))
}

test "a silence keeps half of the target at each end" {
  expect cuts_in(episode([(:hiss, 20)]), 4, 6, 2) == [(3, 17)]
  expect cuts_in(episode([(:hiss, 20)]), 4, 7, 2) == [(3, 16)]
  expect cuts_in(episode([(:hiss, 20)]), 4, 19, 2) == [(9, 10)]
  expect cuts_in(episode([(:hiss, 20)]), 4, 20, 2).is_empty()
  expect cuts_in(episode([(:hiss, 20)]), 4, 0, 0) == [(0, 20)]
}

test "the minimum wins over a shorter target" {
  expect cuts_in(episode([(:hiss, 20)]), 4, 2, 10) == [(5, 15)]
  expect cuts_in(episode([(:hiss, 20)]), 4, 2, 20).is_empty()
  expect cuts_in(episode([(:hiss, 20)]), 4, 2, 21).is_empty()
}

test "cuts go around a sample that's above the low threshold, even in a quiet window" {
  expect cuts_in(episode([(:zero, 10), (:above_low, 1), (:zero, 10)]), 4, 4, 4)
    == [(2, 10), (11, 19)]
  expect cuts_in(episode([(:zero, 10), (:at_low, 1), (:zero, 10)]), 4, 4, 4) == [(2, 19)]
}

test "a dip inside a noise is kept unless it lasts a window" {
  for (dip, expected) in [(3, 2), (4, 3)] {
    samples = episode([(:zero, 10), (:above_low, 2), (:zero, dip), (:above_low, 2), (:zero, 10)])
    expect cuts_in(samples, 4, 4, 4).size == expected
  }
}

test "a pause between soft sounds is cut once it has a window to spare" {
  // Each sound is the windows that have both samples of a noise, so it reaches two samples further.
  for (dip, middle) in [(3, []), (4, []), (11, []), (12, [(16, 20)])] {
    samples = episode([(:zero, 10), (:noise, 2), (:zero, dip), (:noise, 2), (:zero, 10)])
    expect cuts_in(samples, 4, 4, 4) == [(2, 6)] + middle + [(dip + 18, dip + 22)]
  }
}

test "a window that's exactly at the low threshold isn't a soft sound" {
  expect cuts_in(episode([(:zero, 10), (:at_high, 1), (:zero, 10)]), 4, 4, 4) == [(2, 10), (11, 19)]
  expect cuts_in(episode([(:zero, 10), (:above_high, 1), (:zero, 10)]), 4, 4, 4).is_empty()
}

test "matches the model" (
  sounds: List<(Sound, Repeats)>,
  window: Short,
  target: Repeats,
  minimum: Short,
) {
  samples = episode(sounds)
  expect cuts_in(samples, window, target - 1, minimum - 1)
    == model.cuts_of(samples, window, target - 1, minimum - 1)
}
