import ../loudness { WindowLength }
import ../model { Repeats, Short, Sound, episode }

fn silences_in(sounds: [(Sound, Repeats)], window: WindowLength = 4) -> List<(Int, Int)> {
  detector = Detector { window, low: model.low, high: model.high }
  find_silences(episode(sounds), detector).map(silence => (Int(silence.start), Int(silence.end)))
}

test "a silence ends where the first window that hears speech begins" {
  expect silences_in([(:speech, 5), (:hiss, 20), (:speech, 5)]) == [(5, 22)]
}

test "an episode may begin and end with silence" {
  expect silences_in([(:zero, 10), (:speech, 5), (:zero, 10)]) == [(0, 7), (15, 25)]
  expect silences_in([(:zero, 4)]) == [(0, 4)]
}

test "a noise between the thresholds neither ends a silence nor begins one" {
  expect silences_in([(:zero, 10), (:noise, 10), (:zero, 10)]) == [(0, 30)]
  expect silences_in([(:speech, 10), (:noise, 10), (:speech, 10)]).is_empty()
}

test "reaching a threshold isn't crossing it" {
  expect silences_in([(:at_low, 10)]).is_empty()
  expect silences_in([(:zero, 10), (:at_high, 10)]) == [(0, 20)]
  expect silences_in([(:zero, 10), (:above_high, 10)]) == [(0, 10)]
}

test "audio that's shorter than a window has no silence" {
  expect silences_in([(:zero, 3)]).is_empty()
  expect silences_in([]).is_empty()
}

test "matches the model" (sounds: List<(Sound, Repeats)>, window: Short) {
  expect silences_in(sounds, window) == model.silences_of(episode(sounds), window)
}

test "matches the model on long sounds and windows" (
  sounds: [(Sound, Repeats); 6],
  window: Repeats,
) {
  samples = sounds.flat_map(((sound, repeats)) => List.filled(repeats * repeats, sound.sample))
  detector = Detector { window: 7 * window, low: model.low, high: model.high }
  expect find_silences(samples, detector).map(silence => (Int(silence.start), Int(silence.end)))
    == model.silences_of(samples, 7 * window)
}
