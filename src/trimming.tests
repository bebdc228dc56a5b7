import sim
import ./jobs { Job }
import ./model { Repeats, Short, Sound, episode, raw }
import ./plain/whole { plain_trim, trim_in_pieces }

test "matches the model, in pieces as small as a byte" (
  sounds: List<(Sound, Repeats)>,
  window: Short,
  target: Repeats,
  minimum: Short,
  piece_size: Repeats,
) {
  samples = episode(sounds)
  detector = Detector { window, low: model.low, high: model.high }
  pauses = Pauses { target: target - 1, minimum: minimum - 1 }
  sizes = List<Size>.filled(2 * samples.size / piece_size, piece_size)
  answer = trim_in_pieces(raw(samples), 1, detector, pauses, sizes)

  expected = model.cuts_of(samples, window, target - 1, minimum - 1)
  expect answer.cuts.map(cut => (Int(cut.start), Int(cut.end))) == expected
  expect answer.kept == raw(model.without_cuts(samples, expected))
  expect answer == plain_trim(raw(samples), 1, detector, pauses)
}

test "matches the model at any thresholds, with long windows and uneven pieces" (seed: u64) {
  job = Job.generate(seed)
  detector = Detector { window: job.window, low: job.thresholds.low, high: job.thresholds.high }
  pauses = Pauses { target: job.target, minimum: job.minimum }
  sizes = List<Size>.filled_by(40, _ => Sim.below(job.samples.size / 10 + 2))
  answer = trim_in_pieces(raw(job.samples), 1, detector, pauses, sizes)

  expected = job.expected_cuts()
  expect answer.cuts.map(cut => (Int(cut.start), Int(cut.end))) == expected
  expect answer.kept == raw(model.without_cuts(job.samples, expected))
  expect answer.silence_count == model.silences_of(job.samples, job.window, job.thresholds).size
}

test "stereo gets the cuts of its larger samples, in pieces that split its frames" (
  sounds: List<(Sound, Sound, Repeats)>,
  window: Short,
  target: Short,
  piece_size: Repeats,
) {
  frames = sounds.flat_map(((left, right, repeats)) => {
    List.filled(repeats, (left.sample, right.sample))
  })

  audio = model.raw_stereo(frames)
  detector = Detector { window, low: model.low, high: model.high }
  pauses = Pauses { target, minimum: 2 }
  sizes = List<Size>.filled(audio.size / piece_size, piece_size)
  answer = trim_in_pieces(audio, 2, detector, pauses, sizes)

  expected = model.cuts_of(model.larger_samples(frames), window, target, 2)
  expect answer.cuts.map(cut => (Int(cut.start), Int(cut.end))) == expected
  expect answer.kept == model.raw_stereo(model.without_cuts(frames, expected))
  expect answer == plain_trim(audio, 2, detector, pauses)
}

test "a recording that's spread over two channels gets the same cuts" (seed: u64) {
  job = Job.generate(seed)
  frames = job.in_stereo(seed)
  detector = Detector { window: job.window, low: job.thresholds.low, high: job.thresholds.high }
  pauses = Pauses { target: job.target, minimum: job.minimum }
  sizes = List<Size>.filled_by(40, _ => Sim.below(frames.size / 5 + 2))
  answer = trim_in_pieces(model.raw_stereo(frames), 2, detector, pauses, sizes)

  expected = job.expected_cuts()
  expect answer.cuts.map(cut => (Int(cut.start), Int(cut.end))) == expected
  expect answer.kept == model.raw_stereo(model.without_cuts(frames, expected))
}

test "no soft sound is cut, and no pause beside one is left shorter than the minimum" (seed: u64) {
  Job { window, thresholds, target, minimum, samples } = Job.generate(seed)
  detector = Detector { window, low: thresholds.low, high: thresholds.high }
  var is_left = List.filled(samples.size, true)
  for cut in trim_in_pieces(raw(samples), 1, detector, Pauses { target, minimum }, []).cuts {
    is_left[cut.start..cut.end].fill(false)
  }

  for (start, end) in model.silences_of(samples, window, thresholds) {
    var is_pause = List.filled_by(samples.size, at => start <= at < end)
    for sound in model.soft_sounds(samples, window, thresholds.low, start, end) {
      expect not is_left[sound..sound + window].has(false)
      is_pause[sound..sound + window].fill(false)
    }

    for (from, to) in model.runs(is_pause) {
      expect is_left[from..to].count(left => left) >= min(minimum, to - from)
    }
  }
}

test "no more is held than a few windows and half of the goal, however long a sound lasts" {
  (pauses, windows) =
    each((Pauses { target: 30, minimum: 0 }, 2), (Pauses { target: 0, minimum: 30 }, 3))
  sound = each(Sound.all)
  audio = pcm.encode(episode([(:zero, 20)]) + List.filled(300, sound.sample))
  detector = Detector { window: 8, low: model.low, high: model.high }
  var trimmer = Trimmer.new(1, detector, pauses), start = 0
  var kept = Kept.new()
  for end in 0..audio.size by 2 {
    start += trimmer.add(audio[start..end], edit kept, _ => {})
    expect (end - start) / 2 <= windows * 8 + 15
  }
}

test "the largest settings cut nothing" {
  samples = episode([(:speech, 5), (:zero, 20), (:speech, 5), (:zero, 20)])
  detector = Detector { window: each(4, 1 << 32), low: 32_767, high: 32_768 }
  pauses = Pauses { target: 1 << 56, minimum: 1 << 56 }
  expect trim_in_pieces(raw(samples), 1, detector, pauses, [30, 30]).kept == raw(samples)
}

test "matches the plain version on sounds that are long enough to skip over" (
  sounds: [(Sound, Repeats); 8],
  window: Repeats,
  target: Repeats,
  piece_size: Repeats,
) {
  samples = sounds.flat_map(((sound, repeats)) => List.filled(repeats * repeats, sound.sample))
  detector = Detector { window: 7 * window, low: model.low, high: model.high }
  pauses = Pauses { target: 5 * target, minimum: 0 }
  sizes = List<Size>.filled(6, 51 * piece_size)
  expect trim_in_pieces(raw(samples), 1, detector, pauses, sizes)
    == plain_trim(raw(samples), 1, detector, pauses)
}
