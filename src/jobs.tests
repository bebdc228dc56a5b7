// Made-up jobs for the tool, whose settings range over all that it accepts. Each episode is built
// from its settings, so that levels and lengths fall on and around their limits.
import random { Rng }
import ./model { Frame, Thresholds }

pub data Job { window: Int, thresholds: Thresholds, target: Int, minimum: Int, samples: List<i16> }

fn one_of(edit rng: Rng, choices: [Int]) -> Int { choices[rng.below(choices.size)] }

// Makes the settings, and leaves the episode empty.
fn Job.empty(edit rng: Rng, longest_window: Int, longest_pause: Int) -> Job {
  low = one_of(edit rng, [0, 1, 250, 32_767, rng.below(1000), rng.below(1000), rng.below(32_768)])
  high = min(one_of(edit rng, [low + 1, 3 * low + 2, low + 1 + rng.below(32_768 - low)]), 32_768)
  Job {
    window: longest_window - rng.below(longest_window),
    thresholds: Thresholds { low, high },
    target: rng.below(longest_pause),
    minimum: rng.below(longest_pause / 2),
    samples: [],
  }
}

// Adds a sound that's either steady at its peak, or a hiss that's no louder.
fn Job.add_sound(edit self, edit rng: Rng, peak: Int) {
  pause = max(@target, @minimum)
  length = one_of(edit rng, [2, @window, pause + @window, rng.below(2 * pause + 3 * @window)])
  is_steady = rng.below(2) == 0
  for _ in 0..length + rng.below(3) - 1 {
    size = if is_steady { peak } else { rng.below(peak + 1) }
    @samples.push(i16((size * one_of(edit rng, [-1, 1])).clamp(-32_768, 32_767)))
  }
}

// Adds some quiet, and then a noise or speech.
fn Job.add_phrase(edit self, edit rng: Rng) {
  Thresholds { low, high } = @thresholds
  @add_sound(edit rng, one_of(edit rng, [0, low / 2, low]))
  @add_sound(edit rng, one_of(edit rng, [0, low + 1, low + 1, high, high + 1, 32_768]))
}

// A few phrases, with a window of up to 1,000 samples.
pub fn Job.generate(seed: u64) -> Job {
  var rng = random.new(seed)
  scale = one_of(edit rng, [4, 40, 40, 150, 150, 1000])
  var job = Job.empty(edit rng, scale, 2 * scale)
  for _ in 0..4 { job.add_phrase(edit rng) }
  job
}

// The tool reads 32,768 samples at a time. The window is short, since the model is slow.
pub fn Job.generate_long(seed: u64) -> Job {
  var rng = random.new(seed)
  var job = Job.empty(edit rng, 40, 8000)
  while job.samples.size < 100_000 { job.add_phrase(edit rng) }
  job
}

// Puts each sample on the left or the right, beside one that's no larger, and may be its opposite.
pub fn Job.in_stereo(self, seed: u64) -> List<Frame> {
  var rng = random.new(seed), frames = List<Frame>()
  for sample in @samples {
    other = i16(min(Int(sample) * one_of(edit rng, [-4, -1, 0, 3, 4]) / 4, 32_767))
    frames.push(if rng.below(2) == 0 { (sample, other) } else { (other, sample) })
  }

  frames
}

pub fn Job.options(self) -> Text {
  "--window {@window} --low {@thresholds.low} --high {@thresholds.high} "
    + "--target {@target} --minimum {@minimum}"
}

pub fn Job.expected_cuts(self) -> List<(Int, Int)> {
  model.cuts_of(@samples, @window, @target, @minimum, @thresholds)
}

test "most jobs have something to cut, and many have a silence that takes several cuts" {
  var with_cuts = 0, with_noise = 0
  for seed in 0..60 {
    job = Job.generate(u64(seed))
    cuts = job.expected_cuts().size
    with_cuts += Int(cuts > 0)
    with_noise += Int(cuts > model.silences_of(job.samples, job.window, job.thresholds).size)
  }

  expect with_cuts > 30 and with_noise > 10
}
