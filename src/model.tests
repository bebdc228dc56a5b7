// Made-up episodes, and the model: a slow imitation of the tool. Unlike the plain version in
// plain/, it calls none of the tool's code, and has no proofs.

// The sounds are chosen to fall on and around these thresholds.
pub const low = 10
pub const high = 20

pub table Sound | sample: i16 {
  zero          | 0
  hiss          | -3
  at_low        | -10
  above_low     | 11
  noise         | -15
  at_high       | 20
  above_high    | 21
  speech        | 300
  full_scale    | -32_768
}

pub type Repeats = Int where 1 <= it <= 24
pub type Short = Int where 1 <= it <= 12

pub fn episode(sounds: [(Sound, Repeats)]) -> List<i16> {
  sounds.flat_map(((sound, repeats)) => List.filled(repeats, sound.sample))
}

fn rms(samples: [i16]) -> F64 {
  (F64(samples.sum(sample => Int(sample).pow(2))) / F64(samples.size)).sqrt()
}

// Returns the start and end of each run of true values.
pub fn runs(flags: [Bool]) -> List<(Int, Int)> {
  var found = List<(Int, Int)>()
  for at, flag in flags {
    if not flag { continue }
    if at > 0 and flags[at - 1] { found[found.size - 1].1 += 1 } else { found.push((at, at + 1)) }
  }

  found
}

pub data Thresholds { low: Int = low, high: Int = high }

pub fn silences_of(
  samples: [i16],
  window: Int,
  thresholds: Thresholds = Thresholds {},
) -> List<(Int, Int)> {
  var is_silent = false, flags = List<Bool>()
  for at in 0..samples.size {
    if at + window <= samples.size {
      level = rms(samples[at..at + window])
      if level < F64(thresholds.low) { is_silent = true }
      if level > F64(thresholds.high) { is_silent = false }
    }

    flags.push(is_silent)
  }

  runs(flags)
}

// Returns where each soft sound begins, in the silence `start..end`.
pub fn soft_sounds(samples: [i16], window: Int, level: Int, start: Int, end: Int) -> List<Int> {
  var found = List<Int>()
  for at in start..end - window + 1 {
    if rms(samples[at..at + window]) > F64(level) { found.push(at) }
  }

  found
}

pub fn cuts_of(
  samples: [i16],
  window: Int,
  target: Int,
  minimum: Int,
  thresholds: Thresholds = Thresholds {},
) -> List<(Int, Int)> {
  pause = max(target, minimum)
  silences_of(samples, window, thresholds).flat_map(((start, end)) => {
    var may_go = List.filled_by(samples.size, at => {
      at - start >= pause / 2
        and end - at > (pause + 1) / 2
        and Int(samples[at]).abs() <= thresholds.low
    })

    for sound in soft_sounds(samples, window, thresholds.low, start, end) {
      kept_from = max(sound - (minimum + 1) / 2, 0)
      kept_to = min(sound + window + minimum / 2, samples.size)
      may_go[kept_from..kept_to].fill(false)
    }

    runs(may_go).filter(((from, to)) => to - from >= window or to - from == end - start - pause)
  })
}

pub fn raw(samples: [i16]) -> List<u8> {
  samples.flat_map(sample => [
    u8(Int(sample).floor_mod(256)),
    u8(Int(sample).floor_mod(65_536) / 256),
  ])
}

pub fn without_cuts<T: Copy>(frames: [T], cuts: [(Int, Int)]) -> List<T> {
  var kept = List<T>()
  for at, frame in frames {
    if not cuts.any(((start, end)) => start <= at < end) { kept.push(frame) }
  }

  kept
}

// A frame of stereo has a left sample and a right one.
pub type Frame = (i16, i16)

pub fn larger_samples(frames: [Frame]) -> List<i16> {
  frames.map(((left, right)) => if Int(left).pow(2) < Int(right).pow(2) { right } else { left })
}

pub fn raw_stereo(frames: [Frame]) -> List<u8> {
  raw(frames.flat_map(((left, right)) => [left, right]))
}

// Divides as on paper, to one more decimal than is shown. A 5 or more there rounds up.
fn seconds_of(frames: Int, rate: Int) -> Text {
  var digits = frames / rate, rest = frames % rate
  for _ in 0..7 {
    digits = 10 * digits + 10 * rest / rate
    rest = 10 * rest % rate
  }

  shown = "{digits / 10 + Int(digits % 10 >= 5)}".pad_start(7, '0')
  "{shown[..shown.size - 6]}.{shown[shown.size - 6..]}"
}

// Finds each splice by trimming the frames that come before its cut.
pub fn labels_of(cuts: [(Int, Int)], rate: Int) -> Text {
  var track = ""
  for (start, end) in cuts {
    time = seconds_of(without_cuts(List.filled(start, 0), cuts).size, rate)
    track.add("{time}\t{time}\tremoved {seconds_of(end - start, rate)} s\n")
  }

  track
}

// Writes a time again from just its digits.
fn respelled(seconds: Str) -> Text {
  digits = seconds.bytes.filter(byte => byte.is_digit())
  seconds_of(digits.to_int() else 0, 1_000_000)
}

// Whether the text stays the same when each line is written again as a label, from its numbers.
pub fn is_track(text: Str) -> Bool {
  var again = ""
  for line in text.lines() {
    [time, _, _, length, _] = line.words().list() else return false
    again.add("{respelled(time)}\t{respelled(time)}\tremoved {respelled(length)} s\n")
  }

  again == text
}
