// Finds where raw audio next crosses a threshold, without decoding it first.
//
// Near a crossing, a running sum measures each window. Far from one, most windows needn't be
// measured: a few loud samples show that no window around them is quiet, and a window can't be
// louder than its loudest sample.
import ./loudness { Level, WindowLength, energy_at, energy_of_level }
import ./pcm { sample_at, sample_count, samples_of }

// How many samples are added up at once, in vectors.
const block = 32

// A skip has to measure its new window afresh, so the running sum covers a window's length between
// skips, which keeps the work linear. With a short window, it covers this many.
const shortest_slide = 4 * block

// The energy of the `length` samples from `start`, as loudness.stet defines it.
spec fn energy_in(audio: [u8], length: Int, start: Int) -> Int {
  require 0 <= start, 0 <= length, start + length <= audio.size / 2

  energy_at(samples_of(audio), length, start)
}

spec fn is_within(audio: [u8], at: Int, level: Int) -> Bool {
  0 <= at < audio.size / 2 and -level <= samples_of(audio)[at] <= level
}

inline fn square_at(audio: [u8], at: Size) -> Int {
  require at < sample_count(audio)
  claim result == energy_in(audio, 1, at)

  sample = i32(sample_at(audio, at))
  Int(sample * sample)
}

// The energy of each two samples in a block, which takes one instruction. A pair can reach 2^31,
// so its sum is read as unsigned.
inline fn pair_energies(audio: [u8], start: Size) -> [u32; block / 2] {
  require start + block <= sample_count(audio)

  part = audio[2 * start..2 * start + 2 * block]
  var row = [i16(0); block], pairs = [u32(0); block / 2]
  for k in 0..block { row[k] = sample_at(part, k) }
  for k in 0..block / 2 {
    (first, second) = (i32(row[2 * k]), i32(row[2 * k + 1]))
    pairs[k] = u32.wrap(first * first +% second * second)
  }

  pairs
}

inline fn block_energy(audio: [u8], start: Size) -> Int {
  require start + block <= sample_count(audio)
  claim result == energy_in(audio, block, start)

  pairs = pair_energies(audio, start)
  var sum = 0
  for k in 0..block / 2 { sum += Int(pairs[k]) }
  sum
}

simd fn measure(audio: [u8], start: Size, length: WindowLength) -> Int {
  require start + length <= sample_count(audio)
  claim never panics
  claim terminates
  claim result == energy_in(audio, length, start)

  var sum = 0, at = start
  while at + block <= start + length {
    invariant start <= at <= start + length and sum == energy_in(audio, at - start, start)

    sum += block_energy(audio, at)
    at += block
  }

  for rest in at..start + length {
    invariant sum == energy_in(audio, rest - start, start)

    sum += square_at(audio, rest)
  }

  sum
}

inline fn is_above(audio: [u8], at: Size, level: Level) -> Bool {
  require at < sample_count(audio)
  claim result == not is_within(audio, at, level)

  u16(i32(sample_at(audio, at)).abs()) > u16(level)
}

// Has a bit set for each sample of the block that's above the level.
inline fn bits_above(audio: [u8], start: Size, level: Level) -> u32 {
  require start + block <= sample_count(audio)
  claim if result == 0 {
    every at in start..start + block { is_within(audio, at, level) }
  }

  part = audio[2 * start..2 * start + 2 * block]
  var bits: u32 = 0
  for k in 0..block {
    bits |= if is_above(part, k, level) { u32(1) << k } else { 0 }
  }

  bits
}

// Returns the position of the first sample in `from..to` that's above the level, or else `to`.
pub simd fn first_above(audio: [u8], from: Size, to: Size, level: Level) -> Size {
  require from <= to <= sample_count(audio)
  claim never allocates
  claim never frees
  claim never panics
  claim terminates
  claim from <= result <= to and every at in from..result { is_within(audio, at, level) }
  claim result == to or not is_within(audio, result, level)

  var at = from
  while at + block <= to and bits_above(audio, at, level) == 0 { at += block }
  while at < to and not is_above(audio, at, level) { at += 1 }
  at
}

// Returns the position after the last sample in `from..to` that's above the level, or else `from`.
pub simd fn after_last_above(audio: [u8], from: Size, to: Size, level: Level) -> Size {
  require from <= to <= sample_count(audio)
  claim never allocates
  claim never frees
  claim never panics
  claim terminates
  claim from <= result <= to and every at in result..to { is_within(audio, at, level) }
  claim result == from or not is_within(audio, result - 1, level)

  var at = to
  while at - block >= from and bits_above(audio, at - block, level) == 0 { at -= block }
  while at > from and not is_above(audio, at - 1, level) { at -= 1 }
  at
}

// A window that moves along the audio, and keeps its energy as a running sum.
pub type Seeker {
  pub readonly audio: [u8],
  pub readonly length: WindowLength,
  pub readonly start: Size,
  pub readonly energy: Int,
} where start + length <= sample_count(audio)
  claim @energy == energy_in(@audio, @length, @start)

// Whether each window that begins in `from..to` has an energy in `floor..=ceiling`.
spec fn Seeker.stays_within(self, from: Int, to: Int, floor: Int, ceiling: Int) -> Bool {
  0 <= from
    and to + @length <= @audio.size / 2 + 1
    and every start in from..to { floor <= energy_in(@audio, @length, start) <= ceiling }
}

pub fn Seeker.new(audio: [u8], length: WindowLength, start: Size) -> Seeker {
  require start + length <= sample_count(audio)

  Seeker { audio, length, start, energy: measure(audio, start, length) }
}

inline fn Seeker.last_start(self) -> Size { sample_count(@audio) - @length }

inline fn Seeker.skip_to(edit self, start: Size) {
  require @start <= start <= @last_start()
  claim @audio == old @audio and @length == old @length and @start == start

  if start == @start { return }
  @energy = measure(@audio, start, @length)
  @start = start
}

// Slides for a while, and returns true if it has stopped at a window outside `floor..=ceiling`.
inline fn Seeker.slide_within(edit self, floor: Int, ceiling: Int) -> Bool {
  claim @audio == old @audio and @length == old @length and @start >= old @start
  claim @stays_within(old @start, @start, floor, ceiling)
  claim result == not (floor <= @energy <= ceiling)
  claim result or @start > old @start or @start == @last_start()

  stop = min(@start + max(@length, shortest_slide), @last_start())
  var start = @start, energy = @energy
  while floor <= energy <= ceiling and start < stop {
    invariant @start <= start <= @last_start() and energy == energy_in(@audio, @length, start)
    invariant @stays_within(@start, start, floor, ceiling)

    // At worst, all that leaves in a block does so before anything enters, or the reverse.
    if start + block <= @last_start() {
      leaving = block_energy(@audio, start)
      entering = block_energy(@audio, start + @length)
      if energy - leaving >= floor and energy + entering <= ceiling {
        energy += entering - leaving
        start += block
        continue
      }
    }

    for _ in 0..min(block, stop - start) {
      invariant energy == energy_in(@audio, @length, start) and floor <= energy <= ceiling
      invariant @stays_within(@start, start, floor, ceiling)

      energy += square_at(@audio, start + @length) - square_at(@audio, start)
      start += 1
      if not (floor <= energy <= ceiling) { break }
    }
  }

  @start = start
  @energy = energy
  not (floor <= energy <= ceiling)
}

// Returns where a window begins, such that none from this one up to it has less energy than
// `floor`. If the end of a window has that much by itself, so does each window that begins by
// there.
inline fn Seeker.past_speech(self, floor: Int) -> Size {
  claim @start <= result <= @last_start() and @stays_within(@start, result, floor, Int.max_value())

  var start = @start
  while start < @last_start() {
    invariant @start <= start <= @last_start()
    invariant @stays_within(@start, start, floor, Int.max_value())

    var tail = start + @length, energy = 0
    while energy < floor {
      invariant start < tail <= start + @length
      invariant energy == energy_in(@audio, start + @length - tail, tail)

      // A short skip would cost more than it saves.
      if tail - block <= start + @length / 4 { return start }
      tail -= block
      energy += block_energy(@audio, tail)
    }

    start = min(tail, @last_start())
  }

  start
}

// Moves to the first window, from this one on, whose RMS is below the level. If there's none, it
// moves to the last window, and returns false.
pub simd fn Seeker.seek_quiet(edit self, level: Level) -> Bool {
  claim never allocates
  claim never frees
  claim never panics
  claim terminates
  claim @audio == old @audio and @length == old @length and @start >= old @start
  claim @stays_within(old @start, @start, level * level * @length, Int.max_value())
  claim result == (@energy < level * level * @length)
  claim result or @start + @length == @audio.size / 2

  floor = energy_of_level(level, @length)
  while not @slide_within(floor, Int.max_value()) {
    decreases @last_start() - @start

    if @start == @last_start() { return false }
    @skip_to(@past_speech(floor))
  }

  true
}

// The same, for a window whose RMS is above the level.
pub simd fn Seeker.seek_loud(edit self, level: Level) -> Bool {
  claim never allocates
  claim never frees
  claim never panics
  claim terminates
  claim @audio == old @audio and @length == old @length and @start >= old @start
  claim @stays_within(old @start, @start, 0, level * level * @length)
  claim result == (@energy > level * level * @length)
  claim result or @start + @length == @audio.size / 2

  ceiling = energy_of_level(level, @length)
  while not @slide_within(Int.min_value(), ceiling) {
    decreases @last_start() - @start

    if @start == @last_start() { return false }
    peak = first_above(@audio, @start, sample_count(@audio), level)
    next = max(peak - @length, @start)
    prove every start in @start..next {
      energy_in(@audio, @length, start) <= level * level * @length
    } by {
      no_louder_than_peak(@audio, @length, start, level)
    }

    @skip_to(next)
  }

  true
}

spec fn is_window_above(audio: [u8], length: Int, start: Int, level: Int) -> Bool {
  0 <= start <= audio.size / 2 - length
    and 0 <= length
    and energy_in(audio, length, start) > level * level * length
}

// Returns the first window that begins in `from..to` and has an RMS above the level, or else `to`.
pub fn first_window_above(
  audio: [u8],
  length: WindowLength,
  from: Size,
  to: Size,
  level: Level,
) -> Size {
  require from < to and to - 1 + length <= sample_count(audio)
  claim never allocates
  claim never frees
  claim never panics
  claim terminates
  claim from <= result <= to and (result == to or is_window_above(audio, length, result, level))
  claim every start in from..result { not is_window_above(audio, length, start, level) }

  end = to - 1 + length
  peak = first_above(audio, from, end, level)
  next = max(peak + 1 - length, from)
  prove every start in from..next { not is_window_above(audio, length, start, level) }

  if next == to { return to }
  prove samples_of(audio[..2 * end]) == samples_of(audio)[..end]
  prove every start in next..to {
    energy_in(audio[..2 * end], length, start) == energy_in(audio, length, start)
  }

  var seeker = Seeker.new(audio[..2 * end], length, next)
  if seeker.seek_loud(level) { seeker.start } else { to }
}

// The same for the last such window, or else `from`. It slides backward, so that a long sound costs
// no more than a short one.
pub simd fn last_window_above(
  audio: [u8],
  length: WindowLength,
  from: Size,
  to: Size,
  level: Level,
) -> Size {
  require from < to and to - 1 + length <= sample_count(audio)
  claim never allocates
  claim never frees
  claim never panics
  claim terminates
  claim from <= result < to and (result == from or is_window_above(audio, length, result, level))
  claim every start in result + 1..to { not is_window_above(audio, length, start, level) }

  past_peak = after_last_above(audio, from, to - 1 + length, level)
  prove every start in past_peak..to { not is_window_above(audio, length, start, level) }

  ceiling = energy_of_level(level, length)
  var start = max(min(past_peak, to) - 1, from), energy = measure(audio, start, length)
  while energy <= ceiling and start > from {
    invariant from <= start < to and energy == energy_in(audio, length, start)
    invariant every later in start + 1..to { energy_in(audio, length, later) <= ceiling }
    decreases start - from

    // At worst, all that enters in a block does so before anything leaves.
    if start - block >= from {
      entering = block_energy(audio, start - block)
      if energy + entering <= ceiling {
        start -= block
        energy += entering - block_energy(audio, start + length)
        continue
      }
    }

    for _ in 0..min(block, start - from) {
      invariant energy == energy_in(audio, length, start) and energy <= ceiling
      invariant every later in start + 1..to { energy_in(audio, length, later) <= ceiling }

      start -= 1
      energy += square_at(audio, start) - square_at(audio, start + length)
      if energy > ceiling { break }
    }
  }

  start
}

proof fn no_louder_than_peak(audio: [u8], length: Int, start: Int, level: Int) {
  require 0 <= start, 0 <= length, start + length <= audio.size / 2
  require every at in start..start + length { is_within(audio, at, level) }
  decreases length
  claim energy_in(audio, length, start) <= level * level * length

  if length == 0 { return }
  no_louder_than_peak(audio, length - 1, start, level)
}
