// Measures the loudness of windows of samples, in two ways.
//
// A window's loudness is kept as its energy, the sum of its squared samples. Its RMS is the square
// root of energy / length, so comparing energies compares RMS levels with no rounding.

// The energy of any longer window might not fit in an Int. At 48 kHz, this one lasts over a day.
pub type WindowLength = Int where 1 <= it <= 1 << 32

// An amplitude, on the scale of the samples.
pub type Level = Int where 0 <= it <= 32_768

// The definition that the claims use: the energy of the window that begins at `start`.
pub spec fn energy_at(samples: [i16], length: Int, start: Int) -> Int {
  require 0 <= start, 0 <= length, start + length <= samples.size
  claim 0 <= result <= length * (1 << 30)

  samples[start..start + length].sum(sample => Int(sample) * Int(sample))
}

// A window begins at every sample that has enough samples after it.
pub fn window_count(samples: [i16], length: WindowLength) -> Size {
  max(samples.size - length + 1, 0)
}

// The energy of a window whose RMS is exactly `level`.
pub fn energy_of_level(level: Level, length: WindowLength) -> Int { level * level * length }

inline fn square(sample: i16) -> Int { Int(i32(sample) * i32(sample)) }

simd fn sum_of_squares(samples: [i16]) -> Int {
  require samples.size <= 1 << 32
  claim result == samples.sum(sample => Int(sample) * Int(sample))

  var sum = 0
  for sample in samples { sum += square(sample) }

  sum
}

// A window that slides along the samples, and keeps its energy as a running sum.
pub type Window {
  pub readonly samples: [i16],
  pub readonly length: WindowLength,
  pub readonly start: Size,
  pub readonly energy: Int,
} where start + length <= samples.size
  claim @energy == energy_at(@samples, @length, @start)

pub fn Window.first(samples: [i16], length: WindowLength) -> Window {
  require length <= samples.size

  Window { samples, length, start: 0, energy: sum_of_squares(samples[..length]) }
}

inline fn Window.slides_left(self) -> Size { @samples.size - @length - @start }

// Moves on by one sample.
inline fn Window.slide(edit self) {
  require @slides_left() > 0

  @energy += square(@samples[@start + @length]) - square(@samples[@start])
  @start += 1
}

// Slides to the first window, from this one on, whose energy is outside `floor..=ceiling`. Returns
// false if there's none. Only the plain version seeks like this, and the tool uses crossings.stet.
pub fn Window.seek_outside(edit self, floor: Int, ceiling: Int) -> Bool {
  claim never allocates
  claim never frees
  claim @samples == old @samples and @length == old @length and @start >= old @start
  claim every passed in old @start..@start {
    floor <= energy_at(@samples, @length, passed) <= ceiling
  }

  claim result == not (floor <= @energy <= ceiling)
  claim result or @start + @length == @samples.size

  while floor <= @energy <= ceiling {
    decreases @slides_left()

    if @slides_left() == 0 { return false }
    @slide()
  }

  true
}

// Fills in the energy of every window, by adding up all of its squares afresh.
pub fn recompute_energies(samples: [i16], length: WindowLength, edit energies: [Int]) {
  require energies.size == window_count(samples, length)
  claim never panics
  claim every start in 0..energies.size { energies[start] == energy_at(samples, length, start) }

  for start in 0..energies.size {
    energies[start] = sum_of_squares(samples[start..start + length])
  }
}

// Fills in the energy of every window, by updating a running sum.
pub fn slide_energies(samples: [i16], length: WindowLength, edit energies: [Int]) {
  require energies.size == window_count(samples, length)
  claim same as recompute_energies
  claim never allocates
  claim never frees

  if energies.is_empty() { return }
  var window = Window.first(samples, length)
  for start in 0..energies.size {
    invariant window.start == max(start - 1, 0)

    // The running sum has filled in what recomputing has, after as many windows.
    invariant energies == recompute_energies.after(start).energies

    if start > 0 { window.slide() }
    energies[start] = window.energy
  }
}
