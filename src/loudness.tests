// Returns the recomputed energies, once it has checked that the running sum gives the same.
fn both_energies(samples: [i16], length: WindowLength) -> List<Int> {
  var recomputed = List.filled(window_count(samples, length), -1)
  var running = List.filled(recomputed.size, -2)
  recompute_energies(samples, length, edit recomputed)
  slide_energies(samples, length, edit running)
  expect running == recomputed
  recomputed
}

test "energies, worked by hand" {
  expect both_energies([1, -2, 3, 0], 1) == [1, 4, 9, 0]
  expect both_energies([1, -2, 3, 0], 2) == [5, 13, 9]
  expect both_energies([1, -2, 3, 0], 4) == [14]
}

test "audio that's shorter than a window has no windows" {
  expect both_energies([1, -2, 3], 4).is_empty()
  expect both_energies([], 1).is_empty()
}

test "the loudest samples neither overflow nor leave anything behind in the sum" {
  samples = List.filled(100, i16(-32_768)) + List.filled(100, i16(0))
  expect both_energies(samples, 100) == List.filled_by(101, start => (100 - start) << 30)
}

test "the running sum equals the recomputed one" (samples: List<i16>, extra: u8) {
  length = 1 + Int(extra) % (samples.size + 1)
  expect both_energies(samples, length).size == samples.size - length + 1
}

test "seeking stops at the first window out of range, even a lone click" {
  length = each(1, 100, 300)
  for click in 300..684 by 7 {
    var samples = List.filled(1000, i16(2))
    samples[click] = 3
    var window = Window.first(samples, length)
    expect window.seek_outside(0, 4 * length + 4) and window.start == click - length + 1

    window = Window.first(samples, length)
    expect not window.seek_outside(4 * length, 4 * length + 5)
    expect window.start == 1000 - length
      and window.energy == 4 * length + Int(click >= window.start) * 5
  }
}
