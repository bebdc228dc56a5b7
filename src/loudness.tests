// Returns the recomputed energies, once it has checked that the running sum gives the same.
fn both_energies(samples: [i16], length: WindowLength) -> List<Int> {
  var recomputed = List.filled(window_count(samples, length), -1)
  var running = List.filled(recomputed.size, -2)
  recompute_energies(samples, length, edit recomputed)
  slide_energies(samples, length, edit running)
  expect running == recomputed
  recomputed
}

test "energies, worked by hand" {
  expect both_energies([1, -2, 3, 0], 1) == [1, 4, 9, 0]
  expect both_energies([1, -2, 3, 0], 2) == [5, 13, 9]
  expect both_energies([1, -2, 3, 0], 4) == [14]
}

test "audio that's shorter than a window has no windows" {
  expect both_energies([1, -2, 3], 4).is_empty()
  expect both_energies([], 1).is_empty()
}

test "the loudest samples neither overflow nor leave anything behind in the sum" {
  samples = List.filled(100, i16(-32_768)) + List.filled(100, i16(0))
  expect both_energies(samples, 100) == List.filled_by(101, start => (100 - start) << 30)
}

test "the running sum equals the recomputed one" (samples: List<i16>, extra: u8) {
  length = 1 + Int(extra) % (samples.size + 1)
  expect both_energies(samples, length).size == samples.size - length + 1
}
