import ./model { Repeats, Sound }

type Length = Int where 1 <= it <= 400

// Sounds that are long enough to skip over, with a few lone samples of other sounds among them.
fn long_episode(sounds: [(Sound, Repeats)], clicks: [(Sound, u16)]) -> List<i16> {
  var samples = sounds.flat_map(((sound, repeats)) => List.filled(repeats * repeats, sound.sample))
  for (sound, at) in clicks { samples[Int(at) % samples.size] = sound.sample }
  samples
}

// Each window's energy, by the proved running sum.
fn energies(samples: [i16], length: WindowLength) -> List<Int> {
  var all = List.filled(loudness.window_count(samples, length), 0)
  loudness.slide_energies(samples, length, edit all)
  all
}

// Seeks quiet and loud windows in turn, and checks each stop against every window's energy.
fn check_crossings(samples: [i16], length: WindowLength, low: Level, high: Level) {
  if samples.size < length { return }
  audio = pcm.encode(samples)
  all = energies(samples, length)
  var seeker = Seeker.new(audio, length, 0), wants_quiet = true
  loop {
    from = seeker.start
    expected = all[from..].find_where(energy => {
      if wants_quiet { energy < low * low * length } else { energy > high * high * length }
    })

    is_found = if wants_quiet { seeker.seek_quiet(low) } else { seeker.seek_loud(high) }
    expect is_found == (expected is not none)
    expect seeker.start == from + (expected else (all.size - 1 - from))
    expect seeker.energy == all[seeker.start]
    if not is_found { return }
    wants_quiet = not wants_quiet
  }
}

test "seeking stops at the first window that crosses" (
  sounds: [(Sound, Repeats); 8],
  clicks: [(Sound, u16); 3],
  length: Length,
) {
  check_crossings(long_episode(sounds, clicks), length, model.low, model.high)
}

test "seeking stops at a gap or a click that only just crosses, wherever it is" {
  length = each(1, 100, 300)
  for at in 400..400 + 2 * length + 3 * block by 7 {
    var speech = List.filled(1500, i16(300)), hiss = List.filled(1500, i16(20))
    speech[at..at + length].fill(0)
    check_crossings(speech, length, 1, 2)

    hiss[..length].fill(0)
    hiss[at] = -21
    check_crossings(hiss, length, 10, 20)
  }
}

test "the loudest samples don't overflow, and no threshold is past them" {
  samples = List.filled(700, i16(-32_768)) + List.filled(700, i16(0))
  check_crossings(samples + samples, each(1, 64, 333), each(0, 32_767), each(32_767, 32_768))
}

test "the first and last samples above a level are found" (
  sounds: [(Sound, Repeats); 3],
  clicks: [(Sound, u16); 2],
  margin: Repeats,
) {
  samples = long_episode(sounds, clicks)
  from = min(margin - 1, samples.size / 2)
  to = samples.size - from
  level = each(0, model.low, 32_767, 32_768)
  first = samples[from..to].find_where(sample => Int(sample).abs() > level) else (to - from)
  last = samples[from..to].find_last_where(sample => Int(sample).abs() > level) else -1
  expect first_above(pcm.encode(samples), from, to, level) == from + first
  expect after_last_above(pcm.encode(samples), from, to, level) == from + last + 1
}

test "the first and last windows above a level are found" (
  sounds: [(Sound, Repeats); 5],
  clicks: [(Sound, u16); 3],
  length: Length,
  margin: Repeats,
) {
  samples = long_episode(sounds, clicks)
  if samples.size < length { return }
  all = energies(samples, length)
  from = min(margin - 1, (all.size - 1) / 2)
  to = all.size - from
  level = each(0, model.low, model.high, 32_767, 32_768)
  first = all[from..to].find_where(energy => energy > level * level * length) else (to - from)
  last = all[from..to].find_last_where(energy => energy > level * level * length) else 0
  expect first_window_above(pcm.encode(samples), length, from, to, level) == from + first
  expect last_window_above(pcm.encode(samples), length, from, to, level) == from + last
}
