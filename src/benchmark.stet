// Times recomputed window loudness against the running sum.
import extra/timing
import ./loudness { WindowLength, recompute_energies, slide_energies, window_count }
import ./pcm { Mono, frame_size }
import ./sources { Source, bytes_per_read }

// Recomputing a whole episode's windows takes minutes, and each way is run many times. Their speeds
// don't depend on the samples' values, so they're timed on the episode's start.
const max_windows = 1 << 16
const max_squares = 1 << 28
const rounds = 20

// How many windows to time, out of those that the episode has.
fn windows_to_time(available: Size, length: WindowLength) -> Size {
  affordable = max(max_squares / length, 2)  // With only one, the running sum would never slide.
  min(available, min(affordable, max_windows))
}

// How much of an episode's start may be timed.
pub fn samples_to_time(length: WindowLength) -> Size { max_windows + length - 1 }

// The start of an episode's mono recording, and how long all of it is.
pub data Excerpt { samples: List<i16>, frame_count: Size }

// Reads and checks the whole episode, but only keeps this many samples.
pub fn read_excerpt(take source: Source, length: Size) -> Excerpt {
  proved require source.position() == 0

  channels = source.channels()
  var samples = List<i16>(), frame_count: Size = 0
  loop {
    invariant frame_count <= source.position()

    has_more = source.fill(bytes_per_read)
    if not has_more { source.check_end() }

    count = source.buffered().size / frame_size(channels)
    wanted = source.buffered()[..frame_size(channels) * min(count, length - samples.size)]
    pcm.decode(Mono(wanted, channels).audio(), edit samples)
    frame_count += count
    if not has_more { break }
    source.skip(frame_size(channels) * count)
  }

  _ = source.finish()
  Excerpt { samples, frame_count }
}

// Returns the report, or none if the episode is shorter than one window.
pub fn compare(excerpt: Excerpt, length: WindowLength) -> Text? {
  Excerpt { samples, frame_count } = excerpt
  if samples.size < length { return none }
  available = frame_count - length + 1
  count = windows_to_time(window_count(samples, length), length)
  timed = timing.inputs_with_size([copy samples[..count + length - 1]], "windows", _ => count)

  report = timing.run(timing.Options { rounds }, (edit bench) => {
    bench.time("recomputed", timed, audio => {
      var energies = List.filled(window_count(audio, length), 0)
      recompute_energies(audio, length, edit energies)
      energies
    })

    bench.time("running sum", timed, audio => {
      var energies = List.filled(window_count(audio, length), 0)
      slide_energies(audio, length, edit energies)
      energies
    })
  })

  scope = "the first {count.with_commas()} of {available.with_noun("window", "windows")}"
  "a call measures {scope}\n{report.comparison_text("recomputed")}\n"
}

expect windows_to_time(10, 960) == 10
expect windows_to_time(100_000_000, 960) == 65_536
expect windows_to_time(100_000_000, 1 << 20) == 256
expect windows_to_time(100_000_000, 1 << 32) == 2
