// Plans the cuts of an episode that arrives a piece at a time.
import ./crossings { Seeker, after_last_above, first_above }
import ./cuts { Pauses }
import ./pcm { sample_count }
import ./silences { Detector, Span }

// A silence whose end hasn't been found yet. Its middle has been searched up to `checked`, and the
// samples from `clean_from` to there make up a stretch with none above the low threshold.
type Silence { start: Size, clean_from: Size, checked: Size }

// Every position is counted in samples from the start of the episode.
pub type Planner {
  detector: Detector,
  goal: Size,
  next_window: Size = 0,  // where the first window that hasn't been measured begins
  silence: Silence? = none,
  pub readonly silence_count: Size = 0,
  pub readonly excess: Size = 0,  // how much longer than the goal the silences are, in all
}

pub fn Planner.new(detector: Detector, pauses: Pauses) -> Planner {
  Planner { detector, goal: pauses.goal() }
}

// The samples before this one have been cut or will never be, and aren't needed again.
pub fn Planner.settled(self) -> Size {
  silence = @silence else return @next_window
  is_being_cut = silence.checked - silence.clean_from >= @detector.window
  min(@next_window, if is_being_cut { silence.checked } else { silence.clean_from })
}

// Adds the cuts that this audio decides. It begins at `offset`, which is at most `settled()`, and
// reaches at least as far as the last call's. A cut may come in several pieces.
pub fn Planner.advance(edit self, audio: [u8], offset: Size, edit cuts: List<Span>) {
  if @next_window - offset + @detector.window > sample_count(audio) { return }

  var seeker = Seeker.new(audio, @detector.window, @next_window - offset)
  loop {
    if @silence is none {
      if not seeker.seek_quiet(@detector.low) { break }
      @begin_silence(offset + seeker.start)
    }

    if not seeker.seek_loud(@detector.high) { break }
    @end_silence(offset + seeker.start, audio, offset, edit cuts)
  }

  // A silence that's still going on lasts at least until the next window.
  @next_window = offset + seeker.start + 1
  if edit @silence is some(silence) {
    silence.cut_until(middle_end(@next_window, @goal), audio, offset, @detector, edit cuts)
  }
}

// Adds the last cuts, once `advance` has seen the episode's last sample.
pub fn Planner.finish(edit self, audio: [u8], offset: Size, edit cuts: List<Span>) {
  @next_window = offset + sample_count(audio)
  @end_silence(@next_window, audio, offset, edit cuts)
}

// Half of the goal is kept at each end of a silence, and the rest is its middle.
fn middle_start(silence_start: Size, goal: Size) -> Int { silence_start + goal / 2 }
fn middle_end(silence_end: Size, goal: Size) -> Int { silence_end - (goal - goal / 2) }

fn Planner.begin_silence(edit self, start: Size) {
  middle = middle_start(start, @goal)
  @silence = Silence { start, clean_from: middle, checked: middle }
  @silence_count += 1
}

fn Planner.end_silence(edit self, end: Size, audio: [u8], offset: Size, edit cuts: List<Span>) {
  var silence = @silence.take() else return
  from = middle_start(silence.start, @goal)
  to = middle_end(end, @goal)
  if to <= from { return }

  @excess += to - from
  silence.cut_until(to, audio, offset, @detector, edit cuts)

  // A stretch that's shorter than a window is only cut if it's the whole of the middle.
  if silence.clean_from == from and to - from < @detector.window {
    cuts.push(Span { start: from, end: to })
  }
}

// Searches the middle as far as `limit`, and cuts the clean stretches that last a window.
fn Silence.cut_until(
  edit self,
  limit: Int,
  audio: [u8],
  offset: Size,
  detector: Detector,
  edit cuts: List<Span>,
) {
  while @checked < limit {
    from = @checked - offset
    long_enough = @clean_from + detector.window
    if @checked < long_enough {
      // Searching backward passes over a noise a window at a time.
      @checked = min(long_enough, limit)
      clean = after_last_above(audio, from, @checked - offset, detector.low)
      if clean > from { @clean_from = offset + clean }
      if @checked - @clean_from == detector.window {
        cuts.push(Span { start: @clean_from, end: @checked })
      }
    } else {
      end = offset + first_above(audio, from, limit - offset, detector.low)
      if end > @checked { cuts.push(Span { start: @checked, end }) }
      if end < limit { @clean_from = end + 1 }
      @checked = min(end + 1, limit)
    }
  }
}
