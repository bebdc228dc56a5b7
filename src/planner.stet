// Plans the cuts of an episode that arrives a piece at a time.
//
// The claims speak of `samples`, which is all of the episode that has arrived, and only exists in
// proofs. Their terms are defined in proofs/planner.stet.
part proofs/planner

import ./crossings { Seeker, after_last_above, first_above, first_window_above, last_window_above }
import ./pcm { is_tail, sample_count }
import ./rules {
  are_between, are_the_silences, has_none_above, is_cut, is_in_clean, is_loud, is_quiet, is_silence,
  is_soft,
}
import ./settings { Detector, Pauses }
import ./spans { Span, are_in_order, covers }

// A silence whose end hasn't been found yet. Its middle has been searched up to `checked`, and the
// samples from `clean_from` to there make up a stretch with none that has to be kept. Its windows
// have been searched for soft sounds up to `sounds_checked`.
type Silence { start: Size, sounds_checked: Size, clean_from: Size, checked: Size }

// Every position is counted in frames from the start of the episode. The planner hears the mono
// recording, which has one sample for each.
pub type Planner {
  pub readonly detector: Detector,
  pub readonly pauses: Pauses,
  next_window: Size = 0,  // where the first window that hasn't been measured begins
  silence: Silence? = none,
  pub readonly silence_count: Size = 0,
  pub readonly excess: Size = 0,  // how much longer than the goal the silences are, in all
  pub readonly silences: ProofOnly<List<Span>> = proof_only([]),  // those that have ended
}

pub fn Planner.new(detector: Detector, pauses: Pauses) -> Planner {
  claim result.detector == detector and result.pauses == pauses
  claim result.has_planned([]) and result.settled() == 0

  Planner { detector, pauses }
}

// The samples before this one have been cut or will never be, and aren't needed again.
pub fn Planner.settled(self) -> Size {
  claim never panics
  claim result == @settled_by(@next_window)

  silence = @silence else return @next_window
  is_being_cut = silence.checked - silence.clean_from >= @detector.window
  min(silence.sounds_checked, if is_being_cut { silence.checked } else { silence.clean_from })
}

// Adds the cuts that this audio decides. A cut may come in several pieces.
pub fn Planner.advance(
  edit self,
  audio: [u8],
  offset: Size,
  samples: ProofOnly<[i16]>,
  edit cuts: List<Span>,
) {
  proved require is_tail(audio, offset, samples) and offset <= @settled() and @has_planned(samples)
  claim never panics
  claim terminates
  claim @has_planned(samples) and @has_measured(samples)
  claim @has_added(old self, samples, old @next_window, @next_window, old cuts, cuts)

  if @next_window - offset + @detector.window > sample_count(audio) { return }

  proof same_windows(audio, offset, samples, @detector)
  var seeker = Seeker.new(audio, @detector.window, @next_window - offset)
  spec var is_first = true
  loop {
    spec at = offset + seeker.start

    invariant seeker.audio == audio and seeker.length == @detector.window
    invariant @is_right(samples, at)
    invariant @has_added(old self, samples, old @next_window, at, old cuts, cuts)
    invariant is_first or (@silence is none and is_loud(samples, @detector, at))
    decreases (Int(is_first), audio.size - seeker.start)

    // After the first pass, each starts at a loud window, which isn't quiet, so it has to move on.
    spec from = seeker.start
    proof quiet_is_not_loud(samples, @detector, offset + from)
    if @silence is none {
      if not seeker.seek_quiet(@detector.low) { break }
      @begin_silence(offset + seeker.start)
    }

    if not seeker.seek_loud(@detector.high) { break }
    prove is_first or seeker.start > from
    @end_silence(offset + seeker.start, audio, offset, samples, edit cuts)
    spec is_first = false
  }

  // A silence that's still going on lasts at least until the next window.
  @next_window = offset + seeker.start + 1
  @cut_open_silence(audio, offset, samples, edit cuts)
}

// Adds the last cuts, once `advance` has seen the episode's last sample.
pub fn Planner.finish(
  edit self,
  audio: [u8],
  offset: Size,
  samples: ProofOnly<[i16]>,
  edit cuts: List<Span>,
) {
  proved require is_tail(audio, offset, samples) and offset <= @settled()
  proved require @has_planned(samples) and @has_measured(samples)
  claim never panics
  claim terminates
  claim are_the_silences(samples, @detector, @silences) and @settled() == samples.size
  claim @silence_count == @silences.size and @excess == excess_of(@silences, @pauses.goal())
  claim every at: Int {
    @has_cut(samples, at) == is_cut(samples, @detector, @pauses, @silences, at)
  }

  claim @has_added(old self, samples, old @next_window, @next_window, old cuts, cuts)

  @next_window = offset + sample_count(audio)
  @end_silence(@next_window, audio, offset, samples, edit cuts)
}

// Half of the goal is kept at each end of a silence, and the rest is its middle.
fn middle_start(silence_start: Size, pauses: Pauses) -> Int { silence_start + pauses.goal() / 2 }

fn middle_end(silence_end: Size, pauses: Pauses) -> Int {
  silence_end - (pauses.goal() - pauses.goal() / 2)
}

fn Planner.begin_silence(edit self, start: Size) {
  middle = middle_start(start, @pauses)
  @silence = Silence { start, sounds_checked: start, clean_from: middle, checked: middle }
  @silence_count += 1
}

inline fn Planner.cut_open_silence(
  edit self,
  audio: [u8],
  offset: Size,
  samples: ProofOnly<[i16]>,
  edit cuts: List<Span>,
) {
  proved require is_tail(audio, offset, samples) and offset <= @settled() and @has_planned(samples)
  claim never panics
  claim terminates
  claim @has_planned(samples) and @next_window == old @next_window
  claim @has_added(old self, samples, @next_window, @next_window, old cuts, cuts)

  if edit @silence is some(silence) {
    // A window that runs past `next_window` may yet turn out to be a soft sound.
    unsure = @next_window + 1 - @detector.window - @pauses.before_sound()
    limit = min(middle_end(@next_window, @pauses), unsure)
    silence.pass_sounds(limit, @next_window, audio, offset, @detector, @pauses, samples, edit cuts)
    silence.cut_until(limit, audio, offset, @detector, samples, proof_only(@pauses), edit cuts)
  }
}

fn Planner.end_silence(
  edit self,
  end: Size,
  audio: [u8],
  offset: Size,
  samples: ProofOnly<[i16]>,
  edit cuts: List<Span>,
) {
  proved require is_tail(audio, offset, samples) and offset <= @settled_by(end)
  proved require @is_right(samples, end)
    and (end == samples.size or is_loud(samples, @detector, end))
  claim never panics
  claim terminates
  claim @is_right(samples, end) and @silence is none and @next_window == old @next_window
  claim @has_added(old self, samples, end, end, old cuts, cuts)

  var silence = @silence.take() else return
  @silences = proof_only(@silences + [Span { start: silence.start, end }])
  from = middle_start(silence.start, @pauses)
  to = middle_end(end, @pauses)
  if to <= from { return }

  @excess += to - from
  silence.pass_sounds(to, end, audio, offset, @detector, @pauses, samples, edit cuts)
  silence.cut_until(to, audio, offset, @detector, samples, proof_only(@pauses), edit cuts)

  // A stretch that's shorter than a window is only cut if it's the whole of the middle.
  if silence.clean_from == from and to - from < @detector.window {
    cuts.push(Span { start: from, end: to })
  }
}

// Finds the soft sounds that keep any sample before `limit`, in a silence that lasts at least until
// `end`. It cuts the middle up to each, and goes on after the samples that are kept for it.
fn Silence.pass_sounds(
  edit self,
  limit: Int,
  end: Size,
  audio: [u8],
  offset: Size,
  detector: Detector,
  pauses: Pauses,
  samples: ProofOnly<[i16]>,
  edit cuts: List<Span>,
) {
  spec searched = min(end + 1 - detector.window, limit + pauses.before_sound())
  proved require is_tail(audio, offset, samples) and offset <= min(@checked, @sounds_checked)
  proved require limit <= end <= samples.size
    and @is_right(samples, detector, pauses)
    and @is_behind(samples, detector, pauses)
  claim never panics
  claim terminates
  claim @is_right(samples, detector, pauses) and @is_behind(samples, detector, pauses)
  claim @sounds_checked == max(old @sounds_checked, searched) and @checked >= old @checked
  claim @has_added(old self, samples, detector, pauses, searched, old cuts, cuts)

  Detector { window, low, .. } = detector
  stop = min(end + 1 - window, limit + pauses.before_sound())
  proof same_windows(audio, offset, samples, detector)
  while @sounds_checked < stop {
    invariant @is_right(samples, detector, pauses) and @is_behind(samples, detector, pauses)

    // The pieces so far cover just the clean windows that no sound still to be found can reach.
    invariant @has_added(old self, samples, detector, pauses, stop, old cuts, cuts)
    decreases stop - @sounds_checked

    spec unsearched = self
    first = offset + first_window_above(audio, window, @sounds_checked - offset, stop - offset, low)
    @sounds_checked = first
    proof found_no_sound(unsearched, self, samples, detector, pauses)
    if first == stop { return }
    @cut_until(
      first - pauses.before_sound(),
      audio,
      offset,
      detector,
      samples,
      proof_only(pauses),
      edit cuts,
    )

    // All is kept between sounds that are at most the minimum apart, so only the last one matters.
    spec before = self
    @sounds_checked = min(first + window + pauses.minimum + 1, stop)
    last = offset + last_window_above(audio, window, first - offset, @sounds_checked - offset, low)
    kept_to = last + window + pauses.after_sound()
    if kept_to > @checked {
      @clean_from = kept_to
      @checked = kept_to
    }

    proof found_sounds(before, self, last, samples, detector, pauses)
  }
}

// Searches the middle as far as `limit`, and cuts the clean stretches that last a window. It goes
// by the soft sounds that have been found.
fn Silence.cut_until(
  edit self,
  limit: Int,
  audio: [u8],
  offset: Size,
  detector: Detector,
  samples: ProofOnly<[i16]>,
  pauses: ProofOnly<Pauses>,
  edit cuts: List<Span>,
) {
  proved require is_tail(audio, offset, samples) and offset <= @checked and limit <= samples.size
  proved require @is_right(samples, detector, pauses)
  claim never panics
  claim terminates
  claim @is_right(samples, detector, pauses) and @checked == max(old @checked, limit)
  claim @sounds_checked == old @sounds_checked and (@checked > old @checked or self == old self)
  claim @has_added(old self, samples, detector, pauses, limit, old cuts, cuts)

  while @checked < limit {
    // The stretch from `clean_from` is always the longest clean one that ends at `checked`.
    invariant @is_right(samples, detector, pauses)
      and old @checked <= @checked <= max(old @checked, limit)

    // The pieces so far cover just the samples that the search has shown to be in a clean window.
    invariant @has_added(old self, samples, detector, pauses, limit, old cuts, cuts)
    decreases limit - @checked

    spec before = self
    from = @checked - offset
    long_enough = @clean_from + detector.window
    if @checked < long_enough {
      // Searching backward passes over a noise a window at a time.
      @checked = min(long_enough, limit)
      clean = after_last_above(audio, from, @checked - offset, detector.low)
      if clean > from { @clean_from = offset + clean }

      // Only the window at `clean_from` can have been passed, so no clean one is missed.
      proof searched_back(before, self, samples, detector, pauses)
      if @checked - @clean_from == detector.window {
        cuts.push(Span { start: @clean_from, end: @checked })
      }
    } else {
      end = offset + first_above(audio, from, limit - offset, detector.low)
      if end > @checked { cuts.push(Span { start: @checked, end }) }
      if end < limit { @clean_from = end + 1 }
      @checked = min(end + 1, limit)
      proof searched_on(before, end, @checked, samples, detector, pauses)
    }
  }
}
