part of planner

import ../loudness

pub spec fn excess_of(silences: [Span], goal: Int) -> Int {
  silences.sum(silence => max(silence.end - silence.start - goal, 0))
}

pub proof fn excess_fits(silences: [Span], goal: Int, limit: Int) {
  require goal >= 0, limit >= 0, are_in_order(silences, limit)
  decreases silences.size
  claim 0 <= excess_of(silences, goal) <= limit

  if silences.last() is some(last) { excess_fits(silences[..silences.size - 1], goal, last.start) }
}

// Where the last window that has been searched for a soft sound ends.
spec fn Silence.searched_end(self, detector: Detector) -> Int {
  @sounds_checked + detector.window - 1
}

spec fn Silence.has_sound(self, samples: [i16], detector: Detector, at: Int) -> Bool {
  is_soft(samples, detector, @start, @searched_end(detector), at)
}

// Whether the samples that are kept for a soft sound end at `clean_from`.
spec fn Silence.follows_sound(self, samples: [i16], detector: Detector, pauses: Pauses) -> Bool {
  @has_sound(samples, detector, @clean_from - pauses.after_sound() - detector.window)
}

// Whether the silence's fields mean what they say.
spec fn Silence.is_right(self, samples: [i16], detector: Detector, pauses: Pauses) -> Bool {
  middle = @start + pauses.goal() / 2
  @start <= @sounds_checked
    and middle <= @clean_from <= @checked
    and (@checked == @clean_from or has_none_above(samples, @clean_from, @checked, detector.low))
    and (every sound in @start..@sounds_checked {
      if @has_sound(samples, detector, sound) {
        sound + detector.window + pauses.after_sound() <= @clean_from
      }
    })
    and (@clean_from == middle
      or not has_none_above(samples, @clean_from - 1, @clean_from, detector.low)
      or @follows_sound(samples, detector, pauses))
}

// Whether the middle has been searched no further than is safe, whatever sounds are still to be
// found.
spec fn Silence.is_behind(self, samples: [i16], detector: Detector, pauses: Pauses) -> Bool {
  @checked + pauses.before_sound() <= @sounds_checked
    or @checked == @start + pauses.goal() / 2
    or (@checked == @clean_from and @follows_sound(samples, detector, pauses))
}

spec fn Silence.has_cut(self, samples: [i16], detector: Detector, pauses: Pauses, at: Int) -> Bool {
  middle = @start + pauses.goal() / 2
  is_in_clean(
    samples,
    detector,
    pauses,
    @start,
    @searched_end(detector),
    detector.window,
    middle,
    @checked,
    at,
  )
}

spec fn Silence.settled(self, detector: Detector) -> Int {
  if @checked - @clean_from >= detector.window { @checked } else { @clean_from }
}

// Whether the cuts after `old_cuts` are just what has been decided since `before`, and end by
// `limit`.
spec fn Silence.has_added(
  self,
  before: Silence,
  samples: [i16],
  detector: Detector,
  pauses: Pauses,
  limit: Int,
  old_cuts: [Span],
  cuts: [Span],
) -> Bool {
  added = cuts[min(old_cuts.size, cuts.size)..]
  @start == before.start
    and old_cuts.is_prefix_of(cuts)
    and are_between(added, before.settled(detector), @settled(detector))
    and (every cut in added { cut.end <= limit })
    and every at: Int {
      @has_cut(samples, detector, pauses, at)
        == (before.has_cut(samples, detector, pauses, at) or covers(added, at))
    }
}

// Whether the planner knows of all that the windows before `next` show.
spec fn Planner.is_right(self, samples: [i16], next: Int) -> Bool {
  begin = if @silence is some(open) { open.start } else { next }
  0 <= begin <= next <= samples.size
    and are_in_order(@silences, begin)
    and (every silence in @silences { is_silence(samples, @detector, silence) })
    and (every at in 0..begin {
      if is_quiet(samples, @detector, at) { covers(@silences, at) }
    })
    and @silences.size <= begin
    and @silence_count == @silences.size + Int(@silence is not none)
    and @excess == excess_of(@silences, @pauses.goal())
    and @excess <= begin
    and if @silence is some(open) {
      is_quiet(samples, @detector, open.start)
        and (every at in open.start..next { not is_loud(samples, @detector, at) })
        and open.is_right(samples, @detector, @pauses)
        and open.is_behind(samples, @detector, @pauses)
        and (open.sounds_checked == open.start
          or (open.searched_end(@detector) <= next
            and open.sounds_checked - @pauses.before_sound()
              <= next - (@pauses.goal() - @pauses.goal() / 2)))
    } else {
      true
    }
}

// What holds between calls. No later sample can change what the planner has found.
pub spec fn Planner.has_planned(self, samples: [i16]) -> Bool {
  @is_right(samples, @next_window)
    and (@next_window == 0 or @next_window + @detector.window <= samples.size + 1)
    and (every silence in @silences { silence.end < @next_window })
    and if @silence is some(open) { open.start < @next_window } else { true }
}

pub spec fn Planner.has_measured(self, samples: [i16]) -> Bool {
  @next_window + @detector.window > samples.size
}

// Whether the planner has decided to cut this sample.
pub spec fn Planner.has_cut(self, samples: [i16], at: Int) -> Bool {
  is_cut(samples, @detector, @pauses, @silences, at)
    or (@silence is some(open) and open.has_cut(samples, @detector, @pauses, at))
}

spec fn Planner.settled_by(self, next: Int) -> Int {
  if @silence is some(open) { min(open.sounds_checked, open.settled(@detector)) } else { next }
}

// Whether the cuts after `old_cuts` are just what has been decided since `before`, as the
// windows from `from` to `to` were measured.
spec fn Planner.has_added(
  self,
  before: Planner,
  samples: [i16],
  from: Int,
  to: Int,
  old_cuts: [Span],
  cuts: [Span],
) -> Bool {
  added = cuts[min(old_cuts.size, cuts.size)..]
  @detector == before.detector
    and @pauses == before.pauses
    and old_cuts.is_prefix_of(cuts)
    and are_between(added, before.settled_by(from), @settled_by(to))
    and every at: Int {
      @has_cut(samples, at) == (before.has_cut(samples, at) or covers(added, at))
    }
}

proof fn same_windows(audio: [u8], offset: Int, samples: [i16], detector: Detector) {
  require is_tail(audio, offset, samples)
  claim every start in offset..samples.size - detector.window + 1 {
    loudness.energy_at(samples, detector.window, start)
      == loudness.energy_at(pcm.samples_of(audio), detector.window, start - offset)
  }
}

// A search backward has covered at most the rest of a window. That window is cut if it's clean.
proof fn searched_back(
  before: Silence,
  after: Silence,
  samples: [i16],
  detector: Detector,
  pauses: Pauses,
) {
  require before.is_right(samples, detector, pauses), after.is_right(samples, detector, pauses)
  require after.start == before.start, after.sounds_checked == before.sounds_checked
  require before.checked < after.checked <= before.clean_from + detector.window
  require after.clean_from == before.clean_from or after.clean_from > before.checked
  claim every at: Int {
    after.has_cut(samples, detector, pauses, at)
      == (before.has_cut(samples, detector, pauses, at)
        or (after.checked - after.clean_from == detector.window
          and after.clean_from <= at < after.checked))
  }
}

// A search forward has made a cut longer, as far as `end`.
proof fn searched_on(
  before: Silence,
  end: Int,
  checked: Int,
  samples: [i16],
  detector: Detector,
  pauses: Pauses,
) {
  require before.is_right(samples, detector, pauses),
    before.checked - before.clean_from >= detector.window
  require before.checked <= end, has_none_above(samples, before.checked, end, detector.low)
  require checked == end
    or (checked == end + 1 and not has_none_above(samples, end, end + 1, detector.low))
  claim every at: Int {
    is_in_clean(
      samples,
      detector,
      pauses,
      before.start,
      before.searched_end(detector),
      detector.window,
      before.start + pauses.goal() / 2,
      checked,
      at,
    ) == (before.has_cut(samples, detector, pauses, at) or before.checked <= at < end)
  }
}

// Windows that aren't soft sounds change nothing.
proof fn found_no_sound(
  before: Silence,
  after: Silence,
  samples: [i16],
  detector: Detector,
  pauses: Pauses,
) {
  require before.is_right(samples, detector, pauses), before.is_behind(samples, detector, pauses)
  require after == Silence { ..before, sounds_checked: after.sounds_checked }
  require before.sounds_checked <= after.sounds_checked
  require every at in before.sounds_checked..after.sounds_checked {
    not after.has_sound(samples, detector, at)
  }

  claim after.is_right(samples, detector, pauses) and after.is_behind(samples, detector, pauses)
  claim every at: Int {
    after.has_cut(samples, detector, pauses, at) == before.has_cut(samples, detector, pauses, at)
  }
}

// The middle has been searched up to what's kept for the next window, which is a soft sound. All is
// kept from there to the end of the margin of the one at `last`, so nothing more is cut.
proof fn found_sounds(
  before: Silence,
  after: Silence,
  last: Int,
  samples: [i16],
  detector: Detector,
  pauses: Pauses,
) {
  first = before.sounds_checked
  kept_to = last + detector.window + pauses.after_sound()

  require before.is_right(samples, detector, pauses), before.is_behind(samples, detector, pauses)
  require before.checked + pauses.before_sound() >= first
  require first <= last <= first + detector.window + pauses.minimum, last < after.sounds_checked
  require after.has_sound(samples, detector, first), after.has_sound(samples, detector, last)
  require every at in last + 1..after.sounds_checked { not after.has_sound(samples, detector, at) }
  require after.start == before.start, after.checked == max(before.checked, kept_to)
  require after.clean_from == if kept_to > before.checked { kept_to } else { before.clean_from }

  claim after.is_right(samples, detector, pauses) and after.is_behind(samples, detector, pauses)
  claim every at: Int {
    after.has_cut(samples, detector, pauses, at) == before.has_cut(samples, detector, pauses, at)
  }
}

proof fn quiet_is_not_loud(samples: [i16], detector: Detector, at: Int) {
  claim not (is_quiet(samples, detector, at) and is_loud(samples, detector, at))
}

// More audio doesn't change what has been found.
pub proof fn stays_planned(planner: Planner, samples: [i16], longer: [i16]) {
  require planner.has_planned(samples), samples.is_prefix_of(longer)
  claim planner.has_planned(longer)
  claim every at: Int { planner.has_cut(longer, at) == planner.has_cut(samples, at) }

  prove every start in 0..planner.next_window {
    loudness.energy_at(longer, planner.detector.window, start)
      == loudness.energy_at(samples, planner.detector.window, start)
  }
}
