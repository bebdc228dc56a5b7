// Trims an episode as it arrives, and only holds on to the audio whose fate isn't known yet.
import ./cut_lists { CutList }
import ./cuts { Pauses, plan_cuts }
import ./pcm { bytes_of, samples_of }
import ./planner { Planner, excess_of, stays_planned }
import ./rules { are_the_cuts, follows_the_rules, without_cuts }
import ./silences { Detector, Span, are_the_silences, covers, find_silences }
import ./splicer { Kept, Splicer }

pub data Settings { detector: Detector, pauses: Pauses }

// What was done to an episode. Only a Trimmer can make one, and each is proved to follow the rules.
pub type Outcome {
  pub readonly sample_count: Size,
  pub readonly silence_count: Size,
  pub readonly excess: Size,  // how much longer than the goal the silences were, in all
  pub readonly cuts: CutList,
  pub readonly detector: ProofOnly<Detector>,
  pub readonly pauses: ProofOnly<Pauses>,
  pub readonly heard: ProofOnly<List<u8>>,  // all of the audio that the Trimmer was given
  pub readonly silences: ProofOnly<List<Span>>,
}
  claim follows_the_rules(samples_of(@heard), @detector, @pauses, @silences, @cuts.listed)
  claim are_the_silences(samples_of(@heard), @detector, @silences)
  claim are_the_cuts(samples_of(@heard), @detector, @pauses, @silences, @cuts.listed)
  claim 2 * @sample_count == @heard.size and @silence_count == @silences.size
  claim @excess == excess_of(@silences, max(@pauses.target, @pauses.minimum))

pub type Trimmer {
  pub readonly planner: Planner,
  pub readonly splicer: Splicer = Splicer.new(),
  pub readonly heard: ProofOnly<List<u8>> = proof_only([]),
}
  claim @heard.size <= 1 << 56 and @splicer.is_inside(@heard)
  claim @planner.has_planned(samples_of(@heard)) and @splicer.offset == @planner.settled()
  claim every at: Int {
    covers(@splicer.cuts.listed, at) == @planner.has_cut(samples_of(@heard), at)
  }

pub fn Trimmer.new(detector: Detector, pauses: Pauses) -> Trimmer {
  claim result.planner.detector == detector and result.planner.pauses == pauses
  claim result.heard.is_empty() and result.position() == 0

  Trimmer { planner: Planner.new(detector, pauses) }
}

// How many bytes it has finished with.
pub spec fn Trimmer.position(self) -> Int { 2 * @splicer.offset }

// Whether the audio begins with the bytes that it hasn't finished with.
pub spec fn Trimmer.can_take(self, audio: [u8]) -> Bool {
  0 <= @position() <= @heard.size
    and @heard[@position()..].is_prefix_of(audio)
    and @position() + audio.size <= 1 << 56
}

pub spec fn Trimmer.has_kept(self, kept: Kept) -> Bool { @splicer.has_spliced(@heard, kept) }

// Passes `keep` the audio that's known to stay, and returns how many bytes it has finished with.
pub fn Trimmer.add(edit self, audio: [u8], edit kept: Kept, keep: fn([u8])) -> Size {
  proved require @can_take(audio) and @has_kept(kept)
  claim @heard == (old @heard)[..(old self).position()] + audio
  claim @has_kept(kept)
  claim @position() == (old self).position() + result and result <= audio.size
  claim @planner.detector == old @planner.detector and @planner.pauses == old @planner.pauses

  spec heard = @heard[..@position()] + audio
  proof hears_more(self, audio, kept)
  var cuts = List<Span>()
  @planner.advance(audio, @splicer.offset, proof_only(samples_of(heard)), edit cuts)
  done = @splicer.splice(audio, cuts, @planner.settled(), proof_only(heard), edit kept, keep)
  @heard = proof_only(heard)
  done
}

// Like `add`, for the audio that ends the episode.
pub fn Trimmer.finish(take self, audio: [u8], edit kept: Kept, keep: fn([u8])) -> Outcome {
  require audio.size % 2 == 0
  proved require @can_take(audio) and @has_kept(kept)
  claim result.heard == @heard[..@position()] + audio
  claim kept.audio == without_cuts(result.heard, result.cuts.listed)
  claim result.detector == @planner.detector and result.pauses == @planner.pauses

  spec heard = @heard[..@position()] + audio
  proof hears_more(self, audio, kept)
  var planner = take @planner, splicer = take @splicer, cuts = List<Span>()
  planner.advance(audio, splicer.offset, proof_only(samples_of(heard)), edit cuts)
  planner.finish(audio, splicer.offset, proof_only(samples_of(heard)), edit cuts)
  _ = splicer.splice(audio, cuts, planner.settled(), proof_only(heard), edit kept, keep)
  proof rules.the_cuts_follow_the_rules(
    samples_of(heard),
    planner.detector,
    planner.pauses,
    planner.silences,
    splicer.cuts.listed,
  )
  Outcome {
    sample_count: splicer.offset,
    silence_count: planner.silence_count,
    excess: planner.excess,
    cuts: splicer.cuts,
    detector: proof_only(planner.detector),
    pauses: proof_only(planner.pauses),
    heard: proof_only(heard),
    silences: planner.silences,
  }
}

proof fn hears_more(trimmer: Trimmer, audio: [u8], kept: Kept) {
  require trimmer.can_take(audio), trimmer.has_kept(kept)

  heard = trimmer.heard[..trimmer.position()] + audio
  claim pcm.is_tail(audio, trimmer.splicer.offset, samples_of(heard))
  claim trimmer.planner.has_planned(samples_of(heard)) and trimmer.splicer.has_spliced(heard, kept)
  claim every at: Int {
    covers(trimmer.splicer.cuts.listed, at) == trimmer.planner.has_cut(samples_of(heard), at)
  }

  stays_planned(trimmer.planner, samples_of(trimmer.heard), samples_of(heard))
}

// The trimmed audio and an Outcome, in a form that the two versions can be compared by.
data Answer {
  kept: List<u8>,
  cuts: List<Span>,
  sample_count: Size,
  silence_count: Size,
  excess: Size,
}

// The plain version, which needs the whole episode at once.
fn plain_trim(samples: [i16], detector: Detector, pauses: Pauses) -> Answer {
  spec goal = max(pauses.target, pauses.minimum)
  spec found = find_silences(samples, detector)
  claim are_the_cuts(samples, detector, pauses, found, result.cuts)
  claim result.kept == without_cuts(bytes_of(samples), result.cuts)
  claim result.sample_count == samples.size and result.silence_count == found.size
  claim result.excess == excess_of(found, goal)

  silences = find_silences(samples, detector)
  cuts = plan_cuts(samples, silences, detector, pauses)
  var kept = List<i16>(), start = 0
  for index, cut in cuts {
    invariant start == if index == 0 { 0 } else { cuts[index - 1].end }
    invariant bytes_of(kept) == without_cuts(bytes_of(samples)[..2 * start], cuts)

    proof {
      splicer.uncut_stays(bytes_of(samples), cuts, 2 * start, 2 * cut.start)
      splicer.cut_goes(bytes_of(samples), cuts, 2 * cut.start, 2 * cut.end)
      pcm.bytes_of_joined(kept, samples, start, cut.start)
    }

    kept.extend(samples[start..cut.start])
    start = cut.end
  }

  proof {
    splicer.uncut_stays(bytes_of(samples), cuts, 2 * start, 2 * samples.size)
    pcm.bytes_of_joined(kept, samples, start, samples.size)
  }

  kept.extend(samples[start..])
  proof planner.excess_fits(silences, goal, samples.size)
  excess = silences.sum(silence => max(silence.size() - pauses.goal(), 0))
  Answer {
    kept: pcm.encode(kept),
    cuts,
    sample_count: samples.size,
    silence_count: silences.size,
    excess,
  }
}

// However the bytes are divided as they arrive, a Trimmer gives the plain version's answer. Only
// tests call this, to try pieces that are smaller than a read. The tool's loop is `read_trimmed`.
fn trim_in_pieces(
  samples: [i16],
  detector: Detector,
  pauses: Pauses,
  piece_sizes: [Size],
) -> Answer {
  claim same as plain_trim
  claim never panics
  claim terminates

  audio = pcm.encode(samples)
  var trimmer = Trimmer.new(detector, pauses), start = 0, end = 0
  var kept = List<u8>(), passed = Kept.new()
  for size in piece_sizes {
    invariant trimmer.planner.detector == detector and trimmer.planner.pauses == pauses
    invariant start == trimmer.position() and end <= audio.size and trimmer.heard == audio[..end]
    invariant trimmer.has_kept(passed) and kept == passed.audio

    end = min(end + size, audio.size)
    start += trimmer.add(audio[start..end], edit passed, part => {
      invariant kept == passed.audio

      kept.extend(part)
    })
  }

  outcome = trimmer.finish(audio[start..], edit passed, part => {
    invariant kept == passed.audio

    kept.extend(part)
  })

  prove outcome.heard == audio and samples_of(audio) == samples
  proof {
    rules.one_list_of_silences(
      samples,
      detector,
      outcome.silences,
      find_silences(samples, detector),
    )
    rules.one_list_of_spans(
      outcome.cuts.listed,
      plain_trim(samples, detector, pauses).cuts,
      samples.size,
    )
  }

  Outcome { sample_count, silence_count, excess, cuts, .. } = outcome
  Answer { kept, cuts: cuts.spans(), sample_count, silence_count, excess }
}
