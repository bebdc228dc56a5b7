// Trims an episode as it arrives, and only holds on to the audio whose fate isn't known yet.
import ./cut_lists { CutList }
import ./cuts { Pauses, plan_cuts }
import ./pcm { samples_of }
import ./planner { Planner }
import ./silences { Detector, Span, find_silences }

// What was done to an episode. `excess` is how much longer than the goal its silences were, in all.
pub data Outcome { sample_count: Size, silence_count: Size, excess: Size, cuts: CutList }

pub type Trimmer {
  planner: Planner,
  offset: Size = 0,  // how many samples have been kept or cut
  cuts: CutList = CutList.new(),
  heard: ProofOnly<List<u8>> = proof_only([]),  // all of the audio that it has been given
}

pub fn Trimmer.new(detector: Detector, pauses: Pauses) -> Trimmer {
  Trimmer { planner: Planner.new(detector, pauses) }
}

// Passes `keep` the audio that's known to stay, and returns how many bytes it has finished with.
// The next call's audio has to begin with the rest.
pub fn Trimmer.add(edit self, audio: [u8], keep: fn([u8])) -> Size {
  @heard = proof_only(@heard[..min(2 * @offset, @heard.size)] + audio)
  var cuts = List<Span>()
  @planner.advance(audio, @offset, proof_only(samples_of(@heard)), edit cuts)
  @splice(audio, cuts, keep)
}

// Like `add`, for the audio that ends the episode.
pub fn Trimmer.finish(edit self, audio: [u8], keep: fn([u8])) -> Outcome {
  require audio.size % 2 == 0

  @heard = proof_only(@heard[..min(2 * @offset, @heard.size)] + audio)
  var cuts = List<Span>()
  @planner.advance(audio, @offset, proof_only(samples_of(@heard)), edit cuts)
  @planner.finish(audio, @offset, proof_only(samples_of(@heard)), edit cuts)
  _ = @splice(audio, cuts, keep)
  Outcome {
    sample_count: @offset,
    silence_count: @planner.silence_count,
    excess: @planner.excess,
    cuts: replace(edit @cuts, CutList.new()),
  }
}

// Lists the cuts, and keeps the settled audio around them. Returns how many bytes that covers.
fn Trimmer.splice(edit self, audio: [u8], cuts: [Span], keep: fn([u8])) -> Size {
  var done = 0
  for cut in cuts {
    keep(audio[done..2 * (cut.start - @offset)])
    done = 2 * (cut.end - @offset)
    @cuts.add(cut)
  }

  settled = 2 * (@planner.settled() - @offset)
  keep(audio[done..settled])
  @offset = @planner.settled()
  settled
}

// The trimmed audio and an Outcome, in a form that the two versions can be compared by.
data Answer {
  kept: List<u8>,
  cuts: List<Span>,
  sample_count: Size,
  silence_count: Size,
  excess: Size,
}

// The plain version, which the rules are proved of. It needs the whole episode at once.
fn plain_trim(samples: [i16], detector: Detector, pauses: Pauses) -> Answer {
  silences = find_silences(samples, detector)
  cuts = plan_cuts(samples, silences, detector, pauses)
  var kept = List<i16>(), start = 0
  for cut in cuts {
    kept.extend(samples[start..cut.start])
    start = cut.end
  }

  kept.extend(samples[start..])
  excess = silences.sum(silence => max(silence.size() - pauses.goal(), 0))
  Answer {
    kept: pcm.encode(kept),
    cuts,
    sample_count: samples.size,
    silence_count: silences.size,
    excess,
  }
}

// However the bytes are divided as they arrive, a Trimmer gives the plain version's answer.
fn trim_in_pieces(
  samples: [i16],
  detector: Detector,
  pauses: Pauses,
  piece_sizes: [Size],
) -> Answer {
  tested claim same as plain_trim

  audio = pcm.encode(samples)
  var trimmer = Trimmer.new(detector, pauses), kept = List<u8>(), start = 0, end = 0
  for size in piece_sizes {
    end = min(end + size, audio.size)
    start += trimmer.add(audio[start..end], part => kept.extend(part))
  }

  Outcome { sample_count, silence_count, excess, cuts } =
    trimmer.finish(audio[start..], part => kept.extend(part))
  Answer { kept, cuts: cuts.spans(), sample_count, silence_count, excess }
}
