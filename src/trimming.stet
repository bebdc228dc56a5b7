// Trims an episode as it arrives, and only holds on to the audio whose fate isn't known yet.
import ./cut_lists { CutList }
import ./pcm { Channels, Mono, frame_size, mono_of }
import ./planner { Planner, excess_of, stays_planned }
import ./rules {
  are_the_cuts, are_the_silences, follows_the_rules, spares_each_channel, without_cuts,
}
import ./settings { Detector, Pauses }
import ./spans { Span, covers }
import ./splicer { Kept, Splicer }

// What was done to an episode. Only a Trimmer can make one, and each is proved to follow the rules.
pub type Outcome {
  pub readonly channels: Channels,
  pub readonly frame_count: Size,
  pub readonly silence_count: Size,
  pub readonly excess: Size,  // how much longer than the goal the silences were, in all
  pub readonly cuts: CutList,
  pub readonly detector: ProofOnly<Detector>,
  pub readonly pauses: ProofOnly<Pauses>,
  pub readonly heard: ProofOnly<List<u8>>,  // all of the audio that the Trimmer was given
  pub readonly silences: ProofOnly<List<Span>>,
}
  claim follows_the_rules(@samples(), @detector, @pauses, @silences, @cuts.listed)
  claim are_the_silences(@samples(), @detector, @silences)
  claim are_the_cuts(@samples(), @detector, @pauses, @silences, @cuts.listed)
  claim spares_each_channel(@heard, @channels, @detector.low, @cuts.listed)
  claim frame_size(@channels) * @frame_count == @heard.size and @silence_count == @silences.size
  claim @kept_audio().size == frame_size(@channels) * (@frame_count - @cuts.removed)
  claim @excess == excess_of(@silences, max(@pauses.target, @pauses.minimum))

spec fn Outcome.samples(self) -> [i16] { mono_of(@heard, @channels) }

pub spec fn Outcome.kept_audio(self) -> [u8] { without_cuts(@heard, @channels, @cuts.listed) }

// How many bytes of audio are outside the cuts.
pub fn Outcome.kept_size(self) -> Int {
  claim result == @kept_audio().size

  frame_size(@channels) * (@frame_count - @cuts.removed)
}

// The planner hears the mono recording, and the splicer cuts the same frames from every channel.
pub type Trimmer {
  pub readonly planner: Planner,
  pub readonly splicer: Splicer,
  pub readonly heard: ProofOnly<List<u8>> = proof_only([]),
}
  claim @heard.size <= 1 << 56 and @splicer.is_inside(@heard)
  claim @planner.has_planned(mono_of(@heard, @splicer.channels))
    and @splicer.offset == @planner.settled()
  claim every at: Int {
    covers(@splicer.cuts.listed, at) == @planner.has_cut(mono_of(@heard, @splicer.channels), at)
  }

pub fn Trimmer.new(channels: Channels, detector: Detector, pauses: Pauses) -> Trimmer {
  claim result.planner.detector == detector and result.planner.pauses == pauses
  claim result.splicer.channels == channels and result.heard.is_empty() and result.position() == 0

  Trimmer { planner: Planner.new(detector, pauses), splicer: Splicer.new(channels) }
}

// How many bytes it has finished with.
pub spec fn Trimmer.position(self) -> Int { @splicer.position() }

// Whether the audio begins with the bytes that it hasn't finished with.
pub spec fn Trimmer.can_take(self, audio: [u8]) -> Bool {
  0 <= @position() <= @heard.size
    and @heard[@position()..].is_prefix_of(audio)
    and @position() + audio.size <= 1 << 56
}

pub spec fn Trimmer.has_kept(self, kept: Kept) -> Bool { @splicer.has_spliced(@heard, kept) }

// Passes `keep` the audio that's known to stay, and returns how many bytes it has finished with.
pub fn Trimmer.add(edit self, audio: [u8], edit kept: Kept, keep: fn([u8])) -> Size {
  proved require @can_take(audio) and @has_kept(kept)
  claim @heard == (old @heard)[..(old self).position()] + audio
  claim @has_kept(kept) and @splicer.channels == old @splicer.channels
  claim @position() == (old self).position() + result and result <= audio.size
  claim @planner.detector == old @planner.detector and @planner.pauses == old @planner.pauses

  spec heard = @heard[..@position()] + audio
  spec samples = mono_of(heard, @splicer.channels)
  proof hears_more(self, audio, kept)
  var cuts = List<Span>()
  mono = Mono(audio, @splicer.channels)
  @planner.advance(mono.audio(), @splicer.offset, proof_only(samples), edit cuts)
  done = @splicer.splice(audio, cuts, @planner.settled(), proof_only(heard), edit kept, keep)
  @heard = proof_only(heard)
  done
}

// Like `add`, for the audio that ends the episode.
pub fn Trimmer.finish(take self, audio: [u8], edit kept: Kept, keep: fn([u8])) -> Outcome {
  require audio.size % frame_size(@splicer.channels) == 0
  proved require @can_take(audio) and @has_kept(kept)
  claim result.heard == @heard[..@position()] + audio
  claim kept.audio == result.kept_audio() and result.channels == @splicer.channels
  claim result.detector == @planner.detector and result.pauses == @planner.pauses

  spec heard = @heard[..@position()] + audio
  spec samples = mono_of(heard, @splicer.channels)
  proof hears_more(self, audio, kept)
  var planner = take @planner, splicer = take @splicer, cuts = List<Span>()
  mono = Mono(audio, splicer.channels)
  planner.advance(mono.audio(), splicer.offset, proof_only(samples), edit cuts)
  planner.finish(mono.audio(), splicer.offset, proof_only(samples), edit cuts)
  _ = splicer.splice(audio, cuts, planner.settled(), proof_only(heard), edit kept, keep)
  proof rules.the_cuts_follow_the_rules(
    samples, planner.detector, planner.pauses, planner.silences, splicer.cuts.listed,
  )
  proof rules.each_channel_is_spared(
    heard, splicer.channels, planner.detector, planner.pauses, planner.silences,
    splicer.cuts.listed,
  )
  Outcome {
    channels: splicer.channels,
    frame_count: splicer.offset,
    silence_count: planner.silence_count,
    excess: planner.excess,
    cuts: splicer.cuts,
    detector: proof_only(planner.detector),
    pauses: proof_only(planner.pauses),
    heard: proof_only(heard),
    silences: planner.silences,
  }
}

proof fn hears_more(trimmer: Trimmer, audio: [u8], kept: Kept) {
  require trimmer.can_take(audio), trimmer.has_kept(kept)

  heard = trimmer.heard[..trimmer.position()] + audio
  channels = trimmer.splicer.channels
  samples = mono_of(heard, channels)
  claim trimmer.splicer.offset <= samples.size <= 1 << 55
  claim samples[trimmer.splicer.offset..] == mono_of(audio, channels)
  claim trimmer.planner.has_planned(samples) and trimmer.splicer.has_spliced(heard, kept)
  claim every at: Int {
    covers(trimmer.splicer.cuts.listed, at) == trimmer.planner.has_cut(samples, at)
  }

  stays_planned(trimmer.planner, mono_of(trimmer.heard, channels), samples)
}
