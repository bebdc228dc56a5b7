// Carries out the cuts: it lists them, and passes on the audio between them.
import ./cut_lists { CutList, end_of }
import ./pcm { Channels, frame_size }
import ./rules { are_between, frame_of, without_cuts }
import ./spans { Span, covers }

// All that has been passed to a `keep` function: any header, and then the audio. It only exists in
// proofs, and it's the caller's, so that the function can have an invariant about it.
pub type Kept {
  pub readonly header: ProofOnly<List<u8>> = proof_only([]),
  pub readonly audio: ProofOnly<List<u8>> = proof_only([]),
}

pub fn Kept.new() -> Kept { Kept {} }

pub inline fn Kept.begin(edit self, header: [u8], keep: fn([u8])) {
  proved require @header.is_empty() and @audio.is_empty()

  keep(header)
  @header = proof_only(header)
}

inline fn Kept.pass_on(edit self, audio: [u8], keep: fn([u8])) {
  keep(audio)
  @audio = proof_only(@audio + audio)
}

pub type Splicer {
  pub readonly channels: Channels,
  pub readonly offset: Size = 0,  // how many frames have been kept or cut
  pub readonly cuts: CutList = CutList.new(),
}

pub fn Splicer.new(channels: Channels) -> Splicer { Splicer { channels } }

// How many bytes have been kept or cut.
pub spec fn Splicer.position(self) -> Int { frame_size(@channels) * @offset }

pub spec fn Splicer.is_inside(self, heard: [u8]) -> Bool {
  end_of(@cuts.listed) <= @offset and @position() <= heard.size
}

// Whether `kept` is the audio so far, less exactly the listed cuts.
pub spec fn Splicer.has_spliced(self, heard: [u8], kept: Kept) -> Bool {
  @is_inside(heard)
    and kept.audio == without_cuts(heard[..@position()], @channels, @cuts.listed)
    and kept.audio.size == frame_size(@channels) * (@offset - @cuts.removed)
}

// Takes audio that begins at `offset`, and all of its cuts as far as the frame `settled`. Returns
// how many bytes that covers.
pub fn Splicer.splice(
  edit self,
  audio: [u8],
  cuts: [Span],
  settled: Size,
  heard: ProofOnly<[u8]>,
  edit kept: Kept,
  keep: fn([u8]),
) -> Size {
  proved require @has_spliced(heard, kept) and heard[@position()..] == audio
  proved require are_between(cuts, @offset, settled)
    and frame_size(@channels) * settled <= heard.size
  claim @has_spliced(heard, kept) and @offset == settled and @channels == old @channels
  claim result == @position() - (old self).position()
  claim every at: Int {
    covers(@cuts.listed, at) == (covers(old @cuts.listed, at) or covers(cuts, at))
  }

  frame = frame_size(@channels)
  var done = 0
  for index, cut in cuts {
    spec end = if index == 0 { @offset } else { cuts[index - 1].end }

    invariant @offset == old @offset and @channels == old @channels
    invariant done == frame * (end - @offset) and end_of(@cuts.listed) <= end
    invariant kept.audio == without_cuts(heard[..frame * end], @channels, @cuts.listed)
    invariant kept.audio.size == frame * (end - @cuts.removed)
    invariant every at: Int {
      covers(@cuts.listed, at) == (covers(old @cuts.listed, at) or covers(cuts[..index], at))
    }

    spec from = @position() + done
    spec earlier = @cuts.listed
    kept.pass_on(audio[done..frame * (cut.start - @offset)], keep)
    done = frame * (cut.end - @offset)
    @cuts.add(cut)
    proof {
      uncut_stays(heard, @channels, earlier, from, frame * cut.start)
      same_cuts(heard[..frame * cut.start], @channels, earlier, @cuts.listed)
      cut_goes(heard, @channels, @cuts.listed, frame * cut.start, frame * cut.end)
    }
  }

  size = frame * (settled - @offset)
  proof uncut_stays(heard, @channels, @cuts.listed, @position() + done, frame * settled)
  kept.pass_on(audio[done..size], keep)
  @offset = settled
  size
}

pub proof fn uncut_stays(audio: [u8], channels: Channels, cuts: [Span], from: Int, to: Int) {
  require 0 <= from <= to <= audio.size
  require every at in from..to { not covers(cuts, frame_of(at, channels)) }
  decreases to - from
  claim without_cuts(audio[..to], channels, cuts)
    == without_cuts(audio[..from], channels, cuts) + audio[from..to]

  if from < to { uncut_stays(audio, channels, cuts, from, to - 1) }
}

pub proof fn cut_goes(audio: [u8], channels: Channels, cuts: [Span], from: Int, to: Int) {
  require 0 <= from <= to <= audio.size
  require every at in from..to { covers(cuts, frame_of(at, channels)) }
  decreases to - from
  claim without_cuts(audio[..to], channels, cuts) == without_cuts(audio[..from], channels, cuts)

  if from < to { cut_goes(audio, channels, cuts, from, to - 1) }
}

proof fn same_cuts(audio: [u8], channels: Channels, cuts: [Span], others: [Span]) {
  require every at in 0..audio.size {
    covers(cuts, frame_of(at, channels)) == covers(others, frame_of(at, channels))
  }

  decreases audio.size
  claim without_cuts(audio, channels, cuts) == without_cuts(audio, channels, others)

  if audio.size > 0 { same_cuts(audio[..audio.size - 1], channels, cuts, others) }
}
