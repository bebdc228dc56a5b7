// Carries out the cuts: it lists them, and passes on the audio between them.
import ./cut_lists { CutList, end_of }
import ./rules { are_between, without_cuts }
import ./silences { Span, covers }

// All of the audio that has been passed to a `keep` function. It only exists in proofs, and it's
// the caller's, so that the function can have an invariant about it.
pub type Kept { pub readonly audio: ProofOnly<List<u8>> = proof_only([]) }

pub fn Kept.new() -> Kept { Kept {} }

inline fn Kept.pass_on(edit self, audio: [u8], keep: fn([u8])) {
  keep(audio)
  @audio = proof_only(@audio + audio)
}

pub type Splicer {
  pub readonly offset: Size = 0,  // how many samples have been kept or cut
  pub readonly cuts: CutList = CutList.new(),
}

pub fn Splicer.new() -> Splicer { Splicer {} }

pub spec fn Splicer.is_inside(self, heard: [u8]) -> Bool {
  end_of(@cuts.listed) <= @offset and 2 * @offset <= heard.size
}

// Whether `kept` is the audio so far, less exactly the listed cuts.
pub spec fn Splicer.has_spliced(self, heard: [u8], kept: Kept) -> Bool {
  @is_inside(heard) and kept.audio == without_cuts(heard[..2 * @offset], @cuts.listed)
}

// Takes audio that begins at `offset`, and all of its cuts as far as the sample `settled`. Returns
// how many bytes that covers.
pub fn Splicer.splice(
  edit self,
  audio: [u8],
  cuts: [Span],
  settled: Size,
  heard: ProofOnly<[u8]>,
  edit kept: Kept,
  keep: fn([u8]),
) -> Size {
  proved require @has_spliced(heard, kept) and heard[2 * @offset..] == audio
  proved require are_between(cuts, @offset, settled) and 2 * settled <= heard.size
  claim @has_spliced(heard, kept) and @offset == settled and result == 2 * (settled - old @offset)
  claim every at: Int {
    covers(@cuts.listed, at) == (covers(old @cuts.listed, at) or covers(cuts, at))
  }

  var done = 0
  for index, cut in cuts {
    spec end = if index == 0 { @offset } else { cuts[index - 1].end }

    invariant @offset == old @offset and done == 2 * (end - @offset) and end_of(@cuts.listed) <= end
    invariant kept.audio == without_cuts(heard[..2 * end], @cuts.listed)
    invariant every at: Int {
      covers(@cuts.listed, at) == (covers(old @cuts.listed, at) or covers(cuts[..index], at))
    }

    spec from = 2 * @offset + done
    spec earlier = @cuts.listed
    kept.pass_on(audio[done..2 * (cut.start - @offset)], keep)
    done = 2 * (cut.end - @offset)
    @cuts.add(cut)
    proof {
      uncut_stays(heard, earlier, from, 2 * cut.start)
      same_cuts(heard[..2 * cut.start], earlier, @cuts.listed)
      cut_goes(heard, @cuts.listed, 2 * cut.start, 2 * cut.end)
    }
  }

  size = 2 * (settled - @offset)
  proof uncut_stays(heard, @cuts.listed, 2 * @offset + done, 2 * settled)
  kept.pass_on(audio[done..size], keep)
  @offset = settled
  size
}

pub proof fn uncut_stays(audio: [u8], cuts: [Span], from: Int, to: Int) {
  require 0 <= from <= to <= audio.size, every at in from..to { not covers(cuts, at / 2) }
  decreases to - from
  claim without_cuts(audio[..to], cuts) == without_cuts(audio[..from], cuts) + audio[from..to]

  if from < to { uncut_stays(audio, cuts, from, to - 1) }
}

pub proof fn cut_goes(audio: [u8], cuts: [Span], from: Int, to: Int) {
  require 0 <= from <= to <= audio.size, every at in from..to { covers(cuts, at / 2) }
  decreases to - from
  claim without_cuts(audio[..to], cuts) == without_cuts(audio[..from], cuts)

  if from < to { cut_goes(audio, cuts, from, to - 1) }
}

proof fn same_cuts(audio: [u8], cuts: [Span], others: [Span]) {
  require every at in 0..audio.size { covers(cuts, at / 2) == covers(others, at / 2) }
  decreases audio.size
  claim without_cuts(audio, cuts) == without_cuts(audio, others)

  if audio.size > 0 { same_cuts(audio[..audio.size - 1], cuts, others) }
}
