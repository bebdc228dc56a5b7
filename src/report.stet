// Words the cut list and the summary.
import ./cut_lists { CutList }
import ./trimming { Outcome }

// A pipe can take this much at once, so that `| head` only makes a longer list fail.
const piece_size = 1 << 20

// Passes `write` the list a piece at a time, since its text is several times the size of the cuts.
pub fn write_cut_list<E>(cuts: CutList, write: fn([u8]) fails E) {
  var piece = "start,end\n"
  for cut in cuts.iter() {
    if piece.size >= piece_size {
      write(piece)
      piece.clear()
    }

    piece.add("{cut.start},{cut.end}\n")
  }

  write(piece)
}

pub fn summary(outcome: Outcome) -> Text {
  Outcome { sample_count, silence_count, excess, cuts, .. } = outcome
  removed = cuts.removed
  var text = "found {silence_count.with_noun("silence", "silences")}, "
  text.add("made {cuts.count.with_noun("cut", "cuts")}, ")
  text.add("removed {removed.with_commas()} of {sample_count.with_noun("sample", "samples")}")

  // Without this, a low threshold that's inside the hiss would look like a tool that does nothing.
  spared = excess - removed
  if spared > 0 {
    text.add("\nkept {spared.with_noun("more sample", "more samples")} of silence ")
    text.add("for noise that peaks above --low")
  }

  text
}
