// Words the cut list and the summary.
import io
import ./cut_lists { CutList }
import ./reading { Trimmed }
import ./spans { Span }
import ./trimming { Outcome }

// A pipe can take this much at once, so that `| head` only makes a longer list fail.
const piece_size = 1 << 20

pub spec fn cut_list_text(cuts: [Span]) -> [u8] {
  "start,end\n".bytes + cuts.flat_map(cut => "{cut.start},{cut.end}\n".bytes)
}

// Prints the list a piece at a time, since its text is several times the size of the cuts.
pub fn print_cut_list(cuts: CutList) {
  claim if succeeds { io.printed() == cut_list_text(cuts.listed) }

  var piece = "start,end\n"
  spec var done = List<Span>()
  for cut in cuts.iter() {
    invariant done + _rest.remaining() == cuts.listed
    invariant io.printed() is some(printed) and printed + piece.bytes == cut_list_text(done)

    if piece.size >= piece_size {
      io.write_stdout(piece)
      piece.clear()
    }

    piece.add("{cut.start},{cut.end}\n")
    spec done = done + [cut]
  }

  io.write_stdout(piece)
}

pub fn summary(trimmed: Trimmed) -> Text {
  Outcome { frame_count, silence_count, excess, cuts, .. } = trimmed.outcome
  unit = if trimmed.format is none { "sample" } else { "frame" }
  removed = cuts.removed
  var text = "found {silence_count.with_noun("silence", "silences")}, "
  text.add("made {cuts.count.with_noun("cut", "cuts")}, ")
  text.add("removed {removed.with_commas()} of {frame_count.with_noun(unit, "{unit}s")}")

  // Without this, a low threshold that's inside the hiss would look like a tool that does nothing.
  spared = excess - removed
  if spared > 0 {
    text.add("\nkept {spared.with_noun("more {unit}", "more {unit}s")} of silence ")
    text.add("for noise that peaks above --low")
  }

  if trimmed.other_chunks > 0 {
    text.add("\nleft out {trimmed.other_chunks.with_noun("other chunk", "other chunks")}")
  }

  text
}
