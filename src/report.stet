// Words the cut list and the summary.
import ./silences { Span }
import ./trimming { Outcome }

pub fn cut_list(cuts: [Span]) -> Text {
  var list = "start,end\n"
  for cut in cuts { list.add("{cut.start},{cut.end}\n") }
  list
}

pub fn summary(outcome: Outcome) -> Text {
  Outcome { sample_count, silence_count, excess, cuts } = outcome
  removed = cuts.sum(cut => cut.size())
  var text = "found {silence_count.with_noun("silence", "silences")}, "
  text.add("made {cuts.size.with_noun("cut", "cuts")}, ")
  text.add("removed {removed.with_commas()} of {sample_count.with_noun("sample", "samples")}")

  // Without this, a low threshold that's inside the hiss would look like a tool that does nothing.
  spared = excess - removed
  if spared > 0 {
    text.add("\nkept {spared.with_noun("more sample", "more samples")} of silence ")
    text.add("for noise that peaks above --low")
  }

  text
}
