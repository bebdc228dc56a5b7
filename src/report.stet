// Words the cut list and the summary.
import ./silences { Span }

pub fn cut_list(cuts: [Span]) -> Text {
  var list = "start,end\n"
  for cut in cuts { list.add("{cut.start},{cut.end}\n") }
  list
}

pub fn summary(sample_count: Size, silences: [Span], cuts: [Span], goal: Size) -> Text {
  removed = cuts.sum(cut => cut.size())
  var text = "found {silences.size.with_noun("silence", "silences")}, "
  text.add("made {cuts.size.with_noun("cut", "cuts")}, ")
  text.add("removed {removed.with_commas()} of {sample_count.with_noun("sample", "samples")}")

  // Without this, a low threshold that's inside the hiss would look like a tool that does nothing.
  spared = silences.sum(silence => max(silence.size() - goal, 0)) - removed
  if spared > 0 {
    text.add("\nkept {spared.with_noun("more sample", "more samples")} of silence ")
    text.add("for noise that peaks above --low")
  }

  text
}
