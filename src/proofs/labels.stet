part of labels

// A splice is where its cut was made: that many frames are kept of those before the cut.
pub proof fn splice_is_at_its_cut(outcome: Outcome, index: Int) {
  cuts = outcome.cuts.listed
  frame = frame_size(outcome.channels)

  require 0 <= index < cuts.size

  claim without_cuts(outcome.heard[..frame * cuts[index].start], outcome.channels, cuts).size
    == frame * splice_of(cuts, index)

  kept_before_cut(outcome.heard, outcome.channels, cuts, index)
}

proof fn kept_before_cut(audio: [u8], channels: Channels, cuts: [Span], index: Int) {
  frame = frame_size(channels)

  require are_apart(cuts, audio.size / frame), 0 <= index < cuts.size
  decreases index

  claim without_cuts(audio[..frame * cuts[index].start], channels, cuts).size
    == frame * splice_of(cuts, index)

  if index == 0 {
    uncut_stays(audio, channels, cuts, 0, frame * cuts[0].start)
    return
  }

  earlier = cuts[index - 1]
  kept_before_cut(audio, channels, cuts, index - 1)
  cut_goes(audio, channels, cuts, frame * earlier.start, frame * earlier.end)
  uncut_stays(audio, channels, cuts, frame * earlier.end, frame * cuts[index].start)
}
