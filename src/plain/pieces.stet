// Compares the tool's Trimmer with the plain version. Only tests call this, to try pieces that are
// smaller than a read. The tool's loop is `trim_audio`, in reading.stet.
must only panic explicitly

import ../pcm { Channels, frame_size, mono_of }
import ../rules
import ../settings { Detector, Pauses }
import ../splicer { Kept }
import ../trimming { Outcome, Trimmer }
import ./silences { find_silences }
import ./whole { Answer, plain_trim }

// However the bytes are divided as they arrive, a Trimmer gives the plain version's answer.
pub fn trim_in_pieces(
  audio: [u8],
  channels: Channels,
  detector: Detector,
  pauses: Pauses,
  piece_sizes: [Size],
) -> Answer {
  require audio.size % frame_size(channels) == 0
  claim same as plain_trim
  claim never panics
  claim terminates

  spec samples = mono_of(audio, channels)
  var trimmer = Trimmer.new(channels, detector, pauses), start = 0, end = 0
  var kept = List<u8>(), passed = Kept.new()
  for size in piece_sizes {
    invariant trimmer.planner.detector == detector and trimmer.planner.pauses == pauses
    invariant start == trimmer.position() and end <= audio.size and trimmer.heard == audio[..end]
    invariant trimmer.splicer.channels == channels
      and trimmer.has_kept(passed)
      and kept == passed.audio

    end = min(end + size, audio.size)
    start += trimmer.add(audio[start..end], edit passed, part => {
      invariant kept == passed.audio

      kept.extend(part)
    })
  }

  outcome = trimmer.finish(audio[start..], edit passed, part => {
    invariant kept == passed.audio

    kept.extend(part)
  })

  prove outcome.heard == audio
  proof {
    rules.one_list_of_silences(
      samples,
      detector,
      outcome.silences,
      find_silences(samples, detector),
    )
    rules.one_list_of_spans(
      outcome.cuts.listed,
      plain_trim(audio, channels, detector, pauses).cuts,
      samples.size,
    )
  }

  Outcome { frame_count, silence_count, excess, cuts, .. } = outcome
  Answer { kept, cuts: cuts.spans(), frame_count, silence_count, excess }
}
