// The plain version of trimming, which needs the whole episode at once, and a proof that the tool's
// Trimmer agrees with it. The tool runs nothing in this folder.
must only panic explicitly

import ../pcm { Channels, Mono, frame_size, mono_of }
import ../planner { excess_of }
import ../rules { are_the_cuts, without_cuts }
import ../settings { Detector, Pauses }
import ../spans { Span }
import ../splicer { Kept }
import ../trimming { Outcome, Trimmer }
import ./cuts { plan_cuts }
import ./silences { find_silences }

// The trimmed audio and an Outcome, in a form that the two versions can be compared by.
pub data Answer {
  kept: List<u8>,
  cuts: List<Span>,
  frame_count: Size,
  silence_count: Size,
  excess: Size,
}

pub fn plain_trim(audio: [u8], channels: Channels, detector: Detector, pauses: Pauses) -> Answer {
  require audio.size % frame_size(channels) == 0
  spec goal = max(pauses.target, pauses.minimum)
  spec mono = mono_of(audio, channels)
  spec found = find_silences(mono, detector)
  claim are_the_cuts(mono, detector, pauses, found, result.cuts)
  claim result.kept == without_cuts(audio, channels, result.cuts)
  claim result.frame_count == mono.size and result.silence_count == found.size
  claim result.excess == excess_of(found, goal)

  var samples = List<i16>()
  pcm.decode(Mono(audio, channels).audio(), edit samples)
  silences = find_silences(samples, detector)
  cuts = plan_cuts(samples, silences, detector, pauses)
  frame = frame_size(channels)
  var kept = List<u8>(), start = 0
  for index, cut in cuts {
    invariant start == if index == 0 { 0 } else { frame * cuts[index - 1].end }
    invariant kept == without_cuts(audio[..start], channels, cuts)

    proof {
      splicer.uncut_stays(audio, channels, cuts, start, frame * cut.start)
      splicer.cut_goes(audio, channels, cuts, frame * cut.start, frame * cut.end)
    }

    kept.extend(audio[start..frame * cut.start])
    start = frame * cut.end
  }

  proof splicer.uncut_stays(audio, channels, cuts, start, audio.size)
  kept.extend(audio[start..])
  proof planner.excess_fits(silences, goal, samples.size)
  excess = silences.sum(silence => max(silence.size() - pauses.goal(), 0))
  Answer { kept, cuts, frame_count: samples.size, silence_count: silences.size, excess }
}

// However the bytes are divided as they arrive, a Trimmer gives the plain version's answer. Tests
// call this to try pieces that are smaller than a read. The tool's loop is `reading.trim_audio`.
pub fn trim_in_pieces(
  audio: [u8],
  channels: Channels,
  detector: Detector,
  pauses: Pauses,
  piece_sizes: [Size],
) -> Answer {
  require audio.size % frame_size(channels) == 0
  claim same as plain_trim
  claim never panics
  claim terminates

  spec samples = mono_of(audio, channels)
  var trimmer = Trimmer.new(channels, detector, pauses), start = 0, end = 0
  var kept = List<u8>(), passed = Kept.new()
  for size in piece_sizes {
    invariant trimmer.planner.detector == detector and trimmer.planner.pauses == pauses
    invariant start == trimmer.position() and end <= audio.size and trimmer.heard == audio[..end]
    invariant trimmer.splicer.channels == channels
      and trimmer.has_kept(passed)
      and kept == passed.audio

    end = min(end + size, audio.size)
    start += trimmer.add(audio[start..end], edit passed, part => {
      invariant kept == passed.audio

      kept.extend(part)
    })
  }

  outcome = trimmer.finish(audio[start..], edit passed, part => {
    invariant kept == passed.audio

    kept.extend(part)
  })

  prove outcome.heard == audio
  proof {
    rules.one_list_of_silences(
      samples,
      detector,
      outcome.silences,
      find_silences(samples, detector),
    )
    rules.one_list_of_spans(
      outcome.cuts.listed,
      plain_trim(audio, channels, detector, pauses).cuts,
      samples.size,
    )
  }

  Outcome { frame_count, silence_count, excess, cuts, .. } = outcome
  Answer { kept, cuts: cuts.spans(), frame_count, silence_count, excess }
}
