// Reads an episode a piece at a time, and trims it as it goes.
import io
import ./episodes { Episode }
import ./settings { Detector, Pauses }
import ./sources { Source, bytes_per_read }
import ./splicer { Kept }
import ./trimming { Outcome, Trimmer }
import ./wav { AudioSize, Format }
import ./wav_rules { is_header, is_recording }

pub type TooLong {}

pub TooLong is Shown {
  fn text(self) -> LogLine { "the trimmed audio is too long for a WAV, which holds 4 GiB" }
}

// What was done to an input.
pub type Trimmed {
  pub readonly outcome: Outcome,
  pub readonly format: Format?,     // raw audio has none
  pub readonly header: List<u8>,    // what goes before the kept audio, which is nothing if it's raw
  pub readonly other_chunks: Size,  // how many were left out
}
  claim @outcome.channels == (@format?.channels else 1)
  claim if @format is some(known) {
    is_header(@header, known, @outcome.kept_audio().size)
  } else {
    @header.is_empty()
  }

// Whether the Outcome's claims are about this episode's settings and all of its input's audio, if
// nothing has changed that input meanwhile.
pub spec fn Trimmed.is_of(self, episode: Episode) -> Bool {
  episode.settings.come_to(@outcome.detector, @outcome.pauses, @format)
    and every contents: List<u8> {
      if episode.has_layout_of(contents) and io.holds(episode.source.name(), contents) {
        is_recording(contents, @format, @outcome.heard)
      }
    }
}

// Passes `keep` the output as it reads the episode, which is the audio that's outside the cuts. A
// WAV's comes after a header with no sizes, which the caller has to overwrite with the result's.
pub fn read_trimmed(take episode: Episode, edit kept: Kept, keep: fn([u8])) -> Trimmed {
  proved require kept.header.is_empty() and kept.audio.is_empty()
  claim never uses files except [files.read, keep]
  claim if succeeds { result.is_of(old episode) }
  claim if succeeds {
    kept.header.size == result.header.size and kept.audio == result.outcome.kept_audio()
  }

  (detector, pauses) = (episode.detector, episode.pauses)
  var source = episode.into_source()
  format = source.format
  if format is some(known) { kept.begin(known.header(none), keep) }
  outcome = trim_audio(edit source, detector, pauses, edit kept, keep)
  other_chunks = source.finish()
  Trimmed { header: header_for(format, outcome), outcome, format, other_chunks }
}

fn header_for(format: Format?, outcome: Outcome) -> List<u8> {
  known = format else return []
  size = AudioSize.of(outcome.kept_size()) else fail TooLong {}
  known.header(size)
}

fn trim_audio(
  edit source: Source,
  detector: Detector,
  pauses: Pauses,
  edit kept: Kept,
  keep: fn([u8]),
) -> Outcome {
  proved require kept.audio.is_empty() and source.position() == 0
  claim source.reads_as(old source) and kept.header == old kept.header
  claim if succeeds {
    result.detector == detector and result.pauses == pauses and result.channels == source.channels()
  }

  claim if succeeds {
    kept.audio == result.kept_audio() and source.has_stated_size()
  }

  claim if succeeds and source.size is some(stated) { result.heard.size == stated }
  claim every contents: List<u8> {
    if succeeds and io.holds(source.name(), contents) and source.start <= contents.size {
      result.heard == source.audio_in(contents)
    }
  }

  var trimmer = Trimmer.new(source.channels(), detector, pauses)
  loop {
    invariant trimmer.planner.detector == detector and trimmer.planner.pauses == pauses
    invariant source.reads_as(old source) and trimmer.splicer.channels == source.channels()
    invariant source.position() == trimmer.position()
      and trimmer.heard[trimmer.position()..].is_prefix_of(source.buffered())
    invariant trimmer.has_kept(kept) and kept.header == old kept.header
    invariant every contents: List<u8> {
      if io.holds(source.name(), contents) and source.start <= contents.size {
        trimmer.heard.is_prefix_of(source.audio_in(contents))
      }
    }

    // Reading at least as much as is held keeps the work linear, however long the window is.
    held = source.buffered().size
    if not source.fill(held + max(held, bytes_per_read)) { break }
    source.skip(trimmer.add(source.buffered(), edit kept, keep))
  }

  source.check_end()
  trimmer.finish(source.buffered(), edit kept, keep)
}
