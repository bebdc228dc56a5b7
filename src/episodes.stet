// Accepts or refuses a job before any save begins, by its settings and the start of its input.
import io
import ./pcm { frame_size }
import ./settings { Detector, Pauses, Settings }
import ./sources { Source }
import ./wav_rules { has_layout }

// A source whose settings suit it, and whose audio has a whole first frame or else is empty.
pub type Episode {
  pub readonly source: Source,
  pub readonly settings: Settings,
  pub readonly detector: Detector,
  pub readonly pauses: Pauses,
}
  claim @source.position() == 0 and @settings.come_to(@detector, @pauses, @source.format)

// Whether it has found the format and the audio of an input with these contents.
pub spec fn Episode.has_layout_of(self, contents: [u8]) -> Bool {
  has_layout(contents, @source.format, @source.start, @source.size)
}

pub fn Episode.open(path: Path, settings: Settings) -> Episode {
  claim never uses files except [files.read]
  claim if succeeds {
    result.settings == settings and result.source.input.comes_from(path)
  }

  claim every contents: List<u8> {
    if succeeds and io.holds(result.source.name(), contents) { result.has_layout_of(contents) }
  }

  var source = Source.open(path)
  (detector, pauses) = settings.in_frames(source.format)
  if not source.fill(frame_size(source.channels())) { source.check_end() }
  Episode { source, settings, detector, pauses }
}

pub fn Episode.into_source(take self) -> Source { take @source }
