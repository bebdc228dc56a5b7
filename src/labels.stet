// Writes a label track, which shows an audio editor where the splices are in the trimmed audio.
import file_changes
import io
import ./cut_lists { CutList }
import ./wav { Rate }

const micros_per_second = 1_000_000

// How long this many frames last, to the nearest microsecond, with halves going up.
fn seconds_text(frames: Size, rate: Rate) -> Text {
  micros = (2 * micros_per_second * i128(frames) + rate) / (2 * rate)
  "{Int(micros / micros_per_second)}.{Int(micros % micros_per_second).zero_pad(6)}"
}

// The line for a cut of `length` frames, whose splice comes after `splice` frames of trimmed audio.
fn label(splice: Size, length: Size, rate: Rate) -> Text {
  time = seconds_text(splice, rate)
  "{time}\t{time}\tremoved {seconds_text(length, rate)} s\n"
}

// Replaces the file whole or not at all. It's written a line at a time, since its text is many
// times the size of the cuts.
pub fn save_track(path: Path, cuts: CutList, rate: Rate) {
  // A Writer has to have a file.
  if path.display() == "/dev/null" { return }

  file_changes.save_by_writer(path, (edit writer) => {
    var removed = 0
    for cut in cuts.iter() {
      writer.add(label(cut.start - removed, cut.size(), rate))
      removed += cut.size()
    }
  })
}

// No label takes this many bytes.
const longest_label = 100

// Whether the file is empty or begins with a label, as any that `save_track` wrote does.
pub fn is_track(path: Path) -> Bool {
  var reader = io.reader(path)
  if reader.fill(longest_label) == 0 { return true }
  line = reader.buffered().cut('\n').0
  [time, again, text] = line.split('\t').list() else return false
  time.to_float() is not none and again == time and text.starts_with("removed ")
}
