// Decides which files a run may replace, so that no recording or result is lost. These are the
// checks that `trim` makes, in order. `time` only makes `check_input_not_printed_to`.
//
//   When                             Check                     If it refuses
//   Before the input is opened       check_job                 exit code 2, and nothing is saved
//   Before the audio's save begins   check_before_audio        exit code 3, and nothing is saved
//   Once the audio is on the disk    check_output_replaceable  exit code 3, and nothing is saved
//   Before the labels' save begins   check_labels_apart        exit code 3, and the labels are lost
//   Once the labels are on the disk  check_labels_replaceable  exit code 3, and the labels are lost
import file_trees
import io
import ./labels { is_track }
import ./sources { Source }

// A reason why the files can't have the roles that the command line gives them.
pub table Clash    | message: LogLine {
  output_is_input  | "the output would overwrite the input"
  input_is_draft   | "the input is an unfinished save, which a new save may remove: rename it first"
  pipe_replaces    | "the output already exists, and audio from a pipe needs a new name"
  prints_to_input  | "standard output is the same file as the input"
  prints_to_output | "standard output is the same file as the output, so the cut list would be lost"
  prints_to_draft  | "standard output is an unfinished save, which a new save may remove"
  labels_on_input  | "the labels would overwrite the input"
  labels_on_output | "the labels would overwrite the output"
  labels_on_other  | "the --labels file already exists, and holds more than this tool's labels"
  output_is_draft  | "the output is named like an unfinished save, which saving labels may remove"
  prints_to_labels | "standard output is the same file as the labels, so the cut list would be lost"
}

pub Clash is Shown {
  fn text(self) -> LogLine { @message }
}

// A file that has to be spared has taken the output's name since the run began.
pub data OutputTaken {}

pub OutputTaken is Shown {
  fn text(self) -> LogLine {
    "a file of yours now exists at the output, so nothing was saved"
  }
}

// Fails with any Clash. If the input or the output couldn't be looked up, it returns why, and then
// nothing may be saved.
pub fn check_job(input: Path, output: Path, track: Path?) -> io.Error? {
  check_audio_files(input, output) catch io.Error(e) { return e }

  // Labels that can't be looked at don't stop the audio. Their later checks report that.
  if track is some(path) {
    check_label_file(input, output, path) catch io.Error(_) {}
  }

  none
}

fn check_audio_files(input: Path, output: Path) {
  if io.is_same_file(input, output) { fail Clash.output_is_input }
  if is_draft(input) { fail Clash.input_is_draft }
  if would_pipe_replace(input, output) { fail Clash.pipe_replaces }
  check_input_not_printed_to(input)
  if is_printed_to(output) { fail Clash.prints_to_output }
  if is_draft(standard_output) { fail Clash.prints_to_draft }
}

pub fn check_input_not_printed_to(input: Path) {
  if is_printed_to(input) { fail Clash.prints_to_input }
}

fn check_label_file(input: Path, output: Path, track: Path) {
  check_labels_apart(input, output, track)
  if io.stat(track)?.kind == :file and not is_track(track) { fail Clash.labels_on_other }
}

// The output only has to be replaceable once the audio is ready, which empty audio is already.
// Refusing it now spares what an interrupted save left. The save reports anything else that's
// wrong.
pub fn check_before_audio(source: Source, output: Path) {
  if not source.buffered().is_empty() { return }
  found = io.stat(output) catch _ { return }
  if found?.kind == :file { check_output_replaceable(found, source.input.origin) }
}

// Audio that was read from `origin` may take a free name. Only an ordinary file's may replace
// anything, and never that file itself.
pub spec fn is_replaceable(found: io.Stat?, origin: io.Stat) -> Bool {
  taken = found else return true
  origin.kind == :file and (taken.device, taken.inode) != (origin.device, origin.inode)
}

pub fn check_output_replaceable(found: io.Stat?, origin: io.Stat) {
  claim succeeds == is_replaceable(found, origin)

  if found is some(taken) and (origin.kind != :file or taken.is_same_file(origin)) {
    fail OutputTaken {}
  }
}

// Checks that the labels' file has no other role. Until the output exists, a clash with that may be
// missed, which is why this is asked twice.
pub fn check_labels_apart(input: Path, output: Path, track: Path) {
  if io.is_same_file(input, track) { fail Clash.labels_on_input }
  if is_one_destination(output, track) { fail Clash.labels_on_output }
  if is_draft(output) { fail Clash.output_is_draft }
  if is_printed_to(track) { fail Clash.prints_to_labels }
}

pub fn check_labels_replaceable(track: Path) {
  if not is_track(track) { fail io.error(track, :exists) }
}

const standard_output: Path = "/dev/stdout"

// Whether what's printed goes into this file. A device doesn't count, so that /dev/null can take
// both the audio and the cut list.
fn is_printed_to(path: Path) -> Bool {
  // A system that can't say where standard output goes is no reason to refuse a job.
  printed = (io.stat(standard_output) catch _ { none }) else return false
  printed.kind == :file and io.stat(path) is some(stat) and stat.is_same_file(printed)
}

// Only an ordinary file can be told apart from the output. A pipe's audio may come from there, or
// from a decoder that has failed.
fn would_pipe_replace(input: Path, output: Path) -> Bool {
  if io.stat(output)?.kind != :file { return false }
  source = io.stat(input) else fail io.error(input, :missing)
  source.kind != :file
}

// Whether saves to these paths would replace one file, which needn't exist yet.
fn is_one_destination(first: Path, second: Path) -> Bool {
  if io.stat(first) is some(stat) { return stat.kind == :file and io.is_same_file(first, second) }

  // This misses a link that leads nowhere yet, and names that only the disk takes for the same.
  (io.is_within(first, second) and io.is_within(second, first)) catch _ { false }
}

// Whether the path leads to a draft, which may be one that a killed run has left. Any save of its
// file removes that.
fn is_draft(path: Path) -> Bool {
  // A pipe or a deleted file has no real path, and nor has one whose folders can't all be searched.
  real = io.real_path(path) catch _ { path.display() }
  (before, after) = real.cut_last('/')
  file_trees.is_unfinished(after else before)
}
