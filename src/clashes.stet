// Finds jobs in which one file may have two roles, so that the recording or a result would be lost.
import io
import ./drafts { is_draft }
import ./labels { is_track }

pub table Clash    | message: LogLine {
  output_is_input  | "the output would overwrite the input"
  input_is_draft   | "the input is an unfinished save, which a new save may remove: rename it first"
  pipe_replaces    | "the output already exists, and audio from a pipe needs a new name"
  prints_to_input  | "standard output is the same file as the input"
  prints_to_output | "standard output is the same file as the output, so the cut list would be lost"
  prints_to_draft  | "standard output is an unfinished save, which a new save may remove"
  labels_on_input  | "the labels would overwrite the input"
  labels_on_output | "the labels would overwrite the output"
  labels_on_other  | "the --labels file already exists, and holds more than this tool's labels"
  output_is_draft  | "the output is named like an unfinished save, which saving labels may remove"
  prints_to_labels | "standard output is the same file as the labels, so the cut list would be lost"
}

pub Clash is Shown {
  fn text(self) -> LogLine { @message }
}

const standard_output: Path = "/dev/stdout"

// Whether what's printed goes into this file. A device doesn't count, so that /dev/null can take
// both the audio and the cut list.
pub fn is_printed_to(path: Path) -> Bool {
  // A system that can't say where standard output goes is no reason to refuse a job.
  printed = (io.stat(standard_output) catch _ { none }) else return false
  printed.kind == :file and io.stat(path) is some(stat) and stat.is_same_file(printed)
}

// Only an ordinary file can be told apart from the output. A pipe's audio may come from there, or
// from a decoder that has failed.
fn would_pipe_replace(input: Path, output: Path) -> Bool {
  if io.stat(output)?.kind != :file { return false }
  source = io.stat(input) else fail io.error(input, :missing)
  source.kind != :file
}

pub fn find_clash(input: Path, output: Path) -> Clash? {
  if io.is_same_file(input, output) { return :output_is_input }
  if is_draft(input) { return :input_is_draft }
  if would_pipe_replace(input, output) { return :pipe_replaces }
  if is_printed_to(input) { return :prints_to_input }
  if is_printed_to(output) { return :prints_to_output }
  if is_draft(standard_output) { return :prints_to_draft }
  none
}

// Whether saves to these paths would replace one file, which needn't exist yet.
fn is_one_destination(first: Path, second: Path) -> Bool {
  if io.stat(first) is some(stat) { return stat.kind == :file and io.is_same_file(first, second) }

  // This misses a link that leads nowhere yet, and names that only the disk takes for the same.
  (io.is_within(first, second) and io.is_within(second, first)) catch _ { false }
}

// Finds another role that the labels' file has. Until the output exists, a clash with that may be
// missed, so ask again once the audio has been saved.
pub fn find_shared_labels(input: Path, output: Path, labels: Path) -> Clash? {
  if io.is_same_file(input, labels) { return :labels_on_input }
  if is_one_destination(output, labels) { return :labels_on_output }
  if is_draft(output) { return :output_is_draft }
  if is_printed_to(labels) { return :prints_to_labels }
  none
}

// Finds a reason to refuse a job's labels before it starts.
pub fn find_label_clash(input: Path, output: Path, labels: Path) -> Clash? {
  if find_shared_labels(input, output, labels) is some(clash) { return clash }
  if io.stat(labels)?.kind == :file and not is_track(labels) { return :labels_on_other }
  none
}
