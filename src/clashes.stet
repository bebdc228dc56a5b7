// Finds jobs in which one file has two roles, so that the recording or a result would be lost.
import io
import ./drafts { is_draft }

pub table Clash   | message: LogLine {
  output_is_input | "the output would overwrite the input"
  input_is_draft  | "the input is an unfinished save, which a new save may remove: rename it first"
}

pub fn find_clash(input: Path, output: Path) -> Clash? {
  if io.is_same_file(input, output) { return :output_is_input }
  if is_draft(input) { return :input_is_draft }
  none
}
