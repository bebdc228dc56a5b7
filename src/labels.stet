// Writes a label track, which shows an audio editor where the splices are in the trimmed audio.
part proofs/labels

import file_changes { Writer }
import io
import ./cut_lists { CutList, end_of }
import ./pcm { Channels, frame_size }
import ./rules { are_apart, without_cuts }
import ./spans { Span }
import ./splicer { cut_goes, uncut_stays }
import ./trimming { Outcome }
import ./wav { Rate }

const micros_per_second = 1_000_000

// How many microseconds this many frames last: the nearest number, with halves going up.
spec fn micros_of(frames: Int, rate: Rate) -> Int {
  claim (2 * result - 1) * rate <= 2_000_000 * frames < (2 * result + 1) * rate

  (2_000_000 * frames + rate).floor_div(2 * rate)
}

spec fn as_seconds(frames: Int, rate: Rate) -> [u8] {
  micros = micros_of(frames, rate)
  signed_decimal(micros / 1_000_000) + ".".bytes + zero_padded(micros % 1_000_000, 6)
}

// How many frames of trimmed audio come before a cut's splice.
spec fn splice_of(cuts: [Span], index: Int) -> Int {
  require 0 <= index < cuts.size

  cuts[index].start - cuts[..index].sum(cut => cut.end - cut.start)
}

spec fn label_text(splice: Int, length: Int, rate: Rate) -> [u8] {
  time = as_seconds(splice, rate)
  time + "\t".bytes + time + "\tremoved ".bytes + as_seconds(length, rate) + " s\n".bytes
}

fn seconds_text(frames: Size, rate: Rate) -> Text {
  claim result.bytes == as_seconds(frames, rate)

  micros = (2 * micros_per_second * i128(frames) + rate) / (2 * rate)
  "{Int(micros / micros_per_second)}.{Int(micros % micros_per_second).zero_pad(6)}"
}

// The line for a cut of `length` frames, whose splice comes after `splice` frames of trimmed audio.
fn label(splice: Size, length: Size, rate: Rate) -> Text {
  claim result.bytes == label_text(splice, length, rate)

  time = seconds_text(splice, rate)
  "{time}\t{time}\tremoved {seconds_text(length, rate)} s\n"
}

// Writes a line at a time, since the text is many times the size of the cuts.
pub fn write_track(edit writer: Writer, cuts: CutList, rate: Rate) {
  // Each line is the next cut's label, and no cut is left out.
  claim never uses files except [Writer.add]
  claim if succeeds {
    Writer.add.calls.size == cuts.listed.size and Writer.add never failed
  }

  claim before Writer.add(_, line) {
    cuts.listed.get(Writer.add.calls.size) is some(cut)
      and line
        == label_text(splice_of(cuts.listed, Writer.add.calls.size), cut.end - cut.start, rate)
  }

  var removed = 0
  spec var done = 0
  for cut in cuts.iter() {
    invariant done == Writer.add.calls.size
    invariant 0 <= done <= cuts.listed.size and _rest.remaining() == cuts.listed[done..]
    invariant removed == cuts.listed[..done].sum(each => each.end - each.start)
    invariant 0 <= removed <= end_of(cuts.listed[..done])

    prove cut == cuts.listed[done] and removed <= cut.start
    writer.add(label(cut.start - removed, cut.size(), rate))
    removed += cut.size()
    spec done += 1
  }
}

// No label takes this many bytes.
const longest_label = 100

fn is_seconds(text: [u8]) -> Bool {
  (whole, some(decimals)) = text.cut('.') else return false
  (whole.size == 1 or (whole.size > 1 and whole[0] != '0'))
    and whole.all(byte => byte.is_digit())
    and decimals.size == 6
    and decimals.all(byte => byte.is_digit())
}

// Whether `label` could have written this line, which comes without its newline.
fn is_label(line: [u8]) -> Bool {
  (time, some(rest)) = line.cut('\t') else return false
  length = rest.strip_prefix(time)?.strip_prefix("\tremoved ")?.strip_suffix(" s") else return false
  is_seconds(time) and is_seconds(length)
}

// Whether the path has nothing but the tool's own labels, as a missing or empty file does. Fails if
// the file changes while it's read.
pub fn is_track(path: Path) -> Bool {
  found = io.stat(path) else return true
  if found.kind != :file { return false }

  var reader = io.reader(path)
  while reader.fill(longest_label) > 0 {
    (line, some(_)) = reader.buffered().first_items(longest_label).cut('\n') else return false
    if not is_label(line) { return false }
    reader.skip(line.size + 1)
  }

  if io.stat(path) != found { fail io.error(path, :changed) }
  true
}
