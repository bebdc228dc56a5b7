// Recognizes what kind of file an input is, by its first bytes.
import ./wav { Problem, riff_header_size }

pub type FileKind = wav | raw

// `head` has at least the input's first `riff_header_size` bytes, unless it's all of the input.
pub fn recognize(head: [u8]) -> FileKind {
  is_wave = head.size >= riff_header_size and head[8..riff_header_size] == "WAVE".bytes
  if is_wave and head[..4] is "RIFF" { return :wav }
  if has_foreign_signature(head) { fail Problem.foreign_signature }
  if is_wave and head[..4] is "RF64" | "RIFX" { fail Problem.rf64_or_rifx }
  :raw
}

// Whether these first bytes are those of an ID3 tag, BW64, FLAC, Ogg, AIFF, CAF or MP4.
fn has_foreign_signature(head: [u8]) -> Bool {
  head.starts_with("ID3")
    or head.first_items(4) is "BW64" | "fLaC" | "OggS" | "FORM" | "caff"
    or (head.size >= 8 and head[4..8] is "ftyp")
}
