// The options and the recordings that several of this folder's files use.
import ../made_up_wavs { plain_wav }
import ../model { Frame, episode, raw }

// These thresholds suit the model's sounds.
pub const settings = "--window 4 --low 10 --high 20 --target 6 --minimum 4"

pub fn one_pause() -> List<u8> { raw(episode([(:speech, 5), (:hiss, 20), (:speech, 5)])) }

// Reads audio that's written as runs, such as "z4 .20" for 4 samples of "zz" and 20 of "..". That's
// speech and hiss, while "AA" is a soft word, and "11" is just above --low.
pub fn from_runs(runs: Str) -> List<i16> {
  runs.words().list().flat_map(run => {
    List.filled(run[1..].to_int() else panic("a run has a length"), i16(257 * Int(run[0])))
  })
}

pub fn stereo(left: Str, right: Str) -> List<Frame> {
  rights = from_runs(right)
  var frames = List<Frame>()
  for at, sample in from_runs(left) { frames.push((sample, rights[at])) }
  frames
}

pub fn stereo_wav(frames: [Frame]) -> List<u8> { plain_wav(2, 8000, model.raw_stereo(frames)) }

pub fn one_long_pause() -> List<u8> { plain_wav(1, 12_800, raw(from_runs("z2 .12 z2"))) }

pub fn two_pauses() -> List<u8> { plain_wav(1, 12_800, raw(from_runs("z2 .12 z3 .16 z2"))) }

// These thresholds suit audio that's written as runs.
pub const levels = "--low 12500 --high 20000"
pub const short_lengths = "--window 2 {levels} --target 8 --minimum 6"
pub const finest_lengths = "--window 1 {levels} --target 4 --minimum 2"
pub const with_labels = "{finest_lengths} --labels labels"
