// trimmer: shortens the silences in a podcast episode.
must only panic explicitly

import cli
import io
import ./benchmark
import ./clashes { Clash, OutputTaken }
import ./episodes { Episode }
import ./inputs { BadAudio, Unreadable, holds_piped }
import ./lengths { BadLength, PauseOption, WindowOption, window_in_frames }
import ./loudness { Level }
import ./pcm { frame_size }
import ./pipeline { crosses_intact }
import ./reading { TooLong, Trimmed }
import ./report
import ./saving
import ./settings { RawLabels, Settings }
import ./sources { Source }
import ./trimming { Trimmer }
import ./wav_rules { is_recording }

// Shortens the silences in a 16-bit WAV, or in raw audio: one channel of signed 16-bit
// little-endian samples.
type Command =
  | trim(input: cli.File, output: cli.File, Trim)  // save the trimmed audio, and print the cut list
  | time(input: cli.File, Time)                    // time recomputed loudness against a running sum

data Trim {
  window: WindowOption,  // how long each measure of loudness is, in frames or as in 20ms
  low: Level,            // a silence begins below this RMS, and no sample above it is cut
  high: Level,           // a silence ends above this RMS
  target: PauseOption,   // shorten silences toward this length, in frames or as in 500ms
  minimum: PauseOption,  // never leave a pause shorter than this, in frames or as in 250ms
  labels: cli.File?,     // save a label for each splice in a WAV, for an audio editor
} where low < high, "--low has to be below --high"

data Time {
  window: WindowOption,  // how long each measure of loudness is, in frames or as in 20ms
}

Command is cli.Cli

Trim is cli.Cli {
  window as "--window LENGTH", target as "--target LENGTH", minimum as "--minimum LENGTH"
}

Time is cli.Cli { window as "--window LENGTH" }

const bad_input: u8 = 2
const lost_output: u8 = 3

// Whether a whole frame has been read, or the audio has been found to end properly.
spec fn has_reached_audio() -> Bool {
  (any Source.fill(source, wanted) returned true { wanted >= frame_size(source.channels()) })
    or Source.check_end returned _
}

fn save_audio(input: Path, output: Path, track: Path?, settings: Settings) -> Trimmed {
  // What's trimmed is all of this input's audio, with these settings.
  claim if succeeds and crosses_intact() {
    settings.come_to(result.outcome.detector, result.outcome.pauses, result.format)
  }

  claim every contents: List<u8> {
    if succeeds
        and crosses_intact()
        and io.holds(input.display(), contents)
        and holds_piped(contents) {
      is_recording(contents, result.format, result.outcome.heard)
    }
  }

  // There's only one episode to read, and it's this input, with these settings.
  claim Episode.open.calls.size <= 1
  claim before Episode.open(path, given) { path == input and given == settings }

  // Nothing is saved until the output is known not to be the recording.
  claim before saving.save_trimmed(_, to) {
    to == output and io.is_same_file(input, to) returned false
  }

  // Nor until it's known that the audio comes from an ordinary file, or that it won't replace one.
  claim before saving.save_trimmed(_, to) {
    (any io.stat(path) returned found { path == input and found?.kind == :file })
      or any io.stat(path) returned found { path == to and found?.kind != :file }
  }

  // Beginning a save removes what an interrupted one left, so that waits for the audio.
  claim never uses files except [files.read, saving.save_trimmed]
  claim before saving.save_on_threads(_, to, _) { to == output and has_reached_audio() }
  claim before saving.save_on_one_thread(_, to) { to == output and has_reached_audio() }

  failed_lookup = clashes.check_job(input, output, track)
  episode = Episode.open(input, settings)
  if failed_lookup is some(reason) { saving.give_up(episode, reason) }
  saving.save_trimmed(episode, output)
}

// Saves the labels for audio that has been saved.
fn save_labels(input: Path, output: Path, track: Path, trimmed: Trimmed) {
  claim if succeeds { saving.save_track returned _ }
  claim before saving.save_track(to, cuts, rate) {
    to == track and cuts.listed == trimmed.outcome.cuts.listed and trimmed.format?.rate == rate
  }

  clashes.check_labels_apart(input, output, track)
  format = trimmed.format else panic("raw audio is refused if there are labels")
  saving.save_track(track, trimmed.outcome.cuts, format.rate)
}

fn trim(input: Path, output: Path, options: Trim) -> u8 {
  // What's trimmed is this input, with these settings, and nothing else makes an Outcome.
  claim never uses Trimmer.new except [reading.read_trimmed]
  claim before save_audio(from, to, _, given) {
    from == input
      and to == output
      and given.window == options.window
      and given.low == options.low
      and given.high == options.high
      and given.target == options.target
      and given.minimum == options.minimum
  }

  claim never uses files except [files.read, save_audio, saving.save_track]

  // Labels are only saved once the audio is, and they're for the cuts that were made in it.
  claim before saving.save_track(to, cuts, rate) {
    options.labels?.path() == to and any saving.save_trimmed(_, _) returned trimmed {
      cuts.listed == trimmed.outcome.cuts.listed and trimmed.format?.rate == rate
    }
  }

  // Nor until their file is known not to be the recording, or the trimmed audio.
  claim before saving.save_track(to) { io.is_same_file(input, to) returned false }
  claim before saving.save_track(to) { last clashes.is_one_destination(output, to) returned false }

  // A run that was asked for labels doesn't succeed without them.
  claim if result == 0 and options.labels is not none { saving.save_track returned _ }

  // Nothing is printed until the audio is saved, and then it's exactly the cuts that were made.
  claim before io.write_stdout(_) { saving.save_trimmed returned _ }
  claim if result == 0 {
    any saving.save_trimmed(_, _) returned trimmed {
      io.printed() == report.cut_list_text(trimmed.outcome.cuts.listed)
    }
  }

  Trim { window, low, high, target, minimum, .. } = options
  track = options.labels?.path()
  settings = Settings { window, low, high, target, minimum, has_labels: track is not none }
  trimmed = save_audio(input, output, track, settings) catch e {
    code = match e {
      Clash(_) | Unreadable(_) | BadAudio(_) | BadLength(_) | RawLabels(_) => bad_input
      OutputTaken(_) | TooLong(_) | io.Error(_) => lost_output
    }

    return io.report(code, "trimmer: {e}")
  }

  var code: u8 = 0
  if track is some(path) {
    save_labels(input, output, path, trimmed) catch e {
      code = io.report(lost_output, "trimmer: the audio was saved, but the labels were lost: {e}")
    }
  }

  report.print_cut_list(trimmed.outcome.cuts) catch e {
    return io.report(lost_output, "trimmer: the audio was saved, but the cut list was lost: {e}")
  }

  if code == 0 { io.print_error(report.summary(trimmed)) }
  code
}

fn time(input: Path, window: WindowOption) -> u8 {
  comparison = {
    clashes.check_input_not_printed_to(input)
    source = Source.open(input)
    length = window_in_frames(window, source.format)
    benchmark.compare(benchmark.read_excerpt(source, benchmark.samples_to_time(length)), length)
  } catch e {
    return io.report(bad_input, "trimmer: {e}")
  }

  timings =
    comparison else return io.report(bad_input, "trimmer: the input is shorter than one window")
  io.write_stdout(timings) catch e { return io.report(lost_output, "trimmer: {e}") }
  0
}

fn main() -> u8 {
  command = cli.read<Command>("trimmer") catch e { return cli.report(e) }
  match command {
    :trim(input, output, options) => trim(input.path(), output.path(), options)
    :time(input, options) => time(input.path(), options.window)
  }
}
