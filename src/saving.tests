// These tests run the threads on a simulated machine, with blocks so small that a short episode
// goes round them many times. The tests in commands/ cover the save on one thread.
import random
import server/scenarios {
  CommandResult, check_all_or_nothing, main_host, read_file, read_file_bytes, run_command,
  write_file,
}
import system
import ./intruders { at_each_operation, stages }
import ./lengths { Length }
import ./made_up_wavs { plain_wav }
import ./model { Repeats, Short, Sound, episode, raw }
import ./settings { Settings }

const usual_settings = Settings {
  window: Length { count: 4 },
  low: model.low,
  high: model.high,
  target: Length { count: 6 },
  minimum: Length { count: 4 },
}

// Takes a block size, and trims `in` to `out`.
fn trim_on_threads() -> u8 {
  block_size = Env.args()[0].to_int() else panic("the tests pass a number")
  _ = save_on_threads(Episode.open("in", usual_settings), "out", block_size) catch e {
    return if e is io.Error(_) | clashes.OutputTaken(_) { 3 } else { 2 }
  }

  0
}

// Runs that on a machine whose file `in` has this audio, and whose file `out` is there already.
fn with_old_output(audio: [u8], scene: fn()) {
  scenarios.run(trim_on_threads, autostart: false, () => {
    write_file("in", audio)
    write_file("out", "old")
    scene()
  })
}

fn expect_nothing_saved() {
  expect read_file("out") == "old"
  main_host().edit_disk(disk => {
    // The fake disk lists a file that has lost its name under a key that no path can be.
    expect disk.files.keys().filter(key => key[0] != 0).sorted() == ["in", "out"]
  })
}

// In blocks of two bytes, this is enough for a sync while the writer is still at work.
fn many_blocks() -> List<u8> { raw(episode([(:speech, 15), (:hiss, 20), (:speech, 15)])) }

test "the threads save what the model keeps" (sounds: List<(Sound, Repeats)>, block_size: Short)
    with scenarios {
  samples = episode(sounds)
  with_old_output(raw(samples), () => {
    expect run_command("{block_size}") == CommandResult {}
    expect read_file_bytes("out")
      == raw(model.without_cuts(samples, model.cuts_of(samples, 4, 6, 4)))
  })
}

test "the threads save the same audio in whatever order they run" with scenarios {
  samples = episode([(:speech, 9), (:hiss, 20), (:full_scale, 7), (:zero, 14), (:above_high, 6)])
  with_old_output(raw(samples), () => {
    simulate(only: [], () => { expect run_command("3") == CommandResult {} })
    expect read_file_bytes("out")
      == raw(model.without_cuts(samples, model.cuts_of(samples, 4, 6, 4)))
  })
}

test "the threads save an episode that takes several reads" (seed: u64) with scenarios {
  var rng = random.new(seed), samples = List<i16>()
  while samples.size < 70_000 {
    samples.append(List.filled(rng.below(2000), Sound.all[rng.below(Sound.all.size)].sample))
  }

  with_old_output(raw(samples), () => {
    expect run_command("{1000 + rng.below(9000)}") == CommandResult {}
    expect read_file_bytes("out")
      == raw(model.without_cuts(samples, model.cuts_of(samples, 4, 6, 4)))
  })
}

test "whatever fails on any thread, the output is the old file or the whole new one"
    with scenarios {
  with_old_output(many_blocks(), () => check_all_or_nothing("2"))
}

test "a recording that's renamed to the output is only lost to the very last step" with scenarios {
  with_old_output([], () => {
    endings = at_each_operation("20", "out", :rename_input, () => write_file("in", many_blocks()))
    expect endings.count(ending => ending is none) == 1
    expect stages(endings) == [2, 3, none, 0]
  })
}

test "input that ends in half a sample leaves nothing behind" with scenarios {
  with_old_output(many_blocks() + [1], () => {
    expect run_command("2").exit_code == 2
    expect_nothing_saved()
  })
}

test "a disk that fills up leaves nothing behind" with scenarios {
  with_old_output(many_blocks(), () => {
    main_host().edit_disk(disk => { disk.free_bytes = 20 })
    expect run_command("2").exit_code == 3
    expect_nothing_saved()
  })
}

test "the threads save a WAV with its true header, in blocks of any size" (
  sounds: List<(Sound, Sound, Repeats)>,
  block_size: Repeats,
) with scenarios {
  frames = sounds.flat_map(((left, right, repeats)) => {
    List.filled(repeats, (left.sample, right.sample))
  })

  kept = model.without_cuts(frames, model.cuts_of(model.larger_samples(frames), 4, 6, 4))
  with_old_output(plain_wav(2, 8000, model.raw_stereo(frames)), () => {
    expect run_command("{block_size * block_size}") == CommandResult {}
    expect read_file_bytes("out") == plain_wav(2, 8000, model.raw_stereo(kept))
  })
}

test "whatever fails on any thread, a WAV is the old file or the whole new one" with scenarios {
  with_old_output(plain_wav(1, 8000, many_blocks()), () => check_all_or_nothing("20"))
}

test "a WAV that's refused after its audio leaves nothing behind" with scenarios {
  with_old_output(plain_wav(1, 8000, many_blocks()) + [1], () => {
    expect run_command("2").exit_code == 2
    expect_nothing_saved()
  })
}

test "a disk that won't replace the output is reported as a name that's taken"
    with Fs, Disk, FileInfo, FileControl = system.FakeDisk.new() {
  Fs.files["in"] = many_blocks()
  Disk.publish.answer_next(:failed(:exists))
  expect save_trimmed(Episode.open("in", usual_settings), "out") fails clashes.OutputTaken {}
}
