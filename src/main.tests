// These tests run the real main on a simulated machine.
import file_details
import server/scenarios {
  CommandResult, check_all_or_nothing, main_host, read_file, read_file_bytes, remove_file,
  run_command, write_file,
}
import ./commands/fixtures {
  finest_lengths, from_runs, one_long_pause, one_pause, settings, short_lengths, stereo, stereo_wav,
  two_pauses, two_stereo_pauses, with_labels,
}
import ./intruders { at_each_operation, stages }
import ./made_up_wavs { chunk, field, overwritten, plain_format, plain_wav, riff }
import ./model { episode, raw }

// Runs a test's commands on a machine whose file `in` has this audio.
pub fn with_audio(audio: [u8], scene: fn()) {
  scenarios.run(main, autostart: false, () => {
    write_file("in", audio)
    scene()
  })
}

pub fn expect_refusal(arguments: Str, message: Str) {
  result = run_command(arguments)
  expect result.exit_code == 2 and result.stdout == ""
  expect result.stderr.lines().first() == "trimmer: {message}"
  expect read_file_bytes("out") is none
}

test "trim saves the audio, and prints the cut list and a summary" with scenarios {
  with_audio(one_pause(), () => {
    expect run_command("trim in out {settings}") == CommandResult {
      stdout: "start,end\n8,19\n",
      stderr: "found 1 silence, made 1 cut, removed 11 of 30 samples\n",
    }

    expect read_file_bytes("out") == raw(episode([(:speech, 5), (:hiss, 9), (:speech, 5)]))
    expect read_file_bytes("in") == one_pause()
  })
}

pub fn cut_list(cuts: [(Int, Int)]) -> Text {
  "start,end\n" + cuts.map(((from, to)) => "{from},{to}\n").join("")
}

test "the low threshold has to be below the high one" with scenarios {
  with_audio(one_pause(), () => {
    expect_refusal(
      "trim in out {settings} --low {each(20, 21)}",
      "--low has to be below --high (see --help)",
    )
  })
}

test "a number that's out of range is refused" with scenarios {
  with_audio(one_pause(), () => {
    option = each("--window 0", "--low -1", "--high 32769", "--target -1", "--minimum -1")
    result = run_command("trim in out {settings} {option}")
    expect result.exit_code == 2 and result.stderr.contains(option.cut(' ').0)
    expect read_file_bytes("out") is none
  })
}

test "input that's missing or ends in half a sample is refused" with scenarios {
  with_audio([1, 2, 3], () => {
    expect_refusal("trim x out {settings}", "\"x\": no such file or folder")
    expect_refusal(
      "trim in out {settings}",
      "\"in\" isn't 16-bit audio: it has an odd number of bytes",
    )
  })
}

test "input that's missing isn't taken for a pipe" with scenarios {
  with_audio(one_pause(), () => {
    expect_refusal("trim x in {settings}", "\"x\": no such file or folder")
    expect read_file_bytes("in") == one_pause()
  })
}

test "bad input is reported ahead of output that can't be saved" with scenarios {
  with_audio([1, 2, 3], () => {
    expect_refusal("trim x missing/out {settings}", "\"x\": no such file or folder")
    expect run_command("trim in missing/out {settings}").exit_code == 2
  })
}

test "the recording is never overwritten" with scenarios {
  with_audio(one_pause(), () => {
    expect_refusal(
      "trim in {each("in", "./in")} {settings}",
      "the output would overwrite the input",
    )
    expect read_file_bytes("in") == one_pause()
  })
}

test "nor is it once it's been renamed to the output, at any point in the run" with scenarios {
  had_output = each(false, true)
  with_audio([], () => {
    endings = at_each_operation("trim in out {with_labels}", "out", :rename_input, () => {
      write_file("in", one_long_pause())
      if had_output { write_file("out", "old") } else { remove_file("out") }
      remove_file("labels")
    })

    // At first there's no input. After the last look come only the library's sync and its rename.
    expect endings.count(ending => ending is none) == 2
    expect stages(endings)[..3] == [2, 3, none]
    for ending in endings {
      if ending is some(result) and result.exit_code == 3 and result.stdout == "" {
        expect result.stderr.contains("exists")
      }
    }
  })
}

test "a recording may be renamed to anything else once it's open" with scenarios {
  with_audio([], () => {
    endings = at_each_operation("trim in out {with_labels}", "done", :rename_input, () => {
      write_file("in", one_long_pause())
      for name in ["out", "labels"] { remove_file(name) }
    })

    expect stages(endings) == [2, 0]
  })
}

test "no cut list is printed for audio that couldn't be saved" with scenarios {
  with_audio(one_pause(), () => {
    result = run_command("trim in missing/out {settings}")
    expect result.exit_code == 3 and result.stdout == ""
  })
}

test "an output that may not be looked up is one that couldn't be written" with scenarios {
  with_audio(one_pause(), () => {
    main_host().edit_disk(disk => { disk.denied = ["out"] })
    expect run_command("trim in out {settings}")
      == CommandResult { exit_code: 3, stderr: "trimmer: \"out\": access is denied\n" }
  })
}

test "whatever is wrong with either file, bad input gives 2, and otherwise bad output 3"
    with scenarios {
  too_long = "n".repeat(256)
  input = each("in", "odd", "missing", "folder", "odd/x", "denied-in", "{too_long}-in")
  output = each("out", "missing/x", "other", "in/x", "denied-out", "{too_long}-out")
  with_audio(one_pause(), () => {
    write_file("odd", "odd")
    for folder in ["folder", "other"] { write_file("{folder}/x", "") }
    main_host().edit_disk(disk => { disk.denied = ["denied-in", "denied-out"] })
    result = run_command("trim {input} {output} {settings}")
    if input != "in" {
      expect result.exit_code == 2 and result.stderr.contains("trimmer: \"{input}\"")
    } else if output != "out" {
      expect result.exit_code == 3 and result.stderr.contains("trimmer: \"{output}\"")
    } else {
      expect result.exit_code == 0
    }

    if result.exit_code != 0 {
      expect result.stdout == "" and read_file_bytes("out") is none
    }
  })
}

test "whatever fails, the output is the old file or the whole new one" with scenarios {
  with_audio(one_pause(), () => {
    write_file("out", "old")
    check_all_or_nothing("trim in out {settings}")
  })
}

test "raw audio has no rate for milliseconds" with scenarios {
  with_audio(one_pause(), () => {
    message = "raw audio has no rate, so its lengths can't be in milliseconds"
    option = each("--window 20ms", "--target 500ms", "--minimum 0ms")
    expect_refusal("trim in {each("out", "missing/out")} {settings} {option}", message)
    expect_refusal("time in --window 1ms", message)
  })
}

test "a length that's out of range, or isn't whole milliseconds, is refused" with scenarios {
  with_audio(plain_wav(1, 8000, one_pause()), () => {
    option = each(
      "--window 0ms",
      "--window 4294967297",
      "--window 536870913ms",
      "--window 1.5ms",
      "--window ms",
      "--target=-1ms",
      "--target 1s",
      "--target 72057594037927937",
      "--minimum 9223372036854775807ms",
    )

    result = run_command("trim in out {settings} {option}")
    expect result.exit_code == 2 and result.stderr.contains(option[..8])
    expect result.stdout == "" and read_file_bytes("out") is none
  })
}

test "a WAV that's refused prints no cuts, and leaves the output as it was" with scenarios {
  audio = raw(from_runs("z8 .120 z8"))
  whole = plain_wav(2, 8000, audio)
  (input, message) = each(
    (riff([chunk("fmt ", plain_format(1, 8192, 24)), chunk("data", audio[..84])]), "16-bit"),
    (overwritten(whole, 0, "RF64"), "RF64"),
    (copy whole[..whole.size - 8], "cut short"),
    (overwritten(whole, 40, field(0, 4)) + [1, 2], "cut short"),
    (riff([chunk("data", audio)]), "\"fmt \""),
    (copy whole[..36], "\"data\""),
    (whole + chunk("data", audio), "\"data\""),
    (whole + audio, "more audio"),
  )

  with_audio(input, () => {
    write_file("out", "old")
    result = run_command("trim in {each("out", "missing/out")} {short_lengths}")
    expect result.exit_code == 2 and result.stdout == "" and result.stderr.contains(message)
    expect read_file_bytes("out") == copy "old".bytes
  })
}

test "another format is refused, and isn't taken for raw audio" with scenarios {
  wav = stereo_wav(stereo("z2 .9 z2", ".13"))
  input = each(
    concat(["ID3", [3, 0, 0, 0, 0, 0, 20], List.filled(20, u8(0)), wav]),
    overwritten(wav, 0, "BW64"),
    concat(["fLaC", one_pause()]),
    concat([[0, 0, 0, 20], "ftypM4A ", field(0, 4), "M4A ", ".".repeat(40)]),
  )

  with_audio(input, () => {
    expect_refusal(
      each("trim in out {finest_lengths}", "time in --window 2"),
      "\"in\" is in another format: a WAV or raw 16-bit audio is needed",
    )
  })
}

test "raw audio may begin nearly as another format does" with scenarios {
  with_audio(concat(["IDzzfLaC", raw(from_runs(".12 z2"))]), () => {
    result = run_command("trim in out {finest_lengths}")
    expect result.exit_code == 0 and result.stdout == cut_list([(6, 14)])
  })
}

test "whatever fails, a WAV is the old file or the whole new one" with scenarios {
  with_audio(plain_wav(2, 8000, one_pause()), () => {
    write_file("out", "old")
    check_all_or_nothing("trim in out {settings}")
  })
}

const old_labels = "9.000000\t9.000000\tremoved 10.000000 s\n".repeat(3)

test "each splice gets a label, at its time in the trimmed audio" with scenarios {
  with_audio(stereo_wav(two_stereo_pauses()), () => {
    result = run_command("trim in out {with_labels}")
    expect result.exit_code == 0 and result.stdout == cut_list([(4, 7), (13, 18)])
    expect read_file("labels")
      == "0.000500\t0.000500\tremoved 0.000375 s\n0.001250\t0.001250\tremoved 0.000625 s\n"
  })
}

test "old labels are replaced, and halves of a microsecond go up" with scenarios {
  with_audio(two_pauses(), () => {
    write_file("labels", old_labels)
    result = run_command("trim in out {with_labels}")
    expect result.exit_code == 0 and result.stdout == cut_list([(4, 12), (19, 31)])
    expect read_file("labels")
      == "0.000313\t0.000313\tremoved 0.000625 s\n0.000859\t0.000859\tremoved 0.000938 s\n"
  })
}

const labels_exist = "the --labels file already exists, and holds more than this tool's labels"

test "labels don't replace another recording" with scenarios {
  with_audio(one_long_pause(), () => {
    write_file("labels", plain_wav(1, 12_800, raw(from_runs("z3 .9 z2 .7 z1"))))
    expect_refusal("trim in out {with_labels}", labels_exist)
    result = run_command("trim labels /dev/null {finest_lengths}")
    expect result.exit_code == 0 and result.stdout == cut_list([(5, 10), (16, 19)])
  })
}

test "labels don't replace a track of my own, or a note below the tool's" with scenarios {
  mine = each(
    "12.500000\t12.500000\tremoved a cough here\n",
    "0.000313\t0.000313\tremoved 0.000625 s\n12.500000\t12.500000\tremoved 10.000000 s\n"
      + "15.000000\t15.000000\tcheck this laugh\n",
  )

  with_audio(one_long_pause(), () => {
    write_file("labels", mine)
    expect_refusal("trim in out {with_labels}", labels_exist)
    expect read_file("labels") == mine
  })
}

test "a file that becomes mine during the run isn't replaced by labels" with scenarios {
  had_labels = each(false, true)
  with_audio(one_long_pause(), () => {
    endings = at_each_operation("trim in out {with_labels}", "labels", :save_note, () => {
      if had_labels { write_file("labels", old_labels) } else { remove_file("labels") }
      remove_file("out")
    })

    // At first it's refused, and then the labels are lost. After the last look come only the
    // library's sync and its rename.
    expect endings.count(ending => ending is none) == 2
    expect stages(endings) == [2, 3, none, 0]
    for ending in endings {
      if ending is some(result) and result.exit_code == 3 {
        expect result.stdout == cut_list([(4, 12)]) and result.stderr.contains("labels were lost")
      }
    }
  })
}

test "labels that can't be read are left, and the new ones are lost" with scenarios {
  with_audio(one_long_pause(), () => {
    write_file("labels", old_labels)
    main_host().edit_disk(disk => {
      with Fs, Disk, FileInfo, FileControl = edit disk {
        file_details.chmod("labels", 0o200) catch e { panic("{e}") }
      }
    })

    result = run_command("trim in out {with_labels}")
    expect result.exit_code == 3 and result.stdout == cut_list([(4, 12)])
    expect result.stderr.contains("labels were lost") and read_file("labels") == old_labels
  })
}

test "with no cuts, the labels are empty" with scenarios {
  with_audio(two_pauses(), () => {
    if each(false, true) { write_file("labels", old_labels) }
    result = run_command("trim in out {with_labels} --target 2ms")
    expect result.exit_code == 0 and result.stdout == cut_list([])
    expect read_file("labels") == ""
  })
}

test "labels are written for /dev/null, and for cuts at either end" with scenarios {
  with_audio(plain_wav(1, 11_025, raw(from_runs(".10 z3 .20"))), () => {
    result = run_command("trim in /dev/null {with_labels} --target 0 --minimum 0")
    expect result.exit_code == 0 and result.stdout == cut_list([(0, 10), (13, 33)])
    expect read_file("labels")
      == "0.000000\t0.000000\tremoved 0.000907 s\n0.000272\t0.000272\tremoved 0.001814 s\n"
  })
}

test "if only the labels can't be saved, the audio and the cut list are kept" with scenarios {
  track = each("nowhere/labels", "folder", "denied", "in/x", "out/x", "n".repeat(256))
  with_audio(stereo_wav(two_stereo_pauses()), () => {
    write_file("folder/x", "")
    main_host().edit_disk(disk => { disk.denied = ["denied"] })
    cuts = [(4, 7), (13, 18)]
    result = run_command("trim in out {with_labels} --labels {track}")
    expect result.exit_code == 3 and result.stdout == cut_list(cuts)
    expect result.stderr.starts_with("trimmer: the audio was saved, but the labels were lost: ")
    expect read_file_bytes("out") == stereo_wav(model.without_cuts(two_stereo_pauses(), cuts))
  })
}

test "a disk that only has room for the audio leaves the old labels" with scenarios {
  with_audio(two_pauses(), () => {
    write_file("labels", old_labels)
    trimmed = plain_wav(1, 12_800, raw(from_runs("z2 .4 z3 .4 z2")))
    main_host().edit_disk(disk => { disk.free_bytes = trimmed.size + 10 })
    result = run_command("trim in out {with_labels}")
    expect result.exit_code == 3 and result.stdout == cut_list([(4, 12), (19, 31)])
    expect read_file_bytes("out") == trimmed and read_file("labels") == old_labels
  })
}

test "labels aren't saved unless the audio is" with scenarios {
  (input, output, exit_code) =
    each((two_pauses(), "missing/out", 3), (two_pauses() + [1], "out", 2))
  with_audio(input, () => {
    write_file("labels", old_labels)
    result = run_command("trim in {output} {with_labels}")
    expect result.exit_code == exit_code and result.stdout == ""
    expect read_file("labels") == old_labels
  })
}

test "raw audio has no rate for labels" with scenarios {
  with_audio(raw(from_runs(each("z2 .12 z2", ""))), () => {
    write_file("old", "old")
    expect_refusal(
      "trim in {each("out", "old", "missing/out", "/dev/null")} {with_labels}",
      "raw audio has no rate, so it can't have --labels",
    )
    expect read_file("old") == "old" and read_file("labels") is none
  })
}

test "labels never overwrite the recording or the trimmed audio" with scenarios {
  (track, role) = each(("in", "input"), ("./in", "input"), ("out", "output"), ("./out", "output"))
  with_audio(two_pauses(), () => {
    expect_refusal(
      "trim in out {with_labels} --labels {track}",
      "the labels would overwrite the {role}",
    )
    expect read_file_bytes("in") == two_pauses()
  })
}

test "whatever fails, the labels are the old file or the whole new one" with scenarios {
  with_audio(two_pauses(), () => {
    write_file("labels", old_labels)
    check_all_or_nothing("trim in /dev/null {with_labels}")
  })
}

// What an interrupted save of `out` leaves.
const leftover = ".out.19f79b1921bbcfff.saving~"

fn expect_no_trace(input: [u8], arguments: Str) {
  with_audio(input, () => {
    write_file(leftover, "my only copy")
    write_file("folder/x", "")
    files = main_host().edit_disk(disk => copy disk.files)
    expect run_command("trim {arguments}").exit_code == 2
    expect main_host().edit_disk(disk => copy disk.files) == files

    // That's the right name, since a run that does reach its audio removes it.
    write_file("in", one_pause())
    expect run_command("trim in out {settings}").exit_code == 0 and read_file(leftover) is none
  })
}

test "a WAV that ends anywhere before its first whole frame changes no file" with scenarios {
  wav = riff([chunk("JUNK", "odd"), chunk("fmt ", plain_format(2, 8000)), chunk("data", "LLRR")])
  expect_no_trace(wav[..each(12..wav.size)], "in out {settings}")
}

test "nor does any other input that's refused before its first frame" with scenarios {
  input = each(
    copy "x".bytes,
    copy "fLaC".bytes,
    overwritten(two_pauses(), 0, "RF64"),
    riff([chunk("fmt ", plain_format(1, 8000, 24)), chunk("data", "zzzzzz")]),
    plain_wav(2, 8000, "zz") + chunk("note", "more"),
    plain_wav(2, 8000, []) + [1, 2, 3],
  )

  expect_no_trace(input, "{each("in", "missing", "folder")} out {settings}")
}

test "nor do settings that are refused, even if that depends on the input" with scenarios {
  (input, option) = each(
    (one_pause(), each("--window 1ms", "--target 1ms", "--minimum 1ms", "--labels labels")),
    (two_pauses(), each("--low 20", "--window 999999999ms", "--target 9007199254740992ms")),
    (two_pauses(), "--labels {each("in", "out")}"),
  )

  expect_no_trace(input, "in out {settings} {option}")
}

test "time refuses audio that has no window to measure" with scenarios {
  with_audio(one_pause(), () => {
    expect_refusal("time in --window 31", "the input is shorter than one window")
  })
}

test "time counts a WAV's frames, and refuses one that's cut short" with scenarios {
  wav = plain_wav(2, 8000, one_pause())
  with_audio(wav, () => {
    expect_refusal("time in --window {each("16", "2ms")}", "the input is shorter than one window")
    write_file("in", wav[..wav.size - 4])
    expect_refusal(
      "time in --window 2",
      "\"in\" is cut short: its audio ends early, or partway through a frame",
    )
  })
}
