// The settings and the input that `trim` refuses, and which failure it reports.
import server/scenarios { CommandResult, main_host, read_file_bytes, run_command, write_file }
import ../made_up_wavs { chunk, field, overwritten, plain_format, plain_wav, riff }
import ../main { cut_list, expect_refusal, with_audio }
import ../model { raw }
import ./fixtures {
  finest_lengths, from_runs, one_pause, settings, short_lengths, stereo, stereo_wav,
}

test "the low threshold has to be below the high one" with scenarios {
  with_audio(one_pause(), () => {
    expect_refusal(
      "trim in out {settings} --low {each(20, 21)}",
      "--low has to be below --high (see --help)",
    )
  })
}

test "a number that's out of range is refused" with scenarios {
  with_audio(one_pause(), () => {
    option = each("--window 0", "--low -1", "--high 32769", "--target -1", "--minimum -1")
    result = run_command("trim in out {settings} {option}")
    expect result.exit_code == 2 and result.stderr.contains(option.cut(' ').0)
    expect read_file_bytes("out") is none
  })
}

test "a length that's out of range, or isn't whole milliseconds, is refused" with scenarios {
  with_audio(plain_wav(1, 8000, one_pause()), () => {
    option = each(
      "--window 0ms",
      "--window 4294967297",
      "--window 536870913ms",
      "--window 1.5ms",
      "--window ms",
      "--target=-1ms",
      "--target 1s",
      "--target 72057594037927937",
      "--minimum 9223372036854775807ms",
    )

    result = run_command("trim in out {settings} {option}")
    expect result.exit_code == 2 and result.stderr.contains(option[..8])
    expect result.stdout == "" and read_file_bytes("out") is none
  })
}

test "raw audio has no rate for milliseconds" with scenarios {
  with_audio(one_pause(), () => {
    message = "raw audio has no rate, so its lengths can't be in milliseconds"
    option = each("--window 20ms", "--target 500ms", "--minimum 0ms")
    expect_refusal("trim in {each("out", "missing/out")} {settings} {option}", message)
    expect_refusal("time in --window 1ms", message)
  })
}

test "input that's missing or ends in half a sample is refused" with scenarios {
  with_audio([1, 2, 3], () => {
    expect_refusal("trim x out {settings}", "\"x\": no such file or folder")
    expect_refusal(
      "trim in out {settings}",
      "\"in\" isn't 16-bit audio: it has an odd number of bytes",
    )
  })
}

test "input that's missing isn't taken for a pipe" with scenarios {
  with_audio(one_pause(), () => {
    expect_refusal("trim x in {settings}", "\"x\": no such file or folder")
    expect read_file_bytes("in") == one_pause()
  })
}

test "a WAV that's refused prints no cuts, and leaves the output as it was" with scenarios {
  audio = raw(from_runs("z8 .120 z8"))
  whole = plain_wav(2, 8000, audio)
  (input, message) = each(
    (riff([chunk("fmt ", plain_format(1, 8192, 24)), chunk("data", audio[..84])]), "16-bit"),
    (overwritten(whole, 0, "RF64"), "RF64"),
    (copy whole[..whole.size - 8], "cut short"),
    (overwritten(whole, 40, field(0, 4)) + [1, 2], "cut short"),
    (riff([chunk("data", audio)]), "\"fmt \""),
    (copy whole[..36], "\"data\""),
    (whole + chunk("data", audio), "\"data\""),
    (whole + audio, "more audio"),
  )

  with_audio(input, () => {
    write_file("out", "old")
    result = run_command("trim in {each("out", "missing/out")} {short_lengths}")
    expect result.exit_code == 2 and result.stdout == "" and result.stderr.contains(message)
    expect read_file_bytes("out") == copy "old".bytes
  })
}

test "another format is refused, and isn't taken for raw audio" with scenarios {
  wav = stereo_wav(stereo("z2 .9 z2", ".13"))
  input = each(
    concat(["ID3", [3, 0, 0, 0, 0, 0, 20], List.filled(20, u8(0)), wav]),
    overwritten(wav, 0, "BW64"),
    concat(["fLaC", one_pause()]),
    concat([[0, 0, 0, 20], "ftypM4A ", field(0, 4), "M4A ", ".".repeat(40)]),
  )

  with_audio(input, () => {
    expect_refusal(
      each("trim in out {finest_lengths}", "time in --window 2"),
      "\"in\" is in another format: a WAV or raw 16-bit audio is needed",
    )
  })
}

test "raw audio may begin nearly as another format does" with scenarios {
  with_audio(concat(["IDzzfLaC", raw(from_runs(".12 z2"))]), () => {
    result = run_command("trim in out {finest_lengths}")
    expect result.exit_code == 0 and result.stdout == cut_list([(6, 14)])
  })
}

test "bad input is reported ahead of output that can't be saved" with scenarios {
  with_audio([1, 2, 3], () => {
    expect_refusal("trim x missing/out {settings}", "\"x\": no such file or folder")
    expect_refusal(
      "trim in missing/out {settings}",
      "\"in\" isn't 16-bit audio: it has an odd number of bytes",
    )
  })
}

test "no cut list is printed for audio that couldn't be saved" with scenarios {
  with_audio(one_pause(), () => {
    result = run_command("trim in missing/out {settings}")
    expect result.exit_code == 3 and result.stdout == ""
  })
}

test "an output that may not be looked up is one that couldn't be written" with scenarios {
  with_audio(one_pause(), () => {
    main_host().edit_disk(disk => { disk.denied = ["out"] })
    expect run_command("trim in out {settings}")
      == CommandResult { exit_code: 3, stderr: "trimmer: \"out\": access is denied\n" }
  })
}

test "whatever is wrong with either file, bad input gives 2, and otherwise bad output 3"
    with scenarios {
  too_long = "n".repeat(256)
  input = each("in", "odd", "missing", "folder", "odd/x", "denied-in", "{too_long}-in")
  output = each("out", "missing/x", "other", "in/x", "denied-out", "{too_long}-out")
  with_audio(one_pause(), () => {
    write_file("odd", "odd")
    for folder in ["folder", "other"] { write_file("{folder}/x", "") }
    main_host().edit_disk(disk => { disk.denied = ["denied-in", "denied-out"] })
    result = run_command("trim {input} {output} {settings}")
    if input != "in" {
      expect result.exit_code == 2 and result.stderr.contains("trimmer: \"{input}\"")
    } else if output != "out" {
      expect result.exit_code == 3 and result.stderr.contains("trimmer: \"{output}\"")
    } else {
      expect result.exit_code == 0
    }

    if result.exit_code != 0 {
      expect result.stdout == "" and read_file_bytes("out") is none
    }
  })
}

// The fake disk lists a file that has lost its name under a key that no path can be.
fn named_files() -> Map<Text, List<u8>> {
  var files = main_host().edit_disk(disk => copy disk.files)
  files.retain((name, _) => name[0] != 0)
  files
}

test "a run that fails says why, and changes no file" with scenarios {
  audio = raw(from_runs("z2 .12 z2"))
  two_audios =
    riff([chunk("fmt ", plain_format(1, 12_800)), chunk("data", audio), chunk("data", "zzzzzzzz")])
  (input, arguments, exit_code, message) = each(
    (copy audio, "out --high 12500", 2, "below"),
    (copy audio, "./in", 2, "overwrite"),
    (plain_wav(1, 12_800, audio), "out --labels ./out", 2, "overwrite"),
    (copy audio, "nowhere/out", 3, "nowhere"),
    (audio + ['z'], "nowhere/out", 2, "odd"),
    (two_audios, "old", 2, "chunk"),
  )

  with_audio(input, () => {
    write_file("old", "old")
    files = named_files()
    result = run_command("trim {finest_lengths} in {arguments}")
    expect result.exit_code == exit_code and result.stdout == "" and result.stderr.contains(message)
    expect named_files() == files
  })
}
