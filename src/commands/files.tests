// That `trim` loses no file: the recording, the old output, or what an interrupted run left.
import server/scenarios {
  check_all_or_nothing, main_host, read_file, read_file_bytes, remove_file, run_command, write_file,
}
import ../intruders { at_each_operation, stages }
import ../made_up_wavs { chunk, overwritten, plain_format, plain_wav, riff }
import ../main { expect_refusal, with_audio }
import ./fixtures { one_long_pause, one_pause, settings, two_pauses, with_labels }

test "the recording is never overwritten" with scenarios {
  with_audio(one_pause(), () => {
    expect_refusal(
      "trim in {each("in", "./in")} {settings}",
      "the output would overwrite the input",
    )
    expect read_file_bytes("in") == one_pause()
  })
}

test "nor is it once it's been renamed to the output, at any point in the run" with scenarios {
  had_output = each(false, true)
  with_audio([], () => {
    endings = at_each_operation("trim in out {with_labels}", "out", :rename_input, () => {
      write_file("in", one_long_pause())
      if had_output { write_file("out", "old") } else { remove_file("out") }
      remove_file("labels")
    })

    // At first there's no input. After the last look come only the library's sync and its rename.
    expect endings.count(ending => ending is none) == 2
    expect stages(endings)[..3] == [2, 3, none]
    for ending in endings {
      if ending is some(result) and result.exit_code == 3 and result.stdout == "" {
        expect result.stderr.contains("exists")
      }
    }
  })
}

test "a recording may be renamed to anything else once it's open" with scenarios {
  with_audio([], () => {
    endings = at_each_operation("trim in out {with_labels}", "done", :rename_input, () => {
      write_file("in", one_long_pause())
      for name in ["out", "labels"] { remove_file(name) }
    })

    expect stages(endings) == [2, 0]
  })
}

test "whatever fails, the output is the old file or the whole new one" with scenarios {
  with_audio(one_pause(), () => {
    write_file("out", "old")
    check_all_or_nothing("trim in out {settings}")
  })
}

test "whatever fails, a WAV is the old file or the whole new one" with scenarios {
  with_audio(plain_wav(2, 8000, one_pause()), () => {
    write_file("out", "old")
    check_all_or_nothing("trim in out {settings}")
  })
}

// What an interrupted save of `out` leaves.
const leftover = ".out.19f79b1921bbcfff.saving~"

fn expect_no_trace(input: [u8], arguments: Str) {
  with_audio(input, () => {
    write_file(leftover, "my only copy")
    write_file("folder/x", "")
    files = main_host().edit_disk(disk => copy disk.files)
    expect run_command("trim {arguments}").exit_code == 2
    expect main_host().edit_disk(disk => copy disk.files) == files

    // That's the right name, since a run that does reach its audio removes it.
    write_file("in", one_pause())
    expect run_command("trim in out {settings}").exit_code == 0 and read_file(leftover) is none
  })
}

test "a WAV that ends anywhere before its first whole frame changes no file" with scenarios {
  wav = riff([chunk("JUNK", "odd"), chunk("fmt ", plain_format(2, 8000)), chunk("data", "LLRR")])
  expect_no_trace(wav[..each(12..wav.size)], "in out {settings}")
}

test "nor does any other input that's refused before its first frame" with scenarios {
  input = each(
    copy "x".bytes,
    copy "fLaC".bytes,
    overwritten(two_pauses(), 0, "RF64"),
    riff([chunk("fmt ", plain_format(1, 8000, 24)), chunk("data", "zzzzzz")]),
    plain_wav(2, 8000, "zz") + chunk("note", "more"),
    plain_wav(2, 8000, []) + [1, 2, 3],
  )

  expect_no_trace(input, "{each("in", "missing", "folder")} out {settings}")
}

test "nor do settings that are refused, even if that depends on the input" with scenarios {
  (input, option) = each(
    (one_pause(), each("--window 1ms", "--target 1ms", "--minimum 1ms", "--labels labels")),
    (two_pauses(), each("--low 20", "--window 999999999ms", "--target 9007199254740992ms")),
    (two_pauses(), "--labels {each("in", "out")}"),
  )

  expect_no_trace(input, "in out {settings} {option}")
}
