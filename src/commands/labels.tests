// What `trim --labels` writes, and which files it may replace.
import file_details
import server/scenarios {
  check_all_or_nothing, main_host, read_file, read_file_bytes, remove_file, run_command, write_file,
}
import ../intruders { at_each_operation, stages }
import ../made_up_wavs { plain_wav }
import ../main { cut_list, expect_refusal, with_audio }
import ../model { Frame, raw }
import ./fixtures {
  finest_lengths, from_runs, one_long_pause, stereo, stereo_wav, two_pauses, with_labels,
}

const old_labels = "9.000000\t9.000000\tremoved 10.000000 s\n".repeat(3)
const labels_exist = "the --labels file already exists, and holds more than this tool's labels"

fn two_stereo_pauses() -> List<Frame> { stereo("z2 .7 z2 .9 z1", ".20 z1") }

test "each splice gets a label, at its time in the trimmed audio" with scenarios {
  with_audio(stereo_wav(two_stereo_pauses()), () => {
    result = run_command("trim in out {with_labels}")
    expect result.exit_code == 0 and result.stdout == cut_list([(4, 7), (13, 18)])
    expect read_file("labels")
      == "0.000500\t0.000500\tremoved 0.000375 s\n0.001250\t0.001250\tremoved 0.000625 s\n"
  })
}

test "old labels are replaced, and halves of a microsecond go up" with scenarios {
  with_audio(two_pauses(), () => {
    write_file("labels", old_labels)
    result = run_command("trim in out {with_labels}")
    expect result.exit_code == 0 and result.stdout == cut_list([(4, 12), (19, 31)])
    expect read_file("labels")
      == "0.000313\t0.000313\tremoved 0.000625 s\n0.000859\t0.000859\tremoved 0.000938 s\n"
  })
}

test "with no cuts, the labels are empty" with scenarios {
  with_audio(two_pauses(), () => {
    if each(false, true) { write_file("labels", old_labels) }
    result = run_command("trim in out {with_labels} --target 2ms")
    expect result.exit_code == 0 and result.stdout == cut_list([])
    expect read_file("labels") == ""
  })
}

test "labels are written for /dev/null, and for cuts at either end" with scenarios {
  with_audio(plain_wav(1, 11_025, raw(from_runs(".10 z3 .20"))), () => {
    result = run_command("trim in /dev/null {with_labels} --target 0 --minimum 0")
    expect result.exit_code == 0 and result.stdout == cut_list([(0, 10), (13, 33)])
    expect read_file("labels")
      == "0.000000\t0.000000\tremoved 0.000907 s\n0.000272\t0.000272\tremoved 0.001814 s\n"
  })
}

test "raw audio has no rate for labels" with scenarios {
  with_audio(raw(from_runs(each("z2 .12 z2", ""))), () => {
    write_file("old", "old")
    expect_refusal(
      "trim in {each("out", "old", "missing/out", "/dev/null")} {with_labels}",
      "raw audio has no rate, so it can't have --labels",
    )
    expect read_file("old") == "old" and read_file("labels") is none
  })
}

test "labels never overwrite the recording or the trimmed audio" with scenarios {
  (track, role) = each(("in", "input"), ("./in", "input"), ("out", "output"), ("./out", "output"))
  with_audio(two_pauses(), () => {
    expect_refusal(
      "trim in out {with_labels} --labels {track}",
      "the labels would overwrite the {role}",
    )
    expect read_file_bytes("in") == two_pauses()
  })
}

test "labels don't replace another recording" with scenarios {
  with_audio(one_long_pause(), () => {
    write_file("labels", plain_wav(1, 12_800, raw(from_runs("z3 .9 z2 .7 z1"))))
    expect_refusal("trim in out {with_labels}", labels_exist)
    result = run_command("trim labels /dev/null {finest_lengths}")
    expect result.exit_code == 0 and result.stdout == cut_list([(5, 10), (16, 19)])
  })
}

test "labels don't replace a track of my own, or a note below the tool's" with scenarios {
  mine = each(
    "12.500000\t12.500000\tremoved a cough here\n",
    "0.000313\t0.000313\tremoved 0.000625 s\n12.500000\t12.500000\tremoved 10.000000 s\n"
      + "15.000000\t15.000000\tcheck this laugh\n",
  )

  with_audio(one_long_pause(), () => {
    write_file("labels", mine)
    expect_refusal("trim in out {with_labels}", labels_exist)
    expect read_file("labels") == mine
  })
}

test "a file that becomes mine during the run isn't replaced by labels" with scenarios {
  had_labels = each(false, true)
  with_audio(one_long_pause(), () => {
    endings = at_each_operation("trim in out {with_labels}", "labels", :save_note, () => {
      if had_labels { write_file("labels", old_labels) } else { remove_file("labels") }
      remove_file("out")
    })

    // At first it's refused, and then the labels are lost. After the last look come only the
    // library's sync and its rename.
    expect endings.count(ending => ending is none) == 2
    expect stages(endings) == [2, 3, none, 0]
    for ending in endings {
      if ending is some(result) and result.exit_code == 3 {
        expect result.stdout == cut_list([(4, 12)]) and result.stderr.contains("labels were lost")
      }
    }
  })
}

test "labels that can't be read are left, and the new ones are lost" with scenarios {
  with_audio(one_long_pause(), () => {
    write_file("labels", old_labels)
    main_host().edit_disk(disk => {
      with Fs, Disk, FileInfo, FileControl = edit disk {
        file_details.chmod("labels", 0o200) catch e { panic("{e}") }
      }
    })

    result = run_command("trim in out {with_labels}")
    expect result.exit_code == 3 and result.stdout == cut_list([(4, 12)])
    expect result.stderr.contains("labels were lost") and read_file("labels") == old_labels
  })
}

test "if only the labels can't be saved, the audio and the cut list are kept" with scenarios {
  track = each("nowhere/labels", "folder", "denied", "in/x", "out/x", "n".repeat(256))
  with_audio(stereo_wav(two_stereo_pauses()), () => {
    write_file("folder/x", "")
    main_host().edit_disk(disk => { disk.denied = ["denied"] })
    cuts = [(4, 7), (13, 18)]
    result = run_command("trim in out {with_labels} --labels {track}")
    expect result.exit_code == 3 and result.stdout == cut_list(cuts)
    expect result.stderr.starts_with("trimmer: the audio was saved, but the labels were lost: ")
    expect read_file_bytes("out") == stereo_wav(model.without_cuts(two_stereo_pauses(), cuts))
  })
}

test "a disk that only has room for the audio leaves the old labels" with scenarios {
  with_audio(two_pauses(), () => {
    write_file("labels", old_labels)
    trimmed = plain_wav(1, 12_800, raw(from_runs("z2 .4 z3 .4 z2")))
    main_host().edit_disk(disk => { disk.free_bytes = trimmed.size + 10 })
    result = run_command("trim in out {with_labels}")
    expect result.exit_code == 3 and result.stdout == cut_list([(4, 12), (19, 31)])
    expect read_file_bytes("out") == trimmed and read_file("labels") == old_labels
  })
}

test "labels aren't saved unless the audio is" with scenarios {
  (input, output, exit_code) =
    each((two_pauses(), "missing/out", 3), (two_pauses() + [1], "out", 2))
  with_audio(input, () => {
    write_file("labels", old_labels)
    result = run_command("trim in {output} {with_labels}")
    expect result.exit_code == exit_code and result.stdout == ""
    expect read_file("labels") == old_labels
  })
}

test "whatever fails, the labels are the old file or the whole new one" with scenarios {
  with_audio(two_pauses(), () => {
    write_file("labels", old_labels)
    check_all_or_nothing("trim in /dev/null {with_labels}")
  })
}
