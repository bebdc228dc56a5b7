// What `trim` makes of a WAV.
import server/scenarios { CommandResult, read_file, read_file_bytes, run_command }
import ../jobs { Job }
import ../made_up_wavs {
  chunk, extensible_format, field, overwritten, plain_format, plain_wav, riff,
}
import ../main { cut_list, with_audio }
import ../model { raw }
import ./fixtures { from_runs, levels, short_lengths, stereo, stereo_wav }

test "a WAV gets a true header, and its other chunks are left out" with scenarios {
  input = riff([
    chunk("fmt ", plain_format(1, 11_025)),
    chunk("JUNK", ".".repeat(41)),
    chunk("data", raw(from_runs("z4 .20 z4"))),
    chunk("note", ".".repeat(120)),
  ])

  with_audio(input, () => {
    expect run_command("trim in out {short_lengths}") == CommandResult {
      stdout: "start,end\n8,19\n",
      stderr: "found 1 silence, made 1 cut, removed 11 of 28 frames\nleft out 2 other chunks\n",
    }

    expect read_file_bytes("out") == plain_wav(1, 11_025, raw(from_runs("z4 .9 z4")))
  })
}

test "either voice ends a silence, and a trimmed WAV can be trimmed again" with scenarios {
  frames = stereo("z4 .59 z4", ".16 11 .12 z14 .24")
  with_audio(stereo_wav(frames), () => {
    cuts = [(8, 16), (17, 24), (47, 58)]
    expect run_command("trim in out {short_lengths}").stdout == cut_list(cuts)
    left = model.without_cuts(frames, cuts)
    expect read_file_bytes("out") == stereo_wav(left)

    more_cuts = [(6, 8), (9, 11), (30, 34)]
    expect run_command("trim out again {short_lengths} --target 4 --minimum 4") == CommandResult {
      stdout: cut_list(more_cuts),
      stderr: "found 2 silences, made 3 cuts, removed 8 of 41 frames\n"
        + "kept 1 more frame of silence for noise that peaks above --low\n",
    }

    expect read_file_bytes("again") == stereo_wav(model.without_cuts(left, more_cuts))
  })
}

test "opposite channels don't cancel" with scenarios {
  input = stereo_wav(List.filled(40, (i16(30_000), i16(-30_000))))
  with_audio(input, () => {
    expect run_command("trim in out {short_lengths}").stdout == "start,end\n"
    expect read_file_bytes("out") == input
  })
}

test "a WAV may be trimmed to nothing" with scenarios {
  with_audio(stereo_wav(stereo(".9", ".9")), () => {
    expect run_command("trim in out {short_lengths} --target 0 --minimum 0").stdout
      == cut_list([(0, 9)])
    expect read_file_bytes("out") == stereo_wav([])
  })
}

test "lengths may be in milliseconds, at the WAV's rate" with scenarios {
  frames = stereo("z16 .104 z16", "z16 .48 A8 .64")
  no_sizes = overwritten(overwritten(stereo_wav(frames), 4, field(0, 4)), 40, field(0, 4))
  with_audio(no_sizes, () => {
    cuts = [(24, 53), (83, 107)]
    result = run_command("trim in out --window 1ms {levels} --target 2ms --minimum 1ms")
    expect result.exit_code == 0 and result.stdout == cut_list(cuts)
    expect read_file_bytes("out") == stereo_wav(model.without_cuts(frames, cuts))
  })
}

test "milliseconds are rounded up to whole frames" with scenarios {
  samples = from_runs("z10 .23 z10 .24 z10 .50 z10")
  with_audio(plain_wav(1, 11_025, raw(samples)), () => {
    result = run_command("trim in out --window 2 {levels} --target 0 --minimum 2ms")
    expect result.exit_code == 0 and result.stdout == cut_list([(88, 114)])
    expect read_file_bytes("out")
      == plain_wav(1, 11_025, raw(model.without_cuts(samples, [(88, 114)])))
  })
}

fn expect_model_wav(job: Job, seed: u64) {
  cuts = job.expected_cuts()
  frames = job.in_stereo(seed)
  (channels, audio, kept) = each(
    (1, raw(job.samples), raw(model.without_cuts(job.samples, cuts))),
    (2, model.raw_stereo(frames), model.raw_stereo(model.without_cuts(frames, cuts))),
  )

  format = chunk("fmt ", extensible_format(channels, 44_100))
  with_audio(riff([format, chunk("data", audio), chunk("LIST", "odd")]), () => {
    result = run_command("trim in out {job.options()}")
    expect result.exit_code == 0 and result.stdout == cut_list(cuts)
    expect read_file_bytes("out") == plain_wav(channels, 44_100, kept)

    // Labels change nothing else.
    expect run_command("trim in again {job.options()} --labels labels") == result
    expect read_file_bytes("again") == read_file_bytes("out")
    expect read_file("labels") == model.labels_of(cuts, 44_100)
  })
}

test "a WAV's outputs match the model" (seed: u64) with scenarios {
  expect_model_wav(Job.generate(seed), seed)
}

test "a WAV's outputs match the model on an episode that takes several reads" with scenarios {
  seed = u64(each(1..4))
  expect_model_wav(Job.generate_long(seed), seed)
}
