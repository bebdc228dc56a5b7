// What `trim` cuts from raw audio, and what its summary says.
import server/scenarios { read_file_bytes, run_command }
import ../jobs { Job }
import ../main { cut_list, with_audio }
import ../model { Repeats, Short, Sound, episode, raw }
import ./fixtures { from_runs, settings, short_lengths }

// Checks both results of trimming raw audio: the cut list, and the audio that's left.
fn expect_cuts(samples: [i16], options: Str, cuts: [(Int, Int)]) {
  with_audio(raw(samples), () => {
    result = run_command("trim in out {options}")
    expect result.exit_code == 0
    expect result.stdout == cut_list(cuts)
    expect read_file_bytes("out") == raw(model.without_cuts(samples, cuts))
  })
}

test "a short pause between soft words is left whole" with scenarios {
  expect_cuts(from_runs("z4 .20 A3 .5 A3 .20 z4"), short_lengths, [(8, 20), (39, 50)])
}

test "the extra sample of an odd minimum goes before a soft word" with scenarios {
  expect_cuts(from_runs("z4 .20 A3 .20 A3 .20 z4"), "{short_lengths} --minimum 5", [
    (8, 20),
    (30, 43),
    (53, 65),
  ])
}

test "a soft word in a kept end has its pause too" with scenarios {
  expect_cuts(from_runs("z4 .2 A2 .20 A2 .9 A2 .20"), short_lengths, [(12, 24), (45, 57)])
}

test "a lone peak of hiss doesn't hold dead air open" with scenarios {
  expect_cuts(from_runs("z4 .15 11 .15 z4"), short_lengths, [(8, 19), (20, 30)])
}

test "a window that runs past the silence isn't a soft sound" with scenarios {
  expect_cuts(from_runs("z4 .20 A1 z4"), "{short_lengths} --target 6", [(7, 21)])
}

test "a level that equals a threshold hasn't crossed it" with scenarios {
  expect_cuts(
    from_runs("z2 .10 z2 !8 .6 A6 !10 z2"),
    "--window 2 --low 11822 --high 16705 --target 4 --minimum 2",
    [(16, 26), (36, 41)],
  )
}

test "an empty episode stays empty" with scenarios {
  with_audio([], () => {
    expect run_command("trim in out {settings}").stdout == "start,end\n"
    expect read_file_bytes("out") == raw([])
  })
}

test "both outputs match the model" (
  sounds: List<(Sound, Repeats)>,
  window: Short,
  target: Short,
  minimum: Short,
) with scenarios {
  job = Job { window, thresholds: model.Thresholds {}, target, minimum, samples: episode(sounds) }
  expect_cuts(job.samples, job.options(), job.expected_cuts())
}

test "both outputs match the model at any thresholds, and with long windows" (seed: u64)
    with scenarios {
  job = Job.generate(seed)
  expect_cuts(job.samples, job.options(), job.expected_cuts())
}

test "both outputs match the model on an episode that takes several reads" (seed: u64)
    with scenarios {
  job = Job.generate_long(seed)
  expect_cuts(job.samples, job.options(), job.expected_cuts())
}

test "a window and a target may each be longer than a read" with scenarios {
  speech = List.filled(50_000, i16(30_000))
  with_audio(raw(speech + List.filled(300_000, i16(-3)) + speech), () => {
    result = run_command("trim in out {settings} --window 40000 --target 100000")

    // One sample of this speech makes a window loud, so the silence is 50,000 to 310,001.
    expect result.stdout == "start,end\n100000,260001\n"
    expect read_file_bytes("out") == raw(speech + List.filled(139_999, i16(-3)) + speech)
  })
}

test "the summary says when noise kept a silence long" with scenarios {
  with_audio(raw(episode([(:zero, 10), (:above_low, 3), (:zero, 10)])), () => {
    expect run_command("trim in out {settings}").stderr.lines() == [
      "found 1 silence, made 2 cuts, removed 14 of 23 samples",
      "kept 3 more samples of silence for noise that peaks above --low",
    ]
  })
}

test "the summary counts a soft sound and its pauses with the noise" with scenarios {
  with_audio(raw(episode([(:zero, 20), (:noise, 3), (:zero, 20)])), () => {
    expect run_command("trim in out {settings}").stderr.lines() == [
      "found 1 silence, made 2 cuts, removed 26 of 43 samples",
      "kept 11 more samples of silence for noise that peaks above --low",
    ]
  })
}
