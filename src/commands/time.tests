// What `time` refuses. test/run.sh checks its timings, which need a real clock.
import server/scenarios { write_file }
import ../made_up_wavs { plain_wav }
import ../main { expect_refusal, with_audio }
import ./fixtures { one_pause }

test "time refuses audio that has no window to measure" with scenarios {
  with_audio(one_pause(), () => {
    expect_refusal("time in --window 31", "the input is shorter than one window")
  })
}

test "time counts a WAV's frames, and refuses one that's cut short" with scenarios {
  wav = plain_wav(2, 8000, one_pause())
  with_audio(wav, () => {
    expect_refusal("time in --window {each("16", "2ms")}", "the input is shorter than one window")
    write_file("in", wav[..wav.size - 4])
    expect_refusal(
      "time in --window 2",
      "\"in\" is cut short: its audio ends early, or partway through a frame",
    )
  })
}
