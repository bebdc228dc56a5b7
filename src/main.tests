// Runs the real main on a simulated machine. The tests in commands/ use this, a subject to a file.
import server/scenarios { CommandResult, read_file_bytes, run_command, write_file }
import ./commands/fixtures { one_pause, settings }
import ./model { episode, raw }

// Runs a test's commands on a machine whose file `in` has this audio.
pub fn with_audio(audio: [u8], scene: fn()) {
  scenarios.run(main, autostart: false, () => {
    write_file("in", audio)
    scene()
  })
}

pub fn expect_refusal(arguments: Str, message: Str) {
  result = run_command(arguments)
  expect result.exit_code == 2 and result.stdout == ""
  expect result.stderr.lines().first() == "trimmer: {message}"
  expect read_file_bytes("out") is none
}

pub fn cut_list(cuts: [(Int, Int)]) -> Text {
  "start,end\n" + cuts.map(((from, to)) => "{from},{to}\n").join("")
}

test "trim saves the audio, and prints the cut list and a summary" with scenarios {
  with_audio(one_pause(), () => {
    expect run_command("trim in out {settings}") == CommandResult {
      stdout: "start,end\n8,19\n",
      stderr: "found 1 silence, made 1 cut, removed 11 of 30 samples\n",
    }

    expect read_file_bytes("out") == raw(episode([(:speech, 5), (:hiss, 9), (:speech, 5)]))
    expect read_file_bytes("in") == one_pause()
  })
}
