import file_details
import system

with Fs, Disk, FileInfo, FileControl = system.FakeDisk.new()

test "labels may replace a file of their own, or take a new name" {
  for name in ["in", "out"] { Fs.files[name] = [1, 2] }
  Fs.files["old"] = []
  expect check_label_file("in", each("out", "new"), each("old", "labels", "new/labels")) succeeds
}

test "labels may not replace the input, under any name" {
  Fs.files["in"] = [1, 2]
  file_details.make_symlink("in", "link")
  expect check_label_file("in", "out", each("in", "./in", "link")) fails :labels_on_input
}

test "labels may not replace the output, under any name" {
  for name in ["in", "out"] { Fs.files[name] = [1, 2] }
  file_details.make_symlink("out", "link")
  expect check_label_file(
    "in",
    each("out", "link"),
    each("out", "./out", "link"),
  ) fails :labels_on_output
}

test "nor may they take the name of an output that's yet to be made" {
  Fs.files["in"] = [1, 2]
  io.make_folders("folder")
  file_details.make_symlink("folder", "link")
  expect check_label_file(
    "in",
    "folder/out",
    each("folder/out", "./folder/out", "link/out"),
  ) fails :labels_on_output
}

test "with any input, labels only replace labels" {
  Fs.files["in"] = [1, 2]
  file_details.make_pipe("pipe", 0o600)
  io.save("recording", "RIFF")
  io.save("old", each("", "9.000000\t9.000000\tremoved 10.000000 s\n"))
  input: Path = each("in", "pipe")
  expect check_label_file(input, "out", "recording") fails :labels_on_other
  expect check_label_file(input, "out", each("old", "new")) succeeds
}
