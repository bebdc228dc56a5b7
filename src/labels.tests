import io
import system
import ./model
import ./saving { save_track }

with Fs, Disk, FileInfo, FileControl = system.FakeDisk.new()

fn track_of(cuts: [(Int, Int)], rate: Rate) -> Text {
  var list = CutList.new()
  for (start, end) in cuts { list.add(Span { start, end }) }
  save_track("labels", list, rate)
  io.read_text("labels")
}

test "seconds have six decimals, and are rounded to the nearest with halves going up" {
  expect seconds_text(0, 8000) == "0.000000"
  expect seconds_text(1, 3) == "0.333333" and seconds_text(2, 3) == "0.666667"
  expect seconds_text(4, 12_800) == "0.000313" and seconds_text(12, 12_800) == "0.000938"
  expect seconds_text(1, 2_000_000) == "0.000001" and seconds_text(1, 2_000_001) == "0.000000"
}

test "rounding carries into the whole seconds" {
  expect seconds_text(19_999_999, 2_000_000) == "10.000000"
}

test "the longest cut is exact at the lowest rate and the highest" {
  expect seconds_text(1 << 56, 1) == "72057594037927936.000000"
  expect seconds_text(1 << 56, 0xffff_ffff) == "16777216.003906"
}

test "a splice comes after the frames that are left before its cut" {
  expect track_of([(4, 12), (19, 31)], 12_800)
    == "0.000313\t0.000313\tremoved 0.000625 s\n0.000859\t0.000859\tremoved 0.000938 s\n"
}

test "with no cuts, an old track is emptied" {
  _ = track_of([(4, 12)], 8000)
  expect track_of([], 8000) == ""
}

test "a track matches the model, at any rate" (steps: List<(model.Repeats, u8)>, rate: Rate) {
  var cuts = List<(Int, Int)>(), end = 0
  for (size, gap) in steps {
    start = end + gap
    end = start + size
    cuts.push((start, end))
    end += 1
  }

  expect track_of(cuts, rate) == model.labels_of(cuts, rate)
}

test "any track that's saved is known for one" {
  _ = track_of(each([], [(4, 12), (19, 31)], [(1 << 55, 1 << 56)]), each(1, 48_000))
  expect is_track("labels")
}

test "audio and other text aren't taken for a track" {
  io.save("labels", each("RIFF", "\0\0\0\0", "zz..zz", "\t\t\t\t", "1\t1\t1\n", "\n"))
  expect not is_track("labels")
}

test "after any one edit, a track is only taken for one if the tool could have written each line" {
  track = "0.000313\t0.000313\tremoved 0.000625 s\n12.500000\t12.500000\tremoved 10.000000 s\n"
  at = each(0..=track.size)
  rest = track[min(at + each(0, 1, track.size), track.size)..]
  edited =
    track[..at] + each("", "0", "7", ".", "-", "+", "e", " ", "\t", "\r", "\n", "\u{feff}") + rest
  io.save("labels", edited)
  expect is_track("labels") == model.is_track(edited)
}

test "a time is only the tool's if it's spelled as the tool would" {
  time = each("1", "1.5", "1.5000000", "01.500000", ".500000", "+1.500000", "-1.500000", "1,500000")
  io.save("labels", "{time}\t{time}\tremoved 1.500000 s\n")
  expect not is_track("labels")
}

test "a note is found however many labels come before it" {
  io.save("labels", "9.000000\t9.000000\tremoved 10.000000 s\n".repeat(5000) + "a note\n")
  expect not is_track("labels")
}
