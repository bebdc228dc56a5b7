import system
import ./jobs { Job }
import ./made_up_wavs { chunk, plain_wav }
import ./model

with Fs, Disk, FileInfo, FileControl = system.FakeDisk.new()

test "an excerpt is the start of the mono recording, however the episode is stored" {
  job = Job.generate_long(1)
  frames = job.in_stereo(1)
  (input, mono) = each(
    (model.raw(job.samples), copy job.samples),
    (plain_wav(1, 8000, model.raw(job.samples)), copy job.samples),
    (
      plain_wav(2, 8000, model.raw_stereo(frames)) + chunk("note", "odd"),
      model.larger_samples(frames),
    ),
  )

  Fs.files["in"] = input
  length = each(5, 70_001, 1 << 32)
  expect read_excerpt(Source.open("in"), length)
    == Excerpt { samples: mono.first_items(length), frame_count: mono.size }
}
