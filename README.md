# trimmer
Cuts dead air out of a podcast episode, and keeps its natural pauses. It takes a 16-bit PCM WAV in mono or stereo, and writes a WAV. It also takes and writes raw audio: one channel of signed 16-bit little-endian samples, with no header.

## Running it
This builds the tool, makes up an episode with a two-second pause at 48 kHz, and trims it.

    stet build -o tmp/trimmer
    { seq 20000; head -c 192000 /dev/zero; seq 20000; } > tmp/episode.raw
    tmp/trimmer trim tmp/episode.raw tmp/trimmed.raw \
      --window 960 --low 250 --high 800 --target 24000 --minimum 12000 > tmp/cuts.csv

Lengths count *frames*, and a frame is one sample of each channel. A WAV says its rate, so its lengths may be whole milliseconds too:

    tmp/trimmer trim episode.wav trimmed.wav \
      --window 20ms --low 250 --high 800 --target 500ms --minimum 250ms > cuts.csv

| Option | Meaning | Above, at 48 kHz |
|-|-|-|
| `--window` | How many frames each measure of loudness (RMS) covers | 20 ms |
| `--low` | A silence begins at a window below this, on a scale of 0 to 32768 | -42 dBFS |
| `--high` | It lasts until a window above this, which has to be higher | -32 dBFS |
| `--target` | How many frames a long silence is shortened toward | 0.5 s |
| `--minimum` | No cut leaves a pause shorter than this | 0.25 s |

The cut list goes to standard output, and a summary to standard error. Each line of the list has a cut's first frame and the first one after it, counting from 0 at the input's first frame of audio:

    start,end
    66446,137501

**To find the splices in your audio editor,** add `--labels splices.txt`, and import that file as a label track beside the trimmed WAV. It has a line for each cut, which gives the splice's time in the trimmed audio twice and then the cut's length, in seconds and with tabs between:

    1.384292	1.384292	removed 1.480313 s

The file is saved whole or not at all, once the audio has been. An existing one is only replaced if it's empty, or every line has exactly that form. So if you've added a note to it, the run is refused and changes nothing. If the file can't be read, or becomes something else during the run, it's left alone and the labels are lost. If you only want the labels, use /dev/null as the output. Raw audio has no rate, so it can't have labels.

**Set `--low` above the peaks of your background hiss,** and not just its RMS. Cuts go around every sample that's above it, and the summary says how much silence that kept.

**Soft words keep their pauses.** Speech that stays below `--high` doesn't end a silence. But any window inside a silence whose RMS is above `--low` is a *soft sound*, and it's kept, with half of `--minimum` on each side. The summary counts that with the noise. The tool goes by loudness alone: a breath that's above `--low` counts as a soft sound, and a whisper that never lifts a window above it doesn't.

**Either voice ends a silence.** Stereo is cut by the larger sample of each frame, and both channels lose the same frames.

**A WAV's tags and markers are left out.** The output has the plain header and the audio, and the summary says how many other chunks there were. A WAV is known by its first bytes, and not its name. One that's cut short or may have more audio than it says is refused, and NOTES.md has the details. The trimmed audio has to fit in 4 GiB, which is about six hours of stereo at 48 kHz.

**Other formats are refused,** by `trim` and by `time`. That's input that isn't a WAV, and that begins with `ID3`, `BW64`, `fLaC`, `OggS`, `FORM` or `caff`, or has `ftyp` as its fifth to eighth bytes. Raw audio that happens to begin so is refused too. A WAV that begins with `RF64` or `RIFX` is also refused. Everything else is taken for raw audio, even an MP3 with no tag, so decode it first.

**Audio from a pipe needs a new name.** The input may be a pipe, such as /dev/stdin after a decoder. The tool can't tell where that audio comes from, so it refuses an output file that already exists. Input from an ordinary file, even through `< file`, replaces the output. A decoder that fails partway can't be told from a short recording unless it has given a WAV's size, so check its exit code too.

**A file that takes the output's name during a run is left alone,** if it's the recording that was read, or if the input is a pipe. Then no audio or labels are saved, no cut list is printed, and the exit code is 3. The tool looks once the new audio is on the disk, so it only misses a file that arrives in the last instant before the replacing. The labels have the same limit.

**An interrupted run leaves its audio in a hidden file** beside the output, with a name like `.out.wav.0123456789abcdef.saving~`. It has the trimmed audio so far, except for the last megabyte or so. To rescue it, rename it before you run the tool again:

    mv .out.wav.*.saving~ rescued.wav

A rescued WAV's header gives no size, so trim it once more to get a true one. A run that's refused for its settings, for input that can't be opened, or for anything before the first frame of audio leaves that file as it was. But a run with the same output that reaches its audio may remove it, even if that audio is empty or is refused later.

**A named pipe on another descriptor may wait for a new writer.** That happens with `trim /dev/fd/3 … 3< p` if the first writer wrote nothing and has gone. `trim /dev/stdin … <&3` ends.

To time the two ways of measuring loudness:

    tmp/trimmer time tmp/episode.raw --window 960

On one server core, the running sum was about 190 times as fast as recomputing, at that window. `time` takes the same input and windows as `trim`. It reads all of the episode, but only holds the start, which it measures.

`trim` works as it reads. With the settings above, a 12-hour recording (4.1 GB) took 1.7 seconds and about 4 MB of memory, on four cores. That's about as long as the disk took to store the output, and it was 3.7 seconds when the input had to come from the disk too. A WAV of that size, in mono or stereo, takes about the same time and memory. With /dev/null as the output, where no disk hides the extra work, stereo takes about 1.5 times as long as mono of its size. Memory grows with the window, the target and the minimum, and by a few bytes for each cut. Labels take no more memory, and about a second for every 12 million cuts, or half as long again if they replace as many.

The exit code is 2 for bad settings or input, and 3 if output couldn't be written or is too long for a WAV. If only the labels couldn't be saved, it's 3, but the audio is kept and the cut list is printed.

## What's proved
These hold of the code that the tool runs, for any recording and any settings that it accepts, however the audio is divided as it's read. They assume that nothing changes the recording meanwhile.

**The proofs don't reach the disk.** They cover the audio and the labels that are handed over to be saved. That those arrive whole, and in the right files, is only tested. So is reading the settings from the command line. What's trimmed is proved to be the named input's audio, with the given settings, except for the step that takes the open input to the reader's thread and brings its result back.

**Reading** (src/wav_rules.stet has the rules):
- A WAV's audio is the whole of its `data` chunk and nothing else. If that chunk states no size, the audio runs to the end of the input.
- Its rate and channels are those of the first `fmt ` chunk, which comes before the audio.
- A WAV is only trimmed if its audio is whole frames, and only whole chunks follow it, with no second `data` chunk.
- If anything else is trimmed, it has none of the beginnings listed above, and all of it is taken as raw audio. Input that isn't a WAV and has none of them is never refused for how it begins.
- A length in milliseconds becomes the fewest frames that last as long.

**Silences and cuts** (src/rules.stet has the rules). For stereo, they're about the mono recording that has the larger sample of each frame:
- Each silence begins at a window below the low threshold, and lasts until the first one above the high threshold or the end of the episode. Every window below the low threshold begins inside a silence.
- Cuts are in order and never overlap, and each lies wholly inside a silence.
- No cut has a sample above the low threshold in it, in either channel.
- No cut leaves less of a silence than the minimum or the target, and a silence that's no longer than either is left alone. That counts all that's left of the silence, including any noises and soft sounds in it.
- No part of a soft sound is cut.
- Soft sounds divide a silence into pauses. No cut leaves less of one than the minimum, and one that's no longer than that is left whole. That counts any lone peaks in the pause.
- A silence with no sample above the low threshold ends up no longer than the target, or the minimum if that's longer.
- A silence keeps half of the target at each end, or half of the minimum if that's longer. It also keeps each sample above the low threshold, and each soft sound with half of the minimum on each side.
- Of what remains, exactly the stretches that last at least a window are cut. But if less than a window lies between the two ends, that's cut whole, unless some of it has to be kept.
- The cuts, the audio and the counts are the same as if the whole episode had been read at once.

**The output:**
- The audio that's handed over to be saved is all of the recording's frames less exactly the cuts, so the channels stay in step.
- A WAV's header is the plain one, with the input's rate and channels and the true sizes of that audio. It's written at the start of the new file before that replaces the output.
- A pipe or a file of 4 MiB or more is normally saved on threads, with a queue between them. All of the audio goes into the queue in order, and what comes out is written in order. If a write or a sync fails there, the output isn't replaced. The queue itself is only tested.
- No save begins until a whole frame of audio has been read, or the audio has been found to be empty, and nothing but a save changes a file.
- If `trim` exits with 0, it has printed exactly those cuts, after the save succeeded.
- The save doesn't begin if the output is the input, or if the input is a pipe and the output is an existing file.
- Once the audio is on the disk, any output but /dev/null is looked up again. The save doesn't succeed unless the name is free, or the input was an ordinary file and this is another one. On threads, the output isn't replaced until that's known. On one thread, that's only tested.

**Labels** (src/labels.stet has the rules):
- There's one label for each cut, in order, and nothing else. It gives how long the trimmed audio lasts before the splice, and the cut's length. Both are at the WAV's rate, and rounded to the nearest microsecond, with halves going up.
- Their save only begins once the audio's has succeeded, and `trim` doesn't exit with 0 unless both have.
- Their save doesn't begin if their file is the input.
- Two more checks have to pass. Before the save, their file mustn't be the output. Once the new labels are on the disk, it has to be missing or empty, or hold only the tool's labels. Whether those checks give the right answers is only tested, and so is that a save which fails one leaves the file alone.

**Loudness:**
- The running sum equals the recomputed sum of squares, both for every window that's timed, and wherever the search for silences or soft sounds measures a window.
- The per-sample loops, which search for a quiet or a loud window, for soft sounds and for samples above the low threshold, and which pick each frame's larger sample, never allocate or free memory.

**Crashes,** short of running out of memory:
- Planning the cuts for each piece of audio always finishes, with no overflow or crash.
- In the rest of the tool's own code, no index, sum or conversion can fail, apart from a few counters that go up by one and would have to pass 2^63. That leaves out Stet's libraries, and the checks below.

## What's checked on every run
- On threads, as many bytes were written as the header and the audio outside the cuts have. If not, the tool stops with a panic before it replaces the output.
- The threads hand over their work as expected, and each save gives a result. These are the other `panic` calls in pipeline.stet and saving.stet.
- Audio that's to have labels comes back from its save with a rate. That's the `panic` in main.stet.

## What's only tested
- That a valid job is accepted, and that the whole run finishes.
- That the audio reaches the output file, and no other: through the queue between the threads, in whatever order they run, or through the save on one thread.
- That the proved rules are the intended ones. The audio and the cut list are compared with a slow, separate model, at any thresholds, with windows of up to 1,000 samples, and on episodes that take several reads. They're also checked with a window that's longer than a read, on an hour and a day of audio, on an hour of soft words, and on an hour of stereo.
- That the labels reach their file, and match the model's, and that a run with labels gives the same audio and cut list as one without. A million labels are checked with the built tool.
- That the audio and the cut list are kept when only the labels are lost.
- Refusing bad settings and input, and which exit code a failure gets. That includes labels for raw audio, the last 12 bytes of an extensible format's id, `fmt ` chunks that disagree, and silence or a second WAV after the audio.
- That the longest WAV is saved, and that one frame more leaves the output as it was. That's slow/largest_wav.sh, which is run by hand.
- That what a killed run leaves of a WAV can be trimmed, and that each early refusal comes before the save, and so leaves it alone.
- That a pipe which is standard input is recognized, and ends even if its writer went before the run began.
- Recognizing the input under another name, and refusing the other runs that would damage it or lose the cut list: those whose input is an unfinished save, or whose standard output is one of the files.
- That a crash or a failing disk leaves the old output file or the whole new one, and the same for the labels.
- How much audio is held in memory.
- The summary's wording, its count of other chunks, and how `time` reads its input and reports.
