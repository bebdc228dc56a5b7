# trimmer
Cuts dead air out of a podcast episode, and keeps its natural pauses. It reads and writes raw audio: one channel of signed 16-bit little-endian samples, with no header.

## Running it
This builds the tool, makes up an episode with a two-second pause at 48 kHz, and trims it.

    stet build -o tmp/trimmer
    { seq 20000; head -c 192000 /dev/zero; seq 20000; } > tmp/episode.raw
    tmp/trimmer trim tmp/episode.raw tmp/trimmed.raw \
      --window 960 --low 250 --high 800 --target 24000 --minimum 12000 > tmp/cuts.csv

| Option | Meaning | Above, at 48 kHz |
|-|-|-|
| `--window` | How many samples each measure of loudness (RMS) covers | 20 ms |
| `--low` | A silence begins at a window below this, on a scale of 0 to 32768 | -42 dBFS |
| `--high` | It lasts until a window above this, which has to be higher | -32 dBFS |
| `--target` | How many samples a long silence is shortened toward | 0.5 s |
| `--minimum` | No cut leaves a pause shorter than this | 0.25 s |

The cut list goes to standard output, and a summary to standard error. Each line of the list has a cut's first sample and the first one after it, counting from 0 in the input:

    start,end
    66446,137501

**Set `--low` above the peaks of your background hiss,** and not just its RMS. Cuts go around every sample that's above it, and the summary says how much silence that kept.

To time the two ways of measuring loudness:

    tmp/trimmer time tmp/episode.raw --window 960

On one server core, the running sum was about 190 times as fast as recomputing, at that window. `time` holds the episode in memory, which is 350 MB for an hour at 48 kHz.

`trim` works as it reads. With the settings above, a 12-hour recording (4.1 GB) took 1.6 seconds and under 4 MB of memory, on four cores. That's about as long as the disk took to store the output, and it was 3.7 seconds when the input had to come from the disk too. Memory grows with the window and the target, and by a few bytes for each cut.

The exit code is 2 for bad settings or input, and 3 if output couldn't be written.

## What's proved
For any samples and any settings that the tool accepts, these hold of the code that it runs:
- The running sum equals the recomputed sum of squares, both for every window that's timed, and wherever the search for silences measures a window.
- In the audio that it's given, that search stops at the first window below the low threshold, or above the high one. It skips only windows that don't cross.
- The searches for samples above the low threshold find the first and the last one.
- Those searches are the per-sample loops. They never allocate or free memory, and always finish with no overflow or crash.

The rules for whole silences and cuts are proved of a plain version, which holds the whole episode (`find_silences` and `plan_cuts`). **The tool runs a streaming version, and that the two agree is only tested.** In the plain version:
- Each silence begins at a window below the low threshold, and lasts until the first one above the high threshold or the end of the episode. Every window below the low threshold begins inside a silence.
- Cuts are in order and never overlap, and each lies wholly inside a silence.
- No cut has a sample above the low threshold in it.
- No cut leaves less of a silence than the minimum or the target, and a silence that's no longer than either is left alone.
- A silence with no sample above the low threshold ends up no longer than the target, or the minimum if that's longer.
- Finding silences and planning cuts always finish, with no overflow or crash, short of running out of memory.

## What's only tested
- That the tool finishes, with the plain version's cuts, audio and counts, however the input is divided as it arrives. That's the `tested claim` on `trim_in_pieces`.
- How much is cut from a silence that has noise in it. That's compared with a slow, separate model on generated episodes.
- Reading the audio, passing it between threads, and writing the cut list and the trimmed audio. Those are compared with the model too, and checked on an hour and a day of audio.
- Refusing bad settings, and an output that is the input.
- That a crash or a failing disk leaves the old output file or the whole new one.
- The summary and the timing report.
