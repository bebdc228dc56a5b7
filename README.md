# trimmer
This tool cuts dead air out of a podcast episode, and keeps its natural pauses. It reads a 16-bit PCM WAV in mono or stereo, saves a shorter one, and lists its cuts.

Use it on recordings that you already have. Live audio from a pipe can be lost, because a run that fails throws away what it has read.

## Try it
From this folder, build the tool, and make up a WAV with two seconds of silence between two loud noises.

    stet build -o tmp/trimmer
    {
      printf 'RIFF\340@\6\0WAVEfmt \20\0\0\0\1\0\1\0\200\273\0\0\0w\1\0\2\0\20\0data\274@\6\0'
      seq 20000; head -c 192000 /dev/zero; seq 20000
    } > tmp/episode.wav

Then shorten the silence to about half a second.

    tmp/trimmer trim tmp/episode.wav tmp/trimmed.wav \
      --window 20ms --low 250 --high 800 --target 500ms --minimum 250ms

The tool saves tmp/trimmed.wav, replacing any file of that name. It prints the cut list to standard output, and a summary to standard error.

    start,end
    66446,137501
    found 1 silence, made 1 cut, removed 71,055 of 204,894 frames

A *frame* is one sample of each channel. Each line of the list gives a cut's first frame and the first one after it, counting from 0.

## Choosing the settings
You have to give all five. A length is a number of frames, or of whole milliseconds. Loudness is measured as RMS, on a scale of 0 to 32768.

| Option | Meaning |
|-|-|
| `--window` | Loudness is measured over windows of this length. |
| `--low` | A silence begins at a window that's quieter than this. |
| `--high` | The silence lasts until a window that's louder than this, which has to be above `--low`. |
| `--target` | A long silence is shortened toward this length. |
| `--minimum` | No cut leaves a pause shorter than this, even if the target is shorter. |

**Set `--low` above the peaks of your background hiss.** Cuts go around every sample that's above it, and the summary says how much silence that kept.

**Soft words keep their pauses.** A window inside a silence that's louder than `--low` is a *soft sound*. It's kept, with half of `--minimum` on each side, and the summary counts it as noise. The tool goes by loudness alone, so a breath may count while a faint whisper doesn't.

**Either voice ends a silence.** Stereo is judged by the larger sample of each frame, and both channels lose the same frames.

## Other everyday uses
**To find the splices in your audio editor,** add `--labels splices.txt`, and import that file as a label track. Each line gives a splice's time in the trimmed audio twice, and then the cut's length.

    1.384292	1.384292	removed 1.480313 s

The tool only replaces an empty file or its own labels, so it refuses the run if you've added a note there. If you only want the labels or the cut list, use /dev/null as the output.

**To trim another format,** decode it first. You can pipe a decoder into the tool, with /dev/stdin as the input, but the output then needs a new name. Check the decoder's exit code too, since audio that stops early can look like a short recording.

**Raw audio works too.** It has one channel of signed 16-bit little-endian samples, and no header. It doesn't give its rate, so it can't have labels or lengths in milliseconds.

**To time the two ways of measuring loudness,** run `tmp/trimmer time tmp/episode.wav --window 20ms`. At that window, a running sum was about 190 times as fast as recomputing.

**Long recordings are fine.** Twelve hours of audio (4.1 GB) took under two seconds and about 4 MB of memory on four cores, and twice as long when it wasn't cached. Memory grows with the three lengths, and by a few bytes for each cut.

**If a run fails,** the exit code is 2 for bad settings or input, and 3 if a result couldn't be written. If only the labels are lost, the audio is kept and the cut list is printed.

## Limits and rare cases
- A WAV's tags and markers are left out. A WAV that's cut short, or may have more audio than it says, is refused.
- A trimmed WAV has to fit in 4 GiB, which is about six hours of stereo at 48 kHz.
- The tool goes by a file's first bytes, and not its name. It refuses the other formats that it recognizes, such as FLAC and Ogg. It takes anything else for raw audio, even an MP3 with no tag.
- If your recording takes the output's name during a run, it's left alone, nothing is saved, and the exit code is 3. With a pipe, that goes for any file. The tool can miss a file that arrives in the last instant before it replaces the output or the labels.
- An interrupted run leaves its audio, less the last megabyte or so, in a hidden file beside the output. Rescue it with `mv .out.wav.*.saving~ rescued.wav`, and trim that to give it a true header. Do so first, because the next run with the same output may remove the hidden file, even if its own audio is empty or is refused partway through.
- A named pipe on another descriptor than standard input may wait for a new writer. That happens with `trim /dev/fd/3 … 3< pipe` if the first writer wrote nothing and has gone, so write `trim /dev/stdin … <&3` instead.

NOTES.md has the finer rules.

## What's proved
These hold of the code that the tool runs, for any recording and settings that it accepts, if nothing changes the recording meanwhile. The proofs stop where the audio and the labels are handed over to be saved. `stet prove` checks them, and src/rules.stet and src/wav_rules.stet define their terms.

**It trims the right audio.**
- What's trimmed is all of the named input's audio and nothing else, with the given settings. Milliseconds are rounded up to whole frames.
- That holds for both ways of saving: a short file uses one thread, and a pipe or a file of 4 MiB or more normally uses several. One step there is only tested, which is passing the open input to the reader's thread and its result back.
- A WAV is only trimmed if its audio is whole frames, and only whole chunks follow it, with no second `data` chunk. No recognized format is taken for raw audio, and nothing else is refused for how it begins.

**It keeps your speech and your pauses.**
- Silences follow both thresholds, and none is missed.
- Cuts are in order and never overlap, and each lies wholly inside a silence.
- No sample above `--low` is cut, in either channel, and nor is any part of a soft sound.
- No cut leaves less of a silence than the target or the minimum, or less of a pause beside a soft sound than the minimum. What's left includes any noise in it.

**It removes the dead air.**
- A silence keeps half of the target at each end, or half of the minimum if that's longer. One with no sample above `--low` keeps no more.
- Between those ends, cuts go around samples above `--low`, and around soft sounds with their pauses. Exactly the remaining stretches that last a window, or that fill the whole space between the ends, are cut.
- The results are the same however the audio is divided as it's read.

**Its results agree.**
- The trimmed audio is the recording less exactly the cuts, and a WAV's header gives its true rate, channels and size.
- On threads, all of that audio goes into a queue in order, and what comes out is written in order. If a write or a sync of it fails, the output isn't replaced.
- Each cut has one label, with its time and length to the nearest microsecond.
- If `trim` exits with 0, the audio's save has succeeded, and then any labels' save, and it has printed exactly those cuts.

**It looks before it replaces a file.**
- No file is changed until a whole frame has been read, or the audio has been found to be empty.
- No save begins if its file is the input. Nor does the audio's if it comes from a pipe and the output is an existing file.
- Once the audio is on the disk, its save only succeeds if the output's name is free, or the input was an ordinary file and this is another one.
- The labels' save only succeeds if their file is found not to be the output, and to hold nothing but the tool's labels. Whether those two checks answer rightly is only tested.

**Its arithmetic is sound.**
- The running sum equals the recomputed sum of squares, for every window that's measured.
- The loops that slide the running sum, search the samples and pick each frame's larger one never allocate or free memory.
- Short of running out of memory, planning the cuts always finishes without a crash. In the rest of the tool's own code, no index, sum or conversion can fail, apart from counters that would have to pass 2^56.

## What's checked on every run
The tool stops with a panic if its threads didn't write as many bytes as were kept, and then it doesn't replace the output. It also panics if a thread or a save doesn't hand over its work, or if audio that needs labels turns out to have no rate.

## What's only tested
`stet test --thorough --scripts` tests the following.
- The settings are read correctly from the command line, a valid job is accepted, and the run finishes, even from a pipe.
- The proved rules are the intended ones. The audio, the cuts and the labels are compared with a slow, separate model, and are checked on long recordings.
- Work passes between the threads unchanged, and the audio and the labels reach the right files.
- A crash or a failing disk leaves the old file or the whole new one, and a save that's refused leaves the old one.
- The input is recognized under its other names, and other runs that would damage it or lose a result are refused.
- Bad settings and input are refused, with the right message and exit code.
- What an interrupted run leaves can be trimmed, and survives a run that's refused before its audio.
- Little audio is held in memory, and the summary and the report of `time` are right.

slow/largest_wav.sh, which is run by hand, tests saving the longest WAV.
