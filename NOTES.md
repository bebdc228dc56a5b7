# Notes

## Open questions
- **Should a pipe also be refused while its output has an unfinished save?** A killed run can leave a hidden file, which the next save of that output removes. It's refused as input by name, but the tool can't tell if it's what a pipe is reading. So `cat` of that file into a run with the same output removes it, and leaves only the trimmed audio. The output is a new name then, so the tool accepts it. Refusing would mean deleting the hidden file by hand before trying a killed run again.

## Rules that must always hold
1. Nothing that I said is lost: no sample above the low threshold is ever removed.
2. My pauses are never rushed: no cut leaves a pause shorter than the minimum, and a silence at or below the minimum is left alone.
3. Cuts never overlap, and each lies wholly inside a detected silence.
4. Dead air does go: a silence lasts from a window below the low threshold to the next one above the high threshold, and is shortened toward the target.
5. The fast way of measuring loudness is exact: for every window, the running sum equals the recomputed sum of squares.
6. Settings whose low threshold isn't below the high one are refused.
7. The trimmed audio is my recording less exactly the listed cuts, and my recording is never overwritten or removed.
8. Audio from a pipe never replaces a file that I already had.
9. Soft sounds divide a silence into pauses. No cut leaves any of those shorter than the minimum, and one that's at or below the minimum is left whole.
10. No part of a soft sound is ever cut.

## Other rules
- Lengths are counted in samples, since raw audio doesn't say its rate.
- Raw audio is one channel of signed little-endian samples. Other audio is trimmed with no warning: a WAV file keeps a header with the old length, and stereo has its channels swapped after a cut of odd length.
- A target below the minimum is accepted, and the minimum wins.
- Cuts go around every sample above the low threshold, even inside a silence. So one silence may get several cuts, and a noisy one may stay longer than the target.
- An RMS that equals a threshold hasn't crossed it, and a sample whose size equals the low threshold may be cut.
- A silence ends where the first loud window begins, which can be up to a window before the speech. So the pause that's heard can be that much longer than the target.
- An episode counts as speech until its first quiet window. Audio that's shorter than a window has no silence: `trim` copies it, and `time` refuses it.
- Silence at the start or the end of an episode is shortened like any other.
- A silence keeps half of the target at each end, with an odd sample going to the later one. Noises between those ends are kept as well, on top of the target.
- A soft sound lies wholly inside its silence, so a window that runs on into speech isn't one. It keeps its half of the minimum on each side even if it's in one of the silence's kept ends, and an odd sample goes before it.
- A quiet stretch beside a noise, or beside what's kept for a soft sound, is only cut if it lasts a window, so that the noise isn't chopped at its zero crossings. If less than a window lies between a silence's kept ends, that's cut whole, unless some of it has to be kept.
- Cuts are plain splices with no fade, so every sample that's kept is unchanged.
- Input with an odd number of bytes is refused. It may be a pipe, but the output has to be a file or /dev/null.
- A recording that grows or is rewritten during a run isn't refused. One that grows is read as far as it went at the start, and one that's rewritten in place gives a mix of old and new audio. One that shrinks is refused.
- Any input that isn't an ordinary file counts as a pipe, including a device or a folder. Its output is checked when the run begins, so a file that takes that name during the run is replaced.
- If the input is bad and the output can't be saved either, it's the input that's reported.
- The output is written to a hidden file beside it while the input is read. A kill can leave that file behind, until the next run with the same output. So such a file is refused as input until it has been renamed.
- The cut list is printed only once the audio has been saved.
- If the last step of a save fails, which is syncing the folder, the output has been replaced, but the exit code is 3 and no cut list is printed.
- A run is refused if standard output is redirected to the input, the output or a save's hidden file. That's too late for `> INPUT`, since the shell has emptied the file by then. Standard error isn't checked, since the refusal would go there too.
- A window has at most 2^32 samples, so that its sum of squares fits in 64 bits.
- `time` measures the episode's first 65,536 windows, or fewer if they're longer than 4,096 samples, and says how many.
