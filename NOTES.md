# Notes

## Rules that must always hold
1. Nothing that I said is lost: no sample above the low threshold is ever removed, in either channel.
2. My pauses are never rushed: no cut leaves a pause shorter than the minimum, and a silence at or below the minimum is left alone.
3. Cuts never overlap, and each lies wholly inside a detected silence.
4. Dead air does go: a silence lasts from a window below the low threshold to the next one above the high threshold, and is shortened toward the target.
5. The fast way of measuring loudness is exact: for every window, the running sum equals the recomputed sum of squares.
6. Settings whose low threshold isn't below the high one are refused.
7. The trimmed audio is my recording's frames less exactly the listed cuts, so the channels stay in step. My recording is never overwritten or removed.
8. Audio from a pipe never replaces a file of mine, even one that arrives during the run.
9. Soft sounds divide a silence into pauses. No cut leaves any of those shorter than the minimum, and one that's at or below the minimum is left whole.
10. No part of a soft sound is ever cut.
11. Stereo gets exactly the cuts of a mono recording that has the larger sample of each frame, and every rule about pauses and saving holds for a WAV too.
12. Every WAV that's written has a header that's true of its audio.
13. Each listed cut has exactly one label, at the place in the trimmed audio where it was made.
14. A run that succeeds with labels gives the same audio and cut list as one without.
15. Labels never replace anything but the tool's own labels or an empty file.
16. A run that's refused before its first frame of audio changes and removes no file.

## Other rules
- Lengths and positions count frames, from 0 at the first frame of audio. A frame is one sample of each channel, and the rules below that speak of samples mean those of the mono recording in rule 11.
- A length in milliseconds is rounded up to whole frames at the WAV's rate, and then has the same limits as one in frames. Raw audio has no rate, so there even `0ms` is refused.
- Input that begins with `RIFF`, any four bytes and `WAVE` is a WAV, whatever its name. With `RF64` or `RIFX` in place of `RIFF`, it's refused, and so are the other formats that README.md lists. Anything else is trimmed with no warning as raw audio, which is one channel of signed little-endian samples.
- A WAV has to be 16-bit PCM, plain or extensible, with one or two channels, a rate above 0, and a frame size that agrees. Its bytes per second, its speaker positions and the size after `RIFF` are ignored. An extensible one may say that fewer than 16 of the bits are used.
- No header can give the bytes per second from 2^31 Hz in mono, or 2^30 Hz in stereo. So such a WAV is refused as having no valid `fmt ` chunk.
- A WAV needs a `fmt ` chunk before its audio, and exactly one `data` chunk. If several `fmt ` chunks come before the audio, they have to agree, and all but the first count as other chunks.
- Audio whose stated size is 0 or 0xFFFFFFFF runs to the end of the input, even if its last bytes look like chunks. Audio that's shorter than its stated size, or ends partway through a frame, is refused as cut short.
- Only whole chunks may follow the audio, though the last may lack its padding byte. Their names have to be four printable ASCII characters, so that silence isn't taken for empty chunks. A second WAV that's joined on is refused too.
- A WAV in gives a WAV out, with the plain 44-byte header and no other chunks. If more than 4,294,967,259 bytes of audio are kept, the exit code is 3, even when the output is /dev/null.
- A target below the minimum is accepted, and the minimum wins.
- Cuts go around every sample above the low threshold, even inside a silence. So one silence may get several cuts, and a noisy one may stay longer than the target.
- An RMS that equals a threshold hasn't crossed it, and a sample whose size equals the low threshold may be cut.
- A silence ends where the first loud window begins, which can be up to a window before the speech. So the pause that's heard can be that much longer than the target.
- An episode counts as speech until its first quiet window. Audio that's shorter than a window has no silence: `trim` copies it, and `time` refuses it.
- Silence at the start or the end of an episode is shortened like any other.
- A silence keeps half of the target at each end, with an odd sample going to the later one. Noises between those ends are kept as well, on top of the target.
- A soft sound lies wholly inside its silence, so a window that runs on into speech isn't one. It keeps its half of the minimum on each side even if it's in one of the silence's kept ends, and an odd sample goes before it.
- A quiet stretch beside a noise, or beside what's kept for a soft sound, is only cut if it lasts a window, so that the noise isn't chopped at its zero crossings. If less than a window lies between a silence's kept ends, that's cut whole, unless some of it has to be kept.
- Cuts are plain splices with no fade, so every sample that's kept is unchanged.
- Raw input with an odd number of bytes is refused. Any input may be a pipe, but the output has to be a file or /dev/null.
- A recording that grows or is rewritten during a run isn't refused. One that grows is read as far as it went at the start, and one that's rewritten in place gives a mix of old and new audio. One that shrinks is refused.
- A named pipe that's given by its own name is waited on until a writer comes, unless it's standard input too.
- Any input that isn't an ordinary file counts as a pipe, including a device or a folder.
- The output is checked again when the audio is ready, and only what's there by then counts. With a pipe, anything that has taken its name is left alone, even a link that leads nowhere. The trimmed audio is then thrown away.
- If the input is bad and the output can't be saved either, it's the input that's reported.
- The output is written to a hidden file beside it, from the first frame of audio on. A kill can leave that file behind, until the next save of the same output begins. So such a file is refused as input until it has been renamed. A pipe that reads it is accepted, and a run with the same output then removes it.
- Until a WAV is finished, its hidden file's header says that the audio runs to the end, so what a kill leaves can still be read.
- The cut list is printed only once the audio has been saved.
- If the last step of a save fails, which is syncing the folder, the output has been replaced, but the exit code is 3 and no cut list is printed.
- A run is refused if standard output is redirected to the input, the output or a save's hidden file. That's too late for `> INPUT`, since the shell has emptied the file by then. Standard error isn't checked, since the refusal would go there too.
- A label's time and its length are each rounded from their exact count of frames to the nearest microsecond, with halves going up.
- The labels are saved after the audio, even if that goes to /dev/null, and before the cut list is printed. So they're saved even if the list is lost, and a kill between the two saves leaves the new audio with the old labels.
- If only the labels can't be saved, the audio is kept, the cut list is printed, a message says that the labels were lost in place of the summary, and the exit code is 3. Their file is as it was, unless only syncing its folder failed. Like the output, it has to be a file or /dev/null, and one that can't be looked up can't be saved.
- A line only counts as one of the tool's labels if its numbers have no sign or leading zero, it ends with a plain newline, and it has at most 100 bytes, which is more than the tool ever writes. The order of the lines doesn't matter. A `--labels` file that holds anything else is reported ahead of bad input.
- Raw audio has no rate, so `--labels` is refused there, with exit code 2 and no file changed.
- A run is refused if its labels would go to the input, the output or the file that standard output is redirected to, under any name, or if it has labels and its output is named like a save's hidden file, which saving the labels might remove. /dev/null may take any of the results together.
- If the labels' name only turns out to be the output's once the audio is saved, as with a link that led nowhere, the audio is kept and the labels are lost.
- A window has at most 2^32 samples, so that its sum of squares fits in 64 bits.
- `time` measures the episode's first 65,536 windows, or fewer if they're longer than 4,096 samples, and says how many.
