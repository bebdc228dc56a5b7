# Notes

## Rules that must always hold
1. Nothing that I said is lost: no sample above the low threshold is ever removed, in either channel, and nor is any part of a soft sound.
2. My pauses are never rushed. No cut leaves a silence, or any of the pauses that soft sounds divide it into, shorter than the minimum. One that's at or below the minimum is left whole.
3. Cuts never overlap, and each lies wholly inside a detected silence.
4. Dead air does go: a silence lasts from a window below the low threshold to the next one above the high threshold, and is shortened toward the target.
5. For every window, the running sum equals the recomputed sum of squares.
6. Settings whose low threshold isn't below the high one are refused.
7. Stereo gets exactly the cuts of a mono recording that has the larger sample of each frame.
8. The trimmed audio is my recording's frames less exactly the listed cuts, and a WAV's header is true of it.
9. Each listed cut has exactly one label, at the place in the trimmed audio where it was made. A run that succeeds with labels gives the same audio and cut list as one without.
10. My recording is never overwritten or removed.
11. Audio from a pipe never replaces a file of mine, even one that arrives during the run.
12. Labels never replace anything but the tool's own labels or an empty file.
13. A run that's refused before its first frame of audio changes and removes no file.

## Other rules
### Settings
- A window has at most 2^32 frames, so that its sum of squares fits in 64 bits. A length in milliseconds has the same limits once it's in frames, and raw audio refuses even `0ms`.
- `time` takes the same input and windows as `trim`, and reads all of it. It measures the first 65,536 windows, or fewer if they're longer than 4,096 frames, and says how many.

### Input
- Input that begins with `RIFF`, any four bytes and `WAVE` is a WAV. With `RF64` or `RIFX` in place of `RIFF`, it's refused. So is any other that begins with `ID3`, `BW64`, `fLaC`, `OggS`, `FORM` or `caff`, or has `ftyp` as its fifth to eighth bytes, even if it's really raw audio.
- A WAV's format may be plain or extensible, and needs a frame size that agrees, and a rate above 0 and below 2^31 Hz, or 2^30 Hz in stereo. Its bytes per second, its speaker positions and the size after `RIFF` are ignored. An extensible one may use fewer than 16 of the bits.
- A `fmt ` chunk has to come before the audio. If several do, they have to agree, and the summary counts all but the first with the other chunks that were left out.
- Audio whose stated size is 0 or 0xFFFFFFFF runs to the end of the input, even if its last bytes look like chunks. Any audio, raw or not, that ends partway through a frame is refused.
- The chunks after the audio need names of four printable ASCII characters, so that silence isn't taken for them. The last may lack its padding byte. A second WAV that's joined on is refused.
- A recording that grows during a run is read as far as it went at the start. One that's rewritten in place gives a mix of old and new audio, and one that shrinks is refused.
- Any input that isn't an ordinary file counts as a pipe, including a device or a folder, but `< file` doesn't. A named pipe that's given by its own name is waited on until a writer comes, unless it's standard input too.

### Cuts
- An RMS that equals a threshold hasn't crossed it, and a sample whose size equals the low threshold may be cut.
- A silence ends where the first loud window begins, so the pause that's heard can be up to a window longer than the target.
- An episode counts as speech until its first quiet window. Silence at either end is shortened like any other. Audio that's shorter than a window has no silence: `trim` copies it, and `time` refuses it.
- The extra frame of an odd target goes to the silence's later end, and that of an odd minimum goes before a soft sound.
- A window that runs on into speech isn't a soft sound. A soft sound keeps its pauses even if it's in one of the silence's kept ends.
- Cuts are plain splices with no fade.

### Saving
- The output and the labels each have to go to a file or /dev/null, which may take any of the results together.
- A WAV gets the plain 44-byte header. If more than 4,294,967,259 bytes of its audio are kept, the exit code is 3, even with /dev/null.
- The audio is saved, then the labels, and then the cut list is printed. So a kill between the saves leaves the new audio with the old labels, and both are kept if the list is lost. If the labels are lost, a message says so in place of the summary.
- If only the last step of a save fails, which is syncing the folder, the save counts as failed though the file has been replaced.
- A clash between files, such as a `--labels` file that holds something else, is reported ahead of bad input. Bad input is reported ahead of output that can't be saved.
- A run is refused if any two of the input, the output, the labels and standard output are one file, under any name. That's too late for `> INPUT`, which the shell has emptied. Standard error isn't checked, since the refusal would go there too.
- When a file takes the output's name during a run, only what's there once the audio is ready counts. With a pipe, even a link that leads nowhere is left alone.
- The labels are lost, and their file is left alone, if it can't be looked up or read, comes to hold something else during the run, or only turns out to be the output once the audio is saved.
- A line only counts as the tool's label if it has exactly that form, with tabs, no sign or leading zero, a plain newline and at most 100 bytes. The order of the lines doesn't matter.
- A label's time and length are each rounded from their exact count of frames, with halves going up.
- An interrupted save's hidden file lasts until the next save of the same name begins. So a run is refused if such a file is its input or its standard output, or with labels its output. A pipe that reads one is accepted, and a run with the same output then removes it.
