# Reviews

## 2027-01-07, of 3348113
One small bug. I found no wrong cut, audio or label. Below, `SETTINGS` is `--window 20ms --low 250 --high 800 --target 500ms --minimum 250ms`.

### Bug
**With `--labels`, a recording that's moved or missing is taken for a pipe.** It needs an existing labels file that the tool didn't write, made here by `printf '0.1\t0.1\tIntro\n' > l.txt`. In e.wav were 4 GB of mono silence, so that the run lasts long enough.

- **Input:** `trimmer trim e.wav out.wav SETTINGS --labels l.txt & sleep 0.1; mv e.wav done.wav`
  - **Right answer:** l.txt is replaced and the exit code is 0, as it is without the `mv`. The input was an ordinary file and was read whole, and the ticket says that an existing FILE is replaced. NOTES.md only makes an exception for a pipe.
  - **What it did:** saved the audio, printed the cut list, left the old l.txt, and exited with 3: "the labels were lost: the --labels file already exists, and with a pipe only labels are replaced".
- **Input:** `trimmer trim typo.wav out.wav SETTINGS --labels l.txt`, where there's no typo.wav.
  - **Right answer:** `"typo.wav": no such file or folder`, as it says without `--labels`. There's no pipe, and NOTES.md says that bad input is what's reported.
  - **What it did:** exited with 2, which is right, but only said "the --labels file already exists, and with a pipe only labels are replaced". That points the user at the wrong file, which they may then delete.

### For the owner to decide
These follow the tickets or NOTES.md, so they aren't bugs. But I saw each, and each could hurt. The worst is first.

1. **`--labels` replaces any file but the input and the output.** `trim a.wav out.wav SETTINGS --labels b.wav` turned another recording into a label track, and exited with 0. Should a WAV be spared, as it is when the input is a pipe?
2. **Other formats are trimmed as raw audio, with no warning.** That includes a WAV with an ID3 tag in front, one that begins with `BW64` (RF64's successor), and input that begins with `fLaC`. Each exited with 0. The stereo BW64 kept its old sizes and lost an odd number of samples, which swaps its channels. A length in milliseconds, or `--labels`, gets such input refused.
3. **With a pipe, a file that takes the output's name during the run is replaced,** with exit code 0. A pipe from a live recording may run for hours. The labels' file is checked again before it's saved, but the output isn't.
4. **With a pipe, only the first line of an existing labels file is looked at.** A track that began with one of the tool's labels lost the note that I'd added below it. One that began with my own label was refused, which is NOTES.md's open question.
5. **Chunks after audio of no stated size become sound.** With a `data` size of 0, a `LIST` chunk at the end was copied into the output as three frames, which would be a click.
6. **`2>> INPUT` appends the summary to the recording,** with exit code 0. A WAV is then refused on the next run, for what follows its audio.
7. **Piping a killed run's hidden file to the same output removes that file.** The owner has already accepted this.

### What I tried, and found right
- **Answers:** 6,347 generated jobs against a model of my own, comparing the audio, the cut list and the labels byte for byte. They had about 850,000 cuts, mono and stereo, files and pipes, both ways of saving, rates from 1 Hz to 2^30 - 1 Hz, windows up to 40,000, samples on each threshold, other chunks, and no stated size.
- **Reading:** a WAV cut short at every byte, two joined together, a header that arrives a byte at a time, a pipe that stalls for 40 seconds, named pipes, and a recording that shrinks or is replaced during a run.
- **Files:** labels and output through soft and hard links, under other spellings, with long names and ones that aren't UTF-8, and to devices, folders and standard streams. Also closed streams, kept permissions, and six runs at once.
- **Failures:** an error injected into the first few writes, syncs and renames, a limit on file size, and a kill followed by another run. Each file was the old one or the whole new one, with the exit code that NOTES.md gives.
- **Size and time:** the largest settings, slow/largest_wav.sh, and labels for 20 GB of input. Fifteen minutes of hum, hiss or clicks took at most 2 seconds at extreme settings, and so did `time`.
