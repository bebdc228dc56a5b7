# Reviews

## 2027-01-07, of 3348113
One small bug. I found no wrong cut, audio or label. Below, `SETTINGS` is `--window 20ms --low 250 --high 800 --target 500ms --minimum 250ms`.

### Bug
**With `--labels`, a recording that's moved or missing is taken for a pipe.** It needs an existing labels file that the tool didn't write, made here by `printf '0.1\t0.1\tIntro\n' > l.txt`. In e.wav were 4 GB of mono silence, so that the run lasts long enough.

- **Input:** `trimmer trim e.wav out.wav SETTINGS --labels l.txt & sleep 0.1; mv e.wav done.wav`
  - **Right answer:** l.txt is replaced and the exit code is 0, as it is without the `mv`. The input was an ordinary file and was read whole, and the ticket says that an existing FILE is replaced. NOTES.md only makes an exception for a pipe.
  - **What it did:** saved the audio, printed the cut list, left the old l.txt, and exited with 3: "the labels were lost: the --labels file already exists, and with a pipe only labels are replaced".
- **Input:** `trimmer trim typo.wav out.wav SETTINGS --labels l.txt`, where there's no typo.wav.
  - **Right answer:** `"typo.wav": no such file or folder`, as it says without `--labels`. There's no pipe, and NOTES.md says that bad input is what's reported.
  - **What it did:** exited with 2, which is right, but only said "the --labels file already exists, and with a pipe only labels are replaced". That points the user at the wrong file, which they may then delete.

### For the owner to decide
These follow the tickets or NOTES.md, so they aren't bugs. But I saw each, and each could hurt. The worst is first.

1. **`--labels` replaces any file but the input and the output.** `trim a.wav out.wav SETTINGS --labels b.wav` turned another recording into a label track, and exited with 0. Should a WAV be spared, as it is when the input is a pipe?
2. **Other formats are trimmed as raw audio, with no warning.** That includes a WAV with an ID3 tag in front, one that begins with `BW64` (RF64's successor), and input that begins with `fLaC`. Each exited with 0. The stereo BW64 kept its old sizes and lost an odd number of samples, which swaps its channels. A length in milliseconds, or `--labels`, gets such input refused.
3. **With a pipe, a file that takes the output's name during the run is replaced,** with exit code 0. A pipe from a live recording may run for hours. The labels' file is checked again before it's saved, but the output isn't.
4. **With a pipe, only the first line of an existing labels file is looked at.** A track that began with one of the tool's labels lost the note that I'd added below it. One that began with my own label was refused, which is NOTES.md's open question.
5. **Chunks after audio of no stated size become sound.** With a `data` size of 0, a `LIST` chunk at the end was copied into the output as three frames, which would be a click.
6. **`2>> INPUT` appends the summary to the recording,** with exit code 0. A WAV is then refused on the next run, for what follows its audio.
7. **Piping a killed run's hidden file to the same output removes that file.** The owner has already accepted this.

### What I tried, and found right
- **Answers:** 6,347 generated jobs against a model of my own, comparing the audio, the cut list and the labels byte for byte. They had about 850,000 cuts, mono and stereo, files and pipes, both ways of saving, rates from 1 Hz to 2^30 - 1 Hz, windows up to 40,000, samples on each threshold, other chunks, and no stated size.
- **Reading:** a WAV cut short at every byte, two joined together, a header that arrives a byte at a time, a pipe that stalls for 40 seconds, named pipes, and a recording that shrinks or is replaced during a run.
- **Files:** labels and output through soft and hard links, under other spellings, with long names and ones that aren't UTF-8, and to devices, folders and standard streams. Also closed streams, kept permissions, and six runs at once.
- **Failures:** an error injected into the first few writes, syncs and renames, a limit on file size, and a kill followed by another run. Each file was the old one or the whole new one, with the exit code that NOTES.md gives.
- **Size and time:** the largest settings, slow/largest_wav.sh, and labels for 20 GB of input. Fifteen minutes of hum, hiss or clicks took at most 2 seconds at extreme settings, and so did `time`.

## 2027-01-07, second review, of 735acdf
The code is the same as above, so that bug is still open. I looked where that review didn't, and found three small bugs, all around interrupted runs or pipes. I found no wrong cut, audio or label. `SETTINGS` is as above, and `FRAMES` is `--window 960 --low 250 --high 800 --target 24000 --minimum 12000`.

### Bugs
1. **A refused run deletes what a killed run left,** which after a live recording may be the only copy.
   - **Input:** stop a run as Ctrl-C would, by `{ cat a.wav; sleep 2; } | timeout -s INT 1 trimmer trim /dev/stdin out.wav SETTINGS`. With 11.5 MB in a.wav, that left 8.6 MB of trimmed audio in a hidden file. Then run `trimmer trim a.raw out.wav FRAMES --labels l.txt`.
   - **Right answer:** exit code 2, with the hidden file still there. NOTES.md says that this refusal comes with "no file changed", and the WAV ticket says that of a bad WAV. NOTES.md does let "the next run with the same output" remove the file, but this run saves nothing, and a refusal of `--low 900` keeps it.
   - **What it did:** exited with 2, and deleted the hidden file without a word. So did a WAV that's cut short, and a mistyped input name. So did an attempt to rescue raw audio, `cat .out.raw.*.saving~ | trimmer trim /dev/stdin out.raw SETTINGS`, which was refused for its milliseconds and left neither file.
2. **It hangs if standard input is a named pipe whose writer has already failed.**
   - **Input:** `mkfifo p; cat missing > p & trimmer trim /dev/stdin out.raw FRAMES < p`, where `cat missing` stands for a decoder that fails at once.
   - **Right answer:** the input has ended, so the run ends, as it does with `p` in place of `/dev/stdin`, or after `|`. README.md says that the input may be a pipe, and to check the decoder's exit code, which a script then never reaches.
   - **What it did:** hung in 20 runs of 20, and I stopped one more after 45 seconds. `time` hangs too. So does `cat /dev/stdin`, though not plain `cat`, but this tool refuses `-`, so /dev/stdin is its way to read standard input.
3. **A killed run's hidden file can stay for good.**
   - **Input:** start bug 1's interrupted run twice at once, and then trim to the same output again.
   - **Right answer:** no hidden file is left. NOTES.md says that one stays "until the next run with the same output".
   - **What it did:** the one whose name ends in `-2.saving~` was still there after three successful runs. It only wastes space, but it's as large as the audio so far.

### For the owner to decide
These follow the tickets or NOTES.md, and add to the seven above. I saw each. The worst is first.

8. **A pipe that can't be played again is easily lost whole.** Should the tool be used on live audio? If not, README.md could say so.
   - An output that can't be saved, for a mistyped folder or a failed write, is only reported when the pipe ends, which may be hours later.
   - Ctrl-C saves no output, and doesn't mention the hidden file. Running the same command again removes that.
   - All of the audio is thrown away if more than 4 GiB of a WAV is kept, or if it ends partway through a frame.
9. **A WAV whose unknown size is given as 0x7FFFF000 or 0x80000000 is refused as cut short,** after all of it has been read. From memory, sox and arecord write those to a pipe, but I had neither to try. Should they count as no stated size?
10. **`trim *.wav SETTINGS` in a folder with two recordings replaces the second with the trimmed first,** with exit code 0. Should replacing an output need an option?
11. **A recording that's renamed to the output's name during the run is overwritten,** with exit code 0. README.md names this gap, but it's an exception to rule 7, and it needs no pipe.
12. **Standard input that's a socket is refused,** with exit code 2 and a clear message. Some programs give their children a socket in place of a pipe.

### What I tried, and found right
- **Permissions:** outputs and labels that are read-only, write-only or someone else's, an unreadable input, folders that can't be listed, written or searched, umasks, and kept owners and attributes. I ran as root without its power to override permissions, with both ways of saving.
- **Failures:** 2,756 runs with an error injected into a system call, including reads, lookups, closes, locks and starting threads. The recording was never damaged, no file was left partly replaced, and exit code 0 always came with the right audio, cut list and labels.
- **The command line:** options that are repeated, joined, misspelt or in any order, `--`, and odd ways to write a number. Also 800 runs with odd names for the input, the output, the labels and the working folder.
- **Streams and signals:** a non-blocking pipe for input, and a slow pipe, socket or terminal for the cut list. Also nine signals partway through, one core, and piping the tool into itself.
- **Changes during a run:** repointing a link to the input, renaming the working folder, and removing the hidden file or the output's folder.
- **Nesting:** a whole WAV inside another's chunk or audio, a 4 GiB chunk before the audio, and ten million chunks after it.
- **`time` and memory:** windows at each of `time`'s limits. Two hours of stereo hiss, clicks, soft sound or a steady offset, through a pipe, took under 5 MB with `SETTINGS`, and under 35 MB with a 10-second window and a one-minute minimum.
