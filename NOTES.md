# Notes

## Open questions
- **May a cut remove a noise that's inside a silence?** SPEC.md says that each cut lies inside a silence, "so no sample above the low threshold is ever removed". That doesn't follow. A silence can hold a brief noise, and even a window that's below the low threshold can have single samples above it. The tool keeps both promises: it cuts around every such sample. So one silence may get several cuts, and a noisy one may stay longer than the target.
- **Is a target below the minimum pause a mistake?** SPEC.md only refuses thresholds in the wrong order, so the tool accepts it, and the minimum wins.
- **Which raw format?** The tool takes one channel of signed little-endian samples with no header. Raw audio doesn't say what it is, so stereo or WAV can't be recognized and refused.

## Rules that must always hold
1. Nothing that I said is lost: no sample above the low threshold is ever removed.
2. My pauses are never rushed: no cut leaves a pause shorter than the minimum, and a silence at or below the minimum is left alone.
3. Cuts never overlap, and each lies wholly inside a detected silence.
4. Dead air does go: a silence lasts from a window below the low threshold to the next one above the high threshold, and is shortened toward the target.
5. The fast way of measuring loudness is exact: for every window, the running sum equals the recomputed sum of squares.
6. Settings whose low threshold isn't below the high one are refused.
7. The trimmed audio is my recording less exactly the listed cuts, and my recording is never overwritten.
