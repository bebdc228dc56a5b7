#!/bin/sh
# Trims an hour of 48 kHz audio with the built program, $PROGRAM, and checks every byte it writes.
set -eu

# Four seconds of "speech". As samples, digits and newlines are far above the high threshold.
seq 100000 | head -c 384000 > speech

# 600 phrases, each after a pause of this many samples.
episode() {
  head -c $((2 * $1)) /dev/zero > pause
  cat $(for _ in $(seq 600); do echo pause speech; done)
}

episode 96000 > in
"$PROGRAM" trim in out --window 960 --low 20 --high 80 --target 24000 --minimum 12000 > cuts

# Each silence ends 959 samples before the speech, where the first window that hears it begins.
episode $((24000 + 959)) | cmp - out
{
  echo start,end
  for start in $(seq 0 288000 172512000); do
    echo "$((start + 12000)),$((start + 96000 - 959 - 12000))"
  done
} | cmp - cuts

"$PROGRAM" time in --window 960 | grep -q '^running sum .*x faster'
rm in out
