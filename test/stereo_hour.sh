#!/bin/sh
# Trims an hour of a host and a guest with the built program, $PROGRAM, and checks every byte it
# writes.
set -eu
. "$(dirname "$0")/wav_helpers.sh"

# Four seconds of each voice, at 48 kHz. The other channel is silent.
voice() { yes "$1" | tr -d '\n' | tr . '\0' | head -c 768000; }
voice 'HH..' > host
voice '..GG' > guest

# 600 turns, each after a pause of this many frames.
episode() {
  head -c $((4 * $1)) /dev/zero > pause
  header 2 $((600 * (4 * $1 + 768000)))
  cat $(for _ in $(seq 300); do echo pause host pause guest; done)
}

# The cuts have an odd length, which would swap the channels if they counted samples.
episode 96000 |
  "$PROGRAM" trim /dev/stdin out --window 20ms --low 20 --high 80 --target 500ms --minimum 250ms > cuts

episode $((24000 + 959)) | cmp - out
{
  echo start,end
  for start in $(seq 0 288000 172512000); do
    echo "$((start + 12000)),$((start + 96000 - 959 - 12000))"
  done
} | cmp - cuts
rm out
