#!/bin/sh
# Trims an hour of a quiet guest with the built program, $PROGRAM, and checks every byte it writes.
set -eu

pause() { head -c $((2 * $1)) /dev/zero; }

# Each sample of a word is 514, which is between the thresholds, so the hour is all one silence.
word() { pause 19200 | tr '\0' '\2'; }

# Two words, with 0.2 s between them and this many samples on each side.
phrase() { pause "$1"; word; pause 9600; word; pause "$1"; }

phrases() { cat $(for _ in $(seq "$1"); do echo phrase; done); }

phrase 48000 > phrase
phrases 1200 > in
"$PROGRAM" trim in out --window 960 --low 250 --high 800 --target 24000 --minimum 12000 > cuts

# It takes 228 samples of a word to lift a window above --low, so a soft sound reaches 732 further.
margin=$((732 + 12000 / 2))
phrase $margin > phrase
{ pause 12000; phrases 1200; pause 12000; } | cmp - out
{
  echo start,end
  echo "12000,$((48000 - margin))"
  for start in $(seq 144000 144000 172656000); do
    echo "$((start - 48000 + margin)),$((start + 48000 - margin))"
  done
  echo "$((172800000 - 48000 + margin)),$((172800000 - 12000))"
} | cmp - cuts
rm in out
