#!/bin/sh
# Gives the built program, $PROGRAM, one frame more than a WAV can hold. slow/largest_wav.sh does
# the same with a real output, which takes 4 GB of disk.
set -eu
. "$(dirname "$0")/wav_helpers.sh"

# No window is below a --low of 0, so nothing is cut.
code=0
{ header 1 $unknown_size; head -c 4294967260 /dev/zero; } |
  "$PROGRAM" trim /dev/stdin /dev/null --window 20ms --low 0 --high 1 --target 0 --minimum 0 \
    > cuts 2> err || code=$?

[ "$code" = 3 ]
[ ! -s cuts ]
grep -q 'too long for a WAV' err
