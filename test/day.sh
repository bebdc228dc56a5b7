#!/bin/sh
# Trims a day's recording with the built program, $PROGRAM. Most of it is one silence, so that
# positions pass 2^31 samples without a large file.
set -eu

seq 100000 | head -c 384000 > speech
episode() { cat speech; head -c $((2 * $1)) /dev/zero; cat speech; }

episode 2200000000 |
  "$PROGRAM" trim /dev/stdin out --window 960 --low 20 --high 80 --target 24000 --minimum 0 > cuts

episode $((24000 + 959)) | cmp - out
printf 'start,end\n%s,%s\n' $((192000 + 12000)) $((192000 + 2200000000 - 959 - 12000)) | cmp - cuts
