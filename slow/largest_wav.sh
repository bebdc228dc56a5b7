#!/bin/sh
# Saves the longest WAVs that there can be with the built program, $PROGRAM, and fails to save one
# frame more. Run it by hand, in an empty folder on a disk with 9 GB free.
set -eu
. "$(dirname "$0")/../test/wav_helpers.sh"

# Trims this many bytes of silence, which take no room on the disk. A --low of 0 cuts none of them.
trim() {
  header "$1" $unknown_size > in
  truncate -s $((44 + $2)) in
  "$PROGRAM" trim in "$3" --window 20ms --low "$4" --high 80 --target 500ms --minimum 0 > cuts 2> err
}

ln -s out link
for output in out link; do
  for channels in 1 2; do
    frame=$((2 * channels))
    largest=$((4294967259 / frame * frame))
    trim $channels $largest $output 0
    { header $channels $largest; head -c $largest /dev/zero; } | cmp - out

    echo old > out
    code=0
    trim $channels $((largest + frame)) $output 0 || code=$?
    [ "$code" = 3 ]
    [ ! -s cuts ]
    [ "$(cat out)" = old ]
    [ "$(ls -A | tr '\n' ' ')" = 'cuts err in link out ' ]
  done
done

# Only the result has to fit.
trim 2 20000000000 out 20
{ header 2 96000; head -c 96000 /dev/zero; } | cmp - out
printf 'start,end\n12000,4999988000\n' | cmp - cuts
rm in out
