#!/bin/sh
# Checks that a refused run of the built program, $PROGRAM, leaves the audio that an interrupted one
# had saved so far. It runs in an empty folder.
set -eu
. "$(dirname "$0")/wav_helpers.sh"

options='--window 2 --low 10 --high 20 --target 4 --minimum 2'
problems=0
problem() { echo "$*" >&2; problems=$((problems + 1)); }
trim() { "$PROGRAM" trim $options "$@"; }

# Interrupts a run from a pipe, once some audio is in its hidden file.
mkdir start
mkfifo live
"$PROGRAM" trim live start/out $options &
exec 3> live
{ header 1 0; seq 200000; } >&3
for _ in $(seq 300); do
  leftover=$(ls -A start)
  if [ -n "$leftover" ] && [ -s "start/$leftover" ]; then break; fi
  sleep 0.1
done
kill $!
wait $! 2> /dev/null || true
exec 3>&-
[ -s "start/$leftover" ]

# A short file is saved on one thread, and a long one or a pipe on several.
printf talk > short
head -c 5000000 /dev/zero > long
ln -s out start/link

expect_refusal() {
  rm -rf work
  cp -a start work
  code=0
  (cd work && eval "$1") > cuts 2> err || code=$?
  [ "$code" = 2 ] && [ ! -s cuts ] || problem "$1: exit code $code: $(cat err)"
  [ "$(ls -A work)" = "$(ls -A start)" ] && cmp -s "start/$leftover" "work/$leftover" ||
    problem "$1: it changed the folder"
}

for output in out link; do
  expect_refusal "trim typo.wav $output"
  for option in '--labels labels' '--target 500ms'; do
    expect_refusal "trim ../short $output $option"
    expect_refusal "trim ../long $output $option"
    expect_refusal "cat ../short | trim /dev/stdin $output $option"
  done
done

[ "$problems" = 0 ]
