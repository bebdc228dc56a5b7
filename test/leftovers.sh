#!/bin/sh
# Checks that a refused run of the built program, $PROGRAM, leaves the audio that an interrupted one
# had saved so far. It runs in an empty folder.
set -eu
. "$(dirname "$0")/helpers.sh"
. "$(dirname "$0")/wav_helpers.sh"

options='--window 2 --low 10 --high 20 --target 4 --minimum 2'
trim() { "$PROGRAM" trim $options "$@"; }

{ header 1 0; seq 200000; } > speech
interrupt_run TERM start < speech
[ -s "start/$leftover" ]

# A short file is saved on one thread, and a long one or a pipe on several.
printf talk > short
head -c 5000000 /dev/zero > long
ln -s out start/link

expect_refusal() {
  run_in_copy "$1"
  [ "$code" = 2 ] && [ ! -s cuts ] || problem "$1: exit code $code: $(cat err)"
  [ "$(ls -A work)" = "$(ls -A start)" ] && cmp -s "start/$leftover" "work/$leftover" ||
    problem "$1: it changed the folder"
}

for output in out link; do
  expect_refusal "trim typo.wav $output"
  for option in '--labels labels' '--target 500ms'; do
    expect_refusal "trim ../short $output $option"
    expect_refusal "trim ../long $output $option"
    expect_refusal "cat ../short | trim /dev/stdin $output $option"
  done
done

[ "$problems" = 0 ]
