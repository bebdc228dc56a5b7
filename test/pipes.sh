#!/bin/sh
# Checks that audio from a pipe never replaces a file, with the built program, $PROGRAM. It runs in
# an empty folder.
set -eu

options='--window 2 --low 12500 --high 20000 --target 8 --minimum 6'
problems=0
problem() { echo "$*" >&2; problems=$((problems + 1)); }

# Speech, with this many samples of silence in the middle.
episode() { printf zzzzzzzz; for _ in $(seq "$1"); do printf ..; done; printf zzzzzzzz; }

episode 20 > recording

# The pipe may come from the output itself, or from a decoder that fails at once.
for decoder in 'cat a.raw' false; do
  cp recording a.raw
  code=0
  $decoder | "$PROGRAM" trim /dev/stdin a.raw $options > cuts 2> err || code=$?
  cmp -s recording a.raw || problem "$decoder: the recording was replaced"
  [ "$code" = 2 ] && [ ! -s cuts ] || problem "$decoder: exit code $code, and printed $(cat cuts)"
  grep -q 'already exists.*pipe needs a new name' err || problem "$decoder: it said $(cat err)"
done

[ "$problems" = 0 ]
