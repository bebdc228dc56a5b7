#!/bin/sh
# Tests the built program, $PROGRAM, with real pipes and links. It runs in an empty folder.
set -eu

trim() { "$PROGRAM" trim "$1" "$2" --window 2 --low 10 --high 20 --target 4 --minimum 2; }

expect_exit() {
  expected=$1
  shift
  code=0
  "$@" 2> err || code=$?
  [ "$code" = "$expected" ] || { echo "$*: exit code $code, not $expected: $(cat err)"; exit 1; }
}

# Speech, with this many bytes of silence in the middle.
episode() { printf 'talk'; head -c "$1" /dev/zero; printf 'more'; }

episode 200 > in
episode 10 > expected_audio
printf 'start,end\n4,99\n' > expected_cuts

trim in out > cuts
cmp expected_audio out
cmp expected_cuts cuts

# Only the cut list may be wanted.
trim in /dev/null > cuts
cmp expected_cuts cuts

# A pipe may deliver a sample in two halves.
{ head -c 3 in; sleep 1; tail -c +4 in; } | trim /dev/stdin piped > cuts
cmp expected_audio piped
cmp expected_cuts cuts

# An empty pipe gives an empty output.
: | "$PROGRAM" trim /dev/stdin empty --window 1 --low 12500 --high 20000 --target 4 --minimum 2 > cuts
cmp /dev/null empty
echo start,end | cmp - cuts

# A pipe or a long file is trimmed on several threads, and a short file on one. All treat the output
# alike, except that a pipe may not replace it.
trim_file() { trim "$@"; }
trim_pipe() { cat "$1" | trim /dev/stdin "$2"; }
trim_long() {
  { head -c 4 "$1"; head -c 5000000 /dev/zero; tail -c +5 "$1"; } > padded
  trim padded "$2"
}

{ cat in; printf x; } > odd
ln -s loop loop
for way in trim_file trim_long trim_pipe; do
  mkdir "$way"
  echo old > "$way/private"
  chmod 600 "$way/private"
  expect_exit 2 "$way" odd "$way/private"
  [ "$(cat "$way/private")" = old ]
  if [ "$way" = trim_pipe ]; then
    expect_exit 2 "$way" in "$way/private"
    [ "$(cat "$way/private")" = old ]
    expect_exit 2 "$way" odd "$way/fresh"
  else
    "$way" in "$way/private" > cuts
    cmp expected_audio "$way/private"
  fi
  ls -l "$way/private" | grep -q '^-rw-------'

  ln -s linked "$way/link"
  "$way" in "$way/link" > cuts
  [ -L "$way/link" ]
  cmp expected_audio "$way/linked"

  for bad in "$way" "$way/new/" "$way/missing/out" loop; do
    expect_exit 3 "$way" in "$bad"
    expect_exit 2 "$way" odd "$bad"
  done
  [ "$(ls -A "$way" | tr '\n' ' ')" = 'link linked private ' ]
done

# The recording is safe under its other names too.
ln -s in soft
ln in hard
expect_exit 2 trim in soft
expect_exit 2 trim in hard
episode 200 | cmp - in

if [ -w /dev/full ]; then expect_exit 3 trim in out > /dev/full; fi

# A simulated clock can't time anything. At this window, the running sum does 2,400 times less work.
head -c 200000 /dev/urandom > long
"$PROGRAM" time long --window 4800 > timings
grep -q 'first 55,924 of 95,201 windows' timings
grep -q '^recomputed ' timings
grep -q '^running sum .*x faster' timings
