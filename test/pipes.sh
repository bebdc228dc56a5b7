#!/bin/sh
# Checks that audio from a pipe never replaces a file, and that its end is noticed, with the built
# program, $PROGRAM. It runs in an empty folder.
set -eu
. "$(dirname "$0")/helpers.sh"

options='--window 2 --low 12500 --high 20000 --target 8 --minimum 6'

# Speech, with this many samples of silence in the middle.
episode() { printf zzzzzzzz; for _ in $(seq "$1"); do printf ..; done; printf zzzzzzzz; }

episode 20 > recording

# The pipe may come from the output itself, or from a decoder that fails at once.
for decoder in 'cat a.raw' false; do
  cp recording a.raw
  code=0
  $decoder | "$PROGRAM" trim /dev/stdin a.raw $options > cuts 2> err || code=$?
  cmp -s recording a.raw || problem "$decoder: the recording was replaced"
  [ "$code" = 2 ] && [ ! -s cuts ] || problem "$decoder: exit code $code, and printed $(cat cuts)"
  grep -q 'already exists.*pipe needs a new name' err || problem "$decoder: it said $(cat err)"
done

episode 9 > trimmed
printf 'start,end\n8,19\n' > expected_cuts

# A folder with every kind of name for a file that's there, and for one that isn't.
mkdir start
cp recording start/in
echo old > start/old
: > start/empty
ln start/old start/hard
ln -s old start/soft
ln -s soft start/softer
ln -s absent start/dangling
mkfifo start/fifo
ln -s fifo start/soft-fifo
ln -s in start/soft-in
taken="old ./old ../work/old $PWD/work/old empty hard soft softer"

# The ways for audio to arrive. Each takes the output's name.
trim() { "$PROGRAM" trim "$1" "$2" $options; }
by_name() { trim in "$1"; }
by_link() { trim soft-in "$1"; }
by_redirection() { trim /dev/stdin "$1" < in; }
by_pipe() { cat in | trim /dev/stdin "$1"; }
by_descriptor() { cat in | trim /dev/fd/3 "$1" 3<&0 < in; }
by_fifo() { through fifo "$1"; }
by_fifo_link() { through soft-fifo "$1"; }
by_device() { trim /dev/null "$1"; }
by_redirected_device() { trim /dev/stdin "$1" < /dev/null; }

# The writer waits for a reader, so it has to be stopped after a refusal.
through() {
  cat in > fifo &
  status=0
  trim "$1" "$2" || status=$?
  kill $! 2> /dev/null || true
  wait
  return "$status"
}

run() { run_in_copy "$1 '$2'"; }

expect_trimmed() {
  run "$1" "$2"
  [ "$code" = 0 ] && cmp -s expected_cuts cuts || problem "$*: exit code $code: $(cat err)"
  [ "$2" = /dev/null ] || (cd work && cmp -s ../trimmed "$2") || problem "$*: the audio is wrong"
}

contents() { (cd "$1" && ls -AF && cksum in old empty hard); }

for output in $taken in; do
  for way in by_pipe by_descriptor by_fifo by_fifo_link by_device by_redirected_device; do
    run "$way" "$output"
    [ "$(contents work)" = "$(contents start)" ] || problem "$way $output: a file was changed"
    [ "$code" = 2 ] && [ ! -s cuts ] && grep -q 'already exists' err ||
      problem "$way $output: it wasn't refused"
  done
done

# Refusing everything isn't an answer.
for output in $taken; do
  for way in by_name by_link by_redirection; do expect_trimmed "$way" "$output"; done
done

for output in new dangling /dev/null; do
  for way in by_pipe by_descriptor by_fifo by_fifo_link; do expect_trimmed "$way" "$output"; done
done

# Standard input may be a named pipe whose writer has gone before the run begins. Under any name,
# that ends as the same bytes do after `|`.
ending() {
  rm -f new
  code=0
  timeout 10 "$PROGRAM" "$@" 2>&1 || code=$?
  echo "exit code $code"
  if [ -e new ]; then cksum new; fi
}

ln -s /dev/stdin soft-stdin
for decoder in false 'printf odd' 'cat recording'; do
  for name in /dev/stdin /dev/fd/0 soft-stdin; do
    for job in "trim $name new $options" "time $name --window 100"; do
      $decoder | ending $job > expected
      mkfifo gone
      $decoder > gone &
      { wait; rm gone; ending $job > got; } < gone
      cmp -s expected got || problem "$decoder, then $job: $(cat got)"
    done
  done
done

printf odd | ending time /dev/stdin --window 1 | grep -q '"/dev/stdin" isn.t 16-bit'

[ "$problems" = 0 ]
