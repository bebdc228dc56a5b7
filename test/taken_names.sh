#!/bin/sh
# Gives the output's name to a file of mine while the built program, $PROGRAM, is running. It runs
# in an empty folder.
set -eu
. "$(dirname "$0")/helpers.sh"
. "$(dirname "$0")/wav_helpers.sh"

options='--window 2 --low 10 --high 20 --target 4 --minimum 2'

# Starts to trim $1 to $2, in the folder `work`.
start() {
  (cd work && exec "$PROGRAM" trim "$1" "$2" $options --labels labels) > cuts 2> err &
}

expect_refusal() {
  code=0
  wait $! || code=$?
  [ "$code" = 3 ] && [ ! -s cuts ] && grep -q exists err || problem "$1: exit code $code: $(cat err)"
  [ ! -e work/labels ] && [ -z "$(hidden_files work)" ] || problem "$1: it left a file"
}

reset() {
  rm -rf work
  mkdir -p work/folder
  ln -s folder/out work/link
}

# The recording is 4 GB of silence, which takes no room on the disk and a while to read. The command
# $2 leaves it at $3.
moved_recording() {
  reset
  header 1 $unknown_size > work/in
  truncate -s 4000000044 work/in
  start in "$1"
  await_save work
  (cd work && eval "$2")
  expect_refusal "$2"
  [ "$(wc -c < "work/$3")" = 4000000044 ] || problem "$2: the recording was replaced"
}

# The command $2 saves a file of mine at $3, while the pipe is still open.
mkfifo live
saved_beside_pipe() {
  reset
  start ../live "$1"
  exec 3> live
  { header 1 0; printf talk; } >&3
  await_save work
  (cd work && eval "$2")
  exec 3>&-
  expect_refusal "$2"
  [ "$(cat "work/$3")" = mine ] || problem "$2: my file was replaced"
}

moved_recording out 'mv in out' out
moved_recording link 'mv in folder/out' folder/out
moved_recording out 'ln -s in out' out

saved_beside_pipe out 'echo mine > out' out
saved_beside_pipe out 'echo mine > other; ln -s other out' out
saved_beside_pipe link 'echo mine > link' link

# The save keeps to the place where it began, even if the output's name no longer leads there.
saved_beside_pipe link 'echo mine > link; rm link' folder/out
for output in folder/out link; do
  saved_beside_pipe $output 'mv folder moved; echo mine > moved/out' moved/out
done

# With no audio, the refusal comes before any save, and so spares what an interrupted one left.
reset
echo mine > work/.out.19f79b1921bbcfff.saving~
start ../live out
exec 3> live
header 1 0 >&3
echo mine > work/out
exec 3>&-
code=0
wait $! || code=$?
[ "$code" = 3 ] && [ -n "$(hidden_files work)" ] || problem "no audio: exit code $code: $(cat err)"

# Refusing everything isn't an answer. The name only has to be free when the audio is ready.
reset
start ../live out
exec 3> live
{ header 1 0; printf talk; } >&3
await_save work
echo mine > work/out
mv work/out work/mine
exec 3>&-
wait $! || problem "a name that's free again was refused: $(cat err)"
{ header 1 4; printf talk; } | cmp - work/out

[ "$problems" = 0 ]
