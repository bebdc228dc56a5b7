#!/bin/sh
# Saves labels with the built program, $PROGRAM, through real pipes and links. It runs in an empty
# folder.
set -eu
. "$(dirname "$0")/helpers.sh"
. "$(dirname "$0")/wav_helpers.sh"

options='--window 1 --low 10 --high 20 --target 4 --minimum 2'

# Two frames of speech on each side of this many frames of silence.
wav() { header 1 $((2 * $1 + 8)); printf talk; head -c $((2 * $1)) /dev/zero; printf more; }

wav 4 > trimmed
printf 'start,end\n4,100\n' > expected_cuts
printf '0.000083\t0.000083\tremoved 0.002000 s\n' > expected_labels

mkdir start
wav 100 > start/in
echo old > start/old
printf '9.000000\t9.000000\tremoved 10.000000 s\n' > start/labels
printf '12.500000\t12.500000\tremoved a cough here\n' > start/mine
{ cat start/labels; printf '15.000000\t15.000000\tcheck this laugh\n'; } > start/noted
: > start/empty
for name in in old labels out; do ln -s $name start/soft-$name; done
ln start/in start/hard-in
mkfifo start/fifo

trim() { "$PROGRAM" trim "$1" "$2" $options --labels "$3"; }
piped() { cat in | trim /dev/stdin "$@"; }

# Runs a command in a fresh copy of that folder, and checks its exit code.
run() {
  run_in_copy "$2"
  [ "$code" = "$1" ] || problem "$2: exit code $code: $(cat err)"
  cmp -s start/in work/in || problem "$2: the recording was damaged"
}

expect_audio() {
  cmp -s trimmed work/out && cmp -s expected_cuts cuts || problem "$1: wrong audio or cut list"
}

expect_labels() { cmp -s expected_labels "work/$2" || problem "$1: wrong labels"; }

contents() { (cd "$1" && ls -AF && cksum old labels mine noted empty); }

expect_refusal() {
  run 2 "$1"
  [ "$(contents work)" = "$(contents start)" ] && [ ! -s cuts ] || problem "$1: it left a trace"
  grep -q "$2" err || problem "$1: it said $(cat err)"
}

for way in 'trim in' 'trim /dev/stdin < in' piped; do
  for file in new labels soft-labels empty; do
    run 0 "$way out $file"
    expect_audio "$way out $file"
    expect_labels "$way out $file" $file
  done

  run 0 "$way /dev/null labels"
  expect_labels "$way /dev/null labels" labels
  run 0 "$way /dev/null /dev/null > /dev/null"

  for file in out ./out "$PWD/work/out"; do expect_refusal "$way out '$file'" 'the output'; done
  expect_refusal "$way out labels >> labels" 'standard output'

  # A link to the output leads nowhere until the audio has been saved.
  for file in nowhere/labels . fifo /dev/full soft-out; do
    run 3 "$way out $file"
    expect_audio "$way out $file"
    grep -q 'labels were lost' err || problem "$way out $file: it said $(cat err)"
  done

  run 3 "$way soft-out out"
  expect_audio "$way soft-out out"
done

for file in in soft-in hard-in; do
  expect_refusal "trim in out $file" 'the input'
  expect_refusal "trim /dev/stdin out $file < in" 'the input'
  expect_refusal "piped out $file" 'already exists'
done

for way in 'trim in' 'trim /dev/stdin < in' piped; do
  for file in old soft-old mine noted; do expect_refusal "$way out $file" 'already exists'; done
done

# Two of the tool's labels give way to one, and this WAV's size isn't taken for a signature.
printf '0.000313\t0.000313\tremoved 0.000625 s\n12.500000\t12.500000\tremoved 10.000000 s\n' > two
{ printf 'RIFFftypWAVEfmt '; field 16 4; field 1 2; field 1 2; field 12800 4; field 25600 4
  field 2 2; field 16 2; printf data; field 32 4; printf zzzz........................zzzz; } |
  "$PROGRAM" trim /dev/stdin piped --window 1 --low 12500 --high 20000 --target 4 --minimum 2 \
    --labels two > cuts 2> err
printf 'start,end\n4,12\n' | cmp - cuts
printf '0.000313\t0.000313\tremoved 0.000625 s\n' | cmp - two

expect_refusal 'trim in old soft-old' 'the output'
expect_refusal 'trim in .labels.4bc513f856980a8a.saving~ labels' 'unfinished save'
expect_refusal 'tail -c +45 in | trim /dev/stdin out labels' 'no rate'

# The labels are written where they're asked for, wherever the option stands.
run 0 '"$PROGRAM" trim --labels new in out $options'
expect_labels 'the option first' new

# They don't depend on the cut list.
run 3 'trim in out labels > /dev/full'
expect_labels 'a lost cut list' labels

# A million cuts, each of 6 frames, with 6 frames between their splices. That's 125 microseconds.
{ header 1 $unknown_size; yes '....talk................' | tr -d '\n' | tr . '\0' |
    head -c 24000000; } > long
"$PROGRAM" trim long out $options --labels labels > cuts 2> err
"$PROGRAM" trim long plain $options > plain_cuts 2> err
cmp plain out
cmp plain_cuts cuts
awk 'BEGIN {
  for (cut = 1; cut <= 1000000; cut++) {
    time = sprintf("%d.%06d", cut / 8000, cut % 8000 * 125)
    printf "%s\t%s\tremoved %s s\n", time, time, cut < 1000000 ? "0.000125" : "0.000083"
  }
}' | cmp - labels

[ "$problems" = 0 ]
