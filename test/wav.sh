#!/bin/sh
# Trims WAVs with the built program, $PROGRAM, through real pipes and links. It runs in an empty
# folder.
set -eu
. "$(dirname "$0")/helpers.sh"
. "$(dirname "$0")/wav_helpers.sh"

options='--window 2 --low 10 --high 20 --target 4 --minimum 2'
trim() { "$PROGRAM" trim "$1" "$2" $options; }

# Two frames of speech on each side of this many frames of silence.
audio() { printf 'LLRRllrr'; head -c $((4 * $1)) /dev/zero; printf 'llrrLLRR'; }
wav() { header 2 $((4 * $1 + 16)); audio "$1"; }

wav 5 > expected
printf 'start,end\n4,99\n' > expected_cuts
{ wav 100; printf note; field 3 4; printf odd; } > short
wav 2000000 > long

# A short file is saved on one thread, and a long file or a pipe on several.
ln -s linked link
for output in out link; do
  for input in short long; do
    trim "$input" "$output" > cuts
    cmp expected "$output"
  done
done

# A pipe may deliver a header or a frame in pieces.
{ head -c 7 short; sleep 0.3; head -c 47 short | tail -c +8; sleep 0.3; tail -c +48 short; } |
  trim /dev/stdin piped > cuts 2> summary
cmp expected piped
cmp expected_cuts cuts
grep -q '^left out 1 other chunk$' summary

{ header 2 $unknown_size; audio 100; } | trim /dev/stdin decoded > cuts
cmp expected decoded

trim short /dev/null | cmp expected_cuts -

# A decoder that dies is noticed if it has given a size, and a pipe still needs a new name.
refuse() {
  code=0
  trim /dev/stdin "$1" > cuts 2> err || code=$?
  [ "$code" = 2 ] && [ ! -s cuts ] && grep -q "$2" err
}

mkdir refused
head -c 5000000 long | refuse refused/out 'cut short'
[ -z "$(ls -A refused)" ]
cat short | refuse out 'already exists'
cmp expected out

# What a killed run leaves is a WAV, and can be trimmed once it's renamed.
{ header 2 0; seq 200000; } > speech
interrupt_run KILL killed < speech
mv "killed/$leftover" rescued
trim rescued out > cuts
size=$(($(wc -c < rescued) - 44))
{ header 2 $size; seq 200000 | head -c $size; } | cmp - out

"$PROGRAM" time long --window 100ms | grep -q 'first 55,924 of 1,995,205 windows'
