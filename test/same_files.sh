#!/bin/sh
# Gives the built program, $PROGRAM, one file in two roles. It runs in an empty folder.
set -eu
. "$(dirname "$0")/helpers.sh"

options='--window 2 --low 10 --high 20 --target 4 --minimum 2'

# Speech, with this many bytes of silence in the middle.
episode() { printf 'talk'; head -c "$1" /dev/zero; printf 'more'; }

episode 200 > recording
episode 10 > trimmed
printf 'start,end\n4,99\n' > expected_cuts

# Kills a run that's saving to `out`, and finds the hidden file that it leaves.
seq 200000 > speech
interrupt_run KILL killed < speech

# After a live recording, that file may be the only copy.
cp recording "killed/$leftover"
"$PROGRAM" trim "killed/$leftover" killed/out $options > cuts 2> err || true
cmp recording "killed/$leftover" || problem "trimming what a killed run left has destroyed it"
grep -q 'rename it first' err || problem "the refusal doesn't say what to do: $(cat err)"

# A slip in the redirection sends the cut list to the output, or to the recording.
cp recording in
if "$PROGRAM" trim in out $options > out 2> err; then problem "the cut list was lost unreported"; fi
"$PROGRAM" trim in out $options >> in 2> err || true
cmp recording in || problem "the cut list was written into the recording"

# Every file that the tool may meet in the folder, under each kind of name, holds the recording.
mkdir start
for name in in out "$leftover"; do
  cp recording "start/$name"
  ln -s "$name" "start/soft-$name"
done
ln start/in start/hard-in
names=$(ls -A start)

# Runs the command $2, which reads the file $1, in a fresh copy of that folder. Whatever it decides,
# the recording has to survive.
run() {
  run_in_copy "\"\$PROGRAM\" $2"
  cmp -s recording "work/$1" || problem "$2: the recording was damaged"
  [ "$code" = 0 ] || [ "$code" = 2 ] || problem "$2: exit code $code: $(cat err)"
}

# Trims the file $1, by the name $2, to $3, and adds the cut list to $4. If that's said to have
# succeeded, both results have to be there.
check() {
  job="trim $2 $3 $options < $1 >> $4"
  run "$1" "$job"
  if [ "$code" != 0 ]; then return; fi
  cmp -s trimmed "work/$3" || problem "$job: the audio is wrong"
  tail -c "$(wc -c < expected_cuts)" "work/$4" | cmp -s expected_cuts - ||
    problem "$job: the cut list is wrong"
}

for input in $names; do
  for output in $names new; do
    check "$input" /dev/stdin "$output" cuts
    for list in cuts in out new "$leftover"; do check "$input" "$input" "$output" "$list"; done
  done

  run "$input" "time $input --window 2 >> $input"
done

# Refusing everything isn't an answer.
for input in in soft-in hard-in; do
  for output in out soft-out new; do
    check "$input" "$input" "$output" cuts
    [ "$code" = 0 ] || problem "trim $input $output was refused: $(cat err)"
  done
done

# A device or a pipe holds nothing to lose.
run in "trim in /dev/null $options > /dev/null"
[ "$code" = 0 ] || problem "a run for the summary alone was refused: $(cat err)"
"$PROGRAM" trim start/in out $options 2> err | cmp expected_cuts - || problem "a pipe got no list"

[ "$problems" = 0 ]
