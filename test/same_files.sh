#!/bin/sh
# Gives the built program, $PROGRAM, one file in two roles. It runs in an empty folder.
set -eu

options='--window 2 --low 10 --high 20 --target 4 --minimum 2'
fail() { echo "$*" >&2; exit 1; }

# Speech, with this many bytes of silence in the middle.
episode() { printf 'talk'; head -c "$1" /dev/zero; printf 'more'; }

episode 200 > recording

# Kills a run that's saving to `out`, and finds the hidden file that it leaves.
mkdir killed
mkfifo live
"$PROGRAM" trim live killed/out $options &
for _ in $(seq 300); do
  leftover=$(ls -A killed)
  if [ -n "$leftover" ]; then break; fi
  sleep 0.1
done
kill -KILL $!
wait $! 2> /dev/null || true
[ -n "$leftover" ] || fail "the run made no hidden file"

# After a live recording, that file may be the only copy.
cp recording "killed/$leftover"
"$PROGRAM" trim "killed/$leftover" killed/out $options > cuts 2> err || true
cmp recording "killed/$leftover" || fail "trimming what a killed run left has destroyed it"
