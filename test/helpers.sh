# Runs the built program, $PROGRAM, for the scripts, which include this file.

# Reports a failure and goes on. A script that calls this ends by checking $problems.
problems=0
problem() { echo "$*" >&2; problems=$((problems + 1)); }

# Runs the command $1 in `work`, a fresh copy of the folder `start`. Leaves its exit code in $code,
# and what it printed in the files `cuts` and `err`.
run_in_copy() {
  rm -rf work
  cp -a start work
  code=0
  (cd work && eval "$1") > cuts 2> err || code=$?
}

# Lists the unfinished saves below the folder $1. Any other arguments are conditions for `find`.
hidden_files() { find "$@" -name '*.saving~'; }

# Waits until `hidden_files` finds one.
await_save() {
  for _ in $(seq 3000); do
    if [ -n "$(hidden_files "$@")" ]; then return; fi
    sleep 0.01
  done
  echo "the save never began: $(cat err)" >&2
  exit 1
}

# Trims standard input to `out` in the new folder $2, with $options, and keeps the pipe open. Sends
# the signal $1 once some audio is in the run's hidden file, and leaves that name in $leftover. It
# takes about a megabyte of speech to get that far.
interrupt_run() {
  mkdir "$2"
  mkfifo live
  "$PROGRAM" trim live "$2/out" $options 2> err &
  exec 3> live
  cat >&3
  await_save "$2" -size +0
  kill -s "$1" $!
  wait $! 2> /dev/null || true
  exec 3>&-
  leftover=$(ls -A "$2")
}
