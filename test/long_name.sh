#!/bin/sh
# The longest name that's allowed is also the longest that a folder can have.
set -eu
. "$(dirname "$0")/helpers"

longest=$(printf '%0255d' 0 | tr 0 n)
run_as() {
  timeout 60 "$PROGRAM" run g "$1" --promote true \
    -- sh -c 'echo 10 > "$STANDBY_POSITION_FILE"; sleep 3' 2>> long.err
}

"$PROGRAM" init g --max-gap 5 --settle 1s --probation 10s --backoff 1s --max-backoff 1s
run_as "$longest" || give_up "the wrapper exited with $?"
grep -q "term 1: chose $longest (" g/log || give_up "the log lacks the name"

code=0
run_as "${longest}n" || code=$?
[ $code = 2 ] || give_up "a name that's too long gave $code"
