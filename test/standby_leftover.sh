#!/bin/sh
# A standby's helper outlives its worker. It would hear that copy's next promotion, and then carry on
# beside the leader after that.
set -eu
. "$(dirname "$0")/helpers"

"$PROGRAM" init g --max-gap 1000 --settle 0s --backoff 0s --probation 1h
start b --rank 1
wait_for grep -qsx '1 b' journal
start_leaky a --rank 1
wait_for test -s a.helper
wait_for status_has '^a .*ready'

strand_helper a
wait_for grep -q 'killed by signal 9' a.err
sleep 3  # long enough for a restart
if "$PROGRAM" promote g a; then
  wait_for grep -qx '2 a' journal
  end TERM a
  wait_for grep -qx '3 b' journal
  sleep 1
fi

check_journal
