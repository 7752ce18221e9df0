#!/bin/sh
# Takes the built program, $PROGRAM, through each kind of succession with real processes.
set -eu
. "$(dirname "$0")/helpers"

"$PROGRAM" init g --max-gap 100 --settle 500ms --backoff 1s --probation 1h
start a --rank 1
wait_for grep -qsx '1 a' journal
start b --rank 2
wait_for status_has '^b .*ready'

# A crashed worker is replaced by a standby, and comes back as one.
kill -KILL "$(cat a.worker)"
wait_for grep -qx '2 b' journal
grep -q 'term 2: chose b .* after a was killed by signal 9' g/log
wait_for status_has '^a .* 1  ready'

# The favorite comes back once its probation is over.
"$PROGRAM" init g --max-gap 100 --settle 2s --backoff 1s --probation 1s
wait_for grep -qx '3 a' journal
grep -q 'term 3: chose a .* after b stepped down for a' g/log
"$PROGRAM" init g --max-gap 100 --settle 500ms --backoff 1s --probation 1h

# A frozen standby holds the election up only until it's seen to be silent.
start c --rank 3
wait_for status_has '^b .*ready'
wait_for status_has '^c .*ready'
signal STOP b
end TERM a
wait_for grep -qx '4 c' journal
signal CONT b
wait_for status_has '^b .*ready'

"$PROGRAM" step-down g
wait_for grep -qx '5 b' journal
check_journal
