#!/bin/sh
# A favorite's promotion kills its worker. It has had its try for as long as its wrapper runs, even if
# that has to join the group again after a leftover, or a second wrapper tries to take its name.
set -eu
. "$(dirname "$0")/helpers"

tried='^a .*ready, but has had its try as favorite$'

"$PROGRAM" init g --max-gap 1000 --settle 1s --probation 1s --backoff 1s --max-backoff 1s
start b --rank 2
wait_for status_has '^term 1: b leads'
start_leaky a --rank 1 --promote 'test -e fixed || { kill -9 $STANDBY_WORKER_PID; sleep 5; }'
wait_for status_has '^term 3: b leads'
wait_for status_has "$tried"
cp g/log settled

expect_name_in_use a
make_rejoin a
wait_for status_has "$tried"
sleep 3  # long enough for a probation and an election
cmp settled g/log

touch fixed
"$PROGRAM" promote g a > /dev/null
wait_for status_has '^term 4: a leads'
wait_for status_has '^b .*ready'
"$PROGRAM" init g --max-gap 1000 --settle 1s --probation 1h --backoff 1s --max-backoff 1s
"$PROGRAM" step-down g > /dev/null
wait_for status_has '^term 5: b leads'
wait_for status_has '^a .*ready$'
