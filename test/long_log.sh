#!/bin/sh
# Uses a log of 100 GB, nearly all of it a hole, which would take minutes to read from its start.
set -eu
. "$(dirname "$0")/helpers"

"$PROGRAM" init g --max-gap 100 --settle 0s --probation 1h
trap 'end_all; rm -f g/log' EXIT
start a --rank 1
wait_for status_has '^term 1: a leads'
cp g/state.json yesterday
truncate -s 100G long
{ echo; cat g/log; } >> long
mv long g/log

start b --rank 2
wait_for status_has '^b .*ready'
timeout 10 "$PROGRAM" promote g a --force | grep -q '^the mark is now'
timeout 10 "$PROGRAM" step-down g
wait_for status_has '^term 2: b leads'
end TERM a
timeout 10 "$PROGRAM" forget g a
tail -n 1 g/log | grep -q 'term 2: the operator forgot a$'

flock g cp yesterday g/state.json
timeout 10 "$PROGRAM" status g 2>&1 | grep -q 'state.json .* term 1, .* term 2$'
