#!/bin/sh
# A favorite whose promotion failed stays suspect for as long as its wrapper runs, even if that has
# to join the group again after a leftover, or a second wrapper tries to take its name.
set -eu
. "$(dirname "$0")/helpers"

"$PROGRAM" init g --max-gap 1000 --settle 300ms --probation 1s --backoff 1s --max-backoff 1s
start b --rank 2
wait_for status_has '^term 1: b leads'
start a --rank 1 --promote false -- sh -c \
  'echo $$ > a.worker; setsid "$0" & echo $! > a.helper; wait' "$toy_worker"
wait_for status_has '^a .*ready, but its last promotion failed$'
wait_for status_has '^term .*: b leads'
cp g/log settled

"$PROGRAM" run g a --promote true -- true 2>&1 | grep -q 'a is already running'
helper=$(cat a.helper)
trap 'kill -KILL $helper 2> /dev/null || true; end_all' EXIT
kill_keeper a
wait_for grep -q 'killed by signal 9' a.err
wait_for sh -c 'tail -n 1 a.err | grep -q "still running"'
kill -KILL "$helper"
trap end_all EXIT
wait_for status_has '^a .* 0  ready, but its last promotion failed$'
cmp settled g/log

end TERM a
start a --rank 1
wait_for status_has '^term .*: a leads'
check_journal
