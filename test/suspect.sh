#!/bin/sh
# A favorite whose promotion failed stays suspect for as long as its wrapper runs, even if that has
# to join the group again after a leftover, or a second wrapper tries to take its name.
set -eu
. "$(dirname "$0")/helpers"

"$PROGRAM" init g --max-gap 1000 --settle 300ms --probation 1s --backoff 1s --max-backoff 1s
start b --rank 2
wait_for status_has '^term 1: b leads'
start_leaky a --rank 1 --promote false
wait_for status_has '^a .*ready, but its last promotion failed$'
wait_for status_has '^term .*: b leads'
cp g/log settled

expect_name_in_use a
make_rejoin a
wait_for status_has '^a .* 0  ready, but its last promotion failed$'
cmp settled g/log

end TERM a
start a --rank 1
wait_for status_has '^term .*: a leads'
check_journal
