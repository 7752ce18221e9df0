#!/bin/sh
# README.md's check catches the example worker freezing, as a standby and as the leader.
set -eu
. "$(dirname "$0")/helpers"

check='touch $STANDBY_NAME.asked; sleep 1
  test g/copies/$STANDBY_NAME/position -nt $STANDBY_NAME.asked'

note_worker='echo $STANDBY_WORKER_PID > $STANDBY_NAME.new; mv $STANDBY_NAME.new $STANDBY_NAME.worker'

"$PROGRAM" init g --max-gap 1000 --settle 300ms --backoff 1s
start a --check-every 200ms --check "$note_worker; $check"
wait_for grep -qsx '1 a' journal
start b --check-every 200ms --check "$note_worker; $check"
wait_for status_has '^b .*ready'

kill -STOP "$(cat b.worker)"
wait_for grep -q 'failed its checks' b.err
wait_for status_has '^b .* 1  ready$'

frozen=$(cat a.worker)
kill -STOP "$frozen"
wait_for grep -q 'term 2: chose b .* after a failed its checks' g/log
[ ! -e "/proc/$frozen" ] || give_up "the frozen worker outlived its term"
wait_for grep -qx '2 b' journal
wait_for status_has '^a .* 1  ready$'
check_journal
