#!/bin/sh
# The leader's work is done by a process that has left its worker's session and ignores SIGTERM.
# No successor may start while that lives.
set -eu
. "$(dirname "$0")/helpers"

start_evasive() {
  start "$1" --rank 1 \
    -- sh -c 'trap "" TERM; setsid "$0" & echo $! > "$STANDBY_NAME.helper"; wait' "$toy_worker"
}

"$PROGRAM" init g --max-gap 100 --settle 0s --probation 1h
start_evasive a
wait_for grep -qsx '1 a' journal
start_evasive b
wait_for status_has '^b .*ready'

# Killing the wrapper kills everything below it.
end KILL a || true
wait_for grep -qx '2 b' journal
wait_for status_has '^term 2: b leads'
start c --rank 2
wait_for status_has '^c .*ready'

# If the process that does that killing is killed first, the helper lives on, and so does its lock.
strand_helper b
wait_for grep -q 'still running' b.err

# The work that it does meanwhile reaches the saved mark.
is_saved_mark_over() { [ "$(grep '"mark"' g/state.json | tr -dc 0-9)" -gt "$1" ]; }
wait_for is_saved_mark_over "$(wc -l < journal)"

end KILL b || true
sleep 1
flock --nonblock --shared g/leader.lock true && give_up "the helper has lost the leader's lock"

# It has b's presence lock too, so the seat and the name are still taken.
status_has '^term 2: b leads'
status_has '^b .*leader, stopping'
expect_name_in_use b

kill_helper
wait_for grep -qx '3 c' journal
check_journal
