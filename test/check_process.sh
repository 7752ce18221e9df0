#!/bin/sh
# A check gets what README.md promises it, and nothing that it starts outlives it, however it ends.
set -eu
. "$(dirname "$0")/helpers"

# start_traced NAME OPTION...: the promotion command marks its start and end in NAME.seen, and the
# wrapper's output goes to NAME.out.
start_traced() {
  start "$@" --check-every 200ms \
    --promote 'echo begun >> $STANDBY_NAME.seen; sleep 2; echo ended >> $STANDBY_NAME.seen' \
    -- sh -c 'echo $$ > $STANDBY_NAME.worker; exec "$0"' "$toy_worker" > "$1.out"
}

leave_helper='setsid sleep 600 & echo $! >> $STANDBY_NAME.helpers'
has_two_helpers() { [ -e "$1.helpers" ] && [ "$(wc -l < "$1.helpers")" -ge 2 ]; }
is_first_helper_gone() { [ ! -e "/proc/$(head -n 1 "$1.helpers")" ]; }

"$PROGRAM" init g --max-gap 1000 --settle 300ms
start_traced a --check 'echo $STANDBY_ROLE $STANDBY_WORKER_PID >> $STANDBY_NAME.seen
  echo dropped; ls -l /proc/$$/fd /proc/$PPID/fd >&2; '"$leave_helper"
wait_for grep -qs leader a.seen
printf 'standby %s\nbegun\nended\nleader %s\n' "$(cat a.worker)" "$(cat a.worker)" > expected
uniq a.seen | diff expected -
[ ! -s a.out ] || give_up "a check's output wasn't dropped"
grep -q /dev/null a.err || give_up "a check's errors were dropped"
! grep -q '\.lock' a.err || give_up "a check has a lock"
is_first_helper_gone a || give_up "a helper outlived a check that passed"

start_traced b --check "trap '' TERM; $leave_helper; wait" --check-timeout 1s
wait_for has_two_helpers b
wait_for is_first_helper_gone b

for how in TERM KILL; do
  start_traced "$how" --check "$leave_helper; wait" --check-timeout 1h
  wait_for test -s "$how.helpers"
  wait_for status_has "^$how .*no check passed yet"
  end "$how" "$how" || [ "$how" = KILL ]
  wait_for is_first_helper_gone "$how"
done
