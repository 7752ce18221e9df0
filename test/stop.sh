#!/bin/sh
# A stop sends SIGTERM to all of a worker's processes, even frozen ones and those that have left its
# session, and kills them once the timeout is over.
set -eu
. "$(dirname "$0")/helpers"

cat > stubborn << 'END'
trap 'sleep 0.5; touch $1.cleaned' TERM
echo $$ > $1.id
for _ in $(seq 500); do sleep 0.1; done
touch $1.survived
END

"$PROGRAM" init g --max-gap 0 --settle 0s
start a --promote true --stop-timeout 5s -- sh -c \
  'echo 0 > "$STANDBY_POSITION_FILE"; setsid sh stubborn left & sh stubborn frozen & wait'
wait_for status_has 'a leads'
wait_for test -s left.id -a -s frozen.id

kill -STOP "$(cat frozen.id)"
end TERM a
[ -e left.cleaned ] && [ -e frozen.cleaned ] || give_up "a process had no time to clean up"
[ ! -e left.survived ] && [ ! -e frozen.survived ] || give_up "a process wasn't killed"
