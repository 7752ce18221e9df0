#!/bin/sh
# A leader's worker is killed after its program has been removed, so it can't be started again.
set -eu
. "$(dirname "$0")/helpers"

printf '#!/bin/sh\n%s\n' "$idle" > service
chmod +x service

"$PROGRAM" init g --max-gap 5 --settle 1s --probation 10s --backoff 1s --max-backoff 1s
start a --rank 1 -- ./service
wait_for status_has '^term 1: a leads'
start b --rank 2 -- sh -c "$idle"
wait_for status_has '^b .*ready'

rm service
kill -KILL "$(cat a.worker)"
code=0
wait "$(cat a.pid)" || code=$?
rm a.pid
[ "$code $(tail -n 1 a.err)" = "1 standby: can't run ./service: no such file or folder" ] \
  || give_up "a's wrapper ended wrongly, with $code"

wait_for status_has '^term 2: b leads'
grep -q 'term 2: chose b .* after a was killed by signal 9' g/log || give_up "the wrong ending"
status_has '^a  *1  *-  *1  not running$' || give_up "the wrong count of crashes"
