#!/bin/sh
# Neither a plain file in copies/ nor a full copy of a standby's folder is taken for a copy.
set -eu
. "$(dirname "$0")/helpers"

"$PROGRAM" init g --max-gap 5 --settle 1s --probation 10s --backoff 1s --max-backoff 1s
start a --rank 1 -- sh -c "$idle"
wait_for status_has '^term 1: a leads'
start b --rank 2 -- sh -c "$idle"
wait_for status_has '^b .*ready'

echo 'a note' > g/copies/notes
cp -a g/copies/b g/copies/spare || true  # A card's temporary file may go as it's being copied.
[ -s g/copies/spare/card.json ] || give_up "b's folder wasn't copied"
end TERM a
within 4 status_has '^term 2: b leads'
[ "$(listed)" = 'a b' ] || give_up "a wrong row"
! grep -qE 'notes|spare' g/log || give_up "a wrong line in the log"
