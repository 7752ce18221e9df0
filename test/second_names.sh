#!/bin/sh
# Two failovers among real links and snapshots, one of which is b's own folder.
set -eu
. "$(dirname "$0")/helpers"

"$PROGRAM" init g --max-gap 5 --settle 1s --probation 1h
start a --rank 1 -- sh -c "$idle"
wait_for status_has '^term 1: a leads'
mkdir g/copies/disk2 outside
ln -s disk2 g/copies/b
start b --rank 2 -- sh -c "$idle"
start c --rank 3 -- sh -c "$idle"
wait_for status_has '^b .*ready'
wait_for status_has '^c .*ready'

ln -s a g/copies/primary
ln -s primary g/copies/chained
ln -s loop g/copies/loop
ln -s nothing g/copies/dangling
ln -s ../../outside g/copies/out
cp -al g/copies/c g/copies/spare || true  # A card's temporary file may go as it's being linked.

"$PROGRAM" step-down g > /dev/null
within 4 status_has '^term 2: b leads'
wait_for status_has '^a .*ready'
end TERM b
within 4 status_has '^term 3: a leads'

[ "$(listed)" = 'a b c' ] || give_up "a wrong row"
[ "$(grep -oE '(chose|over) [^ ]*' g/log | cut -d ' ' -f 2 | xargs)" = 'a b a c a b c' ] \
  || give_up "a wrong line in the log"
