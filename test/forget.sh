#!/bin/sh
# Forgets twelve retired copies at once, while two others carry on.
set -eu
. "$(dirname "$0")/helpers"

workers() { cat a.err b.err | grep -c 'started as a standby'; }

"$PROGRAM" init g --max-gap 1000 --settle 300ms --probation 1h
start a --rank 1
wait_for status_has '^term 1: a leads'
start b --rank 2
wait_for status_has '^b .*ready'

retired="$(seq -f 'old%g' 11) $(printf '%0200d' 0)"
for old in $retired; do start "$old" --rank 3; done
for old in $retired; do
  wait_for status_has "^$old .*ready"
  end TERM "$old"
done

# All that's in a copy's folder goes, but nothing that a link there leads to.
mkdir -p g/copies/old1/cache/deep outside
touch outside/kept
(cd g/copies/old1/cache/deep && seq 20000 | xargs touch)
ln -s "$PWD/outside" g/copies/old1/out
ln -s ../b g/copies/old1/neighbor

cp g/log earlier
commands=
for old in $retired; do
  "$PROGRAM" forget g "$old" > "$old.out" &
  commands="$commands $!"
done
for command in $commands; do wait "$command"; done

for old in $retired; do
  [ "$(cat "$old.out")" = "forgot $old" ]
  echo "term 1: the operator forgot $old"
done | sort > expected
head -n 1 g/log | diff earlier -
tail -n +2 g/log | cut -d ' ' -f 2- | sort | diff expected -
[ "$(ls -A g/copies | xargs)" = 'a b' ] || give_up "left behind: $(ls -A g/copies)"
[ -e outside/kept ] || give_up "a link was followed"

# A frozen copy is still running.
flock g kill -STOP "$(cat b.pid)"
code=0
"$PROGRAM" forget g b 2> refusal || code=$?
signal CONT b
[ "$code $(cat refusal)" = '1 standby: b is still running' ] || give_up "b wasn't refused"

wait_for status_has '^b .*ready'
status_has '^term 1: a leads'
[ "$(workers)" = 2 ] || give_up "a worker was started again"

end TERM a
wait_for grep -qx '2 b' journal
[ "$(grep -o 'term 2: passed over [^ ]*' g/log)" = 'term 2: passed over a' ]
check_journal
