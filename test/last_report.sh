#!/bin/sh
# A leader's helper outlives its worker, and does more work than the allowed gap before it ends.
# That work has to reach the mark, whether the wrapper is left alone or stopped meanwhile.
set -eu
. "$(dirname "$0")/helpers"

top=$PWD
cat > idle << 'END'
while :; do echo 0 > "$STANDBY_POSITION_FILE"; sleep 0.05; done
END
cat > helper << 'END'
for _ in $(seq 600); do [ -e go ] || sleep 0.1; done
echo 500 > "$STANDBY_POSITION_FILE"
END

for wrapper in left-alone stopped; do
  mkdir "$top/$wrapper"
  cd "$top/$wrapper"
  "$PROGRAM" init g --max-gap 100 --settle 0s --backoff 1h --max-backoff 1h
  start a --rank 1 -- sh -c 'setsid sh ../helper & exec sh ../idle'
  wait_for status_has '^term 1: a leads'
  start b --rank 2 -- sh ../idle
  wait_for status_has '^b .*ready'

  kill_keeper a
  wait_for grep -q 'still running' a.err
  if [ $wrapper = stopped ]; then
    end TERM a && give_up "a's wrapper exited with 0, though its helper lives"
  fi

  touch go
  wait_for status_has '^b .*500 behind'
  wait_for status_has '^term 1: nobody leads'
  [ $wrapper = stopped ] || wait_for status_has '^a  *1  *0  *1  500 behind'
  end_all
done
