#!/bin/sh
# The worker and the promotion command get what README.md promises them: their variables, and the
# copy's own two locks as descriptors 100 and 101.
set -eu
. "$(dirname "$0")/helpers"

# record FILE notes what it has inherited. The kernel lists a descriptor's lock only under the open
# file that holds it, so a file that was merely opened again wouldn't pass.
cat > record << 'END'
for fd in 100 101; do
  echo "$fd $(readlink /proc/$$/fd/$fd) $(grep -o 'FLOCK.*WRITE' /proc/$$/fdinfo/$fd | tr -s ' ')"
done > "$1"
echo "$STANDBY_NAME" >> "$1"
END

"$PROGRAM" init g --max-gap 0 --settle 0s
start a \
  --promote 'sh record promotion; echo "$1 $STANDBY_TERM $STANDBY_WORKER_PID" > promoted' \
  -- sh -c 'echo 0 > "$STANDBY_POSITION_FILE"
    until [ -s promoted ]; do sleep 0.1; done
    sh record worker; echo $$ > worker.id; sleep 600'
wait_for test -s worker.id

cat > expected << END
100 $(pwd -P)/g/copies/a/presence.lock FLOCK ADVISORY WRITE
101 $(pwd -P)/g/leader.lock FLOCK ADVISORY WRITE
a
END
diff expected promotion
diff expected worker
echo "1 1 $(cat worker.id)" | diff - promoted
