#!/bin/sh
# Whatever a copy was doing, and whatever becomes of its wrapper, it has no new worker while a process
# of its last run lives, and does get one afterward.
set -eu
. "$(dirname "$0")/helpers"

# Leaves a helper behind if its keeper is killed, which lives until there's a file named go.
cat > leaky << 'END'
setsid sh -c 'for _ in $(seq 600); do [ -e go ] || sleep 0.1; done; echo helper ended >> events' &
echo $PPID > keeper
exec sleep 600
END

# Its first run is the leaky one, if it's told so.
cat > worker << 'END'
echo worker started >> events
echo 0 > "$STANDBY_POSITION_FILE"
if [ "$1" = leaky ] && [ ! -e keeper ]; then exec sh ../leaky; fi
exec sleep 600
END

cat > expected << 'END'
worker started
helper ended
worker started
END

start_a() { start a --promote "$promote" -- sh ../worker "$worker"; }

has_three_events() { [ "$(wc -l < events)" -ge 3 ]; }

try() {
  role=$1 wrapper=$2
  enter "$role-$wrapper"
  trap 'touch go; end_all' EXIT
  case $role in
    standby) settle=1h promote=true worker=leaky standing='^a .*ready' ;;
    promoting) settle=0s promote='exec sh ../leaky' worker=tidy standing='a is being promoted' ;;
    leader) settle=0s promote=true worker=leaky standing='a leads' ;;
  esac

  "$PROGRAM" init g --max-gap 0 --settle $settle --backoff 1h --max-backoff 1h
  start_a
  wait_for status_has "$standing"
  wait_for test -s keeper
  kill -KILL "$(cat keeper)"
  sleep 3  # long enough for a restart
  if [ "$wrapper" != left-alone ]; then
    end "$wrapper" a || true
    expect_name_in_use a
  fi

  touch go
  wait_for grep -q 'helper ended' events
  [ "$wrapper" = left-alone ] || start_a
  wait_for has_three_events
  cmp -s ../expected events || give_up "$role, $wrapper: $(paste -sd , events)"
}

for role in standby promoting leader; do
  for wrapper in left-alone TERM KILL; do
    in_parallel try $role $wrapper
  done
done

wait_for_tries
