#!/bin/sh
# A start script runs a service without exec. However long the stop timeout is, the service is only
# waited for in a stop, and only until it has ended.
set -eu
. "$(dirname "$0")/helpers"

cat > start.sh << 'END'
echo $$ > script
setsid sh "$service" 1 &
until [ -e quit ]; do sleep 0.1; done
exit 3
END

# Kills the script while its wrapper is frozen, which leaves the service running for now.
crash_unseen() {
  flock g kill -STOP "$(cat a.pid)"
  wait_for is_frozen a
  kill -KILL "$(cat script)"
  sleep 3
  status_has '^term 1: a leads' || give_up "$timeout, $how: a lost the seat while its service lived"
}

try() {
  timeout=$1 how=$2
  enter "$timeout-$how"
  "$PROGRAM" init g --max-gap 5 --settle 1s --probation 1h --backoff 1h --max-backoff 1h
  start a --rank 1 --promote true --stop-timeout "$timeout" -- sh ../start.sh
  wait_for status_has '^term 1: a leads'
  start b --rank 2 -- sh -c "$idle"
  wait_for status_has '^b .*ready'

  case $how in
    stopped) signal TERM a; ending='was stopped' ;;
    killed) kill -KILL "$(cat script)"; ending='was killed by signal 9' ;;
    exited) touch quit; ending='crashed with exit code 3' ;;
    vanished) end KILL a || true; ending=vanished ;;
    resumed) crash_unseen; signal CONT a; ending='was killed by signal 9' ;;
    never-resumed) crash_unseen; end KILL a || true; ending=vanished ;;
  esac

  within 5 status_has '^term 2: b leads'
  grep -q "term 2: chose b .* after a $ending" g/log || give_up "$timeout, $how: the wrong ending"
  is_service_gone || give_up "$timeout, $how: the service outlived its term"
  if [ "$how" = stopped ]; then
    wait "$(cat a.pid)"
    rm a.pid
    [ -e saved ] && [ "$(cat signals)" = TERM ] || give_up "$timeout: the service was cut short"
  else
    [ ! -e signals ] || give_up "$timeout, $how: the service wasn't killed at once"
  fi
}

# A script that has ended before its wrapper can look at it.
try_brief() {
  enter brief
  "$PROGRAM" init g --max-gap 5
  timeout -s KILL 10 "$PROGRAM" run g a --promote true --stop-timeout 5m -- sh -c 'sleep 600 &' 2> a.err \
    || give_up "a brief script's leftover was waited for"
}

in_parallel try_brief
for timeout in 10s 5m; do
  for how in stopped killed exited vanished resumed never-resumed; do
    in_parallel try $timeout $how
  done
done

wait_for_tries
