#!/bin/sh
# However a worker starts its service, and whatever it's stopped for, the service gets one SIGTERM and
# more than a minute of its timeout.
set -eu
. "$(dirname "$0")/../test/helpers"

try() {
  shape=$1 cause=$2
  enter "$shape-$cause"
  case $shape in
    direct) worker='exec sh "$service" 65' ;;
    pipeline) worker='sh "$service" 65 2> /dev/null | cat' ;;
    session) worker='setsid sh "$service" 65 & wait' ;;
    orphan) worker='(setsid sh "$service" 65 &); exec sleep 600' ;;
  esac

  "$PROGRAM" init g --max-gap 5 --settle 0s --probation 1s
  start a --rank 2 --promote true --stop-timeout 2m \
    --check 'test ! -e sick' --check-failures 1 -- sh -c "$worker"
  wait_for status_has '^term 1: a leads'
  start b --rank 3 -- sh -c "$idle"
  wait_for status_has '^b .*ready'

  case $cause in
    signal) signal TERM a ;;
    request) "$PROGRAM" step-down g > /dev/null ;;
    checks) touch sick ;;
    favorite) start c --rank 1 -- sh -c "$idle" ;;
    lock) rm g/copies/a/presence.lock ;;
  esac

  within 80 grep -q 'term 2: chose' g/log
  [ -e saved ] || give_up "$shape, $cause: the service was killed"
  [ "$(cat signals)" = TERM ] || give_up "$shape, $cause: it got $(wc -l < signals) signals"
}

for shape in direct pipeline session orphan; do
  for cause in signal request checks favorite lock; do
    in_parallel try $shape $cause
  done
done

wait_for_tries
