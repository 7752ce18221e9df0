#!/bin/sh
# Whatever a wrapper is doing, its worker's service gets to save just if the wrapper was signaled
# before the worker's first process ended.
set -eu
. "$(dirname "$0")/helpers"

# begin FOLDER TIMEOUT DOING: starts a, and has its wrapper doing that.
begin() {
  enter "$1"
  settle=0s promote=true check=true standing='a leads'
  case $3 in
    standing-by) settle=1h standing='^a .*ready' ;;
    promoting) promote='echo $$ > command; exec sleep 600' standing='a is being promoted' ;;
    checking) check='[ $STANDBY_ROLE = standby ] || { echo $$ > command; exec sleep 600; }' ;;
  esac

  "$PROGRAM" init g --max-gap 5 --settle $settle
  start a --promote "$promote" --stop-timeout "$2" \
    --check "$check" --check-every 500ms --check-timeout 1m --check-failures 1 \
    -- sh -c 'echo $$ > script; setsid sh "$service" 1 & wait'
  wait_for status_has "$standing"
  case $3 in
    promoting | checking) wait_for test -s command ;;
    waiting) flock g sh -c 'touch locked; sleep 2' & wait_for test -e locked; sleep 0.3 ;;
    frozen) flock g kill -STOP "$(cat a.pid)"; wait_for is_frozen a ;;
  esac

  processes=$(cat script command 2> /dev/null || true)
}

# expect_ending WORDS CRASHES
expect_ending() {
  wait "$(cat a.pid)" || give_up "$PWD: the wrapper exited with $?"
  rm a.pid
  [ "$(tail -n 1 a.err)" = "standby a: $1" ] || give_up "$PWD: the wrong ending"
  status_has "^a  *100  *-  *$2  *not running" || give_up "$PWD: the wrong count of crashes"
}

try_wrapper_first() {
  begin "$1-$2-$3" "$1" "$2"
  read -r wrapper < a.pid
  kill "-$3" "$wrapper"
  kill -KILL $processes 2> /dev/null || true  # The wrapper may have been quicker.
  if [ "$2" = frozen ]; then sleep 0.5; signal CONT a; fi
  expect_ending 'was stopped' 0
  [ -e saved ] || give_up "$PWD: the service was killed"
  [ "$(cat signals)" = TERM ] || give_up "$PWD: it got $(wc -l < signals) signals"
}

try_worker_first() {
  begin "$1-$2-worker" "$1" "$2"
  kill -KILL "$(cat script)"
  within 1 is_service_gone
  signal TERM a
  expect_ending 'was killed by signal 9' 1
  [ ! -e signals ] || give_up "$PWD: the service wasn't killed at once"
}

try_both_orders() {
  for kind in TERM INT HUP; do (try_wrapper_first "$1" "$2" $kind); done
  [ "$2" = frozen ] || (try_worker_first "$1" "$2")
}

for timeout in 10s 5m; do
  for doing in standing-by promoting leading checking waiting frozen; do
    in_parallel try_both_orders $timeout $doing
  done
done

wait_for_tries
