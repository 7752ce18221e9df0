#!/bin/sh
# A service manager sends SIGTERM to a wrapper, and straight afterward to all that's below it. The
# worker is a script that runs a service without exec, and the service needs time to save.
set -eu
. "$(dirname "$0")/helpers"

echo 'echo $$ > script.id; sh "$service" $1; echo "the script went on"' > start.sh

# begin FOLDER SECONDS [OPTION...]: a leads, with a service that needs that long, and b is ready.
begin() {
  enter "$1"
  seconds=$2
  shift 2
  "$PROGRAM" init g --max-gap 5 --settle 1s --probation 10s --backoff 1s --max-backoff 1s
  start a --rank 1 --promote true "$@" -- sh ../start.sh "$seconds"
  wait_for status_has '^term 1: a leads'
  start b --rank 2 --promote "$look_for_save" -- sh -c "$idle"
  wait_for status_has '^b .*ready'
}

# Lists a process and all that's below it, parents first.
family() {
  echo "$1"
  for child in $(cat /proc/"$1"/task/*/children 2> /dev/null); do family "$child"; done
}

milliseconds() { date +%s%3N; }

signal_everything() {
  processes=$(family "$(cat a.pid)")
  began=$(milliseconds)
  kill -TERM $processes 2> /dev/null || true  # A sleep may have ended meanwhile.
}

# expect_stop SECONDS WORK: the stop takes about that long, and b finds the work saved or lost.
expect_stop() {
  wait "$(cat a.pid)" || give_up "$PWD: the wrapper exited with $?"
  took=$(($(milliseconds) - began))
  rm a.pid
  is_service_gone || give_up "$PWD: the service outlived its wrapper"
  wait_for status_has '^term 2: b leads'
  [ "$(cat found)" = "$2" ] || give_up "$PWD: the work was $(cat found)"
  [ $took -ge "${1}000" ] && [ $took -le "$(($1 + 2))000" ] || give_up "$PWD: it took $took ms"
  grep -q 'term 2: chose b .* after a was stopped' g/log || give_up "$PWD: the wrong ending"
  status_has '^a  *1  *-  *0  *not running' || give_up "$PWD: a has a crash"
}

try_save() {
  folder=$1
  shift
  begin "$folder" 2 "$@"
  signal_everything
  expect_stop 2 saved
}

try_slow_save() {
  begin slow 30 --stop-timeout 3s
  signal_everything
  sleep 2
  ! is_service_gone && [ ! -e found ] || give_up "the slow service was cut short"
  expect_stop 3 lost
}

try_script_alone() {
  begin "alone-$1" 2 --stop-timeout "$1"
  kill -TERM "$(cat script.id)"
  within 1 is_service_gone
  within 5 status_has '^term 2: b leads'
  grep -q 'term 2: chose b .* after a was killed by signal 15' g/log || give_up "$1: the wrong ending"
  [ ! -e saved ] || give_up "$1: the service wasn't killed at once"
  grep -q '^State:.[^Z]' "/proc/$(cat a.pid)/status" || give_up "$1: the wrapper has ended"
}

try_four_saves() {
  lane=$1
  shift
  for round in 1 2 3 4; do (try_save "$lane-$round" "$@"); done
}

in_parallel try_slow_save
for timeout in 10s 5m; do in_parallel try_script_alone $timeout; done

# Twenty tries with each timeout, ten at a time.
for lane in 1 2 3 4 5; do
  in_parallel try_four_saves "default-$lane"
  in_parallel try_four_saves "5m-$lane" --stop-timeout 5m
done

wait_for_tries
