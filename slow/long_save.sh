#!/bin/sh
# A start script runs a service without exec, and the service needs 70 seconds to save.
set -eu
. "$(dirname "$0")/../test/helpers"

echo 'sh "$service" 70; echo "the script went on"' > start.sh

# try TIMEOUT SECONDS SAVED: stops the leader, which should take that long, and save or not.
try() {
  enter "$1"
  "$PROGRAM" init g --max-gap 5 --settle 1s --probation 10s --backoff 1s --max-backoff 1s
  start a --rank 1 --promote true --stop-timeout "$1" -- sh ../start.sh
  wait_for status_has '^term 1: a leads'
  start b --rank 2 --promote "$look_for_save" -- sh -c "$idle"
  wait_for status_has '^b .*ready'

  began=$(date +%s)
  end TERM a
  took=$(($(date +%s) - began))
  [ $took -ge "$2" ] && [ $took -le $(($2 + 3)) ] || give_up "$1: the stop took $took seconds"
  [ "$(cat signals)" = TERM ] || give_up "$1: the service got $(wc -l < signals) signals"
  wait_for status_has '^term 2: b leads'
  [ "$(cat found)" = "$3" ] || give_up "$1: the work was $(cat found)"
}

in_parallel try 5m 70 saved
in_parallel try 65s 65 lost
wait_for_tries
