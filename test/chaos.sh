#!/bin/sh
# Starts eight copies at once, and unseats the leader thirty times in four different ways.
set -eu
. "$(dirname "$0")/helpers"

"$PROGRAM" init g --max-gap 100 --settle 0s --backoff 100ms --max-backoff 1s --probation 1h
for rank in 1 2 3 4 5 6 7 8; do start "copy$rank" --rank "$rank"; done

is_active_in() { grep -qs "^$1 " journal; }

for term in $(seq 30); do
  wait_for is_active_in "$term"
  wait_for status_has "^term $term: .* leads"
  wait_for status_has ' ready$'
  leader=$(tail -n 1 journal | cut -d ' ' -f 2)
  case $((term % 4)) in
    0) end KILL "$leader" || true; start "$leader" --rank "${leader#copy}" ;;
    1) end TERM "$leader"; start "$leader" --rank "${leader#copy}" ;;
    2) kill -KILL "$(cat "$leader.worker")" ;;
    3) "$PROGRAM" step-down g > /dev/null ;;
  esac
done

wait_for is_active_in 31
check_journal

# The log names the same leaders as the journal, and gives a reason for each of the other seven.
uniq journal > active
awk '$4 == "chose" { print $3 + 0, $5 }' g/log | diff active -
[ "$(grep -c 'term 31: passed over' g/log)" = 7 ]
