#!/bin/sh
# A copy's standard error is a full pipe, whose reader is still there but never reads.
set -eu
. "$(dirname "$0")/helpers"

top=$PWD

# start_piped NAME OPTION...: starts a wrapper whose standard error is the pipe NAME.pipe.
start_piped() {
  mkfifo "$1.pipe"
  launch "$@" -- sh -c "$idle" 2<> "$1.pipe"
}

stall() { dd if=/dev/zero of="$1.pipe" bs=1 oflag=nonblock 2> /dev/null || true; }

new_group() {
  end_all
  mkdir "$top/$1"
  cd "$top/$1"
  "$PROGRAM" init g --max-gap 5 --settle 1s --probation 10s --backoff 1s --max-backoff 1s
}

new_group leader
start_piped a --rank 1 --promote true --check 'test ! -e a.sick' --check-every 200ms
wait_for status_has '^term 1: a leads'
start b --rank 2 -- sh -c "$idle"
wait_for status_has '^b .*ready'
stall a
touch a.sick
within 10 status_has '^term 2: b leads'
grep -q 'term 2: chose b .* after a failed its checks' g/log
began=$(date +%s)
end TERM a
[ $(($(date +%s) - began)) -le 10 ] || give_up "a's wrapper was slow to exit"

# Only a promotion command that writes to the pipe is held up.
for promote in 'echo promoting >&2' true; do
  new_group "${promote%% *}"
  start a --rank 1 -- sh -c "$idle"
  wait_for status_has '^term 1: a leads'
  start_piped b --rank 2 --promote "$promote" --promote-timeout 2s
  start c --rank 3 -- sh -c "$idle"
  wait_for status_has '^b .*ready'
  wait_for status_has '^c .*ready'
  stall b
  end TERM a
  wait_for grep -q 'term 2: chose b' g/log
  if [ "$promote" = true ]; then
    within 10 status_has '^term 2: b leads'
  else
    within 10 status_has '^term 3: c leads'
    grep -q 'term 3: chose c .* after b failed its promotion' g/log
  fi
done

# A command's output waits for the reader, and the wrapper's messages start again once there's room.
new_group drained
start_piped a --rank 1 --check 'test ! -e a.sick' --check-every 200ms \
  --promote 'until [ -e stalled ]; do sleep 0.1; done; echo held up >&2'
wait_for grep -qs 'term 1: chose a' g/log
stall a
touch stalled
sleep 1
status_has '^term 1: a is being promoted'
cat a.pipe > a.err &
reader=$!
wait_for grep -aq 'held up' a.err
touch a.sick
wait_for grep -aq 'standby a: failing its check' a.err
kill $reader

# Nor does the message of a wrapper that fails keep it from exiting.
stall a
rm g/leader.lock
within 10 sh -c '! grep -qs "^State:.[^Z]" /proc/$0/status' "$(cat a.pid)"
wait "$(cat a.pid)" && give_up "a's wrapper exited with 0, though its lock was removed"
rm a.pid
