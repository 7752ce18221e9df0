# Shared by the scripts here. Each runs in an empty folder, and keeps its group in g.
project=$(cd "$(dirname "$0")/.." && pwd)

toy_worker=$project/examples/worker.sh
toy_promotion='echo $STANDBY_WORKER_PID > $STANDBY_NAME.worker; echo $1 > $STANDBY_NAME.term'

# A worker for `sh -c`, which reports 10 and does nothing else.
idle='echo 10 > "$STANDBY_POSITION_FILE"; exec sleep 600'

# A worker that saves after SIGTERM is `sh "$service" SECONDS`. A successor that's promoted by
# $look_for_save writes `saved` or `lost` to ./found.
export service="$project/test/service"
look_for_save='[ -e saved ] && echo saved > found || echo lost > found'

# This is about the first that was started in this folder.
is_service_gone() { [ ! -e "/proc/$(head -n 1 services)" ]; }

# start NAME [OPTION...] [-- WORKER...]: starts a wrapper, and keeps its process id in NAME.pid and
# its standard error in NAME.err. The worker and the promotion command default to the toy ones.
start() { launch "$@" 2>> "$1.err"; }

# Does the same, but leaves standard error to the caller.
launch() {
  name=$1 has_promotion= has_worker=
  shift
  for word; do
    case $word in
      --promote) has_promotion=1 ;;
      --) has_worker=1; break ;;
    esac
  done

  [ $has_promotion ] || set -- --promote "$toy_promotion" "$@"
  [ $has_worker ] || set -- "$@" -- "$toy_worker"
  "$PROGRAM" run g "$name" "$@" &
  echo $! > "$name.pid"
}

signal() { kill "-$1" "$(cat "$2.pid")"; }

is_frozen() { ! grep -h '^State:' /proc/"$(cat "$1.pid")"/task/*/status | grep -qv stopped; }

# end SIGNAL NAME: ends a wrapper, and returns its exit code.
end() {
  pid=$(cat "$2.pid")
  rm "$2.pid"
  kill "-$1" "$pid"
  wait "$pid" 2> /dev/null
}

# start_leaky NAME OPTION...: starts a copy whose toy worker is a helper in a session of its own.
start_leaky() {
  start "$@" -- sh -c \
    'echo $$ > $STANDBY_NAME.worker; setsid "$0" & echo $! > $STANDBY_NAME.helper; wait' "$toy_worker"
}

# Kills the process that would kill whatever a copy's worker leaves behind.
kill_keeper() { kill -KILL "$(cut -d ' ' -f 4 "/proc/$(cat "$1.worker")/stat")"; }

# Ends a copy's worker, but leaves the process in NAME.helper until `kill_helper` or the script's end.
strand_helper() {
  helper=$(cat "$1.helper")
  trap 'kill -KILL $helper 2> /dev/null || true; end_all' EXIT
  kill_keeper "$1"
}

kill_helper() {
  kill -KILL "$helper"
  trap end_all EXIT
}

# Checks that a second wrapper can't take the name.
expect_name_in_use() {
  timeout 20 "$PROGRAM" run g "$1" --promote true -- true 2>&1 | grep -q "$1 is already running"
}

# Has a leaky standby's wrapper wait out a leftover, so that it has to join the group again.
make_rejoin() {
  strand_helper "$1"
  wait_for grep -q 'killed by signal 9' "$1.err"
  wait_for status_has "^$1 .*not running"
  wait_for sh -c 'tail -n 1 "$0.err" | grep -q "still running"' "$1"
  kill_helper
}

end_all() {
  for file in *.pid; do
    [ ! -e "$file" ] || end KILL "${file%.pid}" 2> /dev/null || true
  done
}
trap end_all EXIT

# Moves to a new folder, for a try that runs in a subshell with a group of its own.
enter() {
  mkdir "$1"
  cd "$1"
  trap end_all EXIT
}

# in_parallel COMMAND...: starts a try, which `wait_for_tries` waits for.
tries=
in_parallel() {
  "$@" &
  tries="$tries $!"
}

# Fails if any of them did, but only once they have all ended.
wait_for_tries() {
  code=0
  for pid in $tries; do wait "$pid" || code=1; done
  return $code
}

give_up() {
  echo "$*"
  "$PROGRAM" status g
  tail g/log ./*.err
  exit 1
}

# within SECONDS TEST...: waits up to about that long for the test to pass.
within() {
  tenths=$(($1 * 10))
  shift
  for _ in $(seq $tenths); do
    if "$@"; then return; fi
    sleep 0.1
  done
  give_up "still not true: $*"
}

wait_for() { within 60 "$@"; }

status_has() { "$PROGRAM" status g | grep -q -- "$1"; }

# Prints the names that have a row in the status report, as in "a b".
listed() { "$PROGRAM" status g | tail -n +5 | cut -d ' ' -f 1 | xargs; }

# If two copies were ever active at once, the journal's terms would go backward or be shared.
check_journal() {
  awk '$1 < term || ($1 == term && $2 != name) { exit 1 } { term = $1; name = $2 }' journal \
    || give_up "two copies were active at once: $(uniq journal)"
}
