# Reviews

## 2027-01-07, at 2490d27
One bug was found. Everything below was seen with the built program and real processes.

**Tried, and found right:** the ticket's cases on `forget` and the one more check; 150 runs of one name
racing 1,200 `forget`s; forgetting after `copies` was deleted; positions at the edge of the gap and of 64
bits, and garbled ones; odd durations, names, worker arguments and paths, including a group reached
through a link; a pipe as a position file; replacing the program, or deleting its working folder, while
it runs; `nohup`; SIGTERM to every process at once; and a check every millisecond, for leaks. A failover
took 0.5 s among 50 standbys, and 10 s among 200. Full disks, power cuts and file permissions weren't tried.

### Bug: there's no failover while nobody reads a copy's standard error
**Input.** A copy's standard error is a pipe whose reader has stalled but is still there, such as a stuck
log collector. The worker fills the pipe and freezes. In bash, with the check from README.md:
```sh
standby init g --max-gap 5 --settle 300ms --probation 1h --backoff 1m
check='touch $STANDBY_NAME.asked; sleep 1
  test g/copies/$STANDBY_NAME/position -nt $STANDBY_NAME.asked'
worker='while :; do echo 10 > $STANDBY_POSITION_FILE; [ ! -e $STANDBY_NAME.go ] || seq 100000 >&2; sleep 0.1; done'
standby run g a --rank 1 --promote true --check "$check" -- sh -c "$worker" 2> >(exec sleep 130) &
sleep 3
standby run g b --rank 2 --promote true --check "$check" -- sh -c "$worker" &
sleep 3; touch a.go; sleep 90; standby status g
```
**Right answer.** b leads in term 2, `after a failed its checks`. README.md says that with this check a
frozen leader keeps the seat for about 10 seconds, and 26 at most with the default timings. That's what
happens, after 11 seconds, when only the worker writes to the stalled pipe and the wrapper writes to a file.
NOTES.md lets a frozen wrapper keep its seat, but nobody froze this one.

**What it did.** After 90 seconds `status` still had `term 1: a leads`, with a as `leader, not responding`
and b as `ready`. The log had no new line. `promote g b --force` exited with 0, and 15 seconds later a
still led. In a run like it, SIGTERM to a's wrapper did end the wait.

**It can also leave a group with no leader,** with no check involved. a leads, and b and c are ready, with
ranks 2 and 3. b has `--promote-timeout 2s`, and its worker has reported and then filled such a pipe. Stop
a. b should be promoted, or fail within its timeout and leave the seat to c. Instead the log said
`term 2: chose b`, and 90 seconds later `status` still had `b is being promoted`. b's promotion command had
never run, and c was still `ready`.

### Known gaps, for the owner to decide
README.md or NOTES.md names each of these. They're here because they could hurt a user, worst first.
1. **Two copies can be active.** a's worker started a helper by Python's `subprocess`, and a's `stet-exec`
   process was killed. b led in term 2 while the helper still ran, and nothing warned of it.
2. **A term can be given out twice.** With the log rotated and an old state.json restored, term 2 went to
   b and later to c, with no warning.
3. **A garbled report can hide lost work.** The leader went from reporting `10` to `500 ok`, and was stopped.
   b was promoted at 10 with an allowed gap of 5. Only a's standard error mentioned the report.
4. **A frozen wrapper keeps the seat,** even with `--check`. `promote b --force` exits with 0 and has no effect
   meanwhile.
5. **A long hold on the folder's lock costs a copy for good.** With the folder locked for 14 seconds, a
   wrapper whose worker crashed meanwhile exited, and didn't start it again.
6. **A dead leader's unreadable position file stops all elections.** `status`, `promote --force` and `forget`
   of that copy fail too, though they name the file. Removing it let b lead.
7. **A leader that's kept twice in one spell gets no second extra check** (the open question in NOTES.md). When
   a shared fault came back during its one more check and then ended, a lost the seat before its next check.
8. **`forget` can accept a running standby.** With b's wrapper frozen and its folder deleted by hand, it
   printed `forgot b` while b's worker ran. The wrapper stopped once it was resumed.

## 2027-01-07, at ea620b2
A second look, where the review above didn't go. Four bugs were found, all with the built program and
real processes. The code hasn't changed, so the findings above still stand.

**Tried, and found right:** SIGKILL, SIGQUIT, SIGUSR1 and SIGINT to a wrapper's whole process group; a
second signal during a stop, 60 times; closed standard streams, `2> /dev/full` and an empty environment;
seven seconds in which a wrapper could write or open no file, by `prlimit`; a worker that leaves 2,000
orphans; one group's wrapper as another's worker; a log cut in mid-line; and forgetting a folder that's
5,000 deep, with a pipe, links to the group's files and a name that isn't UTF-8. Power cuts, a really
full disk, file permissions and a worker under `sudo` weren't tried.

Each script below is bash, and starts in an empty folder with:
```sh
standby init g --max-gap 5 --settle 300ms --probation 30s --backoff 1m
worker='echo $$ > $STANDBY_NAME.pid; while :; do echo 10 > $STANDBY_POSITION_FILE; sleep 0.1; done'
```

### Bug 1: a service that a script starts is killed after 60 seconds, whatever `--stop-timeout` says
**Input.** The worker is a start script that runs the service without `exec`. The service needs 90
seconds to save its work, and is allowed five minutes.
```sh
echo "trap 'sleep 90; touch saved; exit 0' TERM; $worker" > service
echo 'sh service' > start.sh
standby run g a --promote true --stop-timeout 5m -- sh start.sh & a=$!
sleep 2; kill $a; time wait $a; ls saved
```
**Right answer.** The stop takes 90 seconds, and `saved` exists. README.md says that `--stop-timeout` is how
long the worker has between SIGTERM and SIGKILL, and test/stop.sh gives that time to all of its processes.
That's what happens with `-- sh service`.

**What it did.** The service was killed after 60.0 seconds, and never saved. The wrapper exited with 0, and
the next election's line said only `after a was stopped`. The one sign was the runtime's line on standard
error, `a child started with group: :tree exited, and the processes that it left running were killed`.
A worker that's a pipeline, `sh -c 'sh service | cat'`, was cut off at 60 seconds too.

### Bug 2: restoring a state.json from the present term silently loses running standbys
**Input.** A backup is put back, and there's been no election since it was made. b started after it.
```sh
standby run g a --rank 1 --promote true -- sh -c "$worker" & a=$!
sleep 2; cp g/state.json backup
standby run g b --rank 2 --promote true -- sh -c "$worker" &
sleep 2; flock g cp backup g/state.json
kill $a; sleep 90; standby status g
```
**Right answer.** b is running and caught up, so it leads in term 2, by rule 4. Failing that, something says
that the state is out of date, as it does for an earlier term's. README.md only warns of a restore that
goes unnoticed when the log was rotated or restored too, and this log is whole.

**What it did.** After 90 seconds nobody led, `status` had no row for b, and b's wrapper had said nothing.
`promote g b --force` said `there's no copy named b`, while `forget g b` said `b is still running`. It
took a restart of b's wrapper to get a leader. A copy that was stopped when the backup was made, and has
been started since, is lost in the same way, and is shown as `not running`.

**Such a restore also waives the gap.** After the backup, a went from 10 to 500, crashed and came back at
10. Rightly, nobody led, and `status` had b as `490 behind`. Once the backup was put back, the log gained
`term 2: chose b (rank 2, position 10) after a failed its promotion; the mark is 10`, with no warning.

### Bug 3: a favorite serves its probation while it's frozen, and then unseats a healthy leader
**Input.** The favorite a runs for two seconds, and then its wrapper and worker are frozen for 40. The
wrapper is resumed, and the worker stays frozen. The check is the one from README.md.
```sh
check='touch $STANDBY_NAME.asked; sleep 1
  test g/copies/$STANDBY_NAME/position -nt $STANDBY_NAME.asked'
standby run g b --rank 2 --promote true --check "$check" -- sh -c "$worker" &
sleep 3
standby run g a --rank 1 --promote true --check "$check" -- sh -c "$worker" & a=$!
sleep 2; kill -STOP $a $(cat a.pid); sleep 40; kill -CONT $a; sleep 5; cat g/log
```
**Right answer.** b keeps the seat, in term 1. SPEC.md has a favorite stay up through its probation, and
README.md says that it "has to keep passing for all of" it. a passed one check, in its first two seconds,
and `status` had it as `not responding` when its probation ran out. README.md also says that with this
check a frozen standby looks `ready` for about 4 seconds, and a's worker had been frozen for 40.

**What it did.** In four runs of four, b's healthy worker was stopped as soon as a's wrapper was resumed.
The log gained `term 2: chose b (rank 2, position 10) after b stepped down for a`, and
`passed over a (rank 1, position 10): failing its check`. When a's worker was resumed too, a was chosen
a second later.

### Bug 4: other output in the group's log slows every turn, until there's no failover
**Input.** The copies' output goes to the group's log, which nothing warns against. NOTES.md allows for
lines that have no term. The `yes` stands for the 12 GB that a busy worker prints in one long term.
```sh
standby run g a --rank 1 --promote true -- sh -c "$worker" >> g/log 2>&1 & a=$!
sleep 2
standby run g b --rank 2 --promote true -- sh -c "$worker" >> g/log 2>&1 &
yes '2027-01-07T08:00:00Z INFO handled request 123456 from a client in 12 ms, status 200, 512 bytes' |
  head -n 126000000 >> g/log
kill $a; sleep 120; standby status g
```
**Right answer.** b leads in term 2, within seconds, by rule 4.

**What it did.** Two minutes after a was stopped, nobody led, though `status` had b as `ready`. Before that,
`status` took 5 to 10 seconds, and the leader's wrapper used a whole core. With 1 GB it already used
two thirds of one. With 2 GB the failover still happened, after 4 seconds. The sizes will vary by machine.

### More gaps, for the owner to decide
NOTES.md names the first three. Neither it nor README.md gives the last two.
1. **A favorite whose promotion crashes its worker unseats the leader again and again,** since that doesn't
   make it suspect. With a probation and a maximum backoff of 2 seconds, the healthy leader was stopped
   8 times in 30. The backoff stops growing at its maximum, so nothing ends this.
2. **A favorite that's one behind can restart the leader at every probation.** With a standby that only
   learns from a live leader, and so usually misses its last write, the leader stepped down and won again
   four times running before the favorite got in.
3. **A worker's program that's missing for a moment costs the copy for good.** It was moved away for two
   seconds, as in a deploy, just as the worker crashed. The wrapper exited with 1.
4. **The log doesn't show that a forced promotion lowered the mark.** It went from 500 to 10, and the log's
   last word on it was `the mark is 500`. NOTES.md's "A lowered mark is logged" only holds for forcing
   the leader.
5. **A worker doesn't get the wrapper's other descriptors.** `-- cat <(echo config)` crashed each time it
   was started, with `/dev/fd/63: No such file or directory`.
