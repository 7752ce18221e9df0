# Reviews

## 2027-01-07, at 2490d27
One bug was found. Everything below was seen with the built program and real processes.

**Tried, and found right:** the ticket's cases on `forget` and the one more check; 150 runs of one name
racing 1,200 `forget`s; forgetting after `copies` was deleted; positions at the edge of the gap and of 64
bits, and garbled ones; odd durations, names, worker arguments and paths, including a group reached
through a link; a pipe as a position file; replacing the program, or deleting its working folder, while
it runs; `nohup`; SIGTERM to every process at once; and a check every millisecond, for leaks. A failover
took 0.5 s among 50 standbys, and 10 s among 200. Full disks, power cuts and file permissions weren't tried.

### Bug: there's no failover while nobody reads a copy's standard error
**Input.** A copy's standard error is a pipe whose reader has stalled but is still there, such as a stuck
log collector. The worker fills the pipe and freezes. In bash, with the check from README.md:
```sh
standby init g --max-gap 5 --settle 300ms --probation 1h --backoff 1m
check='touch $STANDBY_NAME.asked; sleep 1
  test g/copies/$STANDBY_NAME/position -nt $STANDBY_NAME.asked'
worker='while :; do echo 10 > $STANDBY_POSITION_FILE; [ ! -e $STANDBY_NAME.go ] || seq 100000 >&2; sleep 0.1; done'
standby run g a --rank 1 --promote true --check "$check" -- sh -c "$worker" 2> >(exec sleep 130) &
sleep 3
standby run g b --rank 2 --promote true --check "$check" -- sh -c "$worker" &
sleep 3; touch a.go; sleep 90; standby status g
```
**Right answer.** b leads in term 2, `after a failed its checks`. README.md says that with this check a
frozen leader keeps the seat for about 10 seconds, and 26 at most with the default timings. That's what
happens, after 11 seconds, when only the worker writes to the stalled pipe and the wrapper writes to a file.
NOTES.md lets a frozen wrapper keep its seat, but nobody froze this one.

**What it did.** After 90 seconds `status` still had `term 1: a leads`, with a as `leader, not responding`
and b as `ready`. The log had no new line. `promote g b --force` exited with 0, and 15 seconds later a
still led. In a run like it, SIGTERM to a's wrapper did end the wait.

**It can also leave a group with no leader,** with no check involved. a leads, and b and c are ready, with
ranks 2 and 3. b has `--promote-timeout 2s`, and its worker has reported and then filled such a pipe. Stop
a. b should be promoted, or fail within its timeout and leave the seat to c. Instead the log said
`term 2: chose b`, and 90 seconds later `status` still had `b is being promoted`. b's promotion command had
never run, and c was still `ready`.

### Known gaps, for the owner to decide
README.md or NOTES.md names each of these. They're here because they could hurt a user, worst first.
1. **Two copies can be active.** a's worker started a helper by Python's `subprocess`, and a's `stet-exec`
   process was killed. b led in term 2 while the helper still ran, and nothing warned of it.
2. **A term can be given out twice.** With the log rotated and an old state.json restored, term 2 went to
   b and later to c, with no warning.
3. **A garbled report can hide lost work.** The leader went from reporting `10` to `500 ok`, and was stopped.
   b was promoted at 10 with an allowed gap of 5. Only a's standard error mentioned the report.
4. **A frozen wrapper keeps the seat,** even with `--check`. `promote b --force` exits with 0 and has no effect
   meanwhile.
5. **A long hold on the folder's lock costs a copy for good.** With the folder locked for 14 seconds, a
   wrapper whose worker crashed meanwhile exited, and didn't start it again.
6. **A dead leader's unreadable position file stops all elections.** `status`, `promote --force` and `forget`
   of that copy fail too, though they name the file. Removing it let b lead.
7. **A leader that's kept twice in one spell gets no second extra check** (the open question in NOTES.md). When
   a shared fault came back during its one more check and then ended, a lost the seat before its next check.
8. **`forget` can accept a running standby.** With b's wrapper frozen and its folder deleted by hand, it
   printed `forgot b` while b's worker ran. The wrapper stopped once it was resumed.
