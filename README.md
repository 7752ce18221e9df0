# Leader and Standbys

`standby` runs several copies of a service on one Linux machine, and keeps exactly one of them active.
When that one crashes or is stopped, the copy that's most caught up takes over. There's no coordinator,
since the copies agree through file locks in a folder that they share.

## How it works
A *group* is that folder and the copies that use it. Each *copy* is your program, the *worker*, running
under a `standby run` process, its *wrapper*. The active copy is the *leader*, and is said to hold the
*seat*. The others are *standbys*, which replay the leader's work so as to be ready.

Each worker reports its *position*, a number that counts the work it has done or replayed. The furthest
position that any copy has reported is the *mark*, even if that copy has since died. You choose the
*allowed gap*, which is how far behind the mark a standby may be and still be *fit* to lead.

When the seat is empty, the wrappers hold an election, which the most caught-up fit copy wins. Its
wrapper then runs a command of yours that makes the worker active. That's a *promotion*, and each one
starts a new *term* with a higher number. If no copy is fit, nobody leads until one is, or until you
force a promotion. The group's `log` file says who won each term, and why each of the others didn't.

You can also give each copy a *rank*, which breaks ties. A copy with a better rank than the leader's is
a *favorite*, and can take the seat once it has caught up and stayed up through a *probation*. A copy that
has crashed has to stay up through a *backoff* before it may lead.

## Try it
This runs two copies of a toy worker, [examples/worker.sh](examples/worker.sh), and kills the leader.
That worker becomes active when its promotion command writes the term to a file. Start in this folder:

```sh
stet build -o tmp/standby
PATH=$PWD/tmp:$PWD/examples:$PATH
cd "$(mktemp -d)"
standby init group --max-gap 10
promote='echo $1 > $STANDBY_NAME.term'
standby run group a --rank 1 --promote "$promote" -- worker.sh & a=$!
standby run group b --rank 2 --promote "$promote" -- worker.sh & b=$!
sleep 4; standby status group    # a leads
kill -9 $a
sleep 4; cat group/log           # b has taken over
kill $b
```
The log ends with lines like these, though the times and positions will differ:
```text
2027-01-06T06:20:55.167Z term 2: chose b (rank 2, position 15) after a vanished; the mark is 15
2027-01-06T06:20:55.167Z term 2: passed over a (rank 1): not running
```

## Running your own worker
A worker has to do three things.
- **Start as a standby,** and stay in the foreground. A leader steps down by being restarted.
- **Write its position,** as a whole number, to the file `$STANDBY_POSITION_FILE`, and go on doing so as
  leader. It can't be elected until it has. Write a new file and rename it, as the toy worker does, so
  that a kill can't lose a report.
- **Become active when the promotion command says so.** That runs in `sh`, with the term in `$1` and
  `$STANDBY_TERM`, and the worker's process id in `$STANDBY_WORKER_PID`. It has to exit with 0, and
  anything that it leaves running is killed. It's a short command like `pg_ctl promote`, not the service.

The worker and the promotion command both get the copy's name in `$STANDBY_NAME`. Watch out for these:
- **Keep descriptors 100 and 101 open, in helper processes too.** Those are the copy's locks, and while
  any process has the leader's, nobody else is promoted. A helper that closes them, as Python's
  `subprocess` has it do by default, survives unseen if the `stet-exec` process above the worker is
  killed. It can then be active beside the next leader.
- **A worker gets none of its wrapper's other descriptors,** apart from standard output and standard
  error. So an argument such as `<(...)` doesn't work.
- **If a worker ends by itself, whatever it leaves running is killed at once.** If its wrapper is frozen,
  that can take up to `--stop-timeout`, however short or long. A leader keeps the seat meanwhile, so
  nobody is promoted.

## Commands
| Command | What it does |
|-|-|
| `init DIR --max-gap N` | Makes a group. Running it again replaces all the settings, even while copies run. |
| `run DIR NAME --promote COMMAND -- WORKER...` | Runs one copy, until its worker exits with 0 or the wrapper gets SIGTERM, SIGINT or SIGHUP. A worker that crashes is started again. |
| `status DIR` | Shows the term, the leader and how each copy stands. |
| `step-down DIR` | Asks the leader to make way for the best standby. |
| `promote DIR NAME` | Asks for that copy to lead. `--force` waives the check, the allowed gap and the backoff, and may lose work. |
| `promote DIR LEADER --force` | For the copy that already leads, only sets the mark to the furthest position that's still reported. |
| `forget DIR NAME` | Takes a retired copy out of the group, and removes its folder with all that's in it. It's refused while that copy is running. A copy that's run under that name later is a new one. |

They exit with 0, with 1 if they fail or refuse, and with 2 for a wrong command line.

| Option of `init` | Default | Meaning |
|-|-|-|
| `--max-gap` | required | How far a standby may be behind the mark. |
| `--settle` | 2s | How long the standbys get to catch up before an election. |
| `--probation` | 30s | How long a favorite has to stay up before it unseats a healthy leader. |
| `--backoff`, `--max-backoff` | 5s, 5m | How long a copy has to stay up after a crash before it may lead. Each crash doubles that, up to the maximum. |

| Option of `run` | Default | Meaning |
|-|-|-|
| `--rank` | 100 | The copy's rank. Lower is better. |
| `--promote-timeout` | 30s | How long the promotion command may take. |
| `--stop-timeout` | 10s | How long all of the worker's processes have between their one SIGTERM and SIGKILL. |
| `--check` | none | A command that exits with 0 if the worker is really working. The four below need it. |
| `--check-every` | 2s | The pause between one check's end and the next one's start. |
| `--check-timeout` | 5s | How long a check may take. |
| `--check-failures` | 3 | How many failures in a row make the worker *unhealthy*. |
| `--check-grace` | 30s | How long after a worker's start failures aren't counted, unless it passes first. Of these four, only this may be zero. |

## The group's folder
Keep it on a local disk, and run all of its copies as one user.
- **Nothing else should write to the group's log,** so don't send a worker's output there. The wrappers
  and commands take *turns* to read and save the group's state, and other output at the log's end slows
  every turn. With 100 MB of it, the leader's wrapper took a fifth of a core, and enough of it stops failovers.
- **Nothing in the folder may be a link out of it.** The program won't follow one. With such a log every
  promotion fails, and such a position file can't be read. A second name for a copy's folder within
  `copies`, such as a link or a `cp -al` snapshot, is fine and isn't a copy.

## A wrapper's messages
A wrapper says what it's doing on standard error. It drops its own messages while that's full, as when a
log collector has stalled, and carries on. The group's log loses nothing. A worker, a check or a promotion
command that writes there still waits for the reader, so it can fail its check or time out.

## Stopping a copy
Send its wrapper SIGTERM, SIGINT or SIGHUP. From then on it's a stop and not a crash, and all of the
worker's processes get the whole `--stop-timeout`, even if the first of them dies of someone else's
signal. The wrapper sends them one SIGTERM at most, besides any that you send, and exits as soon as they
have all ended.

**Signaling the worker first can lose a save.** A worker whose first process, such as a start script, ends
before its wrapper has been signaled has ended by itself, and the rest are killed at once.

**Under a service manager,** make the wrapper the main process, with `exec` if a script starts it. Have
the manager signal the wrapper alone, or at least first, and wait for longer than `--stop-timeout` before
it kills anything, since killing a wrapper kills all of its worker's processes at once. With systemd and
the default timeout:
```ini
[Service]
KillMode=mixed
TimeoutStopSec=30s
```

## Health checks
Without `--check`, a frozen worker can keep the seat, or win it. Copies with and without checks can share
a group. This check catches the toy worker freezing, by seeing whether it writes its position again within
a second:
```sh
check='touch $STANDBY_NAME.asked; sleep 1
  test group/copies/$STANDBY_NAME/position -nt $STANDBY_NAME.asked'
standby run group a --promote "$promote" --check "$check" -- worker.sh
```
A check runs in `sh`, with `$STANDBY_NAME`, `$STANDBY_WORKER_PID` and `$STANDBY_ROLE`, which is `standby`
or `leader`. Its standard output is dropped, and whatever it leaves running is killed. None runs during
its copy's promotion or stop. The wrapper says when checks begin to fail, and when they pass again.

- **A copy is only fit to lead if its latest check passed.** Otherwise it has `no check passed yet`, or
  is `failing its check`. A favorite has to keep passing for all of its probation.
- **An unhealthy standby** is stopped and started again. That's a crash, but doesn't make it suspect.
- **So is an unhealthy leader,** even one that you named, as soon as another copy is fit. Until then
  it keeps the seat, and the log says so. If it passes first, it stays.
- **A leader that was kept gets one more check** before it's stopped, which has to start while another copy
  is fit.
- **A fault that all the copies share can still cost a failover.** A leader that turns unhealthy beside
  a fit copy is stopped at once, even if that copy just hasn't seen the fault yet.

**How long a freeze can go unnoticed.** A check that's under way may still pass, and each one after
that can take a pause and a timeout to fail. So a frozen standby can look `ready` for `every + 2 × timeout`,
and a frozen leader can keep the seat for `timeout + failures × (every + timeout)`. With the defaults
that's 12 and 26 seconds, or about 4 and 10 with the check above, which always takes one. Stopping the
worker and the settling time come after that. A worker that has never passed gets its grace as well.
A leader that was kept can stay for about `every + 2 × timeout` after another copy becomes fit.

## When a promotion fails
A copy whose promotion command fails or times out is *suspect*, until a promotion of it succeeds or
its wrapper is started anew. It never unseats a healthy leader as a favorite, and it loses to any fit
copy at the same position that isn't suspect, whatever the ranks. Once it has backed off, `status`
calls it `ready, but its last promotion failed`. It then wins if it's alone or the most caught up, and
`promote` can name it without `--force`.

## When a favorite doesn't get in
A favorite gets one try. Once a leader has stepped down for it, it unseats no leader again until a
promotion of it succeeds or its wrapper is started anew. Neither time nor a restart of its worker clears
that. Meanwhile `status` calls it `ready, but has had its try as favorite`, where it would say `ready`.
It isn't suspect for that: it stands in elections as before, and `promote` can name it. Each favorite has
its own try.

## Upgrading
Wrappers from different builds can share a group, but an older one lacks the newer rules.
- **Before you use `--check`,** restart any wrapper from a build without it. That can't see other copies'
  checks, or read the state after a leader has failed its own.
- **Before you give a copy's folder a second name,** restart any wrapper from a build that didn't allow
  those, since it may wait for that name instead of taking over.
- **A leader's wrapper from a build before favorites had one try** doesn't follow that rule, so restart it.

## Recovering
**A wrapper is frozen.** After five seconds of silence, `status` calls it `not responding`, and elections pass
it over. A frozen leader keeps its seat, since its worker may still be active, and a process that's frozen
while it has the folder locked holds up everyone's changes. Resume it or kill it.

**A copy reported a position that was too high,** so every standby seems too far behind. Correct the
report or stop that copy, then run `promote DIR LEADER --force`. It prints the new mark, and logs it if
it fell. It's refused while the leader is being promoted, is stopping or isn't responding.

**`leader.lock` was removed.** Every wrapper stops its worker and exits, and `init` changes nothing
and exits with 1. Once every worker has stopped, run `touch DIR/leader.lock` and start the copies.

**An old `state.json` was restored.** While its term is below the last term in the log, nobody is
promoted, even by force, and `status`, `step-down`, `promote` and `forget` exit with 1 and give both
terms. Running workers carry on. To recover:
1. Stop every wrapper.
2. Put back the newest `state.json`. If that's gone, edit the old one: set `"term"` to the log's last
   term, and raise `"mark"` to the furthest position that any copy has reached.
3. Start the copies again.

**A `state.json` from the present term was restored.** Every running copy is back in `status` within two
seconds, with the same worker, unless its wrapper is frozen. But the old mark, counts of crashes, settings
and request come back too, unnoticed, as do copies that have been forgotten since. A copy that was running
then and isn't now gets a crash. Under a mark that's too low, a copy that's further behind than the
allowed gap can be promoted, and an old request is carried out. To restore safely:
1. Stop every wrapper.
2. In the backup, raise `"mark"` to the furthest position that any copy has reached, remove any
   `"request"`, and correct any `"crashes"` that matter to you.
3. Put it back with `flock DIR cp BACKUP DIR/state.json`, and run `init` with the settings that you want.
4. Start the copies again.

A log that was rotated, or restored too, can't reveal an old state, and terms would be given out
again. In that case, set `"term"` to the highest that was ever given out before you start any copy.

## What's proved, and what's only tested
The main decisions are proved, given what a wrapper has read. Unless you step in, the most caught-up fit
copy wins an election, the winner is within the allowed gap, and a healthy leader only makes way for a
favorite that was seen to serve its probation. No save lowers the term that it read, and the backoff
doubles with each recorded crash, up to its maximum.

That two copies are never active at once is only tested, though the order of steps that it rests on is
proved. That a failover does happen is only tested too, as are the timings and recovery from kills, power
cuts and disk faults.

### Rule by rule
The numbers are those of the rules in [NOTES.md](NOTES.md). Each proof is about one process, for whatever it
reads and whichever calls fail.

1. **Never two active.** A promotion command only starts once its wrapper has locked `leader.lock`
   exclusively, and that command and the worker both inherit the copy's locks. The command ends before the
   worker is told to stop. A wrapper only lets go of that lock once it has seen both end, and after a
   promotion it keeps the seat until it finds the lock free. Anyone but that copy's wrapper only frees the
   seat on finding the copy's own lock free, or another copy's files under its name.
   The rest is tested, with real processes that are killed, frozen or leave helpers behind. That includes
   `flock` itself, the killing of a process tree, noticing a removed lock file, and not restarting a worker
   while anything from its last run lives. It assumes that workers keep descriptors 100 and 101 open, and
   that nobody makes a new `leader.lock` while a worker lives.
2. **Terms.** A copy only gets a vacant seat, and with the next term. That term is saved before the
   promotion command starts, and is above the last that was found in the log. Finding that one, telling the
   command its term, and that `init` doesn't start the terms again or remake `leader.lock`, are only tested.
3. **The gap.** Unless you force it, the winner is within the allowed gap of the saved mark, and of every
   position that was read for its election. A seat is only freed in a turn that has read its holder's position.
4. **The successor.** Every copy in the state stands in an election, and there's a winner whenever one is
   fit. Unless you steer it, that's the most caught up of those, and a suspect copy loses a tie to one that
   isn't. Noticing a dead copy, the settling time, riding out a hold-up of the whole group, and giving the
   seat back after a failed promotion are only tested.
5. **Favorites.** Unless you ask, a healthy leader only steps down for a copy with a better rank that was
   seen to have gone through its probation with no silence or failed check on record. It was also seen not
   to be suspect or to have had its try, and no suspect copy that's up was ahead of it. Keeping those
   records, and that it has caught up with a recent mark, are only tested.
6. **Backoff.** Each recorded crash adds one to its copy's count, which only staying up long enough or being
   forgotten clears. Unless you force it, the winner was seen to have stayed up through its backoff. Telling
   a crash from a clean exit is only tested.
7. **The log.** An election's lines are logged before the promotion command starts, and the reason that's
   chosen for a fit copy's loss is true. The cause that's given for an unfit one, the log's wording and
   numbers, and that it has all of its lines, are only tested.
8. **The mark.** Each saved mark is at least every position that was read in that turn. It only falls when
   a forced promotion is confirmed, or when you force the leader. That a mark which rises does get saved is
   only tested.
9. **Checks.** Unless you force it, a wrapper with a check only promotes its worker if the latest recorded
   result is a pass. The counting of recorded failures, with the grace, is proved too. Running, judging,
   recording and publishing checks, and restarting an unhealthy standby, are only tested.
10. **An unhealthy leader** is only stopped for its checks while its recorded results are unhealthy, it isn't
    owed one more check, and another copy was seen to be up and passing or to have no check. That it truly
    records whether another copy is fit, and which check was the one more, is only tested.
11. **Forgetting** starts and signals no process. It only moves a folder away after finding that copy's lock
    free, and saving a mark that covers every position that was read. If it's refused, it has logged and
    removed nothing. A disk error also exits with 1, but isn't a refusal, and may come after either. That it
    removes just that copy, leaves the other workers running and can be run again is only tested.
12. **Unread messages.** The compiler checks that a wrapper uses none of the usual ways to print, which
    wait for a reader. That the write which it uses instead never waits is only tested.
13. **A stop's timeout** is only tested, as is telling whether a signal came before the worker's end.

### What all the proofs rely on
These are only tested:
- The saved settings and requests, and a wrapper's options, are what you typed. Only `--force` forces.
- The worker that's promoted is the winning copy's, and each path names the right file.
- Positions are parsed, locks are tested and times are measured correctly. No copy is wrongly taken to be
  dead or frozen, and a second name for a folder holds up no election.
- Processes take turns at the state, saves are durable, and a restored state is handled as described above.

`stet prove --thorough` checks the proofs, and `stet test --thorough --scripts` runs the tests. Those in
src/scenes/ run the whole program on a simulated machine, with a file for each rule, and the scripts in test/
use real processes. Run those in slow/, which try stops of over a minute, by hand: each needs an empty
folder, and the built program's full path in `PROGRAM`.
