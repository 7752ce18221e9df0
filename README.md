# Leader and Standbys

`standby` runs several copies of a service on one Linux machine, and keeps exactly one of them active.
When that one crashes or is stopped, the copy that's most caught up takes over. There's no coordinator,
since the copies agree through file locks in a folder that they share.

## How it works
A *group* is that folder and the copies that use it. Each *copy* is your program, the *worker*, running
under a `standby run` process, its *wrapper*. The active copy is the *leader*, and is said to hold the
*seat*. The others are *standbys*, which replay the leader's work so as to be ready.

Each worker reports its *position*, a number that counts the work it has done or replayed. The furthest
position that any copy has reported is the *mark*, even if that copy has since died. You choose the
*allowed gap*, which is how far behind the mark a standby may be and still be *fit* to lead.

When the seat is empty, the wrappers hold an election, which the most caught-up fit copy wins. Its
wrapper then runs a command of yours that makes the worker active. That's a *promotion*, and each one
starts a new *term* with a higher number. If no copy is fit, nobody leads until one is, or until you
force a promotion. The group's `log` file says who won each term, and why each of the others didn't.

You can also give each copy a *rank*, which breaks ties. A copy with a better rank than the leader's is
a *favorite*, and takes the seat once it has caught up and stayed up through a *probation*. A copy that
has crashed has to stay up through a *backoff* before it may lead.

## Try it
This runs two copies of a toy worker, [examples/worker.sh](examples/worker.sh), and kills the leader.
That worker becomes active when its promotion command writes the term to a file. Start in this folder:

```sh
stet build -o tmp/standby
PATH=$PWD/tmp:$PWD/examples:$PATH
cd "$(mktemp -d)"
standby init group --max-gap 10
promote='echo $1 > $STANDBY_NAME.term'
standby run group a --rank 1 --promote "$promote" -- worker.sh & a=$!
standby run group b --rank 2 --promote "$promote" -- worker.sh & b=$!
sleep 4; standby status group    # a leads
kill -9 $a
sleep 4; cat group/log           # b has taken over
kill $b
```
The log ends with lines like these, though the times and positions will differ:
```text
2027-01-06T06:20:55.167Z term 2: chose b (rank 2, position 15) after a vanished; the mark is 15
2027-01-06T06:20:55.167Z term 2: passed over a (rank 1): not running
```

## Running your own worker
A worker has to do three things.
- **Start as a standby,** and stay in the foreground. A leader steps down by being restarted.
- **Write its position,** as a whole number, to the file `$STANDBY_POSITION_FILE`, and go on doing so as
  leader. It can't be elected until it has. Write a new file and rename it, as the toy worker does, so
  that a kill can't lose a report.
- **Become active when the promotion command says so.** That runs in `sh`, with the term in `$1` and
  `$STANDBY_TERM`, and the worker's process id in `$STANDBY_WORKER_PID`. It has to exit with 0, and
  anything that it leaves running is killed. It's a short command like `pg_ctl promote`, not the service.

The worker and the promotion command both get the copy's name in `$STANDBY_NAME`. Watch out for these:
- **Keep descriptors 100 and 101 open, in helper processes too.** Those are the copy's locks, and while
  any process has the leader's, nobody else is promoted. A helper that closes them, as Python's
  `subprocess` has it do by default, survives unseen if the `stet-exec` process above the worker is
  killed. It can then be active beside the next leader.
- **A worker gets none of its wrapper's other descriptors,** apart from standard output and standard
  error. So an argument such as `<(...)` doesn't work.
- **If a worker ends by itself, whatever it leaves running is killed at once.** If its wrapper is frozen,
  that can take up to `--stop-timeout`, however short or long. A leader keeps the seat meanwhile, so
  nobody is promoted.

## Commands
| Command | What it does |
|-|-|
| `init DIR --max-gap N` | Makes a group. Running it again replaces all the settings, even while copies run. |
| `run DIR NAME --promote COMMAND -- WORKER...` | Runs one copy, until its worker exits with 0 or the wrapper gets SIGTERM, SIGINT or SIGHUP. A worker that crashes is started again. |
| `status DIR` | Shows the term, the leader and how each copy stands. |
| `step-down DIR` | Asks the leader to make way for the best standby. |
| `promote DIR NAME` | Asks for that copy to lead. `--force` waives the check, the allowed gap and the backoff, and may lose work. |
| `promote DIR LEADER --force` | For the copy that already leads, only sets the mark to the furthest position that's still reported. |
| `forget DIR NAME` | Takes a retired copy out of the group, and removes its folder with all that's in it. It's refused while that copy is running. A copy that's run under that name later is a new one. |

They exit with 0, with 1 if they fail or refuse, and with 2 for a wrong command line.

| Option of `init` | Default | Meaning |
|-|-|-|
| `--max-gap` | required | How far a standby may be behind the mark. |
| `--settle` | 2s | How long the standbys get to catch up before an election. |
| `--probation` | 30s | How long a favorite has to stay up before it unseats a healthy leader. |
| `--backoff`, `--max-backoff` | 5s, 5m | How long a copy has to stay up after a crash before it may lead. Each crash doubles that, up to the maximum. |

| Option of `run` | Default | Meaning |
|-|-|-|
| `--rank` | 100 | The copy's rank. Lower is better. |
| `--promote-timeout` | 30s | How long the promotion command may take. |
| `--stop-timeout` | 10s | How long all of the worker's processes have between their one SIGTERM and SIGKILL. |
| `--check` | none | A command that exits with 0 if the worker is really working. The four below need it. |
| `--check-every` | 2s | The pause between one check's end and the next one's start. |
| `--check-timeout` | 5s | How long a check may take. |
| `--check-failures` | 3 | How many failures in a row make the worker *unhealthy*. |
| `--check-grace` | 30s | How long after a worker's start failures aren't counted, unless it passes first. Of these four, only this may be zero. |

## The group's folder
Keep it on a local disk, and run all of its copies as one user.
- **Nothing else should write to the group's log,** so don't send a worker's output there. The wrappers
  and commands take *turns* to read and save the group's state, and other output at the log's end slows
  every turn. With 100 MB of it, the leader's wrapper took a fifth of a core, and enough of it stops failovers.
- **Nothing in the folder may be a link out of it.** The program won't follow one. With such a log every
  promotion fails, and such a position file can't be read. A second name for a copy's folder within
  `copies`, such as a link or a `cp -al` snapshot, is fine and isn't a copy.

## A wrapper's messages
A wrapper says what it's doing on standard error. It drops its own messages while that's full, as when a
log collector has stalled, and carries on. The group's log loses nothing. A worker, a check or a promotion
command that writes there still waits for the reader, so it can fail its check or time out.

## Stopping a copy
Send its wrapper SIGTERM, SIGINT or SIGHUP. From then on it's a stop and not a crash, and all of the
worker's processes get the whole `--stop-timeout`, even if the first of them dies of someone else's
signal. The wrapper sends them one SIGTERM at most, besides any that you send, and exits as soon as they
have all ended.

**Signaling the worker first can lose a save.** A worker whose first process, such as a start script, ends
before its wrapper has been signaled has ended by itself, and the rest are killed at once.

**Under a service manager,** make the wrapper the main process, with `exec` if a script starts it. Have
the manager signal the wrapper alone, or at least first, and wait for longer than `--stop-timeout` before
it kills anything, since killing a wrapper kills its worker at once. With systemd and the default timeout:
```ini
[Service]
KillMode=mixed
TimeoutStopSec=30s
```

## Health checks
Without `--check`, a frozen worker can keep the seat, or win it. Copies with and without checks can share
a group. This check catches the toy worker freezing, by seeing whether it writes its position again within
a second:
```sh
check='touch $STANDBY_NAME.asked; sleep 1
  test group/copies/$STANDBY_NAME/position -nt $STANDBY_NAME.asked'
standby run group a --promote "$promote" --check "$check" -- worker.sh
```
A check runs in `sh`, with `$STANDBY_NAME`, `$STANDBY_WORKER_PID` and `$STANDBY_ROLE`, which is `standby`
or `leader`. Its standard output is dropped, and whatever it leaves running is killed. None runs during
its copy's promotion or stop. The wrapper says when checks begin to fail, and when they pass again.

- **A copy is only fit to lead if its latest check passed.** Otherwise it has `no check passed yet`, or
  is `failing its check`. A favorite has to keep passing for all of its probation.
- **An unhealthy standby** is stopped and started again. That's a crash, but doesn't make it suspect.
- **So is an unhealthy leader,** even one that you named, as soon as another copy is fit. Until then
  it keeps the seat, and the log says so. If it passes first, it stays.
- **A leader that was kept gets one more check,** after the usual pause. In that spell, it's only
  stopped for its checks once one that started while another copy was fit has failed too. It gets
  only one in a spell, even if it's kept again.
- **A fault that all the copies share can still cost a failover.** A leader that turns unhealthy beside
  a fit copy is stopped at once, even if that copy just hasn't seen the fault yet.

**How long a freeze can go unnoticed.** A check that's under way may still pass, and each one after
that can take a pause and a timeout to fail. So a frozen standby can look `ready` for `every + 2 × timeout`,
and a frozen leader can keep the seat for `timeout + failures × (every + timeout)`. With the defaults
that's 12 and 26 seconds, or about 4 and 10 with the check above, which always takes one. Stopping the
worker and the settling time come after that. A worker that has never passed gets its grace as well.
A leader that was kept can stay for about `every + 2 × timeout` after another copy becomes fit.

## When a promotion fails
A copy whose promotion command fails or times out is *suspect*, until a promotion of it succeeds or
its wrapper is started anew. It never unseats a healthy leader as a favorite, and it loses to any fit
copy at the same position that isn't suspect, whatever the ranks. Once it has backed off, `status`
calls it `ready, but its last promotion failed`. It then wins if it's alone or the most caught up, and
`promote` can name it without `--force`.

## When a favorite doesn't get in
A favorite gets one try. Once a leader has stepped down for it, it unseats no leader again until a
promotion of it succeeds or its wrapper is started anew. Neither time nor a restart of its worker clears
that. Meanwhile `status` calls it `ready, but has had its try as favorite`, where it would say `ready`.
It isn't suspect for that: it stands in elections as before, and `promote` can name it. Each favorite has
its own try.

## Upgrading
Wrappers from different builds can share a group, but restart the older ones before you rely on a newer feature.
- **Before you use `--check`,** restart any wrapper from a build without it. That can't see other copies'
  checks, or read the state after a leader has failed its own.
- **Before you give a copy's folder a second name,** restart any wrapper from a build that didn't allow
  those, since it may wait for that name instead of taking over.
- **A leader's wrapper from a build before favorites had one try** doesn't follow that rule, so restart it.

## Recovering
**A wrapper is frozen.** After five seconds of silence, `status` calls it `not responding`, and elections pass
it over. A frozen leader keeps its seat, since its worker may still be active, and a process that's frozen
while it has the folder locked holds up everyone's changes. Resume it or kill it.

**A copy reported a position that was too high,** so every standby seems too far behind. Correct the
report or stop that copy, then run `promote DIR LEADER --force`. It prints the new mark, and logs it if
it fell. It's refused while the leader is being promoted, is stopping or isn't responding.

**`leader.lock` was removed.** Every wrapper stops its worker and exits, and `init` changes nothing
and exits with 1. Once every worker has stopped, run `touch DIR/leader.lock` and start the copies.

**An old `state.json` was restored.** While its term is below the last term in the log, nobody is
promoted, even by force, and `status`, `step-down`, `promote` and `forget` exit with 1 and give both
terms. Running workers carry on. To recover:
1. Stop every wrapper.
2. Put back the newest `state.json`. If that's gone, edit the old one: set `"term"` to the log's last
   term, and raise `"mark"` to the furthest position that any copy has reached.
3. Start the copies again.

**A `state.json` from the present term was restored.** Every running copy is back in `status` within two
seconds, with the same worker, unless its wrapper is frozen. But the old mark, counts of crashes, settings
and request come back too, unnoticed, as do copies that have been forgotten since. A copy that was running
then and isn't now gets a crash. Under a mark that's too low, a copy that's further behind than the
allowed gap can be promoted, and an old request is carried out. To restore safely:
1. Stop every wrapper.
2. In the backup, raise `"mark"` to the furthest position that any copy has reached, remove any
   `"request"`, and correct any `"crashes"` that matter to you.
3. Put it back with `flock DIR cp BACKUP DIR/state.json`, and run `init` with the settings that you want.
4. Start the copies again.

A log that was rotated, or restored too, can't reveal an old state, and terms would be given out
again. In that case, set `"term"` to the highest that was ever given out before you start any copy.

## What's proved
The numbers are those of the rules in [NOTES.md](NOTES.md). A *turn* is one reading and saving of the
group's state. The proofs are about one process at a time, for whatever it reads and whichever calls
fail. They share three gaps, which are only tested:
- **Your commands.** The proofs go by the settings and requests that are saved, and by the options that a
  wrapper holds. That those are what you typed isn't proved, nor that only `--force` saves a forced request.
- **The winner's worker.** The proofs say which copy wins. That the worker which is then promoted is that
  copy's isn't proved.
- **Who's up.** A copy that's counted as up was seen to be up. That none is wrongly counted out isn't proved.

1. **Never two active.** Only the order of steps that this rests on is proved.
   - A promotion command only starts once its wrapper has locked `leader.lock` exclusively. That command
     and the worker both inherit that lock, and their copy's presence lock.
   - A promotion command has ended before its worker is told to stop.
   - A wrapper only lets go of `leader.lock`, or gives up the seat, once it has seen both of them end.
     After a promotion, it also keeps the seat until it finds that lock free. The exception is a seat
     that a restored state shows it in, which it only frees if its worker was never promoted and it has
     found that lock free.
   - Another process only frees a copy's seat after finding that copy's presence lock free, or finding
     another copy's card and lock under its name.
2. **Terms.** A copy only gets the seat when it's vacant, and with the next term. That term is saved
   before the promotion command starts, and is above the last term that was found in the log. No save
   lowers the term that it read. A leader doesn't step down in a turn that finds the log ahead of the state.
3. **The gap.** Unless you force it, the winner is within the allowed gap of the saved mark, and of every
   position that was read for its election. A seat is only freed in a turn that has read its holder's
   position. If the holder's lock is found free, its position is read after that.
4. **The successor.** Every copy in the group stands in an election, and there's a winner whenever one is
   fit. Unless you named a copy, it's the most caught up of those that are fit. A leader that you asked to
   step down comes last. A standby whose turn succeeds and gives it the seat either starts its promotion
   command or declares the promotion failed.
5. **Probation.** Unless you ask, a healthy leader only steps down for a copy that has a better rank and
   was seen to have stayed up through its probation, with no silence on record in that time. If that copy
   has a check, it was also seen to have been passing for that long. That a wrapper records each of its
   silences is only tested. The copy was also seen not to have had its try, and the call that records
   the try has succeeded before the leader stops. That the record is read back, and what clears it, is
   only tested.
6. **Backoff.** Each recorded crash adds one to its copy's count. Only staying up long enough, or being
   forgotten, clears that. The wait is `--backoff` after one crash, and doubles with each further one, up
   to `--max-backoff`. Unless you force it, the winner has been up for that long.
7. **The log.** An election's lines are added to the log before the promotion command starts. The reason
   that's chosen for a fit copy's loss, such as `less caught up`, is true. A copy that's passed over as
   unfit is unfit, but which cause is given, such as `not running`, is only tested.
8. **Suspects.** Unless you ask, a healthy leader only steps down for a copy that was seen not to be
   suspect, and only while no suspect copy that's up is ahead of that one. In an election that you haven't
   steered, a suspect copy never beats a fit one at the same position that isn't suspect.
9. **The mark.** Each saved mark is at least every position that was read in that turn. It only falls when
   a forced promotion is confirmed, or when you force the leader itself. Forcing the leader sets it to the
   furthest of the copies' positions, and only works while that leader is up.
10. **Checks.** Unless you force it, a wrapper only promotes its worker if its latest recorded check
    passed, or it has no check. A recorded failure ends a run of passes. It counts toward
    `--check-failures`, unless it's in the grace and before any pass, and the worker is unhealthy once the
    count reaches that limit. A recorded pass clears the count, and makes the worker healthy.
11. **An unhealthy leader.** A leader is only stopped for its checks while its recorded results are
    unhealthy, and another copy was seen to be up and to be passing or have no check.
    - If you've asked for nothing, an unhealthy leader is told to leave exactly when another copy is fit
      and the leader isn't owed one more check.
    - It comes to be owed that check when it first records, in an unhealthy spell, that no other copy is
      fit, and at no other time. It's never stopped for its checks while it's owed one. Telling which
      failed check was the one more is only tested.
12. **An unhealthy leader's worker ends first.** Rule 1's proofs cover this, since they hold however a
    worker's run ends.
13. **Forgetting leaves the others alone.** Only what this rests on is proved.
    - `forget` starts no process, and signals none.
    - It only moves the copy's folder away after finding its presence lock free, and saving a mark that's
      at least every position that was read.
    - It leaves the seat, the term and the settings as its turn found them, and makes no request. Taking
      a copy out of the state changes no other copy's record.
    - During a promotion, it only logs once the log has reached that promotion's term.
14. **A refused `forget`** has logged nothing, and moved or removed no folder. Until its line is in the
    log, it only saves what any turn would. A disk error isn't a refusal: that also exits with 1, but may
    come after the line was logged or the folder was moved.
15. **Unread messages.** The compiler checks that a wrapper uses none of the usual ways to print, which
    wait for a reader. That the write which it uses instead never waits is only tested, with a full pipe.
16. **A stop's timeout** is only tested, as is telling whether a signal came before the worker's end. The
    scripts in slow/ try stops of over a minute on real processes, and `stet test --scripts` doesn't run
    those, so run each in an empty folder with `PROGRAM` set.

## What's only tested
Besides the gaps above:
- That two copies are never active at once. This also rests on the kernel's `flock`, and on the
  runtime's killing of a process tree. It's tried with real processes that are killed, frozen or leave
  helpers behind. It assumes that workers keep descriptors 100 and 101 open, and that nobody makes a
  new `leader.lock` while a worker lives. A wrapper checks four times a second that its lock files
  haven't been removed, and stops its worker if they have.
- That a worker isn't started again while anything from its last run lives. The proofs of rule 1 are
  each about one run.
- That processes take turns at the state, that a mark which rises is saved, and that saves are durable.
- That `init` doesn't start the terms again after state.json is lost, or make `leader.lock` again.
- Finding the log's last term, and that a state that's behind it fails the commands and stops no standby.
- That running copies are put back in a restored state, and that an election waits for them, but not for
  a second name of a copy's folder.
- That a copy which has died is noticed, and that a hold-up of the whole group doesn't change who wins.
- That each path names the right file, and that the promotion command is told the right term.
- Parsing positions, testing a lock, measuring how long a copy has been up or has led, telling that a
  wrapper is frozen, and telling a crash from a clean exit.
- That a failed promotion ends the run, which gives the seat back.
- What makes a copy suspect, and what clears that.
- Running checks: their timing, their variables, telling a pass from a failure, and killing them.
- That each result is recorded and shown to the other copies, and that a new worker starts with none.
- That an unhealthy standby is started again, and the log's lines on a leader's health.
- That a leader truly records whether another copy is fit.
- That `forget` does take a stopped copy out, removes just its folder and can be run again if it's cut
  short, and that the other workers carry on through it.
- The settling time, and that a favorite has to have caught up with a recent mark.
- The wording of the log, its numbers, and that it has a line for each copy and for a lowered mark.
- That a failover does happen, and recovery from kills, power cuts and disk faults, which are
  simulated at each step of a failover.
