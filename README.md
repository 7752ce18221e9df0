# Leader and Standbys

`standby` keeps exactly one of several copies of a worker active on a Linux machine. Each copy runs
under its own wrapper, and the wrappers agree through file locks in a shared folder, with no
coordinator. When the leader exits or steps down, the most caught-up standby takes over with a new
term number.

## Try it
Build it with `stet build -o tmp/standby`. Then, from this folder:

```sh
PATH=$PWD/tmp:$PWD/examples:$PATH
cd "$(mktemp -d)"
standby init group --max-gap 10
promote='echo $1 > $STANDBY_NAME.term'
standby run group a --rank 1 --promote "$promote" -- worker.sh & a=$!
standby run group b --rank 2 --promote "$promote" -- worker.sh & b=$!
sleep 4; standby status group    # a leads
kill -9 $a
sleep 4; cat group/log           # b has taken over
kill $b
```
The log ends with lines like these:
```text
2027-01-06T06:20:55.167Z term 2: chose b (rank 2, position 15) after a vanished; the mark is 15
2027-01-06T06:20:55.167Z term 2: passed over a (rank 1): not running
```

## Commands
| Command | What it does |
|-|-|
| `init DIR --max-gap N` | Makes a group. Running it again replaces all the settings, even while copies run. |
| `run DIR NAME --promote COMMAND -- WORKER...` | Runs one copy, until its worker exits with 0 or the wrapper gets SIGTERM, SIGINT or SIGHUP. A worker that crashes is started again. |
| `status DIR` | Shows the term, the leader and how each copy stands. |
| `step-down DIR` | Asks the leader to make way for the best standby. |
| `promote DIR NAME` | Asks for that copy to lead. `--force` waives the allowed gap and the backoff, and may lose work. |

They exit with 0, with 1 if they fail or refuse, and with 2 for a wrong command line.

| Option of `init` | Default | Meaning |
|-|-|-|
| `--max-gap` | required | How far a standby may be behind the *mark*, the furthest position that any copy has reported. |
| `--settle` | 2s | How long the standbys get to catch up before an election. |
| `--probation` | 30s | How long a copy with a better rank has to stay up before it unseats a healthy leader. |
| `--backoff`, `--max-backoff` | 5s, 5m | How long a copy has to stay up after a crash before it may lead. Each crash doubles that, up to the maximum. |

| Option of `run` | Default | Meaning |
|-|-|-|
| `--rank` | 100 | Breaks ties between equally caught-up copies, and marks a favorite. Lower is better. |
| `--promote-timeout` | 30s | How long the promotion command may take. |
| `--stop-timeout` | 10s | How long the worker has between SIGTERM and SIGKILL. |

## What a worker has to do
- **Start as a standby,** and stay in the foreground. A leader steps down by being restarted.
- **Write its position,** a whole number that counts the work it has replayed or done, to the file
  `$STANDBY_POSITION_FILE`, as leader too. It can't be elected until it has. Write a new file and
  rename it, as [examples/worker.sh](examples/worker.sh) does, so that a kill can't lose a report.
- **Become active when the promotion command says so.** That runs in `sh`, with the term in `$1` and
  `$STANDBY_TERM`, and the worker's process id in `$STANDBY_WORKER_PID`. It has to exit with 0, and
  anything that it leaves running is killed.

Both get the copy's name in `$STANDBY_NAME`. They also inherit its locks, as descriptors 100 and 101,
and should leave those alone.

## What's proved
These are proved of the decisions, for whatever ranks, positions and times they're given:
- The leader's seat goes to a copy only when it's vacant, and with the next term. No saved term is
  lower than the one that was read just before.
- A promotion command starts only after its term has been saved, a lock has been taken and the log
  has been added to. That these are the right lock and the right lines is only tested.
- Unless the operator forces it, no winner is further behind the mark than the allowed gap, and none
  that has crashed has been up for less than the first backoff. Only a forced promotion lowers the mark.
- An election has a winner whenever a copy is fit to lead. Unless the operator has named a copy, the
  winner is the most caught up of those that are fit, leaving aside a leader that was asked to step down.
- A leader steps down for a favorite only if that has a better rank and has stayed up through its
  probation.

## What's only tested
- That two copies are never active at once. This rests on the kernel's `flock`, and is tried with
  real processes that are killed, frozen or leave helpers behind.
- Reading positions, measuring how long a copy has been up, and noticing that it's gone.
- Counting and forgiving crashes, and the doubling of the backoff.
- That a failover does happen, what the log says, and recovery from kills, power cuts and disk
  faults, which are simulated at each step of a failover.
