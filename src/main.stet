// The command line. README.md says what each command does.
import cli
import exec
import io
import sockets
import system
import unix
import ./checks { FailureLimit, Interval, Plan }
import ./election { Name, Rank }
import ./folder { Folder }
import ./messages { ErrorStream, Messages }
import ./policy { Policy, Position }
import ./state { Refusal, State }
import ./wording
import ./wrapper

// No saved term is lower than the one that it replaces. Only `init`, which takes no survey, may
// find none.
claim before Folder.save(_, now) inside Folder.change, Folder.init {
  (last Folder.load returned was and now.term >= was.term)
    or (Folder.load never returned _ and Folder.survey never called and now.term == 0)
}

// Each saved mark has taken in every position that was read in that turn, and the mark that it
// replaces too, unless the leader has been forced, or a forced promotion is being confirmed.
claim before Folder.save(_, now) inside Folder.change, Folder.init {
  Folder.load never returned _
    or (last Folder.load returned was
      and folder.covers_what_was_read(now.mark)
      and (now.mark >= was.mark
        or State.lower_mark returned _
        or (was.grounds is :forced(position)
          and now.mark >= position
          and was.seat is :promoting(_)
          and now.seat is :led(_))))
}

// A seat is only saved as free in a turn that has read its holder's last position.
claim before Folder.save(_, now) inside Folder.change, Folder.init {
  if last Folder.load returned was and was.holder() is some(leader) and was.is_running(leader) {
    now.holder() == leader or folder.was_looked_at(leader)
  }
}

// That covers every holder, since each is recorded as running.
claim before Folder.save(_, now) inside Folder.change, Folder.init {
  now.is_seat_watched() or (last Folder.load returned was and not was.is_seat_watched())
}

// Keeps exactly one of several copies of a worker active. The copies share the folder DIR.
type Action =
  | init(dir: cli.File, InitOptions)  // make a group, or replace its settings
  | run(dir: cli.File, name: Name, worker: Words, RunOptions)  // run one copy of the worker
  | status(dir: cli.File)  // show who leads, and how each copy stands
  | step_down(dir: cli.File)  // have the leader make way for the best standby
  | promote(dir: cli.File, name: Name, PromoteOptions)  // have this copy lead
  | forget(dir: cli.File, name: Name)  // take a retired copy out of the group

data InitOptions {
  max_gap: Position,  // how far behind a standby may be, and still be promoted automatically
  settle: Wait = policy.default_settle,  // how long the standbys get to catch up before an election
  // how long a copy has to stay up after a crash before it may lead, doubled by each crash
  backoff: Wait = policy.default_backoff,
  max_backoff: Wait = policy.default_max_backoff,  // where that doubling stops
  // how long a favorite has to stay up before it unseats a healthy leader
  probation: Wait = policy.default_probation,
}

data RunOptions {
  promote: Text,  // the shell command that makes the worker active, given the term as $1
  rank: Rank = 100,  // the operator's preference, in which lower is better
  promote_timeout: Wait = 30s,  // how long that command may take
  stop_timeout: Wait = 10s,  // how long the worker has between SIGTERM and SIGKILL
  check: Text?,  // the shell command that exits with 0 if the worker is really working
  check_every: Interval?,  // the pause between checks (default: 2s)
  check_timeout: Interval?,  // how long a check may take (default: 5s)
  check_failures: FailureLimit?,  // how many failures in a row make it unhealthy (default: 3)
  check_grace: Wait?,  // how long after a worker's start failures aren't counted (default: 30s)
}
  where check is not none
      or (check_every is none
        and check_timeout is none
        and check_failures is none
        and check_grace is none), "the --check-* options need --check"

data PromoteOptions {
  // even if it's failing its check, backing off, or so far behind that work will be lost
  force: Bool,
}

type Words = List<Text> where it.size > 0
type Wait = Duration where it >= 0s, "can't be negative"

Action is cli.Cli
RunOptions is cli.Cli { promote as "--promote COMMAND", check as "--check COMMAND" }

fn InitOptions.policy(self) -> Policy {
  Policy {
    max_gap: @max_gap,
    settle: @settle,
    backoff: @backoff,
    max_backoff: @max_backoff,
    probation: @probation,
  }
}

fn RunOptions.check_plan(self) -> Plan? {
  Plan {
    command: try @check,
    pause: @check_every else 2s,
    timeout: @check_timeout else 5s,
    failure_limit: @check_failures else 3,
    grace: @check_grace else 30s,
  }
}

// A wrapper mustn't be held up by a reader that has stalled, so this list leaves out Log, Stderr,
// Console and Stdout, which all wait for one.
fn run_copy(group: Folder, name: Name, worker: Words, options: RunOptions) -> u8
    uses files, programs, tasks, Clock, Timer, Process, Random, Signals.open_queue,
      Signals.received, Signals.release, exec.any_env, exec.any_program, system.any_setting,
      Log.implement, ErrorStream, Machine.process, ProcessControl.wait_for_exit {
  settings = wrapper.Settings {
    name,
    rank: options.rank,
    worker,
    promote: options.promote,
    promote_timeout: options.promote_timeout,
    stop_timeout: options.stop_timeout,
    check: options.check_plan(),
  }

  with Log = Messages {} {
    sockets.receive_signals(
      [:term, :int, :hup],
      signals => wrapper.run(group, settings, signals),
    ) catch e {
      return fail_with("{e}")
    }
  }

  0
}

fn fail_with(message: Str) -> u8 { io.report(1, "standby: {system.unquoted_line(message)}") }

// Returns what to tell the operator.
fn promote(group: Folder, name: Name, is_forced: Bool) -> Text {
  group.decide((edit now, candidates) => {
    if not is_forced or now.holder() != name {
      now.request_promotion(name, is_forced, candidates)
      return "asked for {name} to lead\n"
    }

    old_mark = now.mark
    now.lower_mark(name, candidates)

    // This is logged within the turn, so that it can't come after a later term's lines.
    if now.mark < old_mark {
      group.add_to_log(wording.lowered_mark(now.term, old_mark, now.mark, Clock.now()))
    }

    "the mark is now {now.mark}\n"
  })
}

fn perform(action: Action) -> u8 {
  claim before State.lower_mark(_, _, _) { action is :promote(_, _, options) and options.force }

  match action {
    :init(dir, options) => Folder(dir.path()).init(options.policy())
    :run(dir, name, worker, options) => return run_copy(Folder(dir.path()), name, worker, options)
    :status(dir) => {
      group = Folder(dir.path())
      is_locked = group.is_leader_lock_held()
      survey = group.look()
      io.write_stdout(wording.status(survey.state, survey.candidates, is_locked))
    }
    :step_down(dir) => {
      leader =
        Folder(dir.path()).decide((edit now, candidates) => now.request_step_down(candidates))
      io.write_stdout("asked {leader} to step down\n")
    }
    :promote(dir, name, options) =>
      io.write_stdout(promote(Folder(dir.path()), name, options.force))
    :forget(dir, name) => {
      Folder(dir.path()).forget(name)
      io.write_stdout("forgot {name}\n")
    }
  }

  0
}

fn main() -> u8 {
  action = cli.read<Action>("standby") catch e { return cli.report(e) }
  perform(action) catch e {
    message: Text = if e is Refusal(why) { wording.refusal(why) } else { "{e}" }
    fail_with(message)
  }
}
