// The processes of a worker, a promotion command or a check. This starts them, waits for them,
// stops them and kills what they leave behind.
import exec
import io
import net
import system
import tasks
import unix

// The first descriptor that a command gets a lock in. It's above those that shell scripts use.
const first_lock_descriptor = 100

// How soon a call about a worker is made again if it fails.
const retry_pause = 250ms

pub data CannotStart { program: Text, why: Text }

pub CannotStart is Shown {
  fn text(self) -> LogLine { "can't run {@program}: {system.unquoted_line(@why)}" }
}

// A copy's two lock files. A flock belongs to the open file, and each command gets a copy of both.
// So however the wrapper ends, they stay locked until the last of its processes is dead, even if
// the lock was taken after those had started.
pub data Locks { presence: read io.File, leader: read io.File }

// Whatever the command starts is killed when the wrapper ends, or `stop_timeout` after the
// command's first process does. That may die of someone else's signal just before a stop.
pub fn start(
  words: [Text],
  take variables: List<exec.EnvVar>,
  locks: Locks,
  stop_timeout: Duration = 0s,
) -> exec.Child {
  claim before exec.start(_, options) {
    options.group is :tree(linger)
      and linger >= stop_timeout
      and is_passed_on(locks.presence, options)
      and is_passed_on(locks.leader, options)
  }

  program = words.first() else panic("a command has a program")
  presence = share(locks.presence)
  leader = share(locks.leader)
  options = exec.Start {
    output: :inherit,
    error: :inherit,
    settings: variables,
    group: :tree(stop_timeout),
    extra_fds: [presence.id(), leader.id()],
    first_extra_fd: first_lock_descriptor,
  }

  launch(program, words[1..], options)
}

// Kills what a command has left, unless the task is canceled before that succeeds.
pub fn kill_leftovers(child: exec.ChildId) {
  while Exec.signal(child, :kill, true) is not :done {
    if tasks.sleep(retry_pause) is not :woke { return }
  }
}

// Returns false if the task is canceled before that has ended.
pub fn wait_for_first_process(child: exec.ChildId) -> Bool {
  while not try_to_wait(child) {
    if tasks.sleep(retry_pause) is not :woke { return false }
  }

  true
}

// Returns false if the command's first process wasn't seen to end.
fn try_to_wait(child: exec.ChildId) -> Bool {
  pid = Exec.pid(child)
  if pid <= 0 { return false }
  start_time = match Machine.process(pid) {
    :ok(process) => process.start_time else return false
    :failed(:missing) => 0  // It has ended or is hidden, and the wait tells which.
    :failed(_) => return false
  }

  ProcessControl.wait_for_exit(pid, start_time) is :exited
}

// A check gets no locks, or one that wouldn't die could hold up a failover.
pub fn start_check(command: Str, take variables: List<exec.EnvVar>) -> exec.Child {
  options = exec.Start { output: :discard, error: :inherit, settings: variables, group: :tree(0s) }
  launch("sh", ["-c", command], options)
}

fn launch(program: Text, arguments: [Text], options: exec.Start) -> exec.Child {
  match exec.start(exec.any_program(program, arguments), options) {
    :started(child) => child
    :not_runnable => fail CannotStart { program, why: "it isn't a program" }
    :failed(cause) => fail CannotStart { program, why: "{cause}" }
  }
}

// Whether a command that's started with these options gets a copy of the open file.
spec fn is_passed_on(file: io.File, options: exec.Start) -> Bool {
  any Exec.from_file(handle, _) returned :ok(descriptor) {
    identical(handle, file.handle) and options.extra_fds.has(descriptor.id())
  }
}

// Checks don't use this, since a claim can't look back at calls that another task makes too.
pub fn is_over(child: exec.Child) -> Bool {
  claim last Exec.has_ended(asked) returned answer and identical(asked, child) and result == answer

  Exec.has_ended(child)
}

// Whether the command, and all that it started, has been seen to end.
pub spec fn has_ended(child: exec.Child) -> Bool {
  any is_over(asked) returned true { identical(asked, child) }
}

// Signals the command, kills it after `grace`, and returns once it has ended. It calls `meanwhile`
// four times a second until then.
pub fn stop(child: exec.Child, signal: unix.SignalKind, grace: Duration, meanwhile: fn()) {
  claim has_ended(child)

  signal_and_wait(child, signal, grace, meanwhile)

  // A process that's stuck on a disk can take any time to die.
  while not is_over(child) { signal_and_wait(child, :kill, 1m, meanwhile) }
}

fn signal_and_wait(child: exec.Child, signal: unix.SignalKind, limit: Duration, meanwhile: fn()) {
  deadline = Clock.monotonic() + limit
  var is_sent = false
  loop {
    if not is_sent {
      is_sent = Exec.signal(child, signal, true) is :done

      // A frozen process can't handle a signal.
      if signal is not :kill { _ = Exec.signal(child, :cont, true) }
    }

    left = deadline - Clock.monotonic()
    if left <= 0s { return }
    _ = tasks.limit_waits(min(left, 250ms), () => exec.wait_for_end(child))
    if is_over(child) { return }
    meanwhile()
  }
}

fn share(file: io.File) -> net.Conn {
  match Exec.from_file(file.handle, 0) {
    :ok(descriptor) => descriptor
    :failed(cause) => fail file.error(cause)
  }
}
